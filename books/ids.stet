// The name that the table's four books (see HandleTable) share for one handle. Unlike the handle's
// number, it stays the same when the handle is transferred. It's never reused, and callers never
// see it.
pub type Id = distinct Int

// Tells one table from the others. It's on each holder, handle and value id that the table gives
// out.
pub type Mark = distinct Int

// Adds one to a count of holders, values or handles. Starting again from 0 would reuse a number, so
// a count that's full panics. That's the only panic that the claims in proved.stet allow.
pub fn next_count(count: Size) -> Size {
  claim result == count + 1

  Size.of(count + 1) else panic("a handle table has used up all 2^56 of its numbers")
}

pub spec fn are_distinct(ids: [Id]) -> Bool {
  every j in 0..ids.size {
    every i in 0..j { ids[i] != ids[j] }
  }
}
