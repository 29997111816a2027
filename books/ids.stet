// The name that the table's books share for one handle. Unlike the handle's number, it stays the
// same when the handle is transferred. It's never reused, and callers never see it.
pub type Id = distinct Int

// Tells one table from the others. It's on each holder, handle and value id that the table gives
// out.
pub type Mark = distinct Int

pub spec fn are_distinct(ids: [Id]) -> Bool {
  every j in 0..ids.size {
    every i in 0..j { ids[i] != ids[j] }
  }
}
