// The name that the table's books share for one handle. Unlike the handle's number, it stays the
// same when the handle is transferred. It's never reused, and callers never see it.
pub type Id = distinct Int

pub spec fn are_distinct(ids: [Id]) -> Bool {
  every j in 0..ids.size {
    every i in 0..j { ids[i] != ids[j] }
  }
}
