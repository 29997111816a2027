// The name that the table's books share for one handle. Unlike the handle's number, it stays the
// same when the handle is transferred. It's never reused, and callers never see it.
pub type Id = distinct Int
