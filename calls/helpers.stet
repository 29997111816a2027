// The private helpers of the calls in this folder.

part of handles

// Returns the rights for a copy of a handle that has `held`, or none if it may not make that copy.
fn rights_to_give(held: Rights, grant: Grant) -> Rights? {
  if not held.has(:copy) { return none }
  match grant {
    :same => held
    :only(named) => if held.has_all(named) { named } else { none }
  }
}

// This is inline so that proofs know the ids to be live and distinct. A `proved require` for that
// would have to be proved again by every program that imports the package.
inline fn HandleTable.remove_all(edit self, ids: [Id]) -> List<T> {
  claim @lacks(old self, ids)
  claim @balances(old self, came_in: [], went_out: result)

  var handed_back = List<T>()
  for done, id in ids {
    invariant @lacks(old self, ids[..done])
    invariant @balances(old self, came_in: [], went_out: handed_back)

    if @remove(id) is some(value) { handed_back.push(value) }
  }

  handed_back
}

// Takes a handle out of all the books, and returns its value if no other handle reaches it.
fn HandleTable.remove(edit self, id: Id) -> T? {
  require @lineage.has(id)
  claim @lacks(old self, [id])
  claim @balances(old self, came_in: [], went_out: if result is some(value) { [value] } else { [] })

  @directory.withdraw(id)
  @lineage.remove(id)
  @permits.forget(id)
  @values.detach(id)
}
