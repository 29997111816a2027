// The private helpers of the calls in this folder.

part of handles

// Returns the rights for a copy of a handle that has `held`, or none if it may not make that copy.
fn rights_to_give(held: Rights, grant: Grant) -> Rights? {
  if not held.has(:copy) { return none }
  match grant {
    :same => held
    :only(named) => if held.has_all(named) { named } else { none }
  }
}

// Returns those of a holder's handles that have the right to transfer, in the order that it got
// them.
fn HandleTable.transferable_handles_of(self, holder: Holder<T>) -> List<Handle<T>> {
  claim every handle: Handle<T> {
    result.has(handle) == (@has(holder, handle) and @allows(handle, :transfer))
  }

  claim every j in 0..result.size {
    every i in 0..j { result[i].number < result[j].number }
  }

  @handles_of(holder)
    .filter(handle => @rights_of(holder, handle) is some(held) and held.has(:transfer))
}

// Transfers to the heir each of a holder's handles that has the right, in the order that the holder
// got them.
fn HandleTable.transfer_all(edit self, holder: Holder<T>, heir: Holder<T>) -> List<Inherited<T>> {
  require @has_holder(holder) and @has_holder(heir) and heir != holder
  claim succeeds
  claim @has_only_moved_handles(old self)
  claim @leaves_the_rest(old self, holder)
  claim if succeeds { names_transferable(result, holder, old self) }
  claim if succeeds { are_in_old_order(result) }
  claim if succeeds { have_next_numbers(result, heir, old self) }
  claim if succeeds { @adds_just(old self, result) }
  claim if succeeds { @carries_over_ids(old self, result) }
  claim if succeeds { @carries_over_descent_among(old self, result) }

  movable = @transferable_handles_of(holder)
  var inherited = List<Inherited<T>>()
  for done, was in movable {
    invariant @has_only_moved_handles(old self)
    invariant @has_moved_first(old self, done, movable, heir)
    invariant pairs_first(inherited, done, movable, heir, old self)

    inherited.push(Inherited { was, now: @transfer(holder, was, to: heir) })
  }

  proof pairs_name_what_moved(self, old self, inherited, movable, holder, heir)
  inherited
}

// Removes these handles, and returns the values that no other handle reaches.
//
// This is inline so that proofs know the ids to be live and distinct. A `proved require` for that
// would have to be proved again by every program that imports the package.
inline fn HandleTable.remove_all(edit self, ids: [Id]) -> List<T> {
  claim @lacks(old self, ids)
  claim @balances(old self, came_in: [], went_out: result)

  var handed_back = List<T>()
  for done, id in ids {
    invariant @lacks(old self, ids[..done])
    invariant @balances(old self, came_in: [], went_out: handed_back)

    if @remove(id) is some(value) { handed_back.push(value) }
  }

  handed_back
}

// Takes a handle out of all the books, and returns its value if no other handle reaches it.
fn HandleTable.remove(edit self, id: Id) -> T? {
  require @lineage.has(id)
  claim @lacks(old self, [id])
  claim @balances(old self, came_in: [], went_out: if result is some(value) { [value] } else { [] })

  @directory.withdraw(id)
  @lineage.remove(id)
  @permits.forget(id)
  @values.detach(id)
}
