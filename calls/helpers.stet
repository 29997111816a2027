// The private helpers of the calls in this folder.

part of handles

// Returns the rights for a copy of a handle that has `held`, or none if it may not make that copy.
fn rights_to_give(held: Rights, grant: Grant) -> Rights? {
  if not held.has(:copy) { return none }
  match grant {
    :same => held
    :only(named) => if held.has_all(named) { named } else { none }
  }
}

// Transfers to the heir each of a holder's handles that has the right, in the order that the holder
// got them.
fn HandleTable.transfer_all(edit self, holder: Holder<T>, heir: Holder<T>) -> List<Inherited<T>> {
  spec last = (old @directory).last_number(heir)

  require @has_holder(holder) and @has_holder(heir) and heir != holder
  claim succeeds
  claim @has_only_moved_handles(old self)
  claim if succeeds { names_transferable(result, holder, old self) }
  claim if succeeds { are_in_old_order(result) }
  claim if succeeds { have_next_numbers(result, heir, old self) }
  claim if succeeds { @adds_just(old self, result) }
  claim if succeeds {
    every pair in result {
      @has(heir, pair.now) and @directory.id_of(pair.now) == (old @directory).id_of(pair.was)
    }
  }

  claim every handle: Handle<T> {
    if (old self).works(handle) {
      @directory.id_of(handle)
        == if handle.owner() == holder and (old self).allows(handle, :transfer) {
          none
        } else {
          (old @directory).id_of(handle)
        }
    }
  }

  movable = @handles_of(holder)
    .filter(handle => @rights_of(holder, handle) is some(held) and held.has(:transfer))
  prove every handle: Handle<T> {
    movable.has(handle) == (@has(holder, handle) and @allows(handle, :transfer))
  }

  prove every j in 0..movable.size {
    every i in 0..j { movable[i].number < movable[j].number }
  }

  var inherited = List<Inherited<T>>()
  for done, was in movable {
    invariant @has_only_moved_handles(old self)
    invariant inherited.size == done and @directory.last_number(heir) == last + done
    invariant every at in 0..done {
      inherited[at].was == movable[at] and inherited[at].now == heir.handle(last + at + 1)
    }

    invariant every handle: Handle<T> {
      @directory.id_of(handle)
        == if handle.owner() == heir and last < handle.number <= last + done {
          (old @directory).id_of(movable[handle.number - last - 1])
        } else if movable[..done].has(handle) {
          none
        } else {
          (old @directory).id_of(handle)
        }
    }

    inherited.push(Inherited { was, now: @transfer(holder, was, to: heir) })
  }

  prove every at in 0..movable.size { inherited[at].was == movable[at] }
  prove every handle: Handle<T> {
    movable.has(handle) == any pair in inherited { pair.was == handle }
  }

  prove every pair in inherited { @works(pair.now) and not (old self).works(pair.now) }
  prove every handle: Handle<T> {
    if @works(handle) and not (old self).works(handle) {
      last < handle.number <= last + inherited.size
        and inherited[handle.number - last - 1].now == handle
    }
  }

  inherited
}

// This is inline so that proofs know the ids to be live and distinct. A `proved require` for that
// would have to be proved again by every program that imports the package.
inline fn HandleTable.remove_all(edit self, ids: [Id]) -> List<T> {
  claim @lacks(old self, ids)
  claim @balances(old self, came_in: [], went_out: result)

  var handed_back = List<T>()
  for done, id in ids {
    invariant @lacks(old self, ids[..done])
    invariant @balances(old self, came_in: [], went_out: handed_back)

    if @remove(id) is some(value) { handed_back.push(value) }
  }

  handed_back
}

// Takes a handle out of all the books, and returns its value if no other handle reaches it.
fn HandleTable.remove(edit self, id: Id) -> T? {
  require @lineage.has(id)
  claim @lacks(old self, [id])
  claim @balances(old self, came_in: [], went_out: if result is some(value) { [value] } else { [] })

  @directory.withdraw(id)
  @lineage.remove(id)
  @permits.forget(id)
  @values.detach(id)
}
