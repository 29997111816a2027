// The terms for what `replace_holder` promises. In each, `before` is the table as the call found
// it.

part of handles

// Whether the pairs name each of the holder's handles that could be transferred, and nothing else.
spec fn names_transferable<T: Owned>(
  inherited: [Inherited<T>],
  holder: Holder<T>,
  before: HandleTable<T>,
) -> Bool {
  every handle: Handle<T> {
    (before.has(holder, handle) and before.allows(handle, :transfer))
      == any pair in inherited { pair.was == handle }
  }
}

// Whether `closed` names each of the holder's handles that no pair does, and nothing else.
spec fn names_the_rest<T: Owned>(
  closed: [Handle<T>],
  inherited: [Inherited<T>],
  holder: Holder<T>,
  before: HandleTable<T>,
) -> Bool {
  every handle: Handle<T> {
    closed.has(handle)
      == (before.has(holder, handle) and every pair in inherited { pair.was != handle })
  }
}

// Whether one holder's handles are in the order that it got them, with none named twice.
spec fn are_in_order<T>(list: [Handle<T>]) -> Bool {
  every at in 1..list.size { list[at - 1].number < list[at].number }
}

// The same, for the names that the departing holder had for the inherited handles.
spec fn are_in_old_order<T>(inherited: [Inherited<T>]) -> Bool {
  every at in 1..inherited.size { inherited[at - 1].was.number < inherited[at].was.number }
}

// Whether the inherited handles belong to the heir, under its next numbers.
spec fn have_next_numbers<T: Owned>(
  inherited: [Inherited<T>],
  heir: Holder<T>,
  before: HandleTable<T>,
) -> Bool {
  every at, pair in inherited {
    pair.now.owner() == heir and pair.now.number == before.directory.last_number(heir) + at + 1
  }
}

// Whether the handles that are new are exactly the inherited ones.
spec fn HandleTable.adds_just(self, before: HandleTable<T>, inherited: [Inherited<T>]) -> Bool {
  every handle: Handle<T> {
    (@works(handle) and not before.works(handle)) == any pair in inherited { pair.now == handle }
  }
}

// Whether each inherited handle has the value and the rights that it had.
spec fn HandleTable.carries_over_values_and_rights(
  self,
  before: HandleTable<T>,
  inherited: [Inherited<T>],
) -> Bool {
  every pair in inherited {
    @reaches(pair.now) == before.reaches(pair.was) and @rights(pair.now) == before.rights(pair.was)
  }
}

// Whether each inherited handle has the ancestors and the descendants that it had, among the
// handles that stayed where they were.
spec fn HandleTable.carries_over_descent_with_others(
  self,
  before: HandleTable<T>,
  inherited: [Inherited<T>],
) -> Bool {
  every pair in inherited {
    every other: Handle<T> {
      if before.works(other) and @works(other) {
        @descends(pair.now, other) == before.descends(pair.was, other)
          and @descends(other, pair.now) == before.descends(other, pair.was)
      }
    }
  }
}

// Whether the inherited handles descend from each other as they did.
spec fn HandleTable.carries_over_descent_among(
  self,
  before: HandleTable<T>,
  inherited: [Inherited<T>],
) -> Bool {
  every pair in inherited {
    every other_pair in inherited {
      @descends(pair.now, other_pair.now) == before.descends(pair.was, other_pair.was)
    }
  }
}

// The rest of this file is for `transfer_all`, which works in the ids that the books share.

// Whether each inherited handle has the id that it had.
spec fn HandleTable.carries_over_ids(
  self,
  before: HandleTable<T>,
  inherited: [Inherited<T>],
) -> Bool {
  every pair in inherited {
    @directory.id_of(pair.now) == before.directory.id_of(pair.was)
  }
}

// Whether the holder has lost the handles that could be transferred, and all others are where they
// were.
spec fn HandleTable.leaves_the_rest(self, before: HandleTable<T>, holder: Holder<T>) -> Bool {
  every handle: Handle<T> {
    if before.works(handle) {
      @directory.id_of(handle)
        == if handle.owner() == holder and before.allows(handle, :transfer) {
          none
        } else {
          before.directory.id_of(handle)
        }
    }
  }
}

// Whether the first `done` of these handles, and no others, have moved to the heir's next numbers.
spec fn HandleTable.has_moved_first(
  self,
  before: HandleTable<T>,
  done: Int,
  movable: [Handle<T>],
  heir: Holder<T>,
) -> Bool {
  last = before.directory.last_number(heir)
  @directory.last_number(heir) == last + done and every handle: Handle<T> {
    @directory.id_of(handle)
      == if handle.owner() == heir and last < handle.number <= last + done {
        before.directory.id_of(movable[handle.number - last - 1])
      } else if movable[..done].has(handle) {
        none
      } else {
        before.directory.id_of(handle)
      }
  }
}

// Whether the pairs match the first `done` of these handles with the heir's next numbers.
spec fn pairs_first<T: Owned>(
  inherited: [Inherited<T>],
  done: Int,
  movable: [Handle<T>],
  heir: Holder<T>,
  before: HandleTable<T>,
) -> Bool {
  last = before.directory.last_number(heir)
  inherited.size == done and every at in 0..done {
    inherited[at].was == movable[at] and inherited[at].now == heir.handle(last + at + 1)
  }
}

// Once all of the handles have moved, the pairs name just those, by their old and their new names.
proof fn pairs_name_what_moved<T: Owned>(
  after: HandleTable<T>,
  before: HandleTable<T>,
  inherited: [Inherited<T>],
  movable: [Handle<T>],
  holder: Holder<T>,
  heir: Holder<T>,
) {
  require before.has_holder(heir) and heir != holder
  require every handle in movable { before.has(holder, handle) }
  require after.has_moved_first(before, movable.size, movable, heir)
  require pairs_first(inherited, movable.size, movable, heir, before)

  claim every handle: Handle<T> {
    movable.has(handle) == any pair in inherited { pair.was == handle }
  }

  claim after.adds_just(before, inherited)
}
