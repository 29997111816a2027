// The terms that the table's claims are written in. They're never compiled, and each is kept apart
// from any code that looks like it, so that one slip can't change both.

part of handles

// What a handle or a value is now

// Whether a handle works for the holder that it was given to.
pub spec fn HandleTable.works(self, handle: Handle<T>) -> Bool {
  @directory.id_of(handle) is not none
}

// The value that a handle reaches, or none if it doesn't work.
pub spec fn HandleTable.reaches(self, handle: Handle<T>) -> ValueId<T>? {
  @values.target_of(try @directory.id_of(handle))
}

// A handle's rights, or none if it doesn't work.
pub spec fn HandleTable.rights(self, handle: Handle<T>) -> Rights? {
  @permits.of(try @directory.id_of(handle))
}

// Whether a handle works, and has a right.
pub spec fn HandleTable.allows(self, handle: Handle<T>, right: Right) -> Bool {
  @rights(handle) is some(held) and held.has(right)
}

// Whether a handle reaches a value, and has the right if one is named.
spec fn HandleTable.reaches_with(
  self,
  handle: Handle<T>,
  value_id: ValueId<T>,
  right: Right?,
) -> Bool {
  @reaches(handle) == value_id and if right is some(needed) { @allows(handle, needed) }
}

// Whether both handles work, and the first was copied from the second, directly or not. The claims
// on `insert`, `copy`, `lend`, `transfer` and `replace_holder` say how this comes about.
pub spec fn HandleTable.descends(self, handle: Handle<T>, ancestor: Handle<T>) -> Bool {
  @directory.id_of(handle) is some(id)
    and @directory.id_of(ancestor) is some(above)
    and @lineage.descends(id, above)
}

// Whether a handle doesn't work, and its number has been used up.
pub spec fn HandleTable.is_dead(self, handle: Handle<T>) -> Bool {
  @directory.is_used(handle) and not @works(handle)
}

// Whether an id names no value, and has been used up.
pub spec fn HandleTable.is_retired(self, value_id: ValueId<T>) -> Bool {
  @values.is_retired(value_id)
}

// What a call allows and gives

// Whether a handle has the right to copy, and each right that's named.
spec fn HandleTable.allows_giving(self, handle: Handle<T>, grant: Grant) -> Bool {
  @allows(handle, :copy) and every right: Right {
    if grant is :only(named) and named.has(right) { @allows(handle, right) }
  }
}

// Whether a new handle has just the rights that were named, or else those of its source.
spec fn HandleTable.is_given(self, handle: Handle<T>, grant: Grant, from: Handle<T>) -> Bool {
  @rights(handle) == if grant is :only(named) { some(named) } else { @rights(from) }
}

// The reason that's given for a call on a handle, if it's refused.
spec fn first_refusal(is_held: Bool, is_allowed: Bool) -> Refusal {
  if not is_held { :not_held } else if not is_allowed { :missing_right } else { :unknown_holder }
}

// What stays the same from one version of a table to the next

pub spec fn HandleTable.has_mark_of(self, other: HandleTable<T>) -> Bool {
  @directory.mark == other.directory.mark
}

pub spec fn HandleTable.keeps_rights(self, before: HandleTable<T>) -> Bool {
  every handle: Handle<T> {
    if before.works(handle) and @works(handle) { @rights(handle) == before.rights(handle) }
  }
}

pub spec fn HandleTable.adds_no_rights(self, before: HandleTable<T>) -> Bool {
  every handle: Handle<T> {
    every right: Right {
      if before.works(handle) and @allows(handle, right) { before.allows(handle, right) }
    }
  }
}

pub spec fn HandleTable.keeps_dead(self, before: HandleTable<T>) -> Bool {
  every handle: Handle<T> {
    if before.is_dead(handle) or (before.works(handle) and not @works(handle)) { @is_dead(handle) }
  }
}

pub spec fn HandleTable.keeps_retired(self, before: HandleTable<T>) -> Bool {
  @values.keeps_retired(before.values)
}

pub spec fn HandleTable.keeps_lineage(self, before: HandleTable<T>) -> Bool {
  every handle: Handle<T> {
    every other: Handle<T> {
      if before.works(handle) and before.works(other) and @works(handle) and @works(other) {
        @descends(handle, other) == before.descends(handle, other)
      }
    }
  }
}

pub spec fn HandleTable.keeps_values(self, before: HandleTable<T>) -> Bool {
  every value_id: ValueId<T> {
    if @value(value_id) is some(now) and before.value(value_id) is some(was) { identical(now, was) }
  }
}

// Whether the values that were stored or came in are just those that are stored now or went out.
pub spec fn HandleTable.balances(
  self,
  before: HandleTable<T>,
  came_in: [T],
  went_out: [T],
) -> Bool {
  @values.balances(before.values, came_in, went_out)
}

// How one version of a table differs from the one before

// Whether a holder has one new handle, which has no descendants, and all the others reach what they
// did.
spec fn HandleTable.adds(
  self,
  before: HandleTable<T>,
  handle: Handle<T>,
  holder: Holder<T>,
) -> Bool {
  handle.owner() == holder
    and @works(handle)
    and not before.works(handle)
    and every other: Handle<T> {
      not @descends(other, handle) and (other == handle or @reaches(other) == before.reaches(other))
    }
}

// Whether these ids have been removed, and the other handles are as they were.
spec fn HandleTable.lacks(self, before: HandleTable<T>, ids: [Id]) -> Bool {
  @has_mark_of(before)
    and @directory.has_holders_of(before.directory)
    and @directory.keeps_used(before.directory)
    and @lineage.agrees_with(before.lineage)
    and @values.are_among(before.values, new: none)
    and @keeps_retired(before)
    and every id: Id {
      if ids.has(id) {
        not @lineage.has(id)
      } else {
        @directory.handle_of(id) == before.directory.handle_of(id)
          and @values.target_of(id) == before.values.target_of(id)
          and @permits.of(id) == before.permits.of(id)
      }
    }
}

// Whether nothing has changed but who has which handle, and under which number.
spec fn HandleTable.has_only_moved_handles(self, before: HandleTable<T>) -> Bool {
  identical(@values, before.values)
    and identical(@lineage, before.lineage)
    and identical(@permits, before.permits)
    and @directory.has_holders_of(before.directory)
    and @directory.keeps_used(before.directory)
}

// Whether one handle has moved to its new holder's next number, and nothing else has changed.
spec fn HandleTable.renames(self, before: HandleTable<T>, was: Handle<T>, now: Handle<T>) -> Bool {
  @has_only_moved_handles(before)
    and now.number == before.directory.last_number(now.owner()) + 1
    and now.number == @directory.last_number(now.owner())
    and every other: Handle<T> {
      @directory.id_of(other)
        == if other == was {
          none
        } else {
          before.directory.id_of(if other == now { was } else { other })
        }
    }
}
