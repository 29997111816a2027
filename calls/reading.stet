// The calls that look things up. None changes the table, though `get` lends a value to be changed.

part of handles

pub fn HandleTable.has_holder(self, holder: Holder<T>) -> Bool { @directory.has_holder(holder) }

// Whether this handle works for this holder.
pub fn HandleTable.has(self, holder: Holder<T>, handle: Handle<T>) -> Bool {
  claim result == (handle.owner() == holder and @works(handle))

  @directory.find(holder, handle) is not none
}

// Returns a handle's rights, or none if it doesn't work for this holder.
pub fn HandleTable.rights_of(self, holder: Holder<T>, handle: Handle<T>) -> Rights? {
  claim result == if handle.owner() == holder { @rights(handle) } else { none }

  @permits.of(try @directory.find(holder, handle))
}

// Returns the value that a handle reaches, only to be read, or none if the handle doesn't work for
// this holder.
pub fn HandleTable.read(self, holder: Holder<T>, handle: Handle<T>) -> read T? {
  @values.get(try @value_id(holder, handle))
}

// Returns the value that a handle reaches, which can be changed in place, or none if the handle
// doesn't work for this holder or lacks the right to edit. Just to look at a value, use `read`.
pub fn HandleTable.get(self, holder: Holder<T>, handle: Handle<T>) -> edit T? {
  id = try @directory.find(holder, handle)
  if not @permits.of(id).has(:edit) { return none }
  @values.get(@values.target(id))
}

// Says which value a handle reaches, or returns none if it doesn't work for this holder.
pub fn HandleTable.value_id(self, holder: Holder<T>, handle: Handle<T>) -> ValueId<T>? {
  claim result == if handle.owner() == holder { @reaches(handle) } else { none }

  @values.target(try @directory.find(holder, handle))
}

// Returns a holder's working handles, in the order that it got them.
pub fn HandleTable.handles_of(self, holder: Holder<T>) -> List<Handle<T>> {
  claim every handle: Handle<T> { result.has(handle) == @has(holder, handle) }
  claim every at in 1..result.size { result[at - 1].number < result[at].number }

  @directory.handles_of(holder)
}

// Returns how many working handles a holder has, whatever their rights. It takes constant time, so
// a host can check a quota before every call. A holder that isn't in the table has 0.
pub fn HandleTable.handle_count(self, holder: Holder<T>) -> Size {
  claim result == @handles_of(holder).size
  claim never allocates

  @directory.handle_count(holder)
}

// Returns the id of each value that someone can still reach, oldest first.
pub fn HandleTable.value_ids(self) -> List<ValueId<T>> {
  claim every value_id: ValueId<T> { result.has(value_id) == (@value(value_id) is not none) }
  claim every at in 1..result.size { result[at - 1] < result[at] }

  @values.value_ids()
}

// Lets the host read a value without a handle. Returns none if it has been handed back.
pub fn HandleTable.value(self, value_id: ValueId<T>) -> read T? { @values.get(value_id) }

// Lists everyone who can still reach a value, once each, in the order that they were added. The
// list is empty if the value has been handed back. If a right is named, only the handles that have
// it count.
pub fn HandleTable.holders_of(
  self,
  value_id: ValueId<T>,
  able_to: Right? = none,
) -> List<Holder<T>> {
  claim every handle: Handle<T> {
    if @reaches_with(handle, value_id, able_to) { result.has(handle.owner()) }
  }

  claim every holder in result {
    any handle: Handle<T> {
      handle.owner() == holder and @reaches_with(handle, value_id, able_to)
    }
  }

  claim every at in 1..result.size { result[at - 1] < result[at] }

  var ids = @values.reaching(value_id)
  if able_to is some(right) { ids.retain(id => @permits.of(id).has(right)) }
  holders = ids.map(id => @directory.holder_of(id))
  prove every id: Id {
    if @values.target_of(id) == value_id
        and (if able_to is some(right) { @permits.of(id).has(right) }) {
      ids.has(id)
    }
  }

  prove every id in ids { holders.has(@directory.holder_of(id)) }
  prove every handle: Handle<T> {
    if @reaches_with(handle, value_id, able_to) { holders.has(handle.owner()) }
  }

  // This names the handle by which each of those holders reaches the value.
  prove every at, id in ids {
    @directory.handle_of(id) is some(handle)
      and handle.owner() == holders[at]
      and @reaches_with(handle, value_id, able_to)
  }

  Set.of(holders).keys().sorted()
}
