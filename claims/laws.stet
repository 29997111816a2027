// Laws about any table as it stands. They're part of the package's module, so they can look at the
// books, and a program that imports the package can use them in its own proofs. A law about a run
// of calls has to be code that makes those calls, which no user needs, so those are in proved.stet.

part of handles

// A value is in the table for just as long as some handle reaches it. So the call that takes away
// its last handle takes it out, and by that call's `balances`, hands it back.
pub proof fn is_stored_while_reached<T: Owned>(handles: HandleTable<T>, value_id: ValueId<T>) {
  claim (handles.value(value_id) is not none)
    == any handle: Handle<T> { handles.reaches(handle) == value_id }

  // These steps name a handle that reaches a stored value.
  values.has_a_handle(handles.values, value_id)
  prove every id: Id {
    if handles.values.target_of(id) == value_id {
      handles.directory.handle_of(id) is some(handle) and handles.reaches(handle) == value_id
    }
  }
}

// A handle gets its own holder the value that it reaches, and gets anyone else nothing. It only
// gets its holder a value that can be changed if it has the right to edit.
pub proof fn only_serves_its_holder<T: Owned>(
  handles: HandleTable<T>,
  holder: Holder<T>,
  handle: Handle<T>,
) {
  claim (handles.read(holder, handle) is not none)
    == (handle.owner() == holder and handles.works(handle))
  claim if handle.owner() == holder and handles.reaches(handle) is some(value_id) {
    identical(handles.read(holder, handle), handles.value(value_id))
  }

  claim if handles.allows(handle, :edit) {
    identical(handles.get(holder, handle), handles.read(holder, handle))
  } else {
    handles.get(holder, handle) is none
  }

  claim holder.handle(handle.number).owner() == holder
}

// A handle never has a right that one it descends from lacks.
pub proof fn has_no_more_than_its_ancestors<T: Owned>(
  handles: HandleTable<T>,
  handle: Handle<T>,
  ancestor: Handle<T>,
  right: Right,
) {
  claim if handles.descends(handle, ancestor) and handles.allows(handle, right) {
    handles.allows(ancestor, right)
  }
}
