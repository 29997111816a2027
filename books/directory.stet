// Who holds each handle, and under which number.

import ./ids { Id }

// Someone who can hold handles, such as a host, a plug-in or a helper. The T keeps it from being
// used with a table of another type, but nothing ties it to one table, so use it only with its own.
pub type Holder<T> { serial: Int }

// One holder's number for a handle. Each holder's numbers count up from 1, so they tell it nothing
// about what the others hold. The holder is recorded too, so that a handle which is presented by
// someone else is refused, and isn't mistaken for their own handle of the same number.
pub type Handle<T> { holder: Holder<T>, pub readonly number: Int }

Holder is Ordered
Handle is Equal

Holder<T> is Shown {
  fn text(self) -> Text { "holder {@serial}" }
}

Handle<T> is Shown {
  fn text(self) -> Text { "handle {@number} of {@holder}" }
}

// Returns what this holder means by a number, for when a plug-in can only pass numbers. Any number
// is safe here: the table refuses one that isn't among this holder's working handles.
pub fn Holder.handle(self, number: Int) -> Handle<T> { Handle { holder: self, number } }

type Account { last_number: Size = 0, ids: Map<Int, Id> = Map() }

pub type Directory<T> {
  accounts: Map<Holder<T>, Account> = Map(),
  handles: Map<Id, Handle<T>> = Map(),
  last_serial: Size = 0,
}

pub fn Directory.new() -> Directory<T> { Directory {} }

pub fn Directory.has_holder(self, holder: Holder<T>) -> Bool { @accounts.has(holder) }

// Returns the id behind a handle, if it works and belongs to the holder who presents it.
pub fn Directory.find(self, holder: Holder<T>, handle: Handle<T>) -> Id? {
  if handle.holder != holder { return none }
  (try @accounts.get(holder)).ids.get(handle.number)
}

pub fn Directory.holder_of(self, id: Id) -> Holder<T> { @handles[id].holder }

// Returns a holder's working handles, in the order that it got them.
pub fn Directory.handles_of(self, holder: Holder<T>) -> List<Handle<T>> {
  account = @accounts.get(holder) else return []
  account.ids.keys().sorted().map(number => holder.handle(number))
}

// Returns the ids that a holder has, in no particular order.
pub fn Directory.ids_of(self, holder: Holder<T>) -> List<Id> { @accounts[holder].ids.values() }

pub fn Directory.add_holder(edit self) -> Holder<T> {
  @last_serial += 1
  holder = Holder<T> { serial: @last_serial }
  @accounts[holder] = Account {}
  holder
}

// Removes a holder who has no handles left.
pub fn Directory.remove_holder(edit self, holder: Holder<T>) { @accounts.swap_remove(holder) }

// Gives an id to a holder, under a number that the holder has never had.
pub fn Directory.issue(edit self, id: Id, holder: Holder<T>) -> Handle<T> {
  edit account = @accounts[holder]
  account.last_number += 1
  handle = holder.handle(account.last_number)
  account.ids[handle.number] = id
  @handles[id] = handle
  handle
}

// Takes an id away from its holder.
pub fn Directory.withdraw(edit self, id: Id) {
  handle = @handles[id]
  @accounts[handle.holder].ids.swap_remove(handle.number)
  @handles.swap_remove(id)
}
