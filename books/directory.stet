// Who holds each handle, and under which number.

import ./ids { Id, Mark, are_distinct, next_count }
import ./lean { LeanMap }

// Someone who can hold handles, such as a host, a plug-in or a helper. The T keeps it from being
// used with a table of another type, and any other table refuses it because of its mark.
pub type Holder<T> { mark: Mark, serial: Int }

// One holder's number for a handle. Each holder's numbers count up from 1, so they tell it nothing
// about what the others hold. The holder is recorded too, so that a handle which is presented by
// someone else is refused, and isn't mistaken for their own handle of the same number.
pub type Handle<T> { holder: Holder<T>, pub readonly number: Int }

Holder is Ordered
Handle is Equal

Holder<T> is Shown {
  fn text(self) -> Text { "holder {@serial}" }
}

Handle<T> is Shown {
  fn text(self) -> Text { "handle {@number} of {@holder}" }
}

// Returns what this holder means by a number, for when a plug-in can only pass numbers. Any number
// is safe here: the table refuses one that isn't among this holder's working handles.
pub fn Holder.handle(self, number: Int) -> Handle<T> { Handle { holder: self, number } }

type Account { last_number: Size = 0, ids: LeanMap<Int, Id> = LeanMap.new() }

pub type Directory<T> {
  pub readonly mark: Mark,
  accounts: Map<Holder<T>, Account> = Map(),
  handles: Map<Id, Handle<T>> = Map(),
  last_serial: Size = 0,
}
  claim every holder: Holder<T> {
    if @has_holder(holder) { holder.mark == @mark and holder.serial <= @last_serial }
  }
  // Each id has one handle, and each handle one id.
  claim every handle: Handle<T> {
    every id: Id { (@id_of(handle) == id) == (@handle_of(id) == handle) }
  }
  claim every handle: Handle<T> {
    if @id_of(handle) is not none { @is_used(handle) }
  }
  // Nothing makes a number available again.
  claim every method { @keeps_used(old self) }
  claim every method { @mark == old @mark }

pub spec fn Handle.owner(self) -> Holder<T> { @holder }

pub spec fn Directory.id_of(self, handle: Handle<T>) -> Id? {
  (try @accounts.get(handle.holder)).ids.items.get(handle.number)
}

pub spec fn Directory.handle_of(self, id: Id) -> Handle<T>? { @handles.get(id) }

// The latest number that a holder was given, or 0 if there's none.
pub spec fn Directory.last_number(self, holder: Holder<T>) -> Int {
  if @accounts.get(holder) is some(account) { account.last_number } else { 0 }
}

// Whether a handle's number has been used up, so that it can't be issued from now on.
pub spec fn Directory.is_used(self, handle: Handle<T>) -> Bool {
  if @accounts.get(handle.holder) is some(account) {
    handle.number <= account.last_number
  } else {
    handle.holder.serial <= @last_serial
  }
}

pub spec fn Directory.keeps_used(self, before: Directory<T>) -> Bool {
  every handle: Handle<T> {
    if before.is_used(handle) { @is_used(handle) }
  }
}

pub spec fn Directory.has_holders_of(self, before: Directory<T>) -> Bool {
  every holder: Holder<T> { @has_holder(holder) == before.has_holder(holder) }
}

pub fn Directory.new(mark: Mark) -> Directory<T> {
  claim result.mark == mark
  claim every holder: Holder<T> { not result.has_holder(holder) }
  claim every id: Id { result.handle_of(id) is none }

  Directory { mark }
}

pub fn Directory.has_holder(self, holder: Holder<T>) -> Bool { @accounts.has(holder) }

// Returns the id behind a handle, if it works and belongs to the holder who presents it.
pub fn Directory.find(self, holder: Holder<T>, handle: Handle<T>) -> Id? {
  claim result == if handle.owner() == holder { @id_of(handle) } else { none }

  if handle.holder != holder { return none }
  (try @accounts.get(holder)).ids.items.get(handle.number)
}

pub fn Directory.holder_of(self, id: Id) -> Holder<T> {
  require @handles.has(id)

  @handles[id].holder
}

// Returns a holder's working handles, in the order that it got them.
pub fn Directory.handles_of(self, holder: Holder<T>) -> List<Handle<T>> {
  claim every handle: Handle<T> { result.has(handle) == (@find(holder, handle) is not none) }
  claim every at in 1..result.size { result[at - 1].number < result[at].number }

  account = @accounts.get(holder) else return []
  account.ids.items.keys().sorted().map(number => holder.handle(number))
}

pub fn Directory.handle_count(self, holder: Holder<T>) -> Size {
  claim result == @handles_of(holder).size

  account = @accounts.get(holder) else return 0
  account.ids.items.size
}

// Returns the ids that a holder has, in no particular order.
pub fn Directory.ids_of(self, holder: Holder<T>) -> List<Id> {
  require @has_holder(holder)
  claim every id: Id {
    result.has(id) == (@handle_of(id) is some(handle) and handle.owner() == holder)
  }

  claim are_distinct(result)

  prove every number, id in @accounts[holder].ids.items {
    @id_of(holder.handle(number)) == id and @handle_of(id) == holder.handle(number)
  }

  @accounts[holder].ids.items.values()
}

pub fn Directory.add_holder(edit self) -> Holder<T> {
  claim not (old self).has_holder(result)
  claim every holder: Holder<T> {
    @has_holder(holder) == (holder == result or (old self).has_holder(holder))
  }

  claim every handle: Handle<T> { @id_of(handle) == (old self).id_of(handle) }
  claim every id: Id { @handle_of(id) == (old self).handle_of(id) }

  @last_serial = next_count(@last_serial)
  holder = Holder<T> { mark: @mark, serial: @last_serial }
  @accounts[holder] = Account {}
  holder
}

// Whether a holder is in the directory, and has no handles.
pub fn Directory.is_empty_handed(self, holder: Holder<T>) -> Bool {
  @accounts.get(holder) is some(account) and account.ids.items.is_empty()
}

// Removes a holder who has no handles left.
pub fn Directory.remove_holder(edit self, holder: Holder<T>) {
  require @is_empty_handed(holder)
  claim every other: Holder<T> {
    @has_holder(other) == (other != holder and (old self).has_holder(other))
  }

  claim every handle: Handle<T> { @id_of(handle) == (old self).id_of(handle) }
  claim every id: Id { @handle_of(id) == (old self).handle_of(id) }

  @accounts.swap_remove(holder)
}

// Gives an id to a holder, under a number that the holder has never had.
pub fn Directory.issue(edit self, id: Id, holder: Holder<T>) -> Handle<T> {
  require @has_holder(holder) and not @handles.has(id)
  claim result.owner() == holder and not (old self).is_used(result)
  claim result.number == (old self).last_number(holder) + 1
    and @last_number(holder) == result.number
  claim every handle: Handle<T> {
    @id_of(handle) == if handle == result { id } else { (old self).id_of(handle) }
  }

  claim every other: Id {
    @handle_of(other) == if other == id { result } else { (old self).handle_of(other) }
  }

  claim @has_holders_of(old self)

  edit account = @accounts[holder]
  account.last_number = next_count(account.last_number)
  handle = holder.handle(account.last_number)
  account.ids.set(handle.number, id)
  @handles[id] = handle
  handle
}

// Takes an id away from its holder.
pub fn Directory.withdraw(edit self, id: Id) {
  require @handles.has(id)
  claim every handle: Handle<T> {
    @id_of(handle) == if (old self).id_of(handle) == id { none } else { (old self).id_of(handle) }
  }

  claim every other: Id {
    @handle_of(other) == if other == id { none } else { (old self).handle_of(other) }
  }

  claim @has_holders_of(old self)
  claim every holder: Holder<T> { @last_number(holder) == (old self).last_number(holder) }

  handle = @handles[id]
  @accounts[handle.holder].ids.remove(handle.number)
  @handles.swap_remove(id)
}

// If no id leads to a holder, none of its numbers leads to an id.
pub proof fn holds_nothing<T>(directory: Directory<T>, holder: Holder<T>) {
  require directory.has_holder(holder)
  require every id: Id {
    if directory.handle_of(id) is some(handle) { handle.owner() != holder }
  }

  claim directory.is_empty_handed(holder)

  prove every number, id in directory.accounts[holder].ids.items {
    directory.id_of(holder.handle(number)) == id
      and directory.handle_of(id) == holder.handle(number)
  }
}
