// A table of handles that can be copied onward from holder to holder, where recalling one cancels
// everything that was derived from it.
//
// The host keeps the table, and makes each call on behalf of a holder. That holder has to be the
// one who is really asking, and never one that a plug-in names for itself.

pub module

import ./books/directory { Directory }
import ./books/ids { Id }
import ./books/lineage { Lineage }
import ./books/values { Values }

pub type Holder<T> = directory.Holder<T>
pub type Handle<T> = directory.Handle<T>
pub type ValueId<T> = values.ValueId<T>

// Why a call was refused. A handle that was canceled gets the same answer as one that's someone
// else's or never existed, so that guessing at numbers reveals nothing.
pub type Refusal = not_held | unknown_holder

Refusal is Shown {
  fn text(self) -> LogLine {
    match self {
      :not_held => "the holder has no such handle"
      :unknown_holder => "the table has no such holder"
    }
  }
}

// The refusal of a call that was given a value. It carries the value, so that even this one is
// handed back.
pub data Rejected<T: Owned> { reason: Refusal, value: T }

Rejected<T: Owned> is Shown {
  fn text(self) -> LogLine { @reason.text() }
}

// A copy that can be recalled by itself. The borrower gets `given`, and the giver keeps `kept`,
// which is an ordinary handle whose descendants are `given` and the copies made from that.
pub data Loan<T> { kept: Handle<T>, given: Handle<T> }

// A table can't be copied, since a copy would hand each value back a second time, and would go on
// honoring the handles that the original cancels.
pub unique type HandleTable<T: Owned> {
  directory: Directory<T>,
  values: Values<T>,
  lineage: Lineage,
}
  // The three books have the same handles.
  claim every id: Id { @lineage.has(id) == (@directory.handle_of(id) is not none) }
  claim every id: Id { @lineage.has(id) == (@values.target_of(id) is not none) }

pub fn HandleTable.new() -> HandleTable<T> {
  HandleTable { directory: Directory.new(), values: Values.new(), lineage: Lineage.new() }
}

// Reading

pub fn HandleTable.has_holder(self, holder: Holder<T>) -> Bool { @directory.has_holder(holder) }

// Whether this handle works for this holder.
pub fn HandleTable.has(self, holder: Holder<T>, handle: Handle<T>) -> Bool {
  @directory.find(holder, handle) is not none
}

// Returns the value that a handle reaches, which can be changed in place, or none if the handle
// doesn't work for this holder.
pub fn HandleTable.get(self, holder: Holder<T>, handle: Handle<T>) -> edit T? {
  @values.get(try @value_id(holder, handle))
}

// Says which value a handle reaches, or returns none if it doesn't work for this holder.
pub fn HandleTable.value_id(self, holder: Holder<T>, handle: Handle<T>) -> ValueId<T>? {
  @values.target(try @directory.find(holder, handle))
}

// Returns a holder's working handles, in the order that it got them.
pub fn HandleTable.handles_of(self, holder: Holder<T>) -> List<Handle<T>> {
  @directory.handles_of(holder)
}

// Returns the id of each value that someone can still reach, oldest first.
pub fn HandleTable.value_ids(self) -> List<ValueId<T>> { @values.value_ids() }

// Lets the host read a value without a handle. Returns none if it has been handed back.
pub fn HandleTable.value(self, value_id: ValueId<T>) -> read T? { @values.get(value_id) }

// Lists everyone who can still reach a value, once each, in the order that they were added. The
// list is empty if the value has been handed back.
pub fn HandleTable.holders_of(self, value_id: ValueId<T>) -> List<Holder<T>> {
  holders = @values.reaching(value_id).map(id => @directory.holder_of(id))
  Set.of(holders).keys().sorted()
}

// Changing

// Adds a holder, who starts with no handles.
pub fn HandleTable.add_holder(edit self) -> Holder<T> { @directory.add_holder() }

// Closes all of a holder's handles and forgets the holder, as when a plug-in is unloaded. As with
// any close, the copies that it gave to others keep working. Hands back the values that nobody can
// reach any more.
pub fn HandleTable.remove_holder(edit self, holder: Holder<T>) -> List<T> fails Refusal {
  if not @has_holder(holder) { fail :unknown_holder }
  handed_back = @remove_all(@directory.ids_of(holder))
  @directory.remove_holder(holder)
  handed_back
}

// Stores a value, and gives the holder the first handle to it.
pub fn HandleTable.insert(edit self, holder: Holder<T>, take value: T) -> Handle<T>
    fails Rejected<T> {
  if not @has_holder(holder) { fail Rejected { reason: :unknown_holder, value } }
  id = @lineage.add(none)
  _ = @values.add(id, value)
  @directory.issue(id, holder)
}

// Gives `to` a new handle to the same value. A holder may copy a handle to itself.
pub fn HandleTable.copy(edit self, holder: Holder<T>, handle: Handle<T>, to: Holder<T>) -> Handle<T>
    fails Refusal {
  source = @directory.find(holder, handle) else fail :not_held
  if not @has_holder(to) { fail :unknown_holder }
  id = @lineage.add(source)
  @values.attach(id, @values.target(source))
  @directory.issue(id, to)
}

// Like `copy`, but the giver also gets a handle that stands for just this branch. Recalling or
// redirecting that one leaves the giver's other copies alone. Close it when the loan is over.
pub fn HandleTable.lend(edit self, holder: Holder<T>, handle: Handle<T>, to: Holder<T>) -> Loan<T>
    fails Refusal {
  if not @has(holder, handle) { fail :not_held }
  if not @has_holder(to) { fail :unknown_holder }
  kept = @copy(holder, handle, to: holder)
  Loan { kept, given: @copy(holder, kept, to) }
}

// Moves a handle to `to`, who gets a new number for it. The old number stops working. It's still
// the same handle, so whoever could recall it still can, and `to` can now recall its copies.
pub fn HandleTable.transfer(
  edit self,
  holder: Holder<T>,
  handle: Handle<T>,
  to: Holder<T>,
) -> Handle<T> fails Refusal {
  id = @directory.find(holder, handle) else fail :not_held
  if not @has_holder(to) { fail :unknown_holder }
  @directory.withdraw(id)
  @directory.issue(id, to)
}

// Gives up a handle, and hands its value back if that was the last handle to it. Its copies keep
// working, and whoever could recall this handle can still recall them.
pub fn HandleTable.close(edit self, holder: Holder<T>, handle: Handle<T>) -> T? fails Refusal {
  id = @directory.find(holder, handle) else fail :not_held
  @remove(id)
}

// Cancels every handle that was copied from this one, directly or not, whoever has it now. The
// handle itself keeps working. Hands back the values that nobody can reach any more.
pub fn HandleTable.recall(edit self, holder: Holder<T>, handle: Handle<T>) -> List<T>
    fails Refusal {
  id = @directory.find(holder, handle) else fail :not_held
  @remove_all(@lineage.descendants(id))
}

// Makes every handle that `recall` would cancel reach the substitute instead, under the same
// number. The handle itself keeps its value. Hands back the values that nobody can reach any more,
// which includes the substitute if there was nothing to redirect.
//
// The substitute is always a new value, and never one that another handle reaches. Otherwise a
// holder could spread a borrowed value to handles that its giver can't recall.
pub fn HandleTable.redirect(
  edit self,
  holder: Holder<T>,
  handle: Handle<T>,
  take substitute: T,
) -> List<T> fails Rejected<T> {
  id = @directory.find(holder, handle) else fail Rejected { reason: :not_held, value: substitute }
  @values.redirect(@lineage.descendants(id), substitute)
}

fn HandleTable.remove_all(edit self, ids: [Id]) -> List<T> {
  var handed_back = List<T>()
  for id in ids {
    if @remove(id) is some(value) { handed_back.push(value) }
  }

  handed_back
}

// Takes a handle out of all the books, and returns its value if no other handle reaches it.
fn HandleTable.remove(edit self, id: Id) -> T? {
  @directory.withdraw(id)
  @lineage.remove(id)
  @values.detach(id)
}
