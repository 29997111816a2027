// A table of handles that can be copied onward from holder to holder, where recalling one cancels
// everything that was derived from it.
//
// The host keeps the table, and makes each call on behalf of a holder. That holder has to be the
// one who is really asking, and never one that a plug-in names for itself.

pub module

import clock
import ./books/directory { Directory }
import ./books/ids { Id, Mark }
import ./books/lineage { Lineage }
import ./books/permits { Permits }
import ./books/rights as rights_book
import ./books/values { Values }

part claims/terms, claims/laws

pub type Holder<T> = directory.Holder<T>
pub type Handle<T> = directory.Handle<T>
pub type ValueId<T> = values.ValueId<T>
pub type Right = rights_book.Right
pub type Rights = rights_book.Rights

// The rights for a copy or a loan to give: the same as its source has now, or only those that are
// named. This isn't a `Rights?`, since `none` would read as no rights and give them all.
pub type Grant = same | only(Rights)

// Why a call was refused. A handle that was canceled gets the same answer as one that's someone
// else's or never existed, so that guessing at numbers reveals nothing.
pub type Refusal = not_held | unknown_holder | missing_right

Refusal is Shown {
  fn text(self) -> LogLine {
    match self {
      :not_held => "the holder has no such handle"
      :unknown_holder => "the table has no such holder"
      :missing_right => "the handle lacks a right that this needs"
    }
  }
}

// The refusal of a call that was given a value. It carries the value, so that even this one is
// handed back.
pub data Rejected<T: Owned> { reason: Refusal, value: T }

Rejected<T: Owned> is Shown {
  fn text(self) -> LogLine { @reason.text() }
}

// A copy that can be recalled by itself. The borrower gets `given`, and the giver keeps `kept`,
// which is an ordinary handle whose descendants are `given` and the copies made from that.
pub data Loan<T> { kept: Handle<T>, given: Handle<T> }

// The pair of names for a handle that passed to an heir. The departing holder knew it as `was`,
// which no longer works, and the heir knows it as `now`.
pub data Inherited<T> { was: Handle<T>, now: Handle<T> }

// What became of a departing holder's handles: those that its heir got, those that were closed
// instead, and the values that nobody can reach any more. Both lists of handles are in the order
// that the holder got them.
pub data Succession<T: Owned> {
  inherited: List<Inherited<T>>,
  closed: List<Handle<T>> = [],
  handed_back: List<T>,
}

// A table can't be copied, since a copy would hand each value back a second time, and would go on
// honoring the handles that the original cancels.
pub unique type HandleTable<T: Owned> {
  directory: Directory<T>,
  values: Values<T>,
  lineage: Lineage,
  permits: Permits,
}
  // The books have the same handles.
  claim every id: Id { @lineage.has(id) == (@directory.handle_of(id) is not none) }
  claim every id: Id { @lineage.has(id) == (@values.target_of(id) is not none) }
  claim every id: Id { @lineage.has(id) or @permits.of(id) == Rights.all() }
  // A handle never has a right that one it descends from lacks.
  claim every id: Id {
    every above: Id {
      if @lineage.has(id) and @lineage.descends(id, above) {
        @permits.of(above).has_all(@permits.of(id))
      }
    }
  }
  // A handle never gains a right, and only narrowing takes one from a handle that goes on working.
  claim every pub method except [get] { @adds_no_rights(old self) }
  claim every pub method except [get, narrow] { @keeps_rights(old self) }
  // A table has one mark, which never changes.
  claim @directory.mark == @values.mark
  claim every pub method except [get] { @has_mark_of(old self) }
  // A handle that stops working never works again.
  claim every pub method except [get] { @keeps_dead(old self) }
  // The id of a value that has been handed back never names another.
  claim every pub method except [get] { @keeps_retired(old self) }
  // Nothing that happens to other handles changes whether one descends from another.
  claim every pub method except [get] { @keeps_lineage(old self) }
  // Only an edit through `get` changes a value while it's in the table.
  claim every pub method except [get] { @keeps_values(old self) }
  // No value comes or goes, except by the calls whose own claims account for it.
  claim every pub method except [
    get,
    remove_holder,
    replace_holder,
    insert,
    close,
    recall,
    redirect,
  ] { @balances(old self, came_in: [], went_out: []) }
  // No holder comes or goes, except by the calls for that.
  claim every pub method except [get, add_holder, remove_holder, replace_holder] {
    @directory.has_holders_of(old @directory)
  }
  // A call that's refused changes nothing.
  claim every pub method except [get] {
    if fails { identical(self, old self) }
  }

// Makes an empty table. It draws a random mark, by which it tells its own holders, handles and
// value ids from another table's. A package has no state of its own in which to count its tables.
pub fn HandleTable.new() -> HandleTable<T> uses Random {
  claim every handle: Handle<T> { not result.works(handle) }

  mark = Mark(clock.random_id(Int.max_value()))
  HandleTable {
    directory: Directory.new(mark),
    values: Values.new(mark),
    lineage: Lineage.new(),
    permits: Permits.new(),
  }
}

// Reading

pub fn HandleTable.has_holder(self, holder: Holder<T>) -> Bool { @directory.has_holder(holder) }

// Whether this handle works for this holder.
pub fn HandleTable.has(self, holder: Holder<T>, handle: Handle<T>) -> Bool {
  claim result == (handle.owner() == holder and @works(handle))

  @directory.find(holder, handle) is not none
}

// Returns a handle's rights, or none if it doesn't work for this holder.
pub fn HandleTable.rights_of(self, holder: Holder<T>, handle: Handle<T>) -> Rights? {
  claim result == if handle.owner() == holder { @rights(handle) } else { none }

  @permits.of(try @directory.find(holder, handle))
}

// Returns the value that a handle reaches, only to be read, or none if the handle doesn't work for
// this holder.
pub fn HandleTable.read(self, holder: Holder<T>, handle: Handle<T>) -> read T? {
  @values.get(try @value_id(holder, handle))
}

// Returns the value that a handle reaches, which can be changed in place, or none if the handle
// doesn't work for this holder or lacks the right to edit. Just to look at a value, use `read`.
pub fn HandleTable.get(self, holder: Holder<T>, handle: Handle<T>) -> edit T? {
  id = try @directory.find(holder, handle)
  if not @permits.of(id).has(:edit) { return none }
  @values.get(@values.target(id))
}

// Says which value a handle reaches, or returns none if it doesn't work for this holder.
pub fn HandleTable.value_id(self, holder: Holder<T>, handle: Handle<T>) -> ValueId<T>? {
  claim result == if handle.owner() == holder { @reaches(handle) } else { none }

  @values.target(try @directory.find(holder, handle))
}

// Returns a holder's working handles, in the order that it got them.
pub fn HandleTable.handles_of(self, holder: Holder<T>) -> List<Handle<T>> {
  claim every handle: Handle<T> { result.has(handle) == @has(holder, handle) }
  claim every at in 1..result.size { result[at - 1].number < result[at].number }

  @directory.handles_of(holder)
}

// Returns how many working handles a holder has, whatever their rights. It takes constant time, so
// a host can check a quota before every call. A holder that isn't in the table has 0.
pub fn HandleTable.handle_count(self, holder: Holder<T>) -> Size {
  claim result == @handles_of(holder).size
  claim never allocates

  @directory.handle_count(holder)
}

// Returns the id of each value that someone can still reach, oldest first.
pub fn HandleTable.value_ids(self) -> List<ValueId<T>> {
  claim every value_id: ValueId<T> { result.has(value_id) == (@value(value_id) is not none) }
  claim every at in 1..result.size { result[at - 1] < result[at] }

  @values.value_ids()
}

// Lets the host read a value without a handle. Returns none if it has been handed back.
pub fn HandleTable.value(self, value_id: ValueId<T>) -> read T? { @values.get(value_id) }

// Lists everyone who can still reach a value, once each, in the order that they were added. The
// list is empty if the value has been handed back. If a right is named, only the handles that have
// it count.
pub fn HandleTable.holders_of(
  self,
  value_id: ValueId<T>,
  able_to: Right? = none,
) -> List<Holder<T>> {
  claim every handle: Handle<T> {
    if @reaches_with(handle, value_id, able_to) { result.has(handle.owner()) }
  }

  claim every holder in result {
    any handle: Handle<T> {
      handle.owner() == holder and @reaches_with(handle, value_id, able_to)
    }
  }

  claim every at in 1..result.size { result[at - 1] < result[at] }

  var ids = @values.reaching(value_id)
  if able_to is some(right) { ids.retain(id => @permits.of(id).has(right)) }
  holders = ids.map(id => @directory.holder_of(id))
  prove every id: Id {
    if @values.target_of(id) == value_id
        and (if able_to is some(right) { @permits.of(id).has(right) }) {
      ids.has(id)
    }
  }

  prove every id in ids { holders.has(@directory.holder_of(id)) }
  prove every handle: Handle<T> {
    if @reaches_with(handle, value_id, able_to) { holders.has(handle.owner()) }
  }

  // This names the handle by which each of those holders reaches the value.
  prove every at, id in ids {
    @directory.handle_of(id) is some(handle)
      and handle.owner() == holders[at]
      and @reaches_with(handle, value_id, able_to)
  }

  Set.of(holders).keys().sorted()
}

// Changing

// Adds a holder, who starts with no handles.
pub fn HandleTable.add_holder(edit self) -> Holder<T> {
  claim every other: Holder<T> {
    @has_holder(other) == (other == result or (old self).has_holder(other))
  }

  claim not (old self).has_holder(result)
  claim every other: Handle<T> { @reaches(other) == (old self).reaches(other) }

  @directory.add_holder()
}

// Closes all of a holder's handles and forgets the holder, as when a plug-in is unloaded. As with
// any close, the copies that it gave to others keep working. Hands back the values that nobody can
// reach any more.
pub fn HandleTable.remove_holder(edit self, holder: Holder<T>) -> List<T> fails Refusal {
  claim fails == not (old self).has_holder(holder)
  claim if fails refusal { refusal is :unknown_holder }
  claim if succeeds { @balances(old self, came_in: [], went_out: result) }
  claim every other: Holder<T> {
    @has_holder(other) == (other != holder and (old self).has_holder(other))
  }

  claim every other: Handle<T> {
    @reaches(other) == if other.owner() == holder { none } else { (old self).reaches(other) }
  }

  if not @has_holder(holder) { fail :unknown_holder }
  handed_back = @remove_all(@directory.ids_of(holder))
  prove every id: Id {
    if @directory.handle_of(id) is some(handle) { handle.owner() != holder }
  }

  proof directory.holds_nothing(@directory, holder)
  @directory.remove_holder(holder)
  handed_back
}

// Removes a holder and leaves its handles to an heir, as when a plug-in is upgraded. Each one moves
// as by `transfer`, in the order that the holder got them. So one that lacks the right to transfer
// isn't inherited. It's closed as by `remove_holder`, and the answer names it in `closed`.
pub fn HandleTable.replace_holder(edit self, holder: Holder<T>, heir: Holder<T>) -> Succession<T>
    fails Refusal {
  spec last = (old @directory).last_number(heir)

  claim succeeds
    == ((old self).has_holder(holder) and (old self).has_holder(heir) and heir != holder)
  claim if fails refusal { refusal is :unknown_holder }
  claim if succeeds {
    @balances(old self, came_in: [], went_out: result.handed_back)
  }

  claim if succeeds {
    every other: Holder<T> {
      @has_holder(other) == (other != holder and (old self).has_holder(other))
    }
  }

  // The answer names each handle that could be transferred, once and in order, and nothing else.
  claim if succeeds {
    every handle: Handle<T> {
      ((old self).has(holder, handle) and (old self).allows(handle, :transfer))
        == any pair in result.inherited { pair.was == handle }
    }
  }

  claim if succeeds {
    every at in 1..result.inherited.size {
      result.inherited[at - 1].was.number < result.inherited[at].was.number
    }
  }

  // No handle goes without the host being told. Each of the holder's that isn't named as inherited
  // is named as closed, once and in order, and nothing else is.
  claim if succeeds {
    every handle: Handle<T> {
      result.closed.has(handle)
        == ((old self).has(holder, handle)
          and every pair in result.inherited { pair.was != handle })
    }
  }

  claim if succeeds {
    every at in 1..result.closed.size { result.closed[at - 1].number < result.closed[at].number }
  }

  // The inherited handles get the heir's next numbers, and are the only ones that are new.
  claim if succeeds {
    every at, pair in result.inherited {
      pair.now.owner() == heir and pair.now.number == last + at + 1
    }
  }

  claim if succeeds {
    every handle: Handle<T> {
      (@works(handle) and not (old self).works(handle))
        == any pair in result.inherited { pair.now == handle }
    }
  }

  claim if succeeds {
    every other: Handle<T> {
      if (old self).works(other) {
        @reaches(other) == if other.owner() == holder { none } else { (old self).reaches(other) }
      }
    }
  }

  // Each has the value, the rights, the ancestors and the descendants that it had.
  claim if succeeds {
    every pair in result.inherited {
      @reaches(pair.now) == (old self).reaches(pair.was)
        and @rights(pair.now) == (old self).rights(pair.was)
    }
  }

  claim if succeeds {
    every pair in result.inherited {
      every other: Handle<T> {
        if (old self).works(other) and @works(other) {
          @descends(pair.now, other) == (old self).descends(pair.was, other)
            and @descends(other, pair.now) == (old self).descends(other, pair.was)
        }
      }
    }
  }

  claim if succeeds {
    every pair in result.inherited {
      every other_pair in result.inherited {
        @descends(pair.now, other_pair.now) == (old self).descends(pair.was, other_pair.was)
      }
    }
  }

  if not @has_holder(holder) or not @has_holder(heir) or heir == holder { fail :unknown_holder }
  movable = @handles_of(holder)
    .filter(handle => @rights_of(holder, handle) is some(held) and held.has(:transfer))
  prove every handle: Handle<T> {
    movable.has(handle) == (@has(holder, handle) and @allows(handle, :transfer))
  }

  prove every j in 0..movable.size {
    every i in 0..j { movable[i].number < movable[j].number }
  }

  var inherited = List<Inherited<T>>()
  for done, was in movable {
    invariant @has_only_moved_handles(old self)
    invariant inherited.size == done and @directory.last_number(heir) == last + done
    invariant every at in 0..done {
      inherited[at].was == movable[at] and inherited[at].now == heir.handle(last + at + 1)
    }

    invariant every handle: Handle<T> {
      @directory.id_of(handle)
        == if handle.owner() == heir and last < handle.number <= last + done {
          (old @directory).id_of(movable[handle.number - last - 1])
        } else if movable[..done].has(handle) {
          none
        } else {
          (old @directory).id_of(handle)
        }
    }

    inherited.push(Inherited { was, now: @transfer(holder, was, to: heir) })
  }

  // The claims hold of the handles that have moved, and closing the rest makes no difference to
  // them.
  prove every pair in inherited {
    @has(heir, pair.now) and @directory.id_of(pair.now) == (old @directory).id_of(pair.was)
  }

  prove every pair in inherited {
    every other_pair in inherited {
      @descends(pair.now, other_pair.now) == (old self).descends(pair.was, other_pair.was)
    }
  }

  prove every handle: Handle<T> {
    if (old self).works(handle) and @works(handle) {
      @directory.id_of(handle) == (old @directory).id_of(handle)
    }
  }

  prove @keeps_rights(old self) and @keeps_lineage(old self)

  closed = @handles_of(holder)
  Succession { inherited, closed, handed_back: @remove_holder(holder) }
}

// Stores a value, and gives the holder the first handle to it, which has every right.
pub fn HandleTable.insert(edit self, holder: Holder<T>, take value: T) -> Handle<T>
    fails Rejected<T> {
  claim fails == not (old self).has_holder(holder)
  claim if fails rejected {
    rejected.reason is :unknown_holder and identical(rejected.value, old value)
  }

  claim if succeeds { @balances(old self, came_in: [old value], went_out: []) }
  claim if succeeds {
    @adds(old self, result, holder) and identical(@get(holder, result), some(old value))
  }

  claim if succeeds {
    @reaches(result) is some(value_id) and (old self).value(value_id) is none
  }

  claim if succeeds {
    every other: Handle<T> { not @descends(result, other) }
  }

  claim if succeeds { @rights(result) == Rights.all() }

  if not @has_holder(holder) { fail Rejected { reason: :unknown_holder, value } }
  id = @lineage.add(none)
  _ = @values.add(id, value)
  @directory.issue(id, holder)
}

// Gives `to` a new handle to the same value. A holder may copy a handle to itself. The handle needs
// the right to copy, and any that are named.
pub fn HandleTable.copy(
  edit self,
  holder: Holder<T>,
  handle: Handle<T>,
  to: Holder<T>,
  rights: Grant = :same,
) -> Handle<T> fails Refusal {
  spec is_held = (old self).has(holder, handle)
  spec is_allowed = (old self).allows_giving(handle, rights)

  claim succeeds == (is_held and is_allowed and (old self).has_holder(to))
  claim if fails refusal { refusal == first_refusal(is_held, is_allowed) }
  claim if succeeds { @is_given(result, rights, from: handle) }
  claim if succeeds {
    @adds(old self, result, to) and @reaches(result) == @reaches(handle)
  }

  claim if succeeds {
    every other: Handle<T> {
      @descends(result, other) == (other == handle or @descends(handle, other))
    }
  }

  source = @directory.find(holder, handle) else fail :not_held
  given = rights_to_give(@permits.of(source), rights) else fail :missing_right
  if not @has_holder(to) { fail :unknown_holder }
  id = @lineage.add(source)
  @permits.set(id, given)
  @values.attach(id, @values.target(source))
  @directory.issue(id, to)
}

// Like `copy`, but the giver also gets a handle that stands for just this branch. Recalling or
// redirecting that one leaves the giver's other copies alone. It has the source's rights, whichever
// the borrower gets. To end the loan, recall it and then close it. Closing alone leaves the
// borrower's handle and its copies working.
pub fn HandleTable.lend(
  edit self,
  holder: Holder<T>,
  handle: Handle<T>,
  to: Holder<T>,
  rights: Grant = :same,
) -> Loan<T> fails Refusal {
  spec is_held = (old self).has(holder, handle)
  spec is_allowed = (old self).allows_giving(handle, rights)

  claim succeeds == (is_held and is_allowed and (old self).has_holder(to))
  claim if fails refusal { refusal == first_refusal(is_held, is_allowed) }
  claim if succeeds {
    @rights(result.kept) == @rights(handle) and @is_given(result.given, rights, from: handle)
  }

  claim if succeeds { @has(holder, result.kept) and @has(to, result.given) }
  claim if succeeds {
    not (old self).works(result.kept) and not (old self).works(result.given)
  }

  claim if succeeds {
    every other: Handle<T> {
      @reaches(other) == (old self).reaches(
        if other == result.kept or other == result.given { handle } else { other }
      )
    }
  }

  claim if succeeds {
    every other: Handle<T> {
      @descends(other, result.kept) == (other == result.given)
        and not @descends(other, result.given)
        and @descends(result.kept, other) == (other == handle or @descends(handle, other))
        and @descends(result.given, other)
          == (other == result.kept or @descends(result.kept, other))
    }
  }

  // Neither copy may be refused, or the first could be left behind.
  held = @rights_of(holder, handle) else fail :not_held
  if rights_to_give(held, rights) is none { fail :missing_right }
  if not @has_holder(to) { fail :unknown_holder }
  kept = @copy(holder, handle, to: holder)
  Loan { kept, given: @copy(holder, kept, to, rights) }
}

// Moves a handle to `to`, who gets a new number for it. The old number stops working. It's still
// the same handle, so it keeps its rights, whoever could recall it still can, and `to` can now
// recall its copies. The handle needs the right to transfer.
pub fn HandleTable.transfer(
  edit self,
  holder: Holder<T>,
  handle: Handle<T>,
  to: Holder<T>,
) -> Handle<T> fails Refusal {
  spec is_held = (old self).has(holder, handle)
  spec is_allowed = (old self).allows(handle, :transfer)

  claim succeeds == (is_held and is_allowed and (old self).has_holder(to))
  claim if fails refusal { refusal == first_refusal(is_held, is_allowed) }
  claim if succeeds { @rights(result) == (old self).rights(handle) }
  claim if succeeds {
    @has(to, result) and not (old self).works(result) and not @works(handle)
  }

  claim if succeeds {
    every other: Handle<T> {
      other == handle
        or @reaches(other) == (old self).reaches(if other == result { handle } else { other })
    }
  }

  claim if succeeds {
    every other: Handle<T> {
      @descends(result, other) == (old self).descends(handle, other)
        and @descends(other, result) == (old self).descends(other, handle)
    }
  }

  id = @directory.find(holder, handle) else fail :not_held
  if not @permits.of(id).has(:transfer) { fail :missing_right }
  if not @has_holder(to) { fail :unknown_holder }
  @directory.withdraw(id)
  @directory.issue(id, to)
}

// Gives up a handle, and hands its value back if that was the last handle to it. Its copies keep
// working, and whoever could recall this handle can still recall them.
pub fn HandleTable.close(edit self, holder: Holder<T>, handle: Handle<T>) -> T? fails Refusal {
  claim succeeds == (old self).has(holder, handle)
  claim if fails refusal { refusal is :not_held }
  claim if succeeds {
    @balances(old self, came_in: [], went_out: if result is some(value) { [value] } else { [] })
  }

  claim if succeeds {
    every other: Handle<T> {
      @reaches(other) == if other == handle { none } else { (old self).reaches(other) }
    }
  }

  id = @directory.find(holder, handle) else fail :not_held
  @remove(id)
}

// Cancels every handle that was copied from this one, directly or not, whoever has it now. The
// handle itself keeps working. Hands back the values that nobody can reach any more.
pub fn HandleTable.recall(edit self, holder: Holder<T>, handle: Handle<T>) -> List<T>
    fails Refusal {
  claim succeeds == (old self).has(holder, handle)
  claim if fails refusal { refusal is :not_held }
  claim if succeeds { @balances(old self, came_in: [], went_out: result) }
  claim if succeeds {
    every other: Handle<T> {
      @reaches(other)
        == if (old self).descends(other, handle) { none } else { (old self).reaches(other) }
    }
  }

  id = @directory.find(holder, handle) else fail :not_held
  @remove_all(@lineage.descendants(id))
}

// Makes every handle that `recall` would cancel reach the substitute instead, under the same
// number. The handle itself keeps its value. Hands back the values that nobody can reach any more,
// which includes the substitute if there was nothing to redirect. The handle needs the right to
// redirect.
//
// The descendants keep their rights, so one that may edit or redirect can put back what it read
// before. For a redaction, take those two rights away first, by `narrow`.
//
// The substitute is always a new value, and never one that another handle reaches. Otherwise a
// holder could spread a borrowed value to handles that its giver can't recall.
pub fn HandleTable.redirect(
  edit self,
  holder: Holder<T>,
  handle: Handle<T>,
  take substitute: T,
) -> List<T> fails Rejected<T> {
  spec is_held = (old self).has(holder, handle)
  spec is_allowed = (old self).allows(handle, :redirect)

  claim succeeds == (is_held and is_allowed)
  claim if fails rejected {
    rejected.reason == first_refusal(is_held, is_allowed)
      and identical(rejected.value, old substitute)
  }

  claim if succeeds {
    @balances(old self, came_in: [old substitute], went_out: result)
  }

  claim if succeeds {
    every other: Handle<T> {
      if (old self).descends(other, handle) {
        @reaches(other) is some(value_id)
          and (old self).value(value_id) is none
          and identical(@value(value_id), some(old substitute))
      } else {
        @reaches(other) == (old self).reaches(other)
      }
    }
  }

  id = @directory.find(holder, handle) else fail Rejected { reason: :not_held, value: substitute }
  if not @permits.of(id).has(:redirect) {
    fail Rejected { reason: :missing_right, value: substitute }
  }

  @values.redirect(@lineage.descendants(id), substitute)
}

// Takes some rights away from every handle that `recall` would cancel. They keep their numbers,
// their values and their other rights. The handle itself keeps all of its own.
pub fn HandleTable.narrow(edit self, holder: Holder<T>, handle: Handle<T>, without: Rights)
    fails Refusal {
  claim succeeds == (old self).has(holder, handle)
  claim if fails refusal { refusal is :not_held }
  claim every other: Handle<T> { @reaches(other) == (old self).reaches(other) }
  claim if succeeds {
    every other: Handle<T> {
      every right: Right {
        @allows(other, right)
          == ((old self).allows(other, right)
            and not (without.has(right) and (old self).descends(other, handle)))
      }
    }
  }

  id = @directory.find(holder, handle) else fail :not_held

  // Whatever lies below a handle that loses a right is in the branch too, and loses it as well.
  prove every below: Id {
    every above: Id {
      if @lineage.descends(below, above) and @lineage.descends(above, id) {
        @lineage.descends(below, id)
      }
    }
  } by {
    lineage.descends_through(@lineage, below, above, id)
  }

  @permits.narrow(@lineage.descendants(id), without)
}

// Returns the rights for a copy of a handle that has `held`, or none if it may not make that copy.
fn rights_to_give(held: Rights, grant: Grant) -> Rights? {
  if not held.has(:copy) { return none }
  match grant {
    :same => held
    :only(named) => if held.has_all(named) { named } else { none }
  }
}

// This is inline so that proofs know the ids to be live and distinct. A `proved require` for that
// would have to be proved again by every program that imports the package.
inline fn HandleTable.remove_all(edit self, ids: [Id]) -> List<T> {
  claim @lacks(old self, ids)
  claim @balances(old self, came_in: [], went_out: result)

  var handed_back = List<T>()
  for done, id in ids {
    invariant @lacks(old self, ids[..done])
    invariant @balances(old self, came_in: [], went_out: handed_back)

    if @remove(id) is some(value) { handed_back.push(value) }
  }

  handed_back
}

// Takes a handle out of all the books, and returns its value if no other handle reaches it.
fn HandleTable.remove(edit self, id: Id) -> T? {
  require @lineage.has(id)
  claim @lacks(old self, [id])
  claim @balances(old self, came_in: [], went_out: if result is some(value) { [value] } else { [] })

  @directory.withdraw(id)
  @lineage.remove(id)
  @permits.forget(id)
  @values.detach(id)
}
