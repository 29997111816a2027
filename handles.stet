// A table of handles that can be copied onward from holder to holder, where recalling one cancels
// everything that was derived from it.
//
// The host keeps the table, and makes each call on behalf of a holder. That holder has to be the
// one who is really asking, and never one that a plug-in names for itself.
//
// This file has the public types, and the claims that hold for every call. The calls are in parts,
// each with its own claims above its code, and `stet doc FILE --code` prints just the code:
// - calls/reading: has_holder, has, rights_of, read, get, value_id, handles_of, handle_count,
//   value_ids, value and holders_of
// - calls/holders: add_holder, remove_holder and replace_holder
// - calls/giving: insert, copy, lend and transfer
// - calls/taking_back: close, recall, redirect and narrow

pub module

import clock
import ./books/directory { Directory }
import ./books/ids { Id, Mark }
import ./books/lineage { Lineage }
import ./books/permits { Permits }
import ./books/rights
import ./books/values { Values }

part calls/reading, calls/holders, calls/giving, calls/taking_back, calls/helpers
part claims/terms, claims/heirs, claims/laws

pub type Holder<T> = directory.Holder<T>
pub type Handle<T> = directory.Handle<T>
pub type ValueId<T> = values.ValueId<T>
pub type Right = rights.Right
pub type Rights = rights.Rights

// The rights for a copy or a loan to give: the same as its source has now, or only those that are
// named. This isn't a `Rights?`, since `none` would read as no rights and give them all.
pub type Grant = same | only(Rights)

// Why a call was refused. A handle that was canceled gets the same answer as one that's someone
// else's or never existed, so that guessing at numbers reveals nothing.
pub type Refusal = not_held | unknown_holder | missing_right

Refusal is Shown {
  fn text(self) -> LogLine {
    match self {
      :not_held => "the holder has no such handle"
      :unknown_holder => "the table has no such holder"
      :missing_right => "the handle lacks a right that this needs"
    }
  }
}

// The refusal of a call that was given a value. It carries the value, so that even this one is
// handed back.
pub data Rejected<T: Owned> { reason: Refusal, value: T }

Rejected<T: Owned> is Shown {
  fn text(self) -> LogLine { @reason.text() }
}

// A copy that can be recalled by itself. The borrower gets `given`, and the giver keeps `kept`,
// which is an ordinary handle whose descendants are `given` and the copies made from that.
pub data Loan<T> { kept: Handle<T>, given: Handle<T> }

// The pair of names for a handle that passed to an heir. The departing holder knew it as `was`,
// which no longer works, and the heir knows it as `now`.
pub data Inherited<T> { was: Handle<T>, now: Handle<T> }

// What became of a departing holder's handles: those that its heir got, those that were closed
// instead, and the values that nobody can reach any more. Both lists of handles are in the order
// that the holder got them.
pub data Succession<T: Owned> {
  inherited: List<Inherited<T>>,
  // This was added later. The default has to stay, so that a program which builds a Succession
  // without it, as a test or a fake might, still compiles.
  closed: List<Handle<T>> = [],
  handed_back: List<T>,
}

// A table can't be copied, since a copy would hand each value back a second time, and would go on
// honoring the handles that the original cancels.
pub unique type HandleTable<T: Owned> {
  // These four are the table's books. Each answers one question about a handle, and knows nothing
  // of the other three, though they all know the handle by the same private Id. A call looks up the
  // Id in the directory, checks all that could refuse it, and only then changes the books. A
  // transfer changes just the directory, a redirect the values and a narrowing the permits, while a
  // close or a recall takes handles out of all four.
  directory: Directory<T>,  // Who holds it, and under which number?
  values: Values<T>,        // Which value does it reach?
  lineage: Lineage,         // Which handles was it copied from?
  permits: Permits,         // Which rights does it have?
}
  // The books have the same handles.
  claim every id: Id { @lineage.has(id) == (@directory.handle_of(id) is not none) }
  claim every id: Id { @lineage.has(id) == (@values.target_of(id) is not none) }
  claim every id: Id { @lineage.has(id) or @permits.of(id) == Rights.all() }
  // A handle never has a right that one it descends from lacks.
  claim every id: Id {
    every above: Id {
      if @lineage.has(id) and @lineage.descends(id, above) {
        @permits.of(above).has_all(@permits.of(id))
      }
    }
  }
  // A handle never gains a right, and only narrowing takes one from a handle that goes on working.
  claim every pub method except [get] { @adds_no_rights(old self) }
  claim every pub method except [get, narrow] { @keeps_rights(old self) }
  // A table has one mark, which never changes.
  claim @directory.mark == @values.mark
  claim every pub method except [get] { @has_mark_of(old self) }
  // A handle that stops working never works again.
  claim every pub method except [get] { @keeps_dead(old self) }
  // The id of a value that has been handed back never names another.
  claim every pub method except [get] { @keeps_retired(old self) }
  // Nothing that happens to other handles changes whether one descends from another.
  claim every pub method except [get] { @keeps_lineage(old self) }
  // Only an edit through `get` changes a value while it's in the table.
  claim every pub method except [get] { @keeps_values(old self) }
  // No value comes or goes, except by the calls whose own claims account for it.
  claim every pub method except [
    get,
    remove_holder,
    replace_holder,
    insert,
    close,
    recall,
    redirect,
  ] { @balances(old self, came_in: [], went_out: []) }
  // No holder comes or goes, except by the calls for that.
  claim every pub method except [get, add_holder, remove_holder, replace_holder] {
    @directory.has_holders_of(old @directory)
  }
  // A call that's refused changes nothing.
  claim every pub method except [get] {
    if fails { identical(self, old self) }
  }

// Makes an empty table. It draws a random mark, by which it tells its own holders, handles and
// value ids from another table's. A package has no state of its own in which to count its tables.
pub fn HandleTable.new() -> HandleTable<T> uses Random {
  claim every handle: Handle<T> { not result.works(handle) }

  mark = Mark(clock.random_id(Int.max_value()))
  HandleTable {
    directory: Directory.new(mark),
    values: Values.new(mark),
    lineage: Lineage.new(),
    permits: Permits.new(),
  }
}
