// Laws about whole runs of calls, which say what must never happen to a host. This file is only
// here for its proofs, and the package's users can't import it. The laws about a table as it stands
// are in claims/laws.stet, where users can.
//
// The claims about panics are here, and not in a `must only panic explicitly` line in handles.stet,
// since the release of a program that imports the package can't prove that line, and would fail.
import ./books/ids { next_count }
import ./handles { Grant, Handle, HandleTable, Holder, Right, Rights, ValueId }

// Any call on a table, by anyone, with any arguments. A new method needs a case here, or the claims
// in this file won't cover it. test/every_method.sh checks that none is left out.
pub type Call<T: Owned> =
  | add_holder
  | remove_holder(Holder<T>)
  | replace_holder(Holder<T>, Holder<T>)
  | insert(Holder<T>, T)
  | copy(Holder<T>, Handle<T>, Holder<T>, Grant)
  | lend(Holder<T>, Handle<T>, Holder<T>, Grant)
  | transfer(Holder<T>, Handle<T>, Holder<T>)
  | close(Holder<T>, Handle<T>)
  | recall(Holder<T>, Handle<T>)
  | redirect(Holder<T>, Handle<T>, T)
  | narrow(Holder<T>, Handle<T>, Rights)
  | overwrite(Holder<T>, Handle<T>, T)
  | look(Holder<T>, Handle<T>, ValueId<T>, Int, Right?)

// The caller and the handle that it presents, for a call that acts through one.
fn Call.presents(self) -> (Holder<T>, Handle<T>)? {
  match self {
    :add_holder | :remove_holder(_) | :replace_holder(_, _) => none
    :insert(_, _) | :look(_, _, _, _, _) => none
    :copy(holder, handle, _, _) | :lend(holder, handle, _, _) => (holder, handle)
    :transfer(holder, handle, _) | :narrow(holder, handle, _) => (holder, handle)
    :close(holder, handle) | :recall(holder, handle) => (holder, handle)
    :redirect(holder, handle, _) | :overwrite(holder, handle, _) => (holder, handle)
  }
}

// The holder whose handles a call uses, if there is one. An heir gets its handles from the holder
// that it replaces.
fn Call.acts_for(self) -> Holder<T>? {
  if self is :replace_holder(holder, _) { holder } else { (try @presents()).0 }
}

// Performs one call on the real table. Its claims say what holds whichever call it is, and the laws
// below carry those through a whole run.
fn perform_call<T: Owned>(edit table: HandleTable<T>, take call: Call<T>) {
  claim never panics except [next_count]
  claim table.has_mark_of(old table)
  claim table.keeps_dead(old table)
  claim table.keeps_retired(old table)
  claim every first: Handle<T> {
    if (old table).works(first) and is_root(old table, first) { is_root(table, first) }
  }

  claim every first: Handle<T> {
    if table.works(first) and (old table).works(first) and is_root(old table, first) {
      table.reaches(first) == (old table).reaches(first)
    }
  }

  claim every first: Handle<T> {
    if table.works(first)
        and (old table).works(first)
        and is_root(old table, first)
        and controls(old table, first) {
      controls(table, first)
    }
  }

  // A right to a value that was already in the table only spreads from a caller who has it, or from
  // a departing holder who has it to an heir.
  claim every handle: Handle<T> {
    every right: Right {
      if table.reaches(handle) is some(value_id)
          and (old table).value(value_id) is not none
          and table.allows(handle, right) {
        ((old table).reaches(handle) == value_id and (old table).allows(handle, right))
          or (old call).has_right(old table, value_id, right)
          or (old call).leaves_right(old table, value_id, right)
      }
    }
  }

  // Nor does the value itself spread, except through a handle that may be copied or transferred.
  claim every handle: Handle<T> {
    if table.reaches(handle) is some(value_id) and (old table).value(value_id) is not none {
      (old table).reaches(handle) == value_id
        or (old call).has_right(old table, value_id, :copy)
        or (old call).has_right(old table, value_id, :transfer)
        or (old call).leaves_right(old table, value_id, :transfer)
    }
  }

  // A value only changes if the caller presents a handle that can edit it.
  claim every value_id: ValueId<T> {
    if table.value(value_id) is some(now) and (old table).value(value_id) is some(was) {
      identical(now, was) or (old call).has_right(old table, value_id, :edit)
    }
  }

  proof reaches_only_stored(table)
  match take call {
    :add_holder => _ = table.add_holder()
    :remove_holder(holder) => _ = table.remove_holder(holder)
    :replace_holder(holder, heir) => {
      succession = table.replace_holder(holder, heir)
      prove every handle: Handle<T> {
        if table.works(handle) and not (old table).works(handle) {
          any pair in succession.inherited {
            pair.now == handle
              and (old table).has(holder, pair.was)
              and (old table).allows(pair.was, :transfer)
              and table.reaches(handle) == (old table).reaches(pair.was)
              and table.rights(handle) == (old table).rights(pair.was)
          }
        }
      }

      prove every first: Handle<T> {
        if (old table).works(first) and is_root(old table, first) { is_root(table, first) }
      }

      prove every first: Handle<T> {
        if table.works(first) and (old table).works(first) and controls(old table, first) {
          controls(table, first)
        }
      }
    }
    :insert(holder, value) => _ = table.insert(holder, value)
    :copy(holder, handle, to, grant) => _ = table.copy(holder, handle, to, grant)
    :lend(holder, handle, to, grant) => _ = table.lend(holder, handle, to, grant)
    :transfer(holder, handle, to) => _ = table.transfer(holder, handle, to)
    :close(holder, handle) => _ = table.close(holder, handle)
    :recall(holder, handle) => _ = table.recall(holder, handle)
    :redirect(holder, handle, substitute) => _ = table.redirect(holder, handle, substitute)
    :narrow(holder, handle, taken) => table.narrow(holder, handle, taken)
    :overwrite(holder, handle, new_value) => if edit table.get(holder, handle) is some(value) {
      value = new_value
    }
    :look(holder, handle, value_id, number, right) => {
      _ = (table.has_holder(holder), table.has(holder, handle), table.handles_of(holder))
      _ = (table.get(holder, handle) is none, table.value_id(holder, handle), holder.handle(number))
      _ = (table.read(holder, handle) is none, table.rights_of(holder, handle))
      _ = table.handle_count(holder)
      _ = (table.value_ids(), table.value(value_id) is none, table.holders_of(value_id, right))
    }
  }

  proof reaches_only_stored(table)
}

// The one function that `perform_call` lets off doesn't panic until a count has reached 2^56.
pub fn count_with_room(count: Size) -> Size {
  require count < 1 << 56
  claim never panics

  next_count(count)
}

// Making a table doesn't panic, and it starts with nothing in it.
pub fn new_table() -> HandleTable<Int> {
  claim never panics
  claim every holder: Holder<Int> { not result.has_holder(holder) }
  claim result.value_ids().is_empty()

  HandleTable.new()
}

// A value that owns memory, and can't be copied.
pub unique type Token { name: Text }

// A generic function is proved only for the types that it's given, so this gives every call two.
pub fn use_both_types(
  edit int_table: HandleTable<Int>,
  edit token_table: HandleTable<Token>,
  int_call: Call<Int>,
  take token_call: Call<Token>,
) {
  perform_call(edit int_table, int_call) catch _ {}
  perform_call(edit token_table, token_call) catch _ {}
}

// A handle that a recall canceled gets nobody anything, whatever is done afterward.
pub fn recall_then_call(
  edit table: HandleTable<Int>,
  giver: Holder<Int>,
  source: Handle<Int>,
  given: Handle<Int>,
  calls: [Call<Int>],
) {
  proved require table.has(giver, source) and table.descends(given, source)
  claim succeeds
  claim every holder: Holder<Int> { gets_nothing(table, holder, given) }

  _ = table.recall(giver, source)
  for call in calls {
    invariant table.is_dead(given)

    perform_call(edit table, call) catch _ {}
  }
}

// A holder that was removed never comes back, so an unloaded plug-in can't pass for a later one.
pub fn remove_holder_then_call(
  edit table: HandleTable<Int>,
  holder: Holder<Int>,
  heir: Holder<Int>?,
  calls: [Call<Int>],
) {
  proved require table.has_holder(holder)
  proved require if heir is some(other) { other != holder and table.has_holder(other) }
  claim succeeds
  claim not table.has_holder(holder)
  claim every handle: Handle<Int> { gets_nothing(table, holder, handle) }

  if heir is some(other) {
    _ = table.replace_holder(holder, other)
  } else {
    _ = table.remove_holder(holder)
  }

  for call in calls {
    // No count gets this high, so the number is only used up while its holder is gone for good.
    invariant table.is_dead(holder.handle(Int.max_value()))

    perform_call(edit table, call) catch _ {}
  }
}

// However a value has been passed around, recalling its first handle leaves nobody else with it.
// The first handle may be transferred or inherited too. Returns who recalled it, and who has the
// value then.
pub fn insert_call_then_recall(
  edit table: HandleTable<Int>,
  host: Holder<Int>,
  value: Int,
  calls: [Call<Int>],
) -> (Holder<Int>, List<Holder<Int>>) {
  claim if succeeds { result.1.has(result.0) }
  claim if succeeds {
    every holder in result.1 { holder == result.0 }
  }

  proof reaches_only_stored(table)
  var keeper = host, first = table.insert(host, value)
  value_id = table.value_id(host, first) else panic("a new handle works")
  for call in calls {
    invariant table.is_dead(first)
      or (table.reaches(first) == value_id and is_root(table, first) and controls(table, first))

    if call is :transfer(holder, handle, to) and handle == first {
      first = table.transfer(holder, handle, to) catch _ { continue }
      keeper = to
    } else if call is :replace_holder(holder, heir) {
      spec before = table
      succession = table.replace_holder(holder, heir) catch _ { continue }
      if succession.inherited.find_where(pair => pair.was == first) is some(at) {
        now = succession.inherited[at].now
        prove controls(before, first)
          and table.reaches(now) == value_id
          and before.reaches(first) == value_id

        prove every pair in succession.inherited {
          if pair.was == first { pair.now == now }
        }

        prove is_root(table, now)
        prove controls(table, now)
        first = now
        keeper = heir
      }
    } else {
      perform_call(edit table, call) catch _ {}
    }
  }

  _ = table.recall(keeper, first)
  (keeper, table.holders_of(value_id))
}

// An edit through a handle is seen through just the handles that reach the same value, and changes
// nothing else. Without the right to edit, it changes nothing at all.
pub fn edit_through(
  edit table: HandleTable<Int>,
  holder: Holder<Int>,
  handle: Handle<Int>,
  new_value: Int,
) {
  claim every other: Handle<Int> { table.reaches(other) == (old table).reaches(other) }
  claim every value_id: ValueId<Int> {
    table.value(value_id)
      == if (old table).value_id(holder, handle) == value_id and (old table).allows(handle, :edit) {
        some(new_value)
      } else {
        (old table).value(value_id)
      }
  }

  claim table.keeps_lineage(old table)
  claim table.keeps_rights(old table)

  if edit table.get(holder, handle) is some(value) { value = new_value }
}

// If only the host has some right to a value, nothing that the others do gets them that right. If
// it's the right to edit, nothing that they do changes the value.
pub fn let_others_call(
  edit table: HandleTable<Int>,
  host: Holder<Int>,
  value_id: ValueId<Int>,
  right: Right,
  calls: [Call<Int>],
) {
  proved require table.value(value_id) is not none and is_reserved(table, value_id, right, host)
  claim is_reserved(table, value_id, right, host)
  claim if right is :edit and table.value(value_id) is some(now) {
    (old table).value(value_id) == now
  }

  for call in calls {
    invariant table.value(value_id) is not none or table.is_retired(value_id)
    invariant is_reserved(table, value_id, right, host)
    invariant if right is :edit and table.value(value_id) is some(now) {
      (old table).value(value_id) == now
    }

    if call.acts_for() == host { continue }
    perform_call(edit table, call) catch _ {}
  }
}

// A host may keep a value's id. Once the value has gone, the id names nothing and no handle leads
// to it, whatever is done afterward. Returns whether the value had gone after the earlier calls.
pub fn keep_value_id(
  edit table: HandleTable<Int>,
  value_id: ValueId<Int>,
  earlier: [Call<Int>],
  later: [Call<Int>],
) -> Bool {
  proved require table.value(value_id) is not none
  claim if result {
    table.value(value_id) is none
      and every handle: Handle<Int> { table.reaches(handle) != value_id }
  }

  for call in earlier {
    invariant table.value(value_id) is not none or table.is_retired(value_id)

    perform_call(edit table, call) catch _ {}
  }

  had_gone = table.value(value_id) is none
  for call in later {
    invariant if had_gone { table.is_retired(value_id) }

    perform_call(edit table, call) catch _ {}
  }

  had_gone
}

// What one table gave out gets nobody anything from a table with another mark, whatever is done to
// that one. The arguments are plain values, so it doesn't matter what becomes of their own table.
pub fn mix_up_tables(
  edit ours: HandleTable<Int>,
  theirs: HandleTable<Int>,
  holder: Holder<Int>,
  handle: Handle<Int>,
  value_id: ValueId<Int>,
  calls: [Call<Int>],
) {
  proved require not ours.has_mark_of(theirs)
  claim if theirs.has_holder(holder) {
    not ours.has_holder(holder) and every own: Handle<Int> { gets_nothing(ours, holder, own) }
  }

  claim if theirs.works(handle) {
    every caller: Holder<Int> {
      not ours.has(caller, handle) and gets_nothing(ours, caller, handle)
    }
  }

  claim if theirs.value(value_id) is not none {
    ours.value(value_id) is none and ours.holders_of(value_id).is_empty()
  }

  for call in calls {
    invariant ours.has_mark_of(old ours)

    perform_call(edit ours, call) catch _ {}
  }
}

// A handle works just when it reaches a value, and that value is in the table. So no handle that
// was there already reaches a new one.
proof fn reaches_only_stored<T: Owned>(table: HandleTable<T>) {
  claim every handle: Handle<T> {
    if table.reaches(handle) is some(value_id) { table.value(value_id) is not none }
  }

  claim every handle: Handle<T> { table.works(handle) == (table.reaches(handle) is not none) }
}

spec fn gets_nothing(table: HandleTable<Int>, holder: Holder<Int>, handle: Handle<Int>) -> Bool {
  table.read(holder, handle) is none and table.get(holder, handle) is none
}

// Whether no handle but the keeper's reaches this value with this right.
spec fn is_reserved(
  table: HandleTable<Int>,
  value_id: ValueId<Int>,
  right: Right,
  keeper: Holder<Int>,
) -> Bool {
  every handle: Handle<Int> {
    if table.reaches(handle) == value_id and table.allows(handle, right) {
      handle.owner() == keeper
    }
  }
}

// Whether the caller presents a handle of its own, which reaches this value with this right.
spec fn Call.has_right(self, table: HandleTable<T>, value_id: ValueId<T>, right: Right) -> Bool {
  @presents() is some((holder, handle))
    and table.has(holder, handle)
    and table.reaches(handle) == value_id
    and table.allows(handle, right)
}

// Whether the call names an heir for a holder who could transfer a handle that reaches this value
// with this right.
spec fn Call.leaves_right(self, table: HandleTable<T>, value_id: ValueId<T>, right: Right) -> Bool {
  self is :replace_holder(holder, _) and any handle: Handle<T> {
    table.has(holder, handle)
      and table.reaches(handle) == value_id
      and table.allows(handle, right)
      and table.allows(handle, :transfer)
  }
}

spec fn is_root<T: Owned>(table: HandleTable<T>, handle: Handle<T>) -> Bool {
  every other: Handle<T> { not table.descends(handle, other) }
}

// Whether every other handle to this one's value descends from it.
spec fn controls<T: Owned>(table: HandleTable<T>, handle: Handle<T>) -> Bool {
  every other: Handle<T> {
    other == handle
      or table.reaches(other) != table.reaches(handle)
      or table.descends(other, handle)
  }
}
