// Laws about whole runs of calls, which say what must never happen to a host. This file is only
// here for its proofs, and the package's users can't import it.
//
// The claims about panics are here, and not in a `must only panic explicitly` line in handles.stet,
// since the release of a program that imports the package can't prove that line, and would fail.
import ./books/ids { next_count }
import ./handles { Grant, Handle, HandleTable, Holder, Right, Rights, ValueId }

// Any call on a table, by anyone, with any arguments. A new method needs a case here, or the claims
// in this file won't cover it. test/every_method.sh checks that none is left out.
pub type Call<T: Owned> =
  | add_holder
  | remove_holder(Holder<T>)
  | replace_holder(Holder<T>, Holder<T>)
  | insert(Holder<T>, T)
  | share(Holder<T>, Handle<T>, Holder<T>, Grant)
  | lend(Holder<T>, Handle<T>, Holder<T>, Grant)
  | transfer(Holder<T>, Handle<T>, Holder<T>)
  | close(Holder<T>, Handle<T>)
  | recall(Holder<T>, Handle<T>)
  | redirect(Holder<T>, Handle<T>, T)
  | narrow(Holder<T>, Handle<T>, Rights)
  | overwrite(Holder<T>, Handle<T>, T)
  | look(Holder<T>, Handle<T>, ValueId<T>, Int, Right?)

// The caller and the handle that it presents, for a call that acts through one.
fn Call.presents(self) -> (Holder<T>, Handle<T>)? {
  match self {
    :add_holder | :remove_holder(_) | :replace_holder(_, _) => none
    :insert(_, _) | :look(_, _, _, _, _) => none
    :share(holder, handle, _, _) | :lend(holder, handle, _, _) => (holder, handle)
    :transfer(holder, handle, _) | :narrow(holder, handle, _) => (holder, handle)
    :close(holder, handle) | :recall(holder, handle) => (holder, handle)
    :redirect(holder, handle, _) | :overwrite(holder, handle, _) => (holder, handle)
  }
}

// The holder whose handles a call uses, if there is one. An heir gets its handles from the holder
// that it replaces.
fn Call.acts_for(self) -> Holder<T>? {
  if self is :replace_holder(holder, _) { holder } else { (try @presents()).0 }
}

fn make<T: Owned>(edit store: HandleTable<T>, take call: Call<T>) {
  claim never panics except [next_count]
  claim store.has_mark_of(old store)
  claim store.keeps_dead(old store)
  claim store.keeps_retired(old store)
  claim every first: Handle<T> {
    if (old store).works(first) and is_root(old store, first) { is_root(store, first) }
  }

  claim every first: Handle<T> {
    if store.works(first) and (old store).works(first) and is_root(old store, first) {
      store.reaches(first) == (old store).reaches(first)
    }
  }

  claim every first: Handle<T> {
    if store.works(first)
        and (old store).works(first)
        and is_root(old store, first)
        and controls(old store, first) {
      controls(store, first)
    }
  }

  // A right to a value that was already in the table only spreads from a caller who has it, or from
  // a departing holder who has it to an heir.
  claim every handle: Handle<T> {
    every right: Right {
      if store.reaches(handle) is some(value_id)
          and (old store).value(value_id) is not none
          and store.allows(handle, right) {
        ((old store).reaches(handle) == value_id and (old store).allows(handle, right))
          or (old call).has_right(old store, value_id, right)
          or (old call).leaves_right(old store, value_id, right)
      }
    }
  }

  // Nor does the value itself spread, except through a handle that may be copied or transferred.
  claim every handle: Handle<T> {
    if store.reaches(handle) is some(value_id) and (old store).value(value_id) is not none {
      (old store).reaches(handle) == value_id
        or (old call).has_right(old store, value_id, :copy)
        or (old call).has_right(old store, value_id, :transfer)
        or (old call).leaves_right(old store, value_id, :transfer)
    }
  }

  // A value only changes if the caller presents a handle that can edit it.
  claim every value_id: ValueId<T> {
    if store.value(value_id) is some(now) and (old store).value(value_id) is some(was) {
      identical(now, was) or (old call).has_right(old store, value_id, :edit)
    }
  }

  proof reaches_only_stored(store)
  match take call {
    :add_holder => _ = store.add_holder()
    :remove_holder(holder) => _ = store.remove_holder(holder)
    :replace_holder(holder, heir) => {
      succession = store.replace_holder(holder, heir)
      prove every handle: Handle<T> {
        if store.works(handle) and not (old store).works(handle) {
          any entry in succession.inherited {
            entry.now == handle
              and (old store).has(holder, entry.was)
              and (old store).allows(entry.was, :transfer)
              and store.reaches(handle) == (old store).reaches(entry.was)
              and store.rights(handle) == (old store).rights(entry.was)
          }
        }
      }

      prove every first: Handle<T> {
        if (old store).works(first) and is_root(old store, first) { is_root(store, first) }
      }

      prove every first: Handle<T> {
        if store.works(first) and (old store).works(first) and controls(old store, first) {
          controls(store, first)
        }
      }
    }
    :insert(holder, value) => _ = store.insert(holder, value)
    :share(holder, handle, to, grant) => _ = store.copy(holder, handle, to, grant)
    :lend(holder, handle, to, grant) => _ = store.lend(holder, handle, to, grant)
    :transfer(holder, handle, to) => _ = store.transfer(holder, handle, to)
    :close(holder, handle) => _ = store.close(holder, handle)
    :recall(holder, handle) => _ = store.recall(holder, handle)
    :redirect(holder, handle, substitute) => _ = store.redirect(holder, handle, substitute)
    :narrow(holder, handle, taken) => store.narrow(holder, handle, taken)
    :overwrite(holder, handle, new_value) => if edit store.get(holder, handle) is some(value) {
      value = new_value
    }
    :look(holder, handle, value_id, number, right) => {
      _ = (store.has_holder(holder), store.has(holder, handle), store.handles_of(holder))
      _ = (store.get(holder, handle) is none, store.value_id(holder, handle), holder.handle(number))
      _ = (store.read(holder, handle) is none, store.rights_of(holder, handle))
      _ = store.handle_count(holder)
      _ = (store.value_ids(), store.value(value_id) is none, store.holders_of(value_id, right))
    }
  }

  proof reaches_only_stored(store)
}

// The one function that `make` lets off doesn't panic until a count has reached 2^56.
pub fn count_with_room(count: Size) -> Size {
  require count < 1 << 56
  claim never panics

  next_count(count)
}

// Making a table doesn't panic, and it starts with nothing in it.
pub fn start() -> HandleTable<Int> {
  claim never panics
  claim every holder: Holder<Int> { not result.has_holder(holder) }
  claim result.value_ids().is_empty()

  HandleTable.new()
}

// A value that owns memory, and can't be copied.
pub unique type Token { name: Text }

// A generic function is proved only for the types that it's given, so this gives every call two.
pub fn use_both_types(
  edit numbers: HandleTable<Int>,
  edit tokens: HandleTable<Token>,
  on_numbers: Call<Int>,
  take on_tokens: Call<Token>,
) {
  make(edit numbers, on_numbers) catch _ {}
  make(edit tokens, on_tokens) catch _ {}
}

// A handle that a recall canceled gets nobody anything, whatever is done afterward.
pub fn recall_then_call(
  edit numbers: HandleTable<Int>,
  giver: Holder<Int>,
  source: Handle<Int>,
  given: Handle<Int>,
  calls: [Call<Int>],
) {
  proved require numbers.has(giver, source) and numbers.descends(given, source)
  claim succeeds
  claim every holder: Holder<Int> { gets_nothing(numbers, holder, given) }

  _ = numbers.recall(giver, source)
  for call in calls {
    invariant numbers.is_dead(given)

    make(edit numbers, call) catch _ {}
  }
}

// A holder that was removed never comes back, so an unloaded plug-in can't pass for a later one.
pub fn remove_holder_then_call(
  edit numbers: HandleTable<Int>,
  holder: Holder<Int>,
  heir: Holder<Int>?,
  calls: [Call<Int>],
) {
  proved require numbers.has_holder(holder)
  proved require if heir is some(other) { other != holder and numbers.has_holder(other) }
  claim succeeds
  claim not numbers.has_holder(holder)
  claim every handle: Handle<Int> { gets_nothing(numbers, holder, handle) }

  if heir is some(other) {
    _ = numbers.replace_holder(holder, other)
  } else {
    _ = numbers.remove_holder(holder)
  }

  for call in calls {
    // No count gets this high, so the number is only used up while its holder is gone for good.
    invariant numbers.is_dead(holder.handle(Int.max_value()))

    make(edit numbers, call) catch _ {}
  }
}

// However a value has been passed around, recalling its first handle leaves nobody else with it.
// The first handle may be transferred or inherited too. Returns who recalled it, and who has the
// value then.
pub fn insert_call_then_recall(
  edit numbers: HandleTable<Int>,
  host: Holder<Int>,
  value: Int,
  calls: [Call<Int>],
) -> (Holder<Int>, List<Holder<Int>>) {
  claim if succeeds { result.1.has(result.0) }
  claim if succeeds {
    every holder in result.1 { holder == result.0 }
  }

  proof reaches_only_stored(numbers)
  var keeper = host, first = numbers.insert(host, value)
  value_id = numbers.value_id(host, first) else panic("a new handle works")
  for call in calls {
    invariant numbers.is_dead(first)
      or (numbers.reaches(first) == value_id
        and is_root(numbers, first)
        and controls(numbers, first))

    if call is :transfer(holder, handle, to) and handle == first {
      first = numbers.transfer(holder, handle, to) catch _ { continue }
      keeper = to
    } else if call is :replace_holder(holder, heir) {
      spec before = numbers
      succession = numbers.replace_holder(holder, heir) catch _ { continue }
      if succession.inherited.find_where(entry => entry.was == first) is some(at) {
        now = succession.inherited[at].now
        prove controls(before, first)
          and numbers.reaches(now) == value_id
          and before.reaches(first) == value_id

        prove every entry in succession.inherited {
          if entry.was == first { entry.now == now }
        }

        prove is_root(numbers, now)
        prove controls(numbers, now)
        first = now
        keeper = heir
      }
    } else {
      make(edit numbers, call) catch _ {}
    }
  }

  _ = numbers.recall(keeper, first)
  (keeper, numbers.holders_of(value_id))
}

// An edit through a handle is seen through just the handles that reach the same value, and changes
// nothing else. Without the right to edit, it changes nothing at all.
pub fn edit_through(
  edit numbers: HandleTable<Int>,
  holder: Holder<Int>,
  handle: Handle<Int>,
  new_value: Int,
) {
  claim every other: Handle<Int> { numbers.reaches(other) == (old numbers).reaches(other) }
  claim every value_id: ValueId<Int> {
    numbers.value(value_id)
      == if (old numbers).value_id(holder, handle) == value_id
          and (old numbers).allows(handle, :edit) {
            some(new_value)
          } else {
            (old numbers).value(value_id)
          }
  }

  claim numbers.keeps_lineage(old numbers)
  claim numbers.keeps_rights(old numbers)

  if edit numbers.get(holder, handle) is some(value) { value = new_value }
}

// If only the host has some right to a value, nothing that the others do gets them that right. If
// it's the right to edit, nothing that they do changes the value.
pub fn let_others_call(
  edit numbers: HandleTable<Int>,
  host: Holder<Int>,
  value_id: ValueId<Int>,
  right: Right,
  calls: [Call<Int>],
) {
  proved require numbers.value(value_id) is not none and is_reserved(numbers, value_id, right, host)
  claim is_reserved(numbers, value_id, right, host)
  claim if right is :edit and numbers.value(value_id) is some(now) {
    (old numbers).value(value_id) == now
  }

  for call in calls {
    invariant numbers.value(value_id) is not none or numbers.is_retired(value_id)
    invariant is_reserved(numbers, value_id, right, host)
    invariant if right is :edit and numbers.value(value_id) is some(now) {
      (old numbers).value(value_id) == now
    }

    if call.acts_for() == host { continue }
    make(edit numbers, call) catch _ {}
  }
}

// A host may keep a value's id. Once the value has gone, the id names nothing and no handle leads
// to it, whatever is done afterward. Returns whether the value had gone after the earlier calls.
pub fn keep_value_id(
  edit numbers: HandleTable<Int>,
  value_id: ValueId<Int>,
  earlier: [Call<Int>],
  later: [Call<Int>],
) -> Bool {
  proved require numbers.value(value_id) is not none
  claim if result {
    numbers.value(value_id) is none
      and every handle: Handle<Int> { numbers.reaches(handle) != value_id }
  }

  for call in earlier {
    invariant numbers.value(value_id) is not none or numbers.is_retired(value_id)

    make(edit numbers, call) catch _ {}
  }

  had_gone = numbers.value(value_id) is none
  for call in later {
    invariant if had_gone { numbers.is_retired(value_id) }

    make(edit numbers, call) catch _ {}
  }

  had_gone
}

// What one table gave out gets nobody anything from a table with another mark, whatever is done to
// that one. The arguments are plain values, so it doesn't matter what becomes of their own table.
pub fn mix_up_tables(
  edit ours: HandleTable<Int>,
  theirs: HandleTable<Int>,
  holder: Holder<Int>,
  handle: Handle<Int>,
  value_id: ValueId<Int>,
  calls: [Call<Int>],
) {
  proved require not ours.has_mark_of(theirs)
  claim if theirs.has_holder(holder) {
    not ours.has_holder(holder) and every own: Handle<Int> { gets_nothing(ours, holder, own) }
  }

  claim if theirs.works(handle) {
    every caller: Holder<Int> {
      not ours.has(caller, handle) and gets_nothing(ours, caller, handle)
    }
  }

  claim if theirs.value(value_id) is not none {
    ours.value(value_id) is none and ours.holders_of(value_id).is_empty()
  }

  for call in calls {
    invariant ours.has_mark_of(old ours)

    make(edit ours, call) catch _ {}
  }
}

// A handle works just when it reaches a value, and that value is in the table. So no handle that
// was there already reaches a new one.
proof fn reaches_only_stored<T: Owned>(store: HandleTable<T>) {
  claim every handle: Handle<T> {
    if store.reaches(handle) is some(value_id) { store.value(value_id) is not none }
  }

  claim every handle: Handle<T> { store.works(handle) == (store.reaches(handle) is not none) }
}

spec fn gets_nothing(numbers: HandleTable<Int>, holder: Holder<Int>, handle: Handle<Int>) -> Bool {
  numbers.read(holder, handle) is none and numbers.get(holder, handle) is none
}

// Whether no handle but the keeper's reaches this value with this right.
spec fn is_reserved(
  numbers: HandleTable<Int>,
  value_id: ValueId<Int>,
  right: Right,
  keeper: Holder<Int>,
) -> Bool {
  every handle: Handle<Int> {
    if numbers.reaches(handle) == value_id and numbers.allows(handle, right) {
      handle.owner() == keeper
    }
  }
}

// Whether the caller presents a handle of its own, which reaches this value with this right.
spec fn Call.has_right(self, store: HandleTable<T>, value_id: ValueId<T>, right: Right) -> Bool {
  @presents() is some((holder, handle))
    and store.has(holder, handle)
    and store.reaches(handle) == value_id
    and store.allows(handle, right)
}

// Whether the call names an heir for a holder who could transfer a handle that reaches this value
// with this right.
spec fn Call.leaves_right(self, store: HandleTable<T>, value_id: ValueId<T>, right: Right) -> Bool {
  self is :replace_holder(holder, _) and any handle: Handle<T> {
    store.has(holder, handle)
      and store.reaches(handle) == value_id
      and store.allows(handle, right)
      and store.allows(handle, :transfer)
  }
}

spec fn is_root<T: Owned>(store: HandleTable<T>, handle: Handle<T>) -> Bool {
  every other: Handle<T> { not store.descends(handle, other) }
}

// Whether every other handle to this one's value descends from it.
spec fn controls<T: Owned>(store: HandleTable<T>, handle: Handle<T>) -> Bool {
  every other: Handle<T> {
    other == handle
      or store.reaches(other) != store.reaches(handle)
      or store.descends(other, handle)
  }
}
