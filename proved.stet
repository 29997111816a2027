// Laws about whole runs of calls, which say what must never happen to a host. This file is only
// here for its proofs, and the package's users can't import it.
//
// The claims about panics are here, and not in a `must only panic explicitly` line in handles.stet,
// since the release of a program that imports the package can't prove that line, and would fail.
import ./books/ids { next_count }
import ./handles { Handle, HandleTable, Holder, ValueId }

// Any call that changes a table, by anyone, with any arguments.
pub type Call =
  | add_holder
  | remove_holder(Holder<Int>)
  | insert(Holder<Int>, Int)
  | share(Holder<Int>, Handle<Int>, Holder<Int>)
  | lend(Holder<Int>, Handle<Int>, Holder<Int>)
  | transfer(Holder<Int>, Handle<Int>, Holder<Int>)
  | close(Holder<Int>, Handle<Int>)
  | recall(Holder<Int>, Handle<Int>)
  | redirect(Holder<Int>, Handle<Int>, Int)
  | overwrite(Holder<Int>, Handle<Int>, Int)

fn make(edit numbers: HandleTable<Int>, call: Call) {
  claim never panics except [next_count]
  claim numbers.has_mark_of(old numbers)
  claim numbers.keeps_dead(old numbers)
  claim numbers.keeps_retired(old numbers)
  claim every first: Handle<Int> {
    if (old numbers).works(first) and is_root(old numbers, first) { is_root(numbers, first) }
  }

  claim every first: Handle<Int> {
    if numbers.works(first) and (old numbers).works(first) and is_root(old numbers, first) {
      numbers.reaches(first) == (old numbers).reaches(first)
    }
  }

  claim every first: Handle<Int> {
    if numbers.works(first)
        and (old numbers).works(first)
        and is_root(old numbers, first)
        and controls(old numbers, first) {
      controls(numbers, first)
    }
  }

  match call {
    :add_holder => _ = numbers.add_holder()
    :remove_holder(holder) => _ = numbers.remove_holder(holder)
    :insert(holder, value) => _ = numbers.insert(holder, value)
    :share(holder, handle, to) => _ = numbers.copy(holder, handle, to)
    :lend(holder, handle, to) => _ = numbers.lend(holder, handle, to)
    :transfer(holder, handle, to) => _ = numbers.transfer(holder, handle, to)
    :close(holder, handle) => _ = numbers.close(holder, handle)
    :recall(holder, handle) => _ = numbers.recall(holder, handle)
    :redirect(holder, handle, substitute) => _ = numbers.redirect(holder, handle, substitute)
    :overwrite(holder, handle, new_value) => if edit numbers.get(holder, handle) is some(value) {
      value = new_value
    }
  }
}

// The one function that `make` lets off doesn't panic until a count has reached 2^56.
pub fn count_with_room(count: Size) -> Size {
  require count < 1 << 56
  claim never panics

  next_count(count)
}

// Making a table doesn't panic, and it starts with nothing in it.
pub fn start() -> HandleTable<Int> {
  claim never panics
  claim every holder: Holder<Int> { not result.has_holder(holder) }
  claim result.value_ids().is_empty()

  HandleTable.new()
}

// No holder, handle, value id or number makes a read panic.
pub fn read_all(
  numbers: HandleTable<Int>,
  holder: Holder<Int>,
  handle: Handle<Int>,
  value_id: ValueId<Int>,
  number: Int,
) {
  claim never panics

  _ = (numbers.has_holder(holder), numbers.has(holder, handle), numbers.handles_of(holder))
  _ = (numbers.get(holder, handle), numbers.value_id(holder, handle), holder.handle(number))
  _ = (numbers.value_ids(), numbers.value(value_id), numbers.holders_of(value_id))
}

// A handle that a recall canceled gets nobody anything, whatever is done afterward.
pub fn recall_then_call(
  edit numbers: HandleTable<Int>,
  giver: Holder<Int>,
  source: Handle<Int>,
  given: Handle<Int>,
  calls: [Call],
) {
  proved require numbers.has(giver, source) and numbers.descends(given, source)
  claim succeeds
  claim every holder: Holder<Int> { numbers.get(holder, given) is none }

  _ = numbers.recall(giver, source)
  for call in calls {
    invariant numbers.is_dead(given)

    make(edit numbers, call) catch _ {}
  }
}

// However a value has been passed around, recalling its first handle leaves nobody else with it.
pub fn insert_call_then_recall(
  edit numbers: HandleTable<Int>,
  host: Holder<Int>,
  value: Int,
  calls: [Call],
) -> ValueId<Int> {
  claim if succeeds { numbers.holders_of(result).has(host) }
  claim if succeeds {
    every holder in numbers.holders_of(result) { holder == host }
  }

  first = numbers.insert(host, value)
  value_id = numbers.value_id(host, first) else panic("a new handle works")
  for call in calls {
    invariant numbers.is_dead(first)
      or (numbers.reaches(first) == value_id
        and is_root(numbers, first)
        and controls(numbers, first))

    make(edit numbers, call) catch _ {}
  }

  _ = numbers.recall(host, first)
  value_id
}

// A host may keep a value's id. Once the value has gone, the id names nothing and no handle leads
// to it, whatever is done afterward. Returns whether the value had gone after the earlier calls.
pub fn keep_value_id(
  edit numbers: HandleTable<Int>,
  value_id: ValueId<Int>,
  earlier: [Call],
  later: [Call],
) -> Bool {
  proved require numbers.value(value_id) is not none
  claim if result {
    numbers.value(value_id) is none
      and every handle: Handle<Int> { numbers.reaches(handle) != value_id }
  }

  for call in earlier {
    invariant numbers.value(value_id) is not none or numbers.is_retired(value_id)

    make(edit numbers, call) catch _ {}
  }

  had_gone = numbers.value(value_id) is none
  for call in later {
    invariant if had_gone { numbers.is_retired(value_id) }

    make(edit numbers, call) catch _ {}
  }

  had_gone
}

// What one table gave out gets nobody anything from a table with another mark, whatever is done to
// that one. The arguments are plain values, so it doesn't matter what becomes of their own table.
pub fn mix_up_tables(
  edit ours: HandleTable<Int>,
  theirs: HandleTable<Int>,
  holder: Holder<Int>,
  handle: Handle<Int>,
  value_id: ValueId<Int>,
  calls: [Call],
) {
  proved require not ours.has_mark_of(theirs)
  claim if theirs.has_holder(holder) {
    not ours.has_holder(holder) and every own: Handle<Int> { ours.get(holder, own) is none }
  }

  claim if theirs.works(handle) {
    every caller: Holder<Int> {
      not ours.has(caller, handle) and ours.get(caller, handle) is none
    }
  }

  claim if theirs.value(value_id) is not none {
    ours.value(value_id) is none and ours.holders_of(value_id).is_empty()
  }

  for call in calls {
    invariant ours.has_mark_of(old ours)

    make(edit ours, call) catch _ {}
  }
}

spec fn is_root(numbers: HandleTable<Int>, handle: Handle<Int>) -> Bool {
  every other: Handle<Int> { not numbers.descends(handle, other) }
}

// Whether every other handle to this one's value descends from it.
spec fn controls(numbers: HandleTable<Int>, handle: Handle<Int>) -> Bool {
  every other: Handle<Int> {
    other == handle
      or numbers.reaches(other) != numbers.reaches(handle)
      or numbers.descends(other, handle)
  }
}
