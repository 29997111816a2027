// The table's values, and which handles reach each. A value is kept only while one does.

import ./ids { Id, Mark, next_count }
import ./lean { LeanSet }

// Names one of a table's values, and is never reused. It isn't a handle, so it doesn't keep the
// value in the table.
pub type ValueId<T> { mark: Mark, serial: Int }

ValueId is Ordered

ValueId<T> is Shown {
  fn text(self) -> Text { "value {@serial}" }
}

type Entry<T: Owned> { value: T, reached_by: LeanSet<Id> }

pub type Values<T: Owned> {
  pub readonly mark: Mark,
  entries: Map<ValueId<T>, Entry<T>>,
  targets: Map<Id, ValueId<T>>,
  last_serial: Size,
}
  claim every value_id: ValueId<T> {
    if @has(value_id) { value_id.mark == @mark and value_id.serial <= @last_serial }
  }
  // A value knows exactly the handles that reach it, and has at least one.
  claim every id: Id {
    every value_id: ValueId<T> { @is_reached_by(value_id, id) == (@target_of(id) == value_id) }
  }
  claim every value_id: ValueId<T> {
    if @entries.get(value_id) is some(entry) { not entry.reached_by.items.is_empty() }
  }
  claim every method except [get] { @mark == old @mark }
  // Nothing gives a value an id that has been used before.
  claim every method except [get] { @keeps_retired(old self) }

pub spec fn Values.has(self, value_id: ValueId<T>) -> Bool { @entries.has(value_id) }

pub spec fn Values.target_of(self, id: Id) -> ValueId<T>? { @targets.get(id) }

spec fn Values.is_reached_by(self, value_id: ValueId<T>, id: Id) -> Bool {
  @entries.get(value_id) is some(entry) and entry.reached_by.items.has(id)
}

// Whether an id names no value, and has been used up.
pub spec fn Values.is_retired(self, value_id: ValueId<T>) -> Bool {
  value_id.serial <= @last_serial and not @has(value_id)
}

pub spec fn Values.keeps_retired(self, before: Values<T>) -> Bool {
  every value_id: ValueId<T> {
    if before.is_retired(value_id) or (before.has(value_id) and not @has(value_id)) {
      @is_retired(value_id)
    }
  }
}

// How many of the stored values are just like this one.
pub spec fn Values.count_of(self, value: T) -> Int {
  @entries.count((_, entry) => identical(entry.value, value))
}

// Whether each stored value, apart from a new one, was stored before and hasn't changed.
pub spec fn Values.are_among(self, before: Values<T>, new: ValueId<T>?) -> Bool {
  every value_id: ValueId<T> {
    if @has(value_id) and new != value_id { identical(@get(value_id), before.get(value_id)) }
  }
}

// Whether the values that came in or were stored before are just those that went out or are stored
// now. Values that are alike are counted, so none can be lost or doubled.
pub spec fn Values.balances(self, before: Values<T>, came_in: [T], went_out: [T]) -> Bool {
  every value: T {
    before.count_of(value) + came_in.count(other => identical(other, value))
      == @count_of(value) + went_out.count(other => identical(other, value))
  }
}

pub fn Values.new(mark: Mark) -> Values<T> {
  claim result.mark == mark
  claim every id: Id { result.target_of(id) is none }
  claim every value: T { result.count_of(value) == 0 }

  Values { mark, entries: Map(), targets: Map(), last_serial: 0 }
}

// Returns the value that a handle reaches.
pub fn Values.target(self, id: Id) -> ValueId<T> {
  require @targets.has(id)

  @targets[id]
}

pub fn Values.get(self, value_id: ValueId<T>) -> edit T? { (try @entries.get(value_id)).value }

// Returns the ids of all the values, oldest first.
pub fn Values.value_ids(self) -> List<ValueId<T>> {
  claim every value_id: ValueId<T> { result.has(value_id) == @has(value_id) }
  claim every at in 1..result.size { result[at - 1] < result[at] }

  @entries.keys().sorted()
}

// Returns the handles that reach a value, in no particular order.
pub fn Values.reaching(self, value_id: ValueId<T>) -> List<Id> {
  claim every id: Id { result.has(id) == (@target_of(id) == value_id) }

  entry = @entries.get(value_id) else return []
  entry.reached_by.items.keys()
}

// Stores a value, along with the first handle that reaches it.
pub fn Values.add(edit self, id: Id, take value: T) -> ValueId<T> {
  require not @targets.has(id)
  claim not (old self).has(result) and identical(@get(result), some(old value))
  claim every other: Id {
    @target_of(other) == if other == id { result } else { (old self).target_of(other) }
  }

  claim @are_among(old self, new: result)
  claim @balances(old self, came_in: [old value], went_out: [])

  @last_serial = next_count(@last_serial)
  value_id = ValueId<T> { mark: @mark, serial: @last_serial }
  _ = @entries.put(value_id, Entry { value, reached_by: LeanSet.of([id]) })
  @targets[id] = value_id
  value_id
}

// Lets one more handle reach a value.
pub fn Values.attach(edit self, id: Id, value_id: ValueId<T>) {
  require not @targets.has(id) and @entries.has(value_id)
  claim every other: Id {
    @target_of(other) == if other == id { value_id } else { (old self).target_of(other) }
  }

  claim @are_among(old self, new: none)
  claim @balances(old self, came_in: [], went_out: [])

  @entries[value_id].reached_by.add(id)
  @targets[id] = value_id
}

// Stops a handle from reaching its value, and returns the value if no other handle does.
pub fn Values.detach(edit self, id: Id) -> T? {
  require @targets.has(id)
  claim every other: Id {
    @target_of(other) == if other == id { none } else { (old self).target_of(other) }
  }

  claim @are_among(old self, new: none)
  claim @balances(old self, came_in: [], went_out: if result is some(value) { [value] } else { [] })

  value_id = @targets[id]
  @targets.swap_remove(id)
  edit reached_by = @entries[value_id].reached_by
  reached_by.remove(id)
  if not reached_by.items.is_empty() { return none }
  Entry { value, .. } = try @entries.swap_remove(value_id)
  value
}

// Makes these handles reach a new value, and returns the values that are left with no handle.
// That's the new value itself if there are no handles to move.
pub fn Values.redirect(edit self, ids: [Id], take substitute: T) -> List<T> {
  claim every id: Id {
    if ids.has(id) {
      @target_of(id) is some(value_id)
        and @target_of(ids[0]) == value_id
        and not (old self).has(value_id)
        and identical(@get(value_id), some(old substitute))
    } else {
      @target_of(id) == (old self).target_of(id)
    }
  }

  claim @are_among(old self, new: if ids.is_empty() { none } else { @target_of(ids[0]) })
  claim @balances(old self, came_in: [old substitute], went_out: result)

  if ids.is_empty() { return [substitute] }
  var handed_back = List<T>()
  for done, id in ids {
    invariant every other: Id {
      @target_of(other) == if ids[..done].has(other) { none } else { (old self).target_of(other) }
    }

    invariant @are_among(old self, new: none) and @last_serial == old @last_serial
    invariant @mark == old @mark and @keeps_retired(old self)
    invariant @balances(old self, came_in: [], went_out: handed_back)

    if @detach(id) is some(value) { handed_back.push(value) }
  }

  value_id = @add(ids[0], substitute)
  for done in 1..ids.size {
    invariant every other: Id {
      @target_of(other)
        == if ids[..done].has(other) {
          value_id
        } else if ids.has(other) {
          none
        } else {
          (old self).target_of(other)
        }
    }

    invariant @are_among(old self, new: value_id)
      and identical(@get(value_id), some(old substitute))
    invariant @mark == old @mark and @keeps_retired(old self)
    invariant @balances(old self, came_in: [old substitute], went_out: handed_back)

    @attach(ids[done], value_id)
  }

  handed_back
}

// Some id leads to each stored value.
pub proof fn has_a_handle<T: Owned>(values: Values<T>, value_id: ValueId<T>) {
  claim if values.has(value_id) {
    any id: Id { values.target_of(id) == value_id }
  }

  // This names one.
  prove if values.entries.get(value_id) is some(entry) {
    values.target_of(entry.reached_by.items.key_at(0)) == value_id
  }
}
