// The table's values, and which handles reach each. A value is kept only while one does.

import ./ids { Id }

// Names one of a table's values, and is never reused. It isn't a handle, so it doesn't keep the
// value in the table.
pub type ValueId<T> { serial: Int }

ValueId is Ordered

ValueId<T> is Shown {
  fn text(self) -> Text { "value {@serial}" }
}

type Entry<T: Owned> { value: T, reached_by: Set<Id> }

pub type Values<T: Owned> {
  entries: Map<ValueId<T>, Entry<T>>,
  targets: Map<Id, ValueId<T>>,
  last_serial: Size,
}

pub fn Values.new() -> Values<T> { Values { entries: Map(), targets: Map(), last_serial: 0 } }

// Returns the value that a handle reaches.
pub fn Values.target(self, id: Id) -> ValueId<T> { @targets[id] }

pub fn Values.get(self, value_id: ValueId<T>) -> edit T? { (try @entries.get(value_id)).value }

// Returns the ids of all the values, oldest first.
pub fn Values.value_ids(self) -> List<ValueId<T>> { @entries.keys().sorted() }

// Returns the handles that reach a value, in no particular order.
pub fn Values.reaching(self, value_id: ValueId<T>) -> List<Id> {
  entry = @entries.get(value_id) else return []
  entry.reached_by.keys()
}

// Stores a value, along with the first handle that reaches it.
pub fn Values.add(edit self, id: Id, take value: T) -> ValueId<T> {
  @last_serial += 1
  value_id = ValueId<T> { serial: @last_serial }
  _ = @entries.put(value_id, Entry { value, reached_by: Set.of([id]) })
  @targets[id] = value_id
  value_id
}

// Lets one more handle reach a value.
pub fn Values.attach(edit self, id: Id, value_id: ValueId<T>) {
  @entries[value_id].reached_by.add(id)
  @targets[id] = value_id
}

// Stops a handle from reaching its value, and returns the value if no other handle does.
pub fn Values.detach(edit self, id: Id) -> T? {
  value_id = @targets[id]
  @targets.swap_remove(id)
  edit reached_by = @entries[value_id].reached_by
  reached_by.swap_remove(id)
  if not reached_by.is_empty() { return none }
  Entry { value, .. } = try @entries.swap_remove(value_id)
  value
}

// Makes these handles reach a new value, and returns the values that are left with no handle.
// That's the new value itself if there are no handles to move.
pub fn Values.redirect(edit self, ids: [Id], take substitute: T) -> List<T> {
  var handed_back = List<T>()
  for id in ids {
    if @detach(id) is some(value) { handed_back.push(value) }
  }

  first = ids.first() else return [substitute]
  value_id = @add(first, substitute)
  for id in ids[1..] { @attach(id, value_id) }
  handed_back
}
