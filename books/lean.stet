// A set and a map that give back their spare room as they empty.
//
// A plain Set or Map keeps room for the most that it has ever held. Each handle, holder and value
// has one of its own, so a plug-in could fill and empty them in turn, and use memory in proportion
// to the square of its handles.

pub type LeanSet<K: Key + Plain> { pub readonly items: Set<K> = Set(), peak: Size = 0 }

pub fn LeanSet.new() -> LeanSet<K> { LeanSet {} }

pub fn LeanSet.of(keys: [K]) -> LeanSet<K> { LeanSet { items: Set.of(keys) } }

pub fn LeanSet.add(edit self, key: K) {
  claim every other: K {
    @items.has(other) == (other == key or (old @items).has(other))
  }

  @items.add(key)
}

pub fn LeanSet.remove(edit self, key: K) {
  claim every other: K {
    @items.has(other) == (other != key and (old @items).has(other))
  }

  @peak = max(@peak, @items.size)
  @items.swap_remove(key)
  if should_shrink(@items.size, @peak) {
    @items.shrink_to_fit()
    @peak = @items.size
  }
}

pub type LeanMap<K: Key + Plain, V: Plain> { pub readonly items: Map<K, V> = Map(), peak: Size = 0 }

pub fn LeanMap.new() -> LeanMap<K, V> { LeanMap {} }

pub fn LeanMap.set(edit self, key: K, value: V) {
  claim every other: K {
    identical(@items.get(other), if other == key { some(value) } else { (old @items).get(other) })
  }

  @items[key] = value
}

pub fn LeanMap.remove(edit self, key: K) {
  claim every other: K {
    identical(@items.get(other), if other == key { none } else { (old @items).get(other) })
  }

  @peak = max(@peak, @items.size)
  @items.swap_remove(key)
  if should_shrink(@items.size, @peak) {
    @items.shrink_to_fit()
    @peak = @items.size
  }
}

// Shrinking takes time in proportion to the peak, so it waits until most of those items have been
// removed. That keeps a removal's time constant on average. A small peak isn't worth the work.
fn should_shrink(size: Size, peak: Size) -> Bool { peak > 8 and size < peak / 4 }
