import random

test "a descendant is found through a handle that has been removed" {
  var lineage = Lineage.new()
  root = lineage.add(none)
  middle = lineage.add(root)
  sibling = lineage.add(root)
  leaves = List.filled_by(each(0..4), _ => lineage.add(middle))
  lineage.remove(middle)
  expect lineage.descendants(root).sorted() == [sibling] + leaves
  expect lineage.descendants(sibling).is_empty()
}

test "a handle that's passed on and closed again and again leaves nothing behind" {
  var lineage = Lineage.new()
  root = lineage.add(none)
  var last = lineage.add(root)
  for _ in 0..1000 {
    next = lineage.add(last)
    lineage.remove(last)
    last = next
  }

  expect lineage.nodes.size == 2 and lineage.descendants(root) == [last]
}

const handle_count = 5
const shape_count = 1 * 2 * 3 * 4 * 5

// Each handle is a root, or a copy of any earlier one, and they're removed in an order that varies.
test "every small forest keeps its descendants, and fewer leftover nodes than handles" (seed: u64) {
  var rng = random.new(seed)
  for shape in 0..shape_count {
    var lineage = Lineage.new(), ancestors = Map<Id, List<Id>>(), choices = shape
    for count in 0..handle_count {
      source = ancestors.keys().get(choices % (count + 1))
      choices /= count + 1
      above = if source is some(parent) { ancestors[parent] + [parent] } else { [] }
      ancestors[lineage.add(source)] = above
    }

    var order = ancestors.keys()
    rng.shuffle(edit order)
    for removed in order {
      lineage.remove(removed)
      ancestors.swap_remove(removed)
      expect lineage.nodes.size <= max(2 * ancestors.size - 1, 0)
      for id, _ in ancestors {
        expected = ancestors.keys().filter(other => ancestors[other].has(id))
        expect lineage.descendants(id).sorted() == expected.sorted()
      }
    }
  }
}
