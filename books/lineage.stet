// Which handle was copied from which, as a forest with a node for each handle.
//
// A handle that's removed leaves its node behind for as long as that joins two or more children to
// their ancestors. Moving all of those children to its parent would let one close take as long as
// there are handles. This way it takes constant time, and there are still fewer leftover nodes than
// working handles.

import ./ids { Id, are_distinct, next_count }
import ./lean { LeanSet }

type Node {
  parent: Id?,
  children: LeanSet<Id> = LeanSet.new(),
  is_live: Bool = true,
  // Every handle that this one was copied from, directly or not. It's set once, and never changes.
  ancestors: ProofOnly<SpecSet<Id>>,
}

pub type Lineage { nodes: Map<Id, Node> = Map(), last_id: Size = 0 }
  claim every id: Id {
    if @nodes.has(id) { Int(id) <= @last_id }
  }
  // A handle is newer than its ancestors.
  claim every id: Id {
    every other: Id {
      if @descends(id, other) { other < id }
    }
  }
  // The links up and the links down agree.
  claim every id: Id {
    every parent: Id { @has_child(parent, id) == (@parent_of(id) == parent) }
  }
  // The links lead up to all of a node's ancestors that are left, and to nothing else.
  claim every id: Id {
    every other: Id {
      if @nodes.has(other) { @descends(id, other) == @is_linked_below(id, other) }
    }
  }

pub fn Lineage.has(self, id: Id) -> Bool { @nodes.get(id) is some(node) and node.is_live }

// Whether a handle was copied from another, directly or not.
pub spec fn Lineage.descends(self, id: Id, ancestor: Id) -> Bool {
  @nodes.get(id) is some(node) and node.ancestors.has(ancestor)
}

spec fn Lineage.parent_of(self, id: Id) -> Id? { (try @nodes.get(id)).parent }

spec fn Lineage.has_child(self, id: Id, child: Id) -> Bool {
  @nodes.get(id) is some(node) and node.children.items.has(child)
}

spec fn Lineage.is_linked_below(self, id: Id, ancestor: Id) -> Bool {
  @parent_of(id) is some(parent) and (parent == ancestor or @descends(parent, ancestor))
}

// Whether the handles that are in both versions are related in the same way.
pub spec fn Lineage.agrees_with(self, before: Lineage) -> Bool {
  every id: Id {
    every other: Id {
      if @has(id) and before.has(id) { @descends(id, other) == before.descends(id, other) }
    }
  }
}

pub fn Lineage.new() -> Lineage {
  claim every id: Id { not result.has(id) }

  Lineage {}
}

// Returns the id for a new handle, which was copied from `source` if there is one.
pub fn Lineage.add(edit self, source: Id?) -> Id {
  require if source is some(parent) { @has(parent) }
  claim not (old self).has(result)
  claim every id: Id { @has(id) == (id == result or (old self).has(id)) }
  claim every other: Id {
    @descends(result, other)
      == (source is some(parent) and (other == parent or (old self).descends(parent, other)))
  }

  claim every other: Id { not @descends(other, result) }
  claim @agrees_with(old self)

  spec ancestors = if source is some(parent) {
    @nodes[parent].ancestors.with_key(parent)
  } else {
    SpecSet<Id>()
  }

  @last_id = next_count(@last_id)
  id = Id(@last_id)
  @nodes[id] = Node { parent: source, ancestors: proof_only(ancestors) }
  if source is some(parent) { @nodes[parent].children.add(id) }
  id
}

// Removes one handle. Its descendants go on descending from its ancestors.
pub fn Lineage.remove(edit self, id: Id) {
  require @has(id)
  claim every other: Id { @has(other) == (other != id and (old self).has(other)) }
  claim @agrees_with(old self)

  @nodes[id].is_live = false
  parent = @nodes[id].parent
  @prune(id)
  if parent is some(above) { @prune(above) }
}

// Drops a removed handle's node if it has at most one child, which then takes its place.
fn Lineage.prune(edit self, id: Id) {
  require @nodes.has(id)
  claim every other: Id { @has(other) == (old self).has(other) }
  claim every other: Id { other == id or @nodes.has(other) == (old @nodes).has(other) }
  claim @agrees_with(old self)

  if @nodes[id].is_live or @nodes[id].children.items.size > 1 { return }
  parent = @nodes[id].parent
  prove if parent is some(above) { @descends(id, above) and above < id }
  if not @nodes[id].children.items.is_empty() {
    child = @nodes[id].children.items.key_at(0)
    prove @descends(child, id) and id < child
    prove every other: Id { @nodes[id].children.items.has(other) == (other == child) }
    @nodes[child].parent = parent
    if parent is some(above) { @nodes[above].children.add(child) }
  }

  if parent is some(above) { @nodes[above].children.remove(id) }
  @nodes.swap_remove(id)

  // These steps spell out the new links, from which the claims on Lineage follow.
  spec before = old self
  prove every other: Id {
    @nodes.has(other) == (other != id and before.nodes.has(other))
  }

  prove every other: Id {
    @parent_of(other)
      == if other == id {
        none
      } else if before.parent_of(other) == id {
        parent
      } else {
        before.parent_of(other)
      }
  }

  prove every other: Id {
    every child: Id {
      @has_child(other, child)
        == (other != id and child != id and before.has_child(other, child)
          or parent == other and before.has_child(id, child))
    }
  }

  prove every other: Id {
    every above: Id {
      @descends(other, above) == (other != id and before.descends(other, above))
    }
  }
}

// Returns the handles that were copied from this one, directly or not, and haven't been removed.
pub fn Lineage.descendants(self, id: Id) -> List<Id> {
  require @has(id)
  claim every other: Id { result.has(other) == (@has(other) and @descends(other, id)) }
  claim are_distinct(result)
  claim terminates

  var branch: List<Id> = [id], done: Size = 0
  while done < branch.size {
    invariant done <= branch.size and branch.size > 0 and branch[0] == id and are_distinct(branch)
    invariant every member in branch {
      @nodes.has(member) and (member == id or @descends(member, id))
    }

    invariant every other: Id {
      branch.has(other)
        == (other == id or (@parent_of(other) is some(above) and branch[..done].has(above)))
    }

    decreases @nodes.size - done

    proof pigeonhole(branch, member => member, @nodes.keys())
    parent = branch[done]
    prove every child: Id {
      @nodes[parent].children.items.has(child) == @has_child(parent, child)
    }

    branch.append(@nodes[parent].children.items.keys())
    done += 1
  }

  prove every other: Id {
    if @descends(other, id) { branch.has(other) }
  } by {
    reaches_descendant(self, branch, id, other)
  }

  branch.filter(member => member != id and @nodes[member].is_live)
}

// A list that has a handle, and the children of each of its members, has all of its descendants.
proof fn reaches_descendant(lineage: Lineage, branch: [Id], top: Id, id: Id) {
  require lineage.nodes.has(top), branch.has(top)
  require every other: Id {
    if lineage.parent_of(other) is some(parent) and branch.has(parent) { branch.has(other) }
  }

  decreases Int(id) - Int.min_value()
  claim if lineage.descends(id, top) { branch.has(id) }

  if lineage.parent_of(id) is some(parent) { reaches_descendant(lineage, branch, top, parent) }
}

// What descends from one of a handle's descendants also descends from the handle.
pub proof fn descends_through(lineage: Lineage, id: Id, middle: Id, top: Id) {
  require lineage.has(top)
  decreases Int(id) - Int.min_value()
  claim if lineage.descends(id, middle) and lineage.descends(middle, top) {
    lineage.descends(id, top)
  }

  if lineage.parent_of(id) is some(parent) { descends_through(lineage, parent, middle, top) }
}
