// Which handle was copied from which, as a forest with a node for each handle.
//
// A handle that's removed leaves its node behind for as long as that joins two or more children to
// their ancestors. Moving all of those children to its parent would let one close take as long as
// there are handles. This way it takes constant time, and there are still fewer leftover nodes than
// working handles.

import ./ids { Id }

type Node { parent: Id?, children: Set<Id> = Set(), is_live: Bool = true }

pub type Lineage { nodes: Map<Id, Node> = Map(), last_id: Size = 0 }

pub fn Lineage.new() -> Lineage { Lineage {} }

// Returns the id for a new handle, which was copied from `source` if there is one.
pub fn Lineage.add(edit self, source: Id?) -> Id {
  @last_id += 1
  id = Id(@last_id)
  @nodes[id] = Node { parent: source }
  if source is some(parent) { @nodes[parent].children.add(id) }
  id
}

// Removes one handle. Its descendants go on descending from its ancestors.
pub fn Lineage.remove(edit self, id: Id) {
  @nodes[id].is_live = false
  parent = @nodes[id].parent
  @prune(id)
  if parent is some(above) { @prune(above) }
}

// Drops a removed handle's node if it has at most one child, which then takes its place.
fn Lineage.prune(edit self, id: Id) {
  if @nodes[id].is_live or @nodes[id].children.size > 1 { return }
  parent = @nodes[id].parent
  if not @nodes[id].children.is_empty() {
    child = @nodes[id].children.key_at(0)
    @nodes[child].parent = parent
    if parent is some(above) { @nodes[above].children.add(child) }
  }

  if parent is some(above) { @nodes[above].children.swap_remove(id) }
  @nodes.swap_remove(id)
}

// Returns the handles that were copied from this one, directly or not, and haven't been removed.
pub fn Lineage.descendants(self, id: Id) -> List<Id> {
  var branch: List<Id> = [id], done: Size = 0
  while done < branch.size {
    parent = branch[done]
    for child in @nodes[parent].children { branch.push(child) }
    done += 1
  }

  branch.filter(member => member != id and @nodes[member].is_live)
}
