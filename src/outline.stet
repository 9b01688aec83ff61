// Copies out of a measured tree the shown boxes that its groups' widths depend on.

part proofs/outline

import ./arrange
import ./child { Child }
import ./compare { are_same_dialog }
import ./line { Extent }
import ./nesting { count_within, is_inside_itself }
import ./node { Node, NodeId, Nodes }
import ./placement { Placement, box_count }
import ./share { Item, Limits }
import ./sound { is_sound, is_up_to_date, is_worked_out }
import ./style { Style }
import ./widths

// A member, or a box around one.
pub data Part {
  id: NodeId,
  parent: NodeId?,
  style: Style,
  // What its content or its children need, if those that are parts themselves have no width.
  inner: Extent,
}

// Returns the shown members and the boxes around them, each after its parent.
pub fn parts_of(nodes: Nodes, root: NodeId) -> List<Part> {
  proved require is_sound(nodes)
  claim is_outline(nodes, root, result)

  if not nodes.at(root).holds_members { return [] }

  var found: List<NodeId> = [root], parts = List<Part>()
  while parts.size < found.size {
    invariant found == walk(nodes, root, parts.size) and parts.size <= found.size

    id = found[parts.size]
    found.append(parts_inside(nodes, id))
    parts.push(Part(nodes, id))
  }

  parts
}

fn parts_inside(nodes: Nodes, id: NodeId) -> List<NodeId> {
  proved require is_sound(nodes)
  claim result == followers(nodes, id)

  nodes.at(id).shown().filter(child => nodes.at(child).follows_groups())
}

pub fn Part.new(nodes: Nodes, id: NodeId) -> Part {
  proved require is_sound(nodes)
  claim result.id == id and is_part(nodes, result)

  node = nodes.at(id)
  var inner = node.widths()
  if node.holds_members {
    seen = widths.children(nodes, node)
    prove seen == node.measured_from
    inner = arrange.widths(node.style, seen.map(emptied_if_part))
  }

  Part { id, parent: node.parent, style: node.style, inner }
}

// An empty child still has gaps beside it.
fn emptied_if_part(child: Child) -> Child {
  if child.follows_groups {
    Child { item: Item { limits: Limits {} }, align: :start }
  } else {
    child
  }
}

// These are the parts of a measured tree, level by level.
pub spec fn is_outline(nodes: Nodes, root: NodeId, parts: [Part]) -> Bool {
  opaque

  ids = walk(nodes, root, parts.size)
  nodes.has(root)
    and if nodes.at(root).holds_members {
      ids.size == parts.size
        and every i, part in parts { part.id == ids[i] and is_part(nodes, part) }
    } else {
      parts.size == 0
    }
}

pub spec fn is_part(nodes: Nodes, part: Part) -> Bool {
  nodes.has(part.id) and describes(part, nodes.at(part.id))
}

spec fn describes(part: Part, node: Node) -> Bool {
  node.inner_widths is not none
    and part.parent == node.parent
    and part.style == node.style
    and part.inner == inner_of(node)
}

spec fn inner_of(node: Node) -> Extent? {
  if not node.holds_members { return node.inner_widths }
  if node.measured_from.size != node.shown().size { return none }
  sound.widths_if_any(node.style, node.measured_from.map(emptied_if_part))
}

// Returns the boxes that have been found, after looking inside the first `steps` of them.
spec fn walk(nodes: Nodes, root: NodeId, steps: Int) -> [NodeId] {
  claim result.size > 0 and result[0] == root

  if steps <= 0 { return [root] }
  found = walk(nodes, root, steps - 1)
  if steps <= found.size { found + followers(nodes, found[steps - 1]) } else { found }
}

spec fn followers(nodes: Nodes, id: NodeId) -> [NodeId] {
  if nodes.has(id) { only_parts(nodes, nodes.at(id).shown()) } else { [] }
}

spec fn only_parts(nodes: Nodes, ids: [NodeId]) -> [NodeId] {
  ids.filter(id => follows_groups(nodes, id))
}

spec fn follows_groups(nodes: Nodes, id: NodeId) -> Bool {
  nodes.has(id) and nodes.at(id).follows_groups()
}

// If the box is a member or is around one, it's among the parts.
pub spec fn is_listed(nodes: Nodes, parts: [Part], id: NodeId) -> Bool {
  if follows_groups(nodes, id) {
    any part in parts { part.id == id }
  }
}
