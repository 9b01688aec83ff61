// Copies out of a measured tree all that its groups' widths depend on.

import ./arrange
import ./child { Child }
import ./line { Extent }
import ./node { NodeId, Nodes }
import ./share { Item, Limits }
import ./style { Style }
import ./widths

// A member, or a box around one.
pub data Part {
  id: NodeId,
  // Its parent's position among the parts.
  parent: Size?,
  style: Style,
  // What its content or its children need, if those that are parts themselves have no width.
  inner: Extent,
}

// Returns the members and the boxes around them, each after its parent.
pub fn parts_of(nodes: Nodes, root: NodeId) -> List<Part> {
  if not nodes.at(root).holds_members { return [] }

  var found: List<(NodeId, Size?)> = [(root, none)], parts = List<Part>()
  while parts.size < found.size {
    (id, parent) = found[parts.size]
    found.append(followers(nodes, id, parts.size))
    parts.push(Part { id, parent, style: nodes.at(id).style, inner: inner_of(nodes, id) })
  }

  parts
}

// Returns those of a box's children that are parts, each with that box's position.
fn followers(nodes: Nodes, id: NodeId, position: Size) -> List<(NodeId, Size?)> {
  nodes.at(id).children
    .filter(child => nodes.at(child).follows_groups())
    .map(child => (child, some(position)))
}

fn inner_of(nodes: Nodes, id: NodeId) -> Extent {
  node = nodes.at(id)
  if not node.holds_members { return node.widths() }
  are_parts = node.children.map(child => nodes.at(child).follows_groups())
  widths_without(node.style, widths.children(nodes, node), are_parts)
}

// The children that are left out still have gaps beside them.
fn widths_without(style: Style, take children: List<Child>, are_left_out: [Bool]) -> Extent {
  for i, edit child in children {
    if are_left_out[i] {
      child = Child { item: Item { limits: Limits {} }, align: child.align }
    }
  }

  arrange.widths(style, children)
}
