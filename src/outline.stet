// Copies out of a measured tree all that its groups' widths depend on.

import ./arrange
import ./child { Child }
import ./line { Extent }
import ./node { NodeId, Nodes }
import ./share { Item, Limits }
import ./style { Style }
import ./widths

// A member, or a box around one.
pub data Part {
  id: NodeId,
  parent: NodeId?,
  style: Style,
  // What its content or its children need, if those that are parts themselves have no width.
  inner: Extent,
}

// Returns the members and the boxes around them, each after its parent.
pub fn parts_of(nodes: Nodes, root: NodeId) -> List<Part> {
  if not nodes.at(root).holds_members { return [] }

  var found: List<NodeId> = [root], parts = List<Part>()
  while parts.size < found.size {
    id = found[parts.size]
    found.append(nodes.at(id).children.filter(child => nodes.at(child).follows_groups()))
    parts.push(Part(nodes, id))
  }

  parts
}

fn Part.new(nodes: Nodes, id: NodeId) -> Part {
  node = nodes.at(id)
  inner = if node.holds_members {
    arrange.widths(node.style, widths.children(nodes, node).map(emptied_if_part))
  } else {
    node.widths()
  }

  Part { id, parent: node.parent, style: node.style, inner }
}

// An empty child still has gaps beside it.
fn emptied_if_part(child: Child) -> Child {
  if child.follows_groups {
    Child { item: Item { limits: Limits {} }, align: :start }
  } else {
    child
  }
}
