// What's always true of a tree between calls.

import ./node { Node, NodeId, Nodes }

// Parents and children name each other, and no child is listed twice.
pub spec fn are_linked(nodes: Nodes) -> Bool {
  every id: NodeId {
    if nodes.has(id) { is_linked(nodes, id) }
  }
}

pub spec fn is_root(nodes: Nodes, id: NodeId) -> Bool {
  nodes.has(id) and nodes.at(id).parent is none
}

spec fn is_linked(nodes: Nodes, id: NodeId) -> Bool {
  nodes.has(id) and {
    node = nodes.at(id)
    (node.content is none or node.children.size == 0)
      and (every child in node.children { nodes.has(child) and nodes.at(child).parent == id })
      and (every j in 0..node.children.size {
        every i in 0..j { node.children[i] != node.children[j] }
      })
      and if node.parent is some(parent) { nodes.has(parent) and nodes.at(parent).children.has(id) }
  }
}

// Both have the same boxes in the same places, with the same styles and widgets. They may remember
// different things.
pub spec fn are_same_dialog(a: Nodes, b: Nodes) -> Bool {
  every id: NodeId {
    a.has(id) == b.has(id) and if a.has(id) { are_same_box(a.at(id), b.at(id)) }
  }
}

spec fn are_same_box(a: Node, b: Node) -> Bool {
  a.style == b.style
    and a.parent == b.parent
    and a.children == b.children
    and a.content?.widget == b.content?.widget
}

// Both remember the same of what the caller has said about each widget.
pub spec fn have_same_answers(a: Nodes, b: Nodes) -> Bool {
  every id: NodeId {
    if a.has(id) and b.has(id) { identical(a.at(id).content, b.at(id).content) }
  }
}
