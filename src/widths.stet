// The first pass, which works out how wide each box has to be and would like to be.

import ./content { LayoutProblem }
import ./line { Extent }
import ./node { Node, NodeId, Nodes, subtree }
import ./share { Item }

pub fn measure(edit nodes: Nodes, root: NodeId, measure_content: fn(u64) -> Extent)
    fails LayoutProblem {
  stale = subtree(nodes, root, node => node.inner_widths is none)
  for id in reverse stale {
    widths = if edit nodes.at(id).content is some(content) {
      content.widths(measure_content)
    } else {
      of_children(nodes, nodes.at(id))
    }

    nodes.at(id).inner_widths = widths
  }
}

// Returns a box's children, ready to share its width.
pub fn items(nodes: Nodes, node: Node) -> List<Item> {
  node.children.map(id => nodes.at(id).item(nodes.at(id).width_limits()))
}

fn of_children(nodes: Nodes, node: Node) -> Extent {
  children = items(nodes, node)
  match node.style.flow {
    :column => line.extent_across(children)
    :row => line.extent_along(children, node.style.gap)
    :wrapping_row => Extent {
      min: children.map(child => child.shortest()).max() else 0,
      natural: line.extent_along(children, node.style.gap).natural,
    }
  }
}
