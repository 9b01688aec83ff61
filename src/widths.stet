// The first pass, which works out how wide each box has to be and would like to be.

import ./arrange
import ./child { Child }
import ./content { LayoutProblem }
import ./line { Extent }
import ./node { Node, NodeId, Nodes, subtree }
import ./sound { are_same_dialog }

pub fn measure(edit nodes: Nodes, root: NodeId, measure_content: fn(u64) -> Extent)
    fails LayoutProblem {
  claim are_same_dialog(old nodes, nodes)

  stale = subtree(nodes, root, node => node.inner_widths is none)
  for id in reverse stale {
    invariant are_same_dialog(old nodes, nodes)

    widths = if edit nodes.at(id).content is some(content) {
      content.widths(measure_content)
    } else {
      arrange.widths(nodes.at(id).style, children(nodes, nodes.at(id)))
    }

    nodes.at(id).inner_widths = widths
  }
}

// Returns a box's children, ready to share its width.
pub fn children(nodes: Nodes, node: Node) -> List<Child> {
  node.children.map(id => node.view_of(nodes.at(id), nodes.at(id).width_limits()))
}
