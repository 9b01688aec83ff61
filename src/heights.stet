// The second pass, which gives each box its width and then works out how tall it has to be.

import ./content { Height, LayoutProblem }
import ./line { Extent, Span }
import ./node { Fit, Node, NodeId, Nodes }
import ./share { Item }
import ./row

pub fn measure(edit nodes: Nodes, root: NodeId, width: Int, measure_content: fn(u64, Int) -> Height)
    fails LayoutProblem {
  var pending: List<(NodeId, Int)> = [(root, width)], parents_first = List<(NodeId, Fit)>()
  while pending.pop() is some((id, given)) {
    fit = divide_width(nodes, nodes.at(id), given)
    for i, child in nodes.at(id).children { pending.push((child, fit.spans[i].length)) }
    parents_first.push((id, fit))
  }

  while parents_first.pop() is some((id, divided)) {
    var fit = divided
    room = nodes.at(id).room_across(fit.width)
    if nodes.at(id).content is some(content) {
      height = content.height_at(room, measure_content).height
      fit.heights = Extent { min: height, natural: height }
    } else {
      fit.heights = of_children(nodes, nodes.at(id), fit)
    }

    nodes.at(id).fit = fit
  }
}

// Returns a column's children, ready to share its height.
fn items(nodes: Nodes, node: Node) -> List<Item> {
  node.children.map(id => nodes.at(id).item(nodes.at(id).height_limits()))
}

// Starts a box's fit, with all but its heights.
fn divide_width(nodes: Nodes, node: Node, width: Int) -> Fit {
  match node.style.flow {
    :column => {
      room = node.room_across(width)
      spans = node.children.map(id => {
        child = nodes.at(id)
        line.lay_across(child.width_limits(), room, node.align_of(child))
      })

      Fit { width, spans }
    }
    :row | :wrapping_row => row.divide_width(nodes, node, width)
  }
}

fn of_children(nodes: Nodes, node: Node, fit: Fit) -> Extent {
  match node.style.flow {
    :column => line.extent_along(items(nodes, node), node.style.gap)
    :row | :wrapping_row => row.heights(nodes, node, fit.lines)
  }
}

// Returns where each child of a measured box goes from top to bottom, if the box is `height` tall.
pub fn divide_height(nodes: Nodes, node: Node, height: Int) -> List<Span> {
  room = node.room_down(height)
  match node.style.flow {
    :column => line.lay_along(items(nodes, node), room, node.style.gap, node.style.justify)
    :row | :wrapping_row => row.divide_height(nodes, node, room)
  }
}
