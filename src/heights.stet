// The second pass, which gives each box its width and then works out how tall it has to be.

import ./content { Height, LayoutProblem }
import ./line { Extent, Span }
import ./node { FirstText, Fit, Node, NodeId, Nodes }
import ./share { Item }
import ./row

pub fn measure(edit nodes: Nodes, root: NodeId, width: Int, measure_content: fn(u64, Int) -> Height)
    fails LayoutProblem {
  var pending: List<(NodeId, Int)> = [(root, width)], parents_first = List<(NodeId, Fit)>()
  while pending.pop() is some((id, given)) {
    if nodes.at(id).fit is some(kept) and kept.width == given { continue }

    // If a measurement fails, the old fit mustn't outlive changes to the children's.
    nodes.at(id).fit = none
    fit = divide_width(nodes, nodes.at(id), given)
    for i, child in nodes.at(id).children { pending.push((child, fit.spans[i].length)) }
    parents_first.push((id, fit))
  }

  while parents_first.pop() is some((id, divided)) {
    var fit = divided
    room = nodes.at(id).room_across(fit.width)
    if edit nodes.at(id).content is some(content) {
      Height { height, baseline } = content.height_at(room, measure_content)
      fit.heights = Extent { min: height, natural: height }
      fit.first_text = baseline.map(offset => FirstText.own(offset))
    } else {
      fit_children(nodes, nodes.at(id), edit fit)
    }

    nodes.at(id).fit = fit
  }
}

// Returns a column's children, ready to share its height.
fn items(nodes: Nodes, node: Node) -> List<Item> {
  node.children.map(id => nodes.at(id).item(nodes.at(id).height_limits()))
}

// Starts a box's fit, with all but its heights.
fn divide_width(nodes: Nodes, node: Node, width: Int) -> Fit {
  match node.style.flow {
    :column => {
      room = node.room_across(width)
      spans = node.children.map(id => {
        child = nodes.at(id)
        line.lay_across(child.width_limits(), room, node.align_of(child))
      })

      Fit { width, spans }
    }
    :row | :wrapping_row => row.divide_width(nodes, node, width)
  }
}

// Finishes a box's fit, once its children's are finished.
fn fit_children(nodes: Nodes, node: Node, edit fit: Fit) {
  with_text = node.children.find_where(id => nodes.at(id).fitted().first_text is not none)
  fit.first_text = with_text.map(index => FirstText.in_child(index))

  match node.style.flow {
    :column => fit.heights = line.extent_along(items(nodes, node), node.style.gap)
    :row | :wrapping_row => {
      fit.baselines = node.children.map(id => {
        child = nodes.at(id)
        if node.align_of(child) is :baseline { baseline_of(nodes, id) } else { none }
      })

      fit.heights = row.heights(nodes, node, fit)
    }
  }
}

// Returns how far a box's first line of text is below its top, when the box has its natural height.
// A box with no text stands on the line, as a picture does among words.
fn baseline_of(nodes: Nodes, box: NodeId) -> Int {
  var id = box, top = 0, height = nodes.at(box).height_limits().natural()
  loop {
    node = nodes.at(id)
    first_text = node.fitted().first_text else return height
    match first_text {
      :own(baseline) => return top + node.style.padding.top + baseline
      :in_child(index) => {
        span = divide_height(nodes, node, height)[index]
        top += node.style.padding.top + span.start

        // Stopping here keeps nested rows from each walking all the way down.
        if node.fitted().baselines.get(index) is some(some(known)) { return top + known }
        id = node.children[index]
        height = span.length
      }
    }
  }
}

// Returns where each child of a measured box goes from top to bottom, if the box is `height` tall.
pub fn divide_height(nodes: Nodes, node: Node, height: Int) -> List<Span> {
  room = node.room_down(height)
  match node.style.flow {
    :column => line.lay_along(items(nodes, node), room, node.style.gap, node.style.justify)
    :row | :wrapping_row => row.divide_height(nodes, node, room)
  }
}
