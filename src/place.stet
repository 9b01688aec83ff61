// The last pass, which gives each box its height and its place. It only reads the tree.

import ./node { BoxId, Node, NodeId, Nodes }
import ./placement { Placement, show, shows, spans_down }
import ./rules { keeps_limits, keeps_rules, rules_pass_inward }
import ./sound { is_sound }
import ./style { Style }

// In pixels, to the right of and below the window's top left corner.
pub data Rect { x: Int, y: Int, width: Int, height: Int }

// How many more pixels something would need, to the right and below, in order to fit.
pub data Overflow { right: Int = 0, bottom: Int = 0 }

// Where one box goes.
pub data Placed {
  box: BoxId,
  // The number that was given to add_content. A row or a column has none.
  widget: u64?,
  rect: Rect,
  // The rect without its padding, which is where content is drawn.
  inner: Rect,
  // The y of the content's first line of text. A picture, a row or a column has none.
  baseline: Int?,
  // How far the contents reach past `inner`. Only a box that clips has any.
  overflow: Overflow,
}

// Returns every shown box in drawing order, which has each parent before its children.
pub fn place(nodes: Nodes, root: NodeId, root_rect: Rect) -> List<Placed> {
  spec all = placement_at(nodes, root, root_rect).all()

  proved require is_sound(nodes) and nodes.has(root)
  proved require keeps_limits(placement_at(nodes, root, root_rect))
  claim show(result, all)
  claim every box in all { box.is_in(nodes) and keeps_rules(box) }

  spec var done: [Placement] = []
  var boxes = List<Placed>(), pending: List<(NodeId, Rect)> = [(root, root_rect)]
  boxes.reserve(nodes.size())
  while pending.pop() is some((id, rect)) {
    invariant show(boxes, done) and identical(done + placements_left(nodes, pending), all)
    invariant every each in done { each.is_in(nodes) and keeps_rules(each) }
    invariant are_ready(nodes, pending)

    spec box = placement_at(nodes, id, rect)
    spec later = placements_left(nodes, pending)
    spec done = done + [box]

    node = nodes.at(id)
    placed = describe(id, node, rect)
    boxes.push(placed)
    if node.shown().is_empty() {
      proof rules_pass_inward(nodes, box)
      continue
    }

    downs = node.divide_height(rect.height)
    prove downs == spans_down(node, rect.height)
    proof rules_pass_inward(nodes, box)
    for i, child in reverse node.shown() {
      invariant identical(placements_left(nodes, pending), box.inside_from(i) + later)
      invariant are_ready(nodes, pending)

      across = node.fitted().across.spans[i]
      down = downs[i]
      x = placed.inner.x + across.start
      y = placed.inner.y + down.start
      pending.push((child, Rect { x, y, width: across.length, height: down.length }))
    }
  }

  boxes
}

pub spec fn placement_at(nodes: Nodes, id: NodeId, rect: Rect) -> Placement {
  node = if nodes.has(id) { nodes.at(id) } else { Node { style: Style {} } }
  Placement { id, node, x: rect.x, y: rect.y, width: rect.width, height: rect.height }
}

spec fn are_ready(nodes: Nodes, pending: [(NodeId, Rect)]) -> Bool {
  every (id, rect) in pending {
    nodes.has(id) and keeps_limits(placement_at(nodes, id, rect))
  }
}

spec fn placements_left(nodes: Nodes, pending: [(NodeId, Rect)]) -> [Placement] {
  (id, rect) = pending.last() else return []
  placement_at(nodes, id, rect).all() + placements_left(nodes, pending[..pending.size - 1])
}

fn describe(id: NodeId, node: Node, rect: Rect) -> Placed {
  claim shows(result, Placement {
    id,
    node,
    x: rect.x,
    y: rect.y,
    width: rect.width,
    height: rect.height,
  })

  padding = node.style.padding
  inner = Rect {
    x: rect.x + padding.left,
    y: rect.y + padding.top,
    width: rect.width - padding.horizontal(),
    height: rect.height - padding.vertical(),
  }

  overflow = Overflow {
    right: node.room_across(rect.width) - inner.width,
    bottom: node.room_down(rect.height) - inner.height,
  }

  baseline: Int? = if node.fitted().first_text is some(:own(offset)) {
    inner.y + offset
  } else {
    none
  }

  Placed { box: BoxId(id), widget: node.content?.widget, rect, inner, baseline, overflow }
}
