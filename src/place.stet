// The last pass, which gives each box its height and its place. It only reads the tree.

import ./node { BoxId, Node, NodeId, Nodes }

// In pixels, to the right of and below the window's top left corner.
pub data Rect { x: Int, y: Int, width: Int, height: Int }

// How many more pixels something would need, to the right and below, in order to fit.
pub data Overflow { right: Int = 0, bottom: Int = 0 }

// Where one box goes.
pub data Placed {
  box: BoxId,
  // The number that was given to add_content. A row or a column has none.
  widget: u64?,
  rect: Rect,
  // The rect without its padding, which is where content is drawn.
  inner: Rect,
  // The y of the content's first line of text. A picture, a row or a column has none.
  baseline: Int?,
  // How far the contents reach past `inner`. Only a box that clips has any.
  overflow: Overflow,
}

// Returns every box in drawing order, which has each parent before its children.
pub fn place(nodes: Nodes, root: NodeId, root_rect: Rect) -> List<Placed> {
  var boxes = List<Placed>(), pending: List<(NodeId, Rect)> = [(root, root_rect)]
  boxes.reserve(nodes.size())
  while pending.pop() is some((id, rect)) {
    node = nodes.at(id)
    placed = describe(id, node, rect)
    boxes.push(placed)
    if node.children.is_empty() { continue }

    spans_down = node.divide_height(rect.height)
    for i, child in reverse node.children {
      across = node.fitted().across.spans[i]
      down = spans_down[i]
      x = placed.inner.x + across.start
      y = placed.inner.y + down.start
      pending.push((child, Rect { x, y, width: across.length, height: down.length }))
    }
  }

  boxes
}

fn describe(id: NodeId, node: Node, rect: Rect) -> Placed {
  padding = node.style.padding
  inner = Rect {
    x: rect.x + padding.left,
    y: rect.y + padding.top,
    width: rect.width - padding.horizontal(),
    height: rect.height - padding.vertical(),
  }

  overflow = Overflow {
    right: node.room_across(rect.width) - inner.width,
    bottom: node.room_down(rect.height) - inner.height,
  }

  baseline: Int? = if node.fitted().first_text is some(:own(offset)) {
    inner.y + offset
  } else {
    none
  }

  Placed { box: BoxId(id), widget: node.content?.widget, rect, inner, baseline, overflow }
}
