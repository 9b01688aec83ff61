// Says what a layout's list of boxes is. A `Frame` is any fitted box with its place in the window,
// and has nothing to do with the frame around a view that NOTES.md speaks of.

import ./node { Node, NodeId, Nodes }
import ./place { Placed }
import ./sound { spans_down }

pub spec data Frame { id: NodeId, node: Node, x: Int, y: Int, width: Int, height: Int }

pub spec fn Frame.is_in(self, nodes: Nodes) -> Bool {
  nodes.has(@id) and identical(nodes.at(@id), @node)
}

pub spec fn Frame.inner_x(self) -> Int { @x + @node.style.padding.left }
pub spec fn Frame.inner_y(self) -> Int { @y + @node.style.padding.top }

pub spec fn Frame.inner_width(self) -> Int {
  @width - @node.style.padding.left - @node.style.padding.right
}

pub spec fn Frame.inner_height(self) -> Int {
  @height - @node.style.padding.top - @node.style.padding.bottom
}

// Returns how much wider than its inside the box's contents need to be.
pub spec fn Frame.overflow_right(self) -> Int {
  max((@node.inner_widths?.min else 0) - @inner_width(), 0)
}

pub spec fn Frame.overflow_bottom(self) -> Int {
  max((@node.fit?.heights.min else 0) - @inner_height(), 0)
}

// Returns the frame of a child, or none if there's no such child.
pub spec fn Frame.child(self, index: Int) -> Frame? {
  if index < 0 { return none }
  across = try (try @node.fit).across.spans.get(index)
  down = try spans_down(@node, @height).get(index)
  Frame {
    id: try @node.shown().get(index),
    node: try @node.fitted_from.get(index),
    x: @inner_x() + across.start,
    y: @inner_y() + down.start,
    width: across.length,
    height: down.length,
  }
}

// Returns this frame and all those inside it, in drawing order.
pub spec fn Frame.all(self) -> [Frame] { [self] + @inside_from(0) }

pub spec fn Frame.inside_from(self, index: Int) -> [Frame] {
  decreases (box_count(@node), @node.shown().size - index)

  child = @child(index) else return []
  [child] + child.inside_from(0) + @inside_from(index + 1)
}

pub spec fn box_count(node: Node) -> Int {
  claim result > 0 and every child in node.fitted_from { box_count(child) < result }

  1 + node.fitted_from.sum(child => box_count(child))
}

// The caller is given just these frames.
pub spec fn show(boxes: [Placed], frames: [Frame]) -> Bool {
  boxes.size == frames.size and every i, placed in boxes { shows(placed, frames[i]) }
}

pub spec fn shows(placed: Placed, frame: Frame) -> Bool {
  Placed { box, widget, rect, inner, baseline, overflow } = placed
  box.number == frame.id.number() + 1
    and widget == frame.node.content?.widget
    and (rect.x, rect.y, rect.width, rect.height) == (frame.x, frame.y, frame.width, frame.height)
    and (inner.x, inner.y) == (frame.inner_x(), frame.inner_y())
    and (inner.width, inner.height) == (frame.inner_width(), frame.inner_height())
    and (overflow.right, overflow.bottom) == (frame.overflow_right(), frame.overflow_bottom())
    and match frame.node.fit?.first_text {
      some(:own(offset)) => baseline is some(y) and y == frame.inner_y() + offset
      else => baseline is none
    }
}
