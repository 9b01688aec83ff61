// Says what a layout's list of boxes is. A `Placement` is a fitted box with its place in the
// window.

import ./line { Span }
import ./node { Node, NodeId, Nodes }
import ./place { Placed }

pub spec data Placement { id: NodeId, node: Node, x: Int, y: Int, width: Int, height: Int }

pub spec fn Placement.is_in(self, nodes: Nodes) -> Bool {
  nodes.has(@id) and identical(nodes.at(@id), @node)
}

pub spec fn Placement.inner_x(self) -> Int { @x + @node.style.padding.left }
pub spec fn Placement.inner_y(self) -> Int { @y + @node.style.padding.top }

pub spec fn Placement.inner_width(self) -> Int {
  @width - @node.style.padding.left - @node.style.padding.right
}

pub spec fn Placement.inner_height(self) -> Int {
  @height - @node.style.padding.top - @node.style.padding.bottom
}

// Returns how much wider than its inside the box's contents need to be.
pub spec fn Placement.overflow_right(self) -> Int {
  max((@node.inner_widths?.min else 0) - @inner_width(), 0)
}

pub spec fn Placement.overflow_bottom(self) -> Int {
  max((@node.fit?.heights.min else 0) - @inner_height(), 0)
}

// Returns a child's placement, or none if there's no such child.
pub spec fn Placement.child(self, index: Int) -> Placement? {
  if index < 0 { return none }
  across = try (try @node.fit).across.spans.get(index)
  down = try spans_down(@node, @height).get(index)
  Placement {
    id: try @node.shown().get(index),
    node: try @node.fitted_from.get(index),
    x: @inner_x() + across.start,
    y: @inner_y() + down.start,
    width: across.length,
    height: down.length,
  }
}

// Returns where each child goes from top to bottom, or nothing if that can't be worked out.
pub spec fn spans_down(node: Node, height: Int) -> [Span] {
  if not Int.min_value() <= height <= Int.max_value() { return [] }
  if spans_down_if_any(node, height) is some(spans) { spans } else { [] }
}

// To a proof, this is none if its call wouldn't return.
fn spans_down_if_any(node: Node, height: Int) -> List<Span>? { node.divide_height(height) }

// Returns this placement and all those inside it, in drawing order.
pub spec fn Placement.all(self) -> [Placement] { [self] + @inside_from(0) }

pub spec fn Placement.inside_from(self, index: Int) -> [Placement] {
  decreases (box_count(@node), @node.shown().size - index)

  child = @child(index) else return []
  [child] + child.inside_from(0) + @inside_from(index + 1)
}

pub spec fn box_count(node: Node) -> Int {
  claim result > 0 and every child in node.fitted_from { box_count(child) < result }

  1 + node.fitted_from.sum(child => box_count(child))
}

// The caller is given just these placements.
pub spec fn show(boxes: [Placed], placements: [Placement]) -> Bool {
  boxes.size == placements.size and every i, placed in boxes { shows(placed, placements[i]) }
}

pub spec fn shows(placed: Placed, placement: Placement) -> Bool {
  Placed { box, widget, rect, inner, baseline, overflow } = placed
  box.number == placement.id.number() + 1
    and widget == placement.node.content?.widget
    and (rect.x, rect.y, rect.width, rect.height)
      == (placement.x, placement.y, placement.width, placement.height)
    and (inner.x, inner.y) == (placement.inner_x(), placement.inner_y())
    and (inner.width, inner.height) == (placement.inner_width(), placement.inner_height())
    and (overflow.right, overflow.bottom)
      == (placement.overflow_right(), placement.overflow_bottom())
    and match placement.node.fit?.first_text {
      some(:own(offset)) => baseline is some(y) and y == placement.inner_y() + offset
      else => baseline is none
    }
}
