// A box as the tree stores it.

import idmap { Id, IdMap }
import ./content { Content }
import ./line { Align, Extent, Span }
import ./share { Item, Limits }
import ./style { Sizing, Style }
import ./wrap { Run }

pub type Nodes = IdMap<Node>
pub type NodeId = Id<Node>

// Names a box in the tree that it came from. That tree never uses a removed box's id again.
// Zero names no box, so an id that was never filled in is refused.
pub data BoxId { number: u64 }

pub fn BoxId.new(id: NodeId) -> BoxId { BoxId { number: id.number() + 1 } }
pub fn BoxId.node_id(self) -> NodeId? { Id.from_number(try @number.checked_sub(1)) }

pub data Node {
  style: Style,
  parent: NodeId? = none,
  children: List<NodeId> = [],
  // A box that shows one of the caller's widgets has no children.
  content: Content? = none,

  // The last two fields are kept from one layout to the next, and depend only on this box and those
  // inside it. If either is none, it's none in every box around this one too.

  // What its content or its children need, not counting its padding.
  inner_widths: Extent? = none,
  fit: Fit? = none,
}

// How the inside of a box comes out at one width.
pub data Fit {
  // The box's width, with its padding.
  width: Int,
  // Where each child goes from left to right.
  spans: List<Span>,
  // Which children are on each line of a row. A column has no lines.
  lines: List<Run> = [],
  // What its content or its children then need, not counting its padding.
  heights: Extent = Extent { min: 0, natural: 0 },
  first_text: FirstText? = none,
  // For each child of a row that's aligned by its baseline, how far that is below the child's top.
  // A column's list is empty.
  baselines: List<Int?> = [],
}

// Where the first line of text in a box is.
pub type FirstText = own(baseline: Int) | in_child(index: Size)

// Drops what was worked out for a box and those around it. The caller's answers are kept.
pub fn invalidate(edit nodes: Nodes, id: NodeId) {
  var next: NodeId? = id
  while next is some(at) and nodes.at(at).inner_widths is not none {
    edit node = nodes.at(at)
    node.inner_widths = none
    node.fit = none
    next = node.parent
  }
}

// Returns a box and those inside it, each before its children. It leaves out any that isn't
// wanted, and all that's inside that one. Nothing here recurses, so no tree is too deep for the
// caller's stack.
pub fn subtree(nodes: Nodes, root: NodeId, is_wanted: fn(Node) -> Bool) -> List<NodeId> {
  var pending: List<NodeId> = [root], found = List<NodeId>()
  while pending.pop() is some(id) {
    node = nodes.at(id)
    if not is_wanted(node) { continue }
    found.push(id)
    pending.extend(node.children)
  }

  found
}

pub fn Node.widths(self) -> Extent { @inner_widths else panic("widths are measured first") }
pub fn Node.fitted(self) -> read Fit { @fit else panic("a box is fitted before it's used") }

pub fn Node.width_limits(self) -> Limits {
  limits(@style.width, @style.padding.horizontal(), @widths())
}

pub fn Node.height_limits(self) -> Limits {
  limits(@style.height, @style.padding.vertical(), @fitted().heights)
}

// Returns the width that the contents are laid out in, if the box is `width` wide. That's more than
// its inner width if it clips them, so that they aren't squeezed.
pub fn Node.room_across(self, width: Int) -> Int {
  max(width - @style.padding.horizontal(), @widths().min)
}

// The same for its height.
pub fn Node.room_down(self, height: Int) -> Int {
  max(height - @style.padding.vertical(), @fitted().heights.min)
}

pub fn Node.align_of(self, child: Node) -> Align { child.style.align_self else @style.align }

// Returns this box as an item of its parent's row or column.
pub fn Node.item(self, limits: Limits) -> Item {
  Item { limits, grow: @style.grow, shrink: @style.shrink }
}

// Combines what the caller asked for with what's inside the box.
fn limits(sizing: Sizing, padding: Size, inner: Extent) -> Limits {
  spec needed = padding + if sizing.clips { 0 } else { inner.min }

  require inner.min >= 0
  claim result.min == max(sizing.min, needed)
  claim result.max == sizing.max.map(most => max(most, result.min))

  least = max(sizing.min, padding + if sizing.clips { 0 } else { inner.min })
  Limits {
    min: least,
    preferred: sizing.preferred else (padding + inner.natural),
    max: sizing.max.map(most => max(most, least)),
  }
}
