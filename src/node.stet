// A box as the tree stores it.

import idmap { Id, IdMap }
import ./answers { have_same_answers }
import ./arrange { Across }
import ./child { Child }
import ./compare { are_same_dialog, keeps_members, stay_measured }
import ./content { Content }
import ./line { Extent, Span }
import ./nesting { are_distinct, are_linked, is_inside_itself, is_within, step_out }
import ./share { Item, Limits }
import ./shortcuts { Shortcuts }
import ./sound { is_sound, is_up_to_date, is_worked_out }
import ./style { Sizing, Style }

pub type Nodes = IdMap<Node>
pub type NodeId = Id<Node>

// Names a box in the tree that it came from. That tree never uses a removed box's id again.
// Zero names no box, so an id that was never filled in is refused.
pub data BoxId { number: u64 }

pub fn BoxId.new(id: NodeId) -> BoxId { BoxId { number: id.number() + 1 } }
pub fn BoxId.node_id(self) -> NodeId? { Id.from_number(try @number.checked_sub(1)) }

pub data Node {
  style: Style,
  parent: NodeId? = none,
  children: List<NodeId> = [],
  // A box that shows one of the caller's widgets has no children.
  content: Content? = none,

  // The rest is kept from one layout to the next, and sound.stet says when it's up to date.

  // What its content or its children need, not counting its padding.
  inner_widths: Extent? = none,
  // If any of its children is hidden, these are the others. They're found along with
  // `inner_widths`, and the fields below speak only of the children that are shown.
  unhidden: List<NodeId>? = none,
  // Some box that it lays out, at any depth, is a member of a width group.
  holds_members: Bool = false,
  // It leaves out a child, or some box inside it does.
  holds_hidden: Bool = false,
  // A member's width, once its group has been given one.
  group_width: Int? = none,
  fit: Fit? = none,

  // Its children as they were when `inner_widths` was worked out.
  measured_from: ProofOnly<List<Child>> = proof_only([]),
  // Its children, with all that's inside them, as they were when `fit` was worked out.
  fitted_from: ProofOnly<List<Node>> = proof_only([]),
}

// How the inside of a box comes out at one width.
pub data Fit {
  // The box's width, with its padding.
  width: Int,
  // A row aligns this box, or one around it, by baseline. Other rows and columns don't look for
  // their first text, which is slow to do through nested views.
  needs_text: Bool,
  across: Across,
  // Its children at those widths, ready to share its height.
  children: List<Child> = [],
  // What its content or its children then need, not counting its padding.
  heights: Extent = Extent { min: 0, natural: 0 },
  // It shows a view inside it, at any depth. That makes it a *frame*, unless it's a view itself.
  holds_view: Bool = false,
  first_text: FirstText? = none,
  shortcuts: Shortcuts = Shortcuts {},
}

// Where the first line of text in a box is. It passes over a child that cuts off its text, though
// the box may cut off this one in turn.
pub type FirstText = own(baseline: Int) | in_child(index: Size)

// Drops what was worked out for a box and those around it. The caller's answers are kept.
// It stops at a hidden box, whose parent relies on nothing but its being hidden.
pub fn invalidate(edit nodes: Nodes, id: NodeId) {
  spec is_around_members =
    (old nodes).at(id).inner_widths is none or (old nodes).at(id).holds_members

  proved require is_sound(nodes) and nodes.has(id)
  claim is_sound(nodes) and nodes.has(id) and nodes.at(id).inner_widths is none
  claim are_same_dialog(old nodes, nodes) and have_same_answers(old nodes, nodes)
  claim stay_measured(nodes, old nodes)
  claim if is_around_members { keeps_members(old nodes, nodes) }

  var next: NodeId? = id
  while next is some(at) and nodes.at(at).inner_widths is not none {
    invariant are_same_dialog(old nodes, nodes) and have_same_answers(old nodes, nodes)
    invariant nodes.has(id) and (next == id or nodes.at(id).inner_widths is none)
    invariant stay_measured(nodes, old nodes)
    invariant if is_around_members {
      keeps_members(old nodes, nodes)
        and if next is some(outer) {
          nodes.has(outer)
            and (nodes.at(outer).inner_widths is none or nodes.at(outer).holds_members)
        }
    }

    // Only the next box can still remember something about a child that has forgotten it.
    invariant every each: NodeId {
      if nodes.has(each) {
        is_worked_out(nodes.at(each)) and (next == each or is_up_to_date(nodes, each))
      }
    }

    proof sound.parent_holds_members(nodes, at)
    edit node = nodes.at(at)
    node.inner_widths = none
    node.group_width = none
    node.fit = none
    next = if node.style.hidden { none } else { node.parent }
  }
}

// Returns a box and those inside it, each before its children. It leaves out any that isn't
// wanted, and all that's inside that one. Nothing here recurses, so no tree is too deep for the
// caller's stack.
pub fn subtree(nodes: Nodes, root: NodeId, is_wanted: fn(NodeId, Node) -> Bool) -> List<NodeId> {
  claim every id in result { nodes.has(id) and is_wanted(id, nodes.at(id)) }
  claim nodes.has(root) and (result.has(root) or not is_wanted(root, nodes.at(root)))
  claim every id in result {
    every child in nodes.at(id).children {
      nodes.has(child) and (result.has(child) or not is_wanted(child, nodes.at(child)))
    }
  }

  claim every id in result {
    id == root or any outer in result { nodes.at(outer).children.has(id) }
  }

  claim if are_linked(nodes) and not is_inside_itself(nodes, root) { are_distinct(result) }
  claim if are_linked(nodes) {
    every id in result { is_within(nodes, id, root) }
  }

  proof step_out(nodes, root, root)
  var pending: List<NodeId> = [root], found = List<NodeId>()
  while pending.pop() is some(id) {
    invariant every each in found { nodes.has(each) and is_wanted(each, nodes.at(each)) }
    invariant pending.has(root)
      or (nodes.has(root) and (found.has(root) or not is_wanted(root, nodes.at(root))))
    invariant every each in found {
      every child in nodes.at(each).children {
        pending.has(child)
          or (nodes.has(child) and (found.has(child) or not is_wanted(child, nodes.at(child))))
      }
    }

    invariant every each in found {
      each == root or any outer in found { nodes.at(outer).children.has(each) }
    }

    invariant every each in pending {
      each == root or any outer in found { nodes.at(outer).children.has(each) }
    }

    invariant if are_linked(nodes) and not is_inside_itself(nodes, root) {
      are_distinct(found)
        and are_distinct(pending)
        and every each in pending { not found.has(each) }
    }

    invariant if are_linked(nodes) and nodes.has(root) {
      (every each in found { is_within(nodes, each, root) })
        and every each in pending { is_within(nodes, each, root) }
    }

    node = nodes.at(id)
    prove every child in node.children {
      if are_linked(nodes) and nodes.has(root) { is_within(nodes, child, root) }
    } by {
      step_out(nodes, child, root)
    }

    if not is_wanted(id, node) { continue }
    found.push(id)
    pending.extend(node.children)
  }

  found
}

// Returns a box and everything inside it, hidden or not.
pub fn everything_in(nodes: Nodes, outer: NodeId) -> List<NodeId> {
  proved require are_linked(nodes)
  claim every id: NodeId { result.has(id) == is_within(nodes, id, outer) }

  boxes = subtree(nodes, outer, (_, _) => true)
  proof nesting.has_all_inside(nodes, boxes, outer)
  boxes
}

// Returns true if the box, or one around it, is wanted.
pub fn any_enclosing(nodes: Nodes, id: NodeId, is_wanted: fn(NodeId, Node) -> Bool) -> Bool {
  claim result == any outer: NodeId {
    nodes.has(outer) and is_within(nodes, id, outer) and is_wanted(outer, nodes.at(outer))
  }

  var at = id
  loop {
    node = nodes.at(at)
    proof nesting.look_outward(nodes, at)
    if is_wanted(at, node) { return true }
    at = node.parent else return false
  }
}

// Removes a box that has no parent, and everything inside it.
pub fn remove_subtree(edit nodes: Nodes, id: NodeId) {
  spec before = old nodes

  proved require is_sound(nodes) and nodes.has(id) and nodes.at(id).parent is none
  claim is_sound(nodes) and not nodes.has(id)
  claim every other: NodeId {
    if nodes.has(other) {
      before.has(other) and identical(nodes.at(other), before.at(other))
    } else if before.has(other) {
      other == id or (before.at(other).parent is some(parent) and not nodes.has(parent))
    }
  }

  doomed = everything_in(nodes, id)
  prove every each in doomed {
    each == id or (nodes.at(each).parent is some(outer) and doomed.has(outer))
  }

  for at, inside in doomed {
    invariant every other: NodeId {
      nodes.has(other) == (before.has(other) and not doomed[..at].has(other))
        and if nodes.has(other) { identical(nodes.at(other), before.at(other)) }
    }

    _ = nodes.remove(inside)
  }

  prove every other: NodeId {
    nodes.has(other) == (before.has(other) and not doomed.has(other))
  }
}

pub fn Node.widths(self) -> Extent { @inner_widths else panic("widths are measured first") }
pub fn Node.fitted(self) -> read Fit { @fit else panic("a box is fitted before it's used") }

// Returns the children that a measured box lays out.
pub fn Node.shown(self) -> [NodeId] {
  if @unhidden is some(ids) { ids } else { @children }
}

pub fn Node.is_view(self) -> Bool { @style.height.clips }
pub fn Node.is_view_or_frame(self) -> Bool { @is_view() or @fitted().holds_view }

// Returns true if the box's widths can depend on a group's.
pub fn Node.follows_groups(self) -> Bool { @style.is_member() or @holds_members }

pub fn Node.width_limits(self) -> Limits {
  own = own_limits(@style, @widths())
  if @group_width is some(width) { Limits.exactly(width) } else { own }
}

// Returns the limits that a box's width has by itself, whether or not it's in a group.
pub fn own_limits(style: Style, inner: Extent) -> Limits {
  limits(style.width, style.padding.horizontal(), inner)
}

pub fn Node.height_limits(self) -> Limits {
  limits(@style.height, @style.padding.vertical(), @fitted().heights)
}

// Returns the width that the contents are laid out in, if the box is `width` wide. That's more than
// its inner width if it clips them, so that they aren't squeezed.
pub fn Node.room_across(self, width: Int) -> Int {
  max(width - @style.padding.horizontal(), @widths().min)
}

// The same for its height.
pub fn Node.room_down(self, height: Int) -> Int {
  max(height - @style.padding.vertical(), @fitted().heights.min)
}

// Returns where each child goes from top to bottom, if the box is `height` tall.
pub fn Node.divide_height(self, height: Int) -> List<Span> {
  arrange.divide_height(@style, @fitted().children, @fitted().across.lines, @room_down(height))
}

pub fn Node.aligns_by_baseline(self, child: Node) -> Bool {
  @style.flow is not :column and (child.style.align_self else @style.align) is :baseline
}

// Returns a child as this box sees it, given its limits in one direction.
pub fn Node.describe_child(self, child: Node, limits: Limits) -> Child {
  Child {
    item: Item { limits, grow: child.style.grow, shrink: child.style.shrink },
    align: child.style.align_self else @style.align,
    follows_groups: child.follows_groups(),
    holds_hidden: child.holds_hidden,
  }
}

// Combines what the caller asked for with what's inside the box.
fn limits(sizing: Sizing, padding: Size, inner: Extent) -> Limits {
  spec needed = padding + if sizing.clips { 0 } else { inner.min }

  require inner.min >= 0
  claim result.min == max(sizing.min, needed)
  claim result.max == sizing.max.map(most => max(most, result.min))

  least = max(sizing.min, padding + if sizing.clips { 0 } else { inner.min })
  Limits {
    min: least,
    preferred: sizing.preferred else (padding + inner.natural),
    max: sizing.max.map(most => max(most, least)),
  }
}
