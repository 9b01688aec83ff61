// Lays out nested rows and columns of boxes, for a program that draws its own dialogs.

part src/tree_claims, src/tree_steps, src/proofs/flex

import idmap { IdMap }
import ./src/answers {
  adds_no_answers, has_no_answers, has_true_heights, has_true_widths, have_same_heights,
}
import ./src/compare { are_same_dialog }
import ./src/content { Content, Height, LayoutProblem }
import ./src/groups
import ./src/heights
import ./src/hidden
import ./src/line { Extent }
import ./src/members { has_member, is_in_member }
import ./src/nesting { ancestor, is_root }
import ./src/node {
  BoxId, Node, NodeId, Nodes, any_enclosing, everything_in, invalidate, remove_subtree,
}
import ./src/outline { Part, is_outline }
import ./src/place { Overflow, Placed, Rect, place }
import ./src/placement { Placement, show }
import ./src/rules { keep_groups, keeps_hiding, keeps_rules }
import ./src/sizes { root_length }
import ./src/sound { is_sound }
import ./src/style { Style, is_in_range }
import ./src/widths

// Why an edit was refused. The tree is then as it was.
pub type Problem =
  // The box has been removed, or never existed.
  | no_such_box
  // A number in the style is negative, or above max_number.
  | bad_style
  // The parent shows content, and so can't have children.
  | is_content
  // The root can't be moved, removed or hidden.
  | is_root
  // The new parent is the box itself, or is inside it.
  | inside_itself
  // The position is negative, or past the end of the parent's other children.
  | bad_position
  // The root would be a member of a width group, or one member would be inside another.
  | misplaced_member

pub data Layout {
  // Every box that isn't hidden, in drawing order. The root is first, and each parent comes before
  // its children.
  boxes: List<Placed>,
  // How far the root reaches past the window.
  overflow: Overflow,
  // The least that the root can be. Its width counts every group at its least, and its height is
  // for the widths in this layout.
  min_width: Int,
  min_height: Int,
}

// A dialog's boxes.
pub type Tree {
  nodes: Nodes,
  root_id: NodeId,
  // What the groups' widths were last chosen from.
  parts: ProofOnly<List<Part>> = proof_only([]),
  hidden_members: ProofOnly<List<Part>> = proof_only([]),
}
  claim is_sound(@nodes) and is_root(@nodes, @root_id) and not @nodes.at(@root_id).style.is_member()
  claim not @nodes.at(@root_id).style.hidden
  // An edit makes up no measurement, and never gives one widget's to another.
  claim every pub method except [widths, layout] { adds_no_answers(old @nodes, @nodes) }

// Returns a tree that has only its root, which is a column with the default style.
export fn Tree.new() -> Tree {
  var nodes: Nodes = IdMap.new()
  root_id = nodes.add(Node { style: Style {} })
  Tree { nodes, root_id }
}

export fn Tree.root(self) -> BoxId { BoxId(@root_id) }

// Adds a row or a column as the last child of `parent`. If it's left empty, it's a spacer.
export fn Tree.add_box(edit self, parent: BoxId, style: Style) -> BoxId fails Problem {
  claim if fails { identical(self, old self) }
  claim succeeds == ((old self).can_be_parent(parent, style) and style.is_valid())
  claim if succeeds { @has_added(old self, result, parent, style, none) }

  @add(parent, Node { style })
}

// Adds a box that shows content, as the last child of `parent`. `widget` is any number that tells
// you which content it is, such as an index or an address.
export fn Tree.add_content(edit self, parent: BoxId, widget: u64, style: Style) -> BoxId
    fails Problem {
  claim if fails { identical(self, old self) }
  claim succeeds == ((old self).can_be_parent(parent, style) and style.is_valid())
  claim if succeeds { @has_added(old self, result, parent, style, widget) }

  @add(parent, Node { style, content: Content(widget) })
}

export fn Tree.style(self, box: BoxId) -> Style fails Problem { @nodes.at(@find(box)).style }

export fn Tree.set_style(edit self, box: BoxId, style: Style) fails Problem {
  claim if fails { identical(self, old self) }
  claim succeeds == ((old self).can_have_style(box, style) and style.is_valid())
  claim if succeeds { @node_of(box)?.style == style }
  claim @root_id == old @root_id
    and compare.are_same_but_for_style(old @nodes, @nodes, box.node_id())

  id = @find(box)
  if not style.is_valid() { fail :bad_style }
  if style.hidden and id == @root_id { fail :is_root }
  is_joining = style.is_member() and not @nodes.at(id).style.is_member()
  if is_joining and (id == @root_id or is_in_member(@nodes, id) or has_member(@nodes, id)) {
    fail :misplaced_member
  }

  if style.hidden != @nodes.at(id).style.hidden and @nodes.at(id).parent is some(parent) {
    invalidate(edit @nodes, parent)
  }

  invalidate(edit @nodes, id)
  @nodes.at(id).style = style
}

// Says that a box's content may now measure differently. For a row or a column, that covers all the
// content inside it, so pass the root when a font changes.
export fn Tree.content_changed(edit self, box: BoxId) fails Problem {
  claim if fails { identical(self, old self) }
  claim succeeds == ((old self).node_of(box) is not none)
  claim are_same_dialog(old @nodes, @nodes)

  // Nothing that's inside the box is still remembered, however deep it is.
  claim if succeeds {
    every id: NodeId {
      every levels: Size {
        if ancestor(old @nodes, id, levels) is some(outer) and box.node_id() == outer {
          has_no_answers(@nodes, id)
        }
      }
    }
  }

  changed = everything_in(@nodes, @find(box))
  for at, id in changed {
    invariant is_sound(@nodes) and are_same_dialog(old @nodes, @nodes)
    invariant adds_no_answers(old @nodes, @nodes)
    invariant every done in changed[..at] { has_no_answers(@nodes, done) }

    if @nodes.at(id).content is none { continue }
    invalidate(edit @nodes, id)
    if edit @nodes.at(id).content is some(content) { content.forget() }
  }
}

// Makes a box a child of `parent`, with `position` of its other children before it. That counts
// hidden ones too.
export fn Tree.move(edit self, box: BoxId, parent: BoxId, position: Int) fails Problem {
  claim if fails { identical(self, old self) }
  claim if succeeds {
    @node_of(parent) is some(node) and node.children.get(position) == box.node_id()
  }

  id = @find(box)
  parent_id = @find_parent(parent)
  if id == @root_id { fail :is_root }

  // Unless the new parent is in the box or in a member, one walk to the root is enough.
  is_enclosed = any_enclosing(@nodes, parent_id, (at, node) => at == id or node.style.is_member())
  if is_enclosed and any_enclosing(@nodes, parent_id, (at, _) => at == id) { fail :inside_itself }
  if not 0 <= position <= @nodes.at(parent_id).children.count(child => child != id) {
    fail :bad_position
  }

  if is_enclosed and has_member(@nodes, id) { fail :misplaced_member }

  @detach(id)
  @attach(id, parent_id, position)
}

// Removes a box and everything inside it.
export fn Tree.remove(edit self, box: BoxId) fails Problem {
  claim if fails { identical(self, old self) }
  claim succeeds == ((old self).node_of(box) is not none and box.node_id() != @root_id)
  claim @node_of(box) is none or fails

  id = @find(box)
  if id == @root_id { fail :is_root }

  @detach(id)
  remove_subtree(edit @nodes, id)
}

// Returns the narrowest that the root can be, with every group at its least, and the width that it
// gets from a layout with no window width.
export fn Tree.widths(edit self, measure_widths: fn(widget: u64) -> Extent) -> Extent
    fails LayoutProblem {
  claim are_same_dialog(old @nodes, @nodes) and @root_id == old @root_id
  claim have_same_heights(old @nodes, @nodes)
  claim if has_true_widths(old @nodes, measure_widths) { has_true_widths(@nodes, measure_widths) }
  claim if succeeds {
    @is_min_width(result.min) and result.natural == @root_placement(none, none).width
  }

  min_width = @settle_widths(none, measure_widths)
  Extent { min: min_width, natural: @nodes.at(@root_id).width_limits().natural() }
}

// Lays the boxes out in a window. If its width or height is none, the root takes its natural one.
//
// `measure_widths` says how narrow a widget's content can be, and how wide it would like to be.
// `measure_height` says how tall it is at a width, which is never below that minimum. Neither may
// use this tree. Their answers are kept until you call content_changed.
//
// Hidden content isn't measured, apart from the widths of a hidden member whose group has a member
// that's shown.
export fn Tree.layout(
  edit self,
  width: Int?,
  height: Int?,
  measure_widths: fn(widget: u64) -> Extent,
  measure_height: fn(widget: u64, width: Int) -> Height,
) -> Layout fails LayoutProblem {
  claim are_same_dialog(old @nodes, @nodes) and @root_id == old @root_id
  claim if has_true_widths(old @nodes, measure_widths) { has_true_widths(@nodes, measure_widths) }
  claim if has_true_heights(old @nodes, measure_height) { has_true_heights(@nodes, measure_height) }

  // No row aligns the root, so it's fitted in the same way each time.
  claim if succeeds { @root_placement(width, height).node.fit?.needs_text == false }

  // The list has the root and everything that it shows, and each of those boxes keeps the rules.
  claim if succeeds {
    all = @root_placement(width, height).all()
    show(result.boxes, all) and every box in all { box.is_in(@nodes) and keeps_rules(box) }
  }

  claim if succeeds { keep_groups(@nodes, @root_placement(width, height).all()) }

  // It has no hidden box, and leaves out no other.
  claim if succeeds {
    every box in @root_placement(width, height).all() { keeps_hiding(@nodes, box) }
  }

  // The groups' widths come from the dialog as it is now, and not from any that they had before.
  claim if succeeds { @is_planned(width, result.min_width) }

  // The root only reaches past the window if it's as small as it can be, and that's reported.
  claim if succeeds {
    root = @root_placement(width, height)
    @is_min_width(result.min_width)
      and result.min_height == @root_placement(0, 0).height
      and result.overflow.right == max(root.width - (width else root.width), 0)
      and result.overflow.bottom == max(root.height - (height else root.height), 0)
      and (result.overflow.right == 0 or root.width == result.min_width)
      and (result.overflow.bottom == 0 or root.height == result.min_height)
  }

  if not (is_in_range(width else 0) and is_in_range(height else 0)) { fail :bad_size }

  min_width = @settle_widths(width, measure_widths)
  spec settled = self
  across = @nodes.at(@root_id).width_limits()
  root_width = across.nearest(width else across.preferred)

  heights.measure(edit @nodes, @root_id, root_width, measure_height)
  down = @nodes.at(@root_id).height_limits()
  root_height = down.nearest(height else down.preferred)

  boxes = place(@nodes, @root_id, Rect { x: 0, y: 0, width: root_width, height: root_height })
  proof keeps_groups_and_hiding(settled, self, width, height, min_width)

  Layout {
    boxes,
    overflow: Overflow { right: excess(root_width, width), bottom: excess(root_height, height) },
    min_width,
    min_height: down.min,
  }
}
