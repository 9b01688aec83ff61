// What's always true of a tree between calls.

import ./arrange { Across }
import ./baselines {
  any_view_in, asks_for_baseline, has_first_text, has_fixed_text, has_text, is_by_baseline,
  natural_baseline,
}
import ./child { Child }
import ./line { Extent }
import ./nesting { are_distinct, are_linked }
import ./node { FirstText, Fit, Node, NodeId, Nodes }
import ./placement { spans_down }
import ./shortcuts { Shortcuts }
import ./sizes { are_limits, own_minimum }
import ./style { Style }
import ./wrap { Run }

// The links agree, and whatever a box remembers is what it would work out now.
pub spec fn is_sound(nodes: Nodes) -> Bool {
  are_linked(nodes) and every id: NodeId {
    if nodes.has(id) { is_worked_out(nodes.at(id)) and is_up_to_date(nodes, id) }
  }
}

// So an edit can stop forgetting as soon as it comes to a box that remembers nothing. A hidden
// box is left out, since its parent is measured without it.
pub proof fn forgetting_reaches_the_root(nodes: Nodes, id: NodeId, parent: NodeId) {
  require is_sound(nodes) and nodes.has(id) and nodes.at(id).parent == parent
  require not nodes.at(id).style.hidden
  claim if nodes.at(id).inner_widths is none {
    nodes.at(parent).inner_widths is none and nodes.at(parent).fit is none
  }

  claim if nodes.at(id).fit is none { nodes.at(parent).fit is none }
}

pub proof fn parent_holds_members(nodes: Nodes, id: NodeId) {
  require are_linked(nodes) and nodes.has(id)
  claim if nodes.at(id).follows_groups()
      and not nodes.at(id).style.hidden
      and nodes.at(id).parent is some(parent)
      and is_up_to_date(nodes, parent)
      and is_worked_out(nodes.at(parent)) {
    nodes.at(parent).inner_widths is none or nodes.at(parent).holds_members
  }
}

// What a box remembers was worked out from its children as they are now.
pub spec fn is_up_to_date(nodes: Nodes, id: NodeId) -> Bool {
  nodes.has(id) and {
    node = nodes.at(id)
    (node.inner_widths is none
        or (shows_unhidden(nodes, node) and are_seen_across(nodes, node, node.measured_from)))
      and (node.fit is none or are_children(nodes, node, node.fitted_from))
  }
}

// The box shows just those of its children that aren't hidden.
pub spec fn shows_unhidden(nodes: Nodes, parent: Node) -> Bool {
  every id in parent.children {
    nodes.has(id) and parent.shown().has(id) == not nodes.at(id).style.hidden
  }
}

// These are some of the children, but not all, and are in the same order.
pub spec fn are_some_of(ids: [NodeId], children: [NodeId]) -> Bool {
  opaque

  ids != children and ids == children.filter(id => ids.has(id))
}

pub spec fn are_children(nodes: Nodes, parent: Node, children: [Node]) -> Bool {
  children.size == parent.shown().size
    and every i, id in parent.shown() { nodes.has(id) and identical(nodes.at(id), children[i]) }
}

pub spec fn are_seen_across(nodes: Nodes, parent: Node, seen: [Child]) -> Bool {
  seen.size == parent.shown().size and every i, id in parent.shown() {
    nodes.has(id) and {
      child = nodes.at(id)
      is_seen_across(seen[i], parent.style, child.style, child.inner_widths, child.group_width)
        and seen[i].follows_groups == child.follows_groups()
        and seen[i].holds_hidden == child.holds_hidden
    }
  }
}

spec fn is_seen_across(
  seen: Child,
  parent: Style,
  style: Style,
  inner_widths: Extent?,
  group_width: Int?,
) -> Bool {
  limits = seen.item.limits
  inner_widths is some(inner)
    and is_seen_with_style(seen, parent, style)
    and match group_width {
      some(width) => limits.min == width and limits.preferred == width and limits.max == width
      none => are_limits(limits, style.width, style.padding.left + style.padding.right, inner)
    }
    and seen.baseline is none
    and not seen.can_shorten
}

spec fn is_seen_with_style(seen: Child, parent: Style, style: Style) -> Bool {
  seen.item.grow == style.grow
    and seen.item.shrink == style.shrink
    and seen.align == (style.align_self else parent.align)
}

// What a box remembers follows from what it was worked out from.
pub spec fn is_worked_out(node: Node) -> Bool {
  node.style.is_valid() and are_widths_worked_out(node) and is_fit_worked_out(node)
}

spec fn is_fit_worked_out(node: Node) -> Bool {
  fit = node.fit else return true
  is_divided(node, fit)
    and are_fitted_for(node.fitted_from, node.style, fit)
    and (node.content is none or is_fitted_to_content(node, fit))
    and (node.content is not none or is_fitted_to(node.style, fit, node.fitted_from))
}

spec fn are_widths_worked_out(node: Node) -> Bool {
  match node.inner_widths {
    none => node.fit is none and node.group_width is none
    some(inner) => node.measured_from.size == node.shown().size
      and shows_children(node)
      and node.holds_hidden == (node.unhidden is not none or any_hold_hidden(node.measured_from))
      and node.holds_members == any_follow_groups(node.measured_from)
      and not (node.holds_members and node.style.is_member())
      and (if node.group_width is some(width) {
        node.style.is_member() and width >= own_minimum(node.style, inner)
      })
      and inner == match node.content {
        some(content) => content.known_widths
        none => widths_if_any(node.style, node.measured_from)
      }
  }
}

// The box shows only its own children, each once and in order.
pub spec fn shows_children(node: Node) -> Bool {
  (every id in node.shown() { node.children.has(id) })
    and are_distinct(node.shown())
    and if node.unhidden is some(ids) { are_some_of(ids, node.children) }
}

pub spec fn any_hold_hidden(children: [Child]) -> Bool {
  opaque

  any child in children { child.holds_hidden }
}

pub spec fn any_follow_groups(children: [Child]) -> Bool {
  opaque

  any child in children { child.follows_groups }
}

// The fit divides the box's width among its children.
pub spec fn is_divided(node: Node, fit: Fit) -> Bool {
  node.inner_widths is some(inner)
    and node.measured_from.size == node.shown().size
    and fit.across.spans.size == node.shown().size
    and fit.across == across_if_any(node.style, node.measured_from, inner, fit.width)
}

// Each child has been fitted to its span, and has looked for its first text if that's needed.
pub spec fn are_fitted_for(children: [Node], parent: Style, fit: Fit) -> Bool {
  children.size == fit.across.spans.size and every i, child in children {
    child.fit?.width == fit.across.spans[i].length
      and child.fit?.needs_text == is_asked_for_text(child.style, parent, fit)
  }
}

pub spec fn is_asked_for_text(child: Style, parent: Style, parent_fit: Fit) -> Bool {
  parent_fit.needs_text or asks_for_baseline(child, parent)
}

// The fit has the caller's answer for the room that the content has now.
pub spec fn is_fitted_to_content(node: Node, fit: Fit) -> Bool {
  known = node.content?.known_height else return false
  inner = node.inner_widths else return false
  known.width == max(fit.width - node.style.padding.left - node.style.padding.right, inner.min)
    and fit.children.size == 0
    and not fit.holds_view
    and fit.shortcuts == Shortcuts {}
    and fit.heights == Extent { min: known.answer.height, natural: known.answer.height }
    and fit.first_text == known.answer.baseline.map(offset => FirstText.own(offset))
}

// The fit's heights and first text are those of these children.
pub spec fn is_fitted_to(style: Style, fit: Fit, children: [Node]) -> Bool {
  fit.children.size == children.size
    and (every i, child in children { is_seen_down(fit.children[i], style, child) })
    and fit.heights == heights_if_any(style, fit.children, fit.across.lines)
    and fit.holds_view == any_view_in(children)
    and match fit.first_text {
      none => fit.shortcuts == Shortcuts {}
        and (not fit.needs_text or every child in children { not has_text(child) })
      some(:in_child(index)) => fit.needs_text
        and has_first_text(style, fit.across.lines, children, index)
        and shortcuts.are_worked_out(fit.shortcuts, style, fit, index, children[index])
      some(:own(_)) => false
    }
}

pub spec fn is_seen_down(seen: Child, parent: Style, child: Node) -> Bool {
  fit = child.fit else return false
  padding = child.style.padding.top + child.style.padding.bottom
  is_seen_with_style(seen, parent, child.style)
    and seen.follows_groups == child.follows_groups()
    and seen.holds_hidden == child.holds_hidden
    and are_limits(seen.item.limits, child.style.height, padding, fit.heights)
    and match seen.baseline {
      some(baseline) => is_by_baseline(child, parent) and baseline == natural_baseline(child)
      none => not is_by_baseline(child, parent)
    }
    and seen.can_shorten
      == (seen.baseline is not none and child.style.height.clips and has_fixed_text(child))
}

// A fitted box has room for its children, and they keep the rules in it.
pub proof fn children_fit(node: Node, fit: Fit, inner: Extent, height: Int) {
  spec style = node.style
  spec room_across = max(fit.width - style.padding.left - style.padding.right, inner.min)
  spec room_down = max(height - style.padding.top - style.padding.bottom, fit.heights.min)
  spec spans = spans_down(node, height)

  require is_worked_out(node)
    and node.content is none
    and node.fit == fit
    and node.inner_widths == inner

  claim inner.min == arrange.least_width(style, node.measured_from)
  claim arrange.fit_across(style, node.measured_from, fit.across, room_across)
  claim fit.heights.min == arrange.least_height(style, fit.children, fit.across.lines)
  claim fit.heights.natural == arrange.natural_height(style, fit.children, fit.across.lines)
  claim if spans.size > 0 {
    arrange.fit_down(style, fit.children, fit.across.lines, spans, room_down)
      and arrange.follow_room(style, fit.children, fit.across.lines, spans, room_down)
  }
}

// To a proof, each of these is none if its call wouldn't return.

fn heights_if_any(style: Style, children: [Child], lines: [Run]) -> Extent? {
  arrange.heights(style, children, lines)
}

fn across_if_any(style: Style, children: [Child], inner: Extent, width: Int) -> Across? {
  arrange.divide_width(style, children, max(width - style.padding.horizontal(), inner.min))
}

pub fn widths_if_any(style: Style, children: [Child]) -> Extent? { arrange.widths(style, children) }
