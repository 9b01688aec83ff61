// Why a box that keeps its limits keeps all the rules, and its children keep their limits.

part of rules

pub proof fn rules_pass_inward(nodes: Nodes, box: Placement) {
  spec node = box.node
  spec count = node.shown().size

  require is_sound(nodes) and box.is_in(nodes) and keeps_limits(box)
  require count == 0 or spans_down(node, box.height).size > 0

  claim keeps_rules(box)
  claim every i in 0..count { box.child(i) is some(child) and keeps_limits(child) }

  fit = node.fit else return
  widths = node.inner_widths else return
  if node.content is none { children_fit(node, fit, widths, box.height) }
  prove shares_room(box)
  prove every i in 0..count { box.child(i) is some(child) and keeps_limits(child) }
  prove holds_children(box)
  prove holds_content(box)
  prove if count == 0 and node.content is none { fit.heights.min == 0 }
  prove reports_overflow(box)
  prove fills_row(box) by {
    if node.style.flow is :row and count > 0 {
      items = node.measured_from.map(child => child.item)
      prove items[0..count] == items and fit.across.spans[0..count] == fit.across.spans
      prove line.share_line(items, fit.across.spans, room_across(box), node.style.gap)
    }
  }

  prove keeps_lines_whole(box)

  spec downs = spans_down(node, box.height)
  prove every i in 0..count {
    keeps_baseline(fit.children[i], node.fitted_from[i], downs[i].length)
  } by {
    if node.style.flow is not :column { wrap.is_on_a_line(fit.across.lines, count, i) }
    baseline_stays(fit.children[i], node.style, node.fitted_from[i], downs[i].length)
  }

  prove levels_text(box)
  prove keeps_text_in_sight(box)
}

spec fn keeps_baseline(seen: Child, node: Node, height: Int) -> Bool {
  if seen.baseline is some(own) {
    baseline_in(node, height) == own and (own <= height or not baselines.is_view_or_frame(node))
  }
}

// A child that's aligned by baseline has its text where it would be at its natural height.
proof fn baseline_stays(seen: Child, parent: Style, node: Node, height: Int) {
  require sound.is_seen_down(seen, parent, node)
  require if seen.baseline is some(own) {
    height == seen.item.limits.natural() or (seen.can_shorten and own <= height)
  }

  claim keeps_baseline(seen, node, height)
}

pub proof fn nothing_hidden_is_listed(nodes: Nodes, root: Placement) {
  require is_sound(nodes) and root.is_in(nodes) and root.node.inner_widths is not none
  require root.node.parent is none and not root.node.style.hidden
  claim every each in root.all() { keeps_hiding(nodes, each) }

  hiding_passes_inward(nodes, root, 0)
}

proof fn hiding_passes_inward(nodes: Nodes, box: Placement, index: Int) {
  require is_sound(nodes) and box.is_in(nodes) and is_shown(nodes, box.id)
  decreases (box_count(box.node), box.node.shown().size - index)
  claim every each in box.inside_from(index) { keeps_hiding(nodes, each) }

  child = box.child(index) else return
  is_shown_if_parent_is(nodes, child.id)
  prove keeps_hiding(nodes, child)
  hiding_passes_inward(nodes, child, 0)
  hiding_passes_inward(nodes, box, index + 1)
}

proof fn is_shown_if_parent_is(nodes: Nodes, id: NodeId) {
  require nodes.has(id) and not nodes.at(id).style.hidden
  require if nodes.at(id).parent is some(parent) { is_shown(nodes, parent) }
  claim is_shown(nodes, id)
}
