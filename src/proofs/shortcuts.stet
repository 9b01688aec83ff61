// Why no shortcut changes an answer.

part of shortcuts

pub proof fn known_baseline_is_right(node: Node, index: Size, height: Int) {
  spec spans = spans_down(node, height)

  require is_worked_out(node) and node.fit?.first_text is some(:in_child(own)) and own == index
  require index < spans.size

  claim index < node.fitted_from.size
  claim if node.fit is some(fit)
      and known_baseline(fit, index, spans[index].length) is some(known) {
    known == baseline_in(node.fitted_from[index], spans[index].length)
  }

  fit = node.fit else return
  widths = node.inner_widths else return
  sound.children_fit(node, fit, widths, height)
  if node.style.flow is not :column {
    wrap.is_on_a_line(fit.across.lines, node.shown().size, index)
  }

  child = fit.children[index]
  prove child.baseline is none
    or child.can_shorten
    or spans[index].length == child.item.limits.natural()
}

spec fn is_safe(node: Node, height: Int, safe: Int) -> Bool {
  baseline_in(node, height) <= max(height, safe)
}

spec fn is_tall_enough(node: Node, height: Int) -> Bool {
  padding = node.style.padding.top + node.style.padding.bottom
  node.fit is some(fit) and height >= sizes.least_length(node.style.height, padding, fit.heights)
}

// A box's first text is never below both its bottom edge and its safe height.
proof fn height_is_safe(nodes: Nodes, id: NodeId, height: Int) {
  require is_sound(nodes) and nodes.has(id) and is_tall_enough(nodes.at(id), height)
  decreases box_count(nodes.at(id))
  claim if safe_height_of(nodes.at(id)) is some(safe) { is_safe(nodes.at(id), height, safe) }

  node = nodes.at(id)
  fit = node.fit else return
  safe = fit.shortcuts.safe_height else return
  some(:in_child(index)) = fit.first_text else return
  child = node.fitted_from[index]
  inner = child_safe_height(fit.shortcuts, child) else return
  spans = spans_down(node, height)
  if has_fixed_text(node) {
    height_is_safe(nodes, node.shown()[index], natural_height(child))
    fixed_text_is_safe(node, fit, index, height, inner, safe)
  } else if spans.size > 0 {
    sound.children_fit(node, fit, node.widths(), height)
    height_is_safe(nodes, node.shown()[index], spans[index].length)
    prove is_safe(child, spans[index].length, inner)
    moving_text_is_safe(node, fit, index, height, inner, safe)
  }
}

// The box's first text is in this child, and `safe` was worked out from the child's `inner`.
spec fn is_passed_on(node: Node, fit: Fit, index: Size, inner: Int, safe: Int) -> Bool {
  is_worked_out(node)
    and node.fit == fit
    and fit.first_text == some(:in_child(index))
    and safe_height_around(node.style, fit.children, fit.heights, index, inner) == safe
}

proof fn moving_text_is_safe(
  node: Node,
  fit: Fit,
  index: Size,
  height: Int,
  inner: Int,
  safe: Int,
) {
  spec spans = spans_down(node, height)

  require is_passed_on(node, fit, index, inner, safe) and is_tall_enough(node, height)
  require index < spans.size and index < node.fitted_from.size
  require is_safe(node.fitted_from[index], spans[index].length, inner)

  claim is_safe(node, height, safe)

  sound.children_fit(node, fit, node.widths(), height)
  baselines.text_is_in_child(node, index, height)
}

proof fn fixed_text_is_safe(node: Node, fit: Fit, index: Size, height: Int, inner: Int, safe: Int) {
  spec items = fit.children.map(child => child.item)

  require is_passed_on(node, fit, index, inner, safe) and is_tall_enough(node, height)
  require has_fixed_text(node) and index < node.fitted_from.size
  require is_safe(node.fitted_from[index], natural_height(node.fitted_from[index]), inner)
  require node.fitted_from[index].fit?.first_text is not some(:own(_))
    or baseline_in(node.fitted_from[index], 0) == inner

  claim is_safe(node, height, safe)

  sound.children_fit(node, fit, node.widths(), height)
  rigid_boxes_add_up(node, items, index)
}

// The boxes before `index` take the same room in the column's least and natural heights.
proof fn rigid_boxes_add_up(node: Node, items: [Item], index: Int) {
  spec gap = node.style.gap
  spec start = baselines.fixed_start(node, index)

  require 0 <= index < items.size and items.size == node.fitted_from.size and gap >= 0
  require every i in 0..index {
    items[i].shrink == 0 and items[i].limits.natural() == natural_height(node.fitted_from[i])
  }

  claim start + natural_along(items[index..], gap) == natural_along(items, gap)
  claim start + least_along(items[index..], gap) == least_along(items, gap)
  claim start + items[index].shortest() <= least_along(items, gap)

  if index > 0 { rigid_boxes_add_up(node, items, index - 1) }
}
