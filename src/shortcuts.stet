// Spares first_text.stet from following a text all the way in from every level of a nest, which
// would take time for the square of its depth. No shortcut changes an answer.
//
// There are four. Each is needed by a nest in hosts/c/large_test.c, which is named in brackets.
// 1. `aligned_baseline`, for rows that each align the next by baseline (`nested_rows`).
// 2. `view_baseline`, for views that each leave the next at its natural height
//    (`views_by_baseline`).
// 3. `reaches_safe_height`, for frames that each squeeze or stretch the next (`squeezing_frames`
//    and `stretching_frames`).
// 4. `keeps_child_natural`, for frames around a view whose text can move, which may leave them
//    with no safe height (`plain_frames`).
//
// However tall a box is, its first text is never below both its bottom edge and its *safe height*.
// So it has that text at that height or more. It may at less too, or have no safe height at all.

part proofs/shortcuts

import ./arrange
import ./baselines { baseline_in, has_fixed_text, natural_baseline }
import ./child { Child }
import ./first_text
import ./line { Extent, least_along, natural_along }
import ./node { Fit, Node, NodeId, Nodes }
import ./placement { box_count, spans_down }
import ./share { Item }
import ./sizes { natural_height }
import ./sound { is_sound, is_worked_out }
import ./style { Style }
import ./wrap

// What a row or a column remembers for the shortcuts, if it has a first text.
pub data Shortcuts {
  // If the child with that text is a view, its baseline at its natural height.
  view_baseline: Int? = none,
  safe_height: Int? = none,
}

// The box's first text is in the child at `index`, and the rest of its fit is finished.
pub fn Shortcuts.new(nodes: Nodes, node: Node, fit: Fit, index: Size) -> Shortcuts {
  proved require is_sound(nodes) and index < node.shown().size
  proved require nodes.has(node.shown()[index])
    and baselines.has_text(nodes.at(node.shown()[index]))
  claim are_worked_out(result, node.style, fit, index, nodes.at(node.shown()[index]))

  id = node.shown()[index]
  child = nodes.at(id)
  view_baseline = if child.is_view() { first_text.baseline_of(nodes, id) } else { none }
  is_fixed = child.is_view() and first_text.has_fixed_text(nodes, id)
  of_child = if is_fixed { view_baseline } else { safe_height_of(child) }
  Shortcuts {
    view_baseline,
    safe_height: safe_height_around(node.style, fit.children, fit.heights, index, of_child),
  }
}

// Returns the baseline of the child with a box's first text, if that child is `height` tall.
// Returns none if it takes a closer look to tell.
pub fn known_baseline(fit: Fit, index: Size, height: Int) -> Int? {
  aligned_baseline(fit.children[index]) else view_baseline(fit, index, height)
}

// A row has already found the baseline of a child that it aligns, and never lets that text move.
fn aligned_baseline(child: Child) -> Int? { child.baseline }

// A view's baseline is remembered, and holds while the view has its natural height.
fn view_baseline(fit: Fit, index: Size, height: Int) -> Int? {
  known = try fit.shortcuts.view_baseline
  if height == fit.children[index].item.limits.natural() { known } else { none }
}

// Returns true if a view or a frame doesn't cut off its first text, and false if it takes a closer
// look to tell.
pub fn surely_has_text(nodes: Nodes, id: NodeId) -> Bool {
  proved require is_sound(nodes) and nodes.has(id)
  claim if result { baselines.has_text(nodes.at(id)) }

  natural = nodes.at(id).height_limits().natural()
  proof height_is_safe(nodes, id, natural)
  reaches_safe_height(nodes.at(id), natural) or keeps_child_natural(nodes, id, natural)
}

fn reaches_safe_height(node: Node, height: Int) -> Bool {
  safe_height_of(node) is some(safe) and safe <= height
}

// A frame takes its text from a view or a frame that has that text at its own natural height. If
// it gives that child just that height, it has the text too.
fn keeps_child_natural(nodes: Nodes, id: NodeId, natural: Int) -> Bool {
  proved require is_sound(nodes) and nodes.has(id) and natural == natural_height(nodes.at(id))
  claim if result { baselines.has_text(nodes.at(id)) }

  node = nodes.at(id)
  some(:in_child(index)) = node.fitted().first_text else return false
  if node.is_view() or not nodes.at(node.shown()[index]).is_view_or_frame() { return false }
  span = node.divide_height(natural)[index]
  proof sound.children_fit(node, node.fitted(), node.widths(), natural)
  proof baselines.text_is_in_child(node, index, natural)
  span.length == node.fitted().children[index].item.limits.natural()
}

// Content remembers no safe height, since that's just its baseline.
fn safe_height_of(node: Node) -> Int? {
  fit = node.fitted()
  if fit.first_text is some(:own(offset)) { return node.style.padding.top + offset }
  fit.shortcuts.safe_height
}

// Returns a row's or a column's safe height, given that of the child with its first text.
fn safe_height_around(
  style: Style,
  children: [Child],
  heights: Extent,
  index: Size,
  of_child: Int?,
) -> Int? {
  inner = try of_child

  // A child that never cuts off its text only needs to be inside the box, which takes this much.
  uncut = style.padding.top + heights.min
  if inner <= children[index].item.limits.min { return uncut }

  // Squeezing the box never lowers the child, and stretching it never lowers the child by more.
  tail = arrange.natural_height_from(style, children, index)
  if inner > tail + style.padding.bottom { return none }
  depth = style.padding.top + heights.natural - tail + inner
  if style.height.clips { max(depth, uncut) } else { depth }
}

// These are what a box has to remember, if its first text is in `child`, which is at `index`.
pub spec fn are_worked_out(
  kept: Shortcuts,
  style: Style,
  fit: Fit,
  index: Size,
  child: Node,
) -> Bool {
  of_child = child_safe_height(kept, child)
  kept.safe_height == safe_height_around(style, fit.children, fit.heights, index, of_child)
    and match kept.view_baseline {
      some(known) => child.style.height.clips and known == natural_baseline(child)
      none => not child.style.height.clips
    }
}

// A view's baseline will do as its safe height, if its text can't move.
spec fn child_safe_height(kept: Shortcuts, child: Node) -> Int? {
  if child.style.height.clips and has_fixed_text(child) { return kept.view_baseline }
  safe_height_of(child)
}
