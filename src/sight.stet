// Shows that a frame's first text is above its bottom edge, without following that text inward. If
// each frame did follow it, nested ones would take time for the square of their depth.
//
// However tall a box is, its first text is never below both its bottom edge and its *safe height*.
// So it shows that text at that height or more. It may at less too, or have no safe height at all.

part proofs/sight

import ./arrange
import ./child { Child }
import ./frames { box_count }
import ./line { Extent, least_along, natural_along }
import ./node { Fit, Node, NodeId, Nodes }
import ./share { Item }
import ./sound { baseline_in, has_fixed_text, is_sound, is_worked_out, natural_height, spans_down }
import ./style { Style }

// Returns false if it takes a closer look to tell.
pub fn surely_shows_text(nodes: Nodes, id: NodeId) -> Bool {
  proved require is_sound(nodes) and nodes.has(id)
  claim if result { sound.has_text(nodes.at(id)) }

  node = nodes.at(id)
  natural = node.height_limits().natural()
  if node.fitted().safe_height is some(safe) and safe <= natural {
    proof height_is_safe(nodes, id, natural)
    return true
  }

  // A view or a frame that has text shows it at its own natural height.
  some(:in_child(index)) = node.fitted().first_text else return false
  if node.is_view() or not nodes.at(node.shown()[index]).is_view_or_frame() { return false }
  span = node.divide_height(natural)[index]
  proof sound.children_fit(node, node.fitted(), node.widths(), natural)
  proof sound.text_is_in_child(node, index, natural)
  span.length == node.fitted().children[index].item.limits.natural()
}

// Returns a row's or a column's safe height, given that of the child with its first text.
pub fn safe_height(
  style: Style,
  children: [Child],
  heights: Extent,
  index: Size,
  of_child: Int?,
) -> Int? {
  inner = try of_child

  // A child that always shows its text only needs to be inside the box, which takes this much.
  uncut = style.padding.top + heights.min
  if inner <= children[index].item.limits.min { return uncut }

  // Squeezing the box never lowers the child, and stretching it never lowers the child by more.
  tail = arrange.natural_height_from(style, children, index)
  if inner > tail + style.padding.bottom { return none }
  depth = style.padding.top + heights.natural - tail + inner
  if style.height.clips { max(depth, uncut) } else { depth }
}
