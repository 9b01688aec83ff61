// The pass between widths and heights, which gives each member of a group that group's width.

part proofs/groups

import ./answers { has_true_widths, have_same_answers, have_same_heights, keeps_known_widths }
import ./compare { are_same_dialog, keeps_members, keeps_own_widths }
import ./content { LayoutProblem }
import ./line { Extent }
import ./nesting { is_root }
import ./node { Node, NodeId, Nodes, invalidate }
import ./outline { Part, is_listed, is_outline, is_part }
import ./placement { Placement }
import ./plan { Plan, suits }
import ./rules { keep_groups, keeps_rules }
import ./sizes { own_minimum }
import ./sound { is_sound }
import ./widths

// Returns the root's minimum width with every group at its least. The widths have to have been
// measured, so `measure_content` isn't asked anything.
pub fn settle(
  edit nodes: Nodes,
  root: NodeId,
  parts: [Part],
  hidden: [Part],
  window: Int?,
  measure_content: fn(u64) -> Extent,
) -> Int fails LayoutProblem {
  proved require is_sound(nodes) and is_root(nodes, root) and not nodes.at(root).style.is_member()
  proved require is_outline(nodes, root, parts)
  claim is_sound(nodes) and are_same_dialog(old nodes, nodes) and keeps_own_widths(old nodes, nodes)
  claim have_same_heights(old nodes, nodes) and keeps_known_widths(old nodes, nodes)
  claim if has_true_widths(old nodes, measure_content) { has_true_widths(nodes, measure_content) }
  claim if succeeds { is_settled(nodes, parts, hidden, window, result) }
  claim if succeeds { needs_at_least(nodes.at(root), window, result) }

  proof outline.outline_starts_at_root(nodes, root, parts)
  if parts.is_empty() { return nodes.at(root).width_limits().min }

  spec before = nodes
  chosen = Plan(parts, hidden, window)
  proof outline.walk_is_shown(nodes, root, parts.size)
  give_widths(edit nodes, parts, chosen)
  widths.measure(edit nodes, root, measure_content)
  proof outline.root_still_holds_members(before, nodes, root, parts)

  // A plan adds up widths in its own way, so this checks it against the tree's.
  needed = nodes.at(root).width_limits().min
  if not chosen.min_width <= needed <= max(window else needed, chosen.min_width) {
    panic("groups only make the root overflow when they're at their least")
  }

  chosen.min_width
}

fn give_widths(edit nodes: Nodes, parts: [Part], chosen: Plan) {
  proved require is_sound(nodes) and every part in parts { is_part(nodes, part) }
  proved require every part in parts { not (part.style.is_member() and part.style.hidden) }
  proved require every part in parts {
    if chosen.widths.get(part.style.width_group) is some(width) {
      width >= own_minimum(part.style, part.inner)
    }
  }

  claim keeps_own_widths(old nodes, nodes)
  claim is_sound(nodes)
    and are_same_dialog(old nodes, nodes)
    and have_same_answers(old nodes, nodes)
  claim every part in parts { has_width(nodes, part, chosen) }

  for at, part in parts {
    invariant is_sound(nodes)
      and are_same_dialog(old nodes, nodes)
      and have_same_answers(old nodes, nodes)
    invariant keeps_own_widths(old nodes, nodes)
    invariant every i in 0..at { has_width(nodes, parts[i], chosen) }

    if part.style.is_member() {
      give_width(edit nodes, part.id, chosen.widths[part.style.width_group])
    }
  }
}

// What's inside the member stays as it was, so only the boxes around it have anything to forget.
fn give_width(edit nodes: Nodes, id: NodeId, width: Int) {
  proved require is_sound(nodes) and nodes.has(id) and nodes.at(id).style.is_member()
  proved require not nodes.at(id).style.hidden
  proved require nodes.at(id).inner_widths is some(inner)
    and width >= own_minimum(nodes.at(id).style, inner)
  claim is_sound(nodes)
    and are_same_dialog(old nodes, nodes)
    and have_same_answers(old nodes, nodes)
  claim keeps_own_widths(old nodes, nodes)
  claim every other: NodeId {
    if (old nodes).has(other) and nodes.has(other) {
      nodes.at(other).group_width
        == if other == id { some(width) } else { (old nodes).at(other).group_width }
    }
  }

  if nodes.at(id).group_width == width { return }
  proof sound.parent_holds_members(nodes, id)
  invalidate(edit nodes, nodes.at(id).parent else panic("the root isn't a member"))
  spec before = nodes
  nodes.at(id).group_width = width
  proof stays_sound(before, nodes, id, width)
}

// The root needs `min_width`, or else its groups have widened, and it still fits the window.
pub spec fn needs_at_least(root: Node, window: Int?, min_width: Int) -> Bool {
  inner = root.inner_widths else return false
  now = own_minimum(root.style, inner)
  now == min_width or (root.holds_members and min_width < now <= (window else now))
}

// The members have the widths that are planned for this window, and `min_width` is that plan's.
pub spec fn is_settled(
  nodes: Nodes,
  parts: [Part],
  hidden: [Part],
  window: Int?,
  min_width: Int,
) -> Bool {
  if parts.size == 0 { return true }
  if max(parts.size, hidden.size) > 1 << 48
      or not Int.min_value() <= (window else 0) <= Int.max_value() {
    return false
  }

  chosen = plan_if_any(parts, hidden, window) else return false
  chosen.min_width == min_width
    and (every number, width in chosen.widths { suits(parts + hidden, number, width) })
    and every part in parts { has_width(nodes, part, chosen) }
}

spec fn has_width(nodes: Nodes, part: Part, chosen: Plan) -> Bool {
  if part.style.is_member() {
    nodes.has(part.id)
      and nodes.at(part.id).group_width is some(width)
      and chosen.widths.get(part.style.width_group) == width
  }
}

// To a proof, this is none if its call wouldn't return.
fn plan_if_any(parts: [Part], hidden: [Part], window: Int?) -> Plan? { Plan(parts, hidden, window) }
