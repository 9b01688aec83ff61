// The first pass, which works out how wide each box has to be and would like to be.

import ./answers { has_true_widths, have_same_heights, keeps_known_widths }
import ./arrange
import ./child { Child }
import ./compare { are_same_dialog, keeps_members, stay_measured }
import ./content { LayoutProblem }
import ./line { Extent }
import ./nesting { is_inside_itself }
import ./node { Node, NodeId, Nodes, subtree }
import ./sound { are_seen_across, is_sound, is_worked_out, shows_unhidden }

// Measures `root` and all that it shows, whether or not it's hidden itself.
pub fn measure(edit nodes: Nodes, root: NodeId, measure_content: fn(u64) -> Extent)
    fails LayoutProblem {
  proved require is_sound(nodes) and nodes.has(root) and not is_inside_itself(nodes, root)
  claim is_sound(nodes) and are_same_dialog(old nodes, nodes)
  claim have_same_heights(old nodes, nodes) and keeps_members(old nodes, nodes)
  claim keeps_known_widths(old nodes, nodes) and stay_measured(old nodes, nodes)
  claim if has_true_widths(old nodes, measure_content) { has_true_widths(nodes, measure_content) }
  claim if succeeds { nodes.at(root).inner_widths is not none }

  stale = subtree(
    nodes,
    root,
    (id, node) => node.inner_widths is none and (id == root or not node.style.hidden),
  )
  for at, id in reverse stale {
    invariant is_sound(nodes) and are_same_dialog(old nodes, nodes)
    invariant have_same_heights(old nodes, nodes) and keeps_members(old nodes, nodes)
    invariant keeps_known_widths(old nodes, nodes) and stay_measured(old nodes, nodes)
    invariant every i in 0..at { nodes.at(stale[i]).inner_widths is none }
    invariant stale[..at].has(root) or nodes.at(root).inner_widths is not none

    spec before = nodes
    nodes.at(id).unhidden = unhidden(nodes, nodes.at(id).children)
    seen = children(nodes, nodes.at(id))
    holds_members = seen.any(child => child.follows_groups)
    prove holds_members == sound.any_follow_groups(seen)
    if holds_members and nodes.at(id).style.is_member() { panic("no member is inside another") }

    edit node = nodes.at(id)
    node.inner_widths = if edit node.content is some(content) {
      content.widths(measure_content)
    } else {
      arrange.widths(node.style, seen)
    }

    node.holds_members = holds_members
    node.holds_hidden = node.unhidden is not none or seen.any(child => child.holds_hidden)
    node.measured_from = proof_only(seen)
    proof stays_sound(before, nodes, id)
  }
}

// Returns none if they're all shown, which spares most boxes a second list.
fn unhidden(nodes: Nodes, ids: [NodeId]) -> List<NodeId>? {
  proved require nesting.are_distinct(ids) and every id in ids { nodes.has(id) }
  claim match result {
    none => every id in ids { not nodes.at(id).style.hidden }
    some(shown) => sound.are_some_of(shown, ids)
      and nesting.are_distinct(shown)
      and every id: NodeId {
        shown.has(id) == (ids.has(id) and not nodes.at(id).style.hidden)
      }
  }

  if not ids.any(id => nodes.at(id).style.hidden) { return none }
  ids.filter(id => not nodes.at(id).style.hidden)
}

// Returns a box's shown children, ready to share its width.
pub fn children(nodes: Nodes, node: Node) -> List<Child> {
  claim are_seen_across(nodes, node, result)

  node.shown().map(id => node.describe_child(nodes.at(id), nodes.at(id).width_limits()))
}

// Nothing relies on a box that hasn't been measured. So it can be given its widths.
proof fn stays_sound(before: Nodes, after: Nodes, id: NodeId) {
  require is_sound(before)
    and are_same_dialog(before, after)
    and compare.differ_only_at(before, after, id)
  require before.at(id).inner_widths is none and after.at(id).fit is none
  require is_worked_out(after.at(id))
    and shows_unhidden(before, after.at(id))
    and are_seen_across(before, after.at(id), after.at(id).measured_from)
  claim is_sound(after)

  prove sound.is_up_to_date(after, id)
  prove every other: NodeId {
    if other != id and after.has(other) { sound.is_up_to_date(after, other) }
  }
}
