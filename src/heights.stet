// The second pass, which gives each box its width and then works out how tall it has to be.

part proofs/heights

import ./answers { has_true_heights, have_same_answers, have_same_widths }
import ./arrange
import ./baselines
import ./child { Child }
import ./compare { are_same_dialog, keeps_members }
import ./content { Height, LayoutProblem }
import ./first_text { baseline_of, child_with_text, has_fixed_text }
import ./line { Extent }
import ./nesting { is_root }
import ./node { FirstText, Fit, Node, NodeId, Nodes }
import ./shortcuts { Shortcuts }
import ./sound {
  are_fitted_for, is_asked_for_text, is_divided, is_fitted_to, is_sound, is_up_to_date,
  is_worked_out,
}
import ./widths

pub fn measure(edit nodes: Nodes, root: NodeId, width: Int, measure_content: fn(u64, Int) -> Height)
    fails LayoutProblem {
  proved require is_sound(nodes) and is_root(nodes, root)
  claim is_sound(nodes) and are_same_dialog(old nodes, nodes)
  claim have_same_widths(old nodes, nodes) and keeps_members(old nodes, nodes)
  claim if has_true_heights(old nodes, measure_content) { has_true_heights(nodes, measure_content) }
  claim if succeeds {
    nodes.at(root).fit is some(fit) and fit.width == width and not fit.needs_text
  }

  claim nodes.at(root).inner_widths == (old nodes).at(root).inner_widths

  var pending: List<(NodeId, Int, Bool)> = [(root, width, false)]
  var parents_first = List<(NodeId, Fit)>()
  while pending.pop() is some((id, given, needs_text)) {
    invariant is_sound(nodes) and are_same_dialog(old nodes, nodes)
    invariant nodes.at(root).inner_widths == (old nodes).at(root).inner_widths
    invariant have_same_answers(old nodes, nodes) and keeps_members(old nodes, nodes)
    invariant are_queued(nodes, root, width, pending, parents_first)

    if nodes.at(id).fit is some(kept) and kept.width == given and kept.needs_text == needs_text {
      continue
    }

    spec before = nodes

    // If a measurement fails, the old fit mustn't outlive changes to the children's.
    nodes.at(id).fit = none
    fit = divide_width(nodes, id, given, needs_text)
    spec waiting = pending
    for i, child in nodes.at(id).shown() {
      invariant has_queued_children(nodes, id, fit, i, waiting, pending)

      is_aligned = nodes.at(id).aligns_by_baseline(nodes.at(child))
      pending.push((child, fit.across.spans[i].length, needs_text or is_aligned))
    }

    proof stays_queued(before, nodes, root, width, waiting, pending, parents_first, id, fit)
    parents_first.push((id, fit))
  }

  while parents_first.pop() is some((id, divided)) {
    invariant is_sound(nodes) and are_same_dialog(old nodes, nodes)
    invariant nodes.at(root).inner_widths == (old nodes).at(root).inner_widths
    invariant have_same_widths(old nodes, nodes) and keeps_members(old nodes, nodes)
    invariant are_queued(nodes, root, width, [], parents_first)

    spec before = nodes
    spec children = nodes.at(id).shown().map(child => nodes.at(child))
    proof children_are_fitted(nodes, root, width, parents_first, id, divided)

    var fit = divided
    room = nodes.at(id).room_across(fit.width)
    if edit nodes.at(id).content is some(content) {
      Height { height, baseline } = content.height_at(room, measure_content)
      fit.heights = Extent { min: height, natural: height }
      fit.first_text = baseline.map(offset => FirstText.own(offset))
      prove sound.is_fitted_to_content(nodes.at(id), fit)
    } else {
      fit_children(nodes, nodes.at(id), edit fit)
    }

    spec finished = fit
    nodes.at(id).fit = fit
    nodes.at(id).fitted_from = proof_only(children)
    proof is_finished(before.at(id), nodes.at(id), finished)
    proof stays_sound(before, nodes, id)
  }
}

// Starts a box's fit, with all but its heights.
fn divide_width(nodes: Nodes, id: NodeId, width: Int, needs_text: Bool) -> Fit {
  proved require is_sound(nodes) and nodes.has(id)
  claim result.width == width and result.needs_text == needs_text
  claim is_divided(nodes.at(id), result) and is_unfinished(result)

  node = nodes.at(id)
  room = node.room_across(width)
  seen = widths.children(nodes, node)
  prove seen == node.measured_from
  Fit { width, needs_text, across: arrange.divide_width(node.style, seen, room) }
}

// Finishes a box's fit, once its children's are finished.
fn fit_children(nodes: Nodes, node: Node, edit fit: Fit) {
  proved require is_sound(nodes)
  proved require is_unfinished(fit) and is_divided(node, fit)
  claim fit.width == old fit.width and fit.needs_text == old fit.needs_text
  claim fit.across == old fit.across
  claim every id in node.shown() { nodes.has(id) }
  claim is_fitted_to(node.style, fit, node.shown().map(id => nodes.at(id)))

  fit.children = node.shown().map(id => fitted_child(nodes, node, id))
  fit.heights = arrange.heights(node.style, fit.children, fit.across.lines)
  fit.holds_view = node.shown().any(id => nodes.at(id).is_view_or_frame())
  proof finds_views(nodes, node)

  if not fit.needs_text { return }
  index = child_with_text(nodes, node, fit) else return
  fit.first_text = FirstText.in_child(index)
  fit.shortcuts = Shortcuts(nodes, node, fit, index)
}

fn fitted_child(nodes: Nodes, parent: Node, id: NodeId) -> Child {
  proved require is_sound(nodes)
  claim nodes.has(id) and sound.is_seen_down(result, parent.style, nodes.at(id))

  child = parent.describe_child(nodes.at(id), nodes.at(id).height_limits())
  if not parent.aligns_by_baseline(nodes.at(id)) { return child }

  // A view or a frame with no text goes to the start. Any other box stands on the line, as a
  // picture does among words.
  node = nodes.at(id)
  if baseline_of(nodes, id) is some(baseline) {
    Child { ..child, baseline, can_shorten: node.is_view() and has_fixed_text(nodes, id) }
  } else if node.is_view_or_frame() {
    child
  } else {
    Child { ..child, baseline: child.item.limits.natural() }
  }
}
