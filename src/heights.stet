// The second pass, which gives each box its width and then works out how tall it has to be.

part proofs/heights

import ./answers { has_true_heights, have_same_widths }
import ./arrange
import ./child { Child }
import ./content { Height, LayoutProblem }
import ./line { Extent }
import ./node { FirstText, Fit, Node, NodeId, Nodes }
import ./sight
import ./sound {
  are_same_dialog, baseline_in, have_same_answers, are_fitted_for, is_asked_for_text, is_divided,
  is_fitted_to, is_root, is_sound, is_up_to_date, is_worked_out, keeps_members, natural_baseline,
}
import ./widths
import ./wrap

pub fn measure(edit nodes: Nodes, root: NodeId, width: Int, measure_content: fn(u64, Int) -> Height)
    fails LayoutProblem {
  proved require is_sound(nodes) and is_root(nodes, root)
  claim is_sound(nodes) and are_same_dialog(old nodes, nodes)
  claim have_same_widths(old nodes, nodes) and keeps_members(old nodes, nodes)
  claim if has_true_heights(old nodes, measure_content) { has_true_heights(nodes, measure_content) }
  claim if succeeds {
    nodes.at(root).fit is some(fit) and fit.width == width and not fit.needs_text
  }

  claim nodes.at(root).inner_widths == (old nodes).at(root).inner_widths

  var pending: List<(NodeId, Int, Bool)> = [(root, width, false)]
  var parents_first = List<(NodeId, Fit)>()
  while pending.pop() is some((id, given, needs_text)) {
    invariant is_sound(nodes) and are_same_dialog(old nodes, nodes)
    invariant nodes.at(root).inner_widths == (old nodes).at(root).inner_widths
    invariant have_same_answers(old nodes, nodes) and keeps_members(old nodes, nodes)
    invariant are_queued(nodes, root, width, pending, parents_first)

    if nodes.at(id).fit is some(kept) and kept.width == given and kept.needs_text == needs_text {
      continue
    }

    spec before = nodes

    // If a measurement fails, the old fit mustn't outlive changes to the children's.
    nodes.at(id).fit = none
    fit = divide_width(nodes, id, given, needs_text)
    spec waiting = pending
    for i, child in nodes.at(id).shown() {
      invariant has_queued_children(nodes, id, fit, i, waiting, pending)

      is_aligned = nodes.at(id).aligns_by_baseline(nodes.at(child))
      pending.push((child, fit.across.spans[i].length, needs_text or is_aligned))
    }

    proof stays_queued(before, nodes, root, width, waiting, pending, parents_first, id, fit)
    parents_first.push((id, fit))
  }

  while parents_first.pop() is some((id, divided)) {
    invariant is_sound(nodes) and are_same_dialog(old nodes, nodes)
    invariant nodes.at(root).inner_widths == (old nodes).at(root).inner_widths
    invariant have_same_widths(old nodes, nodes) and keeps_members(old nodes, nodes)
    invariant are_queued(nodes, root, width, [], parents_first)

    spec before = nodes
    spec children = nodes.at(id).shown().map(child => nodes.at(child))
    proof children_are_fitted(nodes, root, width, parents_first, id, divided)

    var fit = divided
    room = nodes.at(id).room_across(fit.width)
    if edit nodes.at(id).content is some(content) {
      Height { height, baseline } = content.height_at(room, measure_content)
      fit.heights = Extent { min: height, natural: height }
      fit.first_text = baseline.map(offset => FirstText.own(offset))
      fit.safe_height = baseline.map(offset => nodes.at(id).style.padding.top + offset)
    } else {
      fit_children(nodes, nodes.at(id), edit fit)
    }

    nodes.at(id).fit = fit
    nodes.at(id).fitted_from = proof_only(children)
    proof stays_sound(before, nodes, id)
  }
}

// Starts a box's fit, with all but its heights.
fn divide_width(nodes: Nodes, id: NodeId, width: Int, needs_text: Bool) -> Fit {
  proved require is_sound(nodes) and nodes.has(id)
  claim result.width == width and result.needs_text == needs_text
  claim is_divided(nodes.at(id), result) and is_unfinished(result)

  node = nodes.at(id)
  room = node.room_across(width)
  seen = widths.children(nodes, node)
  prove seen == node.measured_from
  Fit { width, needs_text, across: arrange.divide_width(node.style, seen, room) }
}

// Finishes a box's fit, once its children's are finished.
fn fit_children(nodes: Nodes, node: Node, edit fit: Fit) {
  proved require is_sound(nodes)
  proved require is_unfinished(fit) and is_divided(node, fit)
  claim fit.width == old fit.width and fit.needs_text == old fit.needs_text
  claim fit.across == old fit.across
  claim every id in node.shown() { nodes.has(id) }
  claim is_fitted_to(node.style, fit, node.shown().map(id => nodes.at(id)))

  fit.children = node.shown().map(id => fitted_child(nodes, node, id))
  fit.heights = arrange.heights(node.style, fit.children, fit.across.lines)
  fit.holds_view = node.shown().any(id => nodes.at(id).is_view_or_frame())

  if not fit.needs_text { return }
  index = child_with_text(nodes, node, fit) else return
  fit.first_text = FirstText.in_child(index)
  id = node.shown()[index]
  var safe = nodes.at(id).fitted().safe_height
  if nodes.at(id).is_view() {
    fit.view_baseline = baseline_of(nodes, id)
    if has_fixed_text(nodes, id) { safe = fit.view_baseline }
  }

  fit.safe_height = sight.safe_height(node.style, fit.children, fit.heights, index, safe)
}

// Returns the child that a box takes its baseline from. That's the first with text, unless a later
// one on its line has text that's aligned by baseline, and its own isn't.
fn child_with_text(nodes: Nodes, node: Node, fit: Fit) -> Size? {
  spec children = node.shown().map(id => nodes.at(id))

  proved require is_sound(nodes) and (every id in node.shown() { nodes.has(id) })
  proved require fit.children.size == children.size
  proved require every i, child in children {
    sound.is_seen_down(fit.children[i], node.style, child)
  }

  proved require wrap.are_ascending(fit.across.lines)
  claim match result {
    some(index) => sound.has_first_text(node.style, fit.across.lines, children, index)
    none => every child in children { not sound.has_text(child) }
  }

  first = try node.shown().find_where(id => has_text(nodes, id))
  if node.style.flow is :column { return first }

  run = fit.across.lines.first_where(run => first < run.end) else panic("it's on a line")
  for index in first..run.end {
    if fit.children[index].baseline is not none and has_text(nodes, node.shown()[index]) {
      return index
    }
  }

  first
}

fn fitted_child(nodes: Nodes, parent: Node, id: NodeId) -> Child {
  proved require is_sound(nodes)
  claim nodes.has(id) and sound.is_seen_down(result, parent.style, nodes.at(id))

  child = parent.view_of(nodes.at(id), nodes.at(id).height_limits())
  if not parent.aligns_by_baseline(nodes.at(id)) { return child }

  // A view or a frame with no text goes to the start. Any other box stands on the line, as a
  // picture does among words.
  node = nodes.at(id)
  if baseline_of(nodes, id) is some(baseline) {
    Child { ..child, baseline, can_shorten: node.is_view() and has_fixed_text(nodes, id) }
  } else if node.is_view_or_frame() {
    child
  } else {
    Child { ..child, baseline: child.item.limits.natural() }
  }
}

// Returns true if a box's first text is in the same place however tall the box is.
fn has_fixed_text(nodes: Nodes, id: NodeId) -> Bool {
  proved require is_sound(nodes) and nodes.has(id)
  claim result == sound.has_fixed_text(nodes.at(id))

  node = nodes.at(id)
  children = node.fitted().children
  match node.fitted().first_text {
    none => false
    some(:own(_)) => true
    some(:in_child(index)) => node.style.flow is :column
      and node.style.justify is :start
      and children[..index].all(child => child.item.is_rigid())
      and (nodes.at(node.shown()[index]).content is not none or children[index].item.is_rigid())
  }
}

fn has_text(nodes: Nodes, id: NodeId) -> Bool {
  proved require is_sound(nodes)
  claim nodes.has(id) and result == sound.has_text(nodes.at(id))

  node = nodes.at(id)
  node.fitted().first_text is not none
    and (not node.is_view_or_frame()
      or sight.surely_shows_text(nodes, id)
      or baseline_of(nodes, id) is not none)
}

// Returns how far a box's first line of text is below its top, when the box has its natural height.
// A view or a frame has no text if that's below its bottom edge. The box's fit has to have
// `needs_text`.
fn baseline_of(nodes: Nodes, id: NodeId) -> Int? {
  proved require is_sound(nodes) and nodes.has(id)
  claim (result is not none) == sound.has_text(nodes.at(id))
  claim result is none or result == natural_baseline(nodes.at(id))

  node = nodes.at(id)
  if node.fitted().first_text is none { return none }

  natural = node.height_limits().natural()
  baseline = text_depth(nodes, id, natural)
  if node.is_view_or_frame() and baseline > natural { none } else { baseline }
}

// Follows a box's first text inward, and returns how far down it is if the box is `box_height`
// tall.
fn text_depth(nodes: Nodes, box: NodeId, box_height: Int) -> Int {
  spec baseline = baseline_in(nodes.at(box), box_height)

  proved require is_sound(nodes) and nodes.has(box)
  claim result == baseline

  var id = box, top = 0, height = box_height
  loop {
    invariant nodes.has(id) and top + baseline_in(nodes.at(id), height) == baseline

    node = nodes.at(id)
    first_text = node.fitted().first_text else panic("only a box with text is followed")
    match first_text {
      :own(baseline) => return top + node.style.padding.top + baseline
      :in_child(index) => {
        span = node.divide_height(height)[index]
        proof sound.children_fit(node, node.fitted(), node.widths(), height)
        proof sound.text_is_in_child(node, index, height)
        prove node.fitted().children[index].baseline is none
            or node.fitted().children[index].can_shorten
            or span.length == node.fitted().children[index].item.limits.natural() by {
          if node.style.flow is not :column {
            wrap.is_on_a_line(node.fitted().across.lines, node.shown().size, index)
          }
        }

        top += node.style.padding.top + span.start

        // Stopping here keeps nested rows and views from each walking all the way down.
        child = node.fitted().children[index]
        if child.baseline is some(known) { return top + known }
        if node.fitted().view_baseline is some(known)
            and span.length == child.item.limits.natural() {
          return top + known
        }

        id = node.shown()[index]
        height = span.length
      }
    }
  }
}
