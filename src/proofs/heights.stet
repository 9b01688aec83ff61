// Why the two loops of `measure` fit every box once, after its children and at the width that its
// parent gave it.

part of heights

// `pending` has the boxes that have been given a width, and `started` those whose width has been
// divided, each after its parent.
spec fn are_queued(
  nodes: Nodes,
  root: NodeId,
  width: Int,
  pending: [(NodeId, Int, Bool)],
  started: [(NodeId, Fit)],
) -> Bool {
  are_in_tree_order(nodes, root, pending, started)
    and will_get(nodes, root, width, false, pending, started)
    and every (id, fit) in started { is_started(nodes, id, fit, pending, started) }
}

spec fn is_started(
  nodes: Nodes,
  id: NodeId,
  fit: Fit,
  pending: [(NodeId, Int, Bool)],
  started: [(NodeId, Fit)],
) -> Bool {
  nodes.has(id)
    and nodes.at(id).fit is none
    and is_divided(nodes.at(id), fit)
    and is_unfinished(fit)
    and fit.across.spans.size == nodes.at(id).shown().size
    and every i, child in nodes.at(id).shown() {
      nodes.has(child) and nodes.at(child).parent == id and {
        needs_text = is_asked_for_text(nodes.at(child).style, nodes.at(id).style, fit)
        will_get(nodes, child, fit.across.spans[i].length, needs_text, pending, started)
      }
    }
}

spec fn is_unfinished(fit: Fit) -> Bool {
  fit.children.size == 0
    and not fit.holds_view
    and fit.first_text is none
    and fit.shortcuts == Shortcuts {}
}

spec fn are_in_tree_order(
  nodes: Nodes,
  root: NodeId,
  pending: [(NodeId, Int, Bool)],
  started: [(NodeId, Fit)],
) -> Bool {
  (every j in 0..started.size {
    nodes.has(started[j].0)
      and (started[j].0 == root or any i in 0..j { nodes.at(started[j].0).parent == started[i].0 })
      and every i in 0..j { started[i].0 != started[j].0 }
  })
    and every j in 0..pending.size {
      nodes.has(pending[j].0)
        and (pending[j].0 == root
          or any outer in started { nodes.at(pending[j].0).parent == outer.0 })
        and (every i in 0..j { pending[i].0 != pending[j].0 })
        and every other in started { other.0 != pending[j].0 }
    }
}

// The box is waiting to be fitted in this way, or already has been and will be left alone.
spec fn will_get(
  nodes: Nodes,
  id: NodeId,
  width: Int,
  needs_text: Bool,
  pending: [(NodeId, Int, Bool)],
  started: [(NodeId, Fit)],
) -> Bool {
  (any entry in pending { entry.0 == id and entry.1 == width and entry.2 == needs_text })
    or (any entry in started {
      entry.0 == id and entry.1.width == width and entry.1.needs_text == needs_text
    })
    or (nodes.has(id)
      and nodes.at(id).fit?.width == width
      and nodes.at(id).fit?.needs_text == needs_text
      and every entry in pending { entry.0 != id })
}

// `pending` is `waiting`, and then the first `count` of the children that a box shows.
spec fn has_queued_children(
  nodes: Nodes,
  id: NodeId,
  fit: Fit,
  count: Int,
  waiting: [(NodeId, Int, Bool)],
  pending: [(NodeId, Int, Bool)],
) -> Bool {
  nodes.has(id)
    and 0 <= count <= nodes.at(id).shown().size == fit.across.spans.size
    and pending.size == waiting.size + count
    and pending[..waiting.size] == waiting
    and every k in 0..count {
      child = nodes.at(id).shown()[k]
      nodes.has(child) and {
        needs_text = is_asked_for_text(nodes.at(child).style, nodes.at(id).style, fit)
        pending[waiting.size + k] == (child, fit.across.spans[k].length, needs_text)
      }
    }
}

// The last pending box can be started, if the children that it shows take its place.
proof fn stays_queued(
  before: Nodes,
  after: Nodes,
  root: NodeId,
  width: Int,
  waiting: [(NodeId, Int, Bool)],
  pending: [(NodeId, Int, Bool)],
  started: [(NodeId, Fit)],
  id: NodeId,
  fit: Fit,
) {
  spec was_pending = waiting + [(id, fit.width, fit.needs_text)]
  spec now_started = started + [(id, fit)]

  require are_same_dialog(before, after) and compare.differ_only_at(before, after, id)
  require identical(after.at(id), Node { ..before.at(id), fit: none })
  require nesting.are_linked(after) and is_root(after, root) and sound.shows_children(after.at(id))
  require are_queued(before, root, width, was_pending, started)
  require is_divided(after.at(id), fit) and is_unfinished(fit)
  require has_queued_children(after, id, fit, after.at(id).shown().size, waiting, pending)

  claim are_queued(after, root, width, pending, now_started)

  prove every j in waiting.size..pending.size {
    pending[j].0 == after.at(id).shown()[j - waiting.size]
      and after.has(pending[j].0)
      and after.at(pending[j].0).parent == id
  }

  prove every entry in was_pending { after.has(entry.0) and after.at(entry.0).parent != id }
  prove every entry in started {
    entry.0 != id and after.has(entry.0) and after.at(entry.0).parent != id
  }

  prove are_in_tree_order(after, root, pending, now_started)
  prove is_started(after, id, fit, pending, now_started)
  prove every entry in started { is_started(after, entry.0, entry.1, pending, now_started) } by {
    prove is_started(before, entry.0, entry.1, was_pending, started)
    prove identical(before.at(entry.0), after.at(entry.0))
  }
}

// The last box that was started has no child left to fit.
proof fn children_are_fitted(
  nodes: Nodes,
  root: NodeId,
  width: Int,
  earlier: [(NodeId, Fit)],
  id: NodeId,
  fit: Fit,
) {
  require is_root(nodes, root) and are_queued(nodes, root, width, [], earlier + [(id, fit)])
  claim nodes.has(id) and every child in nodes.at(id).shown() { nodes.has(child) }
  claim are_fitted_for(nodes.at(id).shown().map(child => nodes.at(child)), nodes.at(id).style, fit)

  prove is_started(nodes, id, fit, [], earlier + [(id, fit)])
}

// A box holds a view just if one of its children is a view, or remembers that it holds one.
proof fn finds_views(nodes: Nodes, node: Node) {
  require is_sound(nodes)
  require every id in node.shown() { nodes.has(id) and nodes.at(id).fit is not none }
  claim baselines.any_view_in(node.shown().map(id => nodes.at(id)))
    == any id in node.shown() { nodes.at(id).is_view_or_frame() }
}

// A box's widths are still worked out once it has been given its fit.
proof fn is_finished(before: Node, after: Node, fit: Fit) {
  require is_worked_out(before) and is_divided(before, fit) and after.fit == fit
  require identical(after, Node {
    ..before,
    content: after.content,
    fit: after.fit,
    fitted_from: after.fitted_from,
  })

  require (after.content is none) == (before.content is none)
  require after.content?.known_widths == before.content?.known_widths
  require are_fitted_for(after.fitted_from, after.style, fit)
  require after.content is none or sound.is_fitted_to_content(after, fit)
  require after.content is not none or is_fitted_to(after.style, fit, after.fitted_from)
  claim is_worked_out(after)
}

// Nothing relies on a box that has no fit, apart from its widths. So it can be given one.
proof fn stays_sound(before: Nodes, after: Nodes, id: NodeId) {
  require is_sound(before) and are_same_dialog(before, after) and before.has(id) and after.has(id)
  require before.at(id).fit is none and after.at(id).inner_widths == before.at(id).inner_widths
  require after.at(id).holds_members == before.at(id).holds_members
  require after.at(id).holds_hidden == before.at(id).holds_hidden
  require after.at(id).unhidden == before.at(id).unhidden
  require after.at(id).group_width == before.at(id).group_width
  require compare.differ_only_at(before, after, id)
  require is_worked_out(after.at(id)) and is_up_to_date(after, id)
  claim is_sound(after)
}
