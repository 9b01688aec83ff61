// Finds a box's first text, which is what a row lines it up by.
//
// The whole rule is here, and baselines.stet specifies it. The two calls of `shortcuts` only save
// time in deep nests, and every answer would be the same without them.

import ./baselines { baseline_in, natural_baseline }
import ./node { Fit, Node, NodeId, Nodes }
import ./shortcuts
import ./sound { is_sound }
import ./wrap

// Returns the child that a box takes its baseline from. That's the first with text, unless a later
// one on its line has text that's aligned by baseline, and its own isn't.
pub fn child_with_text(nodes: Nodes, node: Node, fit: Fit) -> Size? {
  spec children = node.shown().map(id => nodes.at(id))

  proved require is_sound(nodes) and (every id in node.shown() { nodes.has(id) })
  proved require fit.children.size == children.size
  proved require every i, child in children {
    sound.is_seen_down(fit.children[i], node.style, child)
  }

  proved require wrap.are_ascending(fit.across.lines)
  claim match result {
    some(index) => baselines.has_first_text(node.style, fit.across.lines, children, index)
    none => every child in children { not baselines.has_text(child) }
  }

  first = try node.shown().find_where(id => has_text(nodes, id))
  if node.style.flow is :column { return first }

  run = fit.across.lines.first_where(run => first < run.end) else panic("it's on a line")
  for index in first..run.end {
    if fit.children[index].baseline is not none and has_text(nodes, node.shown()[index]) {
      return index
    }
  }

  first
}

// Returns how far a box's first line of text is below its top, when the box has its natural height.
// A view or a frame has no text if that's below its bottom edge. The box's fit has to have
// `needs_text`.
pub fn baseline_of(nodes: Nodes, id: NodeId) -> Int? {
  proved require is_sound(nodes) and nodes.has(id)
  claim (result is not none) == baselines.has_text(nodes.at(id))
  claim result is none or result == natural_baseline(nodes.at(id))

  node = nodes.at(id)
  if node.fitted().first_text is none { return none }

  natural = node.height_limits().natural()
  baseline = text_depth(nodes, id, natural)
  if node.is_view_or_frame() and baseline > natural { none } else { baseline }
}

// Returns true if `baseline_of` would find one, which is seldom worth working out just for this.
fn has_text(nodes: Nodes, id: NodeId) -> Bool {
  proved require is_sound(nodes)
  claim nodes.has(id) and result == baselines.has_text(nodes.at(id))

  node = nodes.at(id)
  if node.fitted().first_text is none { return false }
  if not node.is_view_or_frame() { return true }
  shortcuts.surely_has_text(nodes, id) or baseline_of(nodes, id) is not none
}

// Follows a box's first text inward, and returns how far down it is if the box is `box_height`
// tall.
fn text_depth(nodes: Nodes, box: NodeId, box_height: Int) -> Int {
  spec baseline = baseline_in(nodes.at(box), box_height)

  proved require is_sound(nodes) and nodes.has(box)
  claim result == baseline

  var id = box, top = 0, height = box_height
  loop {
    invariant nodes.has(id) and top + baseline_in(nodes.at(id), height) == baseline

    node = nodes.at(id)
    first_text = node.fitted().first_text else panic("only a box with text is followed")
    top += node.style.padding.top
    match first_text {
      :own(offset) => return top + offset
      :in_child(index) => {
        span = node.divide_height(height)[index]
        proof baselines.text_is_in_child(node, index, height)
        proof shortcuts.known_baseline_is_right(node, index, height)

        top += span.start
        if shortcuts.known_baseline(node.fitted(), index, span.length) is some(known) {
          return top + known
        }

        id = node.shown()[index]
        height = span.length
      }
    }
  }
}

// Returns true if a box's first text is in the same place however tall the box is.
pub fn has_fixed_text(nodes: Nodes, id: NodeId) -> Bool {
  proved require is_sound(nodes) and nodes.has(id)
  claim result == baselines.has_fixed_text(nodes.at(id))

  node = nodes.at(id)
  children = node.fitted().children
  match node.fitted().first_text {
    none => false
    some(:own(_)) => true
    some(:in_child(index)) => node.style.flow is :column
      and node.style.justify is :start
      and children[..index].all(child => child.item.is_rigid())
      and (nodes.at(node.shown()[index]).content is not none or children[index].item.is_rigid())
  }
}
