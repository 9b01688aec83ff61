// Proves that an updated layout equals one from scratch.

import ./flex { Layout, Tree }
import ./src/answers { has_true_heights, has_true_widths }
import ./src/content { Height }
import ./src/frames { box_count }
import ./src/line { Extent }
import ./src/node { NodeId, Nodes }
import ./src/sound { are_same_dialog, is_sound }

// Two trees that have the same boxes get the same layout, whatever edits, layouts and failures each
// has been through. All that it takes is that neither remembers an answer that the caller would no
// longer give. A tree that has never been measured remembers none, so `fresh` may be one of those.
pub fn lay_out_both(
  edit updated: Tree,
  edit fresh: Tree,
  width: Int?,
  height: Int?,
  measure_widths: pure fn(u64) -> Extent,
  measure_height: pure fn(u64, Int) -> Height,
) -> (Layout, Layout) {
  spec are_alike = (old updated).root_node() == (old fresh).root_node()
    and are_same_dialog((old updated).all_nodes(), (old fresh).all_nodes())
    and has_true_widths((old updated).all_nodes(), measure_widths)
    and has_true_widths((old fresh).all_nodes(), measure_widths)
    and has_true_heights((old updated).all_nodes(), measure_height)
    and has_true_heights((old fresh).all_nodes(), measure_height)

  claim if succeeds and are_alike { result.0 == result.1 }

  first = updated.layout(width, height, measure_widths, measure_height)
  second = fresh.layout(width, height, measure_widths, measure_height)
  proof {
    if are_alike {
      widths_agree(updated.all_nodes(), fresh.all_nodes(), updated.root_node())
      fits_agree(updated.all_nodes(), fresh.all_nodes(), updated.root_node())
      prove identical(updated.root_frame(width, height), fresh.root_frame(width, height))
      prove first.boxes == second.boxes
    }
  }

  (first, second)
}

// The trees are sound, have the same boxes, and have had the same answer to each question.
spec fn are_twins(a: Nodes, b: Nodes) -> Bool {
  is_sound(a) and is_sound(b) and are_same_dialog(a, b) and every id: NodeId {
    if a.has(id)
        and b.has(id)
        and a.at(id).content is some(ours)
        and b.at(id).content is some(theirs) {
      (ours.known_widths is none
          or theirs.known_widths is none
          or ours.known_widths == theirs.known_widths)
        and (ours.known_height?.width != theirs.known_height?.width
          or ours.known_height == theirs.known_height)
    }
  }
}

proof fn widths_agree(a: Nodes, b: Nodes, id: NodeId) {
  require a.has(id) and b.has(id) and are_twins(a, b)
  require a.at(id).fit is not none and b.at(id).fit is not none
  decreases box_count(a.at(id))
  claim a.at(id).inner_widths == b.at(id).inner_widths
  claim a.at(id).measured_from == b.at(id).measured_from

  prove every i, child in a.at(id).children {
    a.at(id).measured_from[i] == b.at(id).measured_from[i]
  } by {
    widths_agree(a, b, child)
  }
}

proof fn fits_agree(a: Nodes, b: Nodes, id: NodeId) {
  require a.has(id) and b.has(id) and are_twins(a, b)
  require a.at(id).fit is not none and a.at(id).fit?.width == b.at(id).fit?.width
  require a.at(id).fit?.needs_text == b.at(id).fit?.needs_text
  decreases box_count(a.at(id))
  claim identical(a.at(id), b.at(id))

  ours = a.at(id).fit else return
  theirs = b.at(id).fit else return
  widths_agree(a, b, id)
  prove ours.across == theirs.across
  prove every i, child in a.at(id).children {
    identical(a.at(id).fitted_from[i], b.at(id).fitted_from[i])
  } by {
    fits_agree(a, b, child)
  }

  prove identical(a.at(id).fitted_from, b.at(id).fitted_from)
  prove ours.children == theirs.children
  prove ours == theirs
}
