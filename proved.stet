// Proves that an updated layout equals one from scratch.

import ./flex { Layout, Tree }
import ./src/answers { has_true_heights, has_true_widths }
import ./src/compare { are_same_dialog }
import ./src/content { Height }
import ./src/hidden
import ./src/line { Extent }
import ./src/node { BoxId, NodeId, Nodes }
import ./src/outline { Part, is_listed, is_outline }
import ./src/placement { box_count }
import ./src/sound { is_sound }
import ./src/style { Style }

// Two trees that have the same boxes get the same layout, whatever edits, layouts and failures each
// has been through. All that it takes is that neither remembers an answer that the caller would no
// longer give. A tree that has never been measured remembers none, so `fresh` may be one of those.
pub fn lay_out_both(
  edit updated: Tree,
  edit fresh: Tree,
  width: Int?,
  height: Int?,
  measure_widths: pure fn(u64) -> Extent,
  measure_height: pure fn(u64, Int) -> Height,
) -> (Layout, Layout) {
  spec are_alike = (old updated).root_node() == (old fresh).root_node()
    and are_same_dialog((old updated).all_nodes(), (old fresh).all_nodes())
    and has_true_widths((old updated).all_nodes(), measure_widths)
    and has_true_widths((old fresh).all_nodes(), measure_widths)
    and has_true_heights((old updated).all_nodes(), measure_height)
    and has_true_heights((old fresh).all_nodes(), measure_height)

  claim if succeeds and are_alike { result.0 == result.1 }

  first = updated.layout(width, height, measure_widths, measure_height)
  second = fresh.layout(width, height, measure_widths, measure_height)
  proof {
    if are_alike {
      a = updated.all_nodes()
      b = fresh.all_nodes()
      root = updated.root_node()
      prove are_twins(a, b)
      outline.twins_share_an_outline(a, b, root, fresh.parts())
      outline.outline_is_unique(a, root, updated.parts(), fresh.parts())
      hidden.members_agree(
        a,
        b,
        root,
        updated.parts(),
        updated.hidden_members(),
        fresh.hidden_members(),
      )
      outline.outline_starts_at_root(a, root, updated.parts())
      widths_agree(a, b, root, updated.parts(), root)
      fits_agree(a, b, root, updated.parts(), root)
      prove first.min_width == second.min_width
      prove identical(updated.root_placement(width, height), fresh.root_placement(width, height))
      prove first.boxes == second.boxes
    }
  }

  (first, second)
}

// Hiding a box and showing it again gives back the same layout, whatever window the tree is laid
// out in meanwhile. The first layout here is of a copy in which that didn't happen.
pub fn hide_and_show(
  edit tree: Tree,
  box: BoxId,
  window: (Int?, Int?),
  meanwhile: (Int?, Int?),
  measure_widths: pure fn(u64) -> Extent,
  measure_height: pure fn(u64, Int) -> Height,
) -> (Layout, Layout) {
  spec has_true_answers = has_true_widths((old tree).all_nodes(), measure_widths)
    and has_true_heights((old tree).all_nodes(), measure_height)

  claim if succeeds and has_true_answers { result.0 == result.1 }

  var untouched = copy tree
  style = tree.style(box)
  tree.set_style(box, Style { ..style, hidden: true })
  _ = tree.layout(meanwhile.0, meanwhile.1, measure_widths, measure_height)
  tree.set_style(box, style)
  lay_out_both(edit untouched, edit tree, window.0, window.1, measure_widths, measure_height)
}

// The trees are sound, have the same boxes, and have had the same answer to each question.
spec fn are_twins(a: Nodes, b: Nodes) -> Bool {
  is_sound(a) and is_sound(b) and are_same_dialog(a, b) and every id: NodeId {
    if a.has(id)
        and b.has(id)
        and a.at(id).content is some(ours)
        and b.at(id).content is some(theirs) {
      (ours.known_widths is none
          or theirs.known_widths is none
          or ours.known_widths == theirs.known_widths)
        and (ours.known_height?.width != theirs.known_height?.width
          or ours.known_height == theirs.known_height)
    }
  }
}

// The members in this outline have the same widths in both trees.
spec fn groups_agree(a: Nodes, b: Nodes, root: NodeId, parts: [Part]) -> Bool {
  is_outline(a, root, parts) and every part in parts {
    if a.has(part.id) and b.has(part.id) and a.at(part.id).style.is_member() {
      a.at(part.id).group_width == b.at(part.id).group_width
    }
  }
}

proof fn widths_agree(a: Nodes, b: Nodes, root: NodeId, parts: [Part], id: NodeId) {
  require groups_agree(a, b, root, parts) and is_listed(a, parts, id)
  require a.has(id) and b.has(id) and are_twins(a, b)
  require a.at(id).fit is not none and b.at(id).fit is not none
  decreases box_count(a.at(id))
  claim a.at(id).inner_widths == b.at(id).inner_widths
  claim a.at(id).measured_from == b.at(id).measured_from
  claim a.at(id).holds_members == b.at(id).holds_members
  claim a.at(id).group_width == b.at(id).group_width
  claim a.at(id).holds_hidden == b.at(id).holds_hidden and a.at(id).unhidden == b.at(id).unhidden

  outline.shown_agree(a, b, id)
  prove every i, child in a.at(id).shown() {
    a.at(id).measured_from[i] == b.at(id).measured_from[i]
  } by {
    outline.child_is_listed(a, root, parts, id, child)
    widths_agree(a, b, root, parts, child)
  }
}

proof fn fits_agree(a: Nodes, b: Nodes, root: NodeId, parts: [Part], id: NodeId) {
  require groups_agree(a, b, root, parts) and is_listed(a, parts, id)
  require a.has(id) and b.has(id) and are_twins(a, b)
  require a.at(id).fit is not none and a.at(id).fit?.width == b.at(id).fit?.width
  require a.at(id).fit?.needs_text == b.at(id).fit?.needs_text
  decreases box_count(a.at(id))
  claim identical(a.at(id), b.at(id))

  ours = a.at(id).fit else return
  theirs = b.at(id).fit else return
  widths_agree(a, b, root, parts, id)
  prove ours.across == theirs.across
  prove every i, child in a.at(id).shown() {
    identical(a.at(id).fitted_from[i], b.at(id).fitted_from[i])
  } by {
    outline.child_is_listed(a, root, parts, id, child)
    fits_agree(a, b, root, parts, child)
  }

  prove identical(a.at(id).fitted_from, b.at(id).fitted_from)
  prove ours.children == theirs.children
  prove ours == theirs
}
