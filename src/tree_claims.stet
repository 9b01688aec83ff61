// The terms that the claims in flex.stet and proved.stet use of a tree.

part of flex

spec fn Tree.node_of(self, box: BoxId) -> Node? { @nodes.get(try box.node_id()) }

spec fn Tree.can_be_parent(self, box: BoxId, child: Style) -> Bool {
  id = box.node_id() else return false
  @node_of(box) is some(node)
    and node.content is none
    and not (child.width_group != 0 and members.any_around(@nodes, id))
}

spec fn Tree.can_have_style(self, box: BoxId, style: Style) -> Bool {
  id = box.node_id() else return false
  node = @node_of(box) else return false
  if style.hidden and id == @root_id { return false }
  if style.width_group != 0 and node.style.width_group == 0 {
    id != @root_id and not members.any_around(@nodes, id) and not members.any_inside(@nodes, id)
  }
}

// The box is new, and is the last child of `parent`.
spec fn Tree.has_added(
  self,
  before: Tree,
  box: BoxId,
  parent: BoxId,
  style: Style,
  widget: u64?,
) -> Bool {
  id = box.node_id() else return false
  siblings = before.node_of(parent)?.children else return false
  before.node_of(box) is none
    and @node_of(box) is some(node)
    and node.style == style
    and node.content?.widget == widget
    and @node_of(parent) is some(outer)
    and outer.children == siblings + [id]
}

// That's the root's minimum now, or it may be less if there are groups, which can be narrower.
spec fn Tree.is_min_width(self, width: Int) -> Bool {
  root = @root_placement(0, 0)
  width == root.width or (root.node.holds_members and width < root.width)
}

spec fn Tree.is_planned(self, window: Int?, min_width: Int) -> Bool {
  @has_outline() and groups.is_settled(@nodes, @parts, @hidden_members, window, min_width)
}

// `parts` and `hidden_members` are those of the dialog as it is now.
spec fn Tree.has_outline(self) -> Bool {
  is_outline(@nodes, @root_id, @parts)
    and hidden.are_hidden_members(@nodes, @root_id, @parts, @hidden_members)
}

// These let proved.stet speak of a tree's private fields.
pub spec fn Tree.all_nodes(self) -> Nodes { @nodes }
pub spec fn Tree.root_node(self) -> NodeId { @root_id }
pub spec fn Tree.parts(self) -> [Part] { @parts }
pub spec fn Tree.hidden_members(self) -> [Part] { @hidden_members }

// Returns where a root that has been fitted goes in a window.
pub spec fn Tree.root_placement(self, width: Int?, height: Int?) -> Placement {
  node = @nodes.get(@root_id) else Node { style: Style {} }
  padding = node.style.padding
  nothing = Extent { min: 0, natural: 0 }
  Placement {
    id: @root_id,
    node,
    x: 0,
    y: 0,
    width: root_length(
      width,
      node.style.width,
      padding.left + padding.right,
      node.inner_widths else nothing,
    ),
    height: root_length(
      height,
      node.style.height,
      padding.top + padding.bottom,
      node.fit?.heights else nothing,
    ),
  }
}
