// The private steps that flex.stet's exports are made of.

part of flex

// Works out how wide each box has to be and would like to be, once the groups have their widths for
// this window. Returns the root's minimum width with every group at its least.
fn Tree.settle_widths(edit self, window: Int?, measure_widths: fn(u64) -> Extent) -> Int
    fails LayoutProblem {
  claim are_same_dialog(old @nodes, @nodes) and @root_id == old @root_id
  claim have_same_heights(old @nodes, @nodes)
  claim if has_true_widths(old @nodes, measure_widths) { has_true_widths(@nodes, measure_widths) }
  claim if succeeds {
    @is_planned(window, result) and groups.needs_at_least(@nodes.at(@root_id), window, result)
  }

  widths.measure(edit @nodes, @root_id, measure_widths)
  parts = outline.parts_of(@nodes, @root_id)
  hidden_members = hidden.measure_members(edit @nodes, @root_id, parts, measure_widths)
  @parts = proof_only(parts)
  @hidden_members = proof_only(hidden_members)

  spec measured = self
  min_width = groups.settle(edit @nodes, @root_id, parts, hidden_members, window, measure_widths)
  proof keeps_outline(measured, self)
  min_width
}

fn excess(length: Int, window: Int?) -> Int { max(length - (window else length), 0) }

fn Tree.find(self, box: BoxId) -> NodeId fails Problem {
  id = box.node_id() else fail :no_such_box
  if not @nodes.has(id) { fail :no_such_box }
  id
}

fn Tree.find_parent(self, box: BoxId) -> NodeId fails Problem {
  id = @find(box)
  if @nodes.at(id).content is not none { fail :is_content }
  id
}

fn Tree.add(edit self, parent: BoxId, take node: Node) -> BoxId fails Problem {
  proved require node.parent is none and node.children.is_empty()
  proved require node.inner_widths is none and node.group_width is none and node.fit is none
  proved require node.content?.known_widths is none and node.content?.known_height is none

  parent_id = @find_parent(parent)
  if not node.style.is_valid() { fail :bad_style }
  if node.style.is_member() and is_in_member(@nodes, parent_id) { fail :misplaced_member }

  id = @nodes.add(node)
  @attach(id, parent_id, @nodes.at(parent_id).children.size)
  BoxId(id)
}

fn Tree.attach(edit self, id: NodeId, parent: NodeId, position: Int) {
  proved require @nodes.has(id) and @nodes.at(id).parent is none and id != @root_id
  proved require @nodes.has(parent) and @nodes.at(parent).content is none

  invalidate(edit @nodes, parent)
  @nodes.at(id).parent = parent
  @nodes.at(parent).children.insert(position, id)
}

fn Tree.detach(edit self, id: NodeId) {
  claim @nodes.has(id) and @nodes.at(id).parent is none and @root_id == old @root_id
  claim every other: NodeId {
    @nodes.has(other) == (old @nodes).has(other)
      and if @nodes.has(other) {
        identical(@nodes.at(other).content, (old @nodes).at(other).content)
      }
  }

  parent = @nodes.at(id).parent else panic("only the root has no parent")
  invalidate(edit @nodes, parent)
  @nodes.at(id).parent = none
  @nodes.at(parent).children.retain(child => child != id)
}
