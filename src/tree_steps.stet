// The private steps that flex.stet's exports are made of.

part of flex

fn excess(length: Int, window: Int?) -> Int { max(length - (window else length), 0) }

fn Tree.find(self, box: BoxId) -> NodeId fails Problem {
  id = box.node_id() else fail :no_such_box
  if not @nodes.has(id) { fail :no_such_box }
  id
}

fn Tree.find_parent(self, box: BoxId) -> NodeId fails Problem {
  id = @find(box)
  if @nodes.at(id).content is not none { fail :is_content }
  id
}

fn Tree.add(edit self, parent: BoxId, take node: Node) -> BoxId fails Problem {
  proved require node.parent is none and node.children.is_empty()
  proved require node.inner_widths is none and node.group_width is none and node.fit is none
  proved require node.content?.known_widths is none and node.content?.known_height is none

  parent_id = @find_parent(parent)
  if not node.style.is_valid() { fail :bad_style }
  if node.style.is_member() and is_in_member(@nodes, parent_id) { fail :misplaced_member }

  id = @nodes.add(node)
  @attach(id, parent_id, @nodes.at(parent_id).children.size)
  BoxId(id)
}

fn Tree.attach(edit self, id: NodeId, parent: NodeId, position: Int) {
  proved require @nodes.has(id) and @nodes.at(id).parent is none and id != @root_id
  proved require @nodes.has(parent) and @nodes.at(parent).content is none

  invalidate(edit @nodes, parent)
  @nodes.at(id).parent = parent
  @nodes.at(parent).children.insert(position, id)
}

fn Tree.detach(edit self, id: NodeId) {
  claim @nodes.has(id) and @nodes.at(id).parent is none and @root_id == old @root_id
  claim every other: NodeId {
    @nodes.has(other) == (old @nodes).has(other)
      and if @nodes.has(other) {
        identical(@nodes.at(other).content, (old @nodes).at(other).content)
      }
  }

  parent = @nodes.at(id).parent else panic("only the root has no parent")
  invalidate(edit @nodes, parent)
  @nodes.at(id).parent = none
  @nodes.at(parent).children.retain(child => child != id)
}
