// A box as the tree stores it.

import idmap { Id, IdMap }
import ./style { Style }

pub type Nodes = IdMap<Node>
pub type NodeId = Id<Node>

// Names a box in the tree that it came from. That tree never uses a removed box's id again.
// Zero names no box, so an id that was never filled in is refused.
pub data BoxId { number: u64 }

pub fn BoxId.new(id: NodeId) -> BoxId { BoxId { number: id.number() + 1 } }
pub fn BoxId.node_id(self) -> NodeId? { Id.from_number(try @number.checked_sub(1)) }

pub data Node {
  style: Style,
  parent: NodeId? = none,
  children: List<NodeId> = [],
  // A box that shows one of the caller's widgets has no children.
  widget: u64? = none,
}
