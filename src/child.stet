// All that a row or a column needs to know about one of its children, in one direction.

import ./line { Align }
import ./share { Item }

pub data Child {
  item: Item,
  align: Align,
  // If a row aligns the child by its baseline, how far that is below the child's top.
  baseline: Int? = none,
}

pub fn items(children: [Child]) -> List<Item> { children.map(child => child.item) }
