// All that a row or a column needs to know about one of its children, in one direction.

import ./line { Align, Span }
import ./share { Item }

pub data Child {
  item: Item,
  align: Align,
  // If a row aligns the child by its baseline, how far that is below the child's top. A view or
  // a frame with no text has none, and is aligned to the start.
  baseline: Int? = none,
  // It's a view that's aligned by its baseline, and losing height can't move its first text.
  can_shorten: Bool = false,
  // It's a member of a width group, or shows one inside it.
  follows_groups: Bool = false,
  // It has a hidden box inside it.
  holds_hidden: Bool = false,
} where not can_shorten or (baseline else 0) <= item.limits.natural()

pub fn items(children: [Child]) -> List<Item> { children.map(child => child.item) }

// Every child keeps its limits, and is inside `room`.
pub spec fn are_inside(children: [Child], spans: [Span], room: Int) -> Bool {
  spans.size == children.size and every i, span in spans {
    children[i].item.limits.allows(span.length) and 0 <= span.start and span.edge() <= room
  }
}

// If there are any spans, one of them ends just at `edge`.
pub spec fn reach(spans: [Span], edge: Int) -> Bool {
  spans.size == 0 or any span in spans { span.edge() == edge }
}
