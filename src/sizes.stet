// Specifies the limits of a box's width and height. `limits` in node.stet works them out.

import ./line { Extent }
import ./node { Node }
import ./share { Limits }
import ./style { Sizing, Style }

// A box's minimum covers its padding and, unless it clips, what's inside it.
pub spec fn least_length(sizing: Sizing, padding: Int, inner: Extent) -> Int {
  max(sizing.min, padding + if sizing.clips { 0 } else { inner.min })
}

// Returns the minimum width that a box has by itself, whether or not it's in a group.
pub spec fn own_minimum(style: Style, inner: Extent) -> Int {
  least_length(style.width, style.padding.left + style.padding.right, inner)
}

pub spec fn are_limits(limits: Limits, sizing: Sizing, padding: Int, inner: Extent) -> Bool {
  limits.min == least_length(sizing, padding, inner)
    and limits.preferred == (sizing.preferred else (padding + inner.natural))
    and limits.max == sizing.max.map(most => max(most, limits.min))
}

pub spec fn natural_height(node: Node) -> Int {
  inner = node.fit?.heights else return 0
  padding = node.style.padding.top + node.style.padding.bottom
  sizing = node.style.height
  preferred = sizing.preferred else (padding + inner.natural)
  max(min(preferred, sizing.max else preferred), least_length(sizing, padding, inner))
}

// Returns the root's width or height in a window. With no window, that's its natural one.
pub spec fn root_length(window: Int?, sizing: Sizing, padding: Int, inner: Extent) -> Int {
  wanted = window else (sizing.preferred else (padding + inner.natural))
  max(min(wanted, sizing.max else wanted), least_length(sizing, padding, inner))
}
