// Asks the caller about a widget's content.

import ./line { Extent }
import ./style { is_in_range }

// How tall content is at some width.
pub data Height {
  height: Int,
  // From the top to where the first line of text sits. A picture has none.
  baseline: Int? = none,
}

pub type LayoutProblem =
  // The width or height to lay out in is negative, or above max_number.
  | bad_size
  // A measurement of this widget was negative, or above max_number.
  | bad_measurement(u64)

pub type Content { pub readonly widget: u64 }

pub fn Content.new(widget: u64) -> Content { Content { widget } }

pub fn Content.widths(self, measure: fn(u64) -> Extent) -> Extent fails LayoutProblem {
  answer = measure(@widget)
  if not (is_in_range(answer.min) and is_in_range(answer.natural)) {
    fail :bad_measurement(@widget)
  }

  answer
}

pub fn Content.height_at(self, width: Int, measure: fn(u64, Int) -> Height) -> Height
    fails LayoutProblem {
  answer = measure(@widget, width)
  if not (is_in_range(answer.height) and is_in_range(answer.baseline else 0)) {
    fail :bad_measurement(@widget)
  }

  answer
}
