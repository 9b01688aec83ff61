// Asks the caller about a widget's content, and remembers the answers.

import ./line { Extent }
import ./style { is_in_range }

// How tall content is at some width.
pub data Height {
  height: Int,
  // From the top to where the first line of text sits. A picture has none.
  baseline: Int? = none,
}

pub type LayoutProblem =
  // The width or height to lay out in is negative, or above max_number.
  | bad_size
  // A measurement of this widget was negative, or above max_number.
  | bad_measurement(u64)

pub type Content {
  pub readonly widget: u64,
  pub readonly known_widths: Extent? = none,
  // Only the latest width is kept, so that resizing a window doesn't use up memory.
  pub readonly known_height: KnownHeight? = none,
}
  claim if @known_widths is some(known) { 0 <= known.min <= known.natural }
  claim if @known_height is some(known) { known.answer.height >= 0 }

pub data KnownHeight { width: Int, answer: Height }

pub fn Content.new(widget: u64) -> Content { Content { widget } }

pub fn Content.forget(edit self) { self = Content(@widget) }

pub fn Content.widths(edit self, measure: fn(u64) -> Extent) -> Extent fails LayoutProblem {
  if @known_widths is some(known) { return known }

  answer = measure(@widget)
  if not (is_in_range(answer.min) and is_in_range(answer.natural)) {
    fail :bad_measurement(@widget)
  }

  widths = Extent { min: answer.min, natural: max(answer.natural, answer.min) }
  @known_widths = widths
  widths
}

pub fn Content.height_at(edit self, width: Int, measure: fn(u64, Int) -> Height) -> Height
    fails LayoutProblem {
  if @known_height is some(known) and known.width == width { return known.answer }

  answer = measure(@widget, width)
  if not (is_in_range(answer.height) and is_in_range(answer.baseline else 0)) {
    fail :bad_measurement(@widget)
  }

  @known_height = KnownHeight { width, answer }
  answer
}
