// What the caller says about a box. Every default is zero, so C can name just the fields it needs.

import ./line { Align, Justify }

// The largest length or weight that may be passed in, which is the most that a C int holds.
export const max_number = 2_147_483_647

pub fn is_in_range(number: Int) -> Bool { 0 <= number <= max_number }

// How a box arranges its children. A wrapping row starts a new line when the next child doesn't fit
// at its natural width.
pub type Flow = column | row | wrapping_row

// A box's width or height in pixels, including its padding.
pub data Sizing {
  // The box is never smaller than this, or than its padding and contents need.
  min: Int = 0,
  // The size that it grows or shrinks from. With none, that's its contents' natural size.
  preferred: Int? = none,
  // The box is never larger than this, unless its minimum is.
  max: Int? = none,
  // Lets the box be smaller than its contents need, as a scrolling view is. The difference is
  // reported as its overflow. They first give way as far as they can, except that a wrapping row
  // that clips its height keeps its lines at their natural heights.
  clips: Bool = false,
}

pub data Edges { left: Int = 0, top: Int = 0, right: Int = 0, bottom: Int = 0 }

pub fn Edges.horizontal(self) -> Int { @left + @right }
pub fn Edges.vertical(self) -> Int { @top + @bottom }

pub data Style {
  width: Sizing = Sizing {},
  height: Sizing = Sizing {},
  padding: Edges = Edges {},
  // The box's weight when its parent has space to spare along its row or column.
  grow: Int = 0,
  // The box's weight when its parent is short of space. With 0, it keeps its preferred size.
  shrink: Int = 0,
  // Overrides the parent's `align` for this box.
  align_self: Align? = none,

  // This and the next four fields are about the box's children.
  flow: Flow = :column,
  // The space between one child and the next.
  gap: Int = 0,
  // The space between the lines of a wrapping row.
  line_gap: Int = 0,
  justify: Justify = :start,
  align: Align = :stretch,

  // Boxes with the same number here are a group's members, and share one width wherever they are in
  // the tree. Zero means none. The root can't be a member, and no member can be inside another.
  width_group: Int = 0,
  // Leaves the box and everything inside it out of the layout. The root can't be hidden.
  hidden: Bool = false,
}

pub fn Style.is_member(self) -> Bool { @width_group != 0 }

// A wrapping row that clips its height needs all of its lines' natural heights.
pub fn Style.scrolls_lines(self) -> Bool { @flow is :wrapping_row and @height.clips }

// Returns true if every number is from 0 to max_number.
pub fn Style.is_valid(self) -> Bool {
  Edges { left, top, right, bottom } = @padding
  @width.is_valid()
    and @height.is_valid()
    and [left, top, right, bottom, @grow, @shrink, @gap, @line_gap, @width_group].all(is_in_range)
}

fn Sizing.is_valid(self) -> Bool { [@min, @preferred else 0, @max else 0].all(is_in_range) }
