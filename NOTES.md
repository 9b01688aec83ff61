# Notes
README.md says what *views*, *frames*, *members* and *hidden* boxes are.

## Rules that must always hold
1. No box is squeezed below its minimum, or stretched past its maximum. A minimum beats a maximum
   that's below it, also that of another member of its width group, and that isn't reported as
   overflow.
2. Whatever doesn't fit is reported, to the pixel, and what a box clips is its own overflow.
   Otherwise boxes stay inside their parent and off each other. A wrapping row that's a view never
   squashes a line to make it fit.
3. In a filled row, the widths and gaps add up to the parent's inner width exactly. A row, or one
   line of a wrapping row, is *filled* if its boxes can reach its width within their limits and
   weights.
4. Space is shared by weight: each box is less than a pixel from its exact share. A shortage goes by
   weight alone, whatever each box's size.
5. Text that's aligned by baseline sits on one line at every window height, however deeply it's
   nested, unless a view or a frame around it counts as having no text. That line is never below the
   bottom edge of a view or a frame that's aligned on it.
6. An updated layout always equals one computed from scratch. So hiding a box and showing it again,
   with nothing else changed, gives back the same layout.
7. The caller is only asked to measure content that is new, has changed or ends up with another
   width, and never at a trial width. Hidden content isn't measured until it's shown, with one
   exception. A hidden member's new or changed content is asked for its widths while its group has a
   member that's shown, and never for its height.
8. In every layout, the members of a width group have exactly the same width. The root is never a
   member, and no member is inside another.
9. A hidden box is never listed, and leaves no gap behind. Apart from groups' widths, the rest are
   laid out as if it had been removed.

## Other rules that a user would notice
### Sizes and places
- Along a row or column, a box's exact share is its preferred size plus or minus its weight times a
  common rate, held within its limits. The edges between boxes are then rounded to the nearest
  pixel, with halves going up. So a box may lose a pixel as its window gains one.
- If the boxes of a line can't grow enough to fill it, `justify` says where the rest of the space
  goes. Centering and `space_between` round toward the start.
- A box's natural size is its preferred size, held within its limits. A parent's minimum counts a
  child that can't shrink at its natural size along the line, and at its minimum across it. But a
  row counts a child that's aligned by baseline at the least height that it can have there.
- Across its line, a box that isn't stretched has its natural size, or less if the line is thinner.
  Weights play no part there, and stretching ignores the preferred size.
- Columns don't wrap, so a width never depends on a height.
- The lines of a wrapping row share spare height equally, and a shortage too unless it's a view.
- A box that clips lays its contents out at their minimum size, if it's smaller than that.
- A root with a maximum may be smaller than the window, and stays at its top left.
- Content is at the top of a box that's taller than it needs. A content box ignores the style's
  fields for children.

### Baselines
- A column's baseline is that of its first child with text. A row's comes from its first line that
  has text: from the first child there that has text and is aligned by baseline, or if there's none,
  from the first that has text.
- A box with no text stands on the baseline by its bottom edge, unless it's a view or a frame.
- A baseline that's exactly on the bottom edge of a view or a frame counts as text. A content box
  reports its own baseline even if a view or a frame cuts that text off.
- A view that loses height on a baseline stops at its minimum or its baseline, whichever leaves it
  taller, and weights play no part. It never exceeds its natural height, which the row's natural
  height counts.

### Groups
- A group's widths come from those that each member would have by itself, padding included, and a
  hidden member's own maximum counts too. The group's *full* width is the one that it has when it
  isn't narrowed. Its *least* width is the narrowest that its members allow, or the full width if
  that's less.
- Every group starts at its least width. From the lowest number up, each then gets the most whole
  pixels, up to its full width, that keep the root's minimum within the window, and the minimum of
  each box around a member within that box's maximum. A limit that's already passed with every group
  at its least may be passed by that much and no more.
- The boxes around a member treat its group's width as its minimum, preferred and maximum width.
- The dialog's minimum width counts every group at its least. Its natural width is what a layout
  with no window width gives the root.

### Measuring and refusals
- Content whose natural width is below its minimum is treated as if they were equal.
- Content remembers its height at one width, so going back to an earlier width asks again.
- If a measurement is out of range, the good answers before it are kept, and aren't asked for again.
- An edit gets `misplaced_member` only if no other failure applies. Hiding the root gets `is_root`,
  unless the style is also bad.
