# Notes

## Open questions
None.

## Rules that must always hold
1. No box is squeezed below its minimum, or stretched past its maximum. A minimum beats a maximum
   that's below it, also that of another member of its width group, and that isn't reported as
   overflow.
2. Whatever doesn't fit is reported, to the pixel, and what a box clips is its own overflow.
   Otherwise boxes stay inside their parent and off each other.
3. In a filled row, the widths and gaps add up to the parent's inner width exactly. A row, or one
   line of a wrapping row, is *filled* if its boxes can reach its width within their limits and
   weights. If they can't grow that far, `justify` says where the rest of the space goes.
4. Space is shared by weight: each box is less than a pixel from its exact share. A shortage goes by
   weight alone, whatever each box's size.
5. Text that's aligned by baseline sits on one line at every window height, however deeply it's
   nested, unless a view or a frame around it counts as having no text. A *view* is any box that
   clips its height. A *frame* is a row or column that isn't a view, but has one inside it at any
   depth. A hidden view doesn't count.
6. An updated layout always equals one computed from scratch, also when a change brings a view's text
   into sight or out of it, or makes a box a frame or stops it being one.
7. I'm only asked to measure content that is new, has changed or ends up with another width, and
   never at a trial width. Hidden content isn't measured until it's shown, with one exception. A
   hidden member's new or changed content is asked for its widths while its group has a member
   that's shown, and never for its height.
8. In every layout, the members of a width group have exactly the same width, and none is below its
   own minimum. The root is never a member, and no member is inside another.
9. A hidden box is never listed, and leaves no gap behind. A box is *hidden* if its own flag is on,
   or that of a box around it. Apart from groups' widths, the rest are laid out as if it had been
   removed.
10. Hiding a box and showing it again, with nothing else changed, gives back the same layout.
11. A wrapping row that's a view never squashes a line, and what it cuts off is its own overflow, to
    the pixel.
12. No label is aligned with a baseline that's below the bottom edge of the view or frame beside it.

## Other rules that a user would notice
- Along a row or column, a box's exact share is its preferred size plus or minus its weight times a
  common rate, held within its limits. The edges between boxes are then rounded to the nearest
  pixel, with halves going up. So a box may lose a pixel as its window gains one.
- A box's natural size is its preferred size, held within its limits. A parent's minimum counts a
  child that can't shrink at its natural size along the line, and at its minimum across it. But a
  row counts a child that's aligned by baseline at the least height that it can have there.
- When its line is too thin, a view that's aligned by baseline loses just enough height from the
  bottom to fit, if its first text can't move. README.md says when that is. It stops at its minimum
  or its baseline, whichever leaves it taller, and weights play no part. It never exceeds its natural
  height, which the row's natural height counts. Any other box that's aligned by baseline keeps its
  natural height.
- A row's natural width leaves no room for equal shares. Two buttons that prefer 0 and have minimums
  of 20 and 70 get just those, unless the row is made wider.
- A group's widths come from those that each member would have by itself, padding included. Its
  *full* width is the largest natural width, cut down to the smallest maximum, but never below the
  largest minimum. Its *least* width is the largest of each member's minimum if it has a shrink, and
  otherwise its natural width, or the full width if that's less.
- The boxes around a member treat its group's width as its minimum, preferred and maximum width.
- Every group starts at its least width. From the lowest number up, each then gets the most whole
  pixels, up to its full width, that keep the root's minimum within the window, and the minimum of
  each box around a member within that box's maximum. A limit that's already passed with every group
  at its least may be passed by that much and no more.
- A box that clips its width doesn't narrow the groups inside it, but they count toward its natural
  width unless it has a preferred one. If it, or any box around it, has no shrink and is in a row or
  a wrapping row, that row's minimum counts that box at its natural width. So the window, or a
  maximum on that row or around it, may narrow them.
- A hidden member counts toward its group's full and least widths just as it would if it were shown,
  its own maximum included. It takes no room, so no limit around it narrows the group on its
  account.
- A box with its own flag on adds nothing to the member around it, whether or not that's shown. So
  hiding a part of a member can narrow its group.
- The dialog's minimum width counts every group at its least. Its natural width is what a layout
  with no window width gives the root.
- An edit gets `misplaced_member` only if no other failure applies. Hiding the root gets `is_root`,
  unless the style is also bad.
- Columns don't wrap, so a width never depends on a height.
- Across its line, a box that isn't stretched has its natural size, or less if the line is thinner.
  Weights play no part there, and stretching ignores the preferred size.
- Centering and `space_between` round toward the start.
- The lines of a wrapping row share spare height equally, and a shortage too unless it's a view.
- Content is at the top of a box that's taller than it needs.
- A column's baseline is that of its first child with text. A row's comes from its first line that
  has text: from the first child there that has text and is aligned by baseline, or if there's none,
  from the first that has text.
- A view or a frame counts as having no text if, at its natural height, its baseline is below its
  bottom edge. Exactly on that edge still counts as text. It doesn't look for a later text of its
  own, and the boxes around it pass over it when they look for theirs. Each content box still
  reports the baseline of its own text.
- In a row, a view or a frame with no text is aligned to the start in place of the baseline. Any
  other box with no text stands on the baseline by its bottom edge.
- A box that clips lays its contents out at their minimum size, if it's smaller than that. For a
  wrapping row that's a view, that counts each line at its natural height, even if there's only one.
- A root with a maximum may be smaller than the window, and stays at its top left.
- Content whose natural width is below its minimum is treated as if they were equal.
- A content box ignores the style's fields for children.
- Content remembers its height at one width, so going back to an earlier width asks again.
- If a measurement is out of range, the good answers before it are kept, and aren't asked for again.
- Children are a plain list, so the time to reorder or remove siblings one by one grows with the
  square of their number.
- Avoiding the mistakes that README.md lists as undetected is the caller's duty.
