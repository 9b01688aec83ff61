# Notes

## Open questions
- **What is a "filled" row?** Taken to be a row, or one line of a wrapping row, whose boxes can
  reach its width within their limits and weights. If they can't grow that far, `justify` says where
  the rest of the space goes.
- **Which wins when a maximum is below a minimum?** The minimum, since the spec promises it.
- **Is a shortage shared by weight alone?** Yes. CSS also scales it by each box's size, but the spec
  speaks only of weights.
- **Do columns wrap?** No. The spec wraps only rows, so a width never depends on a height.

## Rules that must always hold
1. No box is squeezed below its minimum, or stretched past its maximum.
2. Whatever doesn't fit is reported, to the pixel. Otherwise boxes stay inside their parent and off
   each other.
3. In a filled row, the widths and gaps add up to the parent's inner width exactly.
4. Space is shared by weight: each box is less than a pixel from its exact share.
5. Text that's aligned by baseline sits on one line, however deeply it's nested.
6. An updated layout always equals one computed from scratch.
7. I'm only asked to measure content that is new, has changed or has been given another width.
