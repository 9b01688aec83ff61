# Reviews

## 2027-01-07, of 8cee630
**No bug found.**

### What I tried
All of it was through the C interface, with callers that aren't committed.
- A second model, written to the rules in NOTES.md with exact fractions. It matched every rectangle,
  baseline and overflow in 299,000 layouts of 7,000 random trees. Those had groups, hiding, views,
  wrapping, many ties and numbers up to 2^31 - 1, with edits, refused edits, stale ids, failed
  measurements and `widths` in between. Each refusal was the right one, and nothing was measured
  twice, at a trial width or against rule 7.
- Size: a form of 100,000 rows that's narrowed, hidden and shown, a wrapping row of 500,000, a table
  of 1,000 by 200, 30,000 groups, 100,000 different weights or maximums, and 100,000 hidden levels.
  Each layout took under a second. Adding and removing two million boxes didn't use up memory.
- A callback that lays out another tree, four threads with a tree each on small stacks, the demo at
  widths of 0 to 70 and 500 under valgrind, and slow/readme.sh.

### For the owner to decide
Each of these follows a rule or a limit that's written down, but could hurt a user. They're worst
first. A *text* and the *form* are as in the ticket on hiding: the form's labels are 40, 90 and 60
wide, in group 1.

1. **A label still follows text that nobody can see, if the maximum is on a box around the view.**
   The root is a row that aligns by baseline, in a window of 200 by 200. It holds a text, and a plain
   column with a maximum height of 50. That holds a view with a shrink of 1, which holds a picture
   1,000 tall and then a text. The view is 50 tall, but the label is at y = 1000 and the window
   overflows by 816. That's the first fault in the ticket on baselines. Put the maximum on the view
   itself, and the label is at y = 38 and nothing overflows. The rule asks whether a view hides its
   text at its *natural* height, which is 1,016 here. Should it ask at the height that the view gets?
2. **Hidden content is measured, though the ticket says not to.** This is the open question in
   NOTES.md. In the form at 300, hide the second row and change its label to 20 words. That label is
   asked for its widths, and the fields that are shown jump from x = 98 to 208. The ticket would
   leave them at 98. If the hidden widget answers -1, say because it isn't loaded yet, the whole
   layout fails.
3. **Fields can still jump sideways when something is hidden.** Give the form's second field a
   minimum width of 230. At 300, hiding that row moves the other fields from x = 70 to 98. Or take
   a row with a gap of 8, whose label is a member that holds a text of 4 words above an error line
   of 15. Hiding the error line moves the field from x = 158 to 48.
4. **A view's bottom padding can cover the text that it's aligned by.** Beside a label, a view with
   12 of bottom padding holds three texts. In a window 16 tall, the window has no overflow, but the
   view's `inner` is 4 tall and its baseline is at 12. A caller that clips to `inner` shows only the
   top 4 pixels of the text. Should a view stop at its baseline plus that padding?
5. **A clipping box that has a shrink can still have its groups narrowed.** The root is a row, which
   holds a column with no shrink. That holds the form, which clips its width and has a shrink. At
   120, the labels are 52 wide. That's right by the exact rule, but README.md ("overflows instead")
   and NOTES.md only make an exception for a clipping box that's in a row itself.
6. **Limits that README.md already gives, and that I saw.** A callback that adds boxes to the tree
   it's measuring crashed the process, and a `flow` of 7 aborted it. `remove` with an id from another
   tree removed a box from this one. Reversing 200,000 siblings took 77 s. A layout took 8 s with a
   group on each of 10,000 levels, and 4 s with 5,000 nested views beside a baseline.
