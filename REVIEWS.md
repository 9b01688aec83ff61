# Reviews

## 2027-01-07, of 8cee630
**No bug found.**

### What I tried
All of it was through the C interface, with callers that aren't committed.
- A second model, written to the rules in NOTES.md with exact fractions. It matched every rectangle,
  baseline and overflow in 299,000 layouts of 7,000 random trees. Those had groups, hiding, views,
  wrapping, many ties and numbers up to 2^31 - 1, with edits, refused edits, stale ids, failed
  measurements and `widths` in between. Each refusal was the right one, and nothing was measured
  twice, at a trial width or against rule 7.
- Size: a form of 100,000 rows that's narrowed, hidden and shown, a wrapping row of 500,000, a table
  of 1,000 by 200, 30,000 groups, 100,000 different weights or maximums, and 100,000 hidden levels.
  Each layout took under a second. Adding and removing two million boxes didn't use up memory.
- A callback that lays out another tree, four threads with a tree each on small stacks, the demo at
  widths of 0 to 70 and 500 under valgrind, and slow/readme.sh.

### For the owner to decide
Each of these follows a rule or a limit that's written down, but could hurt a user. They're worst
first. A *text* and the *form* are as in the ticket on hiding: the form's labels are 40, 90 and 60
wide, in group 1.

1. **A label still follows text that nobody can see, if the maximum is on a box around the view.**
   The root is a row that aligns by baseline, in a window of 200 by 200. It holds a text, and a plain
   column with a maximum height of 50. That holds a view with a shrink of 1, which holds a picture
   1,000 tall and then a text. The view is 50 tall, but the label is at y = 1000 and the window
   overflows by 816. That's the first fault in the ticket on baselines. Put the maximum on the view
   itself, and the label is at y = 38 and nothing overflows. The rule asks whether a view hides its
   text at its *natural* height, which is 1,016 here. Should it ask at the height that the view gets?
2. **Hidden content is measured, though the ticket says not to.** This is the open question in
   NOTES.md. In the form at 300, hide the second row and change its label to 20 words. That label is
   asked for its widths, and the fields that are shown jump from x = 98 to 208. The ticket would
   leave them at 98. If the hidden widget answers -1, say because it isn't loaded yet, the whole
   layout fails.
3. **Fields can still jump sideways when something is hidden.** Give the form's second field a
   minimum width of 230. At 300, hiding that row moves the other fields from x = 70 to 98. Or take
   a row with a gap of 8, whose label is a member that holds a text of 4 words above an error line
   of 15. Hiding the error line moves the field from x = 158 to 48.
4. **A view's bottom padding can cover the text that it's aligned by.** Beside a label, a view with
   12 of bottom padding holds three texts. In a window 16 tall, the window has no overflow, but the
   view's `inner` is 4 tall and its baseline is at 12. A caller that clips to `inner` shows only the
   top 4 pixels of the text. Should a view stop at its baseline plus that padding?
5. **A clipping box that has a shrink can still have its groups narrowed.** The root is a row, which
   holds a column with no shrink. That holds the form, which clips its width and has a shrink. At
   120, the labels are 52 wide. That's right by the exact rule, but README.md ("overflows instead")
   and NOTES.md only make an exception for a clipping box that's in a row itself.
6. **Limits that README.md already gives, and that I saw.** A callback that adds boxes to the tree
   it's measuring crashed the process, and a `flow` of 7 aborted it. `remove` with an id from another
   tree removed a box from this one. Reversing 200,000 siblings took 77 s. A layout took 8 s with a
   group on each of 10,000 levels, and 4 s with 5,000 nested views beside a baseline.

## 2027-01-07, a second review, of 0b033d6
**No bug found.** The code is as it was for the review above, so I looked where that one didn't.

### What I tried
All of it was on the release build, with C callers that aren't committed.
- Changing one thing and comparing, on 500,000 random dialogs. The layout stayed the same with all
  weights scaled up, groups renumbered in order, or hidden boxes added, and after a failed
  measurement. Swapping rows for columns turned it on its side, in the quarter that had only plain
  boxes. The reported minimums fitted, and a pixel less in width overflowed by one. Absent values
  and struct padding held junk throughout. 3,000 of those dialogs, with edits, ran under valgrind.
- `flex_TRY`, which no test uses: each allocation of a short session failing in turn, with a heap and
  without, and a bad value in each of a style's enums. The process always survived, and with a heap
  nothing leaked.
- Ids: over 2^32 boxes added and removed in turn, which never brought the first one's id back, and
  made-up ids.
- A tree that's copied to a new address and passed from thread to thread, and a layout that outlives
  its tree. The header as C99, C11, C2x and C++, linking into a shared object, and the README's two
  fragments, which no script compiles.
- Time: a log of 5,000 lines that turns over a million times, a million hidden boxes, filtering
  200,000 rows by hiding them, 100,000 groups in one row, group numbers with many low zero bits,
  weights of every power of two against minimums and maximums, and 20,000 levels of mixed views and
  rows. The slowest layout was the first of the 200,000 rows, at 1.1 s.

### For the owner to decide
These are new, and worst first. The first three follow rules that are written down, but could hurt a
user. A *text* and the *form* are as above.

1. **A view can squash its contents to nothing in place of scrolling, and report no overflow.** The
   root is a column, in a window of 150 by 100. It holds a wrapping row that clips its height and has
   a shrink, as the README's "Scrolling" says. That holds 12 empty tiles that prefer 50 by 50 and
   have no shrink. They come out 25 tall, and the overflow is 0. In a window 3 tall, one line of them
   is 0 tall. Make the view a column around the wrapping row, and they're 50 tall with an overflow
   of 100. In the same way, a list with a shrink inside a scrolling page is 0 tall before the page
   starts to scroll. The rule is that a box that clips lays its contents out at their *minimum*.
   Should it use their natural height, or should the README warn of this?
2. **A label still jumps when a list gets its first item, if the list has a frame.** The root is a
   row that aligns by baseline, in a window of 200 by 200. It holds a text, and a plain column around
   an empty view that prefers a height of 150. The label is at y = 138. Add a text to the view, and
   it's at y = 0. The ticket on baselines complains of just that, but its rule sends only the view
   itself to the start, and the column stands on the baseline.
3. **A preferred width doesn't narrow a group, so a fixed sidebar gets wider.** The root is a row. It
   holds the form, which prefers a width of 120 and has no grow or shrink, and then a text of 30
   words that has both. The form is 158 wide, though it fits in 120 with labels of 52. In a window
   170 wide, that leaves the text 12 wide and 480 tall. Only a maximum or the window narrows a group.
4. **A null callback aborts the process,** even if the tree has no content to measure. All that's
   printed is "flex: Host". The README's list of mistakes doesn't have this one.
5. **A layout takes memory for hidden boxes.** With 100,000 hidden texts, a layout that lists two
   boxes allocates 12 MB. The tree's own 66 MB stays allocated after those texts are removed.
