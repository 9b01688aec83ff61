# flex

flex is a layout library for C programs that draw their own dialogs. You describe a dialog as nested
rows and columns of boxes, and the library returns a pixel rectangle for each box. Boxes grow and
shrink by weight, stop at their limits, wrap into lines, line up by their baselines and share widths
across rows. You keep the widgets and draw them, and the library asks you to measure them.

```
+----------------------------------+
| Choose a name and a format for   |
| the exported drawing.            |
|         +----------------------+ |
| Name:   | harbor at dusk       | |
|         +----------------------+ |
|         +----------------------+ |
| Folder: | sketches             | |
|         +----------------------+ |
| +-----+ +------+ +-----+ +-----+ |
| | PNG | | JPEG | | SVG | | PDF | |
| +-----+ +------+ +-----+ +-----+ |
|              +--------+ +------+ |
| That name is | Cancel | | Save | |
| in use.      +--------+ +------+ |
+----------------------------------+
```

## Building it
The library is written in Stet, so you need `stet` and a C compiler. These commands build the
library, build the demo that drew the dialog above, and run the demo at two widths.
```sh
stet release flex.stet --lib c -o out
cc -O2 -iquote out hosts/c/demo.c out/flex_rt.c out/libflex.a -pthread -o out/demo
out/demo 60 36
```
The first command also writes out/flex.h, which describes every function and field.

## A first dialog
A dialog is a tree of boxes. Each box is a row, a column, or *content* that shows one of your
widgets. The library knows a widget only by a number that you choose. It calls one function of yours
to ask how wide a widget can be, and another to ask how tall it is at a given width.

This program lays out a label beside a longer text that wraps. Save it as example.c.
```c
#include <stdio.h>
#include "flex.h"

// Each widget here is some words, 40 pixels wide, on lines that are 16 tall.
static flex_Extent widths(void *words, uint64_t widget) {
  return (flex_Extent){.min = 40, .natural = 40 * ((int *)words)[widget]};
}

static flex_Height height(void *words, uint64_t widget, int64_t width) {
  int64_t per_line = width / 40, lines = (((int *)words)[widget] + per_line - 1) / per_line;
  return (flex_Height){.height = 16 * lines, .baseline = {true, 12}};
}

int main(void) {
  int words[] = {1, 9};
  flex_Tree tree;
  flex_Tree_new(&tree);

  // The root is a row. It holds widget 0, and then widget 1, which takes the rest of the width.
  flex_BoxId root = flex_Tree_root(&tree);
  flex_Style row = {.flow = flex_Flow_row, .gap = 8, .align = flex_Align_baseline};
  flex_Style rigid = {0}, flexible = {.grow = 1, .shrink = 1};
  if (flex_Tree_set_style(&tree, &root, &row).kind != flex_NothingOrProblem_ok ||
      flex_Tree_add_content(&tree, &root, 0, &rigid).kind != flex_BoxIdOrProblem_ok ||
      flex_Tree_add_content(&tree, &root, 1, &flexible).kind != flex_BoxIdOrProblem_ok) return 1;

  // The window is 200 wide, and as tall as it needs to be.
  flex_LayoutOrLayoutProblem result = flex_Tree_layout(
      &tree, (flex_IntOrNone){true, 200}, (flex_IntOrNone){0}, widths, words, height, words);
  if (result.kind != flex_LayoutOrLayoutProblem_ok) return 1;

  for (size_t i = 0; i < result.ok.boxes.size; i++) {
    flex_Rect r = result.ok.boxes.data[i].rect;
    printf("%d,%d %dx%d\n", (int)r.x, (int)r.y, (int)r.width, (int)r.height);
  }

  flex_drop_Layout(&result.ok);
  flex_drop_Tree(&tree);
}
```
Compile it and run it.
```sh
cc -O2 -iquote out example.c out/flex_rt.c out/libflex.a -pthread -o out/example
out/example
```
It prints the place and the size of the root, the label and the text, which has wrapped onto three
lines.
```text
0,0 200x48
0,0 40x16
48,0 152x48
```

## Everyday use
### Sizing boxes
`flex_Tree_add_box` adds a row or a column, and `flex_Tree_add_content` adds a widget. Each takes a
style. A zeroed style is a column that neither grows nor shrinks, and stretches its children across
it. Set `flow` to make it a row or a wrapping row.

A box starts from its *natural* size, which is what its contents would like unless you give it a
`preferred` one. `grow` is its weight when its parent has space to spare, and `shrink` is its weight
when space is short. So text in a row wraps only if you give it a `shrink`. `min` and `max` limit a
box, but it's always at least as large as its contents need, even if its `max` says less. If the
window is too small, the layout's `overflow` says by how much.

For boxes of equal width, use a width group, as the form below does. To have them fill a row
instead, give each `.width.preferred = {true, 0}` and the same `grow`. That row has to be stretched
or grown until each has room for the largest minimum, since its natural width leaves each at its
own.

### Changing a dialog
When a widget would measure differently, call `flex_Tree_content_changed`, and lay the tree out
again. Until then the library trusts your earlier answers. It notices `add_box`, `add_content`,
`set_style`, `move` and `remove` by itself.

### Lining up a form
Boxes with the same `width_group`, other than 0, are that group's *members*. They get one width,
wherever they are in the tree, and it follows your edits. This code adds a form of three rows to
`root`, and puts their labels in one group. Equal buttons and table columns work in the same way.
```c
flex_Style row = {.flow = flex_Flow_row, .gap = 8, .align = flex_Align_baseline};
flex_Style label = {.width_group = 1, .shrink = 1};
flex_Style field = {.width.min = 60, .grow = 1, .shrink = 1};
for (int i = 0; i < 3; i++) {
  flex_BoxIdOrProblem line = flex_Tree_add_box(&tree, &root, &row);
  if (line.kind != flex_BoxIdOrProblem_ok ||
      flex_Tree_add_content(&tree, &line.ok, 2 * i, &label).kind != flex_BoxIdOrProblem_ok ||
      flex_Tree_add_content(&tree, &line.ok, 2 * i + 1, &field).kind != flex_BoxIdOrProblem_ok) return 1;
}
```
Say that the root is a column, and the labels' texts are 40, 90 and 60 wide. In a window that's 300
wide, every label is then 90 wide, and every field starts at x = 98. At 120, the labels narrow to
52, and wrap.

A group takes its members' largest natural width, cut down to their smallest maximum, but never
below their largest minimum. A member doesn't grow, shrink or stretch across by itself. A group
narrows only when the window, or the maximum of a box around a member, leaves no other way. It stops
at any member's minimum, or at the natural width of one with no `shrink`. Lower numbers get their
widths first, and NOTES.md has the exact rule.

The root can't be a member, and no member can be inside another, of any group. An edit that would
cause either fails with `misplaced_member`.

### Hiding a box
Turn on `hidden` in a box's style to hide it and everything inside it. You can also add a box that
way. This code hides `box`.
```c
flex_StyleOrProblem style = flex_Tree_style(&tree, &box);
if (style.kind != flex_StyleOrProblem_ok) return 1;
style.ok.hidden = true;  // Set it to false to show the box again.
if (flex_Tree_set_style(&tree, &box, &style.ok).kind != flex_NothingOrProblem_ok) return 1;
```
Showing it again shows what's inside it too, apart from any box that another flag still hides.

A layout doesn't list hidden boxes, so find a box there by its id or its widget, and not by its
position. The others are laid out as if the hidden ones had been removed, and `flex_Tree_widths`
agrees. Groups are the exception, since a hidden member still counts toward its group's width. So
when you hide a whole row of a form, the other labels usually keep their width.

Edits work on hidden boxes as on any other, and a move's position counts hidden children. Hiding the
root fails with `is_root`. Hidden content that's new or has changed is measured when it's shown.
Your earlier answers are kept, so content that comes back unchanged at the same width isn't
measured.

### Scrolling
Set `clips` on a box's width or height, and give it a `shrink` or a `max`. It can then be smaller
than its contents, and its own `overflow` says how far they scroll. The boxes around it need a
`shrink` too, if it's to follow the window.

A box that clips its height is called a *view*. A *frame* is a row or column that isn't a view, but
shows one inside it at any depth. Both have rules of their own, which are among the limits below.

### Mistakes
- A stale id, or a number that isn't from 0 to 2^31 - 1, is returned as a failure, and the tree can
  still be used.
- A null callback aborts the process, even if there's nothing to measure. So does a style's enum
  that has no such value, and so does running out of memory. If you make the call inside `flex_TRY`,
  the process goes on, but the tree is lost.
- Nothing detects an id from another tree. It may name a box in this one, which is then edited.
- Nothing detects a callback that uses the tree it's measuring, even to call `content_changed`. That
  can crash or corrupt memory, and so can two threads that use one tree at once.

## Limits and costs
You can skip this section until a dialog surprises you or grows very large. NOTES.md has the finer
rules, such as how pixels are rounded.

### What gives way in a view
If a view is a wrapping row, its lines keep their natural heights, even if there's only one, and it
scrolls. **In any other view, boxes give way as far as they can before it scrolls,** even to
nothing. In a column, that's each child with a `shrink`. In a row, it's each child, whatever its
`shrink`, unless a baseline holds it. To prevent that, give them a `min` height, or make the view a
column and put them in one row or column inside it that has no `shrink`.

### Views and frames beside a label
In a row that aligns by baseline, a view or a frame *counts as having no text* if it has none, or if
at its natural height its baseline is below its bottom edge. It doesn't look for a later text. It
then goes to the start of its line, and the boxes around it pass over it when they look for their
own first text.

Otherwise its first text is level with the label. A view then loses height from the bottom when its
line is too thin, but **only if that text can't move**. That takes one of these:
- The view is content itself.
- It's a column that's justified to the start. No child before the one with that text has a `grow`
  or a `shrink`, and that one is content, or has neither.

Any other box that's aligned by baseline keeps its natural height, and that includes a frame with
text. So **a framed list stops following the window once it has text.** To have such a box follow
the window, give it another `align_self`.

A frame only compares its first text with its own bottom edge, and doesn't ask whether a view covers
a text that's above that edge. So if a frame squeezes its view, and has a footer or padding below
it, a label can still line up with text that's cut off. To prevent that, put the limit on the view
itself.

### What narrows a group
A preferred width doesn't narrow the groups inside a box. To hold a form to a width, give it a
`max`.

The maximum of a box that clips its width never narrows the groups inside it. But they count toward
its natural width, and a row, wrapping or not, needs the natural width of any child that has no
`shrink`. So if the clipping box **or any box around it** is such a child, the window or a maximum
further out can still narrow them. To have it overflow instead, give each of those a `shrink`, or
give it a preferred width. Members that are outside it can narrow their group in any case.

### Hiding in a form
When you hide a whole row of a form, the other labels keep their width **if their group isn't
narrowed before or after**. A field that starts right after its label then keeps its x, unless that
label moves too, as it may in a form that's centered. In other cases, fields can move sideways:
- Narrowing only counts the boxes that are shown, and their maximums. If a wide field had narrowed
  the labels, hiding its row lets them widen. If a row had made the dialog overflow, hiding it can
  narrow them.
- A box whose own flag is on adds nothing to the member around it, whether or not that's shown. So
  hiding a part of a member, such as an error line under a label, can narrow its whole group.

**A hidden member's new or changed content is asked for its widths** if its group has a member
that's shown, and a bad answer fails the layout. Without that question, an updated layout wouldn't
equal one from scratch.

### Time and memory
A first layout of 1,000 boxes takes about 0.4 ms, and one after a change about 0.1 ms, apart from
your own measuring. A layout always lists every box that's shown.
- `move` and `remove` take time for each of the box's siblings. Reordering 20,000 children takes
  0.5 s, and 200,000 take about a minute. To empty a very long list, remove its parent.
- Inside a box that's aligned by baseline, views that are nested and squeeze or stretch each other
  take time for the square of their depth, which is 1.5 ms for 100 levels and 4 s for 5,000. Frames
  that do so can take as long, if the text is in a view where it can move, or if they're too short
  for it without squeezing what's above it. Otherwise 200,000 nested frames take 0.3 s.
- Every `layout` or `widths` works out all the groups again. Each group takes time for its members
  and the boxes around them, and about 30 times that at worst if it narrows. A table of 10,000 rows
  in three groups lays out in about 0.1 s, also where they narrow.
- Very many groups are cheap in a shallow tree, where 30,000 take 0.1 s and 150,000 take 0.5 s. In a
  deep one they cost their number times the depth. With a group on every level, 1,000 levels take
  0.15 s and 10,000 take 15 s.
- Adding a member takes time for each box around it. Making a box a member, or moving it into one,
  also takes time for each box inside it.
- If a dialog shows a member and hides any box, each `layout` or `widths` looks through all its
  boxes for hidden members. With 100,000 hidden rows of a form, that takes about 60 ms.
- A layout reserves memory for hidden boxes too, which is 12 MB for 100,000 of them. A tree keeps
  the memory of the boxes that you remove, and uses it for later ones.

## What's proved and what's tested
A rule that's proved holds for every input, and one that's tested has held for those that were
tried. `stet prove --thorough` checks the proofs, and `stet test --thorough --scripts` runs the
tests. slow/readme.sh also runs this page's build commands, which can take a few minutes.

These are **proved** of every box in any layout that's returned, however deeply it's nested, and
whatever calls came before. `Tree.layout` claims them, and src/rules.stet spells them out. They take
two things as given, which are only tested: the natural size of a row or column, and which width a
group gets. A member counts as fixed at that width.
- The layout lists every box that's shown, in drawing order, and none that's hidden or inside a
  hidden one. The rules below count only the boxes that are listed. So a hidden box gets no room or
  gap, though a hidden member still counts toward its group's width.
- No box is below its minimum. That's the larger of the one that you set, and its padding plus
  (unless it clips) what its content or its children need.
- A box is only above its maximum if it's at its minimum, or is a member whose width is another
  member's minimum, even a hidden one's.
- The members of a group have exactly the same width.
- A box's children don't overlap, and are inside its padding apart from its overflow.
- Only a box that clips has overflow, and its contents reach exactly that far.
- If the root reaches past the window, that's reported to the pixel, and the root is at its minimum.
  With groups, it's checked on every call that this is the minimum width that the layout reports.
- If the boxes of a line can fill it, their lengths and the gaps add up to it exactly. One box that
  can grow without limit is enough for that. If they can't fill it, they've grown as far as they may.
- A wrapping row starts a new line just when the next box won't fit at its natural width.
- In a wrapping row that's a view, no child is below its natural height.
- Along its line, each box is less than a pixel from its exact share by weight. That there's always
  an exact sharing to compare it with is only tested.
- On each line of a row, the boxes that are aligned by baseline have their first texts level, apart
  from a view or a frame that counts as having no text. Each stays inside the row and clear of its
  other lines. NOTES.md says which text is a box's first.
- Each of those boxes keeps its natural height, except that a view whose text can't move may be
  shorter. The bottom edge of a view or a frame is never above the baseline that it's aligned by.
  That doesn't mean that the text can be seen: it may be in that box's bottom padding, or cut off by
  a view further in.

These are **proved** of edits and updates.
- An updated layout equals one from scratch. Two trees with the same boxes, ids and styles get the
  same layout if both calls succeed, whatever each has been through (proved.stet). Two things are up
  to you: call `content_changed` for each change, and otherwise have your callbacks always give the
  same answer to the same question.
- On the same terms, hiding a box and showing it again gives back the same layout, even with a
  layout in between.
- A tree remembers only measurements that you gave it, and `content_changed` drops all of those
  inside its box.
- No call, even a failed one, leaves the tree with a stale result of its own, or with a parent and a
  child that disagree about their link (src/sound.stet).
- A refused edit changes nothing. Apart from `move`, an edit is refused only for a box that's
  missing or can't be used that way, or a style that fails the check of its numbers.
- The root is never hidden or a member. Adding a member, or making a box one, is refused if there's
  a member around it or inside it, at any depth.

Sharing out a line's space is also proved to end. Nothing proves that the other loops end, or that a
call doesn't panic.

These are only **tested**, on random dialogs against a plain model, and by examples:
- The natural size of a row or column, a box's size across its line (such as that `stretch` fills
  it), where `justify` and the other alignments put a box, and how lines share a row's height.
- Which width a group gets: its full and least widths, that hidden members count toward them, how
  far it narrows and in what order. So is the minimum width of a dialog with groups, and that
  `widths` agrees with a layout of it.
- Apart from groups' widths, a layout is just what it would be with the hidden boxes removed.
- A view that's aligned by baseline loses just enough height to fit, and a view or a frame with no
  text goes to the start of its line.
- The only content measured is what's new, has changed or has another width, and nothing hidden is
  measured but the widths that a group needs. That's checked after random edits, mixed with refused
  ones, failed measurements and calls of `widths`. So is the equality with a fresh layout, with
  callbacks that keep a log and a tree that has other ids.
- An edit changes no other box, `move` refuses just what it should, and so no box is ever inside
  itself or cut off from the root.
- A style, a window or a measurement is refused just when one of its numbers is out of range, a
  layout is refused for nothing else, and each failure names the right problem.
- Calls from C, including trees that are 200,000 boxes wide or deep, the largest numbers, calls that
  stop inside `flex_TRY`, and the C code on this page.

Arithmetic overflow, indexes and lookups by id are **checked at run time**. So is the rule that no
member shows another inside it, whenever a box is measured.
