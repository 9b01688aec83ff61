// Lays out very large trees with the largest numbers allowed, and prints how long each takes.
#include <stdio.h>
#include <time.h>
#include "flex.h"
#include "testing.h"

enum { COUNT = 200000 };

// ---- What the tests share ----

// All of a dialog's content is the same text, which is `length` pixels long if it doesn't wrap.
typedef struct {
  int64_t length, line_height;
} Text;

static const Text word = {.length = 10, .line_height = 12};
static const Text sentence = {.length = 200, .line_height = 12};

typedef struct {
  flex_Tree tree;
  flex_BoxId root;
  Text text;
  // The latest layout, how many measurements it asked for, and how long it took.
  flex_Layout layout;
  long times_asked;
  double seconds;
} Dialog;

static Dialog *new_dialog(Text text) {
  Dialog *dialog = calloc(1, sizeof *dialog);
  EXPECT(dialog);
  flex_Tree_new(&dialog->tree);
  dialog->root = flex_Tree_root(&dialog->tree);
  dialog->text = text;
  return dialog;
}

static void drop_layout(Dialog *dialog) {
  if (dialog->layout.boxes.size > 0) flex_drop_Layout(&dialog->layout);
}

static void drop_dialog(Dialog *dialog) {
  drop_layout(dialog);
  flex_drop_Tree(&dialog->tree);
  free(dialog);
}

static flex_BoxId add_box(Dialog *dialog, flex_BoxId parent, flex_Style style) {
  return added(flex_Tree_add_box(&dialog->tree, &parent, &style));
}

static flex_BoxId add_text(Dialog *dialog, flex_BoxId parent, flex_Style style) {
  return added(flex_Tree_add_content(&dialog->tree, &parent, 0, &style));
}

static flex_Extent measure_widths(void *context, uint64_t widget) {
  (void)widget;
  Dialog *dialog = context;
  dialog->times_asked++;
  return (flex_Extent){.min = 10, .natural = dialog->text.length};
}

static flex_Height measure_height(void *context, uint64_t widget, int64_t width) {
  (void)widget;
  Dialog *dialog = context;
  dialog->times_asked++;
  Text text = dialog->text;
  int64_t lines = (text.length + width - 1) / width;
  return (flex_Height){.height = lines * text.line_height, .baseline = {true, text.line_height}};
}

static void timed_layout(Dialog *dialog, const char *name, int64_t width) {
  drop_layout(dialog);
  dialog->times_asked = 0;
  clock_t start = clock();
  flex_LayoutOrLayoutProblem result =
      flex_Tree_layout(&dialog->tree, (flex_IntOrNone){true, width}, (flex_IntOrNone){0},
                       measure_widths, dialog, measure_height, dialog);
  dialog->seconds = (double)(clock() - start) / CLOCKS_PER_SEC;
  EXPECT(result.kind == flex_LayoutOrLayoutProblem_ok);
  dialog->layout = result.ok;
  printf("%-22s %7zu boxes, %7ld measurements, %7.2f ms\n", name, result.ok.boxes.size,
         dialog->times_asked, 1000 * dialog->seconds);
}

// These return a box of the latest layout, counting from its first or back from its last.
static flex_Placed box_at(Dialog *dialog, size_t index) { return dialog->layout.boxes.data[index]; }
static flex_Placed from_end(Dialog *dialog, size_t index) {
  return box_at(dialog, dialog->layout.boxes.size - 1 - index);
}

// ---- Long and wide dialogs ----

// Each row has four texts, and wraps before the last.
static void wrapping_rows(int rows) {
  Dialog *dialog = new_dialog((Text){.length = 90, .line_height = 12});
  flex_Style wrapping = {.flow = flex_Flow_wrapping_row, .gap = 4, .align = flex_Align_baseline};
  flex_BoxId last = {0};
  for (int i = 0; i < rows; i++) {
    flex_BoxId row = add_box(dialog, dialog->root, wrapping);
    for (int k = 0; k < 4; k++) last = add_text(dialog, row, (flex_Style){.grow = k + 1});
  }

  timed_layout(dialog, "rows", 300);
  EXPECT(dialog->layout.min_height == 24 * rows && dialog->times_asked == 8 * rows);

  EXPECT(flex_Tree_content_changed(&dialog->tree, &last).kind == flex_NothingOrProblem_ok);
  timed_layout(dialog, "rows, after a change", 300);
  EXPECT(dialog->layout.min_height == 24 * rows && dialog->times_asked == 2);
  drop_dialog(dialog);
}

// One row is as wide as it can be. Another has to fill that width, and half its boxes freeze.
static void the_largest_numbers(void) {
  Dialog *dialog = new_dialog((Text){.length = flex_max_number, .line_height = flex_max_number});
  flex_BoxId wide = add_box(dialog, dialog->root, (flex_Style){.flow = flex_Flow_row, .gap = flex_max_number});
  flex_BoxId filled = add_box(dialog, dialog->root, (flex_Style){.flow = flex_Flow_row});
  for (int i = 0; i < COUNT; i++) {
    add_text(dialog, wide, (flex_Style){0});
    add_box(dialog, filled, (flex_Style){.grow = flex_max_number - i, .width.max = {i % 2, (int64_t)i * 10000}});
  }

  timed_layout(dialog, "largest numbers", flex_max_number);
  int64_t x = 0;
  for (int i = COUNT - 1; i >= 0; i--) {
    EXPECT(from_end(dialog, i).rect.x == x);
    x += from_end(dialog, i).rect.width;
  }

  EXPECT(x == (int64_t)flex_max_number * (2 * COUNT - 1) && x == dialog->layout.min_width);
  drop_dialog(dialog);
}

// A wrapping view has two tiles on each line. They're as tall as can be, and it has no height.
static void a_tall_gallery(void) {
  Dialog *dialog = new_dialog(word);
  flex_Style view = {.flow = flex_Flow_wrapping_row, .height = {.clips = true, .max = {true, 0}}};
  flex_BoxId gallery = add_box(dialog, dialog->root, view);
  flex_Style tile = {.width.preferred = {true, 50}, .height.preferred = {true, flex_max_number}};
  for (int i = 0; i < COUNT; i++) add_box(dialog, gallery, tile);

  timed_layout(dialog, "tall gallery", 100);
  EXPECT(box_at(dialog, 1).overflow.bottom == (int64_t)flex_max_number * (COUNT / 2));
  for (int i = 0; i < COUNT; i++) EXPECT(box_at(dialog, 2 + i).rect.height == flex_max_number);
  drop_dialog(dialog);
}

// ---- Deep nests beside a label ----

// Each level is a label beside the next level, and all are on one baseline.
static void nested_rows(void) {
  Dialog *dialog = new_dialog(word);
  flex_Style row = {.flow = flex_Flow_row, .align = flex_Align_baseline, .padding.top = 1};
  flex_BoxId outermost = add_box(dialog, dialog->root, row), parent = outermost;
  for (int i = 1; i < COUNT; i++) {
    flex_BoxId inner = add_box(dialog, parent, row);
    add_text(dialog, parent, (flex_Style){0});
    parent = inner;
  }
  add_text(dialog, parent, (flex_Style){0});

  timed_layout(dialog, "nested rows", 100);
  EXPECT(dialog->layout.overflow.right == 10 * COUNT - 100);
  for (size_t i = 0; i < dialog->layout.boxes.size; i++) {
    flex_Placed box = box_at(dialog, i);
    EXPECT(!box.widget.is_some || box.baseline.value == COUNT + 12);
  }

  EXPECT(flex_Tree_remove(&dialog->tree, &outermost).kind == flex_NothingOrProblem_ok);
  drop_dialog(dialog);
}

// Adds a row that starts with a label, and returns the row.
static flex_BoxId add_labeled_row(Dialog *dialog, flex_Align align) {
  flex_BoxId row = add_box(dialog, dialog->root, (flex_Style){.flow = flex_Flow_row, .align = align});
  add_text(dialog, row, (flex_Style){0});
  return row;
}

static int64_t label_baseline(Dialog *dialog) { return box_at(dialog, 2).baseline.value; }

// Each view is the only child of the one before, and the last holds a text.
static void views_by_baseline(void) {
  Dialog *dialog = new_dialog(word);
  flex_BoxId parent = add_labeled_row(dialog, flex_Align_baseline);
  flex_Style view = {.height.clips = true, .padding.top = 1, .shrink = 1};
  for (int i = 0; i < COUNT; i++) parent = add_box(dialog, parent, view);
  add_text(dialog, parent, (flex_Style){0});

  timed_layout(dialog, "views by baseline", 100);
  EXPECT(label_baseline(dialog) == COUNT + 12 && from_end(dialog, 0).baseline.value == COUNT + 12);
  drop_dialog(dialog);
}

// Each view is stretched past its natural height, and no row aligns them by baseline.
static void growing_views(void) {
  Dialog *dialog = new_dialog(word);
  flex_BoxId parent = add_labeled_row(dialog, flex_Align_start);
  for (int i = 0; i < COUNT; i++) {
    flex_Style view = {.height = {.clips = true, .min = COUNT + 12 - i}, .grow = 1, .justify = flex_Justify_end};
    parent = add_box(dialog, parent, view);
  }
  add_text(dialog, parent, (flex_Style){0});

  timed_layout(dialog, "growing views", 100);
  EXPECT(label_baseline(dialog) == 12 && from_end(dialog, 0).baseline.value == COUNT + 12);
  drop_dialog(dialog);
}

// Adds a view that holds a text and then a tall spacer, which makes frames of the boxes around it.
static void add_tall_view(Dialog *dialog, flex_BoxId parent, flex_Flow flow) {
  flex_Style style = {.height = {.clips = true, .max = {true, COUNT}}, .shrink = 1, .flow = flow};
  flex_BoxId view = add_box(dialog, parent, style);
  add_text(dialog, view, (flex_Style){0});
  add_box(dialog, view, (flex_Style){.height.min = 3 * COUNT});
}

static flex_Flow alternating_flow(int level) { return level % 2 ? flex_Flow_row : flex_Flow_column; }

// Each frame is the only child of the one before. The view is a row, so its text might move.
static void plain_frames(void) {
  Dialog *dialog = new_dialog(word);
  flex_BoxId parent = add_labeled_row(dialog, flex_Align_baseline);
  for (int i = 0; i < COUNT; i++) parent = add_box(dialog, parent, (flex_Style){.flow = alternating_flow(i)});
  add_tall_view(dialog, parent, flex_Flow_row);

  timed_layout(dialog, "plain frames", 100);
  EXPECT(dialog->seconds < 10);
  EXPECT(label_baseline(dialog) == 12 && from_end(dialog, 1).baseline.value == 12);
  drop_dialog(dialog);
}

// Each frame is a pixel too short for the next.
static void squeezing_frames(void) {
  Dialog *dialog = new_dialog(word);
  flex_BoxId parent = add_labeled_row(dialog, flex_Align_baseline);
  for (int i = 0; i < COUNT; i++) {
    flex_Style frame = {.height.max = {true, 12 + i}, .shrink = 1, .flow = alternating_flow(i)};
    parent = add_box(dialog, parent, frame);
  }
  add_tall_view(dialog, parent, flex_Flow_column);

  timed_layout(dialog, "squeezing frames", 100);
  EXPECT(dialog->seconds < 10);
  EXPECT(label_baseline(dialog) == 12 && from_end(dialog, 1).baseline.value == 12);
  drop_dialog(dialog);
}

// Each frame is a pixel taller than the next, which grows to fill it.
static void stretching_frames(void) {
  Dialog *dialog = new_dialog(word);
  flex_BoxId parent = add_labeled_row(dialog, flex_Align_baseline);
  for (int i = 0; i < COUNT; i++) {
    flex_Style frame = {.height.min = 2 * COUNT - i, .grow = 1, .justify = flex_Justify_end};
    parent = add_box(dialog, parent, frame);
  }
  add_tall_view(dialog, parent, flex_Flow_column);

  timed_layout(dialog, "stretching frames", 100);
  EXPECT(dialog->seconds < 10);
  EXPECT(label_baseline(dialog) == COUNT + 12 && from_end(dialog, 1).baseline.value == COUNT + 12);
  drop_dialog(dialog);
}

// ---- Groups ----

// Adds a row of three cells, which are in `first_group` and the two groups after it.
static void add_cells(Dialog *dialog, int first_group) {
  flex_BoxId row = add_box(dialog, dialog->root, (flex_Style){.flow = flex_Flow_row});
  for (int k = 0; k < 3; k++) add_text(dialog, row, (flex_Style){.shrink = 1, .width_group = first_group + k});
}

static void expect_columns(Dialog *dialog, int rows, int64_t first, int64_t others) {
  EXPECT(dialog->layout.min_width == 30);
  for (int i = 0; i < rows; i++) {
    EXPECT(box_at(dialog, 2 + 4 * i).rect.width == first);
    EXPECT(box_at(dialog, 3 + 4 * i).rect.width == others && box_at(dialog, 4 + 4 * i).rect.width == others);
  }
}

// Lays out rows of cells in a window that narrows them, and then in one that just fits them.
// Returns how many seconds the slower layout took.
static double narrow_and_widen(Dialog *dialog, const char *name, int rows) {
  int64_t length = dialog->text.length;
  timed_layout(dialog, name, length / 2 + 20);
  EXPECT(dialog->times_asked == 6 * rows);
  expect_columns(dialog, rows, length / 2, 10);
  double narrowing = dialog->seconds;

  timed_layout(dialog, "  at full width", 3 * length);
  EXPECT(dialog->times_asked == 3 * rows);
  expect_columns(dialog, rows, length, length);
  return narrowing > dialog->seconds ? narrowing : dialog->seconds;
}

// Each column is a group.
static void a_table(int64_t length) {
  Dialog *dialog = new_dialog((Text){.length = length, .line_height = 1});
  for (int i = 0; i < 10000; i++) add_cells(dialog, 1);
  EXPECT(narrow_and_widen(dialog, "table", 10000) < 1);
  drop_dialog(dialog);
}

// Each cell is a group by itself.
static void many_groups(int rows, double most_seconds) {
  Dialog *dialog = new_dialog((Text){.length = 200, .line_height = 1});
  for (int i = 0; i < rows; i++) add_cells(dialog, 3 * i + 1);
  EXPECT(narrow_and_widen(dialog, "many groups", rows) < most_seconds);
  drop_dialog(dialog);
}

// Each level is a column. Its text is in a group by itself, on every `step`th level.
static void deep_groups(int levels, int step) {
  Dialog *dialog = new_dialog(sentence);
  flex_BoxId parent = dialog->root;
  for (int i = 1; i <= levels; i++) {
    parent = add_box(dialog, parent, (flex_Style){0});
    if (i % step == 0) add_text(dialog, parent, (flex_Style){.shrink = 1, .width_group = i});
  }

  timed_layout(dialog, "deep groups", 100);
  EXPECT(dialog->layout.overflow.right == 0 && from_end(dialog, 0).rect.width == 100);
  drop_dialog(dialog);
}

// ---- Hiding ----

// Each row's text is a member of one group, and needs a pixel more than the one before. Only the
// first row is shown at the start and at the end.
static void hidden_rows(void) {
  enum { ROWS = COUNT / 2 };
  static flex_BoxId rows[ROWS];
  Dialog *dialog = new_dialog(word);
  for (int i = 0; i < ROWS; i++) {
    rows[i] = add_box(dialog, dialog->root, (flex_Style){.flow = flex_Flow_row, .hidden = i > 0});
    add_text(dialog, rows[i], (flex_Style){.width.min = i + 1, .width_group = 1});
  }

  timed_layout(dialog, "hidden rows", COUNT);
  EXPECT(dialog->layout.boxes.size == 3 && dialog->times_asked == ROWS + 1);
  EXPECT(box_at(dialog, 2).rect.width == ROWS);

  for (int i = 1; i < ROWS; i++) set_hidden(&dialog->tree, rows[i], false);
  timed_layout(dialog, "hidden rows, shown", COUNT);
  EXPECT(dialog->layout.boxes.size == 2 * ROWS + 1 && dialog->times_asked == ROWS - 1);
  EXPECT(box_at(dialog, 2).rect.width == ROWS);

  for (int i = 1; i < ROWS; i++) set_hidden(&dialog->tree, rows[i], true);
  timed_layout(dialog, "hidden rows, again", COUNT);
  EXPECT(dialog->layout.boxes.size == 3 && dialog->times_asked == 0);
  EXPECT(box_at(dialog, 2).rect.width == ROWS);
  drop_dialog(dialog);
}

// The outermost level is hidden, the middle one is a member, and the last holds that member's text.
static void a_deep_hidden_member(void) {
  Dialog *dialog = new_dialog(sentence);
  flex_BoxId parent = dialog->root;
  add_box(dialog, parent, (flex_Style){.width_group = 1});
  for (int i = 0; i < COUNT; i++) {
    parent = add_box(dialog, parent, (flex_Style){.hidden = i == 0, .width_group = i == COUNT / 2});
  }
  add_text(dialog, parent, (flex_Style){0});

  timed_layout(dialog, "deep hidden member", 300);
  EXPECT(dialog->layout.boxes.size == 2 && box_at(dialog, 1).rect.width == 200 && dialog->times_asked == 1);
  drop_dialog(dialog);
}

int main(void) {
  wrapping_rows(200);
  wrapping_rows(COUNT / 5);
  the_largest_numbers();
  a_tall_gallery();

  nested_rows();
  views_by_baseline();
  growing_views();
  plain_frames();
  squeezing_frames();
  stretching_frames();

  a_table(200);
  a_table(flex_max_number / 3);
  many_groups(10000, 1);
  many_groups(COUNT / 4, 10);
  deep_groups(COUNT, COUNT / 2);
  deep_groups(1000, 1);

  hidden_rows();
  a_deep_hidden_member();
}
