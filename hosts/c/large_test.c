// Lays out very large trees with the largest numbers allowed, and prints how long each takes.
#include <stdio.h>
#include <time.h>
#include "flex.h"
#include "testing.h"

enum { COUNT = 200000 };

// All the content is text of this many pixels in one line, with lines of `line_height`.
typedef struct {
  int64_t length, line_height;
  long times_asked;
} Text;

static flex_Extent measure_widths(void *context, uint64_t widget) {
  (void)widget;
  Text *text = context;
  text->times_asked++;
  return (flex_Extent){.min = 10, .natural = text->length};
}

static flex_Height measure_height(void *context, uint64_t widget, int64_t width) {
  (void)widget;
  Text *text = context;
  text->times_asked++;
  int64_t lines = (text->length + width - 1) / width;
  return (flex_Height){.height = lines * text->line_height, .baseline = {true, text->line_height}};
}

static flex_Layout timed_layout(const char *name, flex_Tree *tree, Text *text, int64_t width) {
  text->times_asked = 0;
  clock_t start = clock();
  flex_LayoutOrLayoutProblem result = flex_Tree_layout(
      tree, (flex_IntOrNone){true, width}, (flex_IntOrNone){0}, measure_widths, text, measure_height, text);
  EXPECT(result.kind == flex_LayoutOrLayoutProblem_ok);
  printf("%-22s %7zu boxes, %7ld measurements, %7.2f ms\n", name, result.ok.boxes.size, text->times_asked,
         1000.0 * (double)(clock() - start) / CLOCKS_PER_SEC);
  return result.ok;
}

static void a_long_form(int rows) {
  flex_Tree tree;
  flex_Tree_new(&tree);
  flex_BoxId root = flex_Tree_root(&tree), last = {0};
  for (int i = 0; i < rows; i++) {
    flex_Style style = {.flow = flex_Flow_wrapping_row, .gap = 4, .align = flex_Align_baseline};
    flex_BoxId row = added(flex_Tree_add_box(&tree, &root, &style));
    for (int k = 0; k < 4; k++) last = added(flex_Tree_add_content(&tree, &row, 0, &(flex_Style){.grow = k + 1}));
  }

  Text text = {.length = 90, .line_height = 12};
  flex_Layout layout = timed_layout("form", &tree, &text, 300);
  EXPECT(layout.min_height == 24 * rows && text.times_asked == 8 * rows);
  flex_drop_Layout(&layout);

  EXPECT(flex_Tree_content_changed(&tree, &last).kind == flex_NothingOrProblem_ok);
  layout = timed_layout("form, after a change", &tree, &text, 300);
  EXPECT(layout.min_height == 24 * rows && text.times_asked == 2);
  flex_drop_Layout(&layout);
  flex_drop_Tree(&tree);
}

// Each level is a label beside the next level, and all are on one baseline.
static void a_deep_nest(void) {
  flex_Tree tree;
  flex_Tree_new(&tree);
  flex_BoxId parent = flex_Tree_root(&tree), outermost = {0};
  flex_Style row = {.flow = flex_Flow_row, .align = flex_Align_baseline, .padding = {.top = 1}};
  for (int i = 0; i < COUNT; i++) {
    flex_BoxId inner = added(flex_Tree_add_box(&tree, &parent, &row));
    if (i == 0) outermost = inner;
    else added(flex_Tree_add_content(&tree, &parent, 0, &(flex_Style){0}));
    parent = inner;
  }
  added(flex_Tree_add_content(&tree, &parent, 0, &(flex_Style){0}));

  Text text = {.length = 10, .line_height = 12};
  flex_Layout layout = timed_layout("deep nest", &tree, &text, 100);
  EXPECT(layout.overflow.right == 10 * COUNT - 100);
  for (size_t i = 0; i < layout.boxes.size; i++) {
    flex_Placed box = layout.boxes.data[i];
    EXPECT(!box.widget.is_some || box.baseline.value == COUNT + 12);
  }

  flex_drop_Layout(&layout);
  EXPECT(flex_Tree_remove(&tree, &outermost).kind == flex_NothingOrProblem_ok);
  flex_drop_Tree(&tree);
}

// Each view is the only child of the one before, and the last holds a text. If a row doesn't align
// them by baseline, each is also stretched past its natural height.
static void nested_views(bool is_by_baseline) {
  flex_Tree tree;
  flex_Tree_new(&tree);
  flex_BoxId root = flex_Tree_root(&tree);
  flex_Style row = {.flow = flex_Flow_row, .align = is_by_baseline ? flex_Align_baseline : flex_Align_start};
  flex_BoxId parent = added(flex_Tree_add_box(&tree, &root, &row));
  added(flex_Tree_add_content(&tree, &parent, 0, &(flex_Style){0}));
  for (int i = 0; i < COUNT; i++) {
    flex_Style padded = {.height = {.clips = true}, .padding = {.top = 1}, .shrink = 1};
    flex_Style growing = {.height = {.clips = true, .min = COUNT + 12 - i}, .grow = 1, .justify = flex_Justify_end};
    parent = added(flex_Tree_add_box(&tree, &parent, is_by_baseline ? &padded : &growing));
  }
  added(flex_Tree_add_content(&tree, &parent, 0, &(flex_Style){0}));

  Text text = {.length = 10, .line_height = 12};
  flex_Layout layout = timed_layout(is_by_baseline ? "views by baseline" : "growing views", &tree, &text, 100);
  EXPECT(layout.boxes.data[2].baseline.value == (is_by_baseline ? COUNT + 12 : 12));
  EXPECT(layout.boxes.data[layout.boxes.size - 1].baseline.value == COUNT + 12);
  flex_drop_Layout(&layout);
  flex_drop_Tree(&tree);
}

typedef enum { PLAIN, SQUEEZING, STRETCHING } Nesting;

// A label is beside frames that are each the only child of the one before. The last holds a view,
// which has a text and then a tall spacer. Among plain frames it's a row, so its text might move.
static void nested_frames(Nesting nesting) {
  flex_Tree tree;
  flex_Tree_new(&tree);
  flex_BoxId root = flex_Tree_root(&tree);
  flex_Style row = {.flow = flex_Flow_row, .align = flex_Align_baseline};
  flex_BoxId parent = added(flex_Tree_add_box(&tree, &root, &row));
  added(flex_Tree_add_content(&tree, &parent, 0, &(flex_Style){0}));
  for (int i = 0; i < COUNT; i++) {
    const flex_Style frames[] = {
        [PLAIN] = {.flow = i % 2 ? flex_Flow_row : flex_Flow_column},
        [SQUEEZING] = {.height.max = {true, 12 + i}, .shrink = 1, .flow = i % 2 ? flex_Flow_row : flex_Flow_column},
        [STRETCHING] = {.height.min = 2 * COUNT - i, .grow = 1, .justify = flex_Justify_end},
    };
    parent = added(flex_Tree_add_box(&tree, &parent, &frames[nesting]));
  }

  flex_Style view = {.height = {.clips = true, .max = {true, COUNT}}, .shrink = 1};
  if (nesting == PLAIN) view.flow = flex_Flow_row;
  parent = added(flex_Tree_add_box(&tree, &parent, &view));
  added(flex_Tree_add_content(&tree, &parent, 0, &(flex_Style){0}));
  added(flex_Tree_add_box(&tree, &parent, &(flex_Style){.height.min = 3 * COUNT}));

  Text text = {.length = 10, .line_height = 12};
  const char *names[] = {"plain frames", "squeezing frames", "stretching frames"};
  clock_t start = clock();
  flex_Layout layout = timed_layout(names[nesting], &tree, &text, 100);
  EXPECT(clock() - start < 10 * CLOCKS_PER_SEC);
  int64_t baseline = nesting == STRETCHING ? COUNT + 12 : 12;
  EXPECT(layout.boxes.data[2].baseline.value == baseline);
  EXPECT(layout.boxes.data[layout.boxes.size - 2].baseline.value == baseline);
  flex_drop_Layout(&layout);
  flex_drop_Tree(&tree);
}

// One row is as wide as it can be. Another has to fill that width, and half its boxes freeze.
static void the_largest_numbers(void) {
  flex_Tree tree;
  flex_Tree_new(&tree);
  flex_BoxId root = flex_Tree_root(&tree);
  flex_Style row = {.flow = flex_Flow_row, .gap = flex_max_number};
  flex_BoxId wide = added(flex_Tree_add_box(&tree, &root, &row));
  flex_BoxId filled = added(flex_Tree_add_box(&tree, &root, &(flex_Style){.flow = flex_Flow_row}));
  for (int i = 0; i < COUNT; i++) {
    added(flex_Tree_add_content(&tree, &wide, 0, &(flex_Style){0}));
    flex_Style style = {.grow = flex_max_number - i, .width = {.max = {i % 2, (int64_t)i * 10000}}};
    added(flex_Tree_add_box(&tree, &filled, &style));
  }

  Text text = {.length = flex_max_number, .line_height = flex_max_number};
  flex_Layout layout = timed_layout("largest numbers", &tree, &text, flex_max_number);
  int64_t x = 0;
  for (size_t i = layout.boxes.size - COUNT; i < layout.boxes.size; i++) {
    EXPECT(layout.boxes.data[i].rect.x == x);
    x += layout.boxes.data[i].rect.width;
  }

  EXPECT(x == (int64_t)flex_max_number * (2 * COUNT - 1) && x == layout.min_width);
  flex_drop_Layout(&layout);
  flex_drop_Tree(&tree);
}

// A wrapping view has two tiles on each line. They're as tall as can be, and it has no height.
static void a_tall_gallery(void) {
  flex_Tree tree;
  flex_Tree_new(&tree);
  flex_BoxId root = flex_Tree_root(&tree);
  flex_Style view = {.flow = flex_Flow_wrapping_row, .height = {.clips = true, .max = {true, 0}}};
  flex_BoxId gallery = added(flex_Tree_add_box(&tree, &root, &view));
  flex_Style tile = {.width.preferred = {true, 50}, .height.preferred = {true, flex_max_number}};
  for (int i = 0; i < COUNT; i++) added(flex_Tree_add_box(&tree, &gallery, &tile));

  flex_Layout layout = timed_layout("tall gallery", &tree, &(Text){0}, 100);
  EXPECT(layout.boxes.data[1].overflow.bottom == (int64_t)flex_max_number * (COUNT / 2));
  for (int i = 0; i < COUNT; i++) EXPECT(layout.boxes.data[2 + i].rect.height == flex_max_number);
  flex_drop_Layout(&layout);
  flex_drop_Tree(&tree);
}

// Each row has three cells. The columns are three groups, or else each cell is a group by itself.
static void a_table(int rows, bool shares_columns, int64_t length) {
  flex_Tree tree;
  flex_Tree_new(&tree);
  flex_BoxId root = flex_Tree_root(&tree);
  for (int i = 0; i < rows; i++) {
    flex_BoxId row = added(flex_Tree_add_box(&tree, &root, &(flex_Style){.flow = flex_Flow_row}));
    for (int k = 1; k <= 3; k++) {
      flex_Style cell = {.shrink = 1, .width_group = shares_columns ? k : 3 * i + k};
      added(flex_Tree_add_content(&tree, &row, 0, &cell));
    }
  }

  Text text = {.length = length, .line_height = 1};
  const int64_t columns[][3] = {{length / 2, 10, 10}, {length, length, length}};
  for (int pass = 0; pass < 2; pass++) {
    const int64_t *widths = columns[pass];
    const char *names[][2] = {{"many groups, narrowed", "many groups"}, {"table, narrowed", "table"}};
    clock_t start = clock();
    flex_Layout layout = timed_layout(names[shares_columns][pass], &tree, &text, widths[0] + widths[1] + widths[2]);
    EXPECT(rows > 10000 || clock() - start < CLOCKS_PER_SEC);
    EXPECT(text.times_asked == (pass == 0 ? 6 : 3) * rows && layout.min_width == 30);
    for (int i = 0; i < rows; i++) {
      for (int k = 0; k < 3; k++) EXPECT(layout.boxes.data[2 + 4 * i + k].rect.width == widths[k]);
    }
    flex_drop_Layout(&layout);
  }
  flex_drop_Tree(&tree);
}

// Each level is a column. Its text is in a group by itself, on every `step`th level.
static void deep_groups(int levels, int step) {
  flex_Tree tree;
  flex_Tree_new(&tree);
  flex_BoxId parent = flex_Tree_root(&tree);
  for (int i = 1; i <= levels; i++) {
    parent = added(flex_Tree_add_box(&tree, &parent, &(flex_Style){0}));
    if (i % step == 0) added(flex_Tree_add_content(&tree, &parent, 0, &(flex_Style){.shrink = 1, .width_group = i}));
  }

  Text text = {.length = 200, .line_height = 12};
  flex_Layout layout = timed_layout("deep groups", &tree, &text, 100);
  EXPECT(layout.overflow.right == 0 && layout.boxes.data[layout.boxes.size - 1].rect.width == 100);
  flex_drop_Layout(&layout);
  flex_drop_Tree(&tree);
}

// Each row's text is a member of one group, and needs a pixel more than the one before.
static void hidden_rows(void) {
  static flex_BoxId rows[COUNT / 2];
  flex_Tree tree;
  flex_Tree_new(&tree);
  flex_BoxId root = flex_Tree_root(&tree);
  for (int i = 0; i < COUNT / 2; i++) {
    rows[i] = added(flex_Tree_add_box(&tree, &root, &(flex_Style){.flow = flex_Flow_row, .hidden = i > 0}));
    added(flex_Tree_add_content(&tree, &rows[i], 0, &(flex_Style){.width.min = i + 1, .width_group = 1}));
  }

  Text text = {.length = 10, .line_height = 12};
  const char *names[] = {"hidden rows", "hidden rows, shown", "hidden rows, again"};
  const long asked[] = {COUNT / 2 + 1, COUNT / 2 - 1, 0};
  for (int pass = 0; pass < 3; pass++) {
    flex_Layout layout = timed_layout(names[pass], &tree, &text, COUNT);
    EXPECT(layout.boxes.size == (pass == 1 ? COUNT + 1 : 3) && text.times_asked == asked[pass]);
    EXPECT(layout.boxes.data[2].rect.width == COUNT / 2);
    flex_drop_Layout(&layout);
    for (int i = 1; i < COUNT / 2; i++) set_hidden(&tree, rows[i], pass == 1);
  }
  flex_drop_Tree(&tree);
}

// The outermost level is hidden, the middle one is a member, and the last holds that member's text.
static void a_deep_hidden_member(void) {
  flex_Tree tree;
  flex_Tree_new(&tree);
  flex_BoxId parent = flex_Tree_root(&tree);
  added(flex_Tree_add_box(&tree, &parent, &(flex_Style){.width_group = 1}));
  for (int i = 0; i < COUNT; i++) {
    parent = added(flex_Tree_add_box(&tree, &parent, &(flex_Style){.hidden = i == 0, .width_group = i == COUNT / 2}));
  }
  added(flex_Tree_add_content(&tree, &parent, 0, &(flex_Style){0}));

  Text text = {.length = 200, .line_height = 12};
  flex_Layout layout = timed_layout("deep hidden member", &tree, &text, 300);
  EXPECT(layout.boxes.size == 2 && layout.boxes.data[1].rect.width == 200 && text.times_asked == 1);
  flex_drop_Layout(&layout);
  flex_drop_Tree(&tree);
}

int main(void) {
  a_long_form(200);
  a_long_form(COUNT / 5);
  a_deep_nest();
  nested_views(true);
  nested_views(false);
  nested_frames(PLAIN);
  nested_frames(SQUEEZING);
  nested_frames(STRETCHING);
  the_largest_numbers();
  a_tall_gallery();
  a_table(10000, true, 200);
  a_table(10000, true, flex_max_number / 3);
  a_table(10000, false, 200);
  a_table(COUNT / 4, false, 200);
  deep_groups(COUNT, COUNT / 2);
  deep_groups(1000, 1);
  hidden_rows();
  a_deep_hidden_member();
}
