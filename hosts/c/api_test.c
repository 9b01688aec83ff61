// Calls the library as a C program does. The layout rules themselves are tested in Stet.
#include <stdio.h>
#include "flex.h"
#include "testing.h"

// Every widget is text whose words are 10 pixels square.
typedef struct {
  int64_t words[2];
  int times_asked[2];
} Widgets;

static flex_Extent measure_widths(void *context, uint64_t widget) {
  Widgets *widgets = context;
  widgets->times_asked[widget]++;
  return (flex_Extent){.min = 10, .natural = widgets->words[widget] * 10};
}

static flex_Height measure_height(void *context, uint64_t widget, int64_t width) {
  Widgets *widgets = context;
  widgets->times_asked[widget]++;
  int64_t per_line = width / 10;
  return (flex_Height){.height = (widgets->words[widget] + per_line - 1) / per_line * 10};
}

static flex_LayoutOrLayoutProblem try_layout(flex_Tree *tree, Widgets *widgets, int64_t width) {
  return flex_Tree_layout(tree, (flex_IntOrNone){true, width}, (flex_IntOrNone){0},
                          measure_widths, widgets, measure_height, widgets);
}

static flex_Layout lay_out(flex_Tree *tree, Widgets *widgets, int64_t width) {
  flex_LayoutOrLayoutProblem result = try_layout(tree, widgets, width);
  EXPECT(result.kind == flex_LayoutOrLayoutProblem_ok);
  return result.ok;
}

static bool is_at(flex_Placed box, int64_t x, int64_t y, int64_t width, int64_t height) {
  return box.rect.x == x && box.rect.y == y && box.rect.width == width && box.rect.height == height;
}

// Builds a row of widgets 0 and 1, and returns the box of widget 1.
static flex_BoxId build_row(flex_Tree *tree) {
  flex_Tree_new(tree);
  flex_BoxId root = flex_Tree_root(tree);
  flex_BoxId row = added(flex_Tree_add_box(tree, &root, &(flex_Style){.flow = flex_Flow_row, .gap = 5}));
  added(flex_Tree_add_content(tree, &row, 0, &(flex_Style){0}));
  return added(flex_Tree_add_content(tree, &row, 1, &(flex_Style){.grow = 1, .shrink = 1}));
}

static void a_row_is_filled_or_overflows(void) {
  flex_Tree tree;
  flex_BoxId second = build_row(&tree);
  Widgets widgets = {.words = {2, 9}};

  flex_Layout layout = lay_out(&tree, &widgets, 60);
  EXPECT(layout.boxes.size == 4 && layout.overflow.right == 0);
  EXPECT(!layout.boxes.data[1].widget.is_some);
  EXPECT(is_at(layout.boxes.data[2], 0, 0, 20, 30));
  EXPECT(is_at(layout.boxes.data[3], 25, 0, 35, 30));
  EXPECT(layout.boxes.data[3].widget.value == 1 && layout.boxes.data[3].box.number == second.number);
  flex_drop_Layout(&layout);

  layout = lay_out(&tree, &widgets, 30);
  EXPECT(layout.overflow.right == 5 && layout.min_width == 35 && layout.min_height == 90);
  flex_drop_Layout(&layout);
  flex_drop_Tree(&tree);
}

static void only_changed_content_is_measured_again(void) {
  flex_Tree tree;
  flex_BoxId second = build_row(&tree);
  Widgets widgets = {.words = {2, 9}};
  flex_Layout layout = lay_out(&tree, &widgets, 60);
  flex_drop_Layout(&layout);

  widgets = (Widgets){.words = {2, 12}};
  EXPECT(flex_Tree_content_changed(&tree, &second).kind == flex_NothingOrProblem_ok);
  layout = lay_out(&tree, &widgets, 60);
  EXPECT(is_at(layout.boxes.data[2], 0, 0, 20, 40) && is_at(layout.boxes.data[3], 25, 0, 35, 40));
  EXPECT(widgets.times_asked[0] == 0 && widgets.times_asked[1] == 2);
  flex_drop_Layout(&layout);
  flex_drop_Tree(&tree);
}

static void mistakes_are_refused_and_the_tree_survives(void) {
  flex_Tree tree;
  build_row(&tree);
  flex_BoxId root = flex_Tree_root(&tree);
  Widgets widgets = {.words = {2, -1}};

  flex_BoxIdOrProblem box = flex_Tree_add_box(&tree, &root, &(flex_Style){.gap = -1});
  EXPECT(box.kind == flex_BoxIdOrProblem_failed && box.failed == flex_Problem_bad_style);
  flex_NothingOrProblem removal = flex_Tree_remove(&tree, &(flex_BoxId){0});
  EXPECT(removal.kind == flex_NothingOrProblem_failed && removal.failed == flex_Problem_no_such_box);

  flex_LayoutOrLayoutProblem result = try_layout(&tree, &widgets, 60);
  EXPECT(result.kind == flex_LayoutOrLayoutProblem_failed);
  EXPECT(result.failed.kind == flex_LayoutProblem_bad_measurement && result.failed.bad_measurement == 1);

  widgets.words[1] = 9;
  flex_Layout layout = lay_out(&tree, &widgets, 60);
  EXPECT(layout.boxes.size == 4 && is_at(layout.boxes.data[3], 25, 0, 35, 30));
  flex_drop_Layout(&layout);
  flex_drop_Tree(&tree);
}

static void members_share_a_width(void) {
  flex_Tree tree;
  flex_Tree_new(&tree);
  flex_BoxId root = flex_Tree_root(&tree);
  flex_Style member = {.width_group = 1, .shrink = 1};
  added(flex_Tree_add_content(&tree, &root, 0, &member));
  added(flex_Tree_add_content(&tree, &root, 1, &member));

  flex_NothingOrProblem refusal = flex_Tree_set_style(&tree, &root, &member);
  EXPECT(refusal.kind == flex_NothingOrProblem_failed && refusal.failed == flex_Problem_misplaced_member);
  EXPECT(flex_Problem_no_such_box == 0 && flex_Problem_bad_position == 5 && flex_Problem_misplaced_member == 6);

  Widgets widgets = {.words = {2, 9}};
  flex_Layout layout = lay_out(&tree, &widgets, 200);
  EXPECT(is_at(layout.boxes.data[1], 0, 0, 90, 10) && is_at(layout.boxes.data[2], 0, 10, 90, 10));
  EXPECT(layout.min_width == 10);
  flex_drop_Layout(&layout);
  flex_drop_Tree(&tree);
}

static void a_box_is_hidden_and_shown_again(void) {
  flex_Tree tree;
  flex_BoxId second = build_row(&tree), root = flex_Tree_root(&tree);
  flex_NothingOrProblem refusal = flex_Tree_set_style(&tree, &root, &(flex_Style){.hidden = true});
  EXPECT(refusal.kind == flex_NothingOrProblem_failed && refusal.failed == flex_Problem_is_root);

  Widgets widgets = {.words = {2, 9}};
  set_hidden(&tree, second, true);
  flex_Layout layout = lay_out(&tree, &widgets, 60);
  EXPECT(layout.boxes.size == 3 && layout.min_width == 20 && widgets.times_asked[1] == 0);
  flex_drop_Layout(&layout);

  set_hidden(&tree, second, false);
  layout = lay_out(&tree, &widgets, 60);
  EXPECT(layout.boxes.size == 4 && is_at(layout.boxes.data[3], 25, 0, 35, 30));
  flex_drop_Layout(&layout);
  flex_drop_Tree(&tree);
}

// The same words, on lines that are 16 tall.
static flex_Height measure_tall_lines(void *context, uint64_t widget, int64_t width) {
  int64_t lines = measure_height(context, widget, width).height / 10;
  return (flex_Height){.height = 16 * lines, .baseline = {true, 12}};
}

static void a_layout_outlives_its_tree(void) {
  flex_Tree tree;
  flex_Tree_new(&tree);
  flex_BoxId root = flex_Tree_root(&tree);
  added(flex_Tree_add_content(&tree, &root, 0, &(flex_Style){0}));

  Widgets widgets = {.words = {4}};
  flex_IntOrNone no_window = {0};
  flex_LayoutOrLayoutProblem result =
      flex_Tree_layout(&tree, no_window, no_window, measure_widths, &widgets, measure_tall_lines, &widgets);
  flex_drop_Tree(&tree);
  EXPECT(result.kind == flex_LayoutOrLayoutProblem_ok);
  EXPECT(result.ok.boxes.size == 2 && is_at(result.ok.boxes.data[1], 0, 0, 40, 16));
  flex_drop_Layout(&result.ok);
}

// A call that stops frees everything on its heap, so these two tests don't drop their trees.
static void null_callbacks_stop_only_the_call(void) {
  flex_Heap heap = {0};
  flex_Tree tree;
  flex_IntOrNone no_window = {0};
  EXPECT(flex_TRY(&heap, flex_Tree_new(&tree)) == flex_RETURNED);
  EXPECT(flex_TRY(&heap, flex_Tree_layout(&tree, no_window, no_window, NULL, NULL, NULL, NULL)) == flex_PANICKED);
  a_layout_outlives_its_tree();
}

static void a_bad_enum_stops_only_the_call(void) {
  flex_Heap heap = {0};
  flex_Tree tree;
  EXPECT(flex_TRY(&heap, flex_Tree_new(&tree)) == flex_RETURNED);
  flex_BoxId root = flex_Tree_root(&tree);
  flex_Style style = {.flow = 7};
  EXPECT(flex_TRY(&heap, flex_Tree_set_style(&tree, &root, &style)) == flex_PANICKED);
  a_layout_outlives_its_tree();
}

int main(void) {
  a_row_is_filled_or_overflows();
  only_changed_content_is_measured_again();
  mistakes_are_refused_and_the_tree_survives();
  members_share_a_width();
  a_box_is_hidden_and_shown_again();
  null_callbacks_stop_only_the_call();
  a_bad_enum_stops_only_the_call();
  puts("api_test passed");
}
