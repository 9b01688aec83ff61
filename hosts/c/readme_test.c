// Runs README.md's snippets, which test/readme.sh copies into the two .inc files, and checks what
// README.md says of them.
#include "flex.h"
#include "testing.h"

// The snippets use these two, and return 1 if a call is refused.
static flex_Tree tree;
static flex_BoxId root;

static int add_form(void) {
#include "form.inc"
  return 0;
}

static int hide(flex_BoxId box) {
#include "hiding.inc"
  return 0;
}

// The widgets are a label and then a field for each row. Words are 10 wide, and lines are 16 tall.
static int64_t words[] = {4, 6, 9, 6, 6, 6};

static flex_Extent measure_widths(void *context, uint64_t widget) {
  (void)context;
  return (flex_Extent){.min = 10, .natural = 10 * words[widget]};
}

static flex_Height measure_height(void *context, uint64_t widget, int64_t width) {
  (void)context;
  int64_t per_line = width / 10;
  return (flex_Height){.height = (words[widget] + per_line - 1) / per_line * 16, .baseline = {true, 12}};
}

static flex_Layout lay_out(int64_t width) {
  flex_LayoutOrLayoutProblem result = flex_Tree_layout(
      &tree, (flex_IntOrNone){true, width}, (flex_IntOrNone){0}, measure_widths, NULL, measure_height, NULL);
  EXPECT(result.kind == flex_LayoutOrLayoutProblem_ok);
  return result.ok;
}

// After the root, a layout lists each row, its label and its field.
static void expect_lined_up(flex_Layout layout, size_t rows, int64_t label_width, int64_t field_x) {
  EXPECT(layout.boxes.size == 1 + 3 * rows);
  for (size_t i = 0; i < rows; i++) {
    EXPECT(layout.boxes.data[2 + 3 * i].rect.width == label_width);
    EXPECT(layout.boxes.data[3 + 3 * i].rect.x == field_x);
  }
}

int main(void) {
  flex_Tree_new(&tree);
  root = flex_Tree_root(&tree);
  EXPECT(add_form() == 0);

  flex_Layout wide = lay_out(300), narrow = lay_out(120);
  expect_lined_up(wide, 3, 90, 98);
  expect_lined_up(narrow, 3, 52, 60);
  EXPECT(narrow.boxes.data[5].rect.height == 32);

  // The second row has the widest label, which still counts once it's hidden.
  EXPECT(hide(wide.boxes.data[4].box) == 0);
  flex_Layout shorter = lay_out(300);
  expect_lined_up(shorter, 2, 90, 98);
  EXPECT(shorter.boxes.data[5].widget.value == 4 && shorter.boxes.data[5].rect.y == 16);
  EXPECT(hide(root) == 1);

  flex_drop_Layout(&wide);
  flex_drop_Layout(&narrow);
  flex_drop_Layout(&shorter);
  flex_drop_Tree(&tree);
  puts("readme_test passed");
}
