// Draws a dialog in the terminal, with a character for each pixel. It lays the dialog out at each
// width that's given as an argument, and then again after one label has changed.
#include <stdio.h>
#include <stdlib.h>
#include <string.h>
#include "flex.h"

enum { MAX_WIDGETS = 16, MAX_WIDTH = 500 };

typedef struct {
  const char *text;
  bool has_border;
  flex_BoxId box;
} Widget;

// The application keeps the widgets. The library knows each only by its index.
typedef struct {
  flex_Tree tree;
  Widget widgets[MAX_WIDGETS];
  int widget_count, measurements;
} Dialog;

typedef struct {
  char *cells;
  int64_t width;
} Canvas;

static _Noreturn void give_up(const char *why) {
  fprintf(stderr, "demo: %s\n", why);
  exit(1);
}

// ---- Text ----

// Wraps text at a width and returns how many lines it takes. If there's a canvas, it's drawn there.
static int64_t wrap_text(const char *text, flex_Rect area, Canvas *canvas) {
  int64_t column = 0, line = 0;
  while (*text) {
    int64_t length = (int64_t)strcspn(text, " ");
    if (column > 0 && column + length > area.width) {
      column = 0;
      line++;
    }
    if (canvas) memcpy(&canvas->cells[(area.y + line) * canvas->width + area.x + column], text, (size_t)length);
    column += length + 1;
    text += length;
    text += strspn(text, " ");
  }
  return line + 1;
}

static flex_Extent measure_widths(void *context, uint64_t widget) {
  Dialog *dialog = context;
  dialog->measurements++;
  const char *text = dialog->widgets[widget].text;
  flex_Extent widths = {.natural = (int64_t)strlen(text)};
  for (const char *rest = text; *rest; rest++) {
    int64_t word = (int64_t)strcspn(rest, " ");
    if (word > widths.min) widths.min = word;
  }
  return widths;
}

static flex_Height measure_height(void *context, uint64_t widget, int64_t width) {
  Dialog *dialog = context;
  dialog->measurements++;
  int64_t lines = wrap_text(dialog->widgets[widget].text, (flex_Rect){.width = width}, NULL);
  return (flex_Height){.height = lines, .baseline = {true, 1}};
}

// ---- Building ----

static flex_BoxId added(flex_BoxIdOrProblem result) {
  if (result.kind != flex_BoxIdOrProblem_ok) give_up("a box was refused");
  return result.ok;
}

static flex_BoxId add_box(Dialog *dialog, flex_BoxId parent, flex_Style style) {
  return added(flex_Tree_add_box(&dialog->tree, &parent, &style));
}

static Widget *add_label(Dialog *dialog, flex_BoxId parent, const char *text, flex_Style style) {
  if (dialog->widget_count == MAX_WIDGETS) give_up("too many widgets");
  int index = dialog->widget_count++;
  flex_BoxId box = added(flex_Tree_add_content(&dialog->tree, &parent, (uint64_t)index, &style));
  dialog->widgets[index] = (Widget){.text = text, .box = box};
  return &dialog->widgets[index];
}

static void add_bordered(Dialog *dialog, flex_BoxId parent, const char *text, flex_Style style) {
  style.padding = (flex_Edges){.left = 2, .top = 1, .right = 2, .bottom = 1};
  add_label(dialog, parent, text, style)->has_border = true;
}

// Returns the label that shows the status.
static Widget *build(Dialog *dialog) {
  flex_Tree_new(&dialog->tree);
  flex_BoxId page = add_box(dialog, flex_Tree_root(&dialog->tree),
                            (flex_Style){.padding = {.left = 2, .top = 1, .right = 2, .bottom = 1}});
  add_label(dialog, page, "Choose a name and a format for the exported drawing.", (flex_Style){0});

  flex_Style line = {.flow = flex_Flow_row, .gap = 1, .align = flex_Align_baseline};

  // The labels share one width, so the fields after them line up.
  flex_Style label = {.width_group = 1}, field = {.grow = 1, .shrink = 1};
  flex_BoxId name = add_box(dialog, page, line);
  add_label(dialog, name, "Name:", label);
  add_bordered(dialog, name, "harbor at dusk", field);
  flex_BoxId folder = add_box(dialog, page, line);
  add_label(dialog, folder, "Folder:", label);
  add_bordered(dialog, folder, "sketches", field);

  flex_BoxId formats = add_box(dialog, page, (flex_Style){.flow = flex_Flow_wrapping_row, .gap = 1});
  const char *choices[] = {"PNG", "JPEG", "SVG", "PDF"};
  for (int i = 0; i < 4; i++) add_bordered(dialog, formats, choices[i], (flex_Style){.grow = 1});

  flex_BoxId footer = add_box(dialog, page, line);
  Widget *status = add_label(dialog, footer, "Ready.", (flex_Style){.grow = 1, .shrink = 1});
  add_bordered(dialog, footer, "Cancel", (flex_Style){0});
  add_bordered(dialog, footer, "Save", (flex_Style){0});
  return status;
}

// ---- Drawing ----

static void draw_border(Canvas *canvas, flex_Rect rect) {
  for (int64_t y = 0; y < rect.height; y++) {
    for (int64_t x = 0; x < rect.width; x++) {
      bool is_side = x == 0 || x == rect.width - 1, is_end = y == 0 || y == rect.height - 1;
      canvas->cells[(rect.y + y) * canvas->width + rect.x + x] = " |-+"[is_side + 2 * is_end];
    }
  }
}

static void show(Dialog *dialog, int64_t width) {
  dialog->measurements = 0;
  flex_LayoutOrLayoutProblem result =
      flex_Tree_layout(&dialog->tree, (flex_IntOrNone){true, width}, (flex_IntOrNone){0},
                       measure_widths, dialog, measure_height, dialog);
  if (result.kind != flex_LayoutOrLayoutProblem_ok) give_up("the layout failed");

  flex_Layout layout = result.ok;
  flex_Rect root = layout.boxes.data[0].rect;
  Canvas canvas = {malloc((size_t)(root.width * root.height)), root.width};
  if (!canvas.cells) give_up("out of memory");

  draw_border(&canvas, root);
  for (size_t i = 0; i < layout.boxes.size; i++) {
    flex_Placed placed = layout.boxes.data[i];
    if (!placed.widget.is_some) continue;
    Widget *widget = &dialog->widgets[placed.widget.value];
    if (widget->has_border) draw_border(&canvas, placed.rect);
    wrap_text(widget->text, placed.inner, &canvas);
  }

  printf("Width %d took %d measurements", (int)width, dialog->measurements);
  if (layout.overflow.right > 0) printf(", and overflows by %d", (int)layout.overflow.right);
  puts(".");
  for (int64_t y = 0; y < root.height; y++) printf("%.*s\n", (int)root.width, &canvas.cells[y * root.width]);

  free(canvas.cells);
  flex_drop_Layout(&layout);
}

int main(int argc, char **argv) {
  if (argc < 2) give_up("give one or more widths, as in: demo 60 32");

  Dialog dialog = {0};
  Widget *status = build(&dialog);
  long width = 0;
  for (int i = 1; i < argc; i++) {
    char *end;
    width = strtol(argv[i], &end, 10);
    if (end == argv[i] || *end || width < 0 || width > MAX_WIDTH) give_up("a width is a number from 0 to 500");
    show(&dialog, width);
  }

  puts("The status changes.");
  status->text = "That name is in use.";
  if (flex_Tree_content_changed(&dialog.tree, &status->box).kind != flex_NothingOrProblem_ok) {
    give_up("the status has no box");
  }

  show(&dialog, width);
  flex_drop_Tree(&dialog.tree);
}
