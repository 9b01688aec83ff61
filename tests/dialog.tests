// What the tests share: a stand-in for the caller, which keeps the widgets and measures them, and
// some ways to read a layout.

import ../flex { Layout, Tree }
import ../src/content { Height }
import ../src/line { Extent }
import ../src/node { BoxId }
import ../src/place { Rect }
import ../src/style { Style }

pub type Widget =
  // Words that are each 10 pixels wide, and wrap. The baseline is four fifths down a line.
  | text(words: Size, line_height: Size)
  // One line of text, 40 pixels wide.
  | label(height: Int, baseline: Int)
  | picture(width: Int, height: Int)
  // Answers that needn't make sense together, such as a baseline that's below the bottom.
  | odd(widths: Extent, height: Height)

// Words that wrap on lines that are 16 tall, with a baseline of 12.
pub fn text(words: Size) -> Widget { :text(words, 16) }

pub const by_baseline = Style { flow: :row, align: :baseline }

pub fn Widget.widths(self) -> Extent {
  match self {
    :text(words, _) => Extent { min: min(words, 1) * 10, natural: words * 10 }
    :label(_, _) => Extent { min: 40, natural: 40 }
    :picture(width, _) => Extent { min: width, natural: width }
    :odd(widths, _) => widths
  }
}

pub fn Widget.height_at(self, width: Int) -> Height {
  match self {
    :text(words, line_height) => Height {
      height: words.ceil_div(max(width / 10, 1)) * line_height,
      baseline: line_height * 4 / 5,
    }
    :label(height, baseline) => Height { height, baseline }
    :picture(_, height) => Height { height }
    :odd(_, height) => Height { ..height, height: height.height + width % 7 }
  }
}

// The widgets that a call measured, even if it then failed.
pub data Asked { widths: List<Int> = [], heights: List<Int> = [] }

// A question about one widget, to which the caller gives an answer that's out of range.
pub type Fault = widths(widget: Int) | height(widget: Int)

pub data Dialog {
  tree: Tree,
  widgets: List<Widget> = [],
  asked: Asked = Asked {},
  fault: Fault? = none,
}

pub fn Dialog.new(style: Style) -> Dialog {
  var tree = Tree.new()
  tree.set_style(tree.root(), style)
  Dialog { tree }
}

pub fn Dialog.root(self) -> BoxId { @tree.root() }

pub fn Dialog.add(edit self, parent: BoxId, widget: Widget, style: Style = Style {}) -> BoxId {
  box = @tree.add_content(parent, u64(@widgets.size), style)
  @widgets.push(widget)
  box
}

pub fn Dialog.widths(edit self) -> Extent {
  @asked = Asked {}
  @tree.widths(widget => answer_widths(@widgets, Int(widget), @fault, edit @asked.widths))
}

pub fn Dialog.change(edit self, box: BoxId, number: Int, widget: Widget) {
  @widgets[number] = widget
  @tree.content_changed(box)
}

pub fn Dialog.hide(edit self, box: BoxId) {
  @tree.set_style(box, Style { ..@tree.style(box), hidden: true })
}

pub fn Dialog.show(edit self, box: BoxId) {
  @tree.set_style(box, Style { ..@tree.style(box), hidden: false })
}

pub fn Dialog.layout(edit self, width: Int?, height: Int?) -> Layout {
  @asked = Asked {}
  @tree.layout(
    width,
    height,
    widget => answer_widths(@widgets, Int(widget), @fault, edit @asked.widths),
    (widget, room) => answer_height(@widgets, Int(widget), room, @fault, edit @asked.heights),
  )
}

fn answer_widths(widgets: [Widget], number: Int, fault: Fault?, edit asked: List<Int>) -> Extent {
  asked.push(number)
  asked.sort()
  if fault == Fault.widths(number) { return Extent { min: -1, natural: 0 } }
  widgets[number].widths()
}

fn answer_height(
  widgets: [Widget],
  number: Int,
  room: Int,
  fault: Fault?,
  edit asked: List<Int>,
) -> Height {
  expect room >= widgets[number].widths().min
  asked.push(number)
  asked.sort()
  if fault == Fault.height(number) { return Height { height: -1 } }
  widgets[number].height_at(room)
}

// Returns the x, y, width and height of the box at `index` in drawing order.
pub fn rect(layout: Layout, index: Int) -> (Int, Int, Int, Int) {
  numbers(layout.boxes[index].rect)
}

// The same for each box that has content.
pub fn content_rects(layout: Layout) -> List<(Int, Int, Int, Int)> {
  layout.boxes.filter(box => box.widget is not none).map(box => numbers(box.rect))
}

fn numbers(box: Rect) -> (Int, Int, Int, Int) { (box.x, box.y, box.width, box.height) }

pub fn baselines(layout: Layout) -> List<Int> { layout.boxes.filter_map(box => box.baseline) }
