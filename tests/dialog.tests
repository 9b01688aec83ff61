// A stand-in for the caller, which keeps the widgets and measures them.

import ../flex { Layout, Tree }
import ../src/content { Height }
import ../src/line { Extent }
import ../src/node { BoxId }
import ../src/style { Style }

pub type Widget =
  // Words that are each 10 pixels wide, and wrap. The baseline is four fifths down a line.
  | text(words: Size, line_height: Size)
  | picture(width: Int, height: Int)

pub fn Widget.widths(self) -> Extent {
  match self {
    :text(words, _) => Extent { min: min(words, 1) * 10, natural: words * 10 }
    :picture(width, _) => Extent { min: width, natural: width }
  }
}

pub fn Widget.height_at(self, width: Int) -> Height {
  match self {
    :text(words, line_height) => Height {
      height: words.ceil_div(max(width / 10, 1)) * line_height,
      baseline: line_height * 4 / 5,
    }
    :picture(_, height) => Height { height }
  }
}

pub data Dialog { tree: Tree, widgets: List<Widget> = [] }

pub fn Dialog.new(style: Style) -> Dialog {
  var tree = Tree.new()
  tree.set_style(tree.root(), style)
  Dialog { tree }
}

pub fn Dialog.root(self) -> BoxId { @tree.root() }

pub fn Dialog.add(edit self, parent: BoxId, widget: Widget, style: Style = Style {}) -> BoxId {
  box = @tree.add_content(parent, u64(@widgets.size), style)
  @widgets.push(widget)
  box
}

pub fn Dialog.widths(edit self) -> Extent { @tree.widths(widget => @widgets[Int(widget)].widths()) }

pub fn Dialog.layout(edit self, width: Int?, height: Int?) -> Layout {
  @tree.layout(
    width,
    height,
    widget => @widgets[Int(widget)].widths(),
    (widget, room) => @widgets[Int(widget)].height_at(room),
  )
}

// Returns the x, y, width and height of each box that has content.
pub fn content_rects(layout: Layout) -> List<(Int, Int, Int, Int)> {
  layout.boxes
    .filter(box => box.widget is not none)
    .map(box => (box.rect.x, box.rect.y, box.rect.width, box.rect.height))
}
