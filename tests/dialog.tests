// A stand-in for the caller, which keeps the widgets and measures them.

import ../flex { Tree }
import ../src/line { Extent }
import ../src/node { BoxId }
import ../src/style { Style }

pub type Widget =
  // Words that are each 10 pixels wide, and wrap.
  | text(words: Size, line_height: Size)
  | picture(width: Int, height: Int)

pub fn Widget.widths(self) -> Extent {
  match self {
    :text(words, _) => Extent { min: min(words, 1) * 10, natural: words * 10 }
    :picture(width, _) => Extent { min: width, natural: width }
  }
}

pub data Dialog { tree: Tree, widgets: List<Widget> = [] }

pub fn Dialog.new(style: Style) -> Dialog {
  var tree = Tree.new()
  tree.set_style(tree.root(), style)
  Dialog { tree }
}

pub fn Dialog.root(self) -> BoxId { @tree.root() }

pub fn Dialog.add(edit self, parent: BoxId, widget: Widget, style: Style = Style {}) -> BoxId {
  box = @tree.add_content(parent, u64(@widgets.size), style)
  @widgets.push(widget)
  box
}

pub fn Dialog.widths(edit self) -> Extent { @tree.widths(widget => @widgets[Int(widget)].widths()) }
