// Makes random edits to a tree, and compares each layout with that of a tree built from nothing.

import random { Rng }
import ../flex { Layout }
import ../src/node { BoxId }
import ../src/place { Placed }
import ../src/style { Style }
import ./dialog { Asked, Dialog }
import ./sketch { Sketch, random_style, random_widget, random_window }

// The test's own record of a box.
data Record { style: Style, widget: Int? = none, parent: BoxId? = none, children: List<BoxId> = [] }

type Session {
  dialog: Dialog,
  records: Map<BoxId, Record>,
  // The width that each widget was last measured at, unless it has changed since.
  measured_at: Map<Int, Int> = Map(),
}

type Edit = add_box | add_content | set_style | change_content | move | remove

test "an updated layout equals one from scratch, and measures only what it must" (seed: u64) {
  var rng = random.new(seed), width: Int? = 300
  dialog = Dialog(Style {})
  var session = Session {
    dialog,
    records: Map.of_pairs([(dialog.root(), Record { style: Style {} })]),
  }

  for _ in 0..12 {
    session.apply(if rng.below(2) == 0 { :add_box } else { :add_content }, edit rng)
  }

  for _ in 0..30 {
    for _ in 0..rng.below(4) { session.apply(Edit.all[rng.below(6)], edit rng) }
    if rng.below(4) == 0 { width = random_window(edit rng) }
    if rng.below(8) == 0 { session.lay_out(random_window(edit rng), none) }
    session.lay_out(width, random_window(edit rng))
  }
}

fn Session.lay_out(edit self, width: Int?, height: Int?) {
  layout = @dialog.layout(width, height)
  var fresh = @sketch(@dialog.root()).build()
  expect without_names(layout) == without_names(fresh.layout(width, height))
  expect layout.boxes.map(placed => placed.box) == @within(@dialog.root())

  var needed = Asked {}
  for placed in layout.boxes {
    expect placed.widget.map(Int) == @record(placed.box).widget
    widget = Int(placed.widget else continue)
    room = placed.inner.width + placed.overflow.right
    if not @measured_at.has(widget) { needed.widths.push(widget) }
    if @measured_at.get(widget) != room { needed.heights.push(widget) }
    @measured_at[widget] = room
  }

  expect @dialog.asked == Asked { widths: needed.widths.sorted(), heights: needed.heights.sorted() }
}

fn without_names(layout: Layout) -> Layout {
  boxes = layout.boxes.map(placed => Placed { ..placed, box: BoxId { number: 0 }, widget: none })
  Layout { ..layout, boxes }
}

fn Session.apply(edit self, step: Edit, edit rng: Rng) {
  boxes = @within(@dialog.root())
  box = boxes[rng.below(boxes.size)]
  parents = boxes.filter(each => @record(each).widget is none)
  parent = parents[rng.below(parents.size)]
  style = random_style(edit rng)

  match step {
    :add_box => @add(@dialog.tree.add_box(parent, style), parent, Record { style })
    :add_content => {
      record = Record { style, widget: @dialog.widgets.size }
      @add(@dialog.add(parent, random_widget(edit rng), style), parent, record)
    }
    :set_style => {
      @dialog.tree.set_style(box, style)
      @record(box).style = style
    }
    :change_content => {
      for inside in @within(box) {
        widget = @record(inside).widget else continue
        @dialog.widgets[widget] = random_widget(edit rng)
        _ = @measured_at.swap_remove(widget)
      }

      @dialog.tree.content_changed(box)
    }
    :move => if not @within(box).has(parent) {
      @detach(box)
      position = rng.below(@record(parent).children.size + 1)
      @dialog.tree.move(box, parent, position)
      @record(parent).children.insert(position, box)
      @record(box).parent = parent
    }
    :remove => if box != @dialog.root() {
      @dialog.tree.remove(box)
      @detach(box)
    }
  }
}

fn Session.record(self, box: BoxId) -> edit Record { @records.get(box) else panic("it was added") }

fn Session.add(edit self, box: BoxId, parent: BoxId, record: Record) {
  @records[box] = Record { ..record, parent }
  @record(parent).children.push(box)
}

fn Session.detach(edit self, box: BoxId) {
  parent = @record(box).parent else panic("it isn't the root")
  @record(parent).children.retain(child => child != box)
}

fn Session.within(self, box: BoxId) -> List<BoxId> {
  [box] + @record(box).children.flat_map(child => @within(child))
}

fn Session.sketch(self, box: BoxId) -> Sketch {
  record = @record(box)
  Sketch {
    style: record.style,
    widget: record.widget.map(number => @dialog.widgets[number]),
    children: record.children.map(child => @sketch(child)),
  }
}
