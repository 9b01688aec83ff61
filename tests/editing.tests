// Makes random edits to a tree, and compares each layout with that of a tree built from nothing.

import random { Rng }
import ../flex { Layout, Problem }
import ../src/node { BoxId }
import ../src/place { Placed }
import ../src/style { Style }
import ./dialog { Asked, Dialog, Fault }
import ./sketch {
  Sketch, style_for_views, random_group, random_style, random_widget, random_window,
}

// The test's own record of a box.
data Record { style: Style, widget: Int? = none, parent: BoxId? = none, children: List<BoxId> = [] }

type Session {
  dialog: Dialog,
  has_views: Bool,
  has_groups: Bool,
  has_hidden: Bool,
  // This keeps the boxes that have been removed too.
  records: Map<BoxId, Record>,
  // The widgets whose widths have been measured since they last changed.
  has_widths: Set<Int> = Set(),
  // The width that each widget was last measured at, unless it has changed since.
  measured_at: Map<Int, Int> = Map(),
}

type Edit = add_box | add_content | set_style | change_content | move | remove

test "an updated layout equals one from scratch, and measures only what it must" (seed: u64) {
  edit_at_random(seed, has_views: false)
}

test "so does one with views, as edits bring their text into sight and out of it" (seed: u64) {
  edit_at_random(seed, has_views: true)
}

test "so does a layout with groups, as members join, change, move and leave" (seed: u64) {
  edit_at_random(seed, has_views: false, has_groups: true)
}

test "so does one whose boxes are hidden, edited meanwhile and shown again" (seed: u64) {
  edit_at_random(seed, has_views: seed % 2 == 0, has_groups: seed % 3 > 0, has_hidden: true)
}

fn edit_at_random(seed: u64, has_views: Bool, has_groups: Bool = false, has_hidden: Bool = false) {
  var rng = random.new(seed), width: Int? = 300
  dialog = Dialog(Style {})
  var session = Session {
    dialog,
    has_views,
    has_groups,
    has_hidden,
    records: Map.of_pairs([(dialog.root(), Record { style: Style {} })]),
  }

  for _ in 0..12 {
    session.apply(if rng.below(2) == 0 { :add_box } else { :add_content }, edit rng)
  }

  for _ in 0..30 {
    for _ in 0..rng.below(4) { session.apply(Edit.all[rng.below(6)], edit rng) }
    for _ in 0..rng.below(3) { session.interrupt(width, edit rng) }
    if rng.below(4) == 0 { width = random_window(edit rng) }
    if rng.below(8) == 0 { session.lay_out(random_window(edit rng), none) }
    session.lay_out(width, random_window(edit rng))
    if has_hidden { session.flip_and_restore(width, edit rng) }
  }
}

// Hides a box and shows it again, or the other way around, which has to give back the same layout.
fn Session.flip_and_restore(edit self, width: Int?, edit rng: Rng) {
  box = rng.choice(@within(@dialog.root())[1..]) else return
  before = @dialog.layout(width, none)
  for _ in 0..2 {
    @record(box).style.hidden = not @record(box).style.hidden
    @dialog.tree.set_style(box, @record(box).style)
    @lay_out(width, none)
  }

  expect @dialog.layout(width, none) == before
}

// Does something that mustn't show in the next layout, and sometimes edits the tree after it.
fn Session.interrupt(edit self, width: Int?, edit rng: Rng) {
  widget = rng.below(@dialog.widgets.size + 1)
  other_width = if rng.below(2) == 0 { width } else { random_window(edit rng) }
  match rng.below(6) {
    0 => @ask_widths()
    1 => @with_fault(:widths(widget), session => session.ask_widths())
    2 => @with_fault(:widths(widget), session => session.lay_out(other_width, none))
    3 | 4 => @with_fault(:height(widget), session => session.lay_out(other_width, none))
    else => @make_mistake(edit rng)
  }

  if rng.below(2) == 0 { @apply(Edit.all[rng.below(6)], edit rng) }
}

fn Session.with_fault(edit self, fault: Fault, call: fn(edit Session)) {
  @dialog.fault = fault
  call(edit self)
  @dialog.fault = none
}

fn Session.ask_widths(edit self) {
  var fresh = @sketch(@dialog.root()).build()
  needed = Asked { widths: @missing_widths() }
  if @failing_widget(needed) is some(widget) {
    expect @dialog.widths() fails :bad_measurement(named) and named == widget
  } else {
    expect @dialog.widths() == fresh.widths()
  }

  @check_questions(needed, Map())
}

fn Session.lay_out(edit self, width: Int?, height: Int?) {
  var fresh = @sketch(@dialog.root()).build()
  expected = fresh.layout(width, height)
  boxes = @shown_in(@dialog.root())

  var needed = Asked { widths: @missing_widths() }, rooms = Map<Int, Int>()
  for i, placed in expected.boxes {
    widget = @record(boxes[i]).widget else continue
    rooms[widget] = placed.inner.width + placed.overflow.right
    if @measured_at.get(widget) != rooms[widget] { needed.heights.push(widget) }
  }

  if @failing_widget(needed) is some(widget) {
    expect @dialog.layout(width, height) fails :bad_measurement(named) and named == widget
  } else {
    layout = @dialog.layout(width, height)
    expect without_names(layout) == without_names(expected)
    expect layout.boxes.map(placed => placed.box) == boxes
    expect layout.boxes.all(placed => placed.widget.map(Int) == @record(placed.box).widget)
  }

  @check_questions(Asked { ..needed, heights: needed.heights.sorted() }, rooms)
}

// Returns the widget whose bad answer a call will get, if it has to ask these questions.
fn Session.failing_widget(self, needed: Asked) -> Int? {
  match try @dialog.fault {
    :widths(widget) if needed.widths.has(widget) => widget
    :height(widget) if needed.heights.has(widget) => widget
    else => none
  }
}

// Checks that the last call asked just what it needed, or part of that if it failed. Then notes the
// good answers, which mustn't be asked for again.
fn Session.check_questions(edit self, needed: Asked, rooms: Map<Int, Int>) {
  asked = @dialog.asked
  expect asked
    == if @failing_widget(needed) is none {
      needed
    } else {
      Asked {
        widths: needed.widths.filter(widget => asked.widths.has(widget)),
        heights: needed.heights.filter(widget => asked.heights.has(widget)),
      }
    }

  for widget in asked.widths {
    if @dialog.fault != Fault.widths(widget) { @has_widths.add(widget) }
  }

  for widget in asked.heights {
    if @dialog.fault != Fault.height(widget) { @measured_at[widget] = rooms[widget] }
  }
}

// Makes a call that has to be refused. The records are left alone, so the tree has to be too.
fn Session.make_mistake(edit self, edit rng: Rng) {
  root = @dialog.root()
  boxes = @within(root)
  box = boxes[rng.below(boxes.size)]
  gone = rng.choice(@records.keys().filter(each => not boxes.has(each))) else BoxId { number: 0 }
  style = random_style(edit rng)

  edit tree = @dialog.tree
  match Problem.all[rng.below(Problem.all.size)] {
    :no_such_box => {
      expect tree.add_content(gone, 0, style) fails :no_such_box
      expect tree.set_style(gone, style) fails :no_such_box
      expect tree.content_changed(gone) fails :no_such_box
      expect tree.move(gone, root, 0) fails :no_such_box
      expect tree.move(box, gone, 0) fails :no_such_box
      expect tree.remove(gone) fails :no_such_box
    }
    :bad_style => {
      expect tree.add_box(root, Style { ..style, gap: -1 }) fails :bad_style
      expect tree.set_style(box, Style { ..style, grow: -1 }) fails :bad_style
    }
    :is_content => if @records[box].widget is not none {
      expect tree.add_box(box, style) fails :is_content
      expect tree.move(boxes[rng.below(boxes.size)], box, 0) fails :is_content
    }
    :is_root => {
      expect tree.move(root, root, 0) fails :is_root
      expect tree.remove(root) fails :is_root
      expect tree.set_style(root, Style { ..style, hidden: true }) fails :is_root
    }
    :inside_itself => {
      var outer = box
      while @records[box].widget is none and @records[outer].parent is some(parent) {
        expect tree.move(outer, box, 0) fails :inside_itself
        outer = parent
      }
    }
    :bad_position => if box != root {
      others = @records[root].children.count(child => child != box)
      expect tree.move(box, root, -1) fails :bad_position
      expect tree.move(box, root, others + 1) fails :bad_position
    }
    :misplaced_member => {
      expect tree.set_style(root, Style { ..style, width_group: 1 }) fails :misplaced_member
    }
  }

  expect @dialog.layout(-1, none) fails :bad_size
  expect @dialog.tree.style(box) == @record(box).style
}

fn without_names(layout: Layout) -> Layout {
  boxes = layout.boxes.map(placed => Placed { ..placed, box: BoxId { number: 0 }, widget: none })
  Layout { ..layout, boxes }
}

fn Session.apply(edit self, step: Edit, edit rng: Rng) {
  boxes = @within(@dialog.root())
  box = boxes[rng.below(boxes.size)]
  parents = boxes.filter(each => @record(each).widget is none)
  parent = parents[rng.below(parents.size)]
  var style = if @has_views { style_for_views(edit rng) } else { random_style(edit rng) }
  is_member = @has_groups and rng.below(2) == 0
  if is_member { style.width_group = random_group(edit rng) }
  style.hidden = @has_hidden and rng.below(3) == 0

  match step {
    :add_box | :add_content if is_member and @is_in_member(parent) => {
      expect @dialog.tree.add_box(parent, style) fails :misplaced_member
      expect @dialog.tree.add_content(parent, 0, style) fails :misplaced_member
    }
    :set_style if style.hidden and box == @dialog.root() => {
      expect @dialog.tree.set_style(box, style) fails :is_root
    }
    :set_style if is_member and not @can_be_member(box) => {
      expect @dialog.tree.set_style(box, style) fails :misplaced_member
    }
    :move if not @within(box).has(parent) and @has_member(box) and @is_in_member(parent) => {
      expect @dialog.tree.move(box, parent, 0) fails :misplaced_member
    }
    :add_box => @add(@dialog.tree.add_box(parent, style), parent, Record { style })
    :add_content => {
      record = Record { style, widget: @dialog.widgets.size }
      @add(@dialog.add(parent, random_widget(edit rng), style), parent, record)
    }
    :set_style => {
      @dialog.tree.set_style(box, style)
      @record(box).style = style
    }
    :change_content => {
      for inside in @within(box) {
        widget = @record(inside).widget else continue
        @dialog.widgets[widget] = random_widget(edit rng)
        _ = @has_widths.swap_remove(widget)
        _ = @measured_at.swap_remove(widget)
      }

      @dialog.tree.content_changed(box)
    }
    :move => if not @within(box).has(parent) {
      @detach(box)
      position = rng.below(@record(parent).children.size + 1)
      @dialog.tree.move(box, parent, position)
      @record(parent).children.insert(position, box)
      @record(box).parent = parent
    }
    :remove => if box != @dialog.root() {
      @dialog.tree.remove(box)
      @detach(box)
    }
  }
}

fn Session.record(self, box: BoxId) -> edit Record { @records.get(box) else panic("it was added") }

fn Session.add(edit self, box: BoxId, parent: BoxId, record: Record) {
  @records[box] = Record { ..record, parent }
  @record(parent).children.push(box)
}

fn Session.detach(edit self, box: BoxId) {
  parent = @record(box).parent else panic("it isn't the root")
  @record(parent).children.retain(child => child != box)
}

fn Session.within(self, box: BoxId) -> List<BoxId> {
  [box] + @record(box).children.flat_map(child => @within(child))
}

fn Session.is_in_member(self, box: BoxId) -> Bool {
  @record(box).style.width_group != 0
    or (@record(box).parent is some(parent) and @is_in_member(parent))
}

fn Session.has_member(self, box: BoxId) -> Bool {
  @within(box).any(inside => @record(inside).style.width_group != 0)
}

fn Session.can_be_member(self, box: BoxId) -> Bool {
  parent = @record(box).parent else return false
  not @is_in_member(parent) and not @record(box).children.any(child => @has_member(child))
}

// Returns a box, and those inside it that are shown when it is.
fn Session.shown_in(self, box: BoxId) -> List<BoxId> {
  children = @record(box).children.filter(child => not @record(child).style.hidden)
  [box] + children.flat_map(child => @shown_in(child))
}

// Returns the widgets whose widths the layout depends on, and that haven't been measured yet.
fn Session.missing_widths(self) -> List<Int> {
  var boxes = @shown_in(@dialog.root())
  groups = boxes.map(box => @record(box).style.width_group).filter(group => group != 0)
  for box in @within(@dialog.root()) {
    if groups.has(@record(box).style.width_group) and not boxes.has(box) {
      boxes.append(@shown_in(box))
    }
  }

  boxes
    .filter_map(box => @record(box).widget)
    .filter(widget => not @has_widths.has(widget))
    .sorted()
}

fn Session.sketch(self, box: BoxId) -> Sketch {
  record = @record(box)
  Sketch {
    style: record.style,
    widget: record.widget.map(number => @dialog.widgets[number]),
    children: record.children.map(child => @sketch(child)),
  }
}
