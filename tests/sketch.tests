// A dialog as plain nested data, from which a tree can be built, and a way to make up random ones.

import random { Rng }
import ../src/content { Height }
import ../src/line { Align, Extent, Justify }
import ../src/node { BoxId }
import ../src/style { Edges, Flow, Sizing, Style, max_number }
import ./dialog { Dialog, Widget, by_baseline }

pub data Sketch { style: Style, widget: Widget? = none, children: List<Sketch> = [] }

// Widgets are numbered in drawing order.
pub fn Sketch.build(self) -> Dialog {
  var dialog = Dialog(@style)
  for child in @children { child.add_to(edit dialog, dialog.root()) }
  dialog
}

fn Sketch.add_to(self, edit dialog: Dialog, parent: BoxId) {
  if @widget is some(widget) {
    _ = dialog.add(parent, widget, @style)
    return
  }

  box = dialog.tree.add_box(parent, @style)
  for child in @children { child.add_to(edit dialog, box) }
}

pub fn random_sketch(edit rng: Rng, depth: Int) -> Sketch {
  var sketch = Sketch { style: random_style(edit rng) }
  for _ in 0..rng.below(6) {
    sketch.children.push(
      if depth > 0 and rng.below(5) < 2 {
        random_sketch(edit rng, depth - 1)
      } else {
        Sketch { style: random_style(edit rng), widget: random_widget(edit rng) }
      }
    )
  }

  sketch
}

pub fn random_widget(edit rng: Rng) -> Widget {
  match rng.below(8) {
    0 | 1 => :picture(rng.below(50), rng.below(50))
    2 => :odd(
      Extent { min: rng.below(50), natural: rng.below(50) },
      Height { height: rng.below(30), baseline: rng.below(60) },
    )
    else => :text(rng.below(12), rng.below(25))
  }
}

pub fn random_window(edit rng: Rng) -> Int? {
  if rng.below(8) == 0 { none } else { rng.below(600) }
}

pub fn random_style(edit rng: Rng) -> Style {
  Style {
    width: random_sizing(edit rng),
    height: random_sizing(edit rng),
    padding: Edges {
      left: rng.below(4),
      top: rng.below(4),
      right: rng.below(4),
      bottom: rng.below(4),
    },
    grow: rng.below(4),
    shrink: rng.below(4),
    align_self: if rng.below(3) == 0 { Align.all[rng.below(5)] } else { none },
    flow: Flow.all[rng.below(3)],
    gap: rng.below(5),
    line_gap: rng.below(5),
    justify: Justify.all[rng.below(4)],
    align: if rng.below(3) == 0 { :baseline } else { Align.all[rng.below(5)] },
  }
}

fn random_sizing(edit rng: Rng) -> Sizing {
  Sizing {
    min: sometimes(edit rng, 80) else 0,
    preferred: sometimes(edit rng, 120),
    max: sometimes(edit rng, 160),
    clips: rng.below(6) == 0,
  }
}

fn sometimes(edit rng: Rng, limit: Int) -> Int? {
  if rng.below(4) == 0 { rng.below(limit) } else { none }
}

// Returns the same dialog, with many of its boxes made views or aligned by baseline.
pub fn Sketch.with_views(self, edit rng: Rng) -> Sketch {
  style = style_for_views(edit rng)
  Sketch { style, widget: @widget, children: @children.map(child => child.with_views(edit rng)) }
}

// These give many views, many baselines and few weights, which random styles seldom bring together.
pub fn style_for_views(edit rng: Rng) -> Style {
  var style = random_style(edit rng)
  style.height.clips = rng.below(2) == 0
  if rng.below(3) == 0 { style.height.max = rng.below(40) }
  if rng.below(2) == 0 { style.align = :baseline }
  if rng.below(2) == 0 { style.justify = :start }
  if rng.below(3) > 0 { style.grow = 0 }
  if rng.below(3) > 0 { style.shrink = 0 }
  style
}

// A label beside some boxes that are nested around a text, and squeeze or stretch each other. Few
// of them are views, so most of the rest are frames.
pub fn random_nest(edit rng: Rng) -> Sketch {
  var nest = Sketch { style: nest_style(edit rng), widget: random_widget(edit rng) }
  for _ in 0..1 + rng.below(4) {
    var children: List<Sketch> = [nest]
    for _ in 0..rng.below(3) {
      spacer = Sketch { style: nest_style(edit rng) }
      children.insert(rng.below(children.size + 1), spacer)
    }

    nest = Sketch { style: nest_style(edit rng), children }
  }

  nest.style.align_self = none
  label = Sketch { style: Style {}, widget: :label(16, 12) }
  Sketch { style: by_baseline, children: [label, nest] }
}

fn nest_style(edit rng: Rng) -> Style {
  var style = random_style(edit rng)
  style.height.clips = rng.below(4) == 0
  if rng.below(2) == 0 { style.height.preferred = rng.below(60) }
  if rng.below(2) == 0 { style.flow = :column }
  style
}

// Returns the same dialog, with about half of its boxes in width groups, and none of those nested.
pub fn Sketch.with_groups(self, edit rng: Rng) -> Sketch {
  children = @children.map(child => {
    if rng.below(2) == 0 { return child.with_groups(edit rng) }
    Sketch { ..child, style: Style { ..child.style, width_group: random_group(edit rng) } }
  })

  Sketch { ..self, children }
}

pub fn random_group(edit rng: Rng) -> Int { [1, 2, 70, max_number][rng.below(4)] }

// Returns the same dialog, with the hidden flag on in about a quarter of its boxes.
pub fn Sketch.with_hidden(self, edit rng: Rng) -> Sketch {
  var children = @children.map(child => child.with_hidden(edit rng))
  for edit child in children { child.style.hidden = rng.below(4) == 0 }
  Sketch { ..self, children }
}

// Returns the same box, with the hidden ones inside it removed.
pub fn Sketch.without_hidden(self) -> Sketch {
  shown = @children.filter(child => not child.style.hidden)
  Sketch { style: @style, widget: @widget, children: shown.map(child => child.without_hidden()) }
}

// Returns this box and all those inside it, in drawing order.
pub fn Sketch.boxes(self) -> List<Sketch> { [self] + @children.flat_map(child => child.boxes()) }

pub fn Sketch.is_view_or_frame(self) -> Bool {
  @style.height.clips or @children.any(child => not child.style.hidden and child.is_view_or_frame())
}

// Returns a dialog with no groups, in which each member's width has been set by hand.
pub fn Sketch.pinned(self, widths: Map<Int, Int>) -> Sketch {
  var style = Style { ..@style, width_group: 0 }
  if @style.width_group != 0 {
    width = widths[@style.width_group]
    style.width = Sizing { ..style.width, min: width, preferred: width, max: width }
  }

  Sketch { style, widget: @widget, children: @children.map(child => child.pinned(widths)) }
}

// Returns the same dialog, with some of its numbers replaced by extreme ones.
pub fn Sketch.with_extremes(self, edit rng: Rng) -> Sketch {
  Edges { left, top, right, bottom } = @style.padding
  style = Style {
    ..@style,
    width: extreme_sizing(@style.width, edit rng),
    height: extreme_sizing(@style.height, edit rng),
    padding: Edges {
      left: extreme(left, edit rng),
      top: extreme(top, edit rng),
      right: extreme(right, edit rng),
      bottom: extreme(bottom, edit rng),
    },
    grow: extreme(@style.grow, edit rng),
    shrink: extreme(@style.shrink, edit rng),
    gap: extreme(@style.gap, edit rng),
    line_gap: extreme(@style.line_gap, edit rng),
  }

  Sketch {
    style,
    widget: @widget.map(widget => extreme_widget(widget, edit rng)),
    children: @children.map(child => child.with_extremes(edit rng)),
  }
}

// Returns the number, or else 0, the largest that's allowed, or one of any size between.
pub fn extreme(number: Int, edit rng: Rng) -> Int {
  match rng.below(8) {
    0 => 0
    1 => max_number
    2 => max_number >> rng.below(31)
    else => number
  }
}

fn extreme_sizing(sizing: Sizing, edit rng: Rng) -> Sizing {
  Sizing {
    ..sizing,
    min: extreme(sizing.min, edit rng),
    preferred: sizing.preferred.map(length => extreme(length, edit rng)),
    max: sizing.max.map(length => extreme(length, edit rng)),
  }
}

fn extreme_widget(widget: Widget, edit rng: Rng) -> Widget {
  match widget {
    :text(_, _) | :label(_, _) => widget
    :picture(width, height) => :picture(extreme(width, edit rng), extreme(height, edit rng))
    :odd(widths, height) => :odd(
      Extent { min: extreme(widths.min, edit rng), natural: extreme(widths.natural, edit rng) },
      Height { ..height, baseline: height.baseline.map(offset => extreme(offset, edit rng)) },
    )
  }
}
