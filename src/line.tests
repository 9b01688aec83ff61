fn rigid(length: Int) -> Item { Item { limits: Limits { preferred: length } } }

fn starts(items: [Item], space: Int, justify: Justify) -> List<Int> {
  lay_along(items, space, 2, justify).map(span => span.start)
}

test "unused space goes where justify says" {
  items = [rigid(10), rigid(20), rigid(10)]
  expect starts(items, 55, :start) == [0, 12, 34]
  expect starts(items, 55, :center) == [5, 17, 39]
  expect starts(items, 55, :end) == [11, 23, 45]
  expect starts(items, 55, :space_between) == [0, 17, 45]
  expect starts([rigid(10)], 55, :space_between) == [0]
}

test "a line that's filled or too long starts at the edge, whatever justify says" {
  justify = each(Justify.all)
  expect lay_along([rigid(10), Item { limits: Limits {}, grow: 1 }], 55, 2, justify)
    == [Span { start: 0, length: 10 }, Span { start: 12, length: 43 }]
  expect starts([rigid(40), rigid(40)], 55, justify) == [0, 42]
}

test "a line's lengths count the gaps between boxes, and only those" {
  items = [rigid(10), Item { limits: Limits { min: 5, preferred: 20 }, shrink: 1 }]
  expect extent_along(items, 2) == Extent { min: 17, natural: 32 }
  expect extent_along([], 2) == Extent { min: 0, natural: 0 }
}

const label = Limits { min: 10, preferred: 20, max: 40 }

test lay_across {
  label, 35, :stretch => Span { start: 0, length: 35 }
  label, 50, :stretch => Span { start: 0, length: 40 }
  label, 35, :start   => Span { start: 0, length: 20 }
  label, 35, :center  => Span { start: 7, length: 20 }
  label, 35, :end     => Span { start: 15, length: 20 }
  label, 15, :end     => Span { start: 0, length: 15 }
  label, 5, :center   => Span { start: 0, length: 10 }
}
