import ./share { Limits }

fn line_sizes(widths: [Int], space: Int) -> List<Int> {
  items = widths.map(preferred => Item { limits: Limits { preferred } })
  wrap(items, space, 2).map(run => run.end - run.start)
}

test line_sizes {
  [10, 10, 10], 34    => [3]
  [10, 10, 10], 33    => [2, 1]
  [10, 50, 10, 0], 20 => [1, 1, 2]
  [0, 0], 0           => [1, 1]
  [], 20              => []
}
