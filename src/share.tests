fn flexible(preferred: Int, weight: Size, min: Int = 0, max: Int? = none) -> Item {
  Item { limits: Limits { min, preferred, max }, grow: weight, shrink: weight }
}

test "spare space and a shortage are shared by weight" {
  items = [flexible(20, 1), flexible(50, 3), flexible(10, 0)]
  expect share(items, 120) == [30, 80, 10]
  expect share(items, 80) == [20, 50, 10]
  expect share(items, 40) == [10, 20, 10]
}

test "no pixel is lost to rounding" {
  expect share([flexible(0, 1), flexible(0, 1), flexible(0, 1)], 100) == [33, 34, 33]
}

test "a box freezes at its limit, and the others share the rest" {
  expect share([flexible(0, 1, max: 10), flexible(0, 1, max: 40), flexible(0, 1)], 100)
    == [10, 40, 50]
  expect share([flexible(50, 1, min: 45), flexible(50, 1)], 60) == [45, 15]
}

test "a box isn't frozen at a maximum that it won't reach once another has its minimum" {
  expect share([flexible(0, 1, min: 80), flexible(0, 1, max: 30), flexible(0, 1)], 100)
    == [80, 10, 10]
}

test "boxes that prefer nothing come out equal, whatever their minimums" {
  expect share([flexible(0, 1, min: 10), flexible(0, 1, min: 40)], 100) == [50, 50]
}

test "limits are kept when the space can't be met" {
  items = [flexible(20, 1, min: 15, max: 30), flexible(20, 0)]
  expect share(items, 0) == [15, 20]
  expect share(items, 500) == [30, 20]
  expect share([], 10).is_empty()
}

test "huge lengths and weights don't overflow" {
  huge = 2_147_483_647
  items = List.filled(1000, flexible(huge, huge))
  expect share(items, 1000) == List.filled(1000, 1)
  expect share(items, 10.pow(18)) == List.filled(1000, 10.pow(15))
}

type Small = Int where 0 <= it <= 60
type Weight = Int where 0 <= it <= 9
data Sample { min: Small, preferred: Small, range: Small?, grow: Weight, shrink: Weight }

// The length of a box if each unit of weight gets `rate` pixels, which needn't be a whole number.
fn exact_length(sample: Sample, rate: F64) -> F64 {
  weight = if rate > 0.0 { sample.grow } else { sample.shrink }
  most = F64(sample.min + (sample.range else 1_000_000))
  (F64(sample.preferred) + rate * F64(weight)).clamp(F64(sample.min), most)
}

// This finds the rate by bisection, and so has nothing in common with freezing.
test "each box is less than a pixel from its exact share" (samples: List<Sample>, fill: Small) {
  space = fill * (samples.size + 1)
  var low = -100_000.0, high = 100_000.0
  for _ in 0..60 {
    middle = (low + high) / 2.0
    var total = 0.0
    for sample in samples { total += exact_length(sample, middle) }
    if total < F64(space) { low = middle } else { high = middle }
  }

  items = samples.map(sample => Item {
    limits: Limits {
      min: sample.min,
      preferred: sample.preferred,
      max: sample.range.map(range => sample.min + range),
    },
    grow: sample.grow,
    shrink: sample.shrink,
  })

  for i, length in share(items, space) {
    expect (F64(length) - exact_length(samples[i], high)).abs() < 0.9999
  }
}
