type Small = Int where 0 <= it <= 6
type Length = Int where 1 <= it <= 6
data Stretch { length: Length, base: i8, slope: Small }

fn curve_of(stretches: [Stretch]) -> Curve {
  var curve = Curve.empty(3)
  for stretch in stretches {
    line = Line { base: stretch.base, slope: stretch.slope }
    curve.extend_to(curve.end + stretch.length - 1, line)
  }

  curve
}

test "lines that cross between two levels each keep their own side" {
  rising = curve_of([Stretch { length: 4, base: 0, slope: 2 }])
  level = curve_of([Stretch { length: 5, base: 9, slope: 0 }])
  expect lower_of(rising, level).segments == [
    Segment { first: 3, last: 4, line: Line { base: 0, slope: 2 } },
    Segment { first: 5, last: 7, line: Line { base: 9, slope: 0 } },
  ]
}

test "lower_of has the lower cost at every level" (first: List<Stretch>, second: List<Stretch>) {
  a = curve_of(first)
  b = curve_of(second)
  lower = lower_of(a, b)
  for level in 0..=max(a.end, b.end) {
    costs = [a.cost_at(level), b.cost_at(level)].filter_map(cost => cost)
    expect lower.cost_at(level) == costs.min()
  }
}

test "an empty curve that's extended along another has its costs from that start" (
  stretches: List<Stretch>,
  dropped: u8,
) {
  curve = curve_of(stretches)
  var rest = Curve.empty(curve.start + dropped)
  rest.extend_along(curve)
  for level in 0..=curve.end {
    expect rest.cost_at(level) == if level < rest.start { none } else { curve.cost_at(level) }
  }
}

test "straightening keeps the costs up to the edge, and raises none after it" (
  stretches: List<Stretch>,
  edge: Length,
  slope: Small,
) {
  curve = curve_of(stretches)
  straightened = curve.straightened_after(edge, slope)
  expect straightened.start == curve.start and straightened.end == curve.end

  var gaps = List<Int>()
  for level in curve.start..curve.end {
    cost = curve.cost_at(level) else panic("the level is in range")
    lowered = straightened.cost_at(level) else panic("the level is in range")
    if level <= edge { expect lowered == cost } else { gaps.push(cost - lowered) }
  }

  expect gaps.is_empty() or gaps.min() == 0
}

test "an outline joins segments that are nearly in line, and keeps a jump" {
  curve = curve_of([
    Stretch { length: 3, base: 10, slope: 2 },
    Stretch { length: 3, base: 5, slope: 3 },
    Stretch { length: 2, base: 11, slope: 2 },
    Stretch { length: 2, base: 50, slope: 2 },
  ])

  expect curve.outlined(3).segments == [
    Segment { first: 3, last: 10, line: Line { base: 10, slope: 2 } },
    Segment { first: 11, last: 12, line: Line { base: 50, slope: 2 } },
  ]
}

test "an outline understates each cost by no more than the tolerance, and never below 0" (
  stretches: List<Stretch>,
  tolerance: u8,
) {
  curve = curve_of(stretches.filter(stretch => stretch.base >= 0))
  outline = curve.outlined(tolerance)
  expect outline.start == curve.start and outline.end == curve.end
  expect outline.segments.size <= curve.segments.size

  for level in curve.start..curve.end {
    cost = curve.cost_at(level) else panic("the level is in range")
    lowered = outline.cost_at(level) else panic("the level is in range")
    expect max(cost - tolerance, 0) <= lowered <= cost
  }
}

test "a mirrored curve has what's left of the total, at what's left of the top" (
  stretches: List<Stretch>,
  headroom: Small,
  total: u8,
) {
  curve = curve_of(stretches)
  top = curve.end - 1 + headroom
  mirror = curve.mirrored(top, total)
  for level in 0..=top {
    expect mirror.cost_at(level) == curve.cost_at(top - level).map(cost => total - cost)
  }
}
