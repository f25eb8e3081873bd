// A cost for each level in a range, kept as straight segments. Its size depends on how often the
// cost changes course, and not on how many levels there are.

part proofs/curve

import ./problem { max_total }

// More units never cost less.
pub type Rate = Int where it >= 0

pub data Line { base: Int, slope: Rate }

pub fn Line.at(self, level: Int) -> Int { @base + @slope * level }

pub spec fn Line.value(self, level: Int) -> Int { @base + @slope * level }

// Whether it's safe to work out a line's cost at this level, and to subtract two such lines.
pub spec fn Line.fits(self, level: Int) -> Bool {
  0 <= level <= max_total
    and @slope * level <= max_total
    and -max_total <= @value(level) <= 3 * max_total
}

// The levels from first to last, both included.
pub data Segment { first: Int, last: Int, line: Line }

// Has a cost for each level in start..end.
pub type Curve {
  pub readonly start: Int,
  pub readonly end: Int,
  pub readonly segments: List<Segment>,
}
  claim @end == end_of(@start, @segments, @segments.size) and @start <= @end
  claim every at, segment in @segments {
    segment.first == end_of(@start, @segments, at)
      and @start <= segment.first <= segment.last < @end
  }
  claim every segment in @segments { follows(@segments, segment) }

pub spec fn Curve.line_at(self, level: Int) -> Line { line_in(@segments, level) }

pub spec fn Curve.value(self, level: Int) -> Int { @line_at(level).value(level) }

// Whether the curve gets to this level for this cost or less.
pub spec fn Curve.reaches(self, level: Int, cost: Int) -> Bool {
  @start <= level < @end and @value(level) <= cost
}

// Whether it gets to every level that the other does, and never for more.
pub spec fn Curve.is_under(self, other: Curve) -> Bool {
  @start == other.start
    and @end >= other.end
    and every level in other.start..other.end { @value(level) <= other.value(level) }
}

pub spec fn Curve.fits(self) -> Bool {
  @start >= 0 and every level in @start..@end { @line_at(level).fits(level) }
}

// Whether its costs are from 0 to max_total, and its lines can safely be followed to this level.
pub spec fn Curve.is_safe_to(self, top: Int) -> Bool {
  0 <= @start and @end - 1 <= top <= max_total and every level in @start..@end {
    0 <= @value(level) <= max_total and @line_at(level).slope * top <= max_total
  }
}

// Whether some part of it has this slope.
pub spec fn Curve.has_slope(self, slope: Int) -> Bool {
  any level in @start..@end { @line_at(level).slope == slope }
}

// Whether a higher level never costs less.
pub spec fn Curve.rises(self) -> Bool {
  every level in @start..@end {
    every lower in @start..level { @value(lower) <= @value(level) }
  }
}

// Whether it follows the other's line at this level.
pub spec fn Curve.meets(self, other: Curve, level: Int) -> Bool {
  level < other.end and @line_at(level) == other.line_at(level)
}

// Whether a line has this slope, and has the curve's cost at some level.
pub spec fn Curve.touches(self, line: Line, slope: Int) -> Bool {
  line.slope == slope and any level in @start..@end { line.value(level) == @value(level) }
}

spec fn Curve.continues(self, shorter: Curve, last: Int) -> Bool {
  @start == shorter.start
    and @end == max(shorter.end, last + 1)
    and every level in shorter.start..shorter.end { @meets(shorter, level) }
}

pub fn Curve.empty(start: Int) -> Curve {
  claim result.start == start and result.end == start

  Curve { start, end: start, segments: [] }
}

pub fn Curve.cost_at(self, level: Int) -> Int? {
  proved require @fits()
  claim never panics
  claim if result is some(cost) { @start <= level < @end and cost == @value(level) }
  claim if @start <= level < @end { result is not none }

  segment = try @segments.first_where(each => each.first <= level <= each.last)
  segment.line.at(level)
}

// Follows a line from the curve's end up to and including last, if it isn't there already.
pub fn Curve.extend_to(edit self, last: Int, line: Line) {
  claim @continues(old self, last)
  claim every level in old @end..last + 1 { @line_at(level) == line }

  if last < @end { return }

  if edit @segments.last() is some(segment) and segment.line == line {
    segment.last = last
  } else {
    @segments.push(Segment { first: @end, last, line })
  }

  @end = last + 1
}

// Follows another curve from this one's end to that one's.
pub fn Curve.extend_along(edit self, other: Curve) {
  require @end >= other.start
  claim @continues(old self, other.end - 1)
  claim every level in old @end..other.end { @meets(other, level) }

  for at, segment in other.segments {
    invariant @continues(old self, end_of(other.start, other.segments, at) - 1)
    invariant every level in old @end..@end { @meets(other, level) }

    @extend_to(segment.last, segment.line)
  }
}

// Keeps the curve up to and including edge, and replaces the rest with the highest line of this
// slope that's nowhere above it.
pub fn Curve.straightened_after(self, edge: Int, slope: Rate) -> Curve {
  proved require @fits() and edge <= max_total and slope * (@end - 1) <= max_total
  claim never panics
  claim result.is_under(self) and result.end == @end
  claim every level in @start..@end {
    if level <= edge { result.meets(self, level) } else { @touches(result.line_at(level), slope) }
  }

  var straightened = Curve.empty(@start), base = Int.max_value()
  for at, segment in @segments {
    invariant straightened.end == max(@start, min(end_of(@start, @segments, at), edge + 1))
    invariant every level in @start..straightened.end { straightened.meets(self, level) }
    invariant every level in max(@start, edge + 1)..end_of(@start, @segments, at) {
      base + slope * level <= @value(level)
    }

    invariant if end_of(@start, @segments, at) <= max(@start, edge + 1) {
      base == Int.max_value()
    } else {
      @touches(Line { base, slope }, slope)
    }

    straightened.extend_to(min(segment.last, edge), segment.line)
    if segment.last <= edge { continue }

    // The gap between two lines is least at one end or the other.
    level = if segment.line.slope >= slope { max(segment.first, edge + 1) } else { segment.last }
    proof @gap_is_least(at, max(segment.first, edge + 1), level, slope)
    base = min(base, segment.line.at(level) - slope * level)
  }

  straightened.extend_to(@end - 1, Line { base, slope })
  straightened
}

// Has one line for each run of segments that it can understate by no more than the tolerance,
// without going below 0.
pub fn Curve.outlined(self, tolerance: Int) -> Curve {
  proved require @is_safe_to(@end - 1) and 0 <= tolerance <= max_total
  claim never panics
  claim result.is_under(self) and result.end == @end and @is_outlined_by(result)

  // The run's line starts at the outline's end, and `error` is the most that it understates by.
  var outline = Curve.empty(@start), line = Line { base: 0, slope: 0 }, error = 0
  for at, segment in @segments {
    invariant @is_outlined_by(outline) and 0 <= error <= tolerance
    invariant @start <= outline.end <= end_of(@start, @segments, at)
    invariant @is_over(line, outline.end, end_of(@start, @segments, at))
    invariant line.slope == 0 or @has_slope(line.slope)
    invariant 0 <= line.value(outline.end) <= max_total and line.slope * (@end - 1) <= max_total

    proof @gaps_are_at_ends(at, line)
    first_gap = segment.line.at(segment.first) - line.at(segment.first)
    last_gap = segment.line.at(segment.last) - line.at(segment.last)
    drop = max(-min(first_gap, last_gap), 0)
    error = max(error, max(first_gap, last_gap)) + drop
    if error <= tolerance and drop <= line.at(outline.end) {
      line.base -= drop
    } else {
      outline.extend_to(segment.first - 1, line)
      line = segment.line
      error = 0
    }
  }

  outline.extend_to(@end - 1, line)
  outline
}

// At each level, has what's left of `total` after this curve's cost at `top - level`.
pub fn Curve.mirrored(self, top: Int, total: Int) -> Curve {
  proved require @is_safe_to(top) and 0 <= total <= max_total
  claim never panics
  claim result.start == top - @end + 1 and result.end == top - @start + 1
  claim every level in result.start..result.end { result.mirrors(self, top, total, level) }

  var mirror = Curve.empty(top - @end + 1)
  for at, segment in reverse @segments {
    invariant mirror.start == top - @end + 1
      and mirror.end == top - end_of(@start, @segments, at) + 1

    prove @line_at(segment.first) == segment.line
    line = Line { base: total - segment.line.at(top), slope: segment.line.slope }
    mirror.extend_to(top - segment.first, line)
  }

  mirror
}

// Has the lower cost wherever both curves have one, and goes as far as the longer of them.
pub fn lower_of(a: Curve, b: Curve) -> Curve {
  require a.start == b.start
  proved require a.fits() and b.fits()
  claim never panics
  claim result.is_under(a) and result.is_under(b) and result.end == max(a.end, b.end)
  claim every level in result.start..result.end { result.meets(a, level) or result.meets(b, level) }
  claim if a.rises() and b.rises() { result.rises() }

  var lower = Curve.empty(a.start), in_a = 0, in_b = 0
  lower.segments.reserve(a.segments.size + b.segments.size)
  while in_a < a.segments.size and in_b < b.segments.size {
    invariant lower.start == a.start and lower.is_under_so_far(a) and lower.is_under_so_far(b)
    invariant a.is_in_segment(lower.end, in_a) and b.is_in_segment(lower.end, in_b)

    one = a.segments[in_a]
    other = b.segments[in_b]
    last = min(one.last, other.last)
    lower.extend_by_lower(last, one.line, other.line)
    if one.last == last { in_a += 1 }
    if other.last == last { in_b += 1 }
  }

  if in_a < a.segments.size { lower.extend_along(a) } else { lower.extend_along(b) }
  lower
}

// Like extend_to, but follows whichever line is lower at each level.
fn Curve.extend_by_lower(edit self, last: Int, a: Line, b: Line) {
  require last >= @end
  proved require a.fits(@end) and a.fits(last) and b.fits(@end) and b.fits(last)
  claim never panics
  claim @continues(old self, last)
  claim every level in old @end..last + 1 { @value(level) == min(a.value(level), b.value(level)) }
  claim every level in old @end..last + 1 { @line_at(level) == a or @line_at(level) == b }

  // Where two lines cross, the steeper one is the lower before that, and the flatter one after.
  (steep, flat) = if a.slope >= b.slope { (a, b) } else { (b, a) }
  if flat.at(@end) <= steep.at(@end) {
    @extend_to(last, flat)
  } else if steep.at(last) <= flat.at(last) {
    prove every level in @end..last + 1 { steep.value(level) <= flat.value(level) }
    @extend_to(last, steep)
  } else {
    crossing = (flat.base - steep.base).floor_div(steep.slope - flat.slope)
    prove every level in @end..last + 1 {
      (steep.value(level) <= flat.value(level)) == (level <= crossing)
    }

    @extend_to(crossing, steep)
    @extend_to(last, flat)
  }
}
