// A cost for each level in a range, kept as straight segments. Its size depends on how often the
// cost changes course, and not on how many levels there are.

pub data Line { base: Int, slope: Int }

pub fn Line.at(self, level: Int) -> Int { @base + @slope * level }

// The levels from first to last, both included.
pub data Segment { first: Int, last: Int, line: Line }

// Has a cost for each level in start..end.
pub type Curve {
  pub readonly start: Int,
  pub readonly end: Int,
  pub readonly segments: List<Segment>,
}

pub fn Curve.empty(start: Int) -> Curve { Curve { start, end: start, segments: [] } }

pub fn Curve.cost_at(self, level: Int) -> Int? {
  segment = try @segments.first_where(each => each.first <= level <= each.last)
  segment.line.at(level)
}

// Follows a line from the curve's end up to and including last, if it isn't there already.
pub fn Curve.extend_to(edit self, last: Int, line: Line) {
  if last < @end { return }

  if edit @segments.last() is some(segment) and segment.line == line {
    segment.last = last
  } else {
    @segments.push(Segment { first: @end, last, line })
  }

  @end = last + 1
}

// The part of the curve from a later start.
pub fn Curve.from(self, start: Int) -> Curve {
  require start >= @start

  var rest = Curve.empty(start)
  for segment in @segments { rest.extend_to(segment.last, segment.line) }
  rest
}

// Keeps the curve up to and including edge, and replaces the rest with the highest line of this
// slope that's nowhere above it.
pub fn Curve.straightened_after(self, edge: Int, slope: Int) -> Curve {
  var straightened = Curve.empty(@start), base = Int.max_value()
  for segment in @segments {
    straightened.extend_to(min(segment.last, edge), segment.line)
    if segment.last <= edge { continue }

    for level in [max(segment.first, edge + 1), segment.last] {
      base = min(base, segment.line.at(level) - slope * level)
    }
  }

  straightened.extend_to(@end - 1, Line { base, slope })
  straightened
}

// Has the lower cost wherever both curves have one, and goes as far as the longer of them.
pub fn lower_of(a: Curve, b: Curve) -> Curve {
  require a.start == b.start

  var lower = Curve.empty(a.start), in_a = 0, in_b = 0
  while in_a < a.segments.size and in_b < b.segments.size {
    one = a.segments[in_a]
    other = b.segments[in_b]
    last = min(one.last, other.last)
    lower.extend_by_lower(last, one.line, other.line)
    if one.last == last { in_a += 1 }
    if other.last == last { in_b += 1 }
  }

  for segment in a.segments[in_a..] { lower.extend_to(segment.last, segment.line) }
  for segment in b.segments[in_b..] { lower.extend_to(segment.last, segment.line) }
  lower
}

// Like extend_to, but follows whichever line is lower at each level.
fn Curve.extend_by_lower(edit self, last: Int, a: Line, b: Line) {
  require last >= @end

  // Where two lines cross, the steeper one is the lower before that, and the flatter one after.
  (steep, flat) = if a.slope >= b.slope { (a, b) } else { (b, a) }
  if flat.at(@end) <= steep.at(@end) {
    @extend_to(last, flat)
  } else if steep.at(last) <= flat.at(last) {
    @extend_to(last, steep)
  } else {
    crossing = (flat.base - steep.base).floor_div(steep.slope - flat.slope)
    @extend_to(crossing, steep)
    @extend_to(last, flat)
  }
}
