// Terms and lemmas for the proofs about curves.

part of curve

// Where the first few segments end.
pub spec fn end_of(start: Int, segments: [Segment], count: Int) -> Int {
  if 1 <= count <= segments.size { segments[count - 1].last + 1 } else { start }
}

pub spec fn line_in(segments: [Segment], level: Int) -> Line {
  last = segments.last() else return Line { base: 0, slope: 0 }
  if level >= last.first { last.line } else { line_in(segments[..segments.size - 1], level) }
}

pub spec fn follows(segments: [Segment], segment: Segment) -> Bool {
  every level in segment.first..segment.last + 1 { line_in(segments, level) == segment.line }
}

spec fn Curve.is_under_so_far(self, other: Curve) -> Bool {
  every level in @start..@end { @value(level) <= other.value(level) }
}

// Whether a level is in this segment, or just past the curve if there's no such segment.
spec fn Curve.is_in_segment(self, level: Int, at: Int) -> Bool {
  if 0 <= at < @segments.size {
    @segments[at].first <= level <= @segments[at].last
  } else {
    level == @end
  }
}

pub proof fn Curve.has_segment_for(self, level: Int) {
  require @start <= level < @end
  claim any segment in @segments { segment.first <= level <= segment.last }
}

// A segment is nearest to a flatter line at its start, and to a steeper one at its end.
proof fn Curve.gap_is_least(self, at: Int, first: Int, level: Int, slope: Int) {
  require 0 <= at < @segments.size

  spec segment = @segments[at]

  require segment.first <= first <= segment.last
  require level == if segment.line.slope >= slope { first } else { segment.last }

  claim @line_at(level) == segment.line
  claim every other in first..segment.last + 1 {
    segment.line.value(level) - slope * level + slope * other <= @value(other)
  } by {
    prove @line_at(other) == segment.line
  }
}

// Whether a line is at or under the curve at each of these levels.
spec fn Curve.is_over(self, line: Line, from: Int, until: Int) -> Bool {
  every level in from..until { line.value(level) <= @value(level) }
}

// Whether an outline, as far as it goes, is from 0 up to this curve, and is level or has its
// slopes.
pub spec fn Curve.is_outlined_by(self, outline: Curve) -> Bool {
  outline.start == @start and every level in @start..outline.end {
    0 <= outline.value(level) <= @value(level)
      and (outline.line_at(level).slope == 0 or @has_slope(outline.line_at(level).slope))
  }
}

// The gap between two lines is least at one end or the other.
proof fn Curve.gaps_are_at_ends(self, at: Int, line: Line) {
  require 0 <= at < @segments.size

  spec segment = @segments[at]
  claim @line_at(segment.first) == segment.line == @line_at(segment.last)
  claim every level in segment.first..segment.last + 1 {
    @value(level) - line.value(level) >= min(
      segment.line.value(segment.first) - line.value(segment.first),
      segment.line.value(segment.last) - line.value(segment.last),
    )
  } by {
    prove @line_at(level) == segment.line
  }
}

pub spec fn Curve.mirrors(self, other: Curve, top: Int, total: Int, level: Int) -> Bool {
  @value(level) == total - other.value(top - level)
    and @line_at(level).slope == other.line_at(top - level).slope
}
