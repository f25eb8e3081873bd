import ./tests/samples { even_problem }
import ./tests/searches { search_of }

// Time and memory go by segments. With quantities this large, a cost seldom changes course at two
// levels in a row. A splinter of one level can be left where two lines tie, but they mustn't breed.
test "a curve's segments don't break up into single levels" {
  problem = even_problem(u64(each(0..40)), days: 60)
  for curve in search_of(problem).curves_by_window(max_total) {
    splinters = curve.segments.count(segment => segment.first == segment.last)
    expect splinters <= 2 + curve.segments.size / 3
  }
}
