// A term and a lemma for the proofs about a problem.

part of problem

proof fn everyday_size_fits(problem: Problem) {
  require rules.is_everyday_size(problem)
  claim rules.cautious_total(problem) <= max_total

  sum_bounds(problem.demand, demand => demand, 0, 1_000_000)
  prove 1 <= rules.overshoot(problem) <= 1_000_000
}

pub spec fn marks_closed(problem: Problem, is_closed: [Bool]) -> Bool {
  is_closed.size == problem.demand.size
    and every period, mark in is_closed { mark == rules.is_closed(problem, period) }
}
