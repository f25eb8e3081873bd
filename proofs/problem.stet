// Why a problem of everyday size is never too large.

part of problem

proof fn everyday_size_fits(problem: Problem) {
  require rules.is_everyday_size(problem)
  claim rules.cautious_total(problem) <= max_total

  sum_bounds(problem.demand, demand => demand, 0, 1_000_000)
  prove 1 <= rules.overshoot(problem) <= 1_000_000
}
