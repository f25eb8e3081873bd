// Compares the package with the models.

import lotsize { Problem, Shortfall, cheapest_plan }

import ./audit { audit }
import ./model { Outcome, best_by_count, best_by_trial, delivered }
import ./samples { long_problem, small_problem, stocked, with_closures }

fn expect_outcome(problem: Problem, outcome: Outcome) {
  match outcome {
    :best(schedule) => {
      plan = cheapest_plan(problem)
      audit(problem, plan)
      expect plan.costs.total == schedule.cost
      for at, period in plan.periods {
        expect period.arrivals == schedule.arrivals[at] + delivered(problem, at)
      }
    }
    :short(period, missing) => expect cheapest_plan(problem) fails Shortfall { period, missing }
  }
}

// This also checks the quicker model, which the long problems rely on.
fn expect_agreement(problem: Problem) {
  outcome = best_by_trial(problem)
  expect_outcome(problem, outcome)
  expect best_by_count(problem) == outcome
}

test "it agrees with the model on a fixed set of problems" {
  expect_agreement(small_problem(u64(each(0..1000))))
}

test "it agrees with the model on generated problems" (seed: u64) {
  expect_agreement(small_problem(seed))
}

test "it agrees with the model on a fixed set of long problems" {
  problem = long_problem(u64(each(0..300)))
  expect_outcome(problem, best_by_count(problem))
}

test "it agrees with the model on generated long problems" (seed: u64) {
  problem = long_problem(seed)
  expect_outcome(problem, best_by_count(problem))
}

test "it agrees with the model on a fixed set of stocked problems" {
  seed = u64(each(0..1000))
  expect_agreement(stocked(small_problem(seed), seed))
}

test "it agrees with the model on generated stocked problems" (seed: u64) {
  expect_agreement(stocked(small_problem(seed), seed))
}

test "it agrees with the model on a fixed set of long stocked problems" {
  seed = u64(each(0..300))
  problem = stocked(long_problem(seed), seed, count: 6)
  expect_outcome(problem, best_by_count(problem))
}

test "it agrees with the model on a fixed set of problems with closed periods" {
  seed = u64(each(0..500))
  problem = with_closures(small_problem(seed), seed)
  expect_agreement(each(problem, stocked(problem, seed)))
}

test "it agrees with the model on generated problems with closed periods" (seed: u64) {
  expect_agreement(with_closures(stocked(small_problem(seed), seed), seed))
}

test "it agrees with the model on a fixed set of long problems with closed periods" {
  seed = u64(each(0..300))
  problem = with_closures(stocked(long_problem(seed), seed), seed)
  expect_outcome(problem, best_by_count(problem))
}
