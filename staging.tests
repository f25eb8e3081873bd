import ./needs { needs_of }

fn stages_of(problem: Problem) -> List<Stage> { stages_for(problem, needs_of(problem)) }

test "levels that are too low to get through closed periods aren't searched" {
  problem = Problem {
    demand: List.filled(6, 6),
    order_cost: 1,
    holding_cost: 1,
    closed_periods: [4, 3],
  }

  expect stages_of(problem).map(stage => stage.floor) == [6, 12, 30, 30, 30, 36]
  expect stages_of(Problem { ..problem, max_batch: 11 }).map(stage => stage.floor)
    == [8, 19, 30, 30, 30, 36]
}

test "levels with over two full batches to spare aren't searched, unless storage is free" {
  problem = Problem { demand: List.filled(8, 4), order_cost: 1, holding_cost: 1, max_batch: 5 }
  expect stages_of(problem).map(stage => stage.ceiling) == [14, 18, 22, 26, 30, 32, 32, 32]
  expect stages_of(Problem { ..problem, holding_cost: 0 }).all(stage => stage.ceiling == 32)
}
