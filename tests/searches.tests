// Sets up a search as cheapest_plan does, for the tests that look inside one.

import ../needs { needs_of }
import ../problem { Problem }
import ../search { Search }
import ../shortfall { first_shortfall }

// Returns none if there's a shortfall, since there's then nothing to search for.
pub fn search_if_met(problem: Problem) -> Search? {
  needs = needs_of(problem)
  if first_shortfall(problem, needs) is none { Search(problem, needs) } else { none }
}

pub fn search_of(problem: Problem) -> Search {
  search_if_met(problem) else panic("the demand should be one that can be met")
}
