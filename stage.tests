type Small = Int where 0 <= it <= 6
data Stretch { length: Small, jump: Small, slope: Small }
data Terms { least: Small, spread: Small, fixed: Small, rate: Small }

// A curve that never falls, as in the search.
fn rising_curve(stretches: [Stretch]) -> Curve {
  var curve = Curve.empty(2), cost = 0
  for stretch in stretches.first_items(6) {
    line = Line { base: cost + stretch.jump - stretch.slope * curve.end, slope: stretch.slope }
    curve.extend_to(curve.end + stretch.length, line)
    cost = line.at(curve.end - 1)
  }

  curve
}

fn offer_of(terms: Terms) -> Offer {
  least = terms.least + 1
  Offer { least, most: least + terms.spread, fixed: terms.fixed, rate: terms.rate }
}

// Tries every quantity, and returns the least cost with the smallest quantity that gives it.
fn best_by_trial(before: Curve, offers: [Offer], level: Int) -> (Int, Int)? {
  var tried = List<(Int, Int)>()
  if before.cost_at(level) is some(cost) { tried.push((cost, 0)) }
  for offer in offers {
    for quantity in offer.least..=offer.most {
      cost = before.cost_at(max(level - quantity, before.start)) else continue
      tried.push((cost + offer.fixed + offer.rate * quantity, quantity))
    }
  }

  tried.min()
}

test "a stage agrees with trying every quantity" (
  stretches: List<Stretch>,
  terms: List<Terms>,
  demand: Small,
  headroom: Small,
) {
  before = rising_curve(stretches)
  floor = before.start + demand
  stage = Stage { floor, ceiling: max(floor, before.end) + headroom, offers: terms.map(offer_of) }
  after = stage.advance(before)
  expect after.start == floor and after.end <= stage.ceiling + 1

  for level in floor..=stage.ceiling {
    best = best_by_trial(before, stage.offers, level)
    expect after.cost_at(level) == best.map(found => found.0)
    if best is some((budget, quantity)) {
      expect stage.retrace(before, Goal { level, budget })?.quantity == quantity
    }
  }
}
