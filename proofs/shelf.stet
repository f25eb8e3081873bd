// Terms and lemmas for the proofs about the shelf.

part of shelf

// Whether they're listed in the order that settles ties of age.
pub spec fn are_ranked(supplies: [Supply]) -> Bool {
  every at, supply in supplies {
    every earlier in 0..at {
      rules.rank(supplies[earlier].source) < rules.rank(supply.source)
    }
  }
}

pub spec fn are_in_range(supplies: [Supply]) -> Bool {
  every supply in supplies { supply.arrives >= rules.earliest_arrival }
}

pub spec fn are_in_order(supplies: [Supply]) -> Bool {
  every at, supply in supplies {
    every earlier in 0..at {
      rules.goes_before(supplies[earlier], supply) and supplies[earlier].source != supply.source
    }
  }
}

// The earliest arrival that's still usable in this period.
pub spec fn Shelf.first_fresh(self, period: Int) -> Int {
  if @life is some(life) { period - life + 1 } else { rules.earliest_arrival }
}

// Whether the supplies that it has passed over are used up or have expired by this period, and
// what's left of them is counted.
pub spec fn Shelf.is_at(self, period: Int) -> Bool {
  @oldest <= @supplies.size
    and @expired == @supplies[..@oldest].sum(supply => supply.quantity)
    and every at in 0..@oldest {
      @supplies[at].quantity == 0 or @supplies[at].arrives < @first_fresh(period)
    }
}

spec fn Shelf.is_fresh_in(self, period: Int) -> Bool {
  every at, supply in @supplies {
    if at >= @oldest { supply.arrives >= @first_fresh(period) }
  }
}

// Whether the supplies differ only by what the draws took from them.
pub spec fn gave(before: [Supply], after: [Supply], draws: [Draw]) -> Bool {
  after.size == before.size and every at, supply in before {
    after[at].source == supply.source
      and after[at].arrives == supply.arrives
      and after[at].quantity == supply.quantity - rules.drawn(draws, supply.source)
  }
}

// Whether the units that were taken are the oldest of those that arrived in `fresh` or later.
pub spec fn took_oldest(before: [Supply], after: [Supply], fresh: Int, taken: Int) -> Bool {
  every until: i128 {
    units_before(after, until) == max(
      units_before(before, until) - taken,
      min(units_before(before, until), units_before(before, fresh)),
    )
  }
}

// Whether a draw is from a usable supply, and nothing usable is left ahead of that.
pub spec fn Shelf.could_give(self, draw: Draw, period: Int) -> Bool {
  draw.quantity > 0 and any at, supply in @supplies {
    at <= @oldest
      and supply.source == draw.source
      and @first_fresh(period) <= supply.arrives <= period
  }
}

proof fn Shelf.counts_expired(self, period: Int) {
  require @is_at(period) and @is_fresh_in(period)
  claim @expired == units_before(@supplies, @first_fresh(period))
}

proof fn Shelf.oldest_is_next(self, period: Int) {
  require @is_at(period) and @is_fresh_in(period) and @oldest < @supplies.size

  spec next = @supplies[@oldest]
  spec fresh = @first_fresh(period)
  claim every until: i128 {
    if until <= next.arrives {
      units_before(@supplies, until) <= units_before(@supplies, fresh)
    } else {
      units_before(@supplies, until) >= units_before(@supplies, fresh) + next.quantity
    }
  }
}

proof fn Shelf.counts_usable(self, period: Int) {
  require @is_at(period) and period >= 0

  spec usable = units_before(@supplies, period + 1) - units_before(@supplies, @first_fresh(period))
  claim usable >= 0
  claim if @oldest == @supplies.size or @supplies[@oldest].arrives > period { usable == 0 }
}
