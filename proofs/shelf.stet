// Terms and lemmas for the proofs about the shelf.

part of shelf

// Whether they're listed in the order that settles ties of age.
pub spec fn are_ranked(supplies: [Supply]) -> Bool {
  every at, supply in supplies {
    every earlier in 0..at {
      rules.rank(supplies[earlier].source) < rules.rank(supply.source)
    }
  }
}

pub spec fn are_in_range(supplies: [Supply]) -> Bool {
  every supply in supplies { supply.arrives >= rules.earliest_arrival }
}

pub spec fn are_in_order(supplies: [Supply]) -> Bool {
  every at, supply in supplies {
    every earlier in 0..at {
      rules.goes_before(supplies[earlier], supply) and supplies[earlier].source != supply.source
    }
  }
}

proof fn sorting_keeps_ranks(sorted: [Supply], listed: [Supply]) {
  require are_ranked(listed) and keeps_ties(sorted, listed, (a, b) => a.arrives < b.arrives)
  require every at, supply in sorted {
    every earlier in 0..at { sorted[earlier].arrives <= supply.arrives }
  }

  claim are_in_order(sorted)

  permutation_distinct(sorted, listed, supply => supply.source)
  prove every at, supply in sorted {
    every earlier in 0..at { rules.goes_before(sorted[earlier], supply) }
  } by {
    tied_items_kept_order(sorted, listed, earlier, at, (a, b) => a.arrives < b.arrives)
  }
}

// The earliest arrival that's still usable in this period.
pub spec fn Shelf.first_fresh(self, period: Int) -> Int {
  if @life is some(life) { period - life + 1 } else { rules.earliest_arrival }
}

// Whether the supplies that it has passed over are used up or have expired by this period, and
// what's left of them is counted.
pub spec fn Shelf.is_at(self, period: Int) -> Bool {
  @oldest <= @supplies.size
    and @expired == @supplies[..@oldest].sum(supply => supply.quantity)
    and every at in 0..@oldest {
      @supplies[at].quantity == 0 or @supplies[at].arrives < @first_fresh(period)
    }
}

spec fn Shelf.is_fresh_in(self, period: Int) -> Bool {
  every at, supply in @supplies {
    if at >= @oldest { supply.arrives >= @first_fresh(period) }
  }
}

// Whether the supplies differ only by what the draws took from them.
pub spec fn gave(before: [Supply], after: [Supply], draws: [Draw]) -> Bool {
  after.size == before.size and every at, supply in before {
    after[at].source == supply.source
      and after[at].arrives == supply.arrives
      and after[at].quantity == supply.quantity - rules.drawn(draws, supply.source)
  }
}

// Whether the units that were taken are the oldest of those that arrived in `fresh` or later.
pub spec fn took_oldest(before: [Supply], after: [Supply], fresh: Int, taken: Int) -> Bool {
  every until: i128 {
    units_before(after, until) == max(
      units_before(before, until) - taken,
      min(units_before(before, until), units_before(before, fresh)),
    )
  }
}

// Whether a draw is from a usable supply, and nothing usable is left ahead of that.
pub spec fn Shelf.could_give(self, draw: Draw, period: Int) -> Bool {
  draw.quantity > 0 and any at, supply in @supplies {
    at <= @oldest
      and supply.source == draw.source
      and @first_fresh(period) <= supply.arrives <= period
  }
}

pub proof fn units_never_fall(supplies: [Supply], earlier: Int, later: Int) {
  require earlier <= later
  claim 0 <= units_before(supplies, earlier) <= units_before(supplies, later)
}

proof fn Shelf.counts_expired(self, period: Int) {
  require @is_at(period) and @is_fresh_in(period)
  claim @expired == units_before(@supplies, @first_fresh(period))

  prove units_before(@supplies[..@oldest], @first_fresh(period)) == @expired
  prove units_before(@supplies[@oldest..], @first_fresh(period)) == 0
}

proof fn Shelf.has_none_before(self, period: Int, until: Int) {
  require @is_at(period) and (@oldest == @supplies.size or until <= @supplies[@oldest].arrives)
  claim units_before(@supplies, until) <= units_before(@supplies, @first_fresh(period))

  prove every supply in @supplies {
    if supply.arrives < until {
      supply.quantity == 0 or supply.arrives < @first_fresh(period)
    }
  }
}

proof fn Shelf.oldest_is_next(self, period: Int) {
  require @is_at(period) and @is_fresh_in(period) and @oldest < @supplies.size

  spec next = @supplies[@oldest]
  spec fresh = @first_fresh(period)
  claim every until: i128 {
    if until <= next.arrives {
      units_before(@supplies, until) <= units_before(@supplies, fresh)
    } else {
      units_before(@supplies, until) >= units_before(@supplies, fresh) + next.quantity
    }
  } by {
    if until <= next.arrives {
      @has_none_before(period, until)
    } else {
      units_never_fall(@supplies.without(@oldest), fresh, until)
    }
  }
}

proof fn Shelf.counts_usable(self, period: Int) {
  require @is_at(period) and period >= 0

  spec usable = units_before(@supplies, period + 1) - units_before(@supplies, @first_fresh(period))
  claim usable >= 0
  claim if @oldest == @supplies.size or @supplies[@oldest].arrives > period { usable == 0 }

  units_never_fall(@supplies, @first_fresh(period), period + 1)
  if @oldest == @supplies.size or @supplies[@oldest].arrives > period {
    @has_none_before(period, period + 1)
  }
}

// So a draw passes over nothing that it should have used first.
pub proof fn Shelf.drew_in_order(self, draw: Draw, period: Int) {
  require @is_at(period) and @could_give(draw, period)
  claim every supply in @supplies {
    every older in @supplies {
      if supply.source == draw.source and rules.goes_before(older, supply) {
        older.quantity == 0 or older.arrives < @first_fresh(period)
      }
    }
  }
}
