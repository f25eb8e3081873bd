# lotsize
Decides in which periods to order or produce, and how much, by weighing a fixed cost for each batch against the cost of holding things early. It returns the cheapest schedule, or names the earliest period that must fall short. As periods pass, it can bring the problem up to date, so that you can plan again.

Add it to your project with `stet add PATH/TO/THIS/FOLDER local/lotsize`, and then:

```stet
import local/lotsize { PassedPeriod, Problem, carry_forward, cheapest_plan }

fn main() {
  problem = Problem { demand: [40, 25, 30, 90], order_cost: 4000, holding_cost: 35 }
  plan = cheapest_plan(problem) catch e {
    Console.print("There's no plan: {e}")
    return
  }

  for order in plan.orders { Console.print("Order {order.quantity} in period {order.placed}") }
  Console.print("The total is {plan.costs.total} cents")

  // A period has passed, and it used less than was expected.
  now = carry_forward(problem, [PassedPeriod { used: 32, ordered: 95 }]) catch e {
    Console.print("That can't be carried forward: {e}")
    return
  }

  for lot in now.lots { Console.print("There are {lot.quantity} left, of age {lot.age}") }
}
```
```text
Order 95 in period 0
Order 90 in period 3
The total is 10975 cents
There are 63 left, of age 1
```

demo/main.stet uses more of the options, and prints a whole plan.

## The problem
Periods are numbered from 0. Quantities and money are whole numbers that can't be negative, so choose a unit of money that's small enough for your holding cost. A negative number panics: check one from outside with `Quantity.of(n)` or `Money.of(n)`.

| Field | Default | Meaning |
|-|-|-|
| `demand` | | The units that each period needs. |
| `order_cost` | | The fixed charge for each order. A period has at most one, not counting `deliveries`. |
| `holding_cost` | | The charge for each unit of each period's closing stock, including the last period's. |
| `unit_price` | 0 | The price of a unit, before any discount. |
| `discounts` | none | Each `Discount { from, unit_price }` is the price of every unit in an order of at least `from`. They can be in any order. |
| `delay` | 0 | The periods from placing an order to its arrival. The first can be placed in period 0, and an arrival can be used at once. |
| `min_batch`, `max_batch` | no limit | The limits on an order's size. |
| `shelf_life` | no limit | The periods in which stock can be used, counting the one in which it arrives. At least 1. |
| `starting_stock` | 0 | What's in stock when period 0 opens. |
| `starting_stock_age` | 0 | How many periods before period 0 that stock arrived. |
| `lots` | none | Each `Lot { quantity, age }` is more stock on hand, and behaves as the starting stock does. |
| `deliveries` | none | Each `Delivery { quantity, arrives }` is already ordered, and can arrive before the delay is up. |
| `closed_periods` | none | The periods in which no order may arrive. |

Lots and deliveries can be in any order, and can be empty. A delivery can't be changed or refused. It counts in its period's `arrivals`, and its shelf life starts then. It pays for storage, but has no order charge or price, and isn't among the plan's `orders`. Batch limits don't apply to it, and an order that arrives with it has limits and a discount that go by its own size. One that's due after the last period has no effect.

### Closed periods
List the periods in which you're closed, such as `closed_periods: [5, 6, 12, 13]` for the first two weekends of a plan whose period 0 is a Monday. The plan is the cheapest in which no order arrives in one of them. If that leaves no way to meet the demand, you get a `Shortfall`.

Only the arrival of the plan's orders is affected:
- An order can be placed in a closed period, and closed periods count toward the delay.
- A closed period's demand is still served, and stock still ages and pays for storage in it.
- A delivery that's due in a closed period still arrives then.

The list can be in any order, and can name a period more than once. One that's after the last period has no effect on the plan. The list never makes a problem invalid, and isn't part of the estimate below.

## The plan
| Field | What it has |
|-|-|
| `orders` | Each order's `placed` and `arrives` periods, `quantity` and `unit_price`. |
| `periods` | Each period's `opening`, `arrivals`, `demand`, `closing`, `expired` and `served_by`. |
| `costs` | `ordering`, `purchase`, `holding` and `total`. |

`served_by` lists a `quantity` from each `source`, which is `:starting_stock`, `:lot(i)` for `lots[i]`, `:delivery(i)` for `deliveries[i]`, or `:order(i)` for the plan's `orders[i]`. The oldest usable stock goes first. Equally old stock goes in that order, with lots and deliveries as they're listed.

A minimum batch or a discount can make a plan buy more than it uses. Nothing is thrown away: units that expire stay in `closing` and go on paying for storage, and `expired` says how many of them there are so far.

## When there's no plan
- `Shortfall { period, missing }` names the earliest period that must fall short, and by how many units.
- `InvalidProblem` is `:min_batch_above_max`, `:discount_raises_price(i)` for `discounts[i]`, or `:too_large` if a cautious estimate of the costs or stock passes 10^18. The first of these that applies is given. A discount raises the price if it's above `unit_price`, or above another discount whose `from` is no larger.

That estimate is `units × rate + periods × order_cost`:
- `units` is the starting stock, the lots, the deliveries that are due by the last period and all the demand, plus for each period the largest of `min_batch`, any discount's `from`, and 1.
- `rate` is `unit_price + periods × holding_cost + order_cost / max_batch`, rounded down, and at least 1.

## Carrying forward
`carry_forward(problem, passed)` takes a `PassedPeriod { used, ordered }` for each period since period 0, with what you really used and ordered in it. That can be none of the periods, or all of them. It returns the problem as it stands now, to edit or to plan:
- The passed periods are dropped, and the rest are numbered from 0. Costs and terms stay the same.
- Closed periods that have passed are dropped. The rest get their new numbers, even if they're after the last period, and stay in the order that you listed them, with any repeats.
- What you ordered arrives after the delay, even if it's outside the batch limits or you're closed then. What you used came from the oldest usable stock.
- Everything on hand, expired or not, becomes a lot with its true age. The starting stock and its age become 0.
- Everything yet to arrive becomes a delivery, even if it's due after the last period.
- Lots come oldest first and deliveries soonest first, with ties as in `served_by`. Nothing is merged, and empty ones are left out.

If everything went as planned, planning again gives the rest of the same plan, unless the problem is now `:too_large`.

It fails with the first of these that applies:
1. `CannotCarry.too_many_periods`, if more periods have passed than the problem has.
2. `InvalidProblem`, as for a plan.
3. `Shortfall { period, missing }`, for the earliest period that used more than the fresh stock there was. The period has its old number.
4. `CannotCarry.age_too_large`, if the age of some stock that's left doesn't fit in an Int.

## Speed
The search handles whole ranges of stock levels at once, so a demand in the billions is no obstacle. bench/main.stet times it on about a million units a period, with two discounts and a minimum batch:

| | 365 periods | 1,000 | 10,000 |
|-|-|-|-|
| No maximum batch | 2 ms | 4 ms | 50 ms |
| A maximum batch | 10 ms | 30 ms | under 1 s |
| A maximum batch, and as many lots and deliveries as periods | 10 ms | 30 ms | under 1 s |
| A maximum batch, and closed at weekends or for two weeks each summer | 10 ms | 30 ms | under 1 s |
| A maximum batch that's just under four days of an even demand | 2 ms | 4 ms | 60 ms |
| A maximum batch, and just one discount, for being within 10 units of it | 40 ms | 0.1 s | 1 s |
| A maximum batch, and an order costs as much as storing it for 125 periods | 40 ms | 0.1 s | 2 s |
| The same, for 1,250 periods | 40 ms | 0.1 s | 4 s |
| A maximum batch, and free storage | 30 ms | 0.1 s | 6 to 12 s |

The hardest problems have a maximum batch, and a great many ways to fill the batches that cost almost the same. That's so if the minimum or a discount is very near the maximum, or if a full batch is very near a whole number of days' demand. Two years of such days usually take well under a second. Of about 3,900 that were drawn to be hard, 98% did, and all but the one below took at most about 5 s and 200 MB.

These can still be slow:
- **Long price lists.** With a maximum batch, a year took 0.3 s with 30 discounts, 5 s with 100 and 35 s with 300. With no maximum, 300 took 1 s.
- **Several discounts that all start within about 1% of the maximum.** This is rare. The worst that was found had five such discounts, the last for one unit under the maximum, and two years took 90 s and 1.3 GB.
- **Free storage, or orders that cost about 100 periods' storage or more,** with a maximum batch. Most take under a second, but with discounts near the maximum, two years can take over 10 s and hundreds of megabytes.
- **Much longer plans of the hard kinds.** Time grows faster than the number of periods, so ten years of days can take several seconds or much more.

## What's proved and what's tested
The claims are on `cheapest_plan` and `carry_forward`, and are proved for every problem. rules.stet has their exact terms, and shares no code with the planner.

A schedule *meets the demand* if its orders can be placed, none of them arrives in a closed period, and there's some way to serve each period in full from stock that has arrived and hasn't passed its shelf life, with no unit used twice. It needn't use the oldest stock first.

Proved of every call of `cheapest_plan`:
- It ends, and doesn't panic or overflow.
- It returns a plan exactly when the problem is valid and some schedule meets the demand.

Proved of a plan:
- Closing stock is opening stock plus arrivals minus demand, and is never negative. Period 0 opens with the starting stock and the lots, and each later one with what the last one closed with. Arrivals are the period's order and deliveries.
- Every period's demand is served in full from fresh stock, and no order, lot or delivery, nor the starting stock, serves more units than it had.
- The oldest usable stock is used first, with ties settled as under "The plan".
- `expired` counts exactly the unused units that are past their shelf life, and is never more than `closing`.
- Every order is within the batch limits, allows for the delay, and has the best price that its size qualifies for.
- No order arrives in a closed period. Such a period's arrivals are just the deliveries that are due in it.
- The cost breakdown is what those orders and that stock add up to.
- No schedule that meets the demand costs less.

Proved when there's no plan:
- A shortfall names the earliest period: no schedule serves it along with those before it, and ordering as much as possible serves all of those before it.
- `missing` is the least by which that period can fall short, once the earlier ones are served.
- A problem is refused as invalid exactly for the reasons given above, with the first that applies.
- A problem is never `:too_large` if it's within all of these limits:
  - 1,000 periods.
  - A million for each demand, the starting stock, the minimum batch and each discount's `from`.
  - A billion for the total of the lots and the deliveries that are due by the last period.
  - 100 million for the unit price and for the order cost, and 100,000 for the holding cost.

Proved of `carry_forward`:
- It ends, and doesn't panic or overflow.
- It's refused exactly for the reasons given above, with the first that applies. A shortfall has the earliest period, and just the units that were missing.
- The passed periods are dropped, the starting stock and its age are 0, and the costs and terms are the same.
- A period that's still to come is closed under its new number exactly if it was closed under its old one.
- No unit is lost or invented: the new lots and deliveries, plus what was used, add up to all that there was plus what was ordered.
- Every unit that's left keeps its true age or arrival period. This takes it that you really used the oldest usable stock first.

Where the proofs stop:
- They don't limit time or memory (see Speed), or rule out running out of stack. The one recursion halves a list, so it's fewer than 60 calls deep.
- They don't cover building the input. A negative number in a `Problem` or a `PassedPeriod` panics, as does a shelf life of 0.

No rule depends on a check at run time. The code still has two calls of `panic` and its overflow guards, which `stet add` counts, but none can be reached. Your own `stet prove` proves part of the package again, which takes about 30 seconds the first time.

Only tested:
- That planning again gives the rest of the same plan, if everything went as planned.
- Which of several equally cheap schedules is returned. It's compared with planners that try every quantity in every period, on problems of up to 29 periods.
- That `served_by` lists its draws oldest first.
- How `carry_forward` lists the stock: what's a lot and what's a delivery, their order, and that none is merged or empty. It's compared with a model that goes one period at a time.
- That `carry_forward` keeps the closed periods in their order, with any repeats.
- That a delivery or a closed period after the last period leaves the choice among equally cheap schedules alone, as do the closed periods' order and repeats.
- The wording of the failures' messages.
- That a year of ordinary demand is planned quickly, with or without peaks, batch limits, closed weekends or summer weeks, and hundreds of lots and deliveries.
- That a year or two is planned quickly when the minimum or a discount is just under the maximum, or a full batch is almost a whole number of days' demand. Memory is only measured by hand.
