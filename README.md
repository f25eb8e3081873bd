# lotsize
This package decides in which periods to order or produce something, and how much. Every order has a fixed charge, but ordering ahead means paying for storage. You give it each period's demand and your costs, and it returns the cheapest schedule, or names the earliest period that must fall short. As periods pass, it can bring the problem up to date, so that you can plan again.

## Getting a plan
Add the package to your project with `stet add PATH/TO/THIS/FOLDER local/lotsize`. Then describe your `Problem`, and pass it to `cheapest_plan`:

```stet
import local/lotsize { Problem, cheapest_plan }

fn main() {
  problem = Problem { demand: [40, 25, 30, 90], order_cost: 4000, holding_cost: 35 }
  plan = cheapest_plan(problem) catch e {
    Console.print("There's no plan: {e}")
    return
  }

  for order in plan.orders { Console.print("Order {order.quantity} in period {order.placed}") }
  Console.print("The total is {plan.costs.total} cents")
}
```
```text
Order 95 in period 0
Order 90 in period 3
The total is 10975 cents
```

demo/main.stet uses more of the options, and prints a whole plan.

You can rely on the two functions `cheapest_plan` and `carry_forward`, and on the types that lotsize.stet exports, with their fields and cases. They're all described below. The rest of the package is private.

## The problem
Periods are numbered from 0. Quantities and money are whole numbers that can't be negative, so choose a unit of money that's small enough for your holding cost.

Units have the type `Quantity`, and costs and prices have the type `Money`. A delay, an age, a delivery's period and a closed period have the type `Periods`, and a shelf life is a `ShelfLife`. Each is an Int with a range, and a number outside that range panics. So check one from outside with `of`, as in `Quantity.of(n)`, which returns none if it's out of range.

| Field | Default | Meaning |
|-|-|-|
| `demand` | | The units that each period needs. |
| `order_cost` | | The fixed charge for each order. A period has at most one, not counting `deliveries`. |
| `holding_cost` | | The charge for each unit of each period's closing stock, including the last period's. |
| `unit_price` | 0 | The price of a unit, before any discount. |
| `discounts` | none | Each `Discount { from, unit_price }` is the price of every unit in an order of at least `from`. They can be in any order. |
| `delay` | 0 | The periods from placing an order to its arrival. The first can be placed in period 0, and an arrival can be used at once. |
| `min_batch`, `max_batch` | no limit | The limits on an order's size. |
| `shelf_life` | no limit | The periods in which stock can be used, counting the one in which it arrives. At least 1. |
| `starting_stock` | 0 | What's in stock when period 0 opens. |
| `starting_stock_age` | 0 | How many periods before period 0 that stock arrived. |
| `lots` | none | Each `Lot { quantity, age }` is more stock on hand, and behaves as the starting stock does. |
| `deliveries` | none | Each `Delivery { quantity, arrives }` is already ordered, and can arrive before the delay is up. |
| `closed_periods` | none | The periods in which no order may arrive. |

Lots and deliveries can be in any order, and can be empty. A delivery can't be changed or refused. It counts in its period's `arrivals`, and its shelf life starts then. It pays for storage, but has no order charge or price, and isn't among the plan's `orders`. Batch limits don't apply to it, and an order that arrives with it has limits and a discount that go by its own size. One that's due after the last period has no effect.

### Closed periods
List the periods in which you're closed, such as `closed_periods: [5, 6, 12, 13]` for the first two weekends of a plan whose period 0 is a Monday. The plan is the cheapest in which no order arrives in one of them. If that leaves no way to meet the demand, you get a `Shortfall`.

Closing only affects the arrival of the plan's orders. An order can be placed in a closed period, and closed periods count toward the delay. A closed period's demand is still served, its deliveries still arrive, and stock still ages and pays for storage in it.

To compute the list, make it a `List<Periods>`, as the example under "Carrying forward" does. It can be in any order, and can name a period more than once. One that's after the last period has no effect on the plan. The list never makes a problem invalid, and isn't part of the estimate below.

## The plan
A `Plan` has three fields.

| Field | What it has |
|-|-|
| `orders` | An `Order` for each order, with its `placed` and `arrives` periods, `quantity` and `unit_price`. |
| `periods` | A `Period` for each period, with its `opening`, `arrivals`, `demand`, `closing`, `expired` and `served_by`. |
| `costs` | The `Costs`, which are `ordering`, `purchase`, `holding` and `total`. |

A period's `arrivals` are its order and its deliveries. Its `served_by` is a list of `Draw { source, quantity }`, where the `Source` is `:starting_stock`, `:lot(i)` for `lots[i]`, `:delivery(i)` for `deliveries[i]`, or `:order(i)` for the plan's `orders[i]`. The oldest usable stock is used first, and listed first. Equally old stock goes in that order, with lots and deliveries as they're listed.

A minimum batch or a discount can make a plan buy more than it uses. Nothing is thrown away: units that expire stay in `closing` and go on paying for storage, and `expired` says how many of them there are so far.

## When there's no plan
`cheapest_plan` can fail in two ways:
- `Shortfall { period, missing }` names the earliest period that must fall short, and by how many units.
- `InvalidProblem` is `:min_batch_above_max`, `:discount_raises_price(i)` for `discounts[i]`, or `:too_large` if a cautious estimate of the costs or stock passes 10^18. The first of these that applies is given. A discount raises the price if it's above `unit_price`, or above another discount whose `from` is no larger.

That estimate is `units × rate + periods × order_cost`:
- `units` is the starting stock, the lots, the deliveries that are due by the last period and all the demand, plus for each period the largest of `min_batch`, any discount's `from`, and 1.
- `rate` is `unit_price + periods × holding_cost + order_cost / max_batch`, rounded down, and at least 1.

## Carrying forward
`carry_forward(problem, passed)` takes a `PassedPeriod { used, ordered }` for each period since period 0, with what you really used and ordered in it. That can be none of the periods, or all of them. It returns the problem as it stands now, to edit or to plan.

```stet
import local/lotsize { PassedPeriod, Periods, Problem, carry_forward, cheapest_plan }

fn main() {
  // Two weeks from a Monday, closed at weekends.
  days: List<Periods> = List.filled_by(14, day => day)
  problem = Problem {
    demand: List.filled(14, 10),
    order_cost: 4000,
    holding_cost: 35,
    closed_periods: days.filter(day => day % 7 >= 5),
  }

  // Monday has passed, and it used more than was expected.
  now = carry_forward(problem, [PassedPeriod { used: 18, ordered: 40 }])
  for lot in now.lots { Console.print("There are {lot.quantity} left, of age {lot.age}") }
  for order in cheapest_plan(now).orders {
    Console.print("Order {order.quantity} in {order.placed} days")
  }
}
```
```text
There are 22 left, of age 1
Order 48 in 2 days
Order 60 in 7 days
```

The new problem differs from the old in these ways:
- The passed periods are dropped, and the rest are numbered from 0. Costs and terms stay the same.
- Closed periods that have passed are dropped. The rest get their new numbers, even if they're after the last period, and stay in the order that you listed them, with any repeats.
- What you ordered arrives after the delay, even if it's outside the batch limits or you're closed then. What you used came from the oldest usable stock.
- Everything on hand, expired or not, becomes a lot with its true age. The starting stock and its age become 0.
- Everything yet to arrive becomes a delivery, even if it's due after the last period.
- Lots come oldest first and deliveries soonest first, with ties as in `served_by`. Nothing is merged, and empty ones are left out.

If everything went as planned, planning again gives the rest of the same plan, unless the problem is now `:too_large`.

It fails with the first of these that applies:
1. `CannotCarry.too_many_periods`, if more periods have passed than the problem has.
2. `InvalidProblem`, as for a plan.
3. `Shortfall { period, missing }`, for the earliest period that used more than the fresh stock there was. The period has its old number.
4. `CannotCarry.age_too_large`, if the age of some stock that's left doesn't fit in an Int.

## Speed
A year or two of days is planned in seconds and under a gigabyte, and usually in well under a second. That's so however near the minimum batch or a discount is to the maximum, and however near a full batch is to a whole number of days' demand. Large quantities, even in the billions, are no obstacle, and nor are lots, deliveries or closed periods.

There are four exceptions, which may be slower:
- **Storage is free.** Most such plans still take under a second. With discounts near the maximum batch, two years can take over 10 s and hundreds of megabytes.
- **An order costs about 100 periods' storage or more.** That's the cost of storing one period's demand for so long. These plans take about as long as those with free storage.
- **Several discounts start within about 1% of the maximum batch.** This is seldom slow, but two years with five such discounts have taken 90 s and 1.3 GB.
- **There are about a hundred discounts or more.** With a maximum batch, a year takes about 5 s with 100 discounts and 35 s with 300. With no maximum, 300 take about 1 s.

Longer plans can take longer too. An ordinary one of 10,000 periods takes under a second. But with an exception above, or a minimum or a discount very near the maximum, or a full batch very near a whole number of days' demand, time grows faster than the number of periods. Ten years of days can then take several seconds or much more. bench/main.stet times a range of problems on your own machine.

## What's proved and what's only tested
A *claim* is a statement about a function that's written beside its code. Stet's prover checks that it holds for every possible input, where a test only tries some. The claims on `cheapest_plan` and `carry_forward` are in lotsize.stet. Their exact terms are in rules.stet, which shares no code with the planner.

### Proved
**Both functions end, and neither panics or overflows.** `cheapest_plan` refuses a problem as invalid exactly for the reasons given above, with the first that applies.

**You get a plan whenever there is one, and no schedule that meets the demand costs less.** The problem has to be valid. A schedule *meets the demand* if its orders can be placed, none arrives in a closed period, and it can serve each period in full from stock that has arrived and hasn't expired, with no unit used twice. It needn't use the oldest stock first.

**The plan can be carried out.** Every order is within the batch limits and allows for the delay, and only deliveries arrive in a closed period. Every period is served in full from fresh stock, oldest first, with ties as under "The plan". No source serves more units than it had.

**The plan's numbers add up.** Period 0 opens with the starting stock and the lots, and each later one with the last one's closing stock. Closing stock is the opening stock plus the order and the deliveries, minus the demand, and it's never negative. `expired` counts exactly the unused units that are past their shelf life, and is never more than `closing`. Each order has the best price that its size qualifies for, and the costs are what the orders and the stock come to.

**A shortfall can't be avoided.** Ordering as much as possible serves every period before the one that's named, and no schedule serves that one as well. `missing` is the least by which it can fall short once the earlier ones are served.

**Carrying forward never loses, invents or freshens a unit.** The new lots and deliveries, plus what was used, add up to all that there was plus what was ordered. Each unit keeps its true age or arrival period, given that you really used the oldest usable stock first. The passed periods are dropped, the starting stock and its age become 0, the costs and terms stay the same, and you're closed on exactly the same days to come. It fails exactly for the reasons given above, with the first that applies, and a shortfall has the earliest period and just the units that were missing.

**A problem of everyday size is never `:too_large`.** That's one within all of these limits:

| What | At most |
|-|-|
| The number of periods | 1,000 |
| Each demand, the starting stock, the minimum batch and each discount's `from` | a million |
| The total of the lots and of the deliveries that are due by the last period | a billion |
| The unit price, and the order cost | 100 million |
| The holding cost | 100,000 |

The proofs don't limit time or memory, or rule out running out of stack, though the one recursion is fewer than 60 calls deep. Nor do they cover building the input, where a negative number or a shelf life of 0 panics.

No rule depends on a check at run time. `stet add` counts two calls of `panic` and some overflow guards, but none can be reached. Your own `stet prove` proves part of the package again, which takes about 30 seconds the first time.

### Only tested
- Planning again gives the rest of the same plan, if everything went as planned.
- Of equally cheap schedules, you get the one that NOTES.md describes. That choice isn't affected by a delivery or a closed period after the last period, or by the closed periods' order and repeats. It's compared with planners that try every quantity, on problems of up to 29 periods.
- The lists are laid out as described above. That covers the order of `served_by`, which stock `carry_forward` lists as lots and which as deliveries, their order, that none is merged or empty, and the closed periods' order and repeats.
- The failures' messages have the right wording.
- A year or two is planned quickly, on ordinary problems and on those with nearly full batches. Memory is only measured by hand.
