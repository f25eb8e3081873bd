# lotsize
Decides in which periods to order or produce, and how much, by weighing a fixed cost for each batch against the cost of holding things early. It returns the cheapest schedule, or names the earliest period that must fall short.

Add it to your project with `stet add PATH/TO/THIS/FOLDER local/lotsize`, and then:

```stet
import local/lotsize { Problem, cheapest_plan }

fn main() {
  problem = Problem { demand: [40, 25, 30, 90], order_cost: 4000, holding_cost: 35 }
  plan = cheapest_plan(problem) catch e {
    Console.print("There's no plan: {e}")
    return
  }

  for order in plan.orders { Console.print("Order {order.quantity} in period {order.placed}") }
  Console.print("The total is {plan.costs.total} cents")
}
```
```text
Order 95 in period 0
Order 90 in period 3
The total is 10975 cents
```

demo/main.stet uses more of the options, and prints a whole plan.

## The problem
Periods are numbered from 0. Quantities and money are whole numbers that can't be negative, so choose a unit of money that's small enough for your holding cost. A negative number panics: check one from outside with `Quantity.of(n)` or `Money.of(n)`.

| Field | Default | Meaning |
|-|-|-|
| `demand` | | The units that each period needs. |
| `order_cost` | | The fixed charge for each order. A period has at most one. |
| `holding_cost` | | The charge for each unit of each period's closing stock, including the last period's. |
| `unit_price` | 0 | The price of a unit, before any discount. |
| `discounts` | none | Each `Discount { from, unit_price }` is the price of every unit in an order of at least `from`. They can be in any order. |
| `delay` | 0 | The periods from placing an order to its arrival. The first can be placed in period 0, and an arrival can be used at once. |
| `min_batch`, `max_batch` | no limit | The limits on an order's size. |
| `shelf_life` | no limit | The periods in which stock can be used, counting the one in which it arrives. At least 1. |
| `starting_stock` | 0 | What's in stock when period 0 opens. |
| `starting_stock_age` | 0 | How many periods before period 0 that stock arrived. |

## The plan
| Field | What it has |
|-|-|
| `orders` | Each order's `placed` and `arrives` periods, `quantity` and `unit_price`. |
| `periods` | Each period's `opening`, `arrivals`, `demand`, `closing`, `expired` and `served_by`. |
| `costs` | `ordering`, `purchase`, `holding` and `total`. |

`served_by` lists a `quantity` from each `source`, which is `:starting_stock` or `:order(i)` for `orders[i]`. The oldest usable stock goes first.

A minimum batch or a discount can make a plan buy more than it uses. Nothing is thrown away: units that expire stay in `closing` and go on paying for storage, and `expired` says how many of them there are so far.

## When there's no plan
- `Shortfall { period, missing }` names the earliest period that must fall short, and by how many units.
- `InvalidProblem` is `:min_batch_above_max`, `:discount_raises_price(i)` for `discounts[i]`, or `:too_large` if a cautious estimate of the costs or stock passes 10^18. The first of these that applies is given.

That estimate is `units × rate + periods × order_cost`:
- `units` is the starting stock and all the demand, plus for each period the largest of `min_batch`, any discount's `from`, and 1.
- `rate` is `unit_price + periods × holding_cost + order_cost / max_batch`, rounded down, and at least 1.

## Speed
The search handles whole ranges of stock levels at once, so a demand in the billions is no obstacle. bench/main.stet times it on about a million units a period, with two discounts and a minimum batch:

| | 365 periods | 1,000 | 10,000 |
|-|-|-|-|
| No maximum batch | 1 ms | 4 ms | 20 ms |
| A maximum batch | 7 to 40 ms | 20 to 110 ms | about 1 s |
| A maximum batch, and free storage | 12 ms | 75 ms | 7 s |
| A maximum batch, and an order costs as much as storing it for 125 periods | 1 s | 8 s | over 40 s |
| The same, for 1,250 periods | 6 s | over 40 s, and 2 GB | not tried |

The last rows are slow because a great many ways to fill the batches cost almost the same.

## What's proved and what's tested
The proofs are about calls of `cheapest_plan` that return a plan or a shortfall. rules.stet has their exact terms.

Proved:
- Closing stock is opening stock plus arrivals minus demand, and each period opens with what the last one closed with.
- Every order is within the batch limits, allows for the delay, and has the best price that its size qualifies for.
- The cost breakdown is what those orders and that stock add up to.
- No order, nor the starting stock, serves more units than it had.
- No schedule that meets the demand costs less than the minimum that the search finds. Here a schedule meets the demand if no run of periods needs more than all the stock that's usable in that run.
- A shortfall names the earliest period: no schedule serves it along with those before it, and ordering as much as possible serves all of those before it.

Checked on every call, with a panic if it ever failed:
- Every period's demand is served in full, from stock that has arrived and hasn't passed its shelf life, and stock is never negative.
- The plan costs no more than that minimum, so it's the cheapest.

Only tested, mostly against a planner that tries every schedule of a small problem:
- A valid problem whose demand can be met does get a plan, with no panic or overflow.
- The oldest stock is used first, `expired` and `missing` are right, and ties are settled the same way each time.
- Which discounts and sizes are refused as invalid.
