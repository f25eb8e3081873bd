# lotsize
Decides in which periods to order or produce, and how much, by weighing a fixed cost for each batch against the cost of holding things early. It returns the cheapest schedule, or names the earliest period that must fall short.

Add it to your project with `stet add PATH/TO/THIS/FOLDER local/lotsize`, and then:

```stet
import local/lotsize { Problem, cheapest_plan }

fn main() {
  problem = Problem { demand: [40, 25, 30, 90], order_cost: 4000, holding_cost: 35 }
  plan = cheapest_plan(problem) catch e {
    Console.print("There's no plan: {e}")
    return
  }

  for order in plan.orders { Console.print("Order {order.quantity} in period {order.placed}") }
  Console.print("The total is {plan.costs.total} cents")
}
```
```text
Order 95 in period 0
Order 90 in period 3
The total is 10975 cents
```

demo/main.stet uses more of the options, and prints a whole plan.

## The problem
Periods are numbered from 0. Quantities and money are whole numbers that can't be negative, so choose a unit of money that's small enough for your holding cost. A negative number panics: check one from outside with `Quantity.of(n)` or `Money.of(n)`.

| Field | Default | Meaning |
|-|-|-|
| `demand` | | The units that each period needs. |
| `order_cost` | | The fixed charge for each order. A period has at most one. |
| `holding_cost` | | The charge for each unit of each period's closing stock, including the last period's. |
| `unit_price` | 0 | The price of a unit, before any discount. |
| `discounts` | none | Each `Discount { from, unit_price }` is the price of every unit in an order of at least `from`. They can be in any order. |
| `delay` | 0 | The periods from placing an order to its arrival. The first can be placed in period 0, and an arrival can be used at once. |
| `min_batch`, `max_batch` | no limit | The limits on an order's size. |
| `shelf_life` | no limit | The periods in which stock can be used, counting the one in which it arrives. At least 1. |
| `starting_stock` | 0 | What's in stock when period 0 opens. |
| `starting_stock_age` | 0 | How many periods before period 0 that stock arrived. |

## The plan
| Field | What it has |
|-|-|
| `orders` | Each order's `placed` and `arrives` periods, `quantity` and `unit_price`. |
| `periods` | Each period's `opening`, `arrivals`, `demand`, `closing`, `expired` and `served_by`. |
| `costs` | `ordering`, `purchase`, `holding` and `total`. |

`served_by` lists a `quantity` from each `source`, which is `:starting_stock` or `:order(i)` for `orders[i]`. The oldest usable stock goes first.

A minimum batch or a discount can make a plan buy more than it uses. Nothing is thrown away: units that expire stay in `closing` and go on paying for storage, and `expired` says how many of them there are so far.

## When there's no plan
- `Shortfall { period, missing }` names the earliest period that must fall short, and by how many units.
- `InvalidProblem` is `:min_batch_above_max`, `:discount_raises_price(i)` for `discounts[i]`, or `:too_large` if a cautious estimate of the costs or stock passes 10^18. The first of these that applies is given. A discount raises the price if it's above `unit_price`, or above another discount whose `from` is no larger.

That estimate is `units × rate + periods × order_cost`:
- `units` is the starting stock and all the demand, plus for each period the largest of `min_batch`, any discount's `from`, and 1.
- `rate` is `unit_price + periods × holding_cost + order_cost / max_batch`, rounded down, and at least 1.

## Speed
The search handles whole ranges of stock levels at once, so a demand in the billions is no obstacle. bench/main.stet times it on about a million units a period, with two discounts and a minimum batch:

| | 365 periods | 1,000 | 10,000 |
|-|-|-|-|
| No maximum batch | 2 ms | 4 ms | 50 ms |
| A maximum batch | 10 ms | 30 ms | under 1 s |
| A maximum batch, and free storage | 12 ms | 75 ms | 12 s |
| A maximum batch, and an order costs as much as storing it for 125 periods | 1 s | 15 s | over 40 s |
| The same, for 1,250 periods | 9 s | over 40 s | not tried |

The last rows are slow because a great many ways to fill the batches cost almost the same. Expect that with a maximum batch when storage is free, or when an order costs as much as storing a period's demand for about 100 periods or more. A year or two of days can then take over 10 s and a gigabyte.

## What's proved and what's tested
The claims are on `cheapest_plan`, and are proved for every problem. rules.stet has their exact terms, and shares no code with the planner.

A schedule *meets the demand* if its orders can be placed, and there's some way to serve each period in full from stock that has arrived and hasn't passed its shelf life, with no unit used twice. It needn't use the oldest stock first.

Proved of every call:
- It ends, and doesn't panic or overflow.
- It returns a plan exactly when the problem is valid and some schedule meets the demand.

Proved of a plan:
- Closing stock is opening stock plus arrivals minus demand, and is never negative. Each period opens with what the last one closed with.
- Every period's demand is served in full from fresh stock, and no order, nor the starting stock, serves more units than it had.
- A period only draws on an order if it leaves no older stock that it could use.
- `expired` is all that was left unused of the stock that's past its shelf life, and is never more than `closing`.
- Every order is within the batch limits, allows for the delay, and has the best price that its size qualifies for.
- The cost breakdown is what those orders and that stock add up to.
- No schedule that meets the demand costs less.

Proved of a refusal:
- A shortfall names the earliest period: no schedule serves it along with those before it, and ordering as much as possible serves all of those before it.
- With the earlier periods served, some schedule leaves that period just `missing` units short, and none does better.
- A problem is refused as invalid exactly for the reasons given above, with the first that applies.
- A problem is never `:too_large` if it has at most 1,000 periods, each demand, the starting stock, the minimum batch and each discount's `from` are at most a million, the unit price and the order cost are at most 100 million, and the holding cost is at most 100,000.

Where the proofs stop:
- They don't limit time or memory (see Speed), or rule out running out of stack. The one recursion halves a list, so it's fewer than 60 calls deep.
- They start from a `Problem`. Building one with a negative number panics, as does a shelf life of 0.
- They charge storage on expired stock, which is an open question in NOTES.md.

No rule depends on a check at run time. The code still has three calls of `panic` and its overflow guards, which `stet add` counts, but none can be reached. Your own `stet prove` proves part of the package again, which takes about 15 seconds the first time.

Only tested:
- Which of several equally cheap schedules is returned. It's compared with planners that try every quantity in every period, on problems of up to 29 periods.
- That `served_by` lists its draws oldest first.
- The wording of the failures' messages.
- That a year of ordinary demand is planned quickly, with or without peaks and batch limits.
