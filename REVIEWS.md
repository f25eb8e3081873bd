# Reviews
These are as they were written. The ticket "Full batches keep me waiting for minutes" has since fixed the second and third reviews' bugs, and settled the second's two questions as NOTES.md says. tests/batches.tests has their inputs.

## 2027-01-07, third review, of long plans and large quantities

### Bug found, not fixed
The second review's bug is still open too. This one needs no minimum batch, and no discount for a nearly full one.

1. **The same demand every day takes up to minutes and gigabytes, if a full batch is almost a whole number of days' demand.** Three years of days, with a truck that holds just under two days' worth:

   ```stet
   Problem {
     demand: List.filled(1095, 1_000_100),
     order_cost: 20_000_000,
     holding_cost: 1,
     unit_price: 10_000,
     discounts: [Discount { from: 1_500_000, unit_price: 9900 }],
     max_batch: 2_000_000,
   }
   ```

   The right answer is a total of 10,853,131,369,500, within seconds. With the quantities and the order cost divided by 100, it's the same problem in a larger unit. For that, `cheapest_plan` returns a hundredth of this total in 3 s, and a separate exact planner agrees. README.md says that large quantities are no obstacle. It warns of orders that cost about 100 periods' storage, and here one costs 20.

   `cheapest_plan` returned that total after **42 s and 3.9 GB**.

   | Change to that problem | Time | Memory |
   |-|-|-|
   | Five years | stopped, unfinished, at 136 s | 10 GB |
   | Two years | 11 s | 1.3 GB |
   | No discount | 22 s | 4.1 GB |
   | One year, a demand of 999,700 and an order cost of 50 million | 12 s | 1.2 GB |
   | One year | 10 ms | 16 MB |
   | A demand of 1,020,000 | 0.3 s | 31 MB |
   | A demand of 1,000,000 | 20 ms | 16 MB |

   It's uncommon. Of 1,500 two-year problems that were drawn near such a ratio, with orders that cost at most 30 periods' storage, 26 took over 3 s and 3 took over 10 s. It happens with and without closed periods or a shelf life.

### For the owner to decide
Nothing new. The second review's two questions are still open.

### What was tried
No wrong answer or panic was found. The earlier reviews compared answers on up to 89 periods, so this one tried longer problems, and the rules that README.md says are only tested.
- 4,000 problems of 90 to 400 periods, with many ties, against a separate planner that tries every quantity. They had every option but lots and deliveries. They agreed on whether there's a plan, on its total, and on which of equally cheap schedules it is.
- 3,499 such plans, about half with lots and deliveries added, in a unit that's a thousand to a billion times smaller. Each had the same orders and total, scaled up.
- 3,432 of those were followed to the end, carrying the last problem forward every 1, 7 or 30 periods. All 278,734 new plans were the rest of the first.
- About 40,000 problems of 24 to 8,760 periods for time, most from a search for slow ones. No year or two took over a second if it had no maximum batch, or batches of exactly one size. With a maximum and nearly even demand, closing weekends or summer weeks left fewer years slow: 79 of 2,500 took over a second, against 134 with nothing closed.
- From a program that imports the package: telling the failures apart, each one's message, `of` on numbers that are out of range, and a release.
- README.md's times for 365 periods, and for 10,000 as far as free storage. They hold.

What README.md calls proved wasn't gone through again.

## 2027-01-07, second review, after closed periods

### Bug found, not fixed
1. **Batches that are nearly all one size take over a minute and gigabytes, even with cheap orders.** Two years of days, with a tank that has to be at least 99.9% full:

   ```stet
   Problem {
     demand: List.filled_by(730, day => 5000 + 30 * (day % 365)),
     order_cost: 20_000,
     holding_cost: 1,
     unit_price: 10_000,
     min_batch: 29_970,
     max_batch: 30_000,
   }
   ```

   The right answer is a total of 76,439,537,650, within seconds. A separate exact planner, which tries every number of batches and every amount that they could add up to, finds that total in 2 s. README.md only warns of free storage, and of orders that cost about 100 periods' storage. Here an order costs about two.

   `cheapest_plan` returned that total after **68 s and 5.8 GB**. A discount for a full batch, or a nearly full one, does the same with no minimum at all:

   | Change to that problem | Time | Memory |
   |-|-|-|
   | `unit_price: 100_000` | stopped, unfinished, at 94 s | 9 GB |
   | Only the first 365 days | 15 s | 1.6 GB |
   | No minimum, and a price of 9,000 from 29,970 | 66 s | 4.2 GB |
   | No minimum, and a price of 9,000 from 30,000 | 26 s | 2.3 GB |
   | No minimum, and a price of 9,000 from 27,000 | 30 ms | 13 MB |
   | A minimum of 27,000, or of 30,000 | 30 ms | 13 MB |

   Of 400 drawn years whose minimum was within 0.5% of the maximum, 35 took over 3 s. It happens with and without closed periods.

### For the owner to decide
Both are as NOTES.md says. The last review's three questions were settled by the ticket "Plan again from where I stand".
1. **Should carrying forward say when an order that I placed is due while I'm closed?** Take a demand of 5, 5, 5, a starting stock of 5, a delay of 1 and period 1 closed. If period 0 used 5 and ordered 10, the new problem has a delivery of 10 in its closed period 0, and its plan orders nothing. If that truck is turned away I run out, with no warning.
2. **With free storage, should a tie go to the earliest order even if stock spoils?** With a shelf life of 30 and only a demand of 10 in period 29, the order arrives in period 0 and is used on its last good day. Arriving in period 29 costs the same. NOTES.md's rule 11 relies on how ties are settled.

### What was tried
No wrong answer or panic was found.
- 100,000 problems of up to 44 periods, with many ties and every option, against a separate planner that tracks stock by age and tries every quantity. The totals, orders, stock, `expired`, `served_by` and shortfalls all agreed, as did the choice among equally cheap schedules.
- 175,000 calls of `carry_forward`, against a separate model. In 75,000 of them the plan had been followed, and planning again gave the rest of it.
- About 9,000 problems of a year or two, for time. Of 1,491 years near capacity, 91 took over a second with weekends or summer weeks closed, and 188 did with nothing closed. The 12 slowest closed ones all had a discount for a full batch, as in the bug.
- No periods, a maximum batch of 0, a million lots, and `Int.max_value()` as a delay, age, shelf life, delivery, closed period and real order.
- Many discounts. A year with 100 takes 0.5 s, with 300 takes 3 s, and with 1,000 takes over 20 s. No real price list is likely to be that long.
- Each sentence that README.md calls proved, against its claims. None says more than they do.

## 2027-01-07, independent review

### For the owner to decide
1. **Is it acceptable that dear orders with a maximum batch are slow?** If an order costs as much as storing a period's demand for 100 periods or more, or storage is free, a year or two of days can take over 10 s and a gigabyte. That was so for 18 of 1,500 drawn problems, and 1,000 such periods can take over 40 s. The answer is still the cheapest. One way out is an option that accepts a plan within a stated amount of the cheapest. Another is to keep a rough outline of each curve past the window, in place of one line. In a trial that cut the work by 1.3 to 25 times, but it needs new proofs against overflow.
2. **Should expired stock go on paying for storage?** This is the first question in NOTES.md, and it changes orders as well as costs. Take a demand of 90, a shelf life of 1, a price of 10 that falls to 8 from 100 units, an order cost of 5 and a holding cost of 1. The plan orders 100. Add 29 periods with no demand and it orders 90, since the 10 spoiled units would be stored to the end.
3. **Should a discount that can't be reached count toward `:too_large`?** With `max_batch: 50`, a discount from `Int.max_value()` gets a problem with one unit of demand refused. README.md says as much, and it takes an absurd threshold.

### Bugs found, both fixed
1. **Batches of one size took minutes and gigabytes.** Two years of growing daily demand, with `min_batch` and `max_batch` both 15,000, hadn't finished after 200 s and 9 GB. The right plan just orders as late as it can. It now takes 40 ms.
2. **So did a peak that stock has to be built up for.** A year whose last 45 days need four times the maximum batch took over a minute and 1.8 GB. It now takes about 10 ms.

tests/speed.tests has both inputs. The fix made some of the cases in question 1 up to twice as slow, and a few quick cases up to three times.

### What was tried
- 100,000 problems of up to 89 periods, with many ties, against a separate planner that tries every quantity. Every cost, schedule and shortfall agreed, before the fixes and after, including which of equally cheap schedules is returned.
- 1,500 problems of 52 to 730 periods, with six patterns of demand and up to 8 discounts, for time. Before the fixes 105 took over 10 s, and now 18 do. Wherever both finished, they gave the same answer.
- 20,000 periods, 100 discounts, no periods, a maximum batch of 0, repeated discounts, and `of` on numbers that are out of range.
- Each sentence that README.md calls proved, against its claim in rules.stet. None says more than its claim. README.md didn't say when a discount raises the price, and now does.
