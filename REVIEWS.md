# Reviews

## 2027-01-07, independent review

### For the owner to decide
1. **Is it acceptable that dear orders with a maximum batch are slow?** If an order costs as much as storing a period's demand for 100 periods or more, or storage is free, a year or two of days can take over 10 s and a gigabyte. That was so for 18 of 1,500 drawn problems, and 1,000 such periods can take over 40 s. The answer is still the cheapest. One way out is an option that accepts a plan within a stated amount of the cheapest. Another is to keep a rough outline of each curve past the window, in place of one line. In a trial that cut the work by 1.3 to 25 times, but it needs new proofs against overflow.
2. **Should expired stock go on paying for storage?** This is the first question in NOTES.md, and it changes orders as well as costs. Take a demand of 90, a shelf life of 1, a price of 10 that falls to 8 from 100 units, an order cost of 5 and a holding cost of 1. The plan orders 100. Add 29 periods with no demand and it orders 90, since the 10 spoiled units would be stored to the end.
3. **Should a discount that can't be reached count toward `:too_large`?** With `max_batch: 50`, a discount from `Int.max_value()` gets a problem with one unit of demand refused. README.md says as much, and it takes an absurd threshold.

### Bugs found, both fixed
1. **Batches of one size took minutes and gigabytes.** Two years of growing daily demand, with `min_batch` and `max_batch` both 15,000, hadn't finished after 200 s and 9 GB. The right plan just orders as late as it can. It now takes 40 ms.
2. **So did a peak that stock has to be built up for.** A year whose last 45 days need four times the maximum batch took over a minute and 1.8 GB. It now takes about 10 ms.

tests/speed.tests has both inputs. The fix made some of the cases in question 1 up to twice as slow, and a few quick cases up to three times.

### What was tried
- 100,000 problems of up to 89 periods, with many ties, against a separate planner that tries every quantity. Every cost, schedule and shortfall agreed, before the fixes and after, including which of equally cheap schedules is returned.
- 1,500 problems of 52 to 730 periods, with six patterns of demand and up to 8 discounts, for time. Before the fixes 105 took over 10 s, and now 18 do. Wherever both finished, they gave the same answer.
- 20,000 periods, 100 discounts, no periods, a maximum batch of 0, repeated discounts, and `of` on numbers that are out of range.
- Each sentence that README.md calls proved, against its claim in rules.stet. None says more than its claim. README.md didn't say when a discount raises the price, and now does.
