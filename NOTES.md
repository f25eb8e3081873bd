# Notes

## Open questions
- **What becomes of stock that expires?** SPEC.md's balance has no term for throwing things away, yet a minimum batch or a discount can make it necessary, or cheapest, to buy more than will be used in time. So expired units stay in the closing stock, are reported as expired, are never used, and pay for storage until the last period. If they should be written off, the balance needs a fourth term, and waste early in a long plan becomes cheaper than it is now.
- **Does a discount cover the whole batch, or only the units past its threshold?** It covers the whole batch.
- **May a period have several batches?** No. It has at most one, so the maximum batch is also the most that can arrive in a period.

## Rules that must always hold
1. My stock adds up: closing stock is opening stock plus arrivals minus demand, and is never negative.
2. Every period's demand is served in full, from stock that has arrived and hasn't passed its shelf life, and no unit is used twice.
3. Every order is one that I can place: it's within the batch limits, and allows for the delivery delay.
4. The costs that I'm shown are what those orders and that stock really cost.
5. No other schedule that meets my demand is cheaper.
6. I'm told that demand can't be met only when that's so, and the period named is the earliest that must fall short.
7. The units that I'm told are missing or have expired really are.
8. My problem is refused as invalid only for a reason that README.md gives.
9. Asking for a plan never crashes my program, given the memory that it needs.

## Other rules
- Of equally cheap schedules, the one that's returned has less arriving in the last period where they differ. So with free storage, orders come early.
- Stock that's left at the end has no resale value, and the starting stock's purchase isn't part of the costs.
- An invalid problem is refused even if its demand couldn't be met either.
