# Notes

## Rules that must always hold
1. My stock adds up: closing stock is opening stock plus arrivals minus demand, and is never negative. Period 0 opens with the starting stock and all my lots. A delivery counts in the arrivals of the period when it's due, even if I'm closed.
2. Every period's demand is served in full, from stock that has arrived and hasn't passed its shelf life, and no unit is used twice. The units that I'm told have expired really have.
3. Every order is one that I can place: it's within the batch limits, allows for the delivery delay, and never arrives when I'm closed. A delivery isn't one of the orders, and doesn't count toward an order's limits or discount.
4. The costs that I'm shown are what those orders and that stock really cost. The starting stock, lots and deliveries only pay for storage.
5. No other schedule that meets my demand is cheaper.
6. I'm told that demand can't be met only when that's so. The period named is the earliest that must fall short, and the units that I'm told are missing really are.
7. My problem is refused as invalid only for a reason that README.md gives. Closed periods never make it invalid.
8. A delivery or a closed period that's after the last period changes neither the plan nor whether my problem is valid.
9. Asking for a plan, or carrying a problem forward, never crashes my program, given the memory that it needs.
10. Carrying forward never loses, invents or freshens a unit, and leaves me closed on the same days as before.
11. If everything went as planned, planning again gives the rest of the same plan, with the same orders and stock, unless the problem is now too large.
12. A year or two of days is planned in seconds and under a gigabyte, however near the minimum batch or a discount is to the maximum, and however near a full batch is to a whole number of days' demand. These may be slower:
    - Free storage.
    - Orders that cost about 100 periods' storage or more.
    - A price list with several discounts within about 1% of the maximum batch.
    - A price list with about a hundred discounts or more.

## Other rules
- Of equally cheap schedules, the one that's returned has less arriving in the last period where they differ. So with free storage, orders come early, even for stock that spoils. Rule 11 depends on this.
- Stock that's left at the end has no resale value.
- An invalid problem is refused even if its demand couldn't be met either.
- Stock of age 0 is as old as what arrives in period 0.
- Carrying forward can return a problem that's too large to plan, or to carry forward again, so that I can still edit it.
- Carrying forward gives no warning if what I really ordered arrives when I'm closed.
