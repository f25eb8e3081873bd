# Notes

## Open questions
1. Does a price list with several discounts within about 1% of the maximum batch have to be planned in seconds too? Nearly all are, but one with five took 90 s for two years, which falls short of rule 12. README.md lists it as slow.

## Rules that must always hold
1. My stock adds up: closing stock is opening stock plus arrivals minus demand, and is never negative. Period 0 opens with the starting stock and all my lots, and a delivery counts in the arrivals of the period when it's due.
2. Every period's demand is served in full, from stock that has arrived and hasn't passed its shelf life, and no unit is used twice.
3. Every order is one that I can place: it's within the batch limits, allows for the delivery delay, and never arrives when I'm closed. A delivery isn't one of the orders, doesn't count toward an order's limits or discount, and arrives even when I'm closed.
4. The costs that I'm shown are what those orders and that stock really cost. Lots and deliveries only pay for storage.
5. No other schedule that meets my demand is cheaper.
6. I'm told that demand can't be met only when that's so, and the period named is the earliest that must fall short.
7. The units that I'm told are missing or have expired really are.
8. My problem is refused as invalid only for a reason that README.md gives. A delivery that's due after the last period changes neither that nor the plan. Closed periods never make it invalid, and one that's after the last period doesn't change the plan.
9. Asking for a plan, or carrying a problem forward, never crashes my program, given the memory that it needs.
10. Carrying forward never loses, invents or freshens a unit, and leaves me closed on the same days as before.
11. If everything went as planned, planning again gives the rest of the same plan, with the same orders and stock, unless the problem is now too large.
12. A year or two of days is planned in seconds and under a gigabyte, however near the minimum batch or a discount is to the maximum, and however near a full batch is to a whole number of days' demand. Free storage, orders that cost about 100 periods' storage or more, and hundreds of discounts may be slower.

## Other rules
- Of equally cheap schedules, the one that's returned has less arriving in the last period where they differ. So with free storage, orders come early, even for stock that spoils. Rule 11 depends on this.
- Stock that's left at the end has no resale value, and the starting stock's purchase isn't part of the costs.
- An invalid problem is refused even if its demand couldn't be met either.
- Stock of age 0 is as old as what arrives in period 0.
- If carrying forward could be refused for several reasons, the first of these is given: too many periods, an invalid problem, a shortfall, an age that's too large.
- An age is only too large to hold if some of that stock is left, since an empty lot is left out.
- Carrying forward can return a problem that's too large to plan, or to carry forward again, so that I can still edit it.
- Carrying forward drops the closed periods that have passed and renumbers the rest, even those after the last period. They stay in the order that I listed them, with any repeats.
- What I really ordered is carried forward even if it arrives when I'm closed, with no warning.
