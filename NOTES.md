# Notes

## Open questions
None.

## Rules that must always hold
1. On every line, what ships and what waits add up to what was ordered.
2. Nothing leaves before it's there. By the end of any day, a location has sent no more of a product than it
   can spare by then: its count, plus the receipts that are ready, less its protected stock, or else nothing.
3. A matched set leaves whole in one shipment, or waits whole.
4. A promise is never missed to save on shipping, whatever the rate ceiling.
5. Nothing waits that could have shipped.
6. A shipment's price and arrival date come from a rate that the caller gave, and a late one says so.
7. Shipping costs no more than the rules above make necessary, at the rates that aren't passed over.
8. A location sends at most one shipment on any day. Each leaves on the first day, from the shipping date on,
   that the location can spare its items on top of its earlier shipments.
9. In a call from Go, adding or removing stock rows or receipts for products that weren't ordered never
   changes the plan or the error.
10. A call never changes the caller's snapshot or receipts.
11. Two different names are never taken for the same product, location or set.
12. Adding a receipt never makes the best plan worse, by the five priorities.
13. No shipment uses a rate that's passed over. That's one that costs more than the ceiling, costs more than
    another of its location's rates, and would be late on that day.
14. The best plan ships as many units with a ceiling as without one, and as many of them on time.
15. The promise beats the ceiling. A rate above it that's on time competes on price like any other, so one
    on-time shipment for 1500 beats two for 900 each, under a ceiling of 1000.
16. planorder never chooses between two values for one field, and never makes up a count, a price or a transit time.
17. A call gives its memory back. Once calls have returned, a process that holds little else is under 200 MB.

Rules 4, 5 and 7 take a search, whose work is limited. A plan's `Outcome` has to say when the limit
left one in doubt: `MaybeCheaper` for rule 7, and `MaybeSooner` for all three. Even then, nothing may
wait or be late while the plan leaves stock or a receipt that could send it, or send it less late.
Nor may the plan be worse than sending the whole order from one location, on any day that it can spare it.
Both comparisons leave out the rates that are passed over.

## Other rules
- At the default limit, nearly every order of some fifty suits that two depots could send does at least as well
  as that. A harder order may miss by any amount, if its `Outcome` says so.
- A late delivery beats a wait, also where matched sets compete for stock. As many units ship as can, even
  if leaving one set to wait would get a larger one there on time.
- A late receipt beats a wait, however far off it is, and stock on hand isn't preferred to a receipt.
- Units may be held back to travel with later ones, if that makes a better plan.
- A split costs only its shipping, unless the caller sets a split cost.
- A rate is a flat price for one shipment, whatever is in it and whichever day it leaves.
- An order has one promised date, for all of its lines.
- Transit is in calendar days, from the day that a shipment leaves. The caller has to include weekends and
  cut-off times in a rate's transit days.
- A warehouse isn't preferred to a store. They differ only in their stock and rates, and either may have
  protected stock.
- A line that isn't in a set may be split between locations, and may ship in part while the rest waits.
- A matched set is the whole quantity of each of its lines. Two suits that may travel apart are two sets.
- If several loose lines want the same product, the earlier line gets the stock first.
- Every unit counts the same, whatever its product, and whether or not it's in a set.
- Among a location's services that are equally late and equally priced, the fastest is used.
- The same request always gets the same plan, in whatever order its stock, receipts and rates are listed.
- A product with no stock row at a location has nothing on hand or protected there.
- Receipts for one product and location add up, even past 64 bits.
- A promised date that's before the shipping date is accepted, and makes every shipment late.
- An order with no lines gets an empty plan.
- Names are compared exactly, so `Leeds` and `leeds` are different locations.
- A request is refused for a quantity below 1, a negative cost, transit time, limit or ceiling, an invalid date,
  an arrival after the year 9999, a line or rate with text that isn't UTF-8, or units or costs whose total
  overflows 64 bits.
- It's also refused if an ordered product has negative protected stock, two rows at one location, or a row
  with text that isn't UTF-8.
- And it's refused if a receipt for an ordered product has a quantity below 1, an invalid date, text that isn't
  UTF-8, or a date from which one of its location's rates would arrive after the year 9999.
- A date before the year 2000 is invalid. Any later receipt counts, however long overdue it is.
- A rate that's passed over is checked like any other, also against its location's receipts.
- Lines are numbered from 0, in plans and in errors.
