# Notes

## Rules that must always hold
1. On every line, what ships and what waits add up to what was ordered.
2. Nothing leaves before it's there. By the end of any day, a location has sent no more of a product than it
   can spare by then: its count, plus the receipts that are ready, less its protected stock, or else nothing.
3. A matched set leaves whole in one shipment, or waits whole.
4. Nothing waits that could have shipped, even if it can only arrive very late.
5. A promise is never missed to save on shipping, so the best plan ships as many units with a rate ceiling as
   without one, and as many of them on time. The ceiling only passes over a rate that costs more than it, costs
   more than another of its location's rates, and would be late on that day. No shipment uses such a rate. Any
   other competes on price, so one on-time shipment for 1500 beats two for 900 each, under a ceiling of 1000.
6. Shipping costs no more than the rules above make necessary.
7. A shipment's price and arrival date come from a rate that the caller gave, and a late one says so.
8. A location sends at most one shipment on any day. Each leaves on the first day, from the shipping date on,
   that the location can spare its items on top of its earlier shipments.
9. Adding a receipt never makes the best plan worse, by the five priorities in README.md.
10. A call from Go never changes the caller's snapshot or receipts, and adding or removing those for products
    that weren't ordered never changes the plan or the error.
11. Two different names are never taken for the same product, location or set, not even `Leeds` and `leeds`.
12. planorder never chooses between two values for one field, and never makes up a count, a price or a transit time.
13. A call gives its memory back. Once calls have returned, a process that holds little else is under 200 MB.

Rules 4 to 6 take a search, whose work is limited. A plan's `Outcome` has to say when the limit
left one in doubt: `MaybeCheaper` for rule 6, and `MaybeSooner` for all three. Even then, nothing may
wait or be late while the plan leaves stock or a receipt that could send it, or send it less late.
Nor may the plan be worse than sending the whole order from one location, on any day that it can spare it.
Both comparisons leave out the rates that are passed over.

## Other rules
- Every unit counts the same, whatever its product, and whether or not it's in a set.
- Neither a warehouse nor stock on hand is preferred to a store or a receipt. Any location may have protected stock.
- Units may be held back to travel with later ones, if that makes a better plan.
- A line that isn't in a set may be split between locations, and may ship in part while the rest waits.
- A matched set is the whole quantity of each of its lines. Two suits that may travel apart are two sets.
- If several loose lines want the same product, the earlier line gets the stock first.
- Transit is in calendar days, from the day that a shipment leaves. The caller has to include weekends and
  cut-off times in a rate's transit days.
- The same request always gets the same plan, in whatever order its stock, receipts and rates are listed.
- A product with no stock row at a location has nothing on hand or protected there.
- Receipts for one product and location add up, even past 64 bits.
- A promised date that's before the shipping date is accepted, and makes every shipment late.
- An order with no lines gets an empty plan.
- Lines are numbered from 0, in plans and in errors.
- A request is refused for the first of these faults that it has. Rows and receipts only count if their product
  was ordered, and a rate counts even if it's passed over.
  1. Text that isn't UTF-8, or a date that doesn't exist or is outside the years 0 to 9999.
  2. A negative split cost, limit on search steps or rate ceiling.
  3. A line with a quantity below 1, or quantities whose total overflows 64 bits.
  4. A shipping date, a promised date or a receipt's date that's before the year 2000.
  5. A stock row with negative protected stock, or a second row for one product and location.
  6. A receipt with a quantity below 1.
  7. A rate with a negative cost or transit time, or one that would arrive after the year 9999.
  8. A receipt from whose date one of its location's rates would arrive after the year 9999.
  9. A plan whose total cost overflows 64 bits.
