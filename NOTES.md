# Notes

## Open questions
SPEC.md is silent on these. Each says what the planner does today.

- **Is a late delivery better than a wait?** Yes. Stock that can only arrive after the promised date
  still ships, marked as late. Where matched sets compete for stock, the planner ships as many
  units as it can, even if leaving one set to wait would get a larger one there on time.
- **If the promise can't be met, does speed or cost come first?** Speed. Late units arrive as soon
  as they can, whatever that costs.
- **What is a split worth?** Only its shipping, unless the caller sets a `split_cost`.
- **Does a shipment's price depend on what's in it?** No. A rate is a flat price for one shipment.
- **Can lines have different promises?** No. An order has one promised date.

## Rules that must always hold
1. On every line, what ships and what waits add up to what was ordered.
2. No location is drawn below its protected stock, or asked for something that it doesn't have.
3. A matched set leaves whole from one place, or waits whole.
4. A promise is never missed to save on shipping.
5. Nothing waits that could have shipped.
6. A shipment's price and arrival date come from a rate that the caller gave, and a late one says so.
7. Shipping costs no more than the rules above make necessary.
