# Reviews

## 2027-01-07, at c7702c1
One small bug, in how planorder reads JSON. None was found in the library or the Go package.

### What was tried
- 1.8 million random orders from Go, at three search limits each, against a new exact model. They had competing
  and identical sets, receipts, ceilings, many ties, free shipping, huge prices and counts, and up to dozens of
  locations. No `Outcome` was wrong, no plan was worse than one shipment of the whole order, and shuffling the
  stock, receipts and rates changed nothing.
- 25,000 more for time and memory, with up to 6,100 lines, 100 locations and 20,000 receipts. None failed, and the
  slowest took 4.3 s.
- 64 goroutines sharing requests, some of them faulty, under the race detector.
- Through planorder: the README's examples, the years 0 and 9999, a NUL in a name, nulls, repeated keys, and input
  that's empty, cut short or given twice.

### Bug: planorder mixes up the rows of a list that's given twice
```json
{"Order": {"ShipsOn": "2027-03-01", "PromisedBy": "2027-03-05", "Lines": [{"SKU": "mug", "Quantity": 4}]},
 "Rates": [{"Location": "leeds", "Service": "ground", "Cost": 600, "TransitDays": 4},
           {"Location": "york", "Service": "ground", "Cost": 900, "TransitDays": 4}],
 "Stock": [{"Location": "york", "SKU": "mug", "OnHand": 12, "Protected": 8}],
 "Stock": [{"Location": "leeds", "SKU": "mug", "OnHand": 5}]}
```
**Right answer:** refuse it, as planorder does a misspelled field or a second request. If it's accepted, all four
mugs ship, whether the first list counts, or the second, or both (rule 5 in NOTES.md).

**What it did:** it printed `waiting`, `line 0: 4 x mug` and `shipping costs 0 (best)`, and exited with 0. York's row
was lost, and its 8 protected mugs were charged to Leeds.

It can oversell too. With `"OnHand": 9` and nothing protected at York, and no count in Leeds's row, Leeds sends four
mugs that it doesn't have. With `Receipts` twice, an undated receipt takes the other's date, and isn't refused.

### Gaps for the owner to decide
These follow README.md and NOTES.md, but could hurt a user.

1. **The ceiling is exceeded even when the promise doesn't need it.** York and Hull can each send two of four mugs
   on time for 600. Leeds has all four, and is on time only by air, for 3600. With a ceiling of 1000 and a split
   cost of 5000, the plan pays 3600, though 1200 keeps both the promise and the ceiling. The ticket would pass air
   over. This is the open question in NOTES.md.
2. **A ceiling can make a back order both later and dearer.** Both places get mugs on 03-10. Leeds has ground (600,
   4 days) and express (1200, 2 days), and York has only a courier (9000, 3 days). With no ceiling it costs 1200. With
   a ceiling of 1000 it costs 9000, and arrives a day later. The ticket's rules require this.
3. **Nothing limits the number of late parcels.** Four mugs that reach Leeds one a day from 03-10 go in four parcels,
   for 2400, even with a split cost of 100,000.
4. **Sets can wait although all could be on time.** Take 30 suits with the same jacket and different trousers, and 30
   stores with one jacket each. Each pair of trousers is at three or four stores, placed so that every suit can ship.
   In 6 of 25 such orders, up to five suits waited. Each said `MaybeSooner`, so the caller has to look at `Outcome`
   before telling the customer. With 20 suits or fewer, none waited.
5. **Memory can go well past the README's 200 MB, without many sets.** One line of 10,000 units, with 65 stores that
   each get one a day for a year, took 550 MB. A hundred bulk lines and three sets, with 20,000 receipts over a year,
   took 1.3 GB. Both used the default `SearchSteps`.
6. **A call can't be canceled,** and the README's set that needs 13,000 days' receipts took 34 s here. With a year of
   daily receipts, such a set took 1 s over 65 stores, and 6 s over 500.
7. **A placeholder date is taken at its word.** A receipt that's ready on 9999-12-27 gives a shipment 2,912,014 days
   late, and not a wait. One on 9999-12-31 gets the request refused, even if stock on hand fills the order.
8. **planorder reads a missing or null number as 0.** A rate with `"Cost": null` and no `TransitDays` is free, and
   arrives on the day that it leaves.
