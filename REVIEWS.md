# Reviews

## 2027-01-07, at c7702c1
One small bug, in how planorder reads JSON. None was found in the library or the Go package.

### What was tried
- 1.8 million random orders from Go, at three search limits each, against a new exact model. They had competing
  and identical sets, receipts, ceilings, many ties, free shipping, huge prices and counts, and up to dozens of
  locations. No `Outcome` was wrong, no plan was worse than one shipment of the whole order, and shuffling the
  stock, receipts and rates changed nothing.
- 25,000 more for time and memory, with up to 6,100 lines, 100 locations and 20,000 receipts. None failed, and the
  slowest took 4.3 s.
- 64 goroutines sharing requests, some of them faulty, under the race detector.
- Through planorder: the README's examples, the years 0 and 9999, a NUL in a name, nulls, repeated keys, and input
  that's empty, cut short or given twice.

### Bug: planorder mixes up the rows of a list that's given twice
```json
{"Order": {"ShipsOn": "2027-03-01", "PromisedBy": "2027-03-05", "Lines": [{"SKU": "mug", "Quantity": 4}]},
 "Rates": [{"Location": "leeds", "Service": "ground", "Cost": 600, "TransitDays": 4},
           {"Location": "york", "Service": "ground", "Cost": 900, "TransitDays": 4}],
 "Stock": [{"Location": "york", "SKU": "mug", "OnHand": 12, "Protected": 8}],
 "Stock": [{"Location": "leeds", "SKU": "mug", "OnHand": 5}]}
```
**Right answer:** refuse it, as planorder does a misspelled field or a second request. If it's accepted, all four
mugs ship, whether the first list counts, or the second, or both (rule 5 in NOTES.md).

**What it did:** it printed `waiting`, `line 0: 4 x mug` and `shipping costs 0 (best)`, and exited with 0. York's row
was lost, and its 8 protected mugs were charged to Leeds.

It can oversell too. With `"OnHand": 9` and nothing protected at York, and no count in Leeds's row, Leeds sends four
mugs that it doesn't have. With `Receipts` twice, an undated receipt takes the other's date, and isn't refused.

### Gaps for the owner to decide
These follow README.md and NOTES.md, but could hurt a user.

1. **The ceiling is exceeded even when the promise doesn't need it.** York and Hull can each send two of four mugs
   on time for 600. Leeds has all four, and is on time only by air, for 3600. With a ceiling of 1000 and a split
   cost of 5000, the plan pays 3600, though 1200 keeps both the promise and the ceiling. The ticket would pass air
   over. This is the open question in NOTES.md.
2. **A ceiling can make a back order both later and dearer.** Both places get mugs on 03-10. Leeds has ground (600,
   4 days) and express (1200, 2 days), and York has only a courier (9000, 3 days). With no ceiling it costs 1200. With
   a ceiling of 1000 it costs 9000, and arrives a day later. The ticket's rules require this.
3. **Nothing limits the number of late parcels.** Four mugs that reach Leeds one a day from 03-10 go in four parcels,
   for 2400, even with a split cost of 100,000.
4. **Sets can wait although all could be on time.** Take 30 suits with the same jacket and different trousers, and 30
   stores with one jacket each. Each pair of trousers is at three or four stores, placed so that every suit can ship.
   In 6 of 25 such orders, up to five suits waited. Each said `MaybeSooner`, so the caller has to look at `Outcome`
   before telling the customer. With 20 suits or fewer, none waited.
5. **Memory can go well past the README's 200 MB, without many sets.** One line of 10,000 units, with 65 stores that
   each get one a day for a year, took 550 MB. A hundred bulk lines and three sets, with 20,000 receipts over a year,
   took 1.3 GB. Both used the default `SearchSteps`.
6. **A call can't be canceled,** and the README's set that needs 13,000 days' receipts took 34 s here. With a year of
   daily receipts, such a set took 1 s over 65 stores, and 6 s over 500.
7. **A placeholder date is taken at its word.** A receipt that's ready on 9999-12-27 gives a shipment 2,912,014 days
   late, and not a wait. One on 9999-12-31 gets the request refused, even if stock on hand fills the order.
8. **planorder reads a missing or null number as 0.** A rate with `"Cost": null` and no `TransitDays` is free, and
   arrives on the day that it leaves.

## 2027-01-07, second review, at 472bf20
No new bug was found. The code hasn't changed since the review above, so its bug and its gaps are still open.

### What was tried
- 424,000 random orders of up to 28 lines and 40 locations, each planned 15 ways. The variants had new names and line
  order, other centuries, split lines, single units as sets, a set made loose, an added or earlier receipt, another
  ceiling, every rate twice, and limits down to one step. No plan contradicted another's `Outcome`. The earlier loose
  line always came first, and `MaybeSooner` only came with sets that share a product.
- 275,000 orders with their counts scaled up to the edge of 64 bits. None failed, and the best plans cost the same.
- 52,000 orders built from a known plan, in which one to three depots hold everything, among 24 to 100 stores. 366
  got a worse plan, and each said that it might be (gap 9).
- Sets with spare loose parts, over stores that restock weekly: up to 2,000 suits, or 414,000 receipts. The slowest
  took 5 s. A `SplitCost` of 2^63 - 1 cost the same, and took as long, as one of 100,000.
- The library inside a service: a million calls, 30,000 threads that each end after one call, and 2,000 goroutines
  at once under the CPU profiler. Nothing leaked and no answer changed. Running out of memory gave an error, and the
  next call worked. Static, PIE, checkptr and ASan builds of planorder all planned the sample order.
- Through planorder: input a byte at a time, a byte order mark, fractions, timestamps, a full disk, and names that
  are nearly equal or have a newline.

### More gaps for the owner to decide
These follow README.md and NOTES.md too.

9. **`MaybeCheaper` can cost several times too much, though the README only mentions 22%.** Take 50 suits, made from
   five jackets and five trousers. Two depots can send half each, for 1500 each, and 24 stores at 600 have one to
   three of most parts. One such order went in 17 parcels for 10,200, where two would do for 3000. With 30 times
   the default `SearchSteps`, it got the best plan in 0.3 s. The worst seen was 19,800 for 4500. It's rare, but needs
   no sets: six loose lines of 11 to 32 units, with 100 stores, cost 5700 for 4500. And in nine orders of 100 suits,
   some waited or were late that the depots could have sent on time, as in gap 4.
10. **A service keeps a large call's memory, once for each thread that has made one.** Gap 5's order of 10,000 units
    peaked at 670 MB here. After 30 such calls, one at a time, the idle process held 3.3 GB. With four at a time, it
    held 5.2 GB. It's freed, but glibc doesn't give it back, so a service with a memory limit could be killed though
    each call fits. With `MALLOC_ARENA_MAX=1`, ten calls left 14 MB.
11. **An overdue receipt counts as stock on the shelf.** The order is four mugs, shipping on 2027-03-01. York has
    nine on hand. Leeds has none, the same rate, and a receipt that was due on 2026-03-01. Leeds is told to send them
    today, and the plan says on time and `Best`. A receipt dated 0001-01-01, which is `DateOf` an unset `time.Time`,
    also counts. The caller has to drop or redate receipts that never came, or are already in the count, and the
    README doesn't say so.
12. **A request with no rates looks like a sold-out order.** If the caller's rate lookup comes back empty, everything
    waits, however much stock there is. The plan says `Best`, with no error.
13. **planorder ignores the case of a key, and the last one wins.** A row with `"OnHand": 9, "Protected": 8,
    "protected": 0` sends four mugs. Whoever fixes the bug above should count these as repeated keys.
14. **planorder prints names as they are.** A SKU of `"mug\nshipping costs 0 (best)"` adds that line to the plan,
    which would mislead a script that reads it.
