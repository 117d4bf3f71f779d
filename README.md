# Order Sourcing Planner

A library, written in Stet and called from Go, that decides which warehouses and stores should fill
each line of an order. Pass it the order, a stock snapshot, any receipts that are on their way, and each
location's shipping rates to this customer. It returns shipments with the days that they leave and
arrive, and the items that must wait. It reserves nothing and keeps no state, so any number of
goroutines may call it at once.

## Build it and try it
You need Stet, Go 1.24 or later, and a C compiler for cgo.

```sh
stet release sourcing.stet --lib c -o go/lib
cd go
go run ./cmd/planorder < cmd/planorder/order.json
```
```text
leeds by ground for 600, arriving 2027-03-04, on time
  line 2: 3 x shirt
depot by express for 1200, arriving 2027-03-03, on time
  line 0: 1 x jacket
  line 1: 1 x trousers
perth by ground for 700, arriving 2027-03-06, 2 day(s) late
  line 3: 1 x tie
waiting
  line 3: 1 x tie
shipping costs 2500 (best)
```
The suit goes by express, because ground would miss the promise. One tie waits, because Perth's other
two are protected.

A request may also list stock that's on its way. In [receipts.json](go/cmd/planorder/receipts.json), Leeds
can spare three of four mugs, and has more coming:

```json
"Receipts": [{"Location": "leeds", "SKU": "mug", "Quantity": 10, "ReadyOn": "2027-03-10"}]
```
```sh
go run ./cmd/planorder < cmd/planorder/receipts.json
```
```text
leeds by ground for 600, arriving 2027-03-04, on time
  line 0: 3 x mug
leeds by express for 1200, leaving 2027-03-10, arriving 2027-03-11, 6 day(s) late
  line 0: 1 x mug
shipping costs 1800 (best)
```
If they were ready on 03-02, all four would leave together that day, and still keep the promise.

A late shipment goes by the fastest service, at any price, unless the request has a `RateCeiling`. In
[ceiling.json](go/cmd/planorder/ceiling.json), Leeds has ground (600, 4 days), express (1200, 2 days) and
air (3600, 1 day):

```json
"RateCeiling": 1200
```
```sh
go run ./cmd/planorder < cmd/planorder/ceiling.json
```
```text
leeds by ground for 600, arriving 2027-03-05, on time
  line 0: 3 x mug
leeds by express for 1200, leaving 2027-03-10, arriving 2027-03-12, 7 day(s) late
  line 0: 1 x mug
shipping costs 1800 (best)
```
Without the ceiling, the last mug would go by air, and be six days late. [The rate ceiling](#the-rate-ceiling)
has the rules.

planorder is stricter than the library. It can't read any of these, even in a row or a receipt for a product
that wasn't ordered. It says what's wrong on standard error, prints no plan and exits with 1.

- Input that isn't UTF-8, or that has an unpaired surrogate escape such as `\udce9`.
- A date that doesn't exist.
- An object that gives one field twice, even with equal values. Keys match in any case, and with or without
  escapes, so `"Protected"`, `"protected"` and `"\u0050rotected"` are one field.
- A null in place of a number, a rate without `Cost` or `TransitDays`, or a stock row without `OnHand`. A null
  row counts as one with no fields. A written 0 is fine, and so is a null list.

## Call it from Go
Add the `go` folder to your module, with its real path in place of `../planner/go`:

```sh
go mod edit -require sourcing@v0.0.0 -replace sourcing=../planner/go
```
```go
plan, err := sourcing.PlanOrder(sourcing.Request{
	Order: sourcing.Order{
		ShipsOn:    sourcing.Date{Year: 2027, Month: time.March, Day: 1},
		PromisedBy: sourcing.Date{Year: 2027, Month: time.March, Day: 4},
		Lines:      []sourcing.Line{{SKU: "mug", Quantity: 4}},
	},
	Stock: []sourcing.Stock{{Location: "leeds", SKU: "mug", OnHand: 5, Protected: 2}},
	Rates: []sourcing.Rate{{Location: "leeds", Service: "ground", Cost: 600, TransitDays: 3}},
})
if err != nil {
	log.Fatal(err)
}
for _, shipment := range plan.Shipments {
	fmt.Println(shipment.Location, shipment.Arrives, shipment.Items) // leeds 2027-03-04 [{0 mug 3}]
}
fmt.Println("waiting", plan.Waiting) // waiting [{0 mug 1}]
```
Give lines the same `Set` to make them a matched set. A location may have several rates, and one with
none ships nothing. The error for a faulty request wraps `ErrInvalidRequest`.

`Receipts` are on top of `Stock`. By any day, a location can spare its count, plus the receipts that are
ready, less its protected stock. It may ship on several days, and each shipment says when it `Leaves`.

**You must drop or redate receipts that never came, or are already in the count.** The planner can't know
whether an overdue receipt came, so it counts those units as on the shelf, and may ship them.

A date before the year 2000 is refused, since an unset time turns into one. The error names the field.

Orders can share a snapshot and receipts, since a call never changes them. A stock row or a receipt only
counts if its SKU matches a line's, byte for byte. The others are ignored whatever is wrong with them,
even text that isn't UTF-8.

[go/sourcing.go](go/sourcing.go) describes each field, and [NOTES.md](NOTES.md) has the finer rules.

## How it chooses
Each of these only breaks ties in the ones before it:

1. The fewest units waiting.
2. The fewest units arriving after the promised date.
3. The fewest days late, added up over those units.
4. The lowest shipping cost, counting `SplitCost` for each shipment after the first.
5. The fewest shipments.

It settles the dates first, and then looks for the cheapest places and days that keep them. Each of the
two searches stops after `SearchSteps`. If the one for savings is cut short, it gets a quarter as many again for
a second look, which starts from far cheaper plans and works up. `plan.Outcome` says whether either was cut short:

| Outcome | Meaning |
|-|-|
| `Best` | No plan is better. |
| `MaybeCheaper` | No plan is better on 1 to 3, but one might be on 4 or 5. |
| `MaybeSooner` | One might be better on 1 to 3 too. This only happens with matched sets that share a product. |

These are mean times for random orders, from `go test -bench .` on one core:

| Lines | Locations | Time | Outcome |
|-:|-:|-:|-|
| 5 | 65 | 0.2 ms | `Best` |
| 50 | 104 | 3 ms | `Best` |
| 200 | 104 | 13 ms | `Best` |
| 1,000 | 520 | 300 ms | `MaybeCheaper` |

Those have no receipts. Six lines, with 65 locations and 200 receipts over a month, take about 1 ms and
come out `Best`. That can rise to 50 ms if two or three sets wait for parts that every store gets at once.

**A plan that isn't `Best` can cost many times too much, and nothing bounds the excess.** The worst that was
measured is 100 times: 5,000 suits went in 501 parcels for 301,500, where two depots could send them for 3000.
Orders are hard if many sets share products that each store has little of. These were measured at the default
limit, and each `Outcome` said that the plan might not be the best:

| Orders | Tried | Cost more | Worst cost | Later, or waited |
|-|-:|-:|-|-:|
| Fifty suits that two depots could send, among 24 stores with up to three of each part | 1,000 | 0 | | 0 |
| Twelve sets that share a part, over 12 to 60 stores | 500 | 44 | 7% more | 2 |
| 12 to 200 sets of 2 to 4 parts, which 2 to 4 depots could send, among 6 to 100 stores | 2,000 | 73 | 7.6 times | 47 |
| 500 sets of four parts that two depots could send, among 100 stores | 20 | 12 | 20 times | 0 |
| 5,000 suits that two depots could send, among 500 stores | 20 | 10 | 100 times | 0 |

The twelve sets are compared with the best plan, and the others with the depots', which may not be the best.
`go test -run - -bench Excess -benchtime 2000x` repeats the third row.

Using up the default limit takes from 0.1 s to about 2 s. That grows with `SearchSteps`, and a call can't be
canceled.

Some work isn't limited by `SearchSteps`, and can grow with the square of the number of days on which a
location gets one product. That includes finding the dates for a set that shares a product with loose lines
only. It took 22 s for a set so large that it needed 13,000 days' receipts.

## Memory
A basket takes less than 1 MB, but an order that goes in thousands of parcels takes hundreds. These are the
peaks of a process that makes one call, at the default `SearchSteps`:

| Order | Peak |
|-|-:|
| 1,000 lines, over 520 locations | 110 MB |
| 4,000 sets of two products, over 60 stores | 160 MB |
| 10,000 mugs, from 65 stores that each get one a day for a year | 480 MB |
| 20,000 mugs, from the same stores | 820 MB |

There's no cap. A review measured 1.3 GB for a hundred bulk lines with 20,000 receipts, and calls that run at
the same time add up. A lower `SearchSteps` lowers the peak.

A call gives its memory back to the system as it returns, with no setting or step of yours. After 30 calls for
the 10,000 mugs, the idle process holds about 25 MB. The copy of your request and the plan are Go's to collect.

## The rate ceiling
`RateCeiling` is in the same unit as a rate's cost. 0 means no ceiling, and a negative one is refused.
A rate that costs more than the ceiling is *passed over*, with two exceptions:

- **It keeps the promise on that day.** The promise comes before any saving, so the ceiling only slows
  shipments that are late anyway. It isn't a hard cap: if the mugs above were ready on 03-04, all four would
  go by air for 3600, and be on time.
- **It's its location's lowest price.** So a location whose rates are all above the ceiling still ships.

The plan is chosen from the other rates, in the usual way, and `Outcome` only compares it with plans that use
those. So a back order may arrive later, or come from another location, and still be `Best`.

The ceiling is for one shipment's rate. It doesn't limit the plan's total, and `SplitCost` doesn't count
toward it. A rate that's passed over is still checked, and refused if it's faulty.

## What's proved, and what's tested
The proofs are about the planner, in [sourcing.stet](sourcing.stet). The Go package, which copies your request
in and the plan out, is only tested. So is planorder, which reads the JSON and prints the plan.

**Proved** of every plan that the planner makes, whatever its outcome:
- On each line, what ships and what waits add up to what was ordered. The plan has nothing else in it,
  and no empty shipment.
- Nothing leaves before it's there. By the end of any day, a location has sent no more than it can spare
  by then, so it's never drawn below its protected stock.
- No shipment leaves before the shipping date. It only leaves later if its location couldn't spare all of its
  items the day before, on top of its earlier shipments.
- A matched set leaves whole in one shipment, or waits whole.
- Nothing waits while a location with a rate has it left to spare on any day. For a set, that means all
  of it.
- Nothing is late while a location has it left to spare and could send it on time, on any day and at any
  price, whatever the ceiling. Nor is it later than such a location could send it, at a rate that isn't
  passed over.
- If one location with a rate can spare the whole order by some day, nothing waits, and nothing is more
  days late than it would be from there, at a rate that isn't passed over. So if that location can keep the
  promise, the plan keeps it.
- No location ships twice on one day, and the least late shipments come first.
- Each shipment uses one of your rates, with the right arrival date and days late, and the plan's cost
  is the sum of their prices.
- Each shipment uses its location's best rate for that day, of those that aren't passed over. That's the least
  late, then the cheapest, then the fastest.
- A shipment is only late if all of its location's rates would be on that day. It only costs more than the
  ceiling if that's its location's lowest price, or if it's on time and every cheaper rate there would be late.
- A plan only says `Best` or `MaybeCheaper` if the search said so, and the plan passed a check that it
  followed the search. That the search and the check are right is only tested.

It's also proved that a faulty request never gets a plan, and that any other isn't refused, whatever is wrong
with the rows and receipts for products that weren't ordered. [NOTES.md](NOTES.md) lists the faults. There are
two exceptions:
- Dates that don't exist or are outside the years 0 to 9999, and text that isn't UTF-8, are refused by the Go
  package, so that's only tested. Refusing the other dates before 2000 is proved.
- A request may be refused as too costly if its rates add up to more than 64 bits hold. That sum counts each
  rate once, and again for each receipt at its location.

**Where the proofs stop:**
- "Left to spare" means above the protected stock, after the plan's own shipments, including those on later
  days. The proofs don't say whether more could ship, or sooner, if a set and another line or set traded
  stock, or if part of a late shipment left the same place on an earlier day. So "nothing waits that could
  have shipped" and "the promise comes before any saving" are only proved in part. A plan that says
  `MaybeSooner` can leave a set waiting, or late, when another plan would have everything on time.
- Nothing is proved about the search in search/, and no proof relies on it. It only proposes places and
  days, and [shipments.stet](shipments.stet) overrules a proposal that would break a rule above. The
  plan then says `MaybeSooner`. No test has seen that happen to a search that finished.
- Reading a request and building its shipments are proved not to panic. That the search doesn't panic,
  and that it ends, is only tested. After a panic you'd get an error and no plan.

**Only tested:**
- That the plan is the best: that no trade of stock would ship more or sooner, that the cost is the
  lowest, and that `Outcome` is right. Plans are compared with models that share no code with the planner:

  | Orders | Locations | What the model checks | Where |
  |-|-:|-|-|
  | A few lines or sets | 4 | Everything, with the search cut short too | [models/](models/) |
  | Three loose lines, all on time, with huge numbers | 10 | Everything | [models/](models/) |
  | Up to 16 lines, with competing sets and late sources | 40 to 96 | Everything, with the search cut short too | [go/model_test.go](go/model_test.go) |
  | Eight sets that share a part, which most stores could send | 12 to 60 | The dates, and the cost if it says `Best` | [go/rivals_test.go](go/rivals_test.go) |
  | The same with two of that part each, and a depot | 13 to 61 | Everything | [go/rivals_test.go](go/rivals_test.go) |
  | 30 to 200 lines, with sets and late sources | 60 to 104 | Everything | [go/long_model_test.go](go/long_model_test.go) |
  | Five lines of 20 units or more | 96 | The dates, and that replacing one shipment saves nothing | [go/long_model_test.go](go/long_model_test.go) |
  | The same, all on time and for different products | 96 | The cost | [go/bulk_model_test.go](go/bulk_model_test.go) |
  | 400 lines, with the search cut short | 98 | The dates | [go/long_model_test.go](go/long_model_test.go) |
  | A few lines or sets, with up to 11 receipts | 3 | Everything, with the search cut short too | [models/](models/) |
  | Up to 12 lines, with 40 to 200 receipts | 10 to 65 | Everything, with the search cut short too | [go/days_model_test.go](go/days_model_test.go) |
  | A few lines or sets under a ceiling, with up to 11 receipts | 3 | Everything, with the search cut short too | [models/](models/) |
  | Six lines under a ceiling, with 60 receipts | 20 | Everything, with the search cut short too | [go/days_model_test.go](go/days_model_test.go) |

- That nearly all orders of 40 to 75 two- or three-piece suits do as well as the few depots that could send them.
  They're too large for a model, so [go/planted_test.go](go/planted_test.go) builds some kinds from a known plan.
- That adding a receipt never makes the best plan worse.
- That the best plan ships as many units with a ceiling as without one, and as many of them on time.
- That no unit or set in a late shipment could leave the same place less late, at a rate that isn't passed
  over, whatever the outcome.
- That no plan costs more than one shipment of the whole order that's as soon, at a rate that isn't
  passed over, whatever its outcome.
- That `SearchSteps` bounds a search's time, and that a thread with 128 KB of stack is enough.
- That large calls leave less than 200 MB resident, on one thread or many. That's tested on Linux.
- That the earlier of two loose lines gets the stock first, that the order of the stock, receipts and
  rates makes no difference, and that a refusal names the right fault.
- That rows and receipts for other products never change the plan or the error, and that the caller's
  aren't changed.
- That planorder refuses badly encoded input, and never takes two different names for one.
- That planorder refuses a field that's given twice, and a number that's null or missing.
- The Go package, including its choice of rows, its checks of dates and text, and concurrent calls. Run
  `go test ./...` in `go`.
