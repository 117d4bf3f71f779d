# Order Sourcing Planner

This library decides which warehouses and stores should fill each line of an order. It's for a retailer that
can ship from many places, few of which have everything that a customer wants.

Your Go service passes in the order, a snapshot of the stock, any stock that's on its way, and each location's
shipping rates to this customer. It gets back shipments, with the days that they leave and arrive, and the items
that must wait. The planner keeps matched sets together, leaves protected stock on the shelf, and puts the
promised date before any saving. It reserves nothing and keeps no state, so any number of goroutines may call it
at once.

## Plan an order from Go
The planner is written in Stet. You need Stet, Go 1.24 or later, a C compiler for cgo, and a Unix-like system.
It has only been tested on Linux.

From the top of this project, build the library, and then start a Go module that uses it:

```sh
stet release sourcing.stet --lib c -o go/lib
planner=$PWD
cd "$(mktemp -d)"
go mod init shop
go mod edit -require sourcing@v0.0.0 -replace "sourcing=$planner/go"
```
Save this program there as `main.go`. It orders four mugs, and Leeds has five, of which two are protected.

```go
package main

import (
	"fmt"
	"log"
	"time"

	"sourcing"
)

func main() {
	plan, err := sourcing.PlanOrder(sourcing.Request{
		Order: sourcing.Order{
			ShipsOn:    sourcing.Date{Year: 2027, Month: time.March, Day: 1},
			PromisedBy: sourcing.Date{Year: 2027, Month: time.March, Day: 4},
			Lines:      []sourcing.Line{{SKU: "mug", Quantity: 4}},
		},
		Stock: []sourcing.Stock{{Location: "leeds", SKU: "mug", OnHand: 5, Protected: 2}},
		Rates: []sourcing.Rate{{Location: "leeds", Service: "ground", Cost: 600, TransitDays: 3}},
	})
	if err != nil {
		log.Fatal(err)
	}
	for _, shipment := range plan.Shipments {
		fmt.Println(shipment.Location, shipment.Arrives, shipment.Items)
	}
	fmt.Println("waiting", plan.Waiting)
}
```
When you run it with `go run .`, it shows that Leeds sends three mugs of line 0, and that the fourth has to wait:

```text
leeds 2027-03-04 [{0 mug 3}]
waiting [{0 mug 1}]
```

### What a request can hold
- Lines with the same `Set` are a matched set, such as the parts of a suit. They leave together or wait together.
- A rate is a flat price for one shipment, whatever is in it and whichever day it leaves. A location may have
  several rates, and one with none ships nothing.
- `Receipts` are stock that's on its way. By any day, a location can spare its count, plus the receipts that are
  ready, less its protected stock. It may ship on several days, and each shipment says when it `Leaves`.
- Orders can share a snapshot and receipts, since a call never changes them. A stock row or a receipt only counts
  if its SKU matches a line's, byte for byte. The others are ignored, whatever is wrong with them.

A faulty request gets an error that wraps `ErrInvalidRequest` and says what's wrong. One such fault is a date
before the year 2000, since an unset time turns into one. [go/sourcing.go](go/sourcing.go) describes each field,
and [NOTES.md](NOTES.md) has the other faults and the finer rules.

## How it chooses
The planner has five priorities, and each only breaks ties in the ones before it:

1. The fewest units wait.
2. The fewest units arrive after the promised date.
3. Those units are the fewest days late, added up.
4. Shipping costs the least, counting `SplitCost` for each shipment after the first.
5. There are the fewest shipments.

It settles the dates first, and then looks for the cheapest places and days that keep them. Each of the
two searches stops after `SearchSteps`. If the one for savings is cut short, it gets a quarter as many again for
a second look, which starts from far cheaper plans and works up. `plan.Outcome` says whether either was cut short:

| Outcome | Meaning |
|-|-|
| `Best` | No plan is better. |
| `MaybeCheaper` | No plan is better on 1 to 3, but one might be on 4 or 5. |
| `MaybeSooner` | One might be better on 1 to 3 too. This only happens with matched sets that share a product. |

### The rate ceiling
A late shipment goes by the fastest service, at any price, unless the request has a `RateCeiling`. That's in the
same unit as a rate's cost, and 0 means no ceiling. A rate that costs more is *passed over*, with two exceptions:

- **It keeps the promise on that day.** So the ceiling isn't a hard cap, and only slows shipments that are late anyway.
- **It's its location's lowest price.** So a location whose rates are all above the ceiling still ships.

The plan is chosen from the other rates, in the usual way, and `Outcome` only compares it with plans that use
those. The ceiling is for one shipment's rate. It doesn't limit the plan's total, and `SplitCost` doesn't count
toward it.

## Try it from the command line
planorder is a small caller that reads a request as JSON and prints its plan. Once the library is built, you can
run it from the top of this project:

```sh
cd go
go run ./cmd/planorder < cmd/planorder/order.json
```
```text
leeds by ground for 600, arriving 2027-03-04, on time
  line 2: 3 x shirt
depot by express for 1200, arriving 2027-03-03, on time
  line 0: 1 x jacket
  line 1: 1 x trousers
perth by ground for 700, arriving 2027-03-06, 2 day(s) late
  line 3: 1 x tie
waiting
  line 3: 1 x tie
shipping costs 2500 (best)
```
The suit goes by express, because ground would miss the promise. One tie waits, because Perth's other two are
protected. There are also samples with [receipts](go/cmd/planorder/receipts.json) and with a
[rate ceiling](go/cmd/planorder/ceiling.json).

planorder is stricter than the library. It refuses the input below, even in a row or a receipt for a product that
wasn't ordered. It then says what's wrong on standard error, prints no plan and exits with 1.

- The input isn't UTF-8, or has an unpaired surrogate escape such as `\udce9`.
- A date doesn't exist, a field is unknown, or more text follows the request.
- An object gives one field twice, even with equal values. Keys match in any case, and with or without escapes,
  so `"Protected"`, `"protected"` and `"\u0050rotected"` are one field.
- A number is null, a rate has no `Cost` or `TransitDays`, or a stock row has no `OnHand`. A null row counts as
  one with no fields. A written 0 is fine, and so is a null list.

## Limits
### Answers that may surprise you
- **You must drop or redate receipts that never came, or are already in the count.** The planner can't know
  whether an overdue receipt came, so it counts those units as on the shelf, and may ship them.
- **Sets that share a scarce part can wait though all could ship,** so read `Outcome` before you tell the customer.
  That happened in 19 of 25 orders of 50 suits that had one jacket in common, where each store had one of them.
- **With no rates, everything waits, and there's no error.** If your lookup of rates comes back empty, the order
  looks sold out, and the plan says `Best`.
- **A ceiling can make a back order both later and dearer.** Say that Leeds has ground (600, 4 days) and express
  (1200, 2 days), and York has only a courier (9000, 3 days). A back order goes by express for 1200, but under a
  ceiling of 1000 it goes by courier for 9000, and arrives a day later.
- **Nothing limits the number of late parcels.** Four late mugs that come in on four days go in four parcels,
  however high `SplitCost` is.
- **A far-off placeholder date is taken at its word.** A receipt that's ready in the year 9999 can give a shipment
  that's millions of days late, and not a wait. If a rate at its location would then arrive after that year, the
  request is refused, even if stock on hand could fill the order.
- **planorder prints names as they are, even with a newline.** So a name can add a line to the printed plan, and
  mislead a script that reads it.

### Cost
**A plan that isn't `Best` can cost many times too much, and nothing bounds the excess.** The worst that was
measured is 100 times: 5,000 suits went in 501 parcels for 301,500, where two depots could send them for 3000.
Orders are hard if many sets share products that each store has little of. These were measured at the default
limit, and each `Outcome` said that the plan might not be the best:

| Orders | Tried | Cost more | Worst cost | Later, or waited |
|-|-:|-:|-|-:|
| Fifty suits that two depots could send, among 24 stores with up to three of each part | 1,000 | 0 | | 0 |
| Twelve sets that share a part, over 12 to 60 stores | 500 | 44 | 7% more | 2 |
| 12 to 200 sets of 2 to 4 parts, which 2 to 4 depots could send, among 6 to 100 stores | 2,000 | 73 | 7.6 times | 47 |
| 500 sets of four parts that two depots could send, among 100 stores | 20 | 12 | 20 times | 0 |
| 5,000 suits that two depots could send, among 500 stores | 20 | 10 | 100 times | 0 |

The twelve sets are compared with the best plan, and the others with the depots', which may not be the best.
To repeat the third row, run `go test -run - -bench Excess -benchtime 2000x` in `go`.

### Time
These are mean times for random orders, from `go test -bench .` on one core:

| Lines | Locations | Time | Outcome |
|-:|-:|-:|-|
| 5 | 65 | 0.2 ms | `Best` |
| 50 | 104 | 3 ms | `Best` |
| 200 | 104 | 13 ms | `Best` |
| 1,000 | 520 | 300 ms | `MaybeCheaper` |

Those have no receipts. Six lines, with 65 locations and 200 receipts over a month, take about 1 ms and
come out `Best`. That can rise to 50 ms if two or three sets wait for parts that every store gets at once.

Using up the default limit takes from 0.1 s to about 2 s. That grows with `SearchSteps`, and a call can't be
canceled.

Some work isn't limited by `SearchSteps`, and can grow with the square of the number of days on which a
location gets one product. That includes finding the dates for a set that shares a product with loose lines
only. It took 22 s for a set so large that it needed 13,000 days' receipts.

### Memory
A basket takes less than 1 MB, but an order that goes in thousands of parcels takes hundreds. These are the
peaks of a process that makes one call, at the default `SearchSteps`:

| Order | Peak |
|-|-:|
| 1,000 lines, over 520 locations | 110 MB |
| 4,000 sets of two products, over 60 stores | 160 MB |
| 10,000 mugs, from 65 stores that each get one a day for a year | 480 MB |
| 20,000 mugs, from the same stores | 820 MB |

There's no cap. A review measured 1.3 GB for a hundred bulk lines with 20,000 receipts, and calls that run at
the same time add up. A lower `SearchSteps` lowers the peak.

A call gives its memory back to the system as it returns, with no setting or step of yours. After 30 calls for
the 10,000 mugs, the idle process holds about 25 MB. The copy of your request and the plan are Go's to collect.

## What's proved, and what's tested
The proofs are about the planner itself, and [guarantees.stet](guarantees.stet) spells out what they say of a plan.
The Go package, which copies your request in and the plan out, is only tested, and so is planorder.

### Proved
These hold for every plan, whatever its outcome:
- On each line, what ships and what waits add up to what was ordered. The plan has nothing else in it,
  and no empty shipment.
- Nothing leaves before it's there. By the end of any day, a location has sent no more than it can spare
  by then, so it's never drawn below its protected stock.
- No shipment leaves before the shipping date. It only leaves later if its location couldn't spare all of its
  items the day before, on top of its earlier shipments.
- A matched set leaves whole in one shipment, or waits whole.
- Nothing waits while a location with a rate has it left to spare on any day. For a set, that means all
  of it.
- Nothing is late while a location has it left to spare and could send it on time, on any day and at any
  price, whatever the ceiling. Nor is it later than such a location could send it, at a rate that isn't
  passed over.
- If one location with a rate can spare the whole order by some day, nothing waits, and nothing is more
  days late than it would be from there, at a rate that isn't passed over. So if that location can keep the
  promise, the plan keeps it.
- No location ships twice on one day, and the least late shipments come first.
- Each shipment uses one of your rates, with the right arrival date and days late, and the plan's cost
  is the sum of their prices.
- Each shipment uses its location's best rate for that day, of those that aren't passed over. That's the least
  late, then the cheapest, then the fastest.
- A shipment is only late if all of its location's rates would be on that day. It only costs more than the
  ceiling if that's its location's lowest price, or if it's on time and every cheaper rate there would be late.
- A plan only says `Best` or `MaybeCheaper` if the search said so, and the plan passed a check that it
  followed the search. That the search and the check are right is only tested.

It's also proved that a faulty request never gets a plan, and that any other isn't refused, whatever is wrong
with the rows and receipts for products that weren't ordered. There are two exceptions:
- Dates that don't exist or are outside the years 0 to 9999, and text that isn't UTF-8, are refused by the Go
  package, so that's only tested. Refusing the other dates before 2000 is proved.
- A request may be refused as too costly if its rates add up to more than 64 bits hold. That sum counts each
  rate once, and again for each receipt at its location.

### Where the proofs stop
- "Left to spare" means above the protected stock, after the plan's own shipments, including those on later
  days. The proofs don't say whether more could ship, or sooner, if a set and another line or set traded
  stock, or if part of a late shipment left the same place on an earlier day. So "nothing waits that could
  have shipped" and "the promise comes before any saving" are only proved in part. A plan that says
  `MaybeSooner` can leave a set waiting, or late, when another plan would have everything on time.
- Nothing is proved about the search in search/, and no proof relies on it. It only proposes places and
  days, and [shipments.stet](shipments.stet) overrules a proposal that would break a rule above. The
  plan then says `MaybeSooner`. No test has seen that happen to a search that finished.
- Reading a request and building its shipments are proved not to panic. That the search doesn't panic,
  and that it ends, is only tested. After a panic you'd get an error and no plan.

### Only tested
That a plan is the best, and that its `Outcome` is right, is only tested. Plans are compared with models that share
no code with the planner, also when the search is cut short. The models cover orders of up to 200 lines over about a
hundred locations, or up to 12 lines where there are receipts. Larger and harder orders are only checked in part. For
example, nearly all orders of 40 to 75 suits have to do as well as a few depots that are known to be able to send them.

These are only tested too:
- Adding a receipt never makes the best plan worse, and a ceiling makes no more of its units wait or miss the promise.
- Whatever the outcome, no part of a late shipment could leave the same place less late, and no plan costs more
  than one shipment of the whole order that's as soon. Both leave out the rates that are passed over.
- The earlier of two loose lines gets the stock first, and the order of the stock, receipts and rates makes no
  difference to a plan.
- A refusal names the right fault. Rows and receipts for other products never change the plan or the error.
- `SearchSteps` bounds a search's time, 128 KB of stack is enough, and large calls leave less than 200 MB resident.

## Working on the planner
Start at `plan` in [sourcing.stet](sourcing.stet). It has [checks.stet](checks.stet) accept the request, counts the
stock, ranks the places and days that could ship, lets [search/](search/route.stet) choose among them, and has
[shipments.stet](shipments.stet) turn that choice into shipments.

Run `stet prove --thorough` and then `stet test --thorough --scripts` to check a change. That runs the Go tests
too, whose shared helpers are in the `helpers*_test.go` files. The Stet tests' models are in [models/](models/).
