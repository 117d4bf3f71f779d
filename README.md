# Order Sourcing Planner

A library, written in Stet and called from Go, that decides which warehouses and stores should fill
each line of an order. Pass it the order, a stock snapshot, and each location's shipping rates to
this customer. It returns shipments with arrival dates, and the items that must wait. It reserves
nothing and keeps no state, so any number of goroutines may call it at once.

## Build it and try it
You need Stet, Go 1.24 or later, and a C compiler for cgo.

```sh
stet release sourcing.stet --lib c -o go/lib
cd go
go run ./cmd/planorder < cmd/planorder/order.json
```
```text
leeds by ground for 600, arriving 2027-03-04, on time
  line 2: 3 x shirt
depot by express for 1200, arriving 2027-03-03, on time
  line 0: 1 x jacket
  line 1: 1 x trousers
perth by ground for 700, arriving 2027-03-06, 2 day(s) late
  line 3: 1 x tie
waiting
  line 3: 1 x tie
shipping costs 2500 (best)
```
The suit goes by express, because ground would miss the promise. One tie waits, because Perth's other
two are protected.

## Call it from Go
Add the `go` folder to your module, with its real path in place of `../planner/go`:

```sh
go mod edit -require sourcing@v0.0.0 -replace sourcing=../planner/go
```
```go
plan, err := sourcing.PlanOrder(sourcing.Request{
	Order: sourcing.Order{
		ShipsOn:    sourcing.Date{Year: 2027, Month: time.March, Day: 1},
		PromisedBy: sourcing.Date{Year: 2027, Month: time.March, Day: 4},
		Lines:      []sourcing.Line{{SKU: "mug", Quantity: 4}},
	},
	Stock: []sourcing.Stock{{Location: "leeds", SKU: "mug", OnHand: 5, Protected: 2}},
	Rates: []sourcing.Rate{{Location: "leeds", Service: "ground", Cost: 600, TransitDays: 3}},
})
if err != nil {
	log.Fatal(err)
}
for _, shipment := range plan.Shipments {
	fmt.Println(shipment.Location, shipment.Arrives, shipment.Items) // leeds 2027-03-04 [{0 mug 3}]
}
fmt.Println("waiting", plan.Waiting) // waiting [{0 mug 1}]
```
Give lines the same `Set` to make them a matched set. A location may have several rates, and one with
none ships nothing. The error for a faulty request wraps `ErrInvalidRequest`.
[go/sourcing.go](go/sourcing.go) describes each field, and [NOTES.md](NOTES.md) has the finer rules.

## How it chooses
Each of these only breaks ties in the ones before it:

1. The fewest units waiting.
2. The fewest units arriving after the promised date.
3. The fewest days late, added up over those units.
4. The lowest shipping cost, counting `SplitCost` for each shipment after the first.
5. The fewest shipments.

It settles the dates first, and then looks for the cheapest locations that keep them. Each of the two
searches stops after `SearchSteps`, and `plan.Outcome` says whether one was cut short:

| Outcome | Meaning |
|-|-|
| `Best` | No plan is better. |
| `MaybeCheaper` | No plan is better on 1 to 3, but one might be on 4 or 5. |
| `MaybeSooner` | One might be better on 1 to 3 too. This only happens with matched sets that share a product. |

These are mean times for random orders, from `go test -bench .` on one core:

| Lines | Locations | Time | Outcome |
|-:|-:|-:|-|
| 5 | 65 | 0.2 ms | `Best` |
| 50 | 104 | 3 ms | `Best` |
| 200 | 104 | 13 ms | `Best` |
| 1,000 | 520 | 250 ms | `MaybeCheaper` |

## What's proved, and what's tested
**Proved** of every plan that the library returns, whatever its outcome ([sourcing.stet](sourcing.stet)):
- On each line, what ships and what waits add up to what was ordered. The plan has nothing else in it,
  and no empty shipment.
- No location is drawn below its protected stock, or asked for more than it has.
- A matched set leaves whole in one shipment, or waits whole.
- Each shipment uses one of your rates, with the right arrival date and days late, and the plan's cost
  is the sum of their prices.
- No other rate from a shipment's location is less late, or as late and cheaper.

It's also proved that a well-formed request is never refused, except as costing more than 64 bits hold.

**Checked on every call:** that each set fits at the location that the search chose for it. The proof
about stock relies on that check. If it failed, you'd get an error and no plan.

**Only tested:**
- The choice of locations: that nothing waits or is late needlessly, that the cost is the lowest, and
  that `Outcome` is right. Plans for small orders are compared with a model that tries every way to
  ship them ([model.tests](model.tests)).
- That a location ships at most once, and that a call finishes without a panic.
- The Go package, including concurrent calls and large orders. Run `go test ./...` in `go`.
