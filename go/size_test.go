package sourcing

import (
	"fmt"
	"math/rand/v2"
	"reflect"
	"slices"
	"sync"
	"testing"
	"time"
)

// A shape describes random orders for a retailer whose locations each stock part of the range.
type shape struct {
	lines, sets, warehouses, stores int
	extraUnits                      int64 // Added to each line, so that it takes many stores to fill.
	flatRate                        bool  // Every location charges the same, so many plans tie.
	isRushed                        bool  // The promise allows one day, so most locations are late.
	products                        int   // If it isn't 0, the lines share this many products, so that sets compete.
}

func (s shape) request(seed uint64) Request {
	rng := rand.New(rand.NewPCG(seed, 0))
	request := Request{Order: Order{ShipsOn: Date{2027, time.March, 1}, PromisedBy: Date{2027, time.March, 5}}}
	if s.isRushed {
		request.Order.PromisedBy.Day = 2
	}
	for i := range s.lines {
		line := Line{SKU: fmt.Sprint("sku", i), Quantity: 1 + s.extraUnits + rng.Int64N(2)*rng.Int64N(4)}
		if i < 2*s.sets {
			line.Set = fmt.Sprint("set", i/2)
		}
		if i > 0 && rng.IntN(10) == 0 {
			line.SKU = fmt.Sprint("sku", rng.IntN(i))
		}
		if s.products > 0 {
			line.SKU = fmt.Sprint("sku", rng.IntN(s.products))
		}
		request.Order.Lines = append(request.Order.Lines, line)
	}

	for i := range s.warehouses + s.stores {
		location, percentStocked, most := fmt.Sprint("store", i), 30, int64(7)
		if i < s.warehouses {
			location, percentStocked, most = fmt.Sprint("warehouse", i), 50, 40
		}
		for sku := range s.lines {
			if rng.IntN(100) < percentStocked {
				row := Stock{location, fmt.Sprint("sku", sku), 1 + rng.Int64N(most), rng.Int64N(3)}
				request.Stock = append(request.Stock, row)
			}
		}
		cost, days := 500+rng.Int64N(700), 1+rng.Int64N(6)
		if s.flatRate {
			request.Rates = append(request.Rates, Rate{location, "flat", 800, days})
		} else {
			request.Rates = append(request.Rates,
				Rate{location, "ground", cost, days}, Rate{location, "express", 2 * cost, max(days-1, 1)})
		}
	}
	return request
}

// checkedPlan plans an order, and checks the spec's rules on what reaches Go.
func checkedPlan(t *testing.T, request Request) Plan {
	t.Helper()
	plan, err := PlanOrder(request)
	if err != nil {
		t.Fatal(err)
	}

	lines := request.Order.Lines
	totals, homes := make([]int64, len(lines)), map[string]string{}
	count := func(item Item, location string) {
		totals[item.Line] += item.Quantity
		set := lines[item.Line].Set
		if home, ok := homes[set]; ok && set != "" && home != location {
			t.Errorf("%s is split between %q and %q", set, home, location)
		}
		homes[set] = location
	}
	for _, item := range plan.Waiting {
		count(item, "")
	}
	for _, shipment := range plan.Shipments {
		for _, item := range shipment.Items {
			count(item, fmt.Sprint(shipment.Location, " on ", shipment.Leaves))
		}
	}
	checkDays(t, request, plan)
	if !slices.EqualFunc(totals, lines, func(total int64, line Line) bool { return total == line.Quantity }) {
		t.Errorf("the totals are %v, for %v", totals, lines)
	}
	return plan
}

func dayOf(d Date) int64 {
	return time.Date(d.Year, d.Month, d.Day, 0, 0, 0, 0, time.UTC).Unix() / 86400
}

// A supply says what a location can spare of a product by a day, if it sends none before.
type supply func(location, sku string, day int64) int64

func supplyOf(request Request) supply {
	counts, receipts := map[[2]string]int64{}, map[[2]string][]Receipt{}
	for _, row := range request.Stock {
		counts[[2]string{row.Location, row.SKU}] = row.OnHand - row.Protected
	}
	for _, receipt := range request.Receipts {
		shelf := [2]string{receipt.Location, receipt.SKU}
		receipts[shelf] = append(receipts[shelf], receipt)
	}
	return func(location, sku string, day int64) int64 {
		count := counts[[2]string{location, sku}]
		for _, receipt := range receipts[[2]string{location, sku}] {
			if dayOf(receipt.ReadyOn) <= day {
				count += receipt.Quantity
			}
		}
		return max(count, 0)
	}
}

// checkDays checks that each shipment leaves on the first day that its items are there, and no sooner.
func checkDays(t *testing.T, request Request, plan Plan) {
	t.Helper()
	spare, sent, lastDay := supplyOf(request), map[[2]string]int64{}, map[string]int64{}
	for _, shipment := range plan.Shipments {
		day, firstDay := dayOf(shipment.Leaves), dayOf(request.Order.ShipsOn)
		if last, ok := lastDay[shipment.Location]; day < firstDay || (ok && day <= last) {
			t.Errorf("%s ships twice or out of turn on %s", shipment.Location, shipment.Leaves)
		}
		lastDay[shipment.Location] = day

		couldBeSooner := day > firstDay
		for _, item := range shipment.Items {
			shelf := [2]string{shipment.Location, item.SKU}
			if sent[shelf] += item.Quantity; sent[shelf] > spare(shipment.Location, item.SKU, day) {
				t.Errorf("%v is overdrawn", shelf)
			}
			couldBeSooner = couldBeSooner && sent[shelf] <= spare(shipment.Location, item.SKU, day-1)
		}
		if couldBeSooner {
			t.Errorf("%s could ship before %s", shipment.Location, shipment.Leaves)
		}
	}
}

func TestGoroutinesDoNotDisturbEachOther(t *testing.T) {
	requests, plans := make([]Request, 20), make([]Plan, 20)
	for i := range requests {
		requests[i] = shape{lines: 8, sets: 2, warehouses: 3, stores: 30}.request(uint64(i))
		plans[i] = checkedPlan(t, requests[i])
	}

	var callers sync.WaitGroup
	for range 8 {
		callers.Add(1)
		go func() {
			defer callers.Done()
			for _, i := range rand.Perm(len(requests)) {
				if plan, err := PlanOrder(requests[i]); err != nil || !reflect.DeepEqual(plan, plans[i]) {
					t.Errorf("order %d got %+v, %v", i, plan, err)
				}
			}
		}()
	}
	callers.Wait()
}

// eachBestPlan plans twenty orders of each shape, and expects all of the plans to be called Best.
func eachBestPlan(t *testing.T, shapes []shape, check func(*testing.T, Request, Plan)) {
	for _, s := range shapes {
		for seed := range uint64(20) {
			t.Run(fmt.Sprintf("%v seed %d", s, seed), func(t *testing.T) {
				t.Parallel()
				request := s.request(seed)
				plan := checkedPlan(t, request)
				if plan.Outcome != Best {
					t.Fatal(plan.Outcome)
				}
				check(t, request, plan)
			})
		}
	}
}

func TestOrdersOfRealSizeGetTheBestPlan(t *testing.T) {
	eachBestPlan(t, []shape{
		{lines: 50, sets: 6, warehouses: 8, stores: 96},
		{lines: 50, sets: 6, stores: 96, flatRate: true},
		{lines: 50, sets: 6, warehouses: 8, stores: 96, isRushed: true},
		{lines: 50, sets: 12, stores: 96, isRushed: true},
		{lines: 30, sets: 6, stores: 60, isRushed: true, flatRate: true},
		{lines: 200, sets: 40, warehouses: 8, stores: 96, isRushed: true},
	}, func(t *testing.T, request Request, plan Plan) {
		got := scoreOfPlan(request, plan)
		if best := longModelOf(request).bestUpTo(got, nil); got != best {
			t.Errorf("the plan scores %+v, and the model's %+v", got, best)
		}
	})
}

// These take a dozen shipments or more, which is too many for the model to choose from scratch.
func TestReplacingAShipmentDoesNotImproveABulkOrder(t *testing.T) {
	eachBestPlan(t, []shape{{lines: 5, extraUnits: 20, stores: 96}}, func(t *testing.T, request Request, plan Plan) {
		got, model := scoreOfPlan(request, plan), longModelOf(request)
		for at, replaced := range plan.Shipments {
			if best := model.bestUpTo(got, slices.Concat(plan.Shipments[:at], plan.Shipments[at+1:])); got != best {
				t.Errorf("the plan scores %+v, and %+v with %s replaced", got, best, replaced.Location)
			}
		}
	})
}

func TestAnOrderTooLargeToSolveStillGetsAPlanOnTime(t *testing.T) {
	plan := checkedPlan(t, shape{lines: 1000, sets: 100, warehouses: 20, stores: 500}.request(1))
	isLate := func(shipment Shipment) bool { return shipment.DaysLate > 0 }
	if plan.Outcome != MaybeCheaper || len(plan.Waiting) > 0 || slices.ContainsFunc(plan.Shipments, isLate) {
		t.Errorf("%s, with %d items waiting", plan.Outcome, len(plan.Waiting))
	}
}

func TestALargeOrderThatIsCutShortStillArrivesAsSoonAsItCan(t *testing.T) {
	var late int64
	for seed := range uint64(10) {
		request := shape{lines: 400, sets: 40, warehouses: 2, stores: 96, isRushed: true}.request(seed)
		request.SearchSteps = 100_000
		plan := checkedPlan(t, request)
		got, soonest := scoreOfPlan(request, plan).dates(), longModelOf(request).soonest()
		if plan.Outcome != MaybeCheaper || got != soonest {
			t.Errorf("seed %d: %s with %+v, and the soonest is %+v", seed, plan.Outcome, got, soonest)
		}
		late += soonest.late
	}
	if late == 0 {
		t.Error("the orders are too easy: none is late")
	}
}

func TestAHundredThousandSetsFitOnTheStack(t *testing.T) {
	request := shape{lines: 1, stores: 96}.request(1)
	request.Stock[0].OnHand = 1_000_000
	request.Order.Lines = nil
	for i := range 100_000 {
		request.Order.Lines = append(request.Order.Lines, Line{"sku0", 1 + int64(i%3), fmt.Sprint("set", i)})
	}
	if plan := checkedPlan(t, request); len(plan.Waiting) > 0 {
		t.Errorf("%d items wait", len(plan.Waiting))
	}
}

// BenchmarkPlanOrder also reports the share of plans that are known to be the best.
func BenchmarkPlanOrder(b *testing.B) {
	for _, s := range []shape{
		{lines: 5, sets: 1, warehouses: 5, stores: 60},
		{lines: 20, sets: 3, warehouses: 5, stores: 60},
		{lines: 50, sets: 6, warehouses: 8, stores: 96},
		{lines: 50, sets: 6, stores: 96},
		{lines: 50, sets: 6, stores: 96, flatRate: true},
		{lines: 1, extraUnits: 40, stores: 96},
		{lines: 5, extraUnits: 20, stores: 96},
		{lines: 5, extraUnits: 20, stores: 96, flatRate: true},
		{lines: 200, sets: 20, warehouses: 8, stores: 96},
		{lines: 200, sets: 20, stores: 96},
		{lines: 1000, sets: 100, warehouses: 20, stores: 500},
	} {
		requests := make([]Request, 20)
		for i := range requests {
			requests[i] = s.request(uint64(i))
		}
		b.Run(fmt.Sprintf("%v", s), func(b *testing.B) {
			var best, cost float64
			for i := range b.N {
				plan, err := PlanOrder(requests[i%len(requests)])
				if err != nil {
					b.Fatal(err)
				}
				cost += float64(plan.Cost)
				if plan.Outcome == Best {
					best++
				}
			}
			b.ReportMetric(100*best/float64(b.N), "%best")
			b.ReportMetric(cost/float64(b.N), "cost/op")
		})
	}
}
