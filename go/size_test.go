package sourcing

import (
	"fmt"
	"math/rand/v2"
	"reflect"
	"slices"
	"sync"
	"testing"
)

func TestGoroutinesDoNotDisturbEachOther(t *testing.T) {
	requests, plans := make([]Request, 20), make([]Plan, 20)
	for i := range requests {
		requests[i] = shape{lines: 8, sets: 2, warehouses: 3, stores: 30}.request(uint64(i))
		plans[i] = checkedPlan(t, requests[i])
	}

	var callers sync.WaitGroup
	for range 8 {
		callers.Add(1)
		go func() {
			defer callers.Done()
			for _, i := range rand.Perm(len(requests)) {
				if plan, err := PlanOrder(requests[i]); err != nil || !reflect.DeepEqual(plan, plans[i]) {
					t.Errorf("order %d got %+v, %v", i, plan, err)
				}
			}
		}()
	}
	callers.Wait()
}

// eachBestPlan plans twenty orders of each shape, and expects all of the plans to be called Best.
func eachBestPlan(t *testing.T, shapes []shape, check func(*testing.T, Request, Plan)) {
	for _, s := range shapes {
		for seed := range uint64(20) {
			t.Run(fmt.Sprintf("%v seed %d", s, seed), func(t *testing.T) {
				t.Parallel()
				request := s.request(seed)
				plan := checkedPlan(t, request)
				if plan.Outcome != Best {
					t.Fatal(plan.Outcome)
				}
				check(t, request, plan)
			})
		}
	}
}

func TestOrdersOfRealSizeGetTheBestPlan(t *testing.T) {
	eachBestPlan(t, []shape{
		{lines: 50, sets: 6, warehouses: 8, stores: 96},
		{lines: 50, sets: 6, stores: 96, flatRate: true},
		{lines: 50, sets: 6, warehouses: 8, stores: 96, isRushed: true},
		{lines: 50, sets: 12, stores: 96, isRushed: true},
		{lines: 30, sets: 6, stores: 60, isRushed: true, flatRate: true},
		{lines: 200, sets: 40, warehouses: 8, stores: 96, isRushed: true},
	}, func(t *testing.T, request Request, plan Plan) {
		got := scoreOfPlan(request, plan)
		if best := longModelOf(request).bestUpTo(got, nil); got != best {
			t.Errorf("the plan scores %+v, and the model's %+v", got, best)
		}
	})
}

// These take a dozen shipments or more, which is too many for the model to choose from scratch.
func TestReplacingAShipmentDoesNotImproveABulkOrder(t *testing.T) {
	eachBestPlan(t, []shape{{lines: 5, extraUnits: 20, stores: 96}}, func(t *testing.T, request Request, plan Plan) {
		got, model := scoreOfPlan(request, plan), longModelOf(request)
		for at, replaced := range plan.Shipments {
			if best := model.bestUpTo(got, slices.Concat(plan.Shipments[:at], plan.Shipments[at+1:])); got != best {
				t.Errorf("the plan scores %+v, and %+v with %s replaced", got, best, replaced.Location)
			}
		}
	})
}

func TestAnOrderTooLargeToSolveStillGetsAPlanOnTime(t *testing.T) {
	plan := checkedPlan(t, shape{lines: 1000, sets: 100, warehouses: 20, stores: 500}.request(1))
	isLate := func(shipment Shipment) bool { return shipment.DaysLate > 0 }
	if plan.Outcome != MaybeCheaper || len(plan.Waiting) > 0 || slices.ContainsFunc(plan.Shipments, isLate) {
		t.Errorf("%s, with %d items waiting", plan.Outcome, len(plan.Waiting))
	}
}

func TestALargeOrderThatIsCutShortStillArrivesAsSoonAsItCan(t *testing.T) {
	var late int64
	for seed := range uint64(10) {
		request := shape{lines: 400, sets: 40, warehouses: 2, stores: 96, isRushed: true}.request(seed)
		request.SearchSteps = 100_000
		plan := checkedPlan(t, request)
		got, soonest := scoreOfPlan(request, plan).dates(), longModelOf(request).soonest()
		if plan.Outcome != MaybeCheaper || got != soonest {
			t.Errorf("seed %d: %s with %+v, and the soonest is %+v", seed, plan.Outcome, got, soonest)
		}
		late += soonest.late
	}
	if late == 0 {
		t.Error("the orders are too easy: none is late")
	}
}

func TestAHundredThousandSetsFitOnTheStack(t *testing.T) {
	request := shape{lines: 1, stores: 96}.request(1)
	request.Stock[0].OnHand = 1_000_000
	request.Order.Lines = nil
	for i := range 100_000 {
		request.Order.Lines = append(request.Order.Lines, Line{"sku0", 1 + int64(i%3), fmt.Sprint("set", i)})
	}
	if plan := checkedPlan(t, request); len(plan.Waiting) > 0 {
		t.Errorf("%d items wait", len(plan.Waiting))
	}
}

// BenchmarkPlanOrder also reports the share of plans that are known to be the best.
func BenchmarkPlanOrder(b *testing.B) {
	for _, s := range []shape{
		{lines: 5, sets: 1, warehouses: 5, stores: 60},
		{lines: 20, sets: 3, warehouses: 5, stores: 60},
		{lines: 50, sets: 6, warehouses: 8, stores: 96},
		{lines: 50, sets: 6, stores: 96},
		{lines: 50, sets: 6, stores: 96, flatRate: true},
		{lines: 1, extraUnits: 40, stores: 96},
		{lines: 5, extraUnits: 20, stores: 96},
		{lines: 5, extraUnits: 20, stores: 96, flatRate: true},
		{lines: 200, sets: 20, warehouses: 8, stores: 96},
		{lines: 200, sets: 20, stores: 96},
		{lines: 1000, sets: 100, warehouses: 20, stores: 500},
	} {
		requests := make([]Request, 20)
		for i := range requests {
			requests[i] = s.request(uint64(i))
		}
		b.Run(fmt.Sprintf("%v", s), func(b *testing.B) {
			var best, cost float64
			for i := range b.N {
				plan, err := PlanOrder(requests[i%len(requests)])
				if err != nil {
					b.Fatal(err)
				}
				cost += float64(plan.Cost)
				if plan.Outcome == Best {
					best++
				}
			}
			b.ReportMetric(100*best/float64(b.N), "%best")
			b.ReportMetric(cost/float64(b.N), "cost/op")
		})
	}
}
