package sourcing

import (
	"math"
	"math/rand/v2"
	"reflect"
	"slices"
	"sync"
	"testing"
	"time"
)

func TestEveryFieldOfAPlanComesBack(t *testing.T) {
	got, err := PlanOrder(teaOrder())
	leaves := Date{2028, time.February, 27}
	want := Plan{
		Shipments: []Shipment{
			{Rate{"store", "", 1500, 2}, leaves, Date{2028, time.February, 29}, 0, []Item{{2, "mug", 2}}},
			{Rate{"warehouse", "ground", 600, 5}, leaves, Date{2028, time.March, 3}, 2, []Item{{0, "cup", 4}, {1, "théière", 1}}},
		},
		Waiting: []Item{{2, "mug", 1}},
		Cost:    2100,
		Outcome: Best,
	}
	if err != nil || !reflect.DeepEqual(got, want) {
		t.Fatalf("got %+v, %v\nwant %+v", got, err, want)
	}
}

func TestNilSlicesAreEmpty(t *testing.T) {
	today := DateOf(time.Now())
	got, err := PlanOrder(Request{Order: Order{ShipsOn: today, PromisedBy: today}})
	if err != nil || !reflect.DeepEqual(got, Plan{Outcome: Best}) {
		t.Fatalf("got %+v, %v", got, err)
	}
}

// Two stores can send one item each for 600 in all, and the depot can send both for 800.
func mugAndPot() Request {
	return Request{
		Order: orderOf(Line{"mug", 1, ""}, Line{"pot", 1, ""}),
		Stock: []Stock{{"leeds", "mug", 1, 0}, {"york", "pot", 1, 0}, {"depot", "mug", 9, 0}, {"depot", "pot", 9, 0}},
		Rates: []Rate{{"leeds", "ground", 300, 1}, {"york", "ground", 300, 1}, {"depot", "ground", 800, 3}},
	}
}

func TestASplitHasToSaveMoreThanSplitCost(t *testing.T) {
	request := mugAndPot()
	request.SplitCost = 199
	expectPlan(t, request, Best, 600, "leeds ground 1 to 2, 0 late: [{0 mug 1}]", "york ground 1 to 2, 0 late: [{1 pot 1}]")
	request.SplitCost = 200
	expectPlan(t, request, Best, 800, "depot ground 1 to 4, 0 late: [{0 mug 1} {1 pot 1}]")
}

func TestNoSplitCostIsWorthALateDelivery(t *testing.T) {
	request := mugAndPot()
	request.SplitCost = math.MaxInt64
	request.Rates[2].TransitDays = 4
	expectPlan(t, request, Best, 600, "leeds ground 1 to 2, 0 late: [{0 mug 1}]", "york ground 1 to 2, 0 late: [{1 pot 1}]")
}

func TestASearchForSavingsThatIsCutShortSaysMaybeCheaper(t *testing.T) {
	request := mugAndPot()
	request.Rates[2].Cost = 599
	expectPlan(t, request, Best, 599, "depot ground 1 to 4, 0 late: [{0 mug 1} {1 pot 1}]")
	request.SearchSteps = 1
	expectPlan(t, request, MaybeCheaper, 599, "depot ground 1 to 4, 0 late: [{0 mug 1} {1 pot 1}]")
}

// The desk set fits at either store, but the bed set needs the only lamp in Leeds.
func TestASearchForDatesThatIsCutShortSaysMaybeSooner(t *testing.T) {
	request := Request{
		Order: orderOf(Line{"lamp", 1, "desk"}, Line{"desk", 2, "desk"}, Line{"lamp", 1, "bed"}, Line{"bed", 1, "bed"}),
		Stock: []Stock{
			{"leeds", "lamp", 1, 0}, {"leeds", "desk", 2, 0}, {"leeds", "bed", 1, 0},
			{"york", "lamp", 1, 0}, {"york", "desk", 2, 0},
		},
		Rates: []Rate{{"leeds", "ground", 100, 1}, {"york", "ground", 900, 1}},
	}
	expectPlan(t, request, Best, 1000,
		"leeds ground 1 to 2, 0 late: [{2 lamp 1} {3 bed 1}]", "york ground 1 to 2, 0 late: [{0 lamp 1} {1 desk 2}]")
	request.SearchSteps = 1
	expectPlan(t, request, MaybeSooner, 100,
		"leeds ground 1 to 2, 0 late: [{0 lamp 1} {1 desk 2}]", "waiting: [{2 lamp 1} {3 bed 1}]")
}

func TestAnOrderTooLargeToSolveStillGetsAPlanOnTime(t *testing.T) {
	plan := checkedPlan(t, shape{lines: 1000, sets: 100, warehouses: 20, stores: 500}.request(1))
	isLate := func(shipment Shipment) bool { return shipment.DaysLate > 0 }
	if plan.Outcome != MaybeCheaper || len(plan.Waiting) > 0 || slices.ContainsFunc(plan.Shipments, isLate) {
		t.Errorf("%s, with %d items waiting", plan.Outcome, len(plan.Waiting))
	}
}

func TestGoroutinesDoNotDisturbEachOther(t *testing.T) {
	requests, plans := make([]Request, 20), make([]Plan, 20)
	for i := range requests {
		requests[i] = shape{lines: 8, sets: 2, warehouses: 3, stores: 30}.request(uint64(i))
		plans[i] = checkedPlan(t, requests[i])
	}

	var callers sync.WaitGroup
	for range 8 {
		callers.Add(1)
		go func() {
			defer callers.Done()
			for _, i := range rand.Perm(len(requests)) {
				if plan, err := PlanOrder(requests[i]); err != nil || !reflect.DeepEqual(plan, plans[i]) {
					t.Errorf("order %d got %+v, %v", i, plan, err)
				}
			}
		}()
	}
	callers.Wait()
}
