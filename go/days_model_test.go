package sourcing

// This extends the model in model_test.go to receipts, by trying every day at each location.

import (
	"fmt"
	"maps"
	"math/rand/v2"
	"slices"
	"testing"
)

// schedules returns the best way for a location to send each combination of pieces, over all days.
func schedules(request Request, spare supply, location string, pieces []piece) []box {
	best := map[string]box{"": {counts: make([]int64, len(pieces))}}
	for day, last := dayOf(request.Order.ShipsOn), lastDayOf(request); day <= last; day++ {
		today := place{name: location, spare: map[string]int64{}}
		for _, line := range request.Order.Lines {
			today.spare[line.SKU] = spare(location, line.SKU, day)
		}
		for _, rate := range request.Rates {
			if rate.Location == location && !isPassedOver(request, rate, day) {
				today.rates = append(today.rates, scoreOfShipment(request, rate, day, 1))
			}
		}

		earlier := slices.Collect(maps.Values(best))
		for _, total := range today.boxes(pieces) {
			key := fmt.Sprint(total.counts)
			for _, before := range earlier {
				units := before.score.waiting - total.score.waiting
				if units == 0 || !slices.EqualFunc(before.counts, total.counts, func(a, b int64) bool { return a <= b }) {
					continue
				}
				rate := today.rate()
				after := before.score.plus(score{-units, rate.late * units, rate.daysLate * units, rate.cost, 1})
				if known, ok := best[key]; !ok || after.compare(known.score) < 0 {
					best[key] = box{total.counts, after}
				}
			}
		}
	}
	return slices.Collect(maps.Values(best))
}

func bestOverDays(request Request) score {
	pieces, spare := piecesOf(request.Order.Lines), supplyOf(request)
	var choices [][]box
	for _, place := range placesOf(request) {
		choices = append(choices, schedules(request, spare, place.name, pieces))
	}
	return bestOfChoices(pieces, choices)
}

func TestOrdersWithReceiptsOverManyLocationsMatchTheModel(t *testing.T) {
	t.Parallel()
	outcomes, late := map[Outcome]int{}, 0
	for _, r := range []restock{
		{shape{lines: 6, sets: 1, warehouses: 5, stores: 60}, 200, 30, 0},
		{shape{lines: 6, sets: 2, warehouses: 5, stores: 60}, 200, 30, 50},
		{shape{lines: 6, sets: 2, products: 3, stores: 65, isRushed: true}, 200, 30, 50},
		{shape{lines: 1, extraUnits: 40, stores: 30}, 60, 6, 0},
		{shape{lines: 12, sets: 5, products: 4, stores: 10}, 40, 8, 40},
	} {
		for seed := range uint64(20) {
			request := r.request(seed)
			request.SplitCost = int64(seed%2) * 400
			best := bestOverDays(request)
			late += int(min(best.late, 1))
			label := fmt.Sprintf("%+v, seed %d", r, seed)
			for _, plan := range compareAtLimits(t, label, request, best, 1, 100, 1_000, 10_000, 100_000) {
				outcomes[plan.Outcome]++
			}
		}
	}
	if min(late, outcomes[MaybeCheaper], outcomes[MaybeSooner]) < 30 {
		t.Errorf("the orders are too easy: %d are late, and the outcomes are %v", late, outcomes)
	}
}

func TestOrdersUnderACeilingOverManyLocationsMatchTheModel(t *testing.T) {
	t.Parallel()
	slowed := 0
	for seed := range uint64(30) {
		request := restock{shape{lines: 6, sets: 2, products: 4, stores: 20}, 60, 10, 50}.request(seed)
		request.SplitCost = int64(seed%2) * 400
		free := scoreOfPlan(request, checkedPlan(t, request))

		// Ground costs from 500 to 1199, and express twice as much.
		request.RateCeiling = 400 + 50*int64(seed)
		best := bestOverDays(request)
		if best.daysLate > free.daysLate {
			slowed++
		}
		for _, plan := range compareAtLimits(t, fmt.Sprint("seed ", seed), request, best, 1, 1_000) {
			expectNothingIdle(t, request, plan)
			got := scoreOfPlan(request, plan)
			if plan.Outcome == Best && (got.waiting != free.waiting || got.late != free.late) {
				t.Errorf("seed %d: %+v with the ceiling, and %+v without", seed, got, free)
			}
		}
	}
	if slowed < 10 {
		t.Errorf("the orders are too easy: the ceiling slows %d", slowed)
	}
}

// chainRestock has three jackets in stock at most of 65 stores. Each of three trousers reaches every
// store on one day, which is too late for the promise. So very many plans tie on dates.
func chainRestock(seed uint64, lines []Line) Request {
	request, rng := Request{Order: orderOf(lines...)}, rand.New(rand.NewPCG(seed, 3))
	for i := range 65 {
		store, cost := fmt.Sprint("store", i), 500+rng.Int64N(700)*int64(seed%2)
		request.Rates = append(request.Rates, Rate{store, "ground", cost, 3}, Rate{store, "express", 2 * cost, 1})
		for style := range 3 {
			request.Stock = append(request.Stock, Stock{store, fmt.Sprint("jacket", style), rng.Int64N(5), 0})
			request.Receipts = append(request.Receipts,
				Receipt{store, fmt.Sprint("trousers", style), 1 + rng.Int64N(4), march(10 + style*int(seed/2))})
		}
	}
	return request
}

func TestSuitsThatWaitForAChainWideDeliveryGetTheBestPlan(t *testing.T) {
	t.Parallel()
	suit := func(name, style string) []Line {
		return []Line{{"jacket" + style, 1, name}, {"trousers" + style, 1, name}}
	}
	for _, lines := range [][]Line{
		slices.Concat(suit("a", "0"), suit("b", "1"), suit("c", "2")),
		slices.Concat(suit("a", "0"), suit("b", "0"), suit("c", "0")),
		slices.Concat(suit("a", "0"), []Line{{"jacket0", 1, "b"}, {"trousers1", 1, "b"}, {"jacket0", 1, "c"}, {"trousers2", 1, "c"}}),
		slices.Concat(suit("a", "0"), suit("b", "1"), []Line{{"jacket0", 1, ""}, {"jacket1", 1, ""}}),
	} {
		for seed := range uint64(4) {
			request := chainRestock(seed, lines)
			plan := checkedPlan(t, request)
			if got, best := scoreOfPlan(request, plan), bestOverDays(request); got != best || plan.Outcome != Best {
				t.Errorf("%v, seed %d: %s with %+v, and the best is %+v", lines, seed, plan.Outcome, got, best)
			}
		}
	}
}

func TestASearchThatIsCutShortLeavesNoReceiptIdle(t *testing.T) {
	t.Parallel()
	inDoubt := 0
	for seed := range uint64(1000) {
		request := restock{shape{lines: 26, sets: 11, products: 5, stores: 8}, 50, 8, 30}.request(seed)
		request.SearchSteps = 1 << (seed % 18)
		plan := checkedPlan(t, request)
		expectNothingIdle(t, request, plan)
		if plan.Outcome == MaybeSooner {
			inDoubt++
		}
	}
	if inDoubt < 500 {
		t.Errorf("the orders are too easy: %d have their dates in doubt", inDoubt)
	}
}
