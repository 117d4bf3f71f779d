package sourcing

import (
	"fmt"
	"math/rand/v2"
	"testing"
)

// rivalSets orders eight sets that each have a part of their own, and share a lamp or a bulb. Most
// stores could send most of the sets, but have only enough of the shared part for one or two. So
// there are very many ways to place them, and nearly all are alike.
func rivalSets(seed uint64) Request {
	rng := rand.New(rand.NewPCG(seed, 0))
	request := Request{Order: orderOf()}
	shared, least := []string{"lamp", "bulb"}[:1+rng.IntN(2)], 1+rng.Int64N(3)
	spread, slowest := 1+rng.Int64N(2), 3+rng.Int64N(3)
	for i := range 12 + rng.Int64N(49) {
		store := fmt.Sprint("store", i)
		request.Rates = append(request.Rates, Rate{store, "ground", 500 + 5*i + rng.Int64N(20), 1 + rng.Int64N(slowest)})
		for _, sku := range shared {
			request.Stock = append(request.Stock, Stock{store, sku, least + rng.Int64N(least+spread-1), 0})
		}
	}

	// The first few sets are rare, and only the cheapest stores may have their parts.
	rare := rng.IntN(3)
	for i := range 8 {
		set, own := fmt.Sprint("set", i), fmt.Sprint("shade", i)
		request.Order.Lines = append(request.Order.Lines,
			Line{shared[rng.IntN(len(shared))], least + rng.Int64N(spread), set}, Line{own, 1 + rng.Int64N(3), set})
		for at, rate := range request.Rates {
			if (i >= rare || at < 2) && rng.IntN(10) > 0 {
				request.Stock = append(request.Stock, Stock{rate.Location, own, 3, 0})
			}
		}
	}
	return request
}

func TestRivalSetsOverWellStockedStoresMatchTheModel(t *testing.T) {
	t.Parallel()
	for seed := range uint64(200) {
		request := rivalSets(seed)
		plan := checkedPlan(t, request)
		got, best := scoreOfPlan(request, plan), bestScore(piecesOf(request.Order.Lines), placesOf(request))
		if got.dates() != best.dates() || !got.isAsGoodAs(plan.Outcome, best) {
			t.Errorf("seed %d: %s with %+v, and the best is %+v", seed, plan.Outcome, got, best)
		}
	}
}

// Every set takes a pair of lamps, so a store's odd lamp is no use. The depot lacks a set or two.
func TestOddUnitsAtStoresDoNotHideTheCheapestPlan(t *testing.T) {
	t.Parallel()
	for seed := range uint64(100) {
		request := rivalSets(seed)
		request.Rates = append(request.Rates, Rate{"depot", "ground", 1500 + 20*int64(seed), 1})
		request.Stock = append(request.Stock, Stock{"depot", "lamp", 99, 0})
		for at, line := range request.Order.Lines {
			if line.SKU == "lamp" || line.SKU == "bulb" {
				request.Order.Lines[at] = Line{"lamp", 2, line.Set}
			} else if at/2 > int(seed%2) {
				request.Stock = append(request.Stock, Stock{"depot", line.SKU, 99, 0})
			}
		}
		plan := checkedPlan(t, request)
		got, best := scoreOfPlan(request, plan), bestScore(piecesOf(request.Order.Lines), placesOf(request))
		if got != best || plan.Outcome != Best {
			t.Errorf("seed %d: %s with %+v, and the best is %+v", seed, plan.Outcome, got, best)
		}
	}
}
