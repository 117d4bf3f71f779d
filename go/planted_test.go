//go:build !quick

package sourcing

// These orders are too large for an exact model. So each is built from a plan that's known to work,
// in which a few depots send everything on time, and the planner should do at least as well.

import (
	"fmt"
	"math/rand/v2"
	"testing"
)

// A planted describes orders whose depots have just the stock for their share, among stores that are
// cheaper but have little.
type planted struct {
	depots, stores int
	sets, parts    int // Each set has this many parts, and each part comes in five styles.
	looseLines     int // Each has 11 to 32 units.
	mostAtStore    int
	isVaried       bool // The stores' prices differ, and some are late.
}

func (p planted) request(seed uint64) (Request, score) {
	rng := rand.New(rand.NewPCG(seed, 4))
	request := Request{Order: Order{ShipsOn: march(1), PromisedBy: march(5)}}
	var skus []string
	shares := map[string][]int64{}
	share := func(sku string, depot int) {
		if shares[sku] == nil {
			skus, shares[sku] = append(skus, sku), make([]int64, p.depots)
		}
		shares[sku][depot]++
	}
	for set := range p.sets {
		for part := range p.parts {
			sku := fmt.Sprint("part", part, "style", rng.IntN(5))
			request.Order.Lines = append(request.Order.Lines, Line{sku, 1, fmt.Sprint("set", set)})
			share(sku, set%p.depots)
		}
	}
	for i := range p.looseLines {
		line := Line{SKU: fmt.Sprint("sku", i), Quantity: 11 + rng.Int64N(22)}
		request.Order.Lines = append(request.Order.Lines, line)
		for range line.Quantity {
			share(line.SKU, rng.IntN(p.depots))
		}
	}

	for i := range p.depots + p.stores {
		rate := Rate{fmt.Sprint("store", i), "ground", 600, 4}
		if i < p.depots {
			rate = Rate{fmt.Sprint("depot", i), "ground", 1500, 4}
		} else if p.isVaried {
			rate.Cost, rate.TransitDays = 500+rng.Int64N(300), 1+rng.Int64N(6)
		}
		request.Rates = append(request.Rates, rate)
		for _, sku := range skus {
			count := int64(rng.IntN(p.mostAtStore + 1))
			if i < p.depots {
				count = shares[sku][i]
			}
			request.Stock = append(request.Stock, Stock{rate.Location, sku, count, 0})
		}
	}
	return request, score{cost: 1500 * int64(p.depots), shipments: int64(p.depots)}
}

// expectNearlyAllAsGood plans a hundred orders. Two may miss the known plan if they say so, but not by much.
func expectNearlyAllAsGood(t *testing.T, order func(seed uint64) (Request, score)) {
	t.Parallel()
	missed := 0
	for seed := range uint64(100) {
		request, known := order(seed)
		plan := checkedPlan(t, request)
		got := scoreOfPlan(request, plan)
		if got.compare(known) <= 0 {
			continue
		}
		missed++
		if !got.isAsGoodAs(plan.Outcome, known) || 2*got.cost > 3*known.cost {
			t.Errorf("seed %d: %s with %+v, and the depots score %+v", seed, plan.Outcome, got, known)
		}
	}
	if missed > 2 {
		t.Errorf("%d orders did worse than the depots", missed)
	}
}

// fiftySuits orders two suits for each pairing of five jackets and five trousers. Each of two depots
// has five of every part, so it can send half of them, but only if it takes the right half.
func fiftySuits(countAt func(store, part int) int) Request {
	request := Request{Order: Order{ShipsOn: march(1), PromisedBy: march(5)}}
	for i := range 50 {
		set := fmt.Sprint("suit", i)
		request.Order.Lines = append(request.Order.Lines, Line{fmt.Sprint("part", 1+i/10), 1, set}, Line{fmt.Sprint("part", 6+i/2%5), 1, set})
	}
	add := func(location string, cost int64, count func(part int) int) {
		request.Rates = append(request.Rates, Rate{location, "ground", cost, 4})
		for part := 1; part <= 10; part++ {
			request.Stock = append(request.Stock, Stock{location, fmt.Sprint("part", part), int64(count(part)), 0})
		}
	}
	for depot := 1; depot <= 2; depot++ {
		add(fmt.Sprint("depot", depot), 1500, func(int) int { return 5 })
	}
	for store := 1; store <= 24; store++ {
		add(fmt.Sprintf("store%02d", store), 600, func(part int) int { return countAt(store, part) })
	}
	return request
}

func TestTwoDepotsSendFiftySuits(t *testing.T) {
	t.Parallel()
	request := fiftySuits(func(store, part int) int { return store * part % 23 % 4 })
	plan := checkedPlan(t, request)
	if got := scoreOfPlan(request, plan); got != (score{cost: 3000, shipments: 2}) || plan.Outcome == MaybeSooner {
		t.Fatalf("%s with %+v", plan.Outcome, got)
	}
	for i, shipment := range plan.Shipments {
		if shipment.Location != fmt.Sprint("depot", i+1) || len(shipment.Items) != 2*25 {
			t.Errorf("%s sends %d items", shipment.Location, len(shipment.Items))
		}
	}
}

func TestFiftySuitsDoAsWellAsTheDepotsWhateverTheStoresHave(t *testing.T) {
	for _, most := range []int{3, 4} {
		t.Run(fmt.Sprint(most), func(t *testing.T) {
			expectNearlyAllAsGood(t, func(seed uint64) (Request, score) {
				rng := rand.New(rand.NewPCG(seed, 5))
				return fiftySuits(func(int, int) int { return rng.IntN(most + 1) }), score{cost: 3000, shipments: 2}
			})
		})
	}
}

func TestLargeOrdersDoAsWellAsAKnownPlan(t *testing.T) {
	for _, p := range []planted{
		{depots: 2, stores: 60, sets: 50, parts: 2, mostAtStore: 3, isVaried: true},
		{depots: 3, stores: 24, sets: 75, parts: 2, mostAtStore: 3},
		{depots: 3, stores: 60, sets: 40, parts: 2, looseLines: 4, mostAtStore: 3, isVaried: true},
		{depots: 2, stores: 40, sets: 40, parts: 3, mostAtStore: 3},
	} {
		t.Run(fmt.Sprint(p), func(t *testing.T) { expectNearlyAllAsGood(t, p.request) })
	}
}

// BenchmarkExcess measures how far plans fall short of a known one. README.md quotes it, with -benchtime 2000x.
func BenchmarkExcess(b *testing.B) {
	var dearer, later, worst float64
	for seed := uint64(0); b.Loop(); seed++ {
		rng := rand.New(rand.NewPCG(seed, 6))
		p := planted{
			depots: 2 + rng.IntN(3), stores: oneOf(rng, 6, 24, 60, 100), sets: oneOf(rng, 12, 25, 50, 100, 200),
			parts: 2 + rng.IntN(3), looseLines: oneOf(rng, 0, 0, 6), mostAtStore: 2 + rng.IntN(3), isVaried: rng.IntN(2) == 0,
		}
		request, known := p.request(seed)
		plan, err := PlanOrder(request)
		if err != nil {
			b.Fatal(err)
		}
		got := scoreOfPlan(request, plan)
		if got.compare(known) > 0 && !got.isAsGoodAs(plan.Outcome, known) {
			b.Errorf("seed %d: %s with %+v, and the depots score %+v", seed, plan.Outcome, got, known)
		}
		if got.dates() != known.dates() {
			later++
		} else if got.cost > known.cost {
			dearer++
			if ratio := float64(got.cost) / float64(known.cost); ratio > worst {
				worst = ratio
				b.Logf("%+v, seed %d: %d for %d", p, seed, got.cost, known.cost)
			}
		}
	}
	b.ReportMetric(dearer, "dearer")
	b.ReportMetric(later, "later")
	b.ReportMetric(worst, "worst/known")
}
