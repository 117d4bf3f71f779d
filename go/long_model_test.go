package sourcing

// A long order has too many combinations of pieces for bestScore. So this splits it into parts that
// share no product, asks bestScore how soon each could arrive, and searches for cheaper locations
// that would do as well.

import (
	"fmt"
	"maps"
	"slices"
	"testing"
)

// A part is some pieces that share no product with the rest of the order.
type part struct {
	pieces  []piece
	soonest score
	useful  []int           // The places that could send any of it in a plan that's as soon as can be.
	served  map[string]bool // Remembers isServedBy, for each choice among the useful places.
}

func partsOf(pieces []piece, places []place) []part {
	var parts []part
	for _, next := range pieces {
		joined := []piece{next}
		parts = slices.DeleteFunc(parts, func(p part) bool {
			isLinked := slices.ContainsFunc(p.pieces, next.sharesProductWith)
			if isLinked {
				joined = append(joined, p.pieces...)
			}
			return isLinked
		})
		parts = append(parts, part{pieces: joined, served: map[string]bool{}})
	}

	for i := range parts {
		p := &parts[i]
		p.soonest = bestScore(p.pieces, places).dates()
		for at, place := range places {
			if place.rate().daysLate <= p.soonest.daysLate && len(place.boxes(p.pieces)) > 0 {
				p.useful = append(p.useful, at)
			}
		}
	}
	return parts
}

func (a piece) sharesProductWith(b piece) bool {
	return slices.ContainsFunc(slices.Collect(maps.Keys(a.needs)), func(sku string) bool { return b.needs[sku] > 0 })
}

// isServedBy says whether the places in use can get this part there as soon as all of them could.
func (p part) isServedBy(places []place, isUsed []bool) bool {
	key := make([]byte, len(p.useful))
	for i, at := range p.useful {
		if isUsed[at] {
			key[i] = 1
		}
	}
	isServed, ok := p.served[string(key)]
	if !ok {
		var used []place
		for _, at := range p.useful {
			if isUsed[at] {
				used = append(used, places[at])
			}
		}
		isServed = bestScore(p.pieces, used).dates() == p.soonest
		p.served[string(key)] = isServed
	}
	return isServed
}

// A search looks for the cheapest places that serve every part. Its scores have only prices in them.
type search struct {
	places             []place
	isUsed, isRuledOut []bool
	best               score
}

// extend tries each way to serve these parts by adding places to those in use, which cost `spent`.
func (s *search) extend(parts []part, spent score) {
	var unserved []part
	var fewest []int
	least, isCounted := spent, make([]bool, len(s.places))
	for _, p := range parts {
		if p.isServedBy(s.places, s.isUsed) {
			continue
		}
		options := slices.DeleteFunc(slices.Clone(p.useful), func(at int) bool { return s.isUsed[at] || s.isRuledOut[at] })
		if len(options) == 0 {
			return
		}
		if unserved = append(unserved, p); fewest == nil || len(options) < len(fewest) {
			fewest = options
		}

		// Parts that have no option in common need a place each.
		if !slices.ContainsFunc(options, func(at int) bool { return isCounted[at] }) {
			cheapest := slices.MinFunc(options, func(a, b int) int { return s.places[a].price().compare(s.places[b].price()) })
			least = least.plus(s.places[cheapest].price())
			for _, at := range options {
				isCounted[at] = true
			}
		}
	}
	if least.compare(s.best) >= 0 {
		return
	}
	if len(unserved) == 0 {
		s.best = spent
	}

	for _, at := range fewest {
		s.isUsed[at] = true
		s.extend(unserved, spent.plus(s.places[at].price()))
		s.isUsed[at], s.isRuledOut[at] = false, true
	}
	for _, at := range fewest {
		s.isRuledOut[at] = false
	}
}

func (p place) price() score { return score{cost: p.rate().cost, shipments: 1} }

// A longModel judges plans for one request.
type longModel struct {
	places []place
	parts  []part
}

func longModelOf(request Request) longModel {
	places := placesOf(request)
	return longModel{places, partsOf(piecesOf(request.Order.Lines), places)}
}

func (m longModel) soonest() (total score) {
	for _, p := range m.parts {
		total = total.plus(p.soonest)
	}
	return total
}

// bestUpTo returns the best score of any plan that uses the locations of the `kept` shipments. To
// save time, it gives up on plans that cost more than `limit`, and then returns a worse score.
func (m longModel) bestUpTo(limit score, kept []Shipment) score {
	s := search{m.places, make([]bool, len(m.places)), make([]bool, len(m.places)), score{cost: limit.cost, shipments: limit.shipments + 1}}
	var spent score
	for _, shipment := range kept {
		at := slices.IndexFunc(m.places, func(p place) bool { return p.name == shipment.Location })
		s.isUsed[at], spent = true, spent.plus(m.places[at].price())
	}
	s.extend(m.parts, spent)
	return m.soonest().plus(s.best)
}

// eachBestPlan plans twenty orders of each shape, and expects all of the plans to be called Best.
func eachBestPlan(t *testing.T, shapes []shape, check func(*testing.T, Request, Plan)) {
	for _, s := range shapes {
		for seed := range uint64(20) {
			t.Run(fmt.Sprintf("%v seed %d", s, seed), func(t *testing.T) {
				t.Parallel()
				request := s.request(seed)
				plan := checkedPlan(t, request)
				if plan.Outcome != Best {
					t.Fatal(plan.Outcome)
				}
				check(t, request, plan)
			})
		}
	}
}

func TestOrdersOfRealSizeGetTheBestPlan(t *testing.T) {
	eachBestPlan(t, []shape{
		{lines: 50, sets: 6, warehouses: 8, stores: 96},
		{lines: 50, sets: 6, stores: 96, flatRate: true},
		{lines: 50, sets: 6, warehouses: 8, stores: 96, isRushed: true},
		{lines: 50, sets: 12, stores: 96, isRushed: true},
		{lines: 30, sets: 6, stores: 60, isRushed: true, flatRate: true},
		{lines: 200, sets: 40, warehouses: 8, stores: 96, isRushed: true},
	}, func(t *testing.T, request Request, plan Plan) {
		got := scoreOfPlan(request, plan)
		if best := longModelOf(request).bestUpTo(got, nil); got != best {
			t.Errorf("the plan scores %+v, and the model's %+v", got, best)
		}
	})
}

// These take a dozen shipments or more, which is too many for the model to choose from scratch.
func TestReplacingAShipmentDoesNotImproveABulkOrder(t *testing.T) {
	eachBestPlan(t, []shape{{lines: 5, extraUnits: 20, stores: 96}}, func(t *testing.T, request Request, plan Plan) {
		got, model := scoreOfPlan(request, plan), longModelOf(request)
		for at, replaced := range plan.Shipments {
			if best := model.bestUpTo(got, slices.Concat(plan.Shipments[:at], plan.Shipments[at+1:])); got != best {
				t.Errorf("the plan scores %+v, and %+v with %s replaced", got, best, replaced.Location)
			}
		}
	})
}

func TestALargeOrderThatIsCutShortStillArrivesAsSoonAsItCan(t *testing.T) {
	var late int64
	for seed := range uint64(10) {
		request := shape{lines: 400, sets: 40, warehouses: 2, stores: 96, isRushed: true}.request(seed)
		request.SearchSteps = 100_000
		plan := checkedPlan(t, request)
		got, soonest := scoreOfPlan(request, plan).dates(), longModelOf(request).soonest()
		if plan.Outcome != MaybeCheaper || got != soonest {
			t.Errorf("seed %d: %s with %+v, and the soonest is %+v", seed, plan.Outcome, got, soonest)
		}
		late += soonest.late
	}
	if late == 0 {
		t.Error("the orders are too easy: none is late")
	}
}
