package sourcing

// This model finds the best score for an order over any number of locations, as long as the order
// itself is short. It's written from NOTES.md, and shares no code or method with the planner.

import (
	"fmt"
	"maps"
	"slices"
	"testing"
)

// Less is better, and an earlier field outranks a later one. Every shipment is charged the split
// cost, which changes no comparison.
type score struct{ waiting, late, daysLate, cost, shipments int64 }

func (a score) plus(b score) score {
	return score{a.waiting + b.waiting, a.late + b.late, a.daysLate + b.daysLate, a.cost + b.cost, a.shipments + b.shipments}
}

func (a score) compare(b score) int {
	return slices.Compare(
		[]int64{a.waiting, a.late, a.daysLate, a.cost, a.shipments},
		[]int64{b.waiting, b.late, b.daysLate, b.cost, b.shipments})
}

func scoreOfShipment(request Request, rate Rate, leaves, units int64) score {
	days := max(0, leaves+rate.TransitDays-dayOf(request.Order.PromisedBy))
	return score{late: units * min(days, 1), daysLate: units * days, cost: rate.Cost + request.SplitCost, shipments: 1}
}

func scoreOfPlan(request Request, plan Plan) score {
	units := func(items []Item) (total int64) {
		for _, item := range items {
			total += item.Quantity
		}
		return total
	}
	total := score{waiting: units(plan.Waiting)}
	for _, shipment := range plan.Shipments {
		total = total.plus(scoreOfShipment(request, shipment.Rate, dayOf(shipment.Leaves), units(shipment.Items)))
	}
	return total
}

// A piece can't be divided. It's a matched set, or a loose unit of which several may be wanted.
type piece struct {
	needs         map[string]int64
	units, wanted int64
}

func piecesOf(lines []Line) []piece {
	var pieces []piece
	sets := map[string]int{}
	for _, line := range lines {
		if line.Set == "" {
			pieces = append(pieces, piece{map[string]int64{line.SKU: 1}, 1, line.Quantity})
			continue
		}
		if _, ok := sets[line.Set]; !ok {
			sets[line.Set] = len(pieces)
			pieces = append(pieces, piece{needs: map[string]int64{}, wanted: 1})
		}
		pieces[sets[line.Set]].needs[line.SKU] += line.Quantity
		pieces[sets[line.Set]].units += line.Quantity
	}
	return pieces
}

// isPassedOver says whether the ceiling rules out a rate on this day.
func isPassedOver(request Request, rate Rate, leaves int64) bool {
	if request.RateCeiling == 0 || rate.Cost <= request.RateCeiling || scoreOfShipment(request, rate, leaves, 1).late == 0 {
		return false
	}
	lowest := rate.Cost
	for _, other := range request.Rates {
		if other.Location == rate.Location {
			lowest = min(lowest, other.Cost)
		}
	}
	return rate.Cost != lowest
}

// A place is a location that has a rate.
type place struct {
	name  string
	spare map[string]int64
	rates []score // For a shipment of one unit.
}

func (p place) rate() score { return slices.MinFunc(p.rates, score.compare) }

func placesOf(request Request) []place {
	named := map[string]place{}
	for _, rate := range request.Rates {
		if isPassedOver(request, rate, dayOf(request.Order.ShipsOn)) {
			continue
		}
		rates := append(named[rate.Location].rates, scoreOfShipment(request, rate, dayOf(request.Order.ShipsOn), 1))
		named[rate.Location] = place{rate.Location, map[string]int64{}, rates}
	}
	for _, row := range request.Stock {
		if p, ok := named[row.Location]; ok {
			p.spare[row.SKU] = row.OnHand - row.Protected
		}
	}
	var places []place
	for _, name := range slices.Sorted(maps.Keys(named)) {
		places = append(places, named[name])
	}
	return places
}

// A box is how many of each piece one place sends, and what that adds to the score.
type box struct {
	counts []int64
	score  score
}

// boxes returns every box that this place could send, apart from the empty one.
func (p place) boxes(pieces []piece) []box {
	var boxes []box
	counts, taken := make([]int64, len(pieces)), map[string]int64{}
	var fill func(at int, units int64)
	fill = func(at int, units int64) {
		if at == len(pieces) {
			if units > 0 {
				sent := p.rate()
				sent.waiting, sent.late, sent.daysLate = -units, sent.late*units, sent.daysLate*units
				boxes = append(boxes, box{slices.Clone(counts), sent})
			}
			return
		}
		for counts[at] = 0; counts[at] <= pieces[at].wanted; counts[at]++ {
			fits := true
			for sku, need := range pieces[at].needs {
				taken[sku] += counts[at] * need
				fits = fits && taken[sku] <= max(0, p.spare[sku])
			}
			if fits {
				fill(at+1, units+counts[at]*pieces[at].units)
			}
			for sku, need := range pieces[at].needs {
				taken[sku] -= counts[at] * need
			}
		}
	}
	fill(0, 0)
	return boxes
}

func bestScore(pieces []piece, places []place) score {
	var choices [][]box
	for _, place := range places {
		choices = append(choices, place.boxes(pieces))
	}
	return bestOfChoices(pieces, choices)
}

// bestOfChoices takes at most one box from each place, and keeps the best score for each combination of
// pieces that could have been sent so far. A combination is a number with a digit for each piece.
func bestOfChoices(pieces []piece, choices [][]box) score {
	var start score
	for _, piece := range pieces {
		start.waiting += piece.units * piece.wanted
	}
	add := func(sent int64, b box) (int64, bool) {
		weight := int64(1)
		for at, piece := range pieces {
			if sent/weight%(piece.wanted+1)+b.counts[at] > piece.wanted {
				return 0, false
			}
			sent += b.counts[at] * weight
			weight *= piece.wanted + 1
		}
		return sent, true
	}

	best := map[int64]score{0: start}
	for _, boxes := range choices {
		for sent, before := range maps.Clone(best) {
			for _, b := range boxes {
				if next, ok := add(sent, b); ok {
					if known, ok := best[next]; !ok || before.plus(b.score).compare(known) < 0 {
						best[next] = before.plus(b.score)
					}
				}
			}
		}
	}
	return slices.MinFunc(slices.Collect(maps.Values(best)), score.compare)
}

func (a score) dates() score { return score{waiting: a.waiting, late: a.late, daysLate: a.daysLate} }

// isAsGoodAs says whether a plan with this score is as good as its Outcome says.
func (a score) isAsGoodAs(outcome Outcome, best score) bool {
	switch outcome {
	case Best:
		return a == best
	case MaybeCheaper:
		return a.dates() == best.dates() && a.compare(best) >= 0
	default:
		return outcome == MaybeSooner && a.compare(best) >= 0
	}
}

// compareAtLimits plans an order at the default limit, which has to be enough, and at these others.
// Each plan has to be as near the model's best as its Outcome says. It returns them all.
func compareAtLimits(t *testing.T, label string, request Request, best score, limits ...int64) (plans []Plan) {
	t.Helper()
	for _, steps := range slices.Concat([]int64{0}, limits) {
		request.SearchSteps = steps
		plan := checkedPlan(t, request)
		if got := scoreOfPlan(request, plan); !got.isAsGoodAs(plan.Outcome, best) || (steps == 0 && plan.Outcome != Best) {
			t.Errorf("%s, %d steps: %s with %+v, and the best is %+v", label, steps, plan.Outcome, got, best)
		}
		plans = append(plans, plan)
	}
	return plans
}

func TestShortOrdersOverManyLocationsMatchTheModel(t *testing.T) {
	t.Parallel()
	outcomes, late, waiting := map[Outcome]int{}, 0, 0
	for _, s := range []shape{
		{lines: 8, sets: 2, warehouses: 5, stores: 60},
		{lines: 10, sets: 3, stores: 96, isRushed: true},
		{lines: 10, sets: 3, stores: 96, isRushed: true, flatRate: true},
		{lines: 2, extraUnits: 25, stores: 96, isRushed: true},
		{lines: 14, sets: 6, products: 4, stores: 40, isRushed: true},
		{lines: 16, sets: 8, products: 3, extraUnits: 1, stores: 40, isRushed: true},
	} {
		for seed := range uint64(40) {
			request := s.request(seed)
			request.SplitCost = int64(seed%2) * 400
			best := bestScore(piecesOf(request.Order.Lines), placesOf(request))
			late += int(min(best.late, 1))
			waiting += int(min(best.waiting, 1))

			// These limits cut the search short at each stage.
			label := fmt.Sprintf("%+v, seed %d", s, seed)
			for _, plan := range compareAtLimits(t, label, request, best, 1, 100, 1_000, 10_000, 100_000, 1_000_000) {
				outcomes[plan.Outcome]++
			}
		}
	}
	if min(late, waiting, outcomes[MaybeCheaper], outcomes[MaybeSooner]) < 50 {
		t.Errorf("the orders are too easy: %d are late, %d wait, and the outcomes are %v", late, waiting, outcomes)
	}
}
