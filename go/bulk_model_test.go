package sourcing

import (
	"math"
	"testing"
)

// cheapestOnTime returns the lowest cost of getting an order there on time. Its lines have to be
// loose, and each for a different product. It goes through the places in turn, and keeps the cost
// of each combination of quantities. A combination is a number with a digit for each line.
func cheapestOnTime(lines []Line, places []place) int64 {
	size := int64(1)
	for _, line := range lines {
		size *= line.Quantity + 1
	}
	costs := make([]int32, size)
	for at := range costs[1:] {
		costs[at+1] = math.MaxInt32 / 2
	}

	for _, place := range places {
		if place.rate().late > 0 {
			continue
		}
		price, spare := int32(place.rate().cost), make([]int64, len(lines))
		for at, line := range lines {
			spare[at] = max(0, place.spare[line.SKU])
		}

		// The larger combinations go first, so that the cost of the rest is still without this place.
		var update func(at int, wanted, rest int64)
		update = func(at int, wanted, rest int64) {
			base := lines[at].Quantity + 1
			for units := base - 1; units >= 0; units-- {
				wanted, rest := wanted*base+units, rest*base+max(0, units-spare[at])
				if at+1 < len(lines) {
					update(at+1, wanted, rest)
				} else {
					costs[wanted] = min(costs[wanted], costs[rest]+price)
				}
			}
		}
		update(0, 0, 0)
	}
	return int64(costs[size-1])
}

func TestNoChoiceOfStoresFillsABulkOrderForLess(t *testing.T) {
	t.Parallel()
	for seed := range uint64(5) {
		request := shape{lines: 5, stores: 96}.request(seed)
		request.Order.Lines = []Line{{"sku0", 20, ""}, {"sku1", 20, ""}, {"sku2", 20, ""}, {"sku3", 21, ""}, {"sku4", 24, ""}}
		plan := checkedPlan(t, request)
		best := cheapestOnTime(request.Order.Lines, placesOf(request))
		if plan.Outcome != Best || plan.Cost != best {
			t.Errorf("seed %d: %s for %d, and the best is %d", seed, plan.Outcome, plan.Cost, best)
		}
	}
}
