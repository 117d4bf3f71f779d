package sourcing

import (
	"fmt"
	"testing"
)

// fiftySuits orders two suits for each pairing of five jackets and five trousers. Each of two depots
// has five of every part, so it can send half of them, but only if it takes the right half.
func fiftySuits(countAt func(store, part int) int) Request {
	request := Request{Order: Order{ShipsOn: march(1), PromisedBy: march(5)}}
	for i := range 50 {
		set := fmt.Sprint("suit", i)
		request.Order.Lines = append(request.Order.Lines, Line{fmt.Sprint("part", 1+i/10), 1, set}, Line{fmt.Sprint("part", 6+i/2%5), 1, set})
	}
	add := func(location string, cost int64, count func(part int) int) {
		request.Rates = append(request.Rates, Rate{location, "ground", cost, 4})
		for part := 1; part <= 10; part++ {
			request.Stock = append(request.Stock, Stock{location, fmt.Sprint("part", part), int64(count(part)), 0})
		}
	}
	for depot := 1; depot <= 2; depot++ {
		add(fmt.Sprint("depot", depot), 1500, func(int) int { return 5 })
	}
	for store := 1; store <= 24; store++ {
		add(fmt.Sprintf("store%02d", store), 600, func(part int) int { return countAt(store, part) })
	}
	return request
}

func TestTwoDepotsSendFiftySuits(t *testing.T) {
	t.Parallel()
	request := fiftySuits(func(store, part int) int { return store * part % 23 % 4 })
	plan := checkedPlan(t, request)
	if got := scoreOfPlan(request, plan); got != (score{cost: 3000, shipments: 2}) || plan.Outcome == MaybeSooner {
		t.Fatalf("%s with %+v", plan.Outcome, got)
	}
	for i, shipment := range plan.Shipments {
		if shipment.Location != fmt.Sprint("depot", i+1) || len(shipment.Items) != 2*25 {
			t.Errorf("%s sends %d items", shipment.Location, len(shipment.Items))
		}
	}
}
