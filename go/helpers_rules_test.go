package sourcing

// Checks of the rules that every plan has to keep, whatever its outcome.

import (
	"fmt"
	"math"
	"slices"
	"testing"
)

func uncheckedPlan(t *testing.T, request Request) Plan {
	t.Helper()
	plan, err := PlanOrder(request)
	if err != nil {
		t.Fatal(err)
	}
	return plan
}

// checkedPlan plans an order, and checks the spec's rules on what reaches Go.
func checkedPlan(t *testing.T, request Request) Plan {
	t.Helper()
	plan := uncheckedPlan(t, request)
	lines := request.Order.Lines
	totals, homes := make([]int64, len(lines)), map[string]string{}
	count := func(item Item, location string) {
		totals[item.Line] += item.Quantity
		set := lines[item.Line].Set
		if home, ok := homes[set]; ok && set != "" && home != location {
			t.Errorf("%s is split between %q and %q", set, home, location)
		}
		homes[set] = location
	}
	for _, item := range plan.Waiting {
		count(item, "")
	}
	for _, shipment := range plan.Shipments {
		if !slices.Contains(request.Rates, shipment.Rate) {
			t.Errorf("%+v isn't one of the rates", shipment.Rate)
		}
		for _, item := range shipment.Items {
			count(item, fmt.Sprint(shipment.Location, " on ", shipment.Leaves))
		}
	}
	checkDays(t, request, plan)
	if !slices.EqualFunc(totals, lines, func(total int64, line Line) bool { return total == line.Quantity }) {
		t.Errorf("the totals are %v, for %v", totals, lines)
	}
	return plan
}

// A supply says what a location can spare of a product by a day, if it sends none before.
type supply func(location, sku string, day int64) int64

func supplyOf(request Request) supply {
	counts, receipts := map[[2]string]int64{}, map[[2]string][]Receipt{}
	for _, row := range request.Stock {
		counts[[2]string{row.Location, row.SKU}] = row.OnHand - row.Protected
	}
	for _, receipt := range request.Receipts {
		shelf := [2]string{receipt.Location, receipt.SKU}
		receipts[shelf] = append(receipts[shelf], receipt)
	}
	return func(location, sku string, day int64) int64 {
		count := counts[[2]string{location, sku}]
		for _, receipt := range receipts[[2]string{location, sku}] {
			if dayOf(receipt.ReadyOn) <= day {
				count += receipt.Quantity
			}
		}
		return max(count, 0)
	}
}

// checkDays checks that each shipment leaves on the first day that its items are there, and no sooner.
func checkDays(t *testing.T, request Request, plan Plan) {
	t.Helper()
	spare, sent, lastDay := supplyOf(request), map[[2]string]int64{}, map[string]int64{}
	for _, shipment := range plan.Shipments {
		day, firstDay := dayOf(shipment.Leaves), dayOf(request.Order.ShipsOn)
		if last, ok := lastDay[shipment.Location]; day < firstDay || (ok && day <= last) {
			t.Errorf("%s ships twice or out of turn on %s", shipment.Location, shipment.Leaves)
		}
		lastDay[shipment.Location] = day

		couldBeSooner := day > firstDay
		for _, item := range shipment.Items {
			shelf := [2]string{shipment.Location, item.SKU}
			if sent[shelf] += item.Quantity; sent[shelf] > spare(shipment.Location, item.SKU, day) {
				t.Errorf("%v is overdrawn", shelf)
			}
			couldBeSooner = couldBeSooner && sent[shelf] <= spare(shipment.Location, item.SKU, day-1)
		}
		if couldBeSooner {
			t.Errorf("%s could ship before %s", shipment.Location, shipment.Leaves)
		}
	}
}

func lastDayOf(request Request) int64 {
	last := dayOf(request.Order.ShipsOn)
	for _, receipt := range request.Receipts {
		last = max(last, dayOf(receipt.ReadyOn))
	}
	return last
}

// expectNothingIdle tries to move each piece that's late, or waits, to each place and day that's better.
func expectNothingIdle(t *testing.T, request Request, plan Plan) {
	t.Helper()
	spare, firstDay, lastDay := supplyOf(request), dayOf(request.Order.ShipsOn), lastDayOf(request)
	fits := func(p piece, from Shipment, location string, day int64) bool {
		for sku, units := range p.needs {
			if from.Location == location && dayOf(from.Leaves) <= day {
				units = 0 // The plan already counts it.
			}
			for _, shipment := range plan.Shipments {
				for _, item := range shipment.Items {
					if shipment.Location == location && item.SKU == sku && dayOf(shipment.Leaves) <= day {
						units += item.Quantity
					}
				}
			}
			if units > spare(location, sku, day) {
				return false
			}
		}
		return true
	}

	for _, from := range slices.Concat(plan.Shipments, []Shipment{{DaysLate: math.MaxInt64, Items: plan.Waiting}}) {
		var lines []Line
		for _, item := range from.Items {
			lines = append(lines, request.Order.Lines[item.Line])
		}
		for _, p := range piecesOf(lines) {
			for _, rate := range request.Rates {
				for day := lastDay; day >= firstDay && fits(p, from, rate.Location, day); day-- {
					if scoreOfShipment(request, rate, day, 1).daysLate < from.DaysLate && !isPassedOver(request, rate, day) {
						t.Errorf("%v could leave %s after %d days", p.needs, rate.Location, day-firstDay)
					}
				}
			}
		}
	}
}
