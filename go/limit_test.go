package sourcing

// These tests read the whole process's CPU time, so they mustn't run in parallel with others.

import (
	"fmt"
	"syscall"
	"testing"
)

// searchTime returns the CPU time, in nanoseconds, that an order takes to use up 20 million steps.
func searchTime(t *testing.T, request Request) float64 {
	timeWith := func(steps int64) int64 {
		request.SearchSteps = steps
		start := cpuTime(t)
		if plan, err := PlanOrder(request); err != nil || plan.Outcome == Best {
			t.Fatalf("the search wasn't cut short: %s, %v", plan.Outcome, err)
		}
		return cpuTime(t) - start
	}
	return float64(timeWith(20_000_000) - min(timeWith(1), timeWith(1)))
}

func cpuTime(t *testing.T) int64 {
	var usage syscall.Rusage
	if err := syscall.Getrusage(syscall.RUSAGE_SELF, &usage); err != nil {
		t.Fatal(err)
	}
	return usage.Utime.Nano() + usage.Stime.Nano()
}

// expectUsualPace compares with an ordinary large order, so that the machine's speed doesn't matter.
func expectUsualPace(t *testing.T, request Request) {
	t.Helper()
	usual := searchTime(t, shape{lines: 400, stores: 96}.request(1))
	if ratio := searchTime(t, request) / usual; ratio > 25 {
		t.Errorf("a step takes %.0f times as long as usual", ratio)
	}
}

// endlessTies has 24 products for which a set and a loose line want the last two units, so 2^24
// plans tie on dates. One store has all the stock. The others' lateness takes `waves` values.
func endlessTies(otherLines, otherStores, waves int) Request {
	request := Request{Order: orderOf(), Rates: []Rate{{"leeds", "ground", 500, 1}}}
	for i := range 24 + otherLines {
		sku := fmt.Sprint("sku", i)
		request.Stock = append(request.Stock, Stock{"leeds", sku, 2, 0})
		request.Order.Lines = append(request.Order.Lines, Line{sku, 2, ""})
		if i < 24 {
			request.Order.Lines = append(request.Order.Lines, Line{sku, 2, sku})
		}
	}
	for i := range otherStores {
		request.Rates = append(request.Rates, Rate{fmt.Sprint("store", i), "ground", 500, int64(3 + i%waves)})
	}
	return request
}

func TestStoresWithNoStockCountTowardTheLimit(t *testing.T) {
	expectUsualPace(t, endlessTies(1000, 500, 1))
}

// endlessTrades adds 40 sets that each want a lamp, where no store has more than 20 and only one
// is on time. That uses up the steps of the search for dates too.
func endlessTrades(otherLines, otherStores, waves int) Request {
	request := endlessTies(otherLines, otherStores, waves)
	request.Order.PromisedBy.Day--
	for _, rate := range request.Rates {
		request.Stock = append(request.Stock, Stock{rate.Location, "lamp", 20, 0})
	}
	for i := range 40 {
		shade := fmt.Sprint("shade", i)
		request.Order.Lines = append(request.Order.Lines, Line{"lamp", 1, shade}, Line{shade, 1, shade})
		for _, rate := range request.Rates {
			request.Stock = append(request.Stock, Stock{rate.Location, shade, 1, 0})
		}
	}
	return request
}

func TestAStepTakesAboutAsLongWhateverTheOrder(t *testing.T) {
	for _, size := range []struct{ lines, stores, waves int }{
		{0, 0, 1}, {0, 1000, 1}, {0, 1000, 1000}, {300, 0, 1}, {300, 1000, 1}, {300, 1000, 1000},
	} {
		t.Run(fmt.Sprintf("%+v", size), func(t *testing.T) {
			expectUsualPace(t, endlessTies(size.lines, size.stores, size.waves))
			expectUsualPace(t, endlessTrades(size.lines, size.stores, size.waves))
		})
	}
}

func TestAStepTakesAboutAsLongWithReceipts(t *testing.T) {
	distant := restock{shape{lines: 100, extraUnits: 20, stores: 30}, 6000, 300, 0}.request(1)
	distant.Order.PromisedBy = march(150)
	expectUsualPace(t, distant)
	expectUsualPace(t, restock{shape{lines: 90, sets: 40, products: 8, stores: 60}, 600, 30, 60}.request(1))
	expectUsualPace(t, restock{shape{lines: 400, sets: 190, products: 3, stores: 2}, 400, 1000, 0}.request(1))
}
