package sourcing

// These tests read the whole process's CPU time, so they mustn't run in parallel with others.

import (
	"fmt"
	"syscall"
	"testing"
)

// searchTime returns the CPU time, in nanoseconds, that an order takes to use up 20 million steps.
func searchTime(t *testing.T, request Request) float64 {
	timeWith := func(steps int64) int64 {
		request.SearchSteps = steps
		start := cpuTime(t)
		if plan, err := PlanOrder(request); err != nil || plan.Outcome == Best {
			t.Fatalf("the search wasn't cut short: %s, %v", plan.Outcome, err)
		}
		return cpuTime(t) - start
	}
	return float64(timeWith(20_000_000) - min(timeWith(1), timeWith(1)))
}

func cpuTime(t *testing.T) int64 {
	var usage syscall.Rusage
	if err := syscall.Getrusage(syscall.RUSAGE_SELF, &usage); err != nil {
		t.Fatal(err)
	}
	return usage.Utime.Nano() + usage.Stime.Nano()
}

// expectUsualPace compares with an ordinary large order, so that the machine's speed doesn't matter.
func expectUsualPace(t *testing.T, request Request) {
	t.Helper()
	usual := searchTime(t, shape{lines: 400, stores: 96}.request(1))
	if ratio := searchTime(t, request) / usual; ratio > 25 {
		t.Errorf("a step takes %.0f times as long as usual", ratio)
	}
}

func TestStoresWithNoStockCountTowardTheLimit(t *testing.T) {
	expectUsualPace(t, endlessTies(1000, 500, 1))
}

func TestAStepTakesAboutAsLongWhateverTheOrder(t *testing.T) {
	for _, size := range []struct{ lines, stores, waves int }{
		{0, 0, 1}, {0, 1000, 1}, {0, 1000, 1000}, {300, 0, 1}, {300, 1000, 1}, {300, 1000, 1000},
	} {
		t.Run(fmt.Sprintf("%+v", size), func(t *testing.T) {
			expectUsualPace(t, endlessTies(size.lines, size.stores, size.waves))
			expectUsualPace(t, endlessTrades(size.lines, size.stores, size.waves))
		})
	}
}

func TestAStepTakesAboutAsLongWithReceipts(t *testing.T) {
	distant := restock{shape{lines: 100, extraUnits: 20, stores: 30}, 6000, 300, 0}.request(1)
	distant.Order.PromisedBy = march(150)
	expectUsualPace(t, distant)
	expectUsualPace(t, restock{shape{lines: 90, sets: 40, products: 8, stores: 60}, 600, 30, 60}.request(1))
	expectUsualPace(t, restock{shape{lines: 400, sets: 190, products: 3, stores: 2}, 400, 1000, 0}.request(1))
}
