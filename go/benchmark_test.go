package sourcing

import (
	"fmt"
	"testing"
)

// BenchmarkPlanOrder also reports the share of plans that are known to be the best.
func BenchmarkPlanOrder(b *testing.B) {
	for _, s := range []shape{
		{lines: 5, sets: 1, warehouses: 5, stores: 60},
		{lines: 20, sets: 3, warehouses: 5, stores: 60},
		{lines: 50, sets: 6, warehouses: 8, stores: 96},
		{lines: 50, sets: 6, stores: 96},
		{lines: 50, sets: 6, stores: 96, flatRate: true},
		{lines: 1, extraUnits: 40, stores: 96},
		{lines: 5, extraUnits: 20, stores: 96},
		{lines: 5, extraUnits: 20, stores: 96, flatRate: true},
		{lines: 200, sets: 20, warehouses: 8, stores: 96},
		{lines: 200, sets: 20, stores: 96},
		{lines: 1000, sets: 100, warehouses: 20, stores: 500},
	} {
		requests := make([]Request, 20)
		for i := range requests {
			requests[i] = s.request(uint64(i))
		}
		b.Run(fmt.Sprintf("%v", s), func(b *testing.B) {
			var best, cost float64
			for i := range b.N {
				plan, err := PlanOrder(requests[i%len(requests)])
				if err != nil {
					b.Fatal(err)
				}
				cost += float64(plan.Cost)
				if plan.Outcome == Best {
					best++
				}
			}
			b.ReportMetric(100*best/float64(b.N), "%best")
			b.ReportMetric(cost/float64(b.N), "cost/op")
		})
	}
}

func BenchmarkABasketWithReceipts(b *testing.B) {
	requests := make([]Request, 20)
	for i := range requests {
		requests[i] = restock{shape{lines: 6, sets: 1, warehouses: 5, stores: 60}, 200, 30, 30}.request(uint64(i))
	}
	for i := 0; b.Loop(); i++ {
		if plan, err := PlanOrder(requests[i%len(requests)]); err != nil || plan.Outcome != Best {
			b.Fatal(plan.Outcome, err)
		}
	}
}
