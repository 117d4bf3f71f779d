package sourcing

import (
	"fmt"
	"testing"
)

// This gives each thread 128 KB of stack, as musl does.
const smallStack = "ulimit -s 128"

// pairsOfLamps is an order of this many sets, which the depot holds in full.
func pairsOfLamps(count int) Request {
	request := Request{
		Order: orderOf(),
		Stock: []Stock{{"depot", "lamp", 2 * int64(count), 0}},
		Rates: []Rate{{"depot", "ground", 500, 1}},
	}
	for i := range count {
		request.Order.Lines = append(request.Order.Lines, Line{"lamp", 2, fmt.Sprint("pair", i)})
	}
	return request
}

func TestAThousandSetsFitOnASmallStack(t *testing.T) {
	inNewProcess(t, smallStack, func() {
		if plan := checkedPlan(t, pairsOfLamps(1000)); plan.Outcome != Best || len(plan.Waiting) > 0 {
			t.Errorf("%s, with %d items waiting", plan.Outcome, len(plan.Waiting))
		}
	})
}

func TestTheStackThatAPlanTakesDoesNotGrowWithTheOrder(t *testing.T) {
	inNewProcess(t, smallStack, func() {
		for _, s := range []shape{
			{lines: 1000, warehouses: 5, stores: 60},
			{lines: 1000, sets: 500, warehouses: 5, stores: 60},
			{lines: 1000, sets: 500, products: 2, stores: 60},
			{lines: 1, extraUnits: 1500, stores: 4000},
		} {
			t.Run(fmt.Sprint(s), func(t *testing.T) { checkedPlan(t, s.request(1)) })
		}
	})
}

func TestAHundredThousandSetsFitOnTheStack(t *testing.T) {
	request := shape{lines: 1, stores: 96}.request(1)
	request.Stock[0].OnHand = 1_000_000
	request.Order.Lines = nil
	for i := range 100_000 {
		request.Order.Lines = append(request.Order.Lines, Line{"sku0", 1 + int64(i%3), fmt.Sprint("set", i)})
	}
	if plan := checkedPlan(t, request); len(plan.Waiting) > 0 {
		t.Errorf("%d items wait", len(plan.Waiting))
	}
}
