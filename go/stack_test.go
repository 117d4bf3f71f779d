package sourcing

import (
	"fmt"
	"os"
	"os/exec"
	"testing"
)

// onSmallStack runs the body in a new process, whose threads have 128 KB of stack, as musl's do.
func onSmallStack(t *testing.T, body func()) {
	t.Parallel()
	if os.Getenv("HAS_SMALL_STACK") != "" {
		body()
		return
	}
	const script = `ulimit -s 128 && HAS_SMALL_STACK=1 exec "$0" -test.run "^$1\$"`
	if out, err := exec.Command("sh", "-c", script, os.Args[0], t.Name()).CombinedOutput(); err != nil {
		t.Fatalf("%v\n%s", err, out)
	}
}

// pairsOfLamps is an order of this many sets, which the depot holds in full.
func pairsOfLamps(count int) Request {
	request := Request{
		Order: orderOf(),
		Stock: []Stock{{"depot", "lamp", 2 * int64(count), 0}},
		Rates: []Rate{{"depot", "ground", 500, 1}},
	}
	for i := range count {
		request.Order.Lines = append(request.Order.Lines, Line{"lamp", 2, fmt.Sprint("pair", i)})
	}
	return request
}

func TestAThousandSetsFitOnASmallStack(t *testing.T) {
	onSmallStack(t, func() {
		if plan := checkedPlan(t, pairsOfLamps(1000)); plan.Outcome != Best || len(plan.Waiting) > 0 {
			t.Errorf("%s, with %d items waiting", plan.Outcome, len(plan.Waiting))
		}
	})
}

func TestTheStackThatAPlanTakesDoesNotGrowWithTheOrder(t *testing.T) {
	onSmallStack(t, func() {
		for _, s := range []shape{
			{lines: 1000, warehouses: 5, stores: 60},
			{lines: 1000, sets: 500, warehouses: 5, stores: 60},
			{lines: 1000, sets: 500, products: 2, stores: 60},
			{lines: 1, extraUnits: 1500, stores: 4000},
		} {
			t.Run(fmt.Sprint(s), func(t *testing.T) { checkedPlan(t, s.request(1)) })
		}
	})
}
