package sourcing

// Short ways to write a request, and to say what it should get.

import (
	"errors"
	"fmt"
	"math/rand/v2"
	"os"
	"os/exec"
	"slices"
	"testing"
	"time"
)

// march counts on into later months, and back into earlier ones.
func march(day int) Date { return DateOf(time.Date(2027, time.March, day, 0, 0, 0, 0, time.UTC)) }

func dayOf(d Date) int64 {
	return time.Date(d.Year, d.Month, d.Day, 0, 0, 0, 0, time.UTC).Unix() / 86400
}

// Three days in transit keep this order's promise, and four don't.
func orderOf(lines ...Line) Order {
	return Order{ShipsOn: Date{2027, time.March, 1}, PromisedBy: Date{2027, time.March, 4}, Lines: lines}
}

func oneOf[T any](rng *rand.Rand, values ...T) T { return values[rng.IntN(len(values))] }

// fourMugs orders four mugs, to ship on March 1 and arrive by March 5. The request has just these rows.
func fourMugs(rows ...row) Request {
	request := Request{Order: Order{march(1), march(5), []Line{{"mug", 4, ""}}}}
	for _, row := range rows {
		row.addTo(&request)
	}
	return request
}

type row interface{ addTo(*Request) }

func (s Stock) addTo(request *Request)   { request.Stock = append(request.Stock, s) }
func (r Rate) addTo(request *Request)    { request.Rates = append(request.Rates, r) }
func (r Receipt) addTo(request *Request) { request.Receipts = append(request.Receipts, r) }

// The usual rows, which are for Leeds unless they say York. A number is a rate's days in transit.
var (
	threeSpare = Stock{"leeds", "mug", 5, 2}
	ground3    = Rate{"leeds", "ground", 600, 3}
	ground4    = Rate{"leeds", "ground", 600, 4}
	express1   = Rate{"leeds", "express", 1200, 1}
	express2   = Rate{"leeds", "express", 1200, 2}
	air1       = Rate{"leeds", "air", 3600, 1}

	yorkStock  = Stock{"york", "mug", 9, 0}
	yorkGround = Rate{"york", "ground", 900, 4}
	yorkAir    = Rate{"york", "air", 3600, 1}
)

// mugsDue is a receipt that's ready on this day of March.
func mugsDue(location string, quantity int64, day int) Receipt {
	return Receipt{location, "mug", quantity, march(day)}
}

func (r Request) withCeiling(ceiling int64) Request {
	r.RateCeiling = ceiling
	return r
}

// expectPlan plans an order, checks the rules and compares the plan, as expectContents does.
func expectPlan(t *testing.T, request Request, outcome Outcome, cost int64, want ...string) {
	t.Helper()
	expectContents(t, checkedPlan(t, request), outcome, cost, want...)
}

// expectContents compares each shipment, written with the days of March that it leaves and arrives, and
// then any items that wait.
func expectContents(t *testing.T, plan Plan, outcome Outcome, cost int64, want ...string) {
	t.Helper()
	var got []string
	for _, s := range plan.Shipments {
		leaves, arrives := dayOf(s.Leaves)-dayOf(march(0)), dayOf(s.Arrives)-dayOf(march(0))
		got = append(got, fmt.Sprintf("%s %s %d to %d, %d late: %v", s.Location, s.Service, leaves, arrives, s.DaysLate, s.Items))
	}
	if len(plan.Waiting) > 0 {
		got = append(got, fmt.Sprint("waiting: ", plan.Waiting))
	}
	if plan.Outcome != outcome || plan.Cost != cost || !slices.Equal(got, want) {
		t.Errorf("got  %q for %d (%s)\nwant %q for %d (%s)", got, plan.Cost, plan.Outcome, want, cost, outcome)
	}
}

func expectRefusal(t *testing.T, request Request, want string) {
	t.Helper()
	_, err := PlanOrder(request)
	if !errors.Is(err, ErrInvalidRequest) || err.Error() != "sourcing: invalid request: "+want {
		t.Errorf("got %v, want %s", err, want)
	}
}

// inNewProcess runs the body in a process of its own, once a shell has run the `setup` command, if there is one.
func inNewProcess(t *testing.T, setup string, body func()) {
	t.Parallel()
	if os.Getenv("IS_ALONE") != "" {
		body()
		return
	}
	script := setup + "\n" + `IS_ALONE=1 exec "$0" -test.v -test.run "^$1\$"`
	out, err := exec.Command("sh", "-ec", script, os.Args[0], t.Name()).CombinedOutput()
	if t.Logf("%s", out); err != nil {
		t.Fatal(err)
	}
}

// The set can only leave from the warehouse, which is late, and the store can spare two mugs.
func teaOrder() Request {
	return Request{
		Order: Order{
			ShipsOn:    Date{2028, time.February, 27},
			PromisedBy: Date{2028, time.March, 1},
			Lines:      []Line{{"cup", 4, "tea"}, {"théière", 1, "tea"}, {"mug", 3, ""}},
		},
		Stock: []Stock{
			{"warehouse", "cup", 50, 0}, {"warehouse", "théière", 5, 0},
			{"store", "cup", 9, 0}, {"store", "mug", 5, 3},
		},
		Rates: []Rate{{"warehouse", "ground", 600, 5}, {"store", "ground", 700, 4}, {"store", "", 1500, 2}},
	}
}
