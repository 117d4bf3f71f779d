package sourcing

import (
	"testing"
	"time"
)

// yorkHasMugs orders four of York's nine mugs. Leeds is cheaper, and has none.
func yorkHasMugs(receipts ...Receipt) Request {
	return Request{
		Order:    Order{march(1), march(5), []Line{{"mug", 4, ""}}},
		Stock:    []Stock{{"york", "mug", 9, 0}},
		Rates:    []Rate{{"leeds", "ground", 600, 4}, {"york", "ground", 900, 4}, {"york", "air", 3600, 1}},
		Receipts: receipts,
	}
}

var unset = DateOf(time.Time{})

func TestAReceiptFromBeforeTheYear2000IsRefusedOnlyIfItsProductWasOrdered(t *testing.T) {
	for _, day := range []Date{unset, {1970, time.January, 1}, {1999, time.December, 31}} {
		expectRefusal(t, yorkHasMugs(Receipt{"leeds", "mug", 10, day}), "ReadyOn for mug at leeds is before the year 2000")
		expectBest(t, yorkHasMugs(Receipt{"leeds", "pot", 10, day}), 900, "york ground 1 to 5, 0 late: [{0 mug 4}]")
	}
}

func TestAnyOtherOverdueReceiptCounts(t *testing.T) {
	for _, day := range []Date{{2000, time.January, 1}, {2027, time.February, 28}} {
		expectBest(t, yorkHasMugs(Receipt{"leeds", "mug", 10, day}), 600, "leeds ground 1 to 5, 0 late: [{0 mug 4}]")
	}
}

func TestAnOrderFromBeforeTheYear2000IsRefused(t *testing.T) {
	request := yorkHasMugs()
	request.Order.PromisedBy = unset
	expectRefusal(t, request, "PromisedBy is before the year 2000")

	request = yorkHasMugs()
	for _, request.Order.ShipsOn = range []Date{unset, {0, time.December, 31}} {
		expectRefusal(t, request, "ShipsOn is before the year 2000")
	}

	request.Order.ShipsOn, request.Order.PromisedBy = Date{2000, time.January, 1}, Date{2000, time.January, 5}
	if plan := checkedPlan(t, request); plan.Cost != 900 || plan.Shipments[0].DaysLate != 0 {
		t.Errorf("got %+v", plan)
	}
}
