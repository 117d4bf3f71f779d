package sourcing

import (
	"testing"
	"time"
)

var unset = DateOf(time.Time{})

// York has the mugs. Leeds is cheaper, and has none.
var (
	yorkStock  = Stock{"york", "mug", 9, 0}
	yorkGround = Rate{"york", "ground", 900, 4}
	yorkAir    = Rate{"york", "air", 3600, 1}
)

func TestAReceiptFromBeforeTheYear2000IsRefusedOnlyIfItsProductWasOrdered(t *testing.T) {
	for _, day := range []Date{unset, {1970, time.January, 1}, {1999, time.December, 31}} {
		expectRefusal(t, fourMugs(ground4, yorkStock, yorkGround, yorkAir, Receipt{"leeds", "mug", 10, day}),
			"ReadyOn for mug at leeds is before the year 2000")
		expectPlan(t, fourMugs(ground4, yorkStock, yorkGround, yorkAir, Receipt{"leeds", "pot", 10, day}), Best, 900,
			"york ground 1 to 5, 0 late: [{0 mug 4}]")
	}
}

func TestAnyOtherOverdueReceiptCounts(t *testing.T) {
	for _, day := range []Date{{2000, time.January, 1}, {2027, time.February, 28}} {
		expectPlan(t, fourMugs(ground4, yorkStock, yorkGround, yorkAir, Receipt{"leeds", "mug", 10, day}), Best, 600,
			"leeds ground 1 to 5, 0 late: [{0 mug 4}]")
	}
}

func TestAnOrderFromBeforeTheYear2000IsRefused(t *testing.T) {
	request := fourMugs(ground4, yorkStock, yorkGround, yorkAir)
	request.Order.PromisedBy = unset
	expectRefusal(t, request, "PromisedBy is before the year 2000")

	request = fourMugs(ground4, yorkStock, yorkGround, yorkAir)
	for _, request.Order.ShipsOn = range []Date{unset, {0, time.December, 31}} {
		expectRefusal(t, request, "ShipsOn is before the year 2000")
	}

	request.Order.ShipsOn, request.Order.PromisedBy = Date{2000, time.January, 1}, Date{2000, time.January, 5}
	if plan := checkedPlan(t, request); plan.Cost != 900 || plan.Shipments[0].DaysLate != 0 {
		t.Errorf("got %+v", plan)
	}
}
