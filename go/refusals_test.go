package sourcing

import (
	"math"
	"testing"
	"time"
)

func TestARefusalSaysWhatIsWrong(t *testing.T) {
	for want, spoil := range map[string]func(*Request){
		"the quantity on line 2 must be at least 1":       func(r *Request) { r.Order.Lines[2].Quantity = 0 },
		"the protected stock of cup at store is negative": func(r *Request) { r.Stock[2].Protected = -1 },
		"the snapshot lists mug at store more than once":  func(r *Request) { r.Stock[2].SKU = "mug" },
		"the cost of ground from warehouse is negative":   func(r *Request) { r.Rates[0].Cost = -1 },
		"the limit on search steps is negative":           func(r *Request) { r.SearchSteps = -1 },
		"the cost of a split is negative":                 func(r *Request) { r.SplitCost = -1 },
		"PromisedBy is 0000-00-00, which isn't a date":    func(r *Request) { r.Order.PromisedBy = Date{} },
		"ShipsOn is 2028-02-30, which isn't a date":       func(r *Request) { r.Order.ShipsOn.Day = 30 },
		`"\xff" isn't UTF-8`:                              func(r *Request) { r.Stock[0].Location = "\xff" },

		"ShipsOn is 10000-02-27, which isn't a date": func(r *Request) { r.Order.ShipsOn.Year = 10000 },
		"the order's quantities add up to more than 64 bits can hold": func(r *Request) {
			r.Order.Lines[2].Quantity = math.MaxInt64
		},
		"the shipments' costs add up to more than 64 bits can hold": func(r *Request) {
			r.Rates[0].Cost = math.MaxInt64
		},
		"the transit days of ground from store are negative, or end after the year 9999": func(r *Request) {
			r.Rates[1].TransitDays = -1
		},
	} {
		request := teaOrder()
		spoil(&request)
		expectRefusal(t, request, want)
	}
}

func TestABadNameInALineOrARateIsRefused(t *testing.T) {
	for _, spoil := range []func(*Request){
		func(r *Request) { r.Order.Lines[0].SKU = "caf\xe9" },
		func(r *Request) { r.Order.Lines[0].Set = "caf\xe9" },
		func(r *Request) { r.Rates[0].Location = "caf\xe9" },
		func(r *Request) { r.Rates[0].Service = "caf\xe9" },
	} {
		request := fourMugs(threeSpare, ground3)
		spoil(&request)
		expectRefusal(t, request, `"caf\xe9" isn't UTF-8`)
	}
}

func TestABadLocationForAnOrderedProductIsRefused(t *testing.T) {
	request := fourMugs(threeSpare, ground3, Stock{"k\xf6ln", "mug", 9, 0}, Stock{"leeds", "caf\xe9", 9, 0})
	expectRefusal(t, request, `"k\xf6ln" isn't UTF-8`)
}

var unset = DateOf(time.Time{})

func TestAnOrderFromBeforeTheYear2000IsRefused(t *testing.T) {
	request := fourMugs(ground4, yorkStock, yorkGround, yorkAir)
	request.Order.PromisedBy = unset
	expectRefusal(t, request, "PromisedBy is before the year 2000")

	request = fourMugs(ground4, yorkStock, yorkGround, yorkAir)
	for _, request.Order.ShipsOn = range []Date{unset, {0, time.December, 31}} {
		expectRefusal(t, request, "ShipsOn is before the year 2000")
	}

	request.Order.ShipsOn, request.Order.PromisedBy = Date{2000, time.January, 1}, Date{2000, time.January, 5}
	if plan := checkedPlan(t, request); plan.Cost != 900 || plan.Shipments[0].DaysLate != 0 {
		t.Errorf("got %+v", plan)
	}
}

func TestAReceiptFromBeforeTheYear2000IsRefusedOnlyIfItsProductWasOrdered(t *testing.T) {
	for _, day := range []Date{unset, {1970, time.January, 1}, {1999, time.December, 31}} {
		expectRefusal(t, fourMugs(ground4, yorkStock, yorkGround, yorkAir, Receipt{"leeds", "mug", 10, day}),
			"ReadyOn for mug at leeds is before the year 2000")
		expectPlan(t, fourMugs(ground4, yorkStock, yorkGround, yorkAir, Receipt{"leeds", "pot", 10, day}), Best, 900,
			"york ground 1 to 5, 0 late: [{0 mug 4}]")
	}
}

func TestTheFirstAndLastDatesAreAccepted(t *testing.T) {
	first, last := Date{2000, time.January, 1}, Date{9999, time.December, 31}
	request := mugAndPot()
	request.Order.ShipsOn, request.Order.PromisedBy = last, first
	request.Rates = []Rate{{"depot", "same day", 800, 0}}
	got := checkedPlan(t, request).Shipments
	if len(got) != 1 || got[0].Arrives != last || got[0].DaysLate != 2_921_939 {
		t.Errorf("got %+v", got)
	}
}

func TestAFaultyReceiptIsRefusedOnlyIfItsProductWasOrdered(t *testing.T) {
	for want, receipt := range map[string]Receipt{
		"the quantity of a receipt of mug at leeds must be at least 1": {"leeds", "mug", 0, march(2)},
		"ReadyOn for mug at leeds is 0000-00-00, which isn't a date":   {"leeds", "mug", 1, Date{}},
		"ReadyOn for mug at leeds is 2027-02-30, which isn't a date":   {"leeds", "mug", 1, Date{2027, time.February, 30}},
		"a receipt of mug at leeds could arrive after the year 9999":   {"leeds", "mug", 1, Date{9999, time.December, 29}},

		`"k\xf6ln" isn't UTF-8`: {"k\xf6ln", "mug", 1, march(2)},
		`"\xff" isn't UTF-8`:    {"\xff", "mug", 1, Date{}},
	} {
		expectRefusal(t, fourMugs(threeSpare, ground3, express1, receipt), want)
		receipt.SKU = "pot"
		expectPlan(t, fourMugs(threeSpare, ground3, express1, receipt), Best, 600,
			"leeds ground 1 to 4, 0 late: [{0 mug 3}]", "waiting: [{0 mug 1}]")
	}
}

func TestANegativeCeilingIsRefusedAndSoIsAFaultyRateAboveOne(t *testing.T) {
	request := fourMugs(ground4, express2, air1, mugsDue("leeds", 10, 10))
	expectRefusal(t, request.withCeiling(-1), "the rate ceiling is negative")

	request.Rates[2].TransitDays = -1
	expectRefusal(t, request.withCeiling(1000), "the transit days of air from leeds are negative, or end after the year 9999")
}

// Hull has no rate.
func TestAReceiptIsCheckedEvenIfThePlanHasNoUseForIt(t *testing.T) {
	with := func(receipt Receipt) Request { return fourMugs(Stock{"leeds", "mug", 9, 0}, ground4, receipt) }
	const all = "leeds ground 1 to 5, 0 late: [{0 mug 4}]"
	expectPlan(t, with(Receipt{"leeds", "mug", 1, Date{9999, time.December, 27}}), Best, 600, all)
	expectPlan(t, with(Receipt{"hull", "mug", 1, Date{9999, time.December, 31}}), Best, 600, all)
	expectRefusal(t, with(Receipt{"leeds", "mug", 1, Date{9999, time.December, 28}}),
		"a receipt of mug at leeds could arrive after the year 9999")
	expectRefusal(t, with(Receipt{"hull", "mug", 1, Date{1999, time.December, 31}}),
		"ReadyOn for mug at hull is before the year 2000")
	expectRefusal(t, with(mugsDue("hull", 0, 2)), "the quantity of a receipt of mug at hull must be at least 1")
}

func TestARequestIsRefusedForItsFirstFault(t *testing.T) {
	request := fourMugs(Stock{"leeds", "mug", 9, -1}, mugsDue("leeds", 0, 2), Rate{"leeds", "ground", -1, 4})
	request.SplitCost, request.Order.Lines[0].Quantity, request.Order.PromisedBy = -1, 0, Date{1999, time.December, 31}
	for _, fault := range []struct {
		message string
		mend    func()
	}{
		{"the cost of a split is negative", func() { request.SplitCost = 0 }},
		{"the quantity on line 0 must be at least 1", func() { request.Order.Lines[0].Quantity = 4 }},
		{"PromisedBy is before the year 2000", func() { request.Order.PromisedBy = march(5) }},
		{"the protected stock of mug at leeds is negative", func() { request.Stock[0].Protected = 0 }},
		{"the quantity of a receipt of mug at leeds must be at least 1", func() { request.Receipts[0].Quantity = 1 }},
		{"the cost of ground from leeds is negative", func() { request.Rates[0].Cost = 600 }},
	} {
		expectRefusal(t, request, fault.message)
		fault.mend()
	}
	expectPlan(t, request, Best, 600, "leeds ground 1 to 5, 0 late: [{0 mug 4}]")
}
