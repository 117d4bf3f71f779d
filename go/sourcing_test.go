package sourcing

import (
	"math"
	"reflect"
	"testing"
	"time"
)

// The set can only leave from the warehouse, which is late, and the store can spare two mugs.
func teaOrder() Request {
	return Request{
		Order: Order{
			ShipsOn:    Date{2028, time.February, 27},
			PromisedBy: Date{2028, time.March, 1},
			Lines:      []Line{{"cup", 4, "tea"}, {"théière", 1, "tea"}, {"mug", 3, ""}},
		},
		Stock: []Stock{
			{"warehouse", "cup", 50, 0}, {"warehouse", "théière", 5, 0},
			{"store", "cup", 9, 0}, {"store", "mug", 5, 3},
		},
		Rates: []Rate{{"warehouse", "ground", 600, 5}, {"store", "ground", 700, 4}, {"store", "", 1500, 2}},
	}
}

func TestEveryFieldOfAPlanComesBack(t *testing.T) {
	got, err := PlanOrder(teaOrder())
	leaves := Date{2028, time.February, 27}
	want := Plan{
		Shipments: []Shipment{
			{Rate{"store", "", 1500, 2}, leaves, Date{2028, time.February, 29}, 0, []Item{{2, "mug", 2}}},
			{Rate{"warehouse", "ground", 600, 5}, leaves, Date{2028, time.March, 3}, 2, []Item{{0, "cup", 4}, {1, "théière", 1}}},
		},
		Waiting: []Item{{2, "mug", 1}},
		Cost:    2100,
		Outcome: Best,
	}
	if err != nil || !reflect.DeepEqual(got, want) {
		t.Fatalf("got %+v, %v\nwant %+v", got, err, want)
	}
}

func TestNilSlicesAreEmpty(t *testing.T) {
	today := DateOf(time.Now())
	got, err := PlanOrder(Request{Order: Order{ShipsOn: today, PromisedBy: today}})
	if err != nil || !reflect.DeepEqual(got, Plan{Outcome: Best}) {
		t.Fatalf("got %+v, %v", got, err)
	}
}

// Two stores can send one item each for 600 in all, and the depot can send both for 800.
func mugAndPot() Request {
	return Request{
		Order: orderOf(Line{"mug", 1, ""}, Line{"pot", 1, ""}),
		Stock: []Stock{{"leeds", "mug", 1, 0}, {"york", "pot", 1, 0}, {"depot", "mug", 9, 0}, {"depot", "pot", 9, 0}},
		Rates: []Rate{{"leeds", "ground", 300, 1}, {"york", "ground", 300, 1}, {"depot", "ground", 800, 3}},
	}
}

func TestASplitHasToSaveMoreThanSplitCost(t *testing.T) {
	request := mugAndPot()
	request.SplitCost = 199
	expectPlan(t, request, Best, 600, "leeds ground 1 to 2, 0 late: [{0 mug 1}]", "york ground 1 to 2, 0 late: [{1 pot 1}]")
	request.SplitCost = 200
	expectPlan(t, request, Best, 800, "depot ground 1 to 4, 0 late: [{0 mug 1} {1 pot 1}]")
}

func TestNoSplitCostIsWorthALateDelivery(t *testing.T) {
	request := mugAndPot()
	request.SplitCost = math.MaxInt64
	request.Rates[2].TransitDays = 4
	expectPlan(t, request, Best, 600, "leeds ground 1 to 2, 0 late: [{0 mug 1}]", "york ground 1 to 2, 0 late: [{1 pot 1}]")
}

func TestASearchForSavingsThatIsCutShortSaysMaybeCheaper(t *testing.T) {
	request := mugAndPot()
	request.Rates[2].Cost = 599
	expectPlan(t, request, Best, 599, "depot ground 1 to 4, 0 late: [{0 mug 1} {1 pot 1}]")
	request.SearchSteps = 1
	expectPlan(t, request, MaybeCheaper, 599, "depot ground 1 to 4, 0 late: [{0 mug 1} {1 pot 1}]")
}

// The desk set fits at either store, but the bed set needs the only lamp in Leeds.
func TestASearchForDatesThatIsCutShortSaysMaybeSooner(t *testing.T) {
	request := Request{
		Order: orderOf(Line{"lamp", 1, "desk"}, Line{"desk", 2, "desk"}, Line{"lamp", 1, "bed"}, Line{"bed", 1, "bed"}),
		Stock: []Stock{
			{"leeds", "lamp", 1, 0}, {"leeds", "desk", 2, 0}, {"leeds", "bed", 1, 0},
			{"york", "lamp", 1, 0}, {"york", "desk", 2, 0},
		},
		Rates: []Rate{{"leeds", "ground", 100, 1}, {"york", "ground", 900, 1}},
	}
	expectPlan(t, request, Best, 1000,
		"leeds ground 1 to 2, 0 late: [{2 lamp 1} {3 bed 1}]", "york ground 1 to 2, 0 late: [{0 lamp 1} {1 desk 2}]")
	request.SearchSteps = 1
	expectPlan(t, request, MaybeSooner, 100,
		"leeds ground 1 to 2, 0 late: [{0 lamp 1} {1 desk 2}]", "waiting: [{2 lamp 1} {3 bed 1}]")
}

func TestTheFirstAndLastDatesAreAccepted(t *testing.T) {
	first, last := Date{2000, time.January, 1}, Date{9999, time.December, 31}
	request := mugAndPot()
	request.Order.ShipsOn, request.Order.PromisedBy = last, first
	request.Rates = []Rate{{"depot", "same day", 800, 0}}
	got := checkedPlan(t, request).Shipments
	if len(got) != 1 || got[0].Arrives != last || got[0].DaysLate != 2_921_939 {
		t.Errorf("got %+v", got)
	}
}

func TestARefusalSaysWhatIsWrong(t *testing.T) {
	for want, spoil := range map[string]func(*Request){
		"the quantity on line 2 must be at least 1":       func(r *Request) { r.Order.Lines[2].Quantity = 0 },
		"the protected stock of cup at store is negative": func(r *Request) { r.Stock[2].Protected = -1 },
		"the snapshot lists mug at store more than once":  func(r *Request) { r.Stock[2].SKU = "mug" },
		"the cost of ground from warehouse is negative":   func(r *Request) { r.Rates[0].Cost = -1 },
		"the limit on search steps is negative":           func(r *Request) { r.SearchSteps = -1 },
		"the cost of a split is negative":                 func(r *Request) { r.SplitCost = -1 },
		"PromisedBy is 0000-00-00, which isn't a date":    func(r *Request) { r.Order.PromisedBy = Date{} },
		"ShipsOn is 2028-02-30, which isn't a date":       func(r *Request) { r.Order.ShipsOn.Day = 30 },
		`"\xff" isn't UTF-8`:                              func(r *Request) { r.Stock[0].Location = "\xff" },

		"ShipsOn is 10000-02-27, which isn't a date": func(r *Request) { r.Order.ShipsOn.Year = 10000 },
		"the order's quantities add up to more than 64 bits can hold": func(r *Request) {
			r.Order.Lines[2].Quantity = math.MaxInt64
		},
		"the shipments' costs add up to more than 64 bits can hold": func(r *Request) {
			r.Rates[0].Cost = math.MaxInt64
		},
		"the transit days of ground from store are negative, or end after the year 9999": func(r *Request) {
			r.Rates[1].TransitDays = -1
		},
	} {
		request := teaOrder()
		spoil(&request)
		expectRefusal(t, request, want)
	}
}
