package sourcing

import (
	"errors"
	"reflect"
	"testing"
	"time"
)

// The set can only leave from the warehouse, which is late, and the store can spare two mugs.
func teaOrder() Request {
	return Request{
		Order: Order{
			ShipsOn:    Date{2028, time.February, 27},
			PromisedBy: Date{2028, time.March, 1},
			Lines:      []Line{{"cup", 4, "tea"}, {"théière", 1, "tea"}, {"mug", 3, ""}},
		},
		Stock: []Stock{
			{"warehouse", "cup", 50, 0}, {"warehouse", "théière", 5, 0},
			{"store", "cup", 9, 0}, {"store", "mug", 5, 3},
		},
		Rates: []Rate{{"warehouse", "ground", 600, 5}, {"store", "ground", 700, 4}, {"store", "", 1500, 2}},
	}
}

func TestEveryFieldOfAPlanComesBack(t *testing.T) {
	got, err := PlanOrder(teaOrder())
	want := Plan{
		Shipments: []Shipment{
			{Rate{"store", "", 1500, 2}, Date{2028, time.February, 29}, 0, []Item{{2, "mug", 2}}},
			{Rate{"warehouse", "ground", 600, 5}, Date{2028, time.March, 3}, 2, []Item{{0, "cup", 4}, {1, "théière", 1}}},
		},
		Waiting: []Item{{2, "mug", 1}},
		Cost:    2100,
		Outcome: Best,
	}
	if err != nil || !reflect.DeepEqual(got, want) {
		t.Fatalf("got %+v, %v\nwant %+v", got, err, want)
	}
}

func TestNilSlicesAreEmpty(t *testing.T) {
	today := DateOf(time.Now())
	got, err := PlanOrder(Request{Order: Order{ShipsOn: today, PromisedBy: today}})
	if err != nil || !reflect.DeepEqual(got, Plan{Outcome: Best}) {
		t.Fatalf("got %+v, %v", got, err)
	}
}

func TestARefusalSaysWhatIsWrong(t *testing.T) {
	for want, spoil := range map[string]func(*Request){
		"the quantity on line 2 must be at least 1":       func(r *Request) { r.Order.Lines[2].Quantity = 0 },
		"the protected stock of cup at store is negative": func(r *Request) { r.Stock[2].Protected = -1 },
		"the snapshot lists mug at store more than once":  func(r *Request) { r.Stock[2].SKU = "mug" },
		"the cost of ground from warehouse is negative":   func(r *Request) { r.Rates[0].Cost = -1 },
		"the limit on search steps is negative":           func(r *Request) { r.SearchSteps = -1 },
		"the cost of a split is negative":                 func(r *Request) { r.SplitCost = -1 },
		"PromisedBy is 0000-00-00, which isn't a date":    func(r *Request) { r.Order.PromisedBy = Date{} },
		"ShipsOn is 2028-02-30, which isn't a date":       func(r *Request) { r.Order.ShipsOn.Day = 30 },
		`"\xff" isn't UTF-8`:                              func(r *Request) { r.Stock[0].Location = "\xff" },
	} {
		request := teaOrder()
		spoil(&request)
		_, err := PlanOrder(request)
		if !errors.Is(err, ErrInvalidRequest) || err.Error() != "sourcing: invalid request: "+want {
			t.Errorf("got %v, want %s", err, want)
		}
	}
}
