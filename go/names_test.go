package sourcing

import (
	"reflect"
	"slices"
	"testing"
)

// Leeds can spare three of the four mugs.
func fourMugs() Request {
	return Request{
		Order: orderOf(Line{"mug", 4, ""}),
		Stock: []Stock{{"leeds", "mug", 5, 2}},
		Rates: []Rate{{"leeds", "ground", 600, 3}},
	}
}

func expectThreeMugs(t *testing.T, request Request) {
	t.Helper()
	want := Plan{
		Shipments: []Shipment{{Rate{"leeds", "ground", 600, 3}, march(1), march(4), 0, []Item{{0, "mug", 3}}}},
		Waiting:   []Item{{0, "mug", 1}},
		Cost:      600,
		Outcome:   Best,
	}
	if got, err := PlanOrder(request); err != nil || !reflect.DeepEqual(got, want) {
		t.Errorf("got %+v, %v", got, err)
	}
}

func TestABadNameForAnotherProductIsIgnoredAndLeftInPlace(t *testing.T) {
	request := fourMugs()
	request.Stock = slices.Insert(request.Stock, 0, Stock{"leeds", "caf\xe9", 9, 0})
	before := slices.Clone(request.Stock)
	expectThreeMugs(t, request)
	if !slices.Equal(request.Stock, before) {
		t.Errorf("the snapshot is now %#v", request.Stock)
	}
}

func TestABadLocationOrANearMissForAnotherProductIsIgnored(t *testing.T) {
	request := fourMugs()
	request.Stock = append(request.Stock, Stock{"k\xf6ln", "pot", 9, 0}, Stock{"leeds", "mug\xff", 9, 0})
	expectThreeMugs(t, request)
}

func TestABadLocationForAnOrderedProductIsRefused(t *testing.T) {
	request := fourMugs()
	request.Stock = append(request.Stock, Stock{"k\xf6ln", "mug", 9, 0}, Stock{"leeds", "caf\xe9", 9, 0})
	expectRefusal(t, request, `"k\xf6ln" isn't UTF-8`)
}

func TestABadNameInALineOrARateIsRefused(t *testing.T) {
	for _, spoil := range []func(*Request){
		func(r *Request) { r.Order.Lines[0].SKU = "caf\xe9" },
		func(r *Request) { r.Order.Lines[0].Set = "caf\xe9" },
		func(r *Request) { r.Rates[0].Location = "caf\xe9" },
		func(r *Request) { r.Rates[0].Service = "caf\xe9" },
	} {
		request := fourMugs()
		spoil(&request)
		expectRefusal(t, request, `"caf\xe9" isn't UTF-8`)
	}
}

func TestABadByteIsNotTheReplacementCharacter(t *testing.T) {
	request := fourMugs()
	request.Order.Lines[0].SKU, request.Stock[0].SKU = "caf\ufffd", "caf\xe9"
	expectPlan(t, request, "waiting [0], for 0: best")
}
