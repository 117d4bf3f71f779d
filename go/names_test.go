package sourcing

import (
	"slices"
	"testing"
)

func TestABadNameForAnotherProductIsIgnoredAndLeftInPlace(t *testing.T) {
	request := fourMugs(Stock{"leeds", "caf\xe9", 9, 0}, threeSpare, ground3)
	before := slices.Clone(request.Stock)
	expectPlan(t, request, Best, 600, "leeds ground 1 to 4, 0 late: [{0 mug 3}]", "waiting: [{0 mug 1}]")
	if !slices.Equal(request.Stock, before) {
		t.Errorf("the snapshot is now %#v", request.Stock)
	}
}

func TestABadLocationOrANearMissForAnotherProductIsIgnored(t *testing.T) {
	request := fourMugs(threeSpare, ground3, Stock{"k\xf6ln", "pot", 9, 0}, Stock{"leeds", "mug\xff", 9, 0})
	expectPlan(t, request, Best, 600, "leeds ground 1 to 4, 0 late: [{0 mug 3}]", "waiting: [{0 mug 1}]")
}

func TestABadLocationForAnOrderedProductIsRefused(t *testing.T) {
	request := fourMugs(threeSpare, ground3, Stock{"k\xf6ln", "mug", 9, 0}, Stock{"leeds", "caf\xe9", 9, 0})
	expectRefusal(t, request, `"k\xf6ln" isn't UTF-8`)
}

func TestABadNameInALineOrARateIsRefused(t *testing.T) {
	for _, spoil := range []func(*Request){
		func(r *Request) { r.Order.Lines[0].SKU = "caf\xe9" },
		func(r *Request) { r.Order.Lines[0].Set = "caf\xe9" },
		func(r *Request) { r.Rates[0].Location = "caf\xe9" },
		func(r *Request) { r.Rates[0].Service = "caf\xe9" },
	} {
		request := fourMugs(threeSpare, ground3)
		spoil(&request)
		expectRefusal(t, request, `"caf\xe9" isn't UTF-8`)
	}
}

func TestABadByteIsNotTheReplacementCharacter(t *testing.T) {
	request := fourMugs(threeSpare, ground3)
	request.Order.Lines[0].SKU, request.Stock[0].SKU = "caf\ufffd", "caf\xe9"
	expectPlan(t, request, Best, 0, "waiting: [{0 caf\ufffd 4}]")
}
