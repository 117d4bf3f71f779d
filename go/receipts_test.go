package sourcing

import (
	"fmt"
	"math"
	"slices"
	"testing"
	"time"
)

// mugsWith orders four mugs by March 5, and Leeds can spare three of them now.
func mugsWith(receipts ...Receipt) Request {
	return Request{
		Order:    Order{march(1), march(5), []Line{{"mug", 4, ""}}},
		Stock:    []Stock{{"leeds", "mug", 5, 2}},
		Rates:    []Rate{{"leeds", "ground", 600, 3}, {"leeds", "express", 1200, 1}},
		Receipts: receipts,
	}
}

// expectBest compares each shipment, written with the days of March that it leaves and arrives, and
// then any items that wait.
func expectBest(t *testing.T, request Request, cost int64, want ...string) {
	t.Helper()
	plan, err := PlanOrder(request)
	var got []string
	for _, s := range plan.Shipments {
		leaves, arrives := dayOf(s.Leaves)-dayOf(march(0)), dayOf(s.Arrives)-dayOf(march(0))
		got = append(got, fmt.Sprintf("%s %s %d to %d, %d late: %v", s.Location, s.Service, leaves, arrives, s.DaysLate, s.Items))
	}
	if len(plan.Waiting) > 0 {
		got = append(got, fmt.Sprint("waiting: ", plan.Waiting))
	}
	if err != nil || plan.Outcome != Best || plan.Cost != cost || !slices.Equal(got, want) {
		t.Errorf("got  %q for %d (%s), %v\nwant %q for %d", got, plan.Cost, plan.Outcome, err, want, cost)
	}
}

func TestStockOnHandWaitsForAReceiptThatKeepsThePromise(t *testing.T) {
	expectBest(t, mugsWith(Receipt{"leeds", "mug", 10, march(2)}), 600, "leeds ground 2 to 5, 0 late: [{0 mug 4}]")
	expectBest(t, mugsWith(Receipt{"leeds", "mug", 10, march(4)}), 1200, "leeds express 4 to 5, 0 late: [{0 mug 4}]")
}

func TestALateReceiptBeatsAWaitHoweverFarOff(t *testing.T) {
	const first = "leeds ground 1 to 4, 0 late: [{0 mug 3}]"
	expectBest(t, mugsWith(Receipt{"leeds", "mug", 10, march(10)}), 1800, first, "leeds express 10 to 11, 6 late: [{0 mug 1}]")
	expectBest(t, mugsWith(Receipt{"leeds", "mug", 10, march(2_900_000)}), 1800,
		first, "leeds express 2900000 to 2900001, 2899996 late: [{0 mug 1}]")
}

func TestAShipmentLeavesAsSoonAsItCanFromTheShippingDate(t *testing.T) {
	early := Receipt{"leeds", "mug", 10, Date{2027, time.February, 20}}
	expectBest(t, mugsWith(early), 600, "leeds ground 1 to 4, 0 late: [{0 mug 4}]")

	request := mugsWith(Receipt{"leeds", "mug", 10, march(2)})
	request.Order.Lines[0].Quantity = 3
	expectBest(t, request, 600, "leeds ground 1 to 4, 0 late: [{0 mug 3}]")
}

func TestReceiptsFirstMakeGoodTheCountAndTheProtectedStock(t *testing.T) {
	one := Receipt{"leeds", "mug", 1, march(3)}
	request := mugsWith(Receipt{"leeds", "mug", 3, march(2)}, one, one)
	request.Stock[0].OnHand = -1
	expectBest(t, request, 1200, "leeds express 3 to 4, 0 late: [{0 mug 2}]", "waiting: [{0 mug 2}]")
}

func TestTheLargestReceiptsAddUp(t *testing.T) {
	most := func(day int) Receipt { return Receipt{"leeds", "mug", math.MaxInt64, march(day)} }
	request := mugsWith(most(2), most(2), most(10), most(10), most(11))
	request.Stock[0] = Stock{"leeds", "mug", math.MinInt64, math.MaxInt64}
	request.Order.Lines = []Line{{"mug", math.MaxInt64 - 1, "crate"}, {"mug", 1, ""}}
	expectBest(t, request, 1200, "leeds express 10 to 11, 6 late: [{0 mug 9223372036854775806} {1 mug 1}]")

	request.Stock[0].OnHand += 3
	expectBest(t, request, 1800,
		"leeds ground 2 to 5, 0 late: [{1 mug 1}]", "leeds express 10 to 11, 6 late: [{0 mug 9223372036854775806}]")
}

func TestStockOnHandIsNotPreferredToAReceipt(t *testing.T) {
	request := mugsWith(Receipt{"leeds", "mug", 4, march(2)})
	request.Stock = []Stock{{"york", "mug", 4, 0}}
	request.Rates = append(request.Rates, Rate{"york", "ground", 900, 2})
	expectBest(t, request, 600, "leeds ground 2 to 5, 0 late: [{0 mug 4}]")
	request.Receipts[0].ReadyOn = march(3)
	expectBest(t, request, 900, "york ground 1 to 3, 0 late: [{0 mug 4}]")
	request.Rates[2].TransitDays = 5
	expectBest(t, request, 1200, "leeds express 3 to 4, 0 late: [{0 mug 4}]")
}

// suitWith orders a suit, of which Leeds has only the jacket.
func suitWith(receipts ...Receipt) Request {
	request := mugsWith(receipts...)
	request.Order.Lines = []Line{{"jacket", 1, "suit"}, {"trousers", 1, "suit"}}
	request.Stock = []Stock{{"leeds", "jacket", 1, 0}}
	return request
}

func TestASetLeavesOnceOnePlaceHasAllOfIt(t *testing.T) {
	request := suitWith(Receipt{"leeds", "trousers", 1, march(8)})
	request.Stock = append(request.Stock, Stock{"york", "trousers", 1, 0})
	request.Rates = append(request.Rates, Rate{"york", "ground", 900, 2})
	expectBest(t, request, 1200, "leeds express 8 to 9, 4 late: [{0 jacket 1} {1 trousers 1}]")
	request.Receipts[0].Location = "york"
	expectBest(t, request, 0, "waiting: [{0 jacket 1} {1 trousers 1}]")
}

func TestAPartIsKeptForASetOnlyIfThatIsBetter(t *testing.T) {
	request := suitWith(Receipt{"leeds", "trousers", 1, march(2)}, Receipt{"leeds", "jacket", 1, march(20)})
	request.Order.Lines = append(request.Order.Lines, Line{"jacket", 1, ""})
	expectBest(t, request, 1800,
		"leeds ground 2 to 5, 0 late: [{0 jacket 1} {1 trousers 1}]", "leeds express 20 to 21, 16 late: [{2 jacket 1}]")
	request.Receipts[0].ReadyOn = march(8)
	expectBest(t, request, 1800,
		"leeds ground 1 to 4, 0 late: [{2 jacket 1}]", "leeds express 20 to 21, 16 late: [{0 jacket 1} {1 trousers 1}]")
}

func TestAFaultyReceiptIsRefusedOnlyIfItsProductWasOrdered(t *testing.T) {
	for want, receipt := range map[string]Receipt{
		"the quantity of a receipt of mug at leeds must be at least 1": {"leeds", "mug", 0, march(2)},
		"ReadyOn for mug at leeds is 0000-00-00, which isn't a date":   {"leeds", "mug", 1, Date{}},
		"ReadyOn for mug at leeds is 2027-02-30, which isn't a date":   {"leeds", "mug", 1, Date{2027, time.February, 30}},
		"a receipt of mug at leeds could arrive after the year 9999":   {"leeds", "mug", 1, Date{9999, time.December, 29}},

		`"k\xf6ln" isn't UTF-8`: {"k\xf6ln", "mug", 1, march(2)},
		`"\xff" isn't UTF-8`:    {"\xff", "mug", 1, Date{}},
	} {
		expectRefusal(t, mugsWith(receipt), want)
		receipt.SKU = "pot"
		expectBest(t, mugsWith(receipt), 600, "leeds ground 1 to 4, 0 late: [{0 mug 3}]", "waiting: [{0 mug 1}]")
	}
}
