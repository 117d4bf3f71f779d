package sourcing

import (
	"math"
	"testing"
	"time"
)

func TestStockOnHandWaitsForAReceiptThatKeepsThePromise(t *testing.T) {
	expectPlan(t, fourMugs(threeSpare, ground3, express1, mugsDue("leeds", 10, 2)), Best, 600, "leeds ground 2 to 5, 0 late: [{0 mug 4}]")
	expectPlan(t, fourMugs(threeSpare, ground3, express1, mugsDue("leeds", 10, 4)), Best, 1200, "leeds express 4 to 5, 0 late: [{0 mug 4}]")
}

func TestALateReceiptBeatsAWaitHoweverFarOff(t *testing.T) {
	const first = "leeds ground 1 to 4, 0 late: [{0 mug 3}]"
	expectPlan(t, fourMugs(threeSpare, ground3, express1, mugsDue("leeds", 10, 10)), Best, 1800,
		first, "leeds express 10 to 11, 6 late: [{0 mug 1}]")
	expectPlan(t, fourMugs(threeSpare, ground3, express1, mugsDue("leeds", 10, 2_900_000)), Best, 1800,
		first, "leeds express 2900000 to 2900001, 2899996 late: [{0 mug 1}]")
}

func TestNoSplitCostHoldsBackALateParcel(t *testing.T) {
	request := fourMugs(ground4, mugsDue("leeds", 1, 10), mugsDue("leeds", 1, 11), mugsDue("leeds", 1, 12), mugsDue("leeds", 1, 13))
	request.SplitCost = 100_000
	expectPlan(t, request, Best, 2400,
		"leeds ground 10 to 14, 9 late: [{0 mug 1}]", "leeds ground 11 to 15, 10 late: [{0 mug 1}]",
		"leeds ground 12 to 16, 11 late: [{0 mug 1}]", "leeds ground 13 to 17, 12 late: [{0 mug 1}]")
}

func TestAShipmentLeavesAsSoonAsItCanFromTheShippingDate(t *testing.T) {
	early := Receipt{"leeds", "mug", 10, Date{2027, time.February, 20}}
	expectPlan(t, fourMugs(threeSpare, ground3, express1, early), Best, 600, "leeds ground 1 to 4, 0 late: [{0 mug 4}]")

	request := fourMugs(threeSpare, ground3, express1, mugsDue("leeds", 10, 2))
	request.Order.Lines[0].Quantity = 3
	expectPlan(t, request, Best, 600, "leeds ground 1 to 4, 0 late: [{0 mug 3}]")
}

func TestAnOverdueReceiptCounts(t *testing.T) {
	for _, day := range []Date{{2000, time.January, 1}, {2027, time.February, 28}} {
		expectPlan(t, fourMugs(ground4, yorkStock, yorkGround, yorkAir, Receipt{"leeds", "mug", 10, day}), Best, 600,
			"leeds ground 1 to 5, 0 late: [{0 mug 4}]")
	}
}

func TestReceiptsFirstMakeGoodTheCountAndTheProtectedStock(t *testing.T) {
	one := mugsDue("leeds", 1, 3)
	request := fourMugs(threeSpare, ground3, express1, mugsDue("leeds", 3, 2), one, one)
	request.Stock[0].OnHand = -1
	expectPlan(t, request, Best, 1200, "leeds express 3 to 4, 0 late: [{0 mug 2}]", "waiting: [{0 mug 2}]")
}

// These counts are too large for checkedPlan to add up.
func TestTheLargestReceiptsAddUp(t *testing.T) {
	most := func(day int) Receipt { return mugsDue("leeds", math.MaxInt64, day) }
	request := fourMugs(Stock{"leeds", "mug", math.MinInt64, math.MaxInt64}, ground3, express1,
		most(2), most(2), most(10), most(10), most(11))
	request.Order.Lines = []Line{{"mug", math.MaxInt64 - 1, "crate"}, {"mug", 1, ""}}
	expectContents(t, uncheckedPlan(t, request), Best, 1200,
		"leeds express 10 to 11, 6 late: [{0 mug 9223372036854775806} {1 mug 1}]")

	request.Stock[0].OnHand += 3
	expectContents(t, uncheckedPlan(t, request), Best, 1800,
		"leeds ground 2 to 5, 0 late: [{1 mug 1}]", "leeds express 10 to 11, 6 late: [{0 mug 9223372036854775806}]")
}

func TestStockOnHandIsNotPreferredToAReceipt(t *testing.T) {
	request := fourMugs(ground3, express1, mugsDue("leeds", 4, 2), Stock{"york", "mug", 4, 0}, Rate{"york", "ground", 900, 2})
	expectPlan(t, request, Best, 600, "leeds ground 2 to 5, 0 late: [{0 mug 4}]")
	request.Receipts[0].ReadyOn = march(3)
	expectPlan(t, request, Best, 900, "york ground 1 to 3, 0 late: [{0 mug 4}]")
	request.Rates[2].TransitDays = 5
	expectPlan(t, request, Best, 1200, "leeds express 3 to 4, 0 late: [{0 mug 4}]")
}

// suitWith orders a suit, of which Leeds has only the jacket.
func suitWith(receipts ...Receipt) Request {
	request := fourMugs(Stock{"leeds", "jacket", 1, 0}, ground3, express1)
	request.Order.Lines = []Line{{"jacket", 1, "suit"}, {"trousers", 1, "suit"}}
	request.Receipts = receipts
	return request
}

func TestASetLeavesOnceOnePlaceHasAllOfIt(t *testing.T) {
	request := suitWith(Receipt{"leeds", "trousers", 1, march(8)})
	request.Stock = append(request.Stock, Stock{"york", "trousers", 1, 0})
	request.Rates = append(request.Rates, Rate{"york", "ground", 900, 2})
	expectPlan(t, request, Best, 1200, "leeds express 8 to 9, 4 late: [{0 jacket 1} {1 trousers 1}]")
	request.Receipts[0].Location = "york"
	expectPlan(t, request, Best, 0, "waiting: [{0 jacket 1} {1 trousers 1}]")
}

func TestAPartIsKeptForASetOnlyIfThatIsBetter(t *testing.T) {
	request := suitWith(Receipt{"leeds", "trousers", 1, march(2)}, Receipt{"leeds", "jacket", 1, march(20)})
	request.Order.Lines = append(request.Order.Lines, Line{"jacket", 1, ""})
	expectPlan(t, request, Best, 1800,
		"leeds ground 2 to 5, 0 late: [{0 jacket 1} {1 trousers 1}]", "leeds express 20 to 21, 16 late: [{2 jacket 1}]")
	request.Receipts[0].ReadyOn = march(8)
	expectPlan(t, request, Best, 1800,
		"leeds ground 1 to 4, 0 late: [{2 jacket 1}]", "leeds express 20 to 21, 16 late: [{0 jacket 1} {1 trousers 1}]")
}
