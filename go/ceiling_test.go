package sourcing

import "testing"

// backOrder has four mugs promised by March 5, and Leeds has none until March 10.
func backOrder(ceiling int64) Request {
	return Request{
		Order:       Order{march(1), march(5), []Line{{"mug", 4, ""}}},
		Rates:       []Rate{{"leeds", "ground", 600, 4}, {"leeds", "express", 1200, 2}, {"leeds", "air", 3600, 1}},
		Receipts:    []Receipt{{"leeds", "mug", 10, march(10)}},
		RateCeiling: ceiling,
	}
}

// backOrderWith adds York, which gets its mugs on the same day.
func backOrderWith(ceiling int64, yorkRates ...Rate) Request {
	request := backOrder(ceiling)
	request.Receipts = append(request.Receipts, Receipt{"york", "mug", 10, march(10)})
	request.Rates = append(request.Rates, yorkRates...)
	return request
}

func TestABackOrderTakesTheFastestServiceWithinTheCeiling(t *testing.T) {
	expectBest(t, backOrder(0), 3600, "leeds air 10 to 11, 6 late: [{0 mug 4}]")
	expectBest(t, backOrder(3600), 3600, "leeds air 10 to 11, 6 late: [{0 mug 4}]")
	expectBest(t, backOrder(1200), 1200, "leeds express 10 to 12, 7 late: [{0 mug 4}]")
	expectBest(t, backOrder(1199), 600, "leeds ground 10 to 14, 9 late: [{0 mug 4}]")
}

func TestALocationWithNoRateWithinTheCeilingShipsAtItsLowestPrice(t *testing.T) {
	expectBest(t, backOrder(500), 600, "leeds ground 10 to 14, 9 late: [{0 mug 4}]")

	request := backOrderWith(1000, Rate{"york", "courier", 2000, 3}, Rate{"york", "van", 2000, 2}, Rate{"york", "air", 4000, 1})
	expectBest(t, request, 2000, "york van 10 to 12, 7 late: [{0 mug 4}]")
}

func TestPlacesAreComparedByTheRatesThatRemain(t *testing.T) {
	ground := Rate{"york", "ground", 900, 3}
	expectBest(t, backOrderWith(0, ground), 3600, "leeds air 10 to 11, 6 late: [{0 mug 4}]")
	expectBest(t, backOrderWith(1000, ground), 900, "york ground 10 to 13, 8 late: [{0 mug 4}]")
}

func TestTheCeilingAppliesToStockOnHandThatIsLateAnyway(t *testing.T) {
	request := backOrder(1000)
	request.Order.PromisedBy = Date{2027, 2, 28}
	request.Stock, request.Receipts = []Stock{{"leeds", "mug", 5, 2}}, nil
	expectBest(t, request, 600, "leeds ground 1 to 5, 5 late: [{0 mug 3}]", "waiting: [{0 mug 1}]")
}

func TestTheCeilingNeverCostsAPromise(t *testing.T) {
	request := backOrder(1000)
	request.Receipts[0].ReadyOn = march(3)
	expectBest(t, request, 1200, "leeds express 3 to 5, 0 late: [{0 mug 4}]")
	request.Receipts[0].ReadyOn = march(4)
	expectBest(t, request, 3600, "leeds air 4 to 5, 0 late: [{0 mug 4}]")
	request.Receipts[0].ReadyOn = march(5)
	expectBest(t, request, 600, "leeds ground 5 to 9, 4 late: [{0 mug 4}]")
}

func TestARateAboveTheCeilingThatKeepsThePromiseCompetesOnPrice(t *testing.T) {
	request := backOrder(1000)
	request.Rates = append(request.Rates, Rate{"york", "van", 900, 1}, Rate{"hull", "van", 900, 1})
	request.Receipts = []Receipt{{"leeds", "mug", 4, march(3)}, {"york", "mug", 2, march(3)}, {"hull", "mug", 2, march(3)}}
	expectBest(t, request, 1200, "leeds express 3 to 5, 0 late: [{0 mug 4}]")
	request.Receipts[0].ReadyOn = march(4)
	expectBest(t, request, 1800, "hull van 3 to 4, 0 late: [{0 mug 2}]", "york van 3 to 4, 0 late: [{0 mug 2}]")
}

func TestANegativeCeilingIsRefusedAndSoIsAFaultyRateAboveOne(t *testing.T) {
	expectRefusal(t, backOrder(-1), "the rate ceiling is negative")

	request := backOrder(1000)
	request.Rates[2].TransitDays = -1
	expectRefusal(t, request, "the transit days of air from leeds are negative, or end after the year 9999")
}
