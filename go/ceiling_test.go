package sourcing

import "testing"

func TestABackOrderTakesTheFastestServiceWithinTheCeiling(t *testing.T) {
	request := fourMugs(ground4, express2, air1, mugsDue("leeds", 10, 10))
	expectPlan(t, request.withCeiling(0), Best, 3600, "leeds air 10 to 11, 6 late: [{0 mug 4}]")
	expectPlan(t, request.withCeiling(3600), Best, 3600, "leeds air 10 to 11, 6 late: [{0 mug 4}]")
	expectPlan(t, request.withCeiling(1200), Best, 1200, "leeds express 10 to 12, 7 late: [{0 mug 4}]")
	expectPlan(t, request.withCeiling(1199), Best, 600, "leeds ground 10 to 14, 9 late: [{0 mug 4}]")
}

func TestALocationWithNoRateWithinTheCeilingShipsAtItsLowestPrice(t *testing.T) {
	request := fourMugs(ground4, express2, air1, mugsDue("leeds", 10, 10))
	expectPlan(t, request.withCeiling(500), Best, 600, "leeds ground 10 to 14, 9 late: [{0 mug 4}]")

	request.Receipts = append(request.Receipts, mugsDue("york", 10, 10))
	request.Rates = append(request.Rates, Rate{"york", "courier", 2000, 3}, Rate{"york", "van", 2000, 2}, Rate{"york", "air", 4000, 1})
	expectPlan(t, request.withCeiling(1000), Best, 2000, "york van 10 to 12, 7 late: [{0 mug 4}]")
}

func TestPlacesAreComparedByTheRatesThatRemain(t *testing.T) {
	request := fourMugs(ground4, express2, air1, mugsDue("leeds", 10, 10), Rate{"york", "ground", 900, 3}, mugsDue("york", 10, 10))
	expectPlan(t, request.withCeiling(0), Best, 3600, "leeds air 10 to 11, 6 late: [{0 mug 4}]")
	expectPlan(t, request.withCeiling(1000), Best, 900, "york ground 10 to 13, 8 late: [{0 mug 4}]")
}

func TestACeilingCanMakeABackOrderBothLaterAndDearer(t *testing.T) {
	request := fourMugs(ground4, express2, mugsDue("leeds", 9, 10), Rate{"york", "courier", 9000, 3}, mugsDue("york", 9, 10))
	expectPlan(t, request, Best, 1200, "leeds express 10 to 12, 7 late: [{0 mug 4}]")
	expectPlan(t, request.withCeiling(1000), Best, 9000, "york courier 10 to 13, 8 late: [{0 mug 4}]")
}

func TestTheCeilingAppliesToStockOnHandThatIsLateAnyway(t *testing.T) {
	request := fourMugs(threeSpare, ground4, express2, air1).withCeiling(1000)
	request.Order.PromisedBy = Date{2027, 2, 28}
	expectPlan(t, request, Best, 600, "leeds ground 1 to 5, 5 late: [{0 mug 3}]", "waiting: [{0 mug 1}]")
}

func TestTheCeilingNeverCostsAPromise(t *testing.T) {
	request := fourMugs(ground4, express2, air1, mugsDue("leeds", 10, 3)).withCeiling(1000)
	expectPlan(t, request, Best, 1200, "leeds express 3 to 5, 0 late: [{0 mug 4}]")
	request.Receipts[0].ReadyOn = march(4)
	expectPlan(t, request, Best, 3600, "leeds air 4 to 5, 0 late: [{0 mug 4}]")
	request.Receipts[0].ReadyOn = march(5)
	expectPlan(t, request, Best, 600, "leeds ground 5 to 9, 4 late: [{0 mug 4}]")
}

func TestARateAboveTheCeilingThatKeepsThePromiseCompetesOnPrice(t *testing.T) {
	request := fourMugs(ground4, express2, air1, Rate{"york", "van", 900, 1}, Rate{"hull", "van", 900, 1},
		mugsDue("leeds", 4, 3), mugsDue("york", 2, 3), mugsDue("hull", 2, 3)).withCeiling(1000)
	expectPlan(t, request, Best, 1200, "leeds express 3 to 5, 0 late: [{0 mug 4}]")
	request.Receipts[0].ReadyOn = march(4)
	expectPlan(t, request, Best, 1800, "hull van 3 to 4, 0 late: [{0 mug 2}]", "york van 3 to 4, 0 late: [{0 mug 2}]")
}

func TestASplitCostCanMakeARateAboveTheCeilingWorthPaying(t *testing.T) {
	request := fourMugs(
		Stock{"york", "mug", 2, 0}, Rate{"york", "ground", 600, 4},
		Stock{"hull", "mug", 2, 0}, Rate{"hull", "ground", 600, 4},
		Stock{"leeds", "mug", 4, 0}, Rate{"leeds", "ground", 600, 6}, air1,
	).withCeiling(1000)
	request.SplitCost = 2399
	expectPlan(t, request, Best, 1200, "hull ground 1 to 5, 0 late: [{0 mug 2}]", "york ground 1 to 5, 0 late: [{0 mug 2}]")
	request.SplitCost = 2400
	expectPlan(t, request, Best, 3600, "leeds air 1 to 2, 0 late: [{0 mug 4}]")
}
