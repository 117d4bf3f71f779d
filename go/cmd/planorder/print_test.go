package main

import (
	"runtime"
	"testing"

	"sourcing"
)

func TestOnlyAShipmentAfterTheShippingDateSaysWhenItLeaves(t *testing.T) {
	want := ending{stdout: `leeds by ground for 600, arriving 2027-03-04, on time
  line 0: 3 x mug
leeds by express for 1200, leaving 2027-03-10, arriving 2027-03-11, 6 day(s) late
  line 0: 1 x mug
shipping costs 1800 (best)
`}
	expectEnding(t, sampleReceipts, want)
}

func TestThePlanSaysIfItsSearchWasCutShort(t *testing.T) {
	const fields = `
  "Order": {"ShipsOn": "2027-03-01", "PromisedBy": "2027-03-05",
    "Lines": [{"SKU": "mug", "Quantity": 1}, {"SKU": "pot", "Quantity": 1}]},
  "Stock": [
    {"Location": "leeds", "SKU": "mug", "OnHand": 1}, {"Location": "leeds", "SKU": "pot", "OnHand": 1},
    {"Location": "york", "SKU": "mug", "OnHand": 1}, {"Location": "hull", "SKU": "pot", "OnHand": 1}],
  "Rates": [
    {"Location": "leeds", "Service": "ground", "Cost": 600, "TransitDays": 4},
    {"Location": "york", "Service": "ground", "Cost": 400, "TransitDays": 4},
    {"Location": "hull", "Service": "ground", "Cost": 400, "TransitDays": 4}]`
	const plan = `leeds by ground for 600, arriving 2027-03-05, on time
  line 0: 1 x mug
  line 1: 1 x pot
`
	expectEnding(t, "{"+fields+`, "SearchSteps": 1}`, ending{stdout: plan + "shipping costs 600 (maybe cheaper)\n"})
	expectEnding(t, "{"+fields+"}", ending{stdout: plan + "shipping costs 600 (best)\n"})
}

func TestALongPlanIsNotCopiedForEachLine(t *testing.T) {
	plan := sourcing.Plan{Shipments: make([]sourcing.Shipment, 2000), Waiting: make([]sourcing.Item, 2000)}
	var before, after runtime.MemStats
	runtime.ReadMemStats(&before)
	text := describe(plan, sourcing.Date{})
	runtime.ReadMemStats(&after)
	if used := after.TotalAlloc - before.TotalAlloc; used > 50*uint64(len(text)) {
		t.Errorf("it took %d bytes to write %d", used, len(text))
	}
}
