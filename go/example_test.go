package sourcing_test

import (
	"fmt"
	"log"
	"time"

	"sourcing"
)

func ExamplePlanOrder() {
	plan, err := sourcing.PlanOrder(sourcing.Request{
		Order: sourcing.Order{
			ShipsOn:    sourcing.Date{Year: 2027, Month: time.March, Day: 1},
			PromisedBy: sourcing.Date{Year: 2027, Month: time.March, Day: 4},
			Lines:      []sourcing.Line{{SKU: "mug", Quantity: 4}},
		},
		Stock: []sourcing.Stock{{Location: "leeds", SKU: "mug", OnHand: 5, Protected: 2}},
		Rates: []sourcing.Rate{{Location: "leeds", Service: "ground", Cost: 600, TransitDays: 3}},
	})
	if err != nil {
		log.Fatal(err)
	}
	for _, shipment := range plan.Shipments {
		fmt.Println(shipment.Location, shipment.Arrives, shipment.Items)
	}
	fmt.Println("waiting", plan.Waiting)
	// Output:
	// leeds 2027-03-04 [{0 mug 3}]
	// waiting [{0 mug 1}]
}
