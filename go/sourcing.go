// Package sourcing decides which warehouses and stores should fill each line of an order.
//
// The planner is written in Stet. This package only carries values to it and back.
package sourcing

import "errors"

// ErrInvalidRequest is wrapped by each error that the request is to blame for.
var ErrInvalidRequest = errors.New("sourcing: invalid request")

// Request is all that the planner knows.
type Request struct {
	Order Order
	Stock []Stock // A row is ignored, whatever its faults, unless its SKU is a line's, byte for byte.
	Rates []Rate

	// Receipts are on top of Stock. As with a row, one for a product that wasn't ordered is ignored.
	Receipts []Receipt

	// SplitCost is what it's worth to avoid each shipment after the first, on top of its price.
	// It steers the choice, and isn't part of Plan.Cost.
	SplitCost int64

	// RateCeiling is the most to pay for one shipment that's late anyway, and 0 means no ceiling. A
	// dearer rate is only used if it keeps the promise, or is its location's lowest price. It's in
	// the unit of Rate.Cost, and doesn't limit SplitCost or Plan.Cost.
	RateCeiling int64

	// SearchSteps limits the work of a search, and 0 means DefaultSearchSteps. It's a count and
	// not a time, so that a request always gets the same plan.
	SearchSteps int64
}

// Order is what the customer asked for, and was promised.
type Order struct {
	ShipsOn    Date // The first day on which anything can leave.
	PromisedBy Date // The last day on which an arrival is on time.
	Lines      []Line
}

// Line is a quantity of one product.
type Line struct {
	SKU      string
	Quantity int64
	Set      string // Lines with the same Set leave together, or wait together. "" is no set.
}

// Stock is one product at one warehouse or store.
type Stock struct {
	Location  string
	SKU       string
	OnHand    int64
	Protected int64 // How many must stay on the shelf.
}

// Receipt is stock that's on its way to a location. It first makes good a negative count there, and
// refills the protected stock. It needs no Stock row, and several for one product add up.
// An overdue one counts as being there, so drop or redate any that never came, or are already in OnHand.
type Receipt struct {
	Location string
	SKU      string
	Quantity int64
	ReadyOn  Date // The first day on which these units can leave the location.
}

// Rate is one way to send a shipment from a location to this order's customer.
// A location may have several, and one that has none ships nothing.
type Rate struct {
	Location    string
	Service     string
	Cost        int64 // For the whole shipment, in the currency's smallest unit.
	TransitDays int64 // Calendar days, including any for picking and packing.
}

// Plan is a proposal. Nothing has been reserved.
type Plan struct {
	Shipments []Shipment // At most one from each location on any day, with the least late first.
	Waiting   []Item
	Cost      int64 // The total price of the shipments.
	Outcome   Outcome
}

// Outcome says how far the search got within SearchSteps. Whichever it is, the plan's quantities
// add up, protected stock is left alone and sets are whole.
type Outcome string

const (
	// Best means that no plan is better.
	Best Outcome = "best"
	// MaybeCheaper means that no plan ships more, or sooner, but one might do as well for less.
	MaybeCheaper Outcome = "maybe cheaper"
	// MaybeSooner means that another way to place the matched sets might ship more, or sooner.
	MaybeSooner Outcome = "maybe sooner"
)

// Shipment is what one location sends on one day, and at which of its rates.
type Shipment struct {
	Rate
	Leaves   Date // Transit counts from this day, which is never before Order.ShipsOn.
	Arrives  Date
	DaysLate int64 // 0 if it keeps the promise.
	Items    []Item
}

// Item is some units of one line.
type Item struct {
	Line     int // An index into Order.Lines.
	SKU      string
	Quantity int64
}

// PlanOrder proposes shipments for an order. A lack of stock isn't an error: those units wait.
// Any number of goroutines may call it at once.
func PlanOrder(request Request) (Plan, error) {
	if request.SearchSteps == 0 {
		request.SearchSteps = DefaultSearchSteps
	}
	return callLibrary(request)
}
