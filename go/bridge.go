package sourcing

// #cgo LDFLAGS: ${SRCDIR}/lib/libsourcing.a -lm
// #include "arena.h"
import "C"

import (
	"embed"
	"errors"
	"fmt"
	"runtime"
	"time"
	"unicode/utf8"
	"unsafe"
)

// Go's build cache ignores an archive in LDFLAGS, but notices a change to an embedded file. And
// `go mod vendor` only copies the files in lib/ that are embedded.
//
//go:embed lib/*.a lib/*.c lib/*.h
var _ embed.FS

// DefaultSearchSteps is the limit for a Request that doesn't set SearchSteps.
const DefaultSearchSteps = C.sourcing_default_search_steps

var outcomes = map[C.sourcing_Outcome]Outcome{
	C.sourcing_Outcome_best:          Best,
	C.sourcing_Outcome_maybe_cheaper: MaybeCheaper,
	C.sourcing_Outcome_maybe_sooner:  MaybeSooner,
}

func callLibrary(request Request) (Plan, error) {
	var loan loan
	defer loan.pinner.Unpin()
	rows := rowsFor(request.Order.Lines, request.Stock, func(row *Stock) string { return row.SKU })
	due := rowsFor(request.Order.Lines, request.Receipts, func(row *Receipt) string { return row.SKU })
	order, stock, rates := loan.order(request.Order), loan.stock(rows), loan.rates(request.Rates)
	receipts := loan.receipts(due)
	if loan.err != nil {
		return Plan{}, loan.err
	}

	// The reason why a call stopped is kept by the thread that made it.
	runtime.LockOSThread()
	defer runtime.UnlockOSThread()

	// The result lives in this heap, so it has to be copied out before we return.
	heap := C.sourcing_arena_open()
	if heap == nil {
		return Plan{}, errors.New("sourcing: out of memory")
	}
	defer C.sourcing_arena_close(heap)

	options := C.sourcing_Options{
		split_cost:   C.int64_t(request.SplitCost),
		search_steps: C.int64_t(request.SearchSteps),
		rate_ceiling: C.int64_t(request.RateCeiling),
	}
	var result C.sourcing_PlanOrProblem
	if C.sourcing_try_plan(heap, &order, stock, rates, &options, receipts, &result) != C.sourcing_RETURNED {
		return Plan{}, stopped()
	}
	payload := unsafe.Pointer(&result.anon0)
	if result.kind != C.sourcing_PlanOrProblem_ok {
		return Plan{}, refusal(heap, (*C.sourcing_Problem)(payload))
	}
	return goPlan((*C.sourcing_Plan)(payload)), nil
}

// rowsFor finds the rows for the products on these lines. The library ignores the others, but it
// can't even be passed one that isn't UTF-8. Other calls may be reading all, so it's left as it is.
func rowsFor[Row any](lines []Line, all []Row, skuOf func(*Row) string) []*Row {
	ordered := map[string]bool{}
	for _, line := range lines {
		ordered[line.SKU] = true
	}
	var rows []*Row
	for i := range all {
		if ordered[skuOf(&all[i])] {
			rows = append(rows, &all[i])
		}
	}
	return rows
}

func stopped() error {
	return fmt.Errorf("sourcing: the planner stopped: %s", C.GoString(C.sourcing_stopped()))
}

func refusal(heap *C.sourcing_Heap, problem *C.sourcing_Problem) error {
	var message C.sourcing_Text
	if C.sourcing_try_describe(heap, problem, &message) != C.sourcing_RETURNED {
		return stopped()
	}
	return fmt.Errorf("%w: %s", ErrInvalidRequest, goText(message))
}

// A loan pins Go's memory while the library reads it in place. The library would stop at a bad
// date or string too, but that would look like its own fault, so they're refused here.
type loan struct {
	pinner runtime.Pinner
	err    error
}

func lend[From, To any](l *loan, values []From, convert func(From) To) (*To, C.size_t) {
	if len(values) == 0 {
		return nil, 0
	}
	converted := make([]To, len(values))
	for i, value := range values {
		converted[i] = convert(value)
	}
	l.pinner.Pin(&converted[0])
	return &converted[0], C.size_t(len(converted))
}

func (l *loan) text(s string) C.sourcing_Text {
	if s == "" {
		return C.sourcing_Text{}
	}
	if !utf8.ValidString(s) {
		l.err = fmt.Errorf("%w: %q isn't UTF-8", ErrInvalidRequest, s)
	}
	data := unsafe.StringData(s)
	l.pinner.Pin(data)
	return C.sourcing_Text{data: (*C.char)(unsafe.Pointer(data)), size: C.size_t(len(s))}
}

func (l *loan) date(field string, d Date) C.sourcing_Date {
	if !d.isValid() {
		l.err = fmt.Errorf("%w: %s is %s, which isn't a date", ErrInvalidRequest, field, d)
	}
	return C.sourcing_Date{year: C.int64_t(d.Year), month: C.int64_t(d.Month), day: C.int64_t(d.Day)}
}

func (l *loan) order(order Order) C.sourcing_Order {
	data, size := lend(l, order.Lines, func(line Line) C.sourcing_Line {
		return C.sourcing_Line{
			sku:      l.text(line.SKU),
			quantity: C.int64_t(line.Quantity),
			set:      C.sourcing_TextOrNone{is_some: line.Set != "", value: l.text(line.Set)},
		}
	})
	return C.sourcing_Order{
		ships_on:    l.date("ShipsOn", order.ShipsOn),
		promised_by: l.date("PromisedBy", order.PromisedBy),
		lines:       C.sourcing_LineList{data: data, size: size},
	}
}

func (l *loan) stock(rows []*Stock) C.sourcing_StockSlice {
	data, size := lend(l, rows, func(row *Stock) C.sourcing_Stock {
		return C.sourcing_Stock{
			location:   l.text(row.Location),
			sku:        l.text(row.SKU),
			on_hand:    C.int64_t(row.OnHand),
			protected_: C.int64_t(row.Protected),
		}
	})
	return C.sourcing_StockSlice{data: data, size: size}
}

func (l *loan) receipts(receipts []*Receipt) C.sourcing_ReceiptSlice {
	data, size := lend(l, receipts, func(receipt *Receipt) C.sourcing_Receipt {
		// The last fault is the one that's reported, so an error never has a bad name in it unquoted.
		readyOn := l.date("ReadyOn for "+receipt.SKU+" at "+receipt.Location, receipt.ReadyOn)
		return C.sourcing_Receipt{
			location: l.text(receipt.Location),
			sku:      l.text(receipt.SKU),
			quantity: C.int64_t(receipt.Quantity),
			ready_on: readyOn,
		}
	})
	return C.sourcing_ReceiptSlice{data: data, size: size}
}

func (l *loan) rates(rates []Rate) C.sourcing_RateSlice {
	data, size := lend(l, rates, func(rate Rate) C.sourcing_Rate {
		return C.sourcing_Rate{
			location:     l.text(rate.Location),
			service:      l.text(rate.Service),
			cost:         C.int64_t(rate.Cost),
			transit_days: C.int64_t(rate.TransitDays),
		}
	})
	return C.sourcing_RateSlice{data: data, size: size}
}

func goText(text C.sourcing_Text) string {
	return string(unsafe.Slice((*byte)(unsafe.Pointer(text.data)), text.size))
}

func goDate(d C.sourcing_Date) Date { return Date{int(d.year), time.Month(d.month), int(d.day)} }

func goPlan(plan *C.sourcing_Plan) Plan {
	var shipments []Shipment
	for _, shipment := range unsafe.Slice(plan.shipments.data, plan.shipments.size) {
		rate := shipment.source.rate
		shipments = append(shipments, Shipment{
			Rate: Rate{
				Location:    goText(rate.location),
				Service:     goText(rate.service),
				Cost:        int64(rate.cost),
				TransitDays: int64(rate.transit_days),
			},
			Leaves:   goDate(shipment.source.leaves),
			Arrives:  goDate(shipment.source.arrives),
			DaysLate: int64(shipment.source.days_late),
			Items:    goItems(shipment.items),
		})
	}
	return Plan{
		Shipments: shipments,
		Waiting:   goItems(plan.waiting),
		Cost:      int64(plan.cost),
		Outcome:   outcomes[plan.outcome],
	}
}

func goItems(list C.sourcing_ItemList) []Item {
	var items []Item
	for _, item := range unsafe.Slice(list.data, list.size) {
		items = append(items, Item{Line: int(item.line), SKU: goText(item.sku), Quantity: int64(item.quantity)})
	}
	return items
}
