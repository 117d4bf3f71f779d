package sourcing

// The generated orders that several files of tests use.

import (
	"fmt"
	"math/rand/v2"
	"slices"
	"time"
)

// A shape describes random orders for a retailer whose locations each stock part of the range.
type shape struct {
	lines, sets, warehouses, stores int
	extraUnits                      int64 // Added to each line, so that it takes many stores to fill.
	flatRate                        bool  // Every location charges the same, so many plans tie.
	isRushed                        bool  // The promise allows one day, so most locations are late.
	products                        int   // If it isn't 0, the lines share this many products, so that sets compete.
}

func (s shape) request(seed uint64) Request {
	rng := rand.New(rand.NewPCG(seed, 0))
	request := Request{Order: Order{ShipsOn: Date{2027, time.March, 1}, PromisedBy: Date{2027, time.March, 5}}}
	if s.isRushed {
		request.Order.PromisedBy.Day = 2
	}
	for i := range s.lines {
		line := Line{SKU: fmt.Sprint("sku", i), Quantity: 1 + s.extraUnits + rng.Int64N(2)*rng.Int64N(4)}
		if i < 2*s.sets {
			line.Set = fmt.Sprint("set", i/2)
		}
		if i > 0 && rng.IntN(10) == 0 {
			line.SKU = fmt.Sprint("sku", rng.IntN(i))
		}
		if s.products > 0 {
			line.SKU = fmt.Sprint("sku", rng.IntN(s.products))
		}
		request.Order.Lines = append(request.Order.Lines, line)
	}

	for i := range s.warehouses + s.stores {
		location, percentStocked, most := fmt.Sprint("store", i), 30, int64(7)
		if i < s.warehouses {
			location, percentStocked, most = fmt.Sprint("warehouse", i), 50, 40
		}
		for sku := range s.lines {
			if rng.IntN(100) < percentStocked {
				row := Stock{location, fmt.Sprint("sku", sku), 1 + rng.Int64N(most), rng.Int64N(3)}
				request.Stock = append(request.Stock, row)
			}
		}
		cost, days := 500+rng.Int64N(700), 1+rng.Int64N(6)
		if s.flatRate {
			request.Rates = append(request.Rates, Rate{location, "flat", 800, days})
		} else {
			request.Rates = append(request.Rates,
				Rate{location, "ground", cost, days}, Rate{location, "express", 2 * cost, max(days-1, 1)})
		}
	}
	return request
}

// A restock describes random orders with receipts.
type restock struct {
	shape
	receipts, days int
	soldOut        int // The chance, in percent, that a product is on hand nowhere and can't be on time.
}

func (r restock) request(seed uint64) Request {
	request, rng := r.shape.request(seed), rand.New(rand.NewPCG(seed, 2))
	isSoldOut := map[string]bool{}
	for _, line := range request.Order.Lines {
		isSoldOut[line.SKU] = rng.IntN(100) < r.soldOut
	}
	request.Stock = slices.DeleteFunc(request.Stock, func(row Stock) bool { return isSoldOut[row.SKU] })
	for range r.receipts {
		sku, day := oneOf(rng, request.Order.Lines...).SKU, 1+rng.IntN(r.days)
		if isSoldOut[sku] {
			day += request.Order.PromisedBy.Day
		}
		request.Receipts = append(request.Receipts, Receipt{oneOf(rng, request.Rates...).Location, sku, 1 + rng.Int64N(5), march(day)})
	}
	return request
}

// endlessTies has 24 products for which a set and a loose line want the last two units, so 2^24
// plans tie on dates. One store has all the stock. The others' lateness takes `waves` values.
func endlessTies(otherLines, otherStores, waves int) Request {
	request := Request{Order: orderOf(), Rates: []Rate{{"leeds", "ground", 500, 1}}}
	for i := range 24 + otherLines {
		sku := fmt.Sprint("sku", i)
		request.Stock = append(request.Stock, Stock{"leeds", sku, 2, 0})
		request.Order.Lines = append(request.Order.Lines, Line{sku, 2, ""})
		if i < 24 {
			request.Order.Lines = append(request.Order.Lines, Line{sku, 2, sku})
		}
	}
	for i := range otherStores {
		request.Rates = append(request.Rates, Rate{fmt.Sprint("store", i), "ground", 500, int64(3 + i%waves)})
	}
	return request
}

// endlessTrades adds 40 sets that each want a lamp, where no store has more than 20 and only one
// is on time. That uses up the steps of the search for dates too.
func endlessTrades(otherLines, otherStores, waves int) Request {
	request := endlessTies(otherLines, otherStores, waves)
	request.Order.PromisedBy.Day--
	for _, rate := range request.Rates {
		request.Stock = append(request.Stock, Stock{rate.Location, "lamp", 20, 0})
	}
	for i := range 40 {
		shade := fmt.Sprint("shade", i)
		request.Order.Lines = append(request.Order.Lines, Line{"lamp", 1, shade}, Line{shade, 1, shade})
		for _, rate := range request.Rates {
			request.Stock = append(request.Stock, Stock{rate.Location, shade, 1, 0})
		}
	}
	return request
}
