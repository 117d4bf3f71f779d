package sourcing

// Orders can share a snapshot and receipts, whatever is wrong with those for other products.

import (
	"math"
	"math/rand/v2"
	"reflect"
	"slices"
	"strings"
	"sync"
	"testing"
)

func TestABadNameForAnotherProductIsIgnoredAndLeftInPlace(t *testing.T) {
	request := fourMugs(Stock{"leeds", "caf\xe9", 9, 0}, threeSpare, ground3)
	before := slices.Clone(request.Stock)
	expectPlan(t, request, Best, 600, "leeds ground 1 to 4, 0 late: [{0 mug 3}]", "waiting: [{0 mug 1}]")
	if !slices.Equal(request.Stock, before) {
		t.Errorf("the snapshot is now %#v", request.Stock)
	}
}

func TestABadLocationOrANearMissForAnotherProductIsIgnored(t *testing.T) {
	request := fourMugs(threeSpare, ground3, Stock{"k\xf6ln", "pot", 9, 0}, Stock{"leeds", "mug\xff", 9, 0})
	expectPlan(t, request, Best, 600, "leeds ground 1 to 4, 0 late: [{0 mug 3}]", "waiting: [{0 mug 1}]")
}

func TestABadByteIsNotTheReplacementCharacter(t *testing.T) {
	request := fourMugs(threeSpare, ground3)
	request.Order.Lines[0].SKU, request.Stock[0].SKU = "caf\ufffd", "caf\xe9"
	expectPlan(t, request, Best, 0, "waiting: [{0 caf\ufffd 4}]")
}

// nearMiss returns a name that careless code might take for this one. It often isn't UTF-8.
func nearMiss(rng *rand.Rand, name string) string {
	at := rng.IntN(len(name) + 1)
	stray := oneOf(rng, string([]byte{byte(rng.IntN(256))}), "\xff", "\xed\xb3\xa9", "\xc0\x80", "\ufffd", "\x00", " ")
	return oneOf(rng, name[:at]+stray+name[at:], name+stray, name[:at], strings.ToUpper(name), string([]rune(name)))
}

func isOrdered(order Order, sku string) bool {
	return slices.ContainsFunc(order.Lines, func(line Line) bool { return line.SKU == sku })
}

// ownRows returns a copy of the rows for the products that were ordered.
func ownRows(order Order, stock []Stock) []Stock {
	return slices.DeleteFunc(slices.Clone(stock), func(row Stock) bool { return !isOrdered(order, row.SKU) })
}

// withOtherRows returns a copy of the stock, strewn with rows for other products that have every
// fault that a row can have.
func withOtherRows(rng *rand.Rand, request Request) []Stock {
	stock := slices.Clone(request.Stock)
	count := func() int64 { return oneOf[int64](rng, math.MinInt64, -1, 0, 9, math.MaxInt64) }
	for range 20 {
		location, sku := oneOf(rng, request.Rates...).Location, nearMiss(rng, oneOf(rng, request.Order.Lines...).SKU)
		if isOrdered(request.Order, sku) {
			continue
		}
		row := Stock{oneOf(rng, location, nearMiss(rng, location)), sku, count(), count()}
		for range 1 + rng.IntN(2) {
			stock = slices.Insert(stock, rng.IntN(len(stock)+1), row)
		}
	}
	return stock
}

// damage makes one change to a request that's likely to get it refused.
func damage(rng *rand.Rand, request *Request) {
	line, rate := &request.Order.Lines[rng.IntN(len(request.Order.Lines))], &request.Rates[rng.IntN(len(request.Rates))]
	switch rng.IntN(4) {
	case 0:
		name := oneOf(rng, &line.SKU, &line.Set, &rate.Location, &rate.Service)
		*name = nearMiss(rng, *name)
	case 1:
		*oneOf(rng, &line.Quantity, &rate.Cost, &rate.TransitDays, &request.SplitCost) = -1
	case 2:
		request.Stock = append(request.Stock, Stock{nearMiss(rng, rate.Location), line.SKU, 9, oneOf[int64](rng, -1, 0)})
	case 3:
		request.Order.ShipsOn.Day = 32
	}
}

func TestRowsForOtherProductsNeverChangeThePlanOrTheError(t *testing.T) {
	plans, refusals := 0, 0
	for seed := range uint64(2000) {
		rng := rand.New(rand.NewPCG(seed, 1))
		request := shape{lines: 6, sets: 2, products: 4, warehouses: 1, stores: 8}.request(seed)
		request.SearchSteps = oneOf[int64](rng, 0, 1, 100, 1000)
		for range rng.IntN(3) {
			damage(rng, &request)
		}
		request.Stock = ownRows(request.Order, request.Stock)
		want, wantErr := PlanOrder(request)
		if wantErr == nil {
			plans++
		} else {
			refusals++
		}

		request.Stock = withOtherRows(rng, request)
		before := slices.Clone(request.Stock)
		if got, err := PlanOrder(request); !reflect.DeepEqual(got, want) || !reflect.DeepEqual(err, wantErr) {
			t.Errorf("seed %d: got %+v, %v\nwant %+v, %v", seed, got, err, want, wantErr)
		}
		if !slices.Equal(request.Stock, before) {
			t.Errorf("seed %d: the snapshot was changed", seed)
		}
	}
	if min(plans, refusals) < 500 {
		t.Errorf("the requests are too alike: %d get plans, and %d are refused", plans, refusals)
	}
}

func TestDifferentOrdersCanShareAFaultySnapshotAtOnce(t *testing.T) {
	catalog := shape{lines: 24, warehouses: 3, stores: 30}.request(1)
	snapshot := withOtherRows(rand.New(rand.NewPCG(1, 1)), catalog)
	before := slices.Clone(snapshot)

	var callers sync.WaitGroup
	for lines := range slices.Chunk(catalog.Order.Lines, 3) {
		order := orderOf(lines...)
		want := checkedPlan(t, Request{Order: order, Stock: ownRows(order, before), Rates: catalog.Rates})
		callers.Add(1)
		go func() {
			defer callers.Done()
			for range 100 {
				got, err := PlanOrder(Request{Order: order, Stock: snapshot, Rates: catalog.Rates})
				if err != nil || !reflect.DeepEqual(got, want) {
					t.Errorf("%v got %+v, %v", lines, got, err)
					return
				}
			}
		}()
	}
	callers.Wait()
	if !slices.Equal(snapshot, before) {
		t.Error("the snapshot was changed")
	}
}

// About half of the orders are refused, for a receipt of their own that has no date.
func TestReceiptsForOtherProductsNeverChangeThePlanOrTheErrorAndCanBeShared(t *testing.T) {
	catalog, rng := shape{lines: 48, warehouses: 1, stores: 4}.request(1), rand.New(rand.NewPCG(1, 1))
	var shared []Receipt
	for at, line := range catalog.Order.Lines {
		location := oneOf(rng, catalog.Rates...).Location
		shared = append(shared, Receipt{location, line.SKU, 2, march(rng.IntN(9))},
			Receipt{nearMiss(rng, location), line.SKU + "\xff", oneOf[int64](rng, -1, 0, 9), oneOf(rng, Date{}, march(2))})
		if at%6 == 0 {
			shared = append(shared, Receipt{location, line.SKU, 1, Date{}})
		}
	}
	before := slices.Clone(shared)

	var callers sync.WaitGroup
	for lines := range slices.Chunk(catalog.Order.Lines, 3) {
		request := Request{Order: orderOf(lines...), Stock: catalog.Stock, Rates: catalog.Rates}
		request.Receipts = slices.DeleteFunc(slices.Clone(before), func(r Receipt) bool { return !isOrdered(request.Order, r.SKU) })
		want, wantErr := PlanOrder(request)
		request.Receipts = shared
		callers.Add(1)
		go func() {
			defer callers.Done()
			for range 100 {
				if got, err := PlanOrder(request); !reflect.DeepEqual(got, want) || !reflect.DeepEqual(err, wantErr) {
					t.Errorf("%v got %+v, %v", lines, got, err)
					return
				}
			}
		}()
	}
	callers.Wait()
	if !slices.Equal(shared, before) {
		t.Error("the receipts were changed")
	}
}
