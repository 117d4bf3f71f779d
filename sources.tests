import ./helpers { due, due_in_9999, loose, march, order_of, rate }
import ./request { Options }

fn ranked(order: Order, rates: [Rate], receipts: [Receipt] = [], ceiling: Int = 0) -> List<Source> {
  rank(checks.accept(order, [], rates, Options { rate_ceiling: ceiling }, receipts))
}

fn chosen(rates: [Rate]) -> List<Rate> { ranked(order_of([]), rates).map(source => source.rate) }

test "a location uses its cheapest service that keeps the promise" {
  rates = [rate("leeds", 400, 4), rate("leeds", 900, 3), rate("leeds", 2000, 1)]
  expect ranked(order_of([]), rates)
    == [Source { rate: rates[1], leaves: march(1), arrives: march(4), days_late: 0 }]
}

test "a location that can't keep the promise uses its fastest service" {
  rates = [rate("leeds", 400, 9), rate("leeds", 900, 5)]
  expect ranked(order_of([]), rates)
    == [Source { rate: rates[1], leaves: march(1), arrives: march(6), days_late: 2 }]
}

test "of two services that keep the promise at one price, the faster is used" {
  rates = [
    Rate { ..rate("leeds", 400, 3), service: "a" },
    Rate { ..rate("leeds", 400, 2), service: "b" },
  ]
  expect chosen(rates) == [rates[1]] and chosen(rates.reversed()) == [rates[1]]
}

test "sources are ranked by lateness, then cost, then speed, then name" {
  rates = [
    rate("york", 500, 3),
    rate("leeds", 900, 1),
    rate("bath", 900, 2),
    rate("hull", 900, 2),
    rate("ely", 0, 4),
  ]

  expect chosen(rates) == rates
  expect chosen(rates.reversed()) == rates
}

test "a promise that has already passed makes even a same-day service late" {
  order = Order { ships_on: march(5), promised_by: march(4), lines: [] }
  expect ranked(order, [rate("leeds", 0, 0)])[0].days_late == 1
}

fn for_mugs(receipts: [Receipt]) -> List<Source> {
  ranked(order_of([loose("mug", 1)]), [rate("leeds", 600, 3), rate("leeds", 1200, 1)], receipts)
}

test "a location may also ship on the day of each receipt, by the service that suits that day" {
  got = for_mugs([9, 2, 1, 2].map(day => due("leeds", "mug", 1, day)))
  expect got.map(source => (source.leaves, source.rate.cost, source.arrives, source.days_late))
    == [(march(1), 600, march(4), 0), (march(2), 1200, march(3), 0), (march(9), 1200, march(10), 6)]
}

test "a receipt adds no day if it's early, for another product, or where there's no rate" {
  early = Receipt { ..due("leeds", "mug", 1, 1), ready_on: Date { year: 2027, month: 2, day: 20 } }
  expect for_mugs([early, due("leeds", "pot", 1, 2), due("york", "mug", 1, 2)]) == for_mugs([])
}

test "a receipt adds its day even if that's the last that the checks allow" {
  expect for_mugs([due_in_9999("leeds", "mug", 28)]).size == 2
  expect for_mugs([due_in_9999("leeds", "pot", 31), due_in_9999("york", "mug", 31)]).size == 1
}

fn leeds_rates() -> List<Rate> {
  [rate("leeds", 600, 6), rate("leeds", 1200, 5), rate("leeds", 3600, 4)]
}

// The price that's chosen for the shipping date, and then for the day of each receipt.
fn prices(rates: [Rate], ceiling: Int, receipts: [Receipt] = []) -> List<Int> {
  ranked(order_of([loose("mug", 1)]), rates, receipts, ceiling).map(source => source.rate.cost)
}

test "a late shipment takes the fastest service that costs no more than the ceiling" {
  expect prices(leeds_rates(), each(0, 3600, Int.max_value())) == [3600]
  expect prices(leeds_rates(), each(1200, 3599)) == [1200]
  expect prices(leeds_rates(), each(600, 1199)) == [600]
}

test "a location whose rates are all above the ceiling takes the fastest at its lowest price" {
  rates = leeds_rates() + [rate("leeds", 600, 5), rate("york", 100, 9)]
  got = ranked(order_of([]), each(rates, rates.reversed()), ceiling: each(1, 599))
  expect got.map(source => source.rate) == rates[3..]
}

test "a rate above the ceiling is used on just the days when the promise needs it" {
  rates = [rate("leeds", 600, 3), rate("leeds", 1200, 2), rate("leeds", 3600, 1)]
  receipts = [2, 3, 4].map(day => due("leeds", "mug", 1, day))
  expect prices(rates, 0, receipts) == [600, 1200, 3600, 3600]
  expect prices(rates, each(1, 1000), receipts) == [600, 1200, 3600, 600]
}
