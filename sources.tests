import ./helpers { march, order_of, rate }

fn chosen(rates: [Rate]) -> List<Rate> { rank(order_of([]), rates).map(source => source.rate) }

test "a location uses its cheapest service that keeps the promise" {
  rates = [rate("leeds", 400, 4), rate("leeds", 900, 3), rate("leeds", 2000, 1)]
  expect rank(order_of([]), rates)
    == [Source { rate: rates[1], leaves: march(1), arrives: march(4), days_late: 0 }]
}

test "a location that can't keep the promise uses its fastest service" {
  rates = [rate("leeds", 400, 9), rate("leeds", 900, 5)]
  expect rank(order_of([]), rates)
    == [Source { rate: rates[1], leaves: march(1), arrives: march(6), days_late: 2 }]
}

test "of two services that keep the promise at one price, the faster is used" {
  rates = [
    Rate { ..rate("leeds", 400, 3), service: "a" },
    Rate { ..rate("leeds", 400, 2), service: "b" },
  ]
  expect chosen(rates) == [rates[1]] and chosen(rates.reversed()) == [rates[1]]
}

test "sources are ranked by lateness, then cost, then speed, then name" {
  rates = [
    rate("york", 500, 3),
    rate("leeds", 900, 1),
    rate("bath", 900, 2),
    rate("hull", 900, 2),
    rate("ely", 0, 4),
  ]

  expect chosen(rates) == rates
  expect chosen(rates.reversed()) == rates
}

test "a promise that has already passed makes even a same-day service late" {
  order = Order { ships_on: march(5), promised_by: march(4), lines: [] }
  expect rank(order, [rate("leeds", 0, 0)])[0].days_late == 1
}

test "a faulty rate is refused" {
  expect chosen([rate("leeds", -1, 2)]) fails :negative_cost("leeds", "2-day")
  days = each(-1, 3_000_000, Int.max_value())
  expect chosen([rate("leeds", 0, days)]) fails :bad_transit_days("leeds", _)
}
