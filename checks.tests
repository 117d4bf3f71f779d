import ./helpers { due, due_in_9999, held, loose, order_of, rate }

fn lines_of(quantities: [Int]) -> List<Line> {
  quantities.map(quantity => Line { sku: "mug", quantity })
}

test "a refusal names the line whose quantity isn't positive" {
  expect check_lines(lines_of([1, each(0, -1)])) fails :quantity_not_positive(1)
}

test "an order may have as many units as an Int holds" {
  check_lines(lines_of([Int.max_value() - 1, 1]))
  expect check_lines(lines_of([Int.max_value(), 1])) fails :too_many_units
}

test "a negative ceiling is refused" {
  check_options(Options { rate_ceiling: each(0, 1, Int.max_value()) })
  expect check_options(Options {
    rate_ceiling: each(-1, Int.min_value()),
  }) fails :negative_rate_ceiling
}

fn check_mugs(stock: [Stock] = [], rates: [Rate] = [], receipts: [Receipt] = [], ceiling: Int = 0) {
  _ = accept(order_of([loose("mug", 1)]), stock, rates, Options { rate_ceiling: ceiling }, receipts)
}

test "a date before the year 2000 is refused, unless it's for a product that wasn't ordered" {
  first = Date { year: 2000, month: 1, day: 1 }
  early = Date { year: each(0, 1, 1970, 1999), month: 12, day: 31 }
  order = Order { ships_on: first, promised_by: first, lines: lines_of([1]) }
  mugs = Receipt { location: "leeds", sku: "mug", quantity: 1, ready_on: first }
  products = Set<Text>.of(["mug"])
  check_dates(order, [mugs, Receipt { ..mugs, sku: "pot", ready_on: early }], products)
  expect check_dates(
    Order { ..order, ships_on: early },
    [],
    products,
  ) fails :shipping_date_too_early
  expect check_dates(
    Order { ..order, promised_by: early },
    [],
    products,
  ) fails :promised_date_too_early

  undated = Receipt { ..mugs, ready_on: early }
  expect check_dates(order, [mugs, undated], products) fails :receipt_too_early("leeds", "mug")
}

test "a faulty row is refused" {
  expect check_mugs([held("leeds", "mug", 5, -1)]) fails :negative_protected("leeds", "mug")

  twice = [held("leeds", "mug", 0), held("leeds", "mug", 5)]
  expect check_mugs(twice) fails :repeated_stock("leeds", "mug")
}

test "a receipt of less than one unit is refused" {
  receipts = [due("leeds", "mug", each(0, -1), 2)]
  expect check_mugs(receipts: receipts) fails :receipt_not_positive("leeds", "mug")
}

test "of several receipts of less than one unit, the one that's ready first is named" {
  receipts = [due("leeds", "mug", 0, 3), due("york", "mug", 0, 2), due("hull", "mug", 0, 2)]
  expect check_mugs(receipts: receipts) fails :receipt_not_positive("york", "mug")
}

test "a faulty rate is refused" {
  expect check_mugs(rates: [rate("leeds", -1, 2)]) fails :negative_cost("leeds", "2-day")
  days = each(-1, 3_000_000, Int.max_value())
  expect check_mugs(rates: [rate("leeds", 0, days)]) fails :bad_transit_days("leeds", _)
}

test "a receipt is refused if any of its location's rates would arrive after the year 9999" {
  rates = [rate("leeds", 600, 3), rate("leeds", 1200, 1)]
  receipts = [due_in_9999("leeds", "mug", 29)]
  expect check_mugs([], rates, receipts) fails :receipt_too_late("leeds", "mug")
}

test "a rate that's passed over is still checked" {
  ground = rate("leeds", 600, 4)
  negative = [ground, rate("leeds", 3600, -1)]
  expect check_mugs([], negative, ceiling: 1000) fails :bad_transit_days("leeds", "-1-day")

  slow = [ground, rate("leeds", 3600, 9)]
  receipts = [due_in_9999("leeds", "mug", 25)]
  expect check_mugs([], slow, receipts, ceiling: 1000) fails :receipt_too_late("leeds", "mug")
}
