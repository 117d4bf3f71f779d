fn lines_of(quantities: [Int]) -> List<Line> {
  quantities.map(quantity => Line { sku: "mug", quantity })
}

test "a refusal names the line whose quantity isn't positive" {
  expect check_lines(lines_of([1, each(0, -1)])) fails :quantity_not_positive(1)
}

test "an order may have as many units as an Int holds" {
  check_lines(lines_of([Int.max_value() - 1, 1]))
  expect check_lines(lines_of([Int.max_value(), 1])) fails :too_many_units
}

test "a negative ceiling is refused" {
  check_options(Options { rate_ceiling: each(0, 1, Int.max_value()) })
  expect check_options(Options {
    rate_ceiling: each(-1, Int.min_value()),
  }) fails :negative_rate_ceiling
}

test "a date before the year 2000 is refused, unless it's for a product that wasn't ordered" {
  first = Date { year: 2000, month: 1, day: 1 }
  early = Date { year: each(0, 1, 1970, 1999), month: 12, day: 31 }
  order = Order { ships_on: first, promised_by: first, lines: lines_of([1]) }
  mugs = Receipt { location: "leeds", sku: "mug", quantity: 1, ready_on: first }
  check_dates(order, [mugs, Receipt { ..mugs, sku: "pot", ready_on: early }])
  expect check_dates(Order { ..order, ships_on: early }, []) fails :early_shipping_date
  expect check_dates(Order { ..order, promised_by: early }, []) fails :early_promised_date

  undated = Receipt { ..mugs, ready_on: early }
  expect check_dates(order, [mugs, undated]) fails :receipt_too_early("leeds", "mug")
}
