fn lines_of(quantities: [Int]) -> List<Line> {
  quantities.map(quantity => Line { sku: "mug", quantity })
}

test "a refusal names the line whose quantity isn't positive" {
  expect check_lines(lines_of([1, each(0, -1)])) fails :quantity_not_positive(1)
}

test "an order may have as many units as an Int holds" {
  check_lines(lines_of([Int.max_value() - 1, 1]))
  expect check_lines(lines_of([Int.max_value(), 1])) fails :too_many_units
}

test "a negative ceiling is refused" {
  check_options(Options { rate_ceiling: each(0, 1, Int.max_value()) })
  expect check_options(Options {
    rate_ceiling: each(-1, Int.min_value()),
  }) fails :negative_rate_ceiling
}
