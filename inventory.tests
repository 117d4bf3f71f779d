import ./helpers { due, leaving, loose, order_of }

fn mugs(on_hand: Int, protected: Int) -> Stock {
  Stock { location: "leeds", sku: "mug", on_hand, protected }
}

const one_mug = order_of([loose("mug", 1)])

fn for_mugs(stock: [Stock], receipts: [Receipt] = []) -> Accepted {
  checks.accept(one_mug, stock, [], receipts: receipts)
}

test "only what's above the protected stock is spare" {
  var inventory = Inventory(for_mugs([mugs(5, 2)]))
  expect inventory.spare(leaving("leeds"), "mug") == 3
  expect inventory.spare(leaving("york"), "mug") == 0
  inventory.draw(leaving("leeds"), "mug", 2)
  expect inventory.spare(leaving("leeds"), "mug") == 1
}

test "a shelf that's at or below its protected stock has nothing spare" {
  expect Inventory(for_mugs([mugs(each(2, 1, -3, Int.min_value()), 2)]))
      .spare(leaving("leeds"), "mug")
    == 0
}

test "a faulty row for a product that wasn't ordered is ignored" {
  bowls = Stock { location: "leeds", sku: "bowl", on_hand: 1, protected: -1 }
  expect Inventory(for_mugs([bowls, bowls, mugs(1, 0)])).spare(leaving("leeds"), "mug") == 1
}

// The mugs that Leeds could send on each of the first four days of March.
fn Inventory.by_day(self) -> List<i128> {
  List.filled_by(4, at => @spare(leaving("leeds", 1 + at), "mug"))
}

test "receipts add up from the day that they're ready, and need no row" {
  receipts = [due("leeds", "mug", 4, 4), due("leeds", "mug", 1, 2), due("leeds", "mug", 2, 2)]
  expect Inventory(for_mugs([], receipts)).by_day() == [0, 3, 3, 7]
  expect Inventory(for_mugs([mugs(5, 2)], receipts)).by_day() == [3, 6, 6, 10]
}

test "receipts first make good a negative count, and refill protected stock" {
  receipts = [due("leeds", "mug", 3, 2), due("leeds", "mug", 2, 3)]
  expect Inventory(for_mugs([mugs(-1, 2)], receipts)).by_day() == [0, 0, 2, 2]
}

test "the largest receipts add up exactly" {
  most = Int.max_value()
  receipts = [2, 3, 3, 4].map(day => due("leeds", "mug", most, day))
  expect Inventory(for_mugs([mugs(Int.min_value(), most)], receipts)).by_day()
    == [0, 0, most - 1, 2 * i128(most) - 1]
}

test "what's drawn for a later day comes from the latest receipts, and then from earlier stock" {
  var inventory =
    Inventory(for_mugs([mugs(3, 0)], [due("leeds", "mug", 2, 3), due("leeds", "mug", 5, 4)]))
  inventory.draw(leaving("leeds", 3), "mug", 4)
  expect inventory.by_day() == [1, 1, 1, 6]
}

test "a faulty receipt for a product that wasn't ordered is ignored" {
  expect Inventory(for_mugs([], [due("leeds", "bowl", each(0, -1), 2)])).by_day() == [0, 0, 0, 0]
}
