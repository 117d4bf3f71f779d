fn mugs(on_hand: Int, protected: Int) -> Stock {
  Stock { location: "leeds", sku: "mug", on_hand, protected }
}

fn for_mugs(stock: [Stock]) -> Inventory { Inventory(stock, [Line { sku: "mug", quantity: 1 }]) }

test "only what's above the protected stock is spare" {
  var inventory = for_mugs([mugs(5, 2)])
  expect inventory.spare("leeds", "mug") == 3
  expect inventory.spare("york", "mug") == 0
  inventory.draw("leeds", "mug", 2)
  expect inventory.spare("leeds", "mug") == 1
}

test "a shelf that's at or below its protected stock has nothing spare" {
  expect for_mugs([mugs(each(2, 1, -3, Int.min_value()), 2)]).spare("leeds", "mug") == 0
}

test "a faulty row is refused" {
  expect for_mugs([mugs(5, -1)]) fails :negative_protected("leeds", "mug")
  expect for_mugs([mugs(0, 0), mugs(5, 0)]) fails :repeated_stock("leeds", "mug")
}

test "a faulty row for a product that wasn't ordered is ignored" {
  bowls = Stock { location: "leeds", sku: "bowl", on_hand: 1, protected: -1 }
  expect for_mugs([bowls, bowls, mugs(1, 0)]).spare("leeds", "mug") == 1
}
