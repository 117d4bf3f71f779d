// Keeps count of the stock that may still be shipped.
import ./request { Line, Problem, Stock }

// Protected stock is left out when this is built, so nothing that reads it can ship any.
pub type Inventory { units: Map<(Text, Text), Count> }

type Count = Int where it >= 0

// Whether the rows for the products on these lines have no faults. The others may have any.
pub spec fn is_sound(stock: [Stock], lines: [Line]) -> Bool {
  every i in 0..stock.size {
    if lines.any(line => line.sku == stock[i].sku) {
      stock[i].protected >= 0 and every j in 0..i {
        stock[i].location != stock[j].location or stock[i].sku != stock[j].sku
      }
    }
  }
}

// Reads the snapshot's rows for the products on these lines. The others are ignored, so a fault in
// one of them doesn't hold up the order.
pub fn Inventory.new(stock: [Stock], lines: [Line]) -> Inventory {
  claim never panics
  claim succeeds == is_sound(stock, lines)
  claim if succeeds {
    every row in stock {
      if lines.any(line => line.sku == row.sku) {
        result.spare(row.location, row.sku) == max(0, row.on_hand - row.protected)
      }
    }
  }

  // Nothing is spare that isn't on hand.
  claim if succeeds {
    every location: Text, sku: Text {
      result.spare(location, sku) == 0 or any row in stock {
        row.location == location and row.sku == sku and result.spare(location, sku) <= row.on_hand
      }
    }
  }

  ordered = Set.of(lines.map(line => line.sku))
  var units = Map<(Text, Text), Count>()
  for at, row in stock {
    invariant is_sound(stock[..at], lines)
    invariant every seen in stock[..at] {
      if ordered.has(seen.sku) {
        units.get((seen.location, seen.sku)) is some(n)
          and n == max(0, seen.on_hand - seen.protected)
      }
    }

    invariant every key, _ in units {
      any j in 0..at { stock[j].location == key.0 and stock[j].sku == key.1 }
    }

    if not ordered.has(row.sku) { continue }
    if row.protected < 0 { fail Problem.negative_protected(row.location, row.sku) }

    // A second row could be a correction or another bin, and a wrong guess would oversell.
    if units.has((row.location, row.sku)) { fail Problem.repeated_stock(row.location, row.sku) }
    spare = if row.on_hand > row.protected { row.on_hand - row.protected } else { 0 }
    units[(row.location, row.sku)] = spare
  }

  Inventory { units }
}

pub fn Inventory.spare(self, location: Text, sku: Text) -> Int {
  claim result >= 0

  @units.get((location, sku)) else 0
}

pub fn Inventory.draw(edit self, location: Text, sku: Text, quantity: Int) {
  proved require 0 <= quantity <= @spare(location, sku)
  claim every place: Text, product: Text {
    drawn = if place == location and product == sku { quantity } else { 0 }
    @spare(place, product) == (old self).spare(place, product) - drawn
  }

  @units[(location, sku)] = @spare(location, sku) - quantity
}
