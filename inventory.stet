// Keeps count of the stock that may still be shipped, and from which day.
import ./request { Line, Problem, Receipt, Stock }
import ./shelf { Shelf }

// Protected stock is left out when this is built, so nothing that reads it can ship any.
pub type Inventory { shelves: Map<(Text, Text), Shelf> }

// A place, and the number of a day on which a shipment could leave it.
pub data Departure { location: Text, day: Int }

pub spec fn is_ordered(lines: [Line], sku: Text) -> Bool { lines.any(line => line.sku == sku) }

// The count less the protected stock, or 0 if there's no row.
pub spec fn unprotected(stock: [Stock], location: Text, sku: Text) -> Int {
  stock.sum(row => {
    if row.location == location and row.sku == sku { row.on_hand - row.protected } else { 0 }
  })
}

pub spec fn received(receipts: [Receipt], location: Text, sku: Text, day: Int) -> Int {
  receipts.sum(each => {
    is_here = each.location == location and each.sku == sku
    if is_here and each.ready_on.day_number() <= day { each.quantity } else { 0 }
  })
}

// Whether the rows for the products on these lines have no faults. The others may have any.
pub spec fn is_sound(stock: [Stock], lines: [Line]) -> Bool {
  every i in 0..stock.size {
    if is_ordered(lines, stock[i].sku) {
      stock[i].protected >= 0 and every j in 0..i {
        stock[i].location != stock[j].location or stock[i].sku != stock[j].sku
      }
    }
  }
}

// Reads the rows and receipts for the products on these lines. The others are ignored, so a fault
// in one of them doesn't hold up the order.
pub fn Inventory.new(stock: [Stock], lines: [Line], receipts: [Receipt] = []) -> Inventory {
  claim never panics
  claim succeeds
    == (is_sound(stock, lines)
      and every each in receipts { each.quantity >= 1 or not is_ordered(lines, each.sku) })
  claim if succeeds {
    every location: Text, sku: Text, day: Int {
      balance = unprotected(stock, location, sku) + received(receipts, location, sku, day)
      result.left(location, sku, day) == if is_ordered(lines, sku) { max(0, balance) } else { 0 }
    }
  }

  ordered = Set.of(lines.map(line => line.sku))
  var inventory = Inventory { shelves: Map() }
  for row in stock {
    if not ordered.has(row.sku) { continue }
    if row.protected < 0 { fail Problem.negative_protected(row.location, row.sku) }

    // A second row could be a correction or another bin, and a wrong guess would oversell.
    if inventory.shelves.has((row.location, row.sku)) {
      fail Problem.repeated_stock(row.location, row.sku)
    }

    inventory.shelves[(row.location, row.sku)] = Shelf(i128(row.on_hand) - row.protected)
  }

  // In order of date, each receipt only changes the end of its shelf.
  for each in receipts.sorted_by(receipt => receipt.ready_on) {
    if not ordered.has(each.sku) { continue }
    if each.quantity < 1 { fail Problem.receipt_not_positive(each.location, each.sku) }
    edit counts = inventory.shelves.get_or_insert((each.location, each.sku), Shelf(0))
    counts.add_from(each.ready_on.day_number(), each.quantity)
  }

  inventory
}

// What's left to spare at the end of this day.
pub fn Inventory.left(self, location: Text, sku: Text, day: Int) -> i128 {
  claim result >= 0

  counts = @shelves.get((location, sku)) else return 0
  max(0, counts.on(day))
}

// What could leave then, without taking anything that's been drawn for a later day.
pub fn Inventory.spare(self, from: Departure, sku: Text) -> i128 {
  claim result >= 0
  claim every units: Int { @can_spare(from, sku, units) == (units <= result) }

  counts = @shelves.get((from.location, sku)) else return 0
  max(0, counts.lowest_from(from.day))
}

pub spec fn Inventory.can_spare(self, from: Departure, sku: Text, units: Int) -> Bool {
  every day: Int { day < from.day or units <= @left(from.location, sku, day) }
}

pub fn Inventory.draw(edit self, from: Departure, sku: Text, quantity: Int) {
  proved require quantity >= 1, @can_spare(from, sku, quantity)
  claim every place: Text, product: Text, day: Int {
    drawn = if place == from.location and product == sku and day >= from.day { quantity } else { 0 }
    @left(place, product, day) == (old self).left(place, product, day) - drawn
  }

  edit counts = @shelves.get((from.location, sku)) else panic("what's spare is on a shelf")
  counts.add_from(from.day, -quantity)
}
