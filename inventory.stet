// Keeps count of the stock that may still be shipped, and from which day.
import ./request { Line, Problem, Receipt, Stock }
import ./shelf { Shelf }

// Protected stock is left out when this is built, so nothing that reads it can ship any.
pub type Inventory { shelves: Map<(Text, Text), Shelf> }

// A place, and the number of a day on which a shipment could leave it.
pub data Departure { location: Text, day: Int }

pub spec fn is_ordered(lines: [Line], sku: Text) -> Bool { lines.any(line => line.sku == sku) }

// The count less the protected stock, or 0 if there's no row.
pub spec fn unprotected(stock: [Stock], location: Text, sku: Text) -> Int {
  stock.sum(row => {
    if row.location == location and row.sku == sku { row.on_hand - row.protected } else { 0 }
  })
}

pub spec fn received(receipts: [Receipt], location: Text, sku: Text, day: Int) -> Int {
  receipts.sum(each => {
    is_here = each.location == location and each.sku == sku
    if is_here and each.ready_on.day_number() <= day { each.quantity } else { 0 }
  })
}

// Whether the rows for the products on these lines have no faults. The others may have any.
pub spec fn is_sound(stock: [Stock], lines: [Line]) -> Bool {
  every i in 0..stock.size {
    if is_ordered(lines, stock[i].sku) {
      stock[i].protected >= 0 and every j in 0..i {
        stock[i].location != stock[j].location or stock[i].sku != stock[j].sku
      }
    }
  }
}

pub spec fn are_positive(receipts: [Receipt], lines: [Line]) -> Bool {
  every each in receipts { each.quantity >= 1 or not is_ordered(lines, each.sku) }
}

// Reads the rows and receipts for the products on these lines. The others are ignored, so a fault
// in one of them doesn't hold up the order.
pub fn Inventory.new(stock: [Stock], lines: [Line], receipts: [Receipt] = []) -> Inventory {
  claim never panics
  claim succeeds == (is_sound(stock, lines) and are_positive(receipts, lines))
  claim if succeeds {
    every location: Text, sku: Text, day: Int {
      balance = unprotected(stock, location, sku) + received(receipts, location, sku, day)
      result.left(location, sku, day) == if is_ordered(lines, sku) { max(0, balance) } else { 0 }
    }
  }

  var inventory = on_hand(stock, lines)

  // In order of date, each receipt only changes the end of its shelf.
  inventory.receive(receipts.sorted_by(receipt => receipt.ready_on), lines)
  inventory
}

// This is negative while a shelf is below its protected stock.
spec fn Inventory.balance(self, location: Text, sku: Text, day: Int) -> Int {
  counts = @shelves.get((location, sku)) else return 0
  counts.on(day)
}

fn on_hand(stock: [Stock], lines: [Line]) -> Inventory {
  claim never panics
  claim succeeds == is_sound(stock, lines)
  claim if succeeds {
    every location: Text, sku: Text, day: Int {
      result.balance(location, sku, day)
        == if is_ordered(lines, sku) { unprotected(stock, location, sku) } else { 0 }
    }
  }

  claim if succeeds {
    every location: Text, sku: Text, day: Int {
      result.balance(location, sku, day) <= Int.max_value()
    }
  }

  ordered = Set.of(lines.map(line => line.sku))
  var shelves = Map<(Text, Text), Shelf>()
  for at, row in stock {
    invariant is_sound(stock[..at], lines)
    invariant every seen in stock[..at] {
      if ordered.has(seen.sku) { shelves.has((seen.location, seen.sku)) }
    }

    invariant every key, _ in shelves {
      ordered.has(key.1) and any j in 0..at { stock[j].location == key.0 and stock[j].sku == key.1 }
    }

    invariant every location: Text, sku: Text, day: Int {
      if shelves.get((location, sku)) is some(counts) {
        counts.on(day) == unprotected(stock[..at], location, sku)
          and counts.on(day) <= Int.max_value()
      } else {
        not ordered.has(sku) or unprotected(stock[..at], location, sku) == 0
      }
    }

    if not ordered.has(row.sku) { continue }
    if row.protected < 0 { fail Problem.negative_protected(row.location, row.sku) }

    // A second row could be a correction or another bin, and a wrong guess would oversell.
    if shelves.has((row.location, row.sku)) { fail Problem.repeated_stock(row.location, row.sku) }
    shelves[(row.location, row.sku)] = Shelf(i128(row.on_hand) - row.protected)
  }

  Inventory { shelves }
}

fn Inventory.receive(edit self, receipts: [Receipt], lines: [Line]) {
  proved require every location: Text, sku: Text, day: Int {
    @balance(location, sku, day) <= Int.max_value()
  }

  claim never panics
  claim succeeds == are_positive(receipts, lines)
  claim if succeeds { @has_received(old self, receipts, lines) }

  ordered = Set.of(lines.map(line => line.sku))
  for at, each in receipts {
    invariant @has_received(old self, receipts[..at], lines)
    invariant every location: Text, sku: Text, day: Int {
      @balance(location, sku, day) <= (at + 1) * Int.max_value()
    }

    if not ordered.has(each.sku) { continue }
    if each.quantity < 1 { fail Problem.receipt_not_positive(each.location, each.sku) }
    @add_from(each.location, each.sku, each.ready_on.day_number(), each.quantity)
  }
}

spec fn Inventory.has_received(
  self,
  before: Inventory,
  receipts: [Receipt],
  lines: [Line],
) -> Bool {
  every location: Text, sku: Text, day: Int {
    added = if is_ordered(lines, sku) { received(receipts, location, sku, day) } else { 0 }
    @balance(location, sku, day) == before.balance(location, sku, day) + added
  }
}

fn Inventory.add_from(edit self, location: Text, sku: Text, first: Int, units: Int) {
  proved require every day: Int {
    day < first or i128.min_value() <= @balance(location, sku, day) + units <= i128.max_value()
  }

  claim every place: Text, product: Text, day: Int {
    added = if place == location and product == sku and day >= first { units } else { 0 }
    @balance(place, product, day) == (old self).balance(place, product, day) + added
  }

  @shelves.get_or_insert((location, sku), Shelf(0)).add_from(first, units)
}

// What's left to spare at the end of this day.
pub fn Inventory.left(self, location: Text, sku: Text, day: Int) -> i128 {
  claim result >= 0

  counts = @shelves.get((location, sku)) else return 0
  max(0, counts.on(day))
}

// What could leave then, without taking anything that's been drawn for a later day.
pub fn Inventory.spare(self, from: Departure, sku: Text) -> i128 {
  claim result >= 0
  claim @can_spare(from, sku, result)
  claim any day: Int { day >= from.day and @left(from.location, sku, day) == result }

  prove @left(from.location, sku, from.day) == max(0, @balance(from.location, sku, from.day))
  counts = @shelves.get((from.location, sku)) else return 0
  max(0, counts.lowest_from(from.day))
}

pub spec fn Inventory.can_spare(self, from: Departure, sku: Text, units: Int) -> Bool {
  every day: Int { day < from.day or units <= @left(from.location, sku, day) }
}

pub fn Inventory.draw(edit self, from: Departure, sku: Text, quantity: Int) {
  proved require quantity >= 1, @can_spare(from, sku, quantity)
  claim every place: Text, product: Text, day: Int {
    drawn = if place == from.location and product == sku and day >= from.day { quantity } else { 0 }
    @left(place, product, day) == (old self).left(place, product, day) - drawn
  }

  @add_from(from.location, sku, from.day, -quantity)
}
