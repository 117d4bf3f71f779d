// Keeps count of the stock that may still be shipped, and from which day.
import ./checks { Accepted }
import ./request { Receipt, Stock }
import ./shelf { Shelf }

// Protected stock is left out when this is built, so nothing that reads it can ship any. Its names
// are borrowed from the request, since it has a pair for each row, and is copied for picking.
pub type Inventory { shelves: Map<(Str, Str), Shelf> }

// A place, and the number of a day on which a shipment could leave it.
pub data Departure { location: Text, day: Int }

// The count less the protected stock, or 0 if there's no row.
pub spec fn unprotected(stock: [Stock], location: Text, sku: Text) -> Int {
  stock.sum(row => {
    if row.location == location and row.sku == sku { row.on_hand - row.protected } else { 0 }
  })
}

pub spec fn received(receipts: [Receipt], location: Text, sku: Text, day: Int) -> Int {
  receipts.sum(each => {
    is_here = each.location == location and each.sku == sku
    if is_here and each.ready_on.day_number() <= day { each.quantity } else { 0 }
  })
}

// Counts the rows and receipts for the products that were ordered, and ignores the others.
pub fn Inventory.new(request: Accepted) -> Inventory {
  claim never panics
  claim every location: Text, sku: Text, day: Int {
    balance =
      unprotected(request.stock, location, sku) + received(request.receipts, location, sku, day)
    result.left(location, sku, day) == if request.products.has(sku) { max(0, balance) } else { 0 }
  }

  var inventory = on_hand(request)

  // In order of date, each receipt only changes the end of its shelf.
  inventory.receive(request.receipts_by_date, request.products)
  inventory
}

// This is negative while a shelf is below its protected stock.
spec fn Inventory.balance(self, location: Text, sku: Text, day: Int) -> Int {
  counts = @shelves.get((location, sku)) else return 0
  counts.on(day)
}

fn on_hand(request: Accepted) -> Inventory {
  claim never panics
  claim every location: Text, sku: Text, day: Int {
    result.balance(location, sku, day)
      == if request.products.has(sku) { unprotected(request.stock, location, sku) } else { 0 }
  }

  claim every location: Text, sku: Text, day: Int {
    result.balance(location, sku, day) <= Int.max_value()
  }

  Accepted { stock, products, .. } = request
  var shelves = Map<(Str, Str), Shelf>()
  shelves.reserve(stock.size)
  for at, row in stock {
    invariant every key, _ in shelves {
      products.has(key.1)
        and any j in 0..at { stock[j].location == key.0 and stock[j].sku == key.1 }
    }

    invariant every location: Text, sku: Text, day: Int {
      if shelves.get((location, sku)) is some(counts) {
        counts.on(day) == unprotected(stock[..at], location, sku)
          and counts.on(day) <= Int.max_value()
      } else {
        not products.has(sku) or unprotected(stock[..at], location, sku) == 0
      }
    }

    if not products.has(row.sku) { continue }
    shelves[(row.location, row.sku)] = Shelf(i128(row.on_hand) - row.protected)
  }

  Inventory { shelves }
}

fn Inventory.receive(edit self, receipts: [Receipt], products: Set<Text>) {
  from receipts
  proved require every each in receipts { each.quantity >= 1 or not products.has(each.sku) }
  proved require every location: Text, sku: Text, day: Int {
    @balance(location, sku, day) <= Int.max_value()
  }

  claim never panics
  claim @has_received(old self, receipts, products)

  for at, each in receipts {
    invariant @has_received(old self, receipts[..at], products)
    invariant every location: Text, sku: Text, day: Int {
      @balance(location, sku, day) <= (at + 1) * Int.max_value()
    }

    if not products.has(each.sku) { continue }
    @add_from(each.location, each.sku, each.ready_on.day_number(), each.quantity)
  }
}

spec fn Inventory.has_received(
  self,
  before: Inventory,
  receipts: [Receipt],
  products: Set<Text>,
) -> Bool {
  every location: Text, sku: Text, day: Int {
    added = if products.has(sku) { received(receipts, location, sku, day) } else { 0 }
    @balance(location, sku, day) == before.balance(location, sku, day) + added
  }
}

fn Inventory.add_from(edit self, location: Text, sku: Text, first: Int, units: Int) {
  from location, sku
  proved require every day: Int {
    day < first or i128.min_value() <= @balance(location, sku, day) + units <= i128.max_value()
  }

  claim every place: Text, product: Text, day: Int {
    added = if place == location and product == sku and day >= first { units } else { 0 }
    @balance(place, product, day) == (old self).balance(place, product, day) + added
  }

  @shelves.get_or_insert((location, sku), Shelf(0)).add_from(first, units)
}

// What's left to spare at the end of this day.
pub fn Inventory.left(self, location: Text, sku: Text, day: Int) -> i128 {
  claim result >= 0

  counts = @shelves.get((location, sku)) else return 0
  max(0, counts.on(day))
}

// What could leave then, without taking anything that's been drawn for a later day.
pub fn Inventory.spare(self, from: Departure, sku: Text) -> i128 {
  claim result >= 0
  claim @can_spare(from, sku, result)
  claim any day: Int { day >= from.day and @left(from.location, sku, day) == result }

  prove @left(from.location, sku, from.day) == max(0, @balance(from.location, sku, from.day))
  counts = @shelves.get((from.location, sku)) else return 0
  max(0, counts.lowest_from(from.day))
}

pub spec fn Inventory.can_spare(self, from: Departure, sku: Text, units: Int) -> Bool {
  every day: Int { day < from.day or units <= @left(from.location, sku, day) }
}

pub fn Inventory.draw(edit self, from: Departure, sku: Text, quantity: Int) {
  proved require quantity >= 1, @can_spare(from, sku, quantity)
  claim every place: Text, product: Text, day: Int {
    drawn = if place == from.location and product == sku and day >= from.day { quantity } else { 0 }
    @left(place, product, day) == (old self).left(place, product, day) - drawn
  }

  prove @left(from.location, sku, from.day) >= 1
  edit counts = @shelves.get((from.location, sku)) else panic("the shelf has units to spare")
  counts.add_from(from.day, -quantity)
}
