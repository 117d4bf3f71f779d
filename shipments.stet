// Turns a choice of locations into shipments.
//
// Every unit that's shipped goes through here, so the rules about quantities, protected stock and
// matched sets hold whichever locations were chosen.
import ./inventory { Inventory }
import ./request { Line }
import ./sources { Source, are_distinct, are_least_late_first }

// Some units of one line. `line` is its position in the order, from 0.
pub data Item { line: Size, sku: Text, quantity: Int }
pub data Shipment { source: Source, items: List<Item> }
pub data Allocation { shipments: List<Shipment>, waiting: List<Item> }

// The locations to draw on, and the one that each matched set leaves from. A set that isn't in
// `homes` waits.
pub data Routing { locations: Set<Text>, homes: Map<Text, Text> }

pub spec fn units_of_line(items: [Item], line: Int) -> Int {
  items.sum(item => if item.line == line { item.quantity } else { 0 })
}

pub spec fn units_of_sku(items: [Item], sku: Text) -> Int {
  items.sum(item => if item.sku == sku { item.quantity } else { 0 })
}

pub spec fn shipped(shipments: [Shipment], line: Int) -> Int {
  shipments.sum(shipment => units_of_line(shipment.items, line))
}

pub spec fn drawn(shipments: [Shipment], location: Text, sku: Text) -> Int {
  shipments.sum(shipment => {
    if shipment.source.rate.location == location { units_of_sku(shipment.items, sku) } else { 0 }
  })
}

// Whether no location ships twice, and the least late come first.
pub spec fn are_in_order(shipments: [Shipment]) -> Bool {
  every j in 0..shipments.size, i in 0..j {
    shipments[i].source.rate.location != shipments[j].source.rate.location
      and shipments[i].source.days_late <= shipments[j].source.days_late
  }
}

// Whether each item is at least one unit of what its line asked for.
pub spec fn were_ordered(items: [Item], lines: [Line]) -> Bool {
  every item in items {
    item.quantity >= 1 and item.line < lines.size and item.sku == lines[item.line].sku
  }
}

spec fn are_matched(a: Line, b: Line) -> Bool { a.set is not none and a.set == b.set }

// Whether these items have all of each matched set, or none of it.
pub spec fn keeps_sets_whole(items: [Item], lines: [Line]) -> Bool {
  every i in 0..lines.size, j in 0..lines.size {
    if are_matched(lines[i], lines[j]) and units_of_line(items, i) != 0 {
      units_of_line(items, j) == lines[j].quantity
    }
  }
}

// Panics if a set was sent to a location that doesn't have it, which would be a bug in the caller.
pub fn allocate(
  lines: [Line],
  inventory: Inventory,
  sources: [Source],
  routing: Routing,
) -> Allocation {
  proved require every line in lines { line.quantity >= 1 }
  proved require are_distinct(sources), are_least_late_first(sources)
  claim are_in_order(result.shipments)
  claim every at, line in lines {
    shipped(result.shipments, at) + units_of_line(result.waiting, at) == line.quantity
  }

  claim every location: Text, sku: Text {
    drawn(result.shipments, location, sku) <= inventory.spare(location, sku)
  }

  claim were_ordered(result.waiting, lines), keeps_sets_whole(result.waiting, lines)
  claim every shipment in result.shipments {
    sources.has(shipment.source)
      and shipment.items.size >= 1
      and were_ordered(shipment.items, lines)
      and keeps_sets_whole(shipment.items, lines)
  }

  var shipments = List<Shipment>(), left = lines.map(line => line.quantity), stock = copy inventory
  for turn, source in sources {
    invariant are_in_order(shipments)
    invariant every shipment in shipments { sources[..turn].has(shipment.source) }
    invariant left.size == lines.size
    invariant every at, line in lines {
      left[at] >= 0 and shipped(shipments, at) + left[at] == line.quantity
    }

    invariant every location: Text, sku: Text {
      drawn(shipments, location, sku) + stock.spare(location, sku) == inventory.spare(location, sku)
    }

    invariant every i in 0..lines.size, j in 0..lines.size {
      if are_matched(lines[i], lines[j]) and left[i] != 0 { left[j] == lines[j].quantity }
    }

    if not routing.locations.has(source.rate.location) { continue }
    items = pick(lines, routing.homes, source.rate.location, edit left, edit stock)
    if not items.is_empty() { shipments.push(Shipment { source, items }) }
  }

  Allocation { shipments, waiting: items_left(lines, left) }
}

spec fn is_homed(line: Line, homes: Map<Text, Text>, location: Text) -> Bool {
  line.set is some(name) and homes.get(name) == location
}

// Takes from one location the sets that leave from there, and then all that it can give to the
// other lines. The sets go first, since a loose line could use up one of their parts.
fn pick(
  lines: [Line],
  homes: Map<Text, Text>,
  location: Text,
  edit left: List<Int>,
  edit stock: Inventory,
) -> List<Item> {
  proved require left.size == lines.size, every units in left { units >= 0 }
  claim left.size == lines.size, were_ordered(result, lines)
  claim every at in 0..lines.size {
    left[at] >= 0 and left[at] + units_of_line(result, at) == (old left)[at]
  }

  claim every at, line in lines {
    if line.set is not none {
      left[at] == if is_homed(line, homes, location) { 0 } else { (old left)[at] }
    }
  }

  claim every place: Text, sku: Text {
    taken = if place == location { units_of_sku(result, sku) } else { 0 }
    stock.spare(place, sku) + taken == (old stock).spare(place, sku)
  }

  var items = List<Item>()
  for at, line in lines {
    name = line.set else continue
    if homes.get(name) != location or left[at] == 0 { continue }
    if stock.spare(location, line.sku) < left[at] { panic("a set was sent where it doesn't fit") }
    stock.draw(location, line.sku, left[at])
    items.push(Item { line: at, sku: line.sku, quantity: left[at] })
    left[at] = 0
  }

  for at, line in lines {
    if line.set is not none { continue }
    quantity = min(left[at], stock.spare(location, line.sku))
    if quantity == 0 { continue }
    stock.draw(location, line.sku, quantity)
    items.push(Item { line: at, sku: line.sku, quantity })
    left[at] -= quantity
  }

  items.sort_by(item => item.line)
  items
}

fn items_left(lines: [Line], left: [Int]) -> List<Item> {
  proved require left.size == lines.size, every units in left { units >= 0 }
  claim were_ordered(result, lines)
  claim every at in 0..lines.size { units_of_line(result, at) == left[at] }

  var items = List<Item>()
  for at, line in lines {
    invariant every i in 0..lines.size {
      units_of_line(items, i) == if i < at { left[i] } else { 0 }
    }

    if left[at] > 0 {
      items.push(Item { line: at, sku: line.sku, quantity: left[at] })
    }
  }

  items
}
