// Turns a choice of locations into shipments.
//
// Every unit that's shipped goes through here, so the rules about quantities, protected stock and
// matched sets hold whichever locations were chosen.
import ./inventory { Inventory }
import ./picking {
  Item, are_matched, items_left, keeps_sets_whole, pick, units_of_line, units_of_sku, were_ordered,
}
import ./request { Line }
import ./sources { Source, are_distinct, are_least_late_first }

pub data Shipment { source: Source, items: List<Item> }
pub data Allocation { shipments: List<Shipment>, waiting: List<Item> }

// The locations to draw on, and the one that each matched set leaves from. A set that isn't in
// `homes` waits.
pub data Routing { locations: Set<Text>, homes: Map<Text, Text> }

pub spec fn shipped(shipments: [Shipment], line: Int) -> Int {
  shipments.sum(shipment => units_of_line(shipment.items, line))
}

pub spec fn drawn(shipments: [Shipment], location: Text, sku: Text) -> Int {
  shipments.sum(shipment => {
    if shipment.source.rate.location == location { units_of_sku(shipment.items, sku) } else { 0 }
  })
}

// Whether no location ships twice, and the least late come first.
pub spec fn are_in_order(shipments: [Shipment]) -> Bool {
  every j in 0..shipments.size, i in 0..j {
    shipments[i].source.rate.location != shipments[j].source.rate.location
      and shipments[i].source.days_late <= shipments[j].source.days_late
  }
}

// Panics if a set was sent to a location that doesn't have it, which would be a bug in the caller.
pub fn allocate(
  lines: [Line],
  inventory: Inventory,
  sources: [Source],
  routing: Routing,
) -> Allocation {
  proved require every line in lines { line.quantity >= 1 }
  proved require are_distinct(sources), are_least_late_first(sources)
  claim are_in_order(result.shipments)
  claim every at, line in lines {
    shipped(result.shipments, at) + units_of_line(result.waiting, at) == line.quantity
  }

  claim every location: Text, sku: Text {
    drawn(result.shipments, location, sku) <= inventory.spare(location, sku)
  }

  claim were_ordered(result.waiting, lines), keeps_sets_whole(result.waiting, lines)
  claim every shipment in result.shipments {
    sources.has(shipment.source)
      and shipment.items.size >= 1
      and were_ordered(shipment.items, lines)
      and keeps_sets_whole(shipment.items, lines)
  }

  var shipments = List<Shipment>(), left = lines.map(line => line.quantity), stock = copy inventory
  for turn, source in sources {
    invariant are_in_order(shipments)
    invariant every shipment in shipments { sources[..turn].has(shipment.source) }
    invariant left.size == lines.size
    invariant every at, line in lines {
      left[at] >= 0 and shipped(shipments, at) + left[at] == line.quantity
    }

    invariant every location: Text, sku: Text {
      drawn(shipments, location, sku) + stock.spare(location, sku) == inventory.spare(location, sku)
    }

    invariant every i in 0..lines.size, j in 0..lines.size {
      if are_matched(lines[i], lines[j]) and left[i] != 0 { left[j] == lines[j].quantity }
    }

    if not routing.locations.has(source.rate.location) { continue }
    items = pick(lines, routing.homes, source.rate.location, edit left, edit stock)
    if not items.is_empty() { shipments.push(Shipment { source, items }) }
  }

  Allocation { shipments, waiting: items_left(lines, left) }
}
