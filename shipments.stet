// Turns a choice of departures into shipments.
//
// Every unit that's shipped goes through here, so the rules about quantities, protected stock,
// matched sets and the promise hold whichever departures were chosen.
import ./inventory { Departure, Inventory }
import ./kits { units_in_set }
import ./picking {
  Item, Remains, items_left, keeps_sets_whole, units_of_line, units_of_sku, were_ordered,
}
import ./request { Line }
import ./sources { Source, are_distinct, are_least_late_first }

pub data Shipment { source: Source, items: List<Item> }
pub data Allocation { shipments: List<Shipment>, waiting: List<Item> }

// The departures to use, and the one that each matched set leaves on. A set that isn't in
// `homes` is expected to wait.
pub data Routing { departures: Set<Departure>, homes: Map<Text, Departure> }

pub spec fn shipped(shipments: [Shipment], line: Int) -> Int {
  shipments.sum(shipment => units_of_line(shipment.items, line))
}

// What a location has sent of a product by the end of a day.
pub spec fn drawn(shipments: [Shipment], location: Text, sku: Text, day: Int) -> Int {
  shipments.sum(shipment => {
    from = shipment.source.departure()
    if from.location == location and from.day <= day {
      units_of_sku(shipment.items, sku)
    } else {
      0
    }
  })
}

// Whether all that's shipped of a line is late by no more than this.
pub spec fn is_at_most_late(shipments: [Shipment], line: Int, days: Int) -> Bool {
  every shipment in shipments {
    shipment.source.days_late <= days or units_of_line(shipment.items, line) == 0
  }
}

// Whether no location ships twice, and the least late come first.
pub spec fn are_in_order(shipments: [Shipment]) -> Bool {
  every j in 0..shipments.size, i in 0..j {
    shipments[i].source.rate.location != shipments[j].source.rate.location
      and shipments[i].source.days_late <= shipments[j].source.days_late
  }
}

// Whether these units could leave on top of what's sent, and leave no later shipment short.
pub spec fn has_room(
  inventory: Inventory,
  sent: [Shipment],
  from: Departure,
  sku: Text,
  units: Int,
) -> Bool {
  every day: Int {
    day < from.day
      or drawn(sent, from.location, sku, day) + units <= inventory.left(from.location, sku, day)
  }
}

// Whether a departure could take a unit of this line, or all of its set, on top of these shipments.
pub spec fn could_spare(
  inventory: Inventory,
  sent: [Shipment],
  from: Departure,
  lines: [Line],
  line: Line,
) -> Bool {
  name = line.set else return has_room(inventory, sent, from, line.sku, 1)
  every sku: Text {
    has_room(inventory, sent, from, sku, units_in_set(lines, name, sku))
  }
}

// The claims hold for any routing. Where following it would break one, it's overruled.
pub fn allocate(
  lines: [Line],
  inventory: Inventory,
  sources: [Source],
  routing: Routing,
) -> Allocation {
  proved require every line in lines { line.quantity >= 1 }
  proved require lines.sum(line => line.quantity) <= Int.max_value()
  proved require are_distinct(sources)
  claim never panics
  claim terminates
  claim are_in_order(result.shipments)
  claim every at, line in lines {
    shipped(result.shipments, at) + units_of_line(result.waiting, at) == line.quantity
  }

  claim every location: Text, sku: Text, day: Int {
    drawn(result.shipments, location, sku, day) <= inventory.left(location, sku, day)
  }

  claim were_ordered(result.waiting, lines), keeps_sets_whole(result.waiting, lines)
  claim every shipment in result.shipments {
    sources.has(shipment.source)
      and shipment.items.size >= 1
      and were_ordered(shipment.items, lines)
      and keeps_sets_whole(shipment.items, lines)
  }

  claim every source in sources, at in 0..lines.size {
    if could_spare(inventory, result.shipments, source.departure(), lines, lines[at]) {
      units_of_line(result.waiting, at) == 0
        and is_at_most_late(result.shipments, at, source.days_late)
    }
  }

  visits = in_turn(sources, routing)
  sets = kits.gather(lines)
  var shipments = List<Shipment>()
  var left = Remains { units: lines.map(line => line.quantity), stock: inventory }
  for turn, source in visits {
    invariant are_in_order(shipments), left.is_from(lines)
    invariant every shipment in shipments { visits[..turn].has(shipment.source) }
    invariant every at, line in lines { shipped(shipments, at) + left.units[at] == line.quantity }
    invariant every location: Text, sku: Text, day: Int {
      drawn(shipments, location, sku, day) + left.stock.left(location, sku, day)
        == inventory.left(location, sku, day)
    }

    invariant every seen in visits[..turn], at in 0..lines.size {
      if left.could_send(lines, lines[at], seen.departure()) {
        left.units[at] == 0 and is_at_most_late(shipments, at, seen.days_late)
      }
    }

    items = left.pick(lines, sets, routing.homes, source.departure())
    if not items.is_empty() { shipments.push(Shipment { source, items }) }
  }

  Allocation { shipments, waiting: items_left(lines, left.units) }
}

// A location that wasn't chosen comes after the chosen ones that are as soon, but before any that's
// later. So it only ships what the routing would have made late, or left to wait.
fn in_turn(sources: [Source], routing: Routing) -> List<Source> {
  proved require are_distinct(sources)
  claim are_distinct(result), are_least_late_first(result)
  claim every source in sources { result.has(source) },
    every source in result { sources.has(source) }

  sources.sorted_by(source => (source.days_late, not routing.departures.has(source.departure())))
}

// Whether everything went where this routing said that it would.
pub fn Routing.was_followed(self, lines: [Line], allocation: Allocation) -> Bool {
  allocation.waiting.all(item => @agrees(lines[item.line], none))
    and allocation.shipments.all(shipment => {
      from = shipment.source.departure()
      @departures.has(from) and shipment.items.all(item => @agrees(lines[item.line], from))
    })
}

fn Routing.agrees(self, line: Line, home: Departure?) -> Bool {
  name = line.set else return true
  @homes.get(name) == home
}
