// Turns a choice of departures into shipments.
//
// Every unit that's shipped goes through here, so the rules about quantities, protected stock,
// matched sets and the promise hold whichever departures were chosen.
import ./inventory { Departure, Inventory }
import ./kits { Kit, are_kits_of, units_in_set }
import ./picking {
  Item, Remains, items_left, keeps_sets_whole, units_of_line, units_of_sku, were_ordered,
}
import ./request { Line }
import ./sources { Source, are_distinct, are_least_late_first }

pub data Shipment { source: Source, items: List<Item> }
pub data Allocation { shipments: List<Shipment>, waiting: List<Item> }

// The departures to use, and the one that each matched set leaves on. A set that isn't in
// `homes` is expected to wait.
pub data Routing { departures: Set<Departure>, homes: Map<Text, Departure> }

pub spec fn shipped(shipments: [Shipment], line: Int) -> Int {
  shipments.sum(shipment => units_of_line(shipment.items, line))
}

// What a location has sent of a product by the end of a day.
pub spec fn drawn(shipments: [Shipment], location: Text, sku: Text, day: Int) -> Int {
  shipments.sum(shipment => {
    from = shipment.source.departure()
    if from.location == location and from.day <= day {
      units_of_sku(shipment.items, sku)
    } else {
      0
    }
  })
}

// Whether all that's shipped of a line is late by no more than this.
pub spec fn is_at_most_late(shipments: [Shipment], line: Int, days: Int) -> Bool {
  every shipment in shipments {
    shipment.source.days_late <= days or units_of_line(shipment.items, line) == 0
  }
}

// Whether no location ships twice on one day, and the least late come first.
pub spec fn are_in_order(shipments: [Shipment]) -> Bool {
  every j in 0..shipments.size, i in 0..j {
    shipments[i].source.departure() != shipments[j].source.departure()
      and shipments[i].source.days_late <= shipments[j].source.days_late
  }
}

// Whether these units could leave on top of what's sent, and leave no later shipment short.
pub spec fn has_room(
  inventory: Inventory,
  sent: [Shipment],
  from: Departure,
  sku: Text,
  units: Int,
) -> Bool {
  every day: Int {
    day < from.day
      or drawn(sent, from.location, sku, day) + units <= inventory.left(from.location, sku, day)
  }
}

// Whether a departure could take a unit of this line, or all of its set, on top of these shipments.
pub spec fn could_spare(
  inventory: Inventory,
  sent: [Shipment],
  from: Departure,
  lines: [Line],
  line: Line,
) -> Bool {
  name = line.set else return has_room(inventory, sent, from, line.sku, 1)
  every sku: Text {
    has_room(inventory, sent, from, sku, units_in_set(lines, name, sku))
  }
}

// The claims hold for any routing. Where following it would break one, it's overruled.
pub fn allocate(
  lines: [Line],
  inventory: Inventory,
  sources: [Source],
  routing: Routing,
  first_day: Int,
) -> Allocation {
  proved require every line in lines { line.quantity >= 1 }
  proved require lines.sum(line => line.quantity) <= Int.max_value()
  proved require are_distinct(sources)
  claim never panics
  claim terminates
  claim are_in_order(result.shipments)
  claim every at, line in lines {
    shipped(result.shipments, at) + units_of_line(result.waiting, at) == line.quantity
  }

  claim every location: Text, sku: Text, day: Int {
    drawn(result.shipments, location, sku, day) <= inventory.left(location, sku, day)
  }

  claim were_ordered(result.waiting, lines), keeps_sets_whole(result.waiting, lines)
  claim every shipment in result.shipments {
    sources.has(shipment.source)
      and shipment.items.size >= 1
      and were_ordered(shipment.items, lines)
      and keeps_sets_whole(shipment.items, lines)
  }

  claim every source in sources, at in 0..lines.size {
    if could_spare(inventory, result.shipments, source.departure(), lines, lines[at]) {
      units_of_line(result.waiting, at) == 0
        and is_at_most_late(result.shipments, at, source.days_late)
    }
  }

  sets = kits.gather(lines)
  holding_back(lines, sets, inventory, sources, routing, first_day)
    else holding_nothing_back(lines, sets, inventory, sources, routing, first_day)
}

// Packs each set before anything else is picked, so that its parts are kept for it until it leaves.
// Returns none if the routing turns out to keep anything longer than it has to.
fn holding_back(
  lines: [Line],
  sets: [Kit],
  inventory: Inventory,
  sources: [Source],
  routing: Routing,
  first_day: Int,
) -> Allocation? {
  var left = Remains { units: lines.map(line => line.quantity), stock: inventory }
  var boxes = List<Shipment>()
  for source in in_turn(sources, from => routing.departures.has(from)) {
    items = left.pick_sent(lines, sets, routing.homes, source.departure())
    boxes.push(Shipment { source, items })
  }

  shipments = fill(lines, sets, routing.homes, boxes, edit left)
  if boxes.any(box => box.delays_a_set(sets, sources, left.stock, first_day)) { return none }
  if shipments.any(each => each.could_leave_sooner(inventory, left.stock, first_day)) {
    return none
  }

  Allocation { shipments, waiting: items_left(lines, left.units) }
}

// Takes each location's days in order, so that everything leaves as soon as it can.
fn holding_nothing_back(
  lines: [Line],
  sets: [Kit],
  inventory: Inventory,
  sources: [Source],
  routing: Routing,
  first_day: Int,
) -> Allocation {
  var left = Remains { units: lines.map(line => line.quantity), stock: inventory }
  visits = in_turn(sources, from => from.day == first_day and routing.departures.has(from))
  boxes = visits.map(source => Shipment { source, items: [] })
  shipments = fill(lines, sets, routing.homes, boxes, edit left)
  Allocation { shipments, waiting: items_left(lines, left.units) }
}

// Adds all that it can to each box in turn, and returns those that aren't empty.
fn fill(
  lines: [Line],
  sets: [Kit],
  homes: Map<Text, Departure>,
  boxes: [Shipment],
  edit left: Remains,
) -> List<Shipment> {
  var shipments = List<Shipment>()
  for box in boxes {
    var items = left.pick(lines, sets, homes, box.source.departure())
    items.extend(box.items)
    items.sort_by(item => item.line)
    if not items.is_empty() { shipments.push(Shipment { source: box.source, items }) }
  }

  shipments
}

// Whether this stock could send one of these sets less late. The set's own parts would come free if
// it left the same place sooner, so then only the day before has to have room.
fn Shipment.delays_a_set(
  self,
  sets: [Kit],
  sources: [Source],
  stock: Inventory,
  first_day: Int,
) -> Bool {
  if @items.is_empty() { return false }

  from = @source.departure()
  packed = Set.of(@items.map(item => item.line))
  for kit in sets {
    if not packed.has(kit.items[0].line) { continue }
    if sources.any(
      other => other.days_late < @source.days_late and kit.fits(stock, other.departure())
    ) {
      return true
    }

    if @source.days_late == 0 or from.day == first_day { continue }
    if kit.units.all((sku, units) => units <= stock.left(from.location, sku, from.day - 1)) {
      return true
    }
  }

  false
}

// Whether its location could spare these items the day before, on top of its earlier shipments.
fn Shipment.could_leave_sooner(
  self,
  at_first: Inventory,
  at_last: Inventory,
  first_day: Int,
) -> Bool {
  Departure { location, day } = @source.departure()
  day > first_day and @items.all(item => {
    sent = at_first.left(location, item.sku, day) - at_last.left(location, item.sku, day)
    sent <= at_first.left(location, item.sku, day - 1)
  })
}

// A departure that wasn't chosen comes after the chosen ones that are as soon, but before any
// that's later. So it only ships what the routing would have made late, or left to wait.
fn in_turn(sources: [Source], is_chosen: pure fn(Departure) -> Bool) -> List<Source> {
  proved require are_distinct(sources)
  claim are_distinct(result), are_least_late_first(result)
  claim every source in sources { result.has(source) },
    every source in result { sources.has(source) }

  sources.sorted_by(source => (source.days_late, not is_chosen(source.departure())))
}

// Whether everything went where this routing said that it would.
pub fn Routing.was_followed(self, lines: [Line], allocation: Allocation) -> Bool {
  allocation.waiting.all(item => @agrees(lines[item.line], none))
    and allocation.shipments.all(shipment => {
      from = shipment.source.departure()
      @departures.has(from) and shipment.items.all(item => @agrees(lines[item.line], from))
    })
}

fn Routing.agrees(self, line: Line, home: Departure?) -> Bool {
  name = line.set else return true
  @homes.get(name) == home
}
