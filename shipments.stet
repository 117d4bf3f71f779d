// Turns a choice of departures into shipments.
//
// Every unit that's shipped goes through here, so the rules about quantities, protected stock,
// matched sets and the promise hold whichever departures were chosen.
import ./inventory { Departure, Inventory }
import ./kits { Kit, are_kits_of, units_in_set }
import ./picking {
  Item, Remains, items_left, keeps_sets_whole, units_of_line, units_of_sku, were_ordered,
}
import ./request { Line }
import ./sources { Source, are_distinct, are_least_late_first }

part proofs/shipments

pub data Shipment { source: Source, items: List<Item> }
pub data Allocation { shipments: List<Shipment>, waiting: List<Item> }

// The departures to use, and the one that each matched set leaves on. A set that isn't in
// `homes` is expected to wait.
pub data Routing { departures: Set<Departure>, homes: Map<Text, Departure> }

pub spec fn shipped(shipments: [Shipment], line: Int) -> Int {
  shipments.sum(shipment => units_of_line(shipment.items, line))
}

// What a location has sent of a product by the end of a day.
pub spec fn drawn(shipments: [Shipment], location: Text, sku: Text, day: Int) -> Int {
  shipments.sum(shipment => {
    from = shipment.source.departure()
    if from.location == location and from.day <= day {
      units_of_sku(shipment.items, sku)
    } else {
      0
    }
  })
}

// Whether all that's shipped of a line is late by no more than this.
pub spec fn is_at_most_late(shipments: [Shipment], line: Int, days: Int) -> Bool {
  every shipment in shipments {
    shipment.source.days_late <= days or units_of_line(shipment.items, line) == 0
  }
}

// Whether no location ships twice on one day, and the least late come first.
pub spec fn are_in_order(shipments: [Shipment]) -> Bool {
  every j in 0..shipments.size, i in 0..j {
    shipments[i].source.departure() != shipments[j].source.departure()
      and shipments[i].source.days_late <= shipments[j].source.days_late
  }
}

// Whether these units could leave on top of what's sent, and leave no later shipment short.
pub spec fn has_room(
  inventory: Inventory,
  sent: [Shipment],
  from: Departure,
  sku: Text,
  units: Int,
) -> Bool {
  every day: Int {
    day < from.day
      or drawn(sent, from.location, sku, day) + units <= inventory.left(from.location, sku, day)
  }
}

// Whether a departure could take a unit of this line, or all of its set, on top of these shipments.
pub spec fn could_spare(
  inventory: Inventory,
  sent: [Shipment],
  from: Departure,
  lines: [Line],
  line: Line,
) -> Bool {
  name = line.set else return has_room(inventory, sent, from, line.sku, 1)
  every sku: Text {
    has_room(inventory, sent, from, sku, units_in_set(lines, name, sku))
  }
}

// Whether everything is accounted for, in whole sets, and nothing leaves before it's there.
pub spec fn Allocation.is_feasible(
  self,
  lines: [Line],
  inventory: Inventory,
  sources: [Source],
) -> Bool {
  are_in_order(@shipments)
    and (every at, line in lines {
      shipped(@shipments, at) + units_of_line(@waiting, at) == line.quantity
    })
    and (every location: Text, sku: Text, day: Int {
      drawn(@shipments, location, sku, day) <= inventory.left(location, sku, day)
    })
    and were_ordered(@waiting, lines)
    and keeps_sets_whole(@waiting, lines)
    and are_well_packed(@shipments, lines)
    and every shipment in @shipments { sources.has(shipment.source) and shipment.items.size >= 1 }
}

spec fn are_well_packed(shipments: [Shipment], lines: [Line]) -> Bool {
  every each in shipments {
    were_ordered(each.items, lines) and keeps_sets_whole(each.items, lines)
  }
}

// Whether nothing waits, or is late, that a source could send, or send less late.
pub spec fn Allocation.leaves_nothing_idle(
  self,
  lines: [Line],
  inventory: Inventory,
  sources: [Source],
) -> Bool {
  every source in sources, at in 0..lines.size {
    if could_spare(inventory, @shipments, source.departure(), lines, lines[at]) {
      units_of_line(@waiting, at) == 0 and is_at_most_late(@shipments, at, source.days_late)
    }
  }
}

// Whether a shipment and its location's earlier ones take more of something than it had on this
// day.
spec fn Shipment.takes_more_than(self, inventory: Inventory, sent: [Shipment], day: Int) -> Bool {
  from = @source.departure()
  any item in @items {
    drawn(sent, from.location, item.sku, from.day) > inventory.left(from.location, item.sku, day)
  }
}

// Whether none of these could have left the day before.
pub spec fn are_prompt(sent: [Shipment], inventory: Inventory, first_day: Int) -> Bool {
  every each in sent {
    day = each.source.departure().day
    day <= first_day or each.takes_more_than(inventory, sent, day - 1)
  }
}

// Whether `earlier` is from the same place, and has all that's there the day before `later`.
pub spec fn is_just_before(earlier: Departure, later: Departure, inventory: Inventory) -> Bool {
  earlier.location == later.location and earlier.day < later.day and every sku: Text {
    inventory.can_spare(earlier, sku, inventory.left(later.location, sku, later.day - 1))
  }
}

// Whether each source after the first day has another just before it.
pub spec fn have_no_gaps(sources: [Source], inventory: Inventory, first_day: Int) -> Bool {
  every source in sources {
    source.departure().day <= first_day or any other in sources {
      is_just_before(other.departure(), source.departure(), inventory)
    }
  }
}

// Whether no location is less late for leaving later.
pub spec fn only_get_later(sources: [Source]) -> Bool {
  every a in sources, b in sources {
    if a.rate.location == b.rate.location and a.departure().day <= b.departure().day {
      a.days_late <= b.days_late
    }
  }
}

// The claims hold for any routing. Where following it would break one, it's overruled.
pub fn allocate(
  lines: [Line],
  inventory: Inventory,
  sources: [Source],
  routing: Routing,
  first_day: Int,
) -> Allocation {
  proved require every line in lines { line.quantity >= 1 }
  proved require lines.sum(line => line.quantity) <= Int.max_value()
  proved require are_distinct(sources)
  proved require have_no_gaps(sources, inventory, first_day), only_get_later(sources)
  proved require every source in sources { source.departure().day >= first_day }
  claim never panics
  claim terminates
  claim result.is_feasible(lines, inventory, sources)
  claim result.leaves_nothing_idle(lines, inventory, sources)
  claim are_prompt(result.shipments, inventory, first_day)

  sets = kits.gather(lines)
  holding_back(lines, sets, inventory, sources, routing, first_day)
    else holding_nothing_back(lines, sets, inventory, sources, routing, first_day)
}

// Packs each set before anything else is picked, so that its parts are kept for it until it leaves.
// Returns none if the routing turns out to keep anything longer than it has to.
fn holding_back(
  lines: [Line],
  sets: [Kit],
  inventory: Inventory,
  sources: [Source],
  routing: Routing,
  first_day: Int,
) -> Allocation? {
  proved require every line in lines { line.quantity >= 1 }
  proved require are_kits_of(sets, lines), are_distinct(sources)
  claim if result is some(got) { got.is_feasible(lines, inventory, sources) }
  claim if result is some(got) { got.leaves_nothing_idle(lines, inventory, sources) }
  claim if result is some(got) { are_prompt(got.shipments, inventory, first_day) }

  var left = Remains { units: lines.map(line => line.quantity), stock: inventory }
  visits = in_turn(sources, from => routing.departures.has(from))
  boxes = pack_sets(lines, sets, routing.homes, visits, edit left)
  shipments = fill(lines, sets, routing.homes, boxes, edit left)
  if boxes.any(box => box.delays_a_set(sets, sources, left.stock, first_day)) { return none }
  if shipments.any(each => each.could_leave_sooner(inventory, left.stock, first_day)) {
    return none
  }

  prove is_what_remains(left, inventory, shipments)
  prove every source in sources, at in 0..lines.size {
    if left.could_send(lines, lines[at], source.departure()) {
      is_at_most_late(boxes, at, source.days_late)
    }
  } by {
    no_set_is_delayed(lines, sets, boxes, left, source, at)
  }

  proof drained_leaves_nothing_idle(lines, inventory, sources, boxes, shipments, left)
  Allocation { shipments, waiting: items_left(lines, left.units) }
}

// Takes each location's days in order, so that everything leaves as soon as it can.
fn holding_nothing_back(
  lines: [Line],
  sets: [Kit],
  inventory: Inventory,
  sources: [Source],
  routing: Routing,
  first_day: Int,
) -> Allocation {
  proved require every line in lines { line.quantity >= 1 }
  proved require are_kits_of(sets, lines), are_distinct(sources)
  proved require have_no_gaps(sources, inventory, first_day), only_get_later(sources)
  proved require every source in sources { source.departure().day >= first_day }
  claim result.is_feasible(lines, inventory, sources)
  claim result.leaves_nothing_idle(lines, inventory, sources)
  claim are_prompt(result.shipments, inventory, first_day)

  var left = Remains { units: lines.map(line => line.quantity), stock: inventory }
  visits = in_turn(sources, from => from.day == first_day and routing.departures.has(from))
  boxes = visits.map(source => Shipment { source, items: [] })
  proof sorted_go_day_by_day(inventory, sources, visits, boxes, first_day)
  shipments = fill(lines, sets, routing.homes, boxes, edit left)
  proof drained_leaves_nothing_idle(lines, inventory, sources, boxes, shipments, left)
  Allocation { shipments, waiting: items_left(lines, left.units) }
}

// Returns a box for each source, with the sets that were sent there.
fn pack_sets(
  lines: [Line],
  sets: [Kit],
  homes: Map<Text, Departure>,
  visits: [Source],
  edit left: Remains,
) -> List<Shipment> {
  proved require left.is_from(lines), are_kits_of(sets, lines)
  claim result.size == visits.size, every turn, box in result { box.source == visits[turn] }
  claim left.is_from(lines),
    are_well_packed(result, lines),
    are_conserved(result, left, [], old left)
  claim have_whole_lines(result, left),
    every box in result { picking.are_all_in_sets(box.items, lines) }

  var boxes = List<Shipment>()
  for source in visits {
    boxes.push(Shipment { source, items: left.pick_sent(lines, sets, homes, source.departure()) })
  }

  boxes
}

// Adds all that it can to each box in turn, and returns those that aren't empty.
fn fill(
  lines: [Line],
  sets: [Kit],
  homes: Map<Text, Departure>,
  boxes: [Shipment],
  edit left: Remains,
) -> List<Shipment> {
  proved require left.is_from(lines), are_kits_of(sets, lines)
  proved require are_in_order(boxes), are_well_packed(boxes, lines), have_whole_lines(boxes, left)
  claim left.is_from(lines), are_in_order(result), are_well_packed(result, lines)
  claim every each in result {
    each.items.size >= 1 and any box in boxes { box.source == each.source }
  }

  claim are_conserved(result, left, boxes, old left)
  claim every box in boxes { box.is_drained(lines, boxes, result, left) }
  claim every day: Int {
    if go_day_by_day(boxes, (old left).stock, day) { are_prompt(result, (old left).stock, day) }
  }

  var shipments = List<Shipment>()
  for turn, box in boxes {
    invariant every each in shipments {
      each.items.size >= 1 and any i in 0..turn { boxes[i].source == each.source }
    }

    invariant are_conserved(shipments, left, boxes[..turn], old left), have_whole_lines(boxes, left)

    // Stock only goes down, so a source that's been drained stays that way.
    invariant every seen in boxes[..turn] { seen.is_drained(lines, boxes, shipments, left) }

    spec before = left
    next = box.filled(lines, sets, homes, edit left)
    if next.items.is_empty() { continue }
    prove every day: Int {
      if go_day_by_day(boxes, (old left).stock, day) {
        are_prompt(shipments + [next], (old left).stock, day)
      }
    } by {
      day_by_day_is_prompt(lines, boxes, turn, old left, before, shipments, next, day)
    }

    shipments.push(next)
  }

  shipments
}

fn Shipment.filled(
  self,
  lines: [Line],
  sets: [Kit],
  homes: Map<Text, Departure>,
  edit left: Remains,
) -> Shipment {
  proved require left.is_from(lines), are_kits_of(sets, lines)
  proved require were_ordered(@items, lines), keeps_sets_whole(@items, lines)
  proved require every at, units in left.units { units == 0 or units_of_line(@items, at) == 0 }
  claim left.is_from(lines), result.source == @source
  claim were_ordered(result.items, lines), keeps_sets_whole(result.items, lines)
  claim every at, line in lines {
    left.units[at] <= (old left).units[at]
      and left.units[at] + units_of_line(result.items, at)
        == (old left).units[at] + units_of_line(@items, at)
      and (left.units[at] == 0 or not left.could_send(lines, line, @source.departure()))
  }

  claim every location: Text, sku: Text, day: Int {
    added = units_of_sku(result.items, sku) - units_of_sku(@items, sku)
    taken = if location == @source.rate.location and day >= @source.departure().day {
      added
    } else {
      0
    }

    left.stock.left(location, sku, day) + taken == (old left).stock.left(location, sku, day)
  }

  claim every line in lines, from: Departure {
    if left.could_send(lines, line, from) { (old left).could_send(lines, line, from) }
  }

  var items = left.pick(lines, sets, homes, @source.departure())
  proof picking.taking_frees_nothing(left, old left, lines, items, @source.departure())
  items.extend(@items)
  items.sort_by(item => item.line)
  Shipment { source: @source, items }
}

// Whether this stock could send one of these sets less late. The set's own parts would come free if
// it left the same place sooner, so then only the day before has to have room.
fn Shipment.delays_a_set(
  self,
  sets: [Kit],
  sources: [Source],
  stock: Inventory,
  first_day: Int,
) -> Bool {
  proved require every kit in sets { kit.items.size >= 1 }
  claim result or every kit in sets, other in sources {
    units_of_line(@items, kit.items[0].line) == 0
      or other.days_late >= @source.days_late
      or not kit.fits(stock, other.departure())
  }

  if @items.is_empty() { return false }

  from = @source.departure()
  packed = Set.of(@items.map(item => item.line))
  for kit in sets {
    if not packed.has(kit.items[0].line) { continue }
    if sources.any(
      other => other.days_late < @source.days_late and kit.fits(stock, other.departure())
    ) {
      return true
    }

    if @source.days_late == 0 or from.day == first_day { continue }
    if kit.units.all((sku, units) => units <= stock.left(from.location, sku, from.day - 1)) {
      return true
    }
  }

  false
}

// Whether its location could spare these items the day before, on top of its earlier shipments.
fn Shipment.could_leave_sooner(
  self,
  at_first: Inventory,
  at_last: Inventory,
  first_day: Int,
) -> Bool {
  Departure { location, day } = @source.departure()
  day > first_day and @items.all(item => {
    sent = at_first.left(location, item.sku, day) - at_last.left(location, item.sku, day)
    sent <= at_first.left(location, item.sku, day - 1)
  })
}

// A departure that wasn't chosen comes after the chosen ones that are as soon, but before any
// that's later. So it only ships what the routing would have made late, or left to wait.
fn in_turn(sources: [Source], is_chosen: pure fn(Departure) -> Bool) -> List<Source> {
  proved require are_distinct(sources)
  claim are_distinct(result), are_least_late_first(result)
  claim every source in sources { result.has(source) },
    every source in result { sources.has(source) }
  claim every j in 0..result.size, i in 0..j {
    (a, b) = (result[i].departure(), result[j].departure())
    result[i].days_late < result[j].days_late
      or is_chosen(a)
      or (not is_chosen(b) and a.day <= b.day)
  }

  sources.sorted_by(source => {
    from = source.departure()
    (source.days_late, if is_chosen(from) { Int.min_value() } else { from.day })
  })
}

// Whether everything went where this routing said that it would.
pub fn Routing.was_followed(self, lines: [Line], allocation: Allocation) -> Bool {
  allocation.waiting.all(item => @agrees(lines[item.line], none))
    and allocation.shipments.all(shipment => {
      from = shipment.source.departure()
      @departures.has(from) and shipment.items.all(item => @agrees(lines[item.line], from))
    })
}

fn Routing.agrees(self, line: Line, home: Departure?) -> Bool {
  name = line.set else return true
  @homes.get(name) == home
}
