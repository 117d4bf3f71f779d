// Spells out what `plan` claims of its result.
//
// Some guarantees follow from others. Each of those is kept because it avoids a term that the
// others rely on, and its comment says which slip it would catch.
part of sourcing

// What ships and what waits add up to what was ordered, and there's nothing else in the plan.
spec fn Plan.adds_up_to(self, lines: [Line]) -> Bool {
  (every at, line in lines {
    shipped(@shipments, at) + units_of_line(@waiting, at) == line.quantity
  })
    and were_ordered(@waiting, lines)
    and every shipment in @shipments {
      shipment.items.size >= 1 and were_ordered(shipment.items, lines)
    }
}

// A shipment that has any of a matched set has all of it, and so do the items that wait.
spec fn Plan.splits_no_set(self, lines: [Line]) -> Bool {
  keeps_sets_whole(@waiting, lines)
    and every shipment in @shipments { keeps_sets_whole(shipment.items, lines) }
}

// Nothing leaves before it's there.
spec fn Plan.sends_only_spare_stock(self, stock: [Stock], receipts: [Receipt]) -> Bool {
  every location: Text, sku: Text, day: Int {
    drawn(@shipments, location, sku, day) <= spare_by(stock, receipts, location, sku, day)
  }
}

// A shelf that's drawn on keeps its protected stock, on every day. This reads the rows itself, in
// case `unprotected` forgot their protected stock, since the inventory's claims use that term too.
spec fn Plan.keeps_protected_stock(self, stock: [Stock], receipts: [Receipt]) -> Bool {
  every row in stock, day: Int {
    taken = drawn(@shipments, row.location, row.sku, day)
    taken <= 0
      or row.on_hand + received(receipts, row.location, row.sku, day) - taken >= row.protected
  }
}

// Nobody is sent to pick something that isn't there. This catches stock that `unprotected` would
// make up from a missing row, from two rows, or from negative protected stock.
spec fn Plan.invents_no_stock(self, stock: [Stock], receipts: [Receipt]) -> Bool {
  every location: Text, sku: Text, day: Int {
    taken = drawn(@shipments, location, sku, day)
    came_in = received(receipts, location, sku, day)
    taken <= max(0, came_in) or any row in stock {
      row.location == location and row.sku == sku and taken <= row.on_hand + came_in
    }
  }
}

// A shipment only leaves after the shipping date if some of it couldn't be spared the day before.
spec fn Plan.leaves_promptly(self, order: Order, stock: [Stock], receipts: [Receipt]) -> Bool {
  every shipment in @shipments {
    from = shipment.source.departure()
    from.day == order.ships_on.day_number() or any item in shipment.items {
      drawn(@shipments, from.location, item.sku, from.day)
        > spare_by(stock, receipts, from.location, item.sku, from.day - 1)
    }
  }
}

// While a location that has a rate could send something, on any day, it doesn't wait. Nor is it
// later than it would be from there, unless that rate is passed over.
spec fn Plan.leaves_no_stock_idle(
  self,
  order: Order,
  stock: [Stock],
  rates: [Rate],
  ceiling: Int,
  receipts: [Receipt],
) -> Bool {
  every rate in rates, at in 0..order.lines.size, from: Departure {
    if can_leave(order, rate, from)
        and could_send(stock, receipts, @shipments, from, order.lines, order.lines[at]) {
      units_of_line(@waiting, at) == 0
        and (is_at_most_late(@shipments, at, lateness(order, rate, from.day))
          or is_passed_over(order, rates, ceiling, rate, from.day))
    }
  }
}

// Nothing is late while a location could send it on time, at any price. This doesn't mention the
// ceiling, so it would catch an `is_passed_over` that let one cost a promise.
spec fn Plan.keeps_the_promise(
  self,
  order: Order,
  stock: [Stock],
  rates: [Rate],
  receipts: [Receipt],
) -> Bool {
  every rate in rates, at in 0..order.lines.size, from: Departure {
    if can_leave(order, rate, from)
        and lateness(order, rate, from.day) == 0
        and could_send(stock, receipts, @shipments, from, order.lines, order.lines[at]) {
      is_at_most_late(@shipments, at, 0)
    }
  }
}

// If one location has the whole order by some day, the customer gets all of it, and no later than
// from there at a rate that isn't passed over. This doesn't ask what the plan leaves over, so it
// would catch a `could_send` that was never true.
spec fn Plan.rivals_one_location(
  self,
  order: Order,
  stock: [Stock],
  rates: [Rate],
  ceiling: Int,
  receipts: [Receipt],
) -> Bool {
  every rate in rates, from: Departure {
    if can_leave(order, rate, from) and can_spare_all(stock, receipts, from, order.lines) {
      @waiting.is_empty() and every shipment in @shipments {
        shipment.source.days_late <= lateness(order, rate, from.day)
          or is_passed_over(order, rates, ceiling, rate, from.day)
      }
    }
  }
}

// Dates and prices come from the caller's rates, and each is its location's best that isn't passed
// over.
spec fn Plan.uses_the_best_rates(self, order: Order, rates: [Rate], ceiling: Int) -> Bool {
  every shipment in @shipments {
    is_quoted(order, rates, shipment.source)
      and has_best_rate(order, rates, ceiling, shipment.source)
  }
}

// A shipment is only late if all of its location's rates would be. It only costs more than the
// ceiling if any cheaper rate there would miss a promise that it keeps. This would catch a slip in
// `has_best_rate` or `is_passed_over`, since it uses neither.
spec fn Plan.is_never_needlessly_late_or_dear(
  self,
  order: Order,
  rates: [Rate],
  ceiling: Int,
) -> Bool {
  every shipment in @shipments, other in rates {
    source = shipment.source
    is_other_late = lateness(order, other, source.leaves.day_number()) > 0
    if other.location == source.rate.location {
      (source.days_late == 0 or is_other_late)
        and if 0 < ceiling < source.rate.cost and other.cost < source.rate.cost {
          source.days_late == 0 and is_other_late
        }
    }
  }
}

// The price of using each rate once, and once more for each receipt at its location.
spec fn cost_of_all(rates: [Rate], receipts: [Receipt]) -> Int {
  rates.sum(rate => rate.cost) + receipts.sum(each => cost_at(rates, each.location))
}

spec fn cost_at(rates: [Rate], location: Text) -> Int {
  rates.sum(rate => if rate.location == location { rate.cost } else { 0 })
}

// What a location can spare by a day, if it sends nothing before.
spec fn spare_by(stock: [Stock], receipts: [Receipt], location: Text, sku: Text, day: Int) -> Int {
  max(0, unprotected(stock, location, sku) + received(receipts, location, sku, day))
}

// Whether a location could send this many units on that day, on top of what's sent, and leave no
// later shipment short.
spec fn has_left(
  stock: [Stock],
  receipts: [Receipt],
  sent: [Shipment],
  from: Departure,
  sku: Text,
  units: Int,
) -> Bool {
  every day: Int {
    day < from.day
      or drawn(sent, from.location, sku, day) + units
        <= spare_by(stock, receipts, from.location, sku, day)
  }
}

// Whether a location is left with a unit of this line, or with all of the set that it's in.
spec fn could_send(
  stock: [Stock],
  receipts: [Receipt],
  sent: [Shipment],
  from: Departure,
  lines: [Line],
  line: Line,
) -> Bool {
  name = line.set else return has_left(stock, receipts, sent, from, line.sku, 1)
  every part in lines {
    part.set != name
      or has_left(stock, receipts, sent, from, part.sku, units_in_set(lines, name, part.sku))
  }
}

// Whether a location could fill all of these lines by itself on that day.
spec fn can_spare_all(stock: [Stock], receipts: [Receipt], from: Departure, lines: [Line]) -> Bool {
  every line in lines {
    units_ordered(lines, line.sku) <= spare_by(stock, receipts, from.location, line.sku, from.day)
  }
}

// Whether a shipment at this rate may leave from that place, on that day.
spec fn can_leave(order: Order, rate: Rate, from: Departure) -> Bool {
  from.location == rate.location and from.day >= order.ships_on.day_number()
}

spec fn units_ordered(lines: [Line], sku: Text) -> Int {
  lines.sum(line => if line.sku == sku { line.quantity } else { 0 })
}
