// Lemmas for the claims on `plan`.
part of sourcing

// `allocate` only knows the ranked sources. This extends what it claims to every rate and day.
proof fn no_rate_is_idle(request: Accepted, inventory: Inventory, ranked: [Source], got: Plan) {
  spec order = request.order
  spec stock = request.stock
  spec rates = request.rates
  spec receipts = request.receipts
  spec ceiling = request.options.rate_ceiling
  spec first_day = order.ships_on.day_number()
  spec allocation = Allocation { shipments: got.shipments, waiting: got.waiting }

  require is_counted(inventory, order.lines, stock, receipts),
    has_every_day(order, rates, receipts, ranked)
  require every source in ranked { is_chosen_well(request, source) }
  require allocation.is_feasible(order.lines, inventory, ranked),
    allocation.leaves_nothing_idle(order.lines, inventory, ranked)
  require shipments.are_prompt(got.shipments, inventory, first_day)

  claim got.leaves_no_stock_idle(order, stock, rates, ceiling, receipts)
  claim got.rivals_one_location(order, stock, rates, ceiling, receipts)

  prove every rate in rates, at in 0..order.lines.size, from: Departure {
    if can_leave(order, rate, from)
        and could_send(stock, receipts, got.shipments, from, order.lines, order.lines[at]) {
      units_of_line(got.waiting, at) == 0
        and (is_at_most_late(got.shipments, at, lateness(order, rate, from.day))
          or is_passed_over(order, rates, ceiling, rate, from.day))
    }
  } by {
    no_day_is_idle(
      order, stock, rates, receipts, inventory, ranked, ceiling, allocation, rate, from, at,
    )
  }

  prove every rate in rates, from: Departure {
    if can_leave(order, rate, from) and can_spare_all(stock, receipts, from, order.lines) {
      got.waiting.is_empty() and every shipment in got.shipments {
        shipment.source.days_late <= lateness(order, rate, from.day)
          or is_passed_over(order, rates, ceiling, rate, from.day)
      }
    }
  } by {
    nothing_leaves_later(stock, receipts, inventory, allocation, from, order.lines, first_day)

    // A rate that's passed over sets no limit on the days, but its location still ships.
    days = if is_passed_over(order, rates, ceiling, rate, from.day) {
      Int.max_value()
    } else {
      lateness(order, rate, from.day)
    }

    one_location_is_enough(stock, receipts, allocation, from, days, order.lines)
  }
}

proof fn no_row_is_overdrawn(request: Accepted, got: Plan) {
  spec stock = request.stock
  spec receipts = request.receipts
  spec lines = request.order.lines

  require got.sends_only_spare_stock(stock, receipts)
  require every location: Text, sku: Text, day: Int {
    is_ordered(lines, sku) or drawn(got.shipments, location, sku, day) <= 0
  }

  claim got.keeps_protected_stock(stock, receipts), got.invents_no_stock(stock, receipts)

  // An ordered product has at most one row at a location, so `unprotected` is that row's count.
  prove every location: Text, sku: Text {
    if is_ordered(lines, sku) {
      (every row in stock {
        if row.location == location and row.sku == sku {
          unprotected(stock, location, sku) == row.on_hand - row.protected and row.protected >= 0
        }
      })
        and (unprotected(stock, location, sku) == 0
          or any row in stock { row.location == location and row.sku == sku })
    }
  }
}

// No location ships twice on a day. So each shipment can be set against one of the `unused` rates,
// or a receipt of its own.
proof fn costs_at_most_all(
  order: Order,
  sent: [Shipment],
  unused: [Rate],
  rates: [Rate],
  receipts: [Receipt],
) {
  require are_in_order(sent),
    every rate in rates { rate.cost >= 0 },
    every rate in unused { rate.cost >= 0 }
  require every each in sent {
    rates.has(each.source.rate)
      and is_shipping_day(order, receipts, each.source.departure())
      and (unused.has(each.source.rate)
        or each.source.departure().day != order.ships_on.day_number())
  }

  claim 0
    <= sent.sum(each => each.source.rate.cost)
    <= unused.sum(rate => rate.cost) + receipts.sum(each => cost_at(rates, each.location))
  decreases sent.size

  last = sent.last() else return
  from = last.source.departure()
  if from.day == order.ships_on.day_number() {
    at = unused.find(last.source.rate) else return
    costs_at_most_all(order, sent[..sent.size - 1], unused.without(at), rates, receipts)
  } else {
    at = receipts.find_where(
      each => each.location == from.location and each.ready_on.day_number() == from.day
    ) else return
    costs_at_most_all(order, sent[..sent.size - 1], unused, rates, receipts.without(at))
  }
}

// The last shipping day that's no later than this one. None of the order comes in between them.
spec fn shipping_day_by(order: Order, receipts: [Receipt], location: Text, day: Int) -> Date {
  require day >= order.ships_on.day_number()
  claim order.ships_on.day_number() <= result.day_number() <= day
  claim is_shipping_day(order, receipts, Departure { location, day: result.day_number() })
  claim every each in receipts {
    if each.location == location and is_ordered(order.lines, each.sku) {
      each.ready_on.day_number() <= result.day_number() or each.ready_on.day_number() > day
    }
  }

  last = receipts.last() else return order.ships_on
  before = shipping_day_by(order, receipts[..receipts.size - 1], location, day)
  is_here = last.location == location and is_ordered(order.lines, last.sku)
  if is_here and before.day_number() < last.ready_on.day_number() <= day {
    last.ready_on
  } else {
    before
  }
}

spec fn is_counted(
  inventory: Inventory,
  lines: [Line],
  stock: [Stock],
  receipts: [Receipt],
) -> Bool {
  are_positive(receipts, lines) and every location: Text, sku: Text, day: Int {
    inventory.left(location, sku, day)
      == if is_ordered(lines, sku) { spare_by(stock, receipts, location, sku, day) } else { 0 }
  }
}

// From the last shipping day on, a location has all that it has on this day.
proof fn nothing_comes_between(
  order: Order,
  stock: [Stock],
  receipts: [Receipt],
  inventory: Inventory,
  location: Text,
  day: Int,
) {
  require is_counted(inventory, order.lines, stock, receipts),
    order.ships_on.day_number() <= day <= Int.max_value()
  claim every sku: Text, later: Int {
    if later >= shipping_day_by(order, receipts, location, day).day_number() {
      inventory.left(location, sku, day) <= inventory.left(location, sku, later)
    }
  } by {
    prove if is_ordered(order.lines, sku) {
      received(receipts, location, sku, day) <= received(receipts, location, sku, later)
    }
  }
}

proof fn ranked_have_no_gaps(
  order: Order,
  stock: [Stock],
  rates: [Rate],
  receipts: [Receipt],
  inventory: Inventory,
  ranked: [Source],
) {
  require is_counted(inventory, order.lines, stock, receipts),
    has_every_day(order, rates, receipts, ranked)
  require every source in ranked { is_quoted(order, rates, source) }
  claim shipments.have_no_gaps(ranked, inventory, order.ships_on.day_number())

  prove every source in ranked {
    if source.departure().day > order.ships_on.day_number() {
      any other in ranked {
        shipments.is_just_before(other.departure(), source.departure(), inventory)
      }
    }
  } by {
    location = source.rate.location
    day = source.departure().day - 1
    nothing_comes_between(order, stock, receipts, inventory, location, day)
    earlier = Departure {
      location,
      day: shipping_day_by(order, receipts, location, day).day_number(),
    }

    prove shipments.is_just_before(earlier, source.departure(), inventory)
    prove any other in ranked { other.departure() == earlier }
  }
}

// What could be sent on any day could be sent on the last shipping day before it.
proof fn could_spare_sooner(
  order: Order,
  stock: [Stock],
  receipts: [Receipt],
  inventory: Inventory,
  sent: [Shipment],
  from: Departure,
  sooner: Departure,
  line: Line,
) {
  require is_counted(inventory, order.lines, stock, receipts),
    from.day >= order.ships_on.day_number()
  require sooner.location == from.location,
    sooner.day == shipping_day_by(order, receipts, from.location, from.day).day_number()
  require order.lines.has(line), every each in sent { were_ordered(each.items, order.lines) }
  require every sku: Text, day: Int {
    drawn(sent, from.location, sku, day) <= inventory.left(from.location, sku, day)
  }

  require could_send(stock, receipts, sent, from, order.lines, line)
  claim could_spare(inventory, sent, sooner, order.lines, line)

  nothing_comes_between(order, stock, receipts, inventory, from.location, from.day)
  prove could_spare(inventory, sent, from, order.lines, line)
  prove every sku: Text, day: Int {
    if day <= from.day {
      drawn(sent, from.location, sku, day) <= drawn(sent, from.location, sku, from.day)
    }
  }
}

proof fn no_day_is_idle(
  order: Order,
  stock: [Stock],
  rates: [Rate],
  receipts: [Receipt],
  inventory: Inventory,
  ranked: [Source],
  ceiling: Int,
  got: Allocation,
  rate: Rate,
  from: Departure,
  at: Int,
) {
  require is_counted(inventory, order.lines, stock, receipts),
    has_every_day(order, rates, receipts, ranked)
  require every source in ranked {
    is_quoted(order, rates, source) and has_best_rate(order, rates, ceiling, source)
  }

  require got.is_feasible(order.lines, inventory, ranked),
    got.leaves_nothing_idle(order.lines, inventory, ranked)
  require rates.has(rate), can_leave(order, rate, from), 0 <= at < order.lines.size
  require could_send(stock, receipts, got.shipments, from, order.lines, order.lines[at])
  claim units_of_line(got.waiting, at) == 0,
    is_at_most_late(got.shipments, at, lateness(order, rate, from.day))
      or is_passed_over(order, rates, ceiling, rate, from.day)

  sooner = Departure {
    location: from.location,
    day: shipping_day_by(order, receipts, from.location, from.day).day_number(),
  }

  could_spare_sooner(
    order,
    stock,
    receipts,
    inventory,
    got.shipments,
    from,
    sooner,
    order.lines[at],
  )
  source = ranked.first_where(each => each.departure() == sooner) else return
  prove source.days_late <= lateness(order, rate, from.day)
    or is_passed_over(order, rates, ceiling, rate, from.day)
}

// Once a location has the whole order, it has nothing to wait for.
proof fn nothing_leaves_later(
  stock: [Stock],
  receipts: [Receipt],
  inventory: Inventory,
  got: Allocation,
  from: Departure,
  lines: [Line],
  first_day: Int,
) {
  require is_complete(got, lines),
    can_spare_all(stock, receipts, from, lines),
    from.day >= first_day
  require is_counted(inventory, lines, stock, receipts),
    shipments.are_prompt(got.shipments, inventory, first_day)
  claim shipments.have_left_by(got.shipments, from.location, from.day)

  sent = got.shipments
  prove every i, line in lines { 0 <= sent_from(sent, from.location, i) <= line.quantity } by {
    sent_is_bounded(got, from.location, lines, i)
  }

  prove every sku: Text, day: Int {
    drawn(sent, from.location, sku, day) <= units_ordered(lines, sku)
  } by {
    shipments.drawn_only_grows(sent, lines, from.location, sku, day, Int.max_value())
    drawn_by_line(sent, from.location, lines, sku)
  }

  prove every line in lines, day: Int {
    if day >= from.day {
      units_ordered(lines, line.sku) <= inventory.left(from.location, line.sku, day)
    }
  } by {
    prove received(receipts, from.location, line.sku, from.day)
      <= received(receipts, from.location, line.sku, day)
  }
}

spec fn sent_from(sent: [Shipment], location: Text, at: Int) -> Int {
  sent.sum(each => if each.source.rate.location == location {
    units_of_line(each.items, at)
  } else {
    0
  })
}

spec fn is_complete(got: Allocation, lines: [Line]) -> Bool {
  were_ordered(got.waiting, lines)
    and are_in_order(got.shipments)
    and (every each in got.shipments {
      were_ordered(each.items, lines) and keeps_sets_whole(each.items, lines)
    })
    and every at, line in lines {
      line.quantity >= 1
        and shipped(got.shipments, at) + units_of_line(got.waiting, at) == line.quantity
    }
}

proof fn sent_is_bounded(got: Allocation, location: Text, lines: [Line], at: Int) {
  require is_complete(got, lines), 0 <= at < lines.size
  claim 0 <= sent_from(got.shipments, location, at) <= lines[at].quantity
  claim if sent_from(got.shipments, location, at) == lines[at].quantity {
    units_of_line(got.waiting, at) == 0 and every each in got.shipments {
      each.source.rate.location == location or units_of_line(each.items, at) == 0
    }
  }
}

proof fn drawn_by_line(sent: [Shipment], location: Text, lines: [Line], sku: Text) {
  require every each in sent { were_ordered(each.items, lines) }
  claim drawn(sent, location, sku, Int.max_value())
    == range_list(0, lines.size)
      .sum(at => if lines[at].sku == sku { sent_from(sent, location, at) } else { 0 })
  decreases sent.size

  last = sent.last() else return
  drawn_by_line(sent[..sent.size - 1], location, lines, sku)
  shipments.items_by_line(last.items, lines, sku)
}

// What a location didn't send of a line, or of its set, is part of the order that it hasn't drawn
// on.
proof fn the_rest_is_undrawn(got: Allocation, location: Text, lines: [Line], at: Int, sku: Text) {
  require is_complete(got, lines), 0 <= at < lines.size
  require sent_from(got.shipments, location, at) != lines[at].quantity

  spec undrawn = units_ordered(lines, sku) - drawn(got.shipments, location, sku, Int.max_value())

  claim if lines[at].set is some(name) { units_in_set(lines, name, sku) <= undrawn }
  claim if lines[at].sku == sku { undrawn >= 1 }

  sent = got.shipments
  prove every i, line in lines { 0 <= sent_from(sent, location, i) <= line.quantity } by {
    sent_is_bounded(got, location, lines, i)
  }

  drawn_by_line(sent, location, lines, sku)
  prove undrawn == range_list(0, lines.size).sum(i => if lines[i].sku == sku {
    lines[i].quantity - sent_from(sent, location, i)
  } else {
    0
  })

  if lines[at].set is some(name) {
    prove every i, line in lines { line.set != name or sent_from(sent, location, i) == 0 }
  }
}

// A location that had the whole order still has whatever it didn't send.
proof fn the_rest_is_left(
  stock: [Stock],
  receipts: [Receipt],
  got: Allocation,
  from: Departure,
  lines: [Line],
  at: Int,
) {
  require is_complete(got, lines), 0 <= at < lines.size, can_spare_all(stock, receipts, from, lines)
  require are_positive(receipts, lines)
  claim sent_from(got.shipments, from.location, at) == lines[at].quantity
    or could_send(stock, receipts, got.shipments, from, lines, lines[at])

  sent = got.shipments
  if sent_from(sent, from.location, at) == lines[at].quantity { return }
  prove every part in lines, day: Int {
    if day >= from.day {
      left = spare_by(stock, receipts, from.location, part.sku, day)
        - drawn(sent, from.location, part.sku, day)
      (part.sku != lines[at].sku or left >= 1)
        and if lines[at].set is some(name) { units_in_set(lines, name, part.sku) <= left }
    }
  } by {
    the_rest_is_undrawn(got, from.location, lines, at, part.sku)
    shipments.drawn_only_grows(sent, lines, from.location, part.sku, day, Int.max_value())
  }
}

proof fn one_location_is_enough(
  stock: [Stock],
  receipts: [Receipt],
  got: Allocation,
  from: Departure,
  days: Int,
  lines: [Line],
) {
  require is_complete(got, lines), can_spare_all(stock, receipts, from, lines)
  require are_positive(receipts, lines)
  require every each in got.shipments {
    each.items.size >= 1
      and (each.source.rate.location != from.location or each.source.days_late <= days)
  }

  require every at in 0..lines.size {
    if could_send(stock, receipts, got.shipments, from, lines, lines[at]) {
      units_of_line(got.waiting, at) == 0 and is_at_most_late(got.shipments, at, days)
    }
  }

  claim got.waiting.is_empty(), every each in got.shipments { each.source.days_late <= days }

  prove every at in 0..lines.size {
    units_of_line(got.waiting, at) == 0 and is_at_most_late(got.shipments, at, days)
  } by {
    the_rest_is_left(stock, receipts, got, from, lines, at)
    sent_is_bounded(got, from.location, lines, at)
  }
}
