// Decides which warehouses and stores should fill each line of an order.
import time { Date }
import ./checks { Problem }
import ./inventory { Departure, Inventory, received, unprotected }
import ./kits { units_in_set }
import ./picking { Item, keeps_sets_whole, units_of_line, units_of_sku, were_ordered }
import ./request {
  Line, Options, Order, Rate, Receipt, Stock, are_positive, is_ordered, is_well_formed,
}
import ./search/route { Outcome }
import ./shipments {
  Allocation, Shipment, are_in_order, could_spare, drawn, is_at_most_late, shipped,
}
import ./sources {
  Source, has_best_rate, has_every_day, is_passed_over, is_quoted, is_shipping_day, lateness,
}

part proofs/sourcing

pub data Plan {
  // The least late come first.
  shipments: List<Shipment>,
  waiting: List<Item>,
  // The total price of the shipments.
  cost: Int,
  outcome: Outcome,
}

// The price of using each rate once, and once more for each receipt at its location.
spec fn cost_of_all(rates: [Rate], receipts: [Receipt]) -> Int {
  rates.sum(rate => rate.cost) + receipts.sum(each => cost_at(rates, each.location))
}

spec fn cost_at(rates: [Rate], location: Text) -> Int {
  rates.sum(rate => if rate.location == location { rate.cost } else { 0 })
}

// What a location can spare by a day, if it sends nothing before.
spec fn spare_by(stock: [Stock], receipts: [Receipt], location: Text, sku: Text, day: Int) -> Int {
  max(0, unprotected(stock, location, sku) + received(receipts, location, sku, day))
}

// Whether a location could send this many units on that day, on top of what's sent, and leave no
// later shipment short.
spec fn has_left(
  stock: [Stock],
  receipts: [Receipt],
  sent: [Shipment],
  from: Departure,
  sku: Text,
  units: Int,
) -> Bool {
  every day: Int {
    day < from.day
      or drawn(sent, from.location, sku, day) + units
        <= spare_by(stock, receipts, from.location, sku, day)
  }
}

// Whether a location is left with a unit of this line, or with all of the set that it's in.
spec fn could_send(
  stock: [Stock],
  receipts: [Receipt],
  sent: [Shipment],
  from: Departure,
  lines: [Line],
  line: Line,
) -> Bool {
  name = line.set else return has_left(stock, receipts, sent, from, line.sku, 1)
  every part in lines {
    part.set != name
      or has_left(stock, receipts, sent, from, part.sku, units_in_set(lines, name, part.sku))
  }
}

// Whether a location could fill all of these lines by itself on that day.
spec fn can_spare_all(stock: [Stock], receipts: [Receipt], from: Departure, lines: [Line]) -> Bool {
  every line in lines {
    units_ordered(lines, line.sku) <= spare_by(stock, receipts, from.location, line.sku, from.day)
  }
}

// Whether a shipment at this rate may leave from that place, on that day.
spec fn can_leave(order: Order, rate: Rate, from: Departure) -> Bool {
  from.location == rate.location and from.day >= order.ships_on.day_number()
}

spec fn units_ordered(lines: [Line], sku: Text) -> Int {
  lines.sum(line => if line.sku == sku { line.quantity } else { 0 })
}

// Proposes shipments for an order. It reserves nothing, and keeps nothing between calls.
export fn plan(
  order: Order,
  stock: [Stock],
  rates: [Rate],
  options: Options = Options {},
  receipts: [Receipt] = [],
) -> Plan fails Problem {
  // A well-formed request gets a plan, however little stock there is. It can only be too costly if
  // all the shipments that it allows overflow together.
  claim if is_well_formed(order, stock, rates, options, receipts) {
    succeeds or (fails :too_costly and cost_of_all(rates, receipts) > Int.max_value())
  }

  // A faulty request never gets a plan.
  claim if succeeds { is_well_formed(order, stock, rates, options, receipts) }

  // What ships and what waits add up to what was ordered, and there's nothing else in the plan.
  claim if succeeds {
    every at, line in order.lines {
      shipped(result.shipments, at) + units_of_line(result.waiting, at) == line.quantity
    }
  }

  claim if succeeds {
    were_ordered(result.waiting, order.lines) and every shipment in result.shipments {
      shipment.items.size >= 1 and were_ordered(shipment.items, order.lines)
    }
  }

  // No location ships twice on one day, and the least late come first.
  claim if succeeds { are_in_order(result.shipments) }

  // Nothing leaves before it's there.
  claim if succeeds {
    every location: Text, sku: Text, day: Int {
      drawn(result.shipments, location, sku, day) <= spare_by(stock, receipts, location, sku, day)
    }
  }

  // A shelf that's drawn on keeps its protected stock, on every day.
  claim if succeeds {
    every row in stock, day: Int {
      taken = drawn(result.shipments, row.location, row.sku, day)
      taken <= 0
        or row.on_hand + received(receipts, row.location, row.sku, day) - taken >= row.protected
    }
  }

  // Nobody is sent to pick something that isn't there.
  claim if succeeds {
    every location: Text, sku: Text, day: Int {
      taken = drawn(result.shipments, location, sku, day)
      came_in = received(receipts, location, sku, day)
      taken <= max(0, came_in) or any row in stock {
        row.location == location and row.sku == sku and taken <= row.on_hand + came_in
      }
    }
  }

  // A shipment only leaves after the shipping date if some of it couldn't be spared the day before.
  claim if succeeds {
    every shipment in result.shipments {
      from = shipment.source.departure()
      from.day == order.ships_on.day_number() or any item in shipment.items {
        drawn(result.shipments, from.location, item.sku, from.day)
          > spare_by(stock, receipts, from.location, item.sku, from.day - 1)
      }
    }
  }

  // A shipment that has any of a matched set has all of it, and so do the items that wait.
  claim if succeeds { keeps_sets_whole(result.waiting, order.lines) }
  claim if succeeds {
    every shipment in result.shipments { keeps_sets_whole(shipment.items, order.lines) }
  }

  // Nothing waits while a location that has a rate could send it, on any day.
  claim if succeeds {
    every rate in rates, at in 0..order.lines.size, from: Departure {
      if can_leave(order, rate, from)
          and could_send(stock, receipts, result.shipments, from, order.lines, order.lines[at]) {
        units_of_line(result.waiting, at) == 0
      }
    }
  }

  // Nothing is late while a location could send it less late, at a rate that isn't passed over.
  claim if succeeds {
    every rate in rates, at in 0..order.lines.size, from: Departure {
      if can_leave(order, rate, from)
          and not is_passed_over(order, rates, options.rate_ceiling, rate, from.day)
          and could_send(stock, receipts, result.shipments, from, order.lines, order.lines[at]) {
        is_at_most_late(result.shipments, at, lateness(order, rate, from.day))
      }
    }
  }

  // No ceiling costs a promise: nothing is late while a location could send it on time, at any
  // price.
  claim if succeeds {
    every rate in rates, at in 0..order.lines.size, from: Departure {
      if can_leave(order, rate, from)
          and lateness(order, rate, from.day) == 0
          and could_send(stock, receipts, result.shipments, from, order.lines, order.lines[at]) {
        is_at_most_late(result.shipments, at, 0)
      }
    }
  }

  // If one location has the whole order by some day, the customer gets all of it, and no later than
  // from there at a rate that isn't passed over.
  claim if succeeds {
    every rate in rates, from: Departure {
      if can_leave(order, rate, from) and can_spare_all(stock, receipts, from, order.lines) {
        result.waiting.is_empty() and every shipment in result.shipments {
          shipment.source.days_late <= lateness(order, rate, from.day)
            or is_passed_over(order, rates, options.rate_ceiling, rate, from.day)
        }
      }
    }
  }

  // Dates and prices come from the caller's rates, and each is its location's best that isn't
  // passed over.
  claim if succeeds {
    every shipment in result.shipments {
      is_quoted(order, rates, shipment.source)
        and has_best_rate(order, rates, options.rate_ceiling, shipment.source)
    }
  }

  // A shipment is only late if all of its location's rates would be. It only costs more than the
  // ceiling if any cheaper rate there would miss a promise that it keeps.
  claim if succeeds {
    every shipment in result.shipments, other in rates {
      source = shipment.source
      is_other_late = lateness(order, other, source.leaves.day_number()) > 0
      if other.location == source.rate.location {
        (source.days_late == 0 or is_other_late)
          and if 0 < options.rate_ceiling < source.rate.cost and other.cost < source.rate.cost {
            source.days_late == 0 and is_other_late
          }
      }
    }
  }

  claim if succeeds {
    result.cost == result.shipments.sum(each => each.source.rate.cost)
  }

  // A plan is only called the soonest, or the best, if the search said so and wasn't overruled.
  claim if succeeds and result.outcome != :maybe_sooner {
    shipments.Routing.was_followed returned true
      and any route.choose returned found { found.outcome == result.outcome }
  }

  request = checks.accept(order, stock, rates, options, receipts)
  inventory = Inventory(request)
  ranked = sources.rank(request)
  choice = route.choose(order.lines, inventory, ranked, options)
  first_day = order.ships_on.day_number()
  proof ranked_have_no_gaps(order, stock, rates, receipts, inventory, ranked)
  allocation = shipments.allocate(order.lines, inventory, ranked, choice.routing, first_day)
  prove every rate in rates, at in 0..order.lines.size, from: Departure {
    if can_leave(order, rate, from)
        and could_send(stock, receipts, allocation.shipments, from, order.lines, order.lines[at]) {
      units_of_line(allocation.waiting, at) == 0
        and (is_at_most_late(allocation.shipments, at, lateness(order, rate, from.day))
          or is_passed_over(order, rates, options.rate_ceiling, rate, from.day))
    }
  } by {
    no_day_is_idle(
      order, stock, rates, receipts, inventory, ranked, options.rate_ceiling, allocation, rate,
      from, at,
    )
  }

  prove every rate in rates, from: Departure {
    if can_leave(order, rate, from) and can_spare_all(stock, receipts, from, order.lines) {
      allocation.waiting.is_empty() and every shipment in allocation.shipments {
        shipment.source.days_late <= lateness(order, rate, from.day)
          or is_passed_over(order, rates, options.rate_ceiling, rate, from.day)
      }
    }
  } by {
    nothing_leaves_later(stock, receipts, inventory, allocation, from, order.lines, first_day)

    // A rate that's passed over sets no limit on the days, but its location still ships.
    days = if is_passed_over(order, rates, options.rate_ceiling, rate, from.day) {
      Int.max_value()
    } else {
      lateness(order, rate, from.day)
    }

    one_location_is_enough(stock, receipts, allocation, from, days, order.lines)
  }

  proof costs_at_most_all(order, allocation.shipments, rates, rates, receipts)
  cost = Int.of(allocation.shipments.sum(each => i128(each.source.rate.cost))) else fail :too_costly
  Plan {
    shipments: allocation.shipments,
    waiting: allocation.waiting,
    cost,
    outcome: choice.outcome_for(order.lines, allocation),
  }
}

// Says what's wrong with a request, in words for the caller's log.
export fn describe(problem: Problem) -> Text { "{problem}" }
