// Decides which warehouses and stores should fill each line of an order.
import ./inventory { Departure, Inventory, is_sound }
import ./kits { units_in_set }
import ./picking { Item, keeps_sets_whole, units_of_line, units_of_sku, were_ordered }
import ./request { Line, Options, Order, Problem, Rate, Stock }
import ./search/route { Outcome }
import ./shipments {
  Allocation, Shipment, are_in_order, could_spare, drawn, is_at_most_late, shipped,
}
import ./sources { has_best_rate, is_quoted, is_usable, lateness }

part proofs/sourcing

pub data Plan {
  // The least late come first.
  shipments: List<Shipment>,
  waiting: List<Item>,
  // The total price of the shipments.
  cost: Int,
  outcome: Outcome,
}

spec fn is_well_formed(order: Order, stock: [Stock], rates: [Rate], options: Options) -> Bool {
  order.lines.all(line => line.quantity >= 1)
    and order.lines.sum(line => line.quantity) <= Int.max_value()
    and is_sound(stock, order.lines)
    and rates.all(rate => is_usable(rate, order.ships_on))
    and options.split_cost >= 0
    and options.search_steps >= 0
}

// Whether a location could send this many units on top of what's sent, and keep its protected
// stock.
spec fn has_left(stock: [Stock], sent: [Shipment], location: Text, sku: Text, units: Int) -> Bool {
  any row in stock {
    row.location == location
      and row.sku == sku
      and row.on_hand - drawn(sent, location, sku, Int.max_value()) - units >= row.protected
  }
}

// Whether a location is left with a unit of this line, or with all of the set that it's in.
spec fn could_send(
  stock: [Stock],
  sent: [Shipment],
  location: Text,
  lines: [Line],
  line: Line,
) -> Bool {
  name = line.set else return has_left(stock, sent, location, line.sku, 1)
  every part in lines {
    part.set != name
      or has_left(stock, sent, location, part.sku, units_in_set(lines, name, part.sku))
  }
}

// Whether a location could fill all of these lines by itself, and keep its protected stock.
spec fn holds_all(stock: [Stock], location: Text, lines: [Line]) -> Bool {
  every line in lines {
    has_left(stock, [], location, line.sku, units_ordered(lines, line.sku))
  }
}

spec fn units_ordered(lines: [Line], sku: Text) -> Int {
  lines.sum(line => if line.sku == sku { line.quantity } else { 0 })
}

// Proposes shipments for an order. It reserves nothing, and keeps nothing between calls.
export fn plan(order: Order, stock: [Stock], rates: [Rate], options: Options = Options {}) -> Plan
    fails Problem {
  // A well-formed request gets a plan, however little stock there is. It can only be too costly if
  // all of its rates together overflow.
  claim if is_well_formed(order, stock, rates, options) {
    succeeds or (fails :too_costly and rates.sum(rate => rate.cost) > Int.max_value())
  }

  // A faulty request never gets a plan.
  claim if succeeds { is_well_formed(order, stock, rates, options) }

  // What ships and what waits add up to what was ordered, and there's nothing else in the plan.
  claim if succeeds {
    every at, line in order.lines {
      shipped(result.shipments, at) + units_of_line(result.waiting, at) == line.quantity
    }
  }

  claim if succeeds {
    were_ordered(result.waiting, order.lines) and every shipment in result.shipments {
      shipment.items.size >= 1 and were_ordered(shipment.items, order.lines)
    }
  }

  // No location ships twice, and the least late come first.
  claim if succeeds { are_in_order(result.shipments) }

  // A shelf that's drawn on keeps its protected stock.
  claim if succeeds {
    every row in stock {
      taken = drawn(result.shipments, row.location, row.sku, Int.max_value())
      taken <= 0 or row.on_hand - taken >= row.protected
    }
  }

  // Nobody is sent to pick something that isn't there.
  claim if succeeds {
    every location: Text, sku: Text {
      taken = drawn(result.shipments, location, sku, Int.max_value())
      taken <= 0 or any row in stock {
        row.location == location and row.sku == sku and taken <= row.on_hand
      }
    }
  }

  // A shipment that has any of a matched set has all of it, and so do the items that wait.
  claim if succeeds { keeps_sets_whole(result.waiting, order.lines) }
  claim if succeeds {
    every shipment in result.shipments { keeps_sets_whole(shipment.items, order.lines) }
  }

  // Nothing waits while a location that has a rate could send it.
  claim if succeeds {
    every rate in rates, at in 0..order.lines.size {
      if could_send(stock, result.shipments, rate.location, order.lines, order.lines[at]) {
        units_of_line(result.waiting, at) == 0
      }
    }
  }

  // Nothing is late while a location could send it less late, at any price.
  claim if succeeds {
    every rate in rates, at in 0..order.lines.size {
      if could_send(stock, result.shipments, rate.location, order.lines, order.lines[at]) {
        is_at_most_late(result.shipments, at, lateness(order, rate, order.ships_on.day_number()))
      }
    }
  }

  // If one location has the whole order, the customer gets all of it, and no later than from there.
  claim if succeeds {
    every rate in rates {
      if holds_all(stock, rate.location, order.lines) {
        result.waiting.is_empty() and every shipment in result.shipments {
          shipment.source.days_late <= lateness(order, rate, order.ships_on.day_number())
        }
      }
    }
  }

  // Dates and prices come from the caller's rates, and no location ships late to save money.
  claim if succeeds {
    every shipment in result.shipments {
      is_quoted(order, rates, shipment.source) and has_best_rate(order, rates, shipment.source)
    }
  }

  claim if succeeds {
    result.cost == result.shipments.sum(each => each.source.rate.cost)
  }

  // A plan is only called the soonest, or the best, if the search said so and wasn't overruled.
  claim if succeeds and result.outcome != :maybe_sooner {
    shipments.Routing.was_followed returned true
      and any route.choose returned found { found.outcome == result.outcome }
  }

  request.check_options(options)
  request.check_lines(order.lines)
  inventory = Inventory(stock, order.lines)
  ranked = sources.rank(order, rates)
  choice = route.choose(order.lines, inventory, ranked, options)
  first_day = order.ships_on.day_number()
  allocation = shipments.allocate(order.lines, inventory, ranked, choice.routing, first_day)
  prove every rate in rates, at in 0..order.lines.size {
    if could_send(stock, allocation.shipments, rate.location, order.lines, order.lines[at]) {
      from = Departure { location: rate.location, day: order.ships_on.day_number() }
      could_spare(inventory, allocation.shipments, from, order.lines, order.lines[at])
    }
  }

  prove every rate in rates {
    if holds_all(stock, rate.location, order.lines) {
      allocation.waiting.is_empty() and every shipment in allocation.shipments {
        shipment.source.days_late <= lateness(order, rate, order.ships_on.day_number())
      }
    }
  } by {
    one_location_is_enough(
      stock,
      allocation,
      rate.location,
      lateness(order, rate, order.ships_on.day_number()),
      order.lines,
    )
  }

  proof costs_at_most_all_rates(allocation.shipments, rates)
  cost = Int.of(allocation.shipments.sum(each => i128(each.source.rate.cost))) else fail :too_costly
  Plan {
    shipments: allocation.shipments,
    waiting: allocation.waiting,
    cost,
    outcome: choice.outcome_for(order.lines, allocation),
  }
}

// Says what's wrong with a request, in words for the caller's log.
export fn describe(problem: Problem) -> Text { "{problem}" }
