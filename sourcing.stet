// Decides which warehouses and stores should fill each line of an order.
import time { Date }
import ./checks { Accepted, Problem }
import ./inventory { Departure, Inventory, received, unprotected }
import ./kits { units_in_set }
import ./picking { Item, keeps_sets_whole, units_of_line, units_of_sku, were_ordered }
import ./request {
  Line, Options, Order, Rate, Receipt, Stock, are_positive, is_ordered, is_well_formed,
}
import ./search/route { Outcome }
import ./shipments {
  Allocation, Shipment, are_in_order, could_spare, drawn, is_at_most_late, shipped,
}
import ./sources {
  Source, has_best_rate, has_every_day, is_chosen_well, is_passed_over, is_quoted, is_shipping_day,
  lateness,
}

part guarantees, proofs/sourcing

pub data Plan {
  // The least late come first.
  shipments: List<Shipment>,
  waiting: List<Item>,
  // The total price of the shipments.
  cost: Int,
  outcome: Outcome,
}

// Proposes shipments for an order. It reserves nothing, and keeps nothing between calls.
export fn plan(
  order: Order,
  stock: [Stock],
  rates: [Rate],
  options: Options = Options {},
  receipts: [Receipt] = [],
) -> Plan fails Problem {
  // A well-formed request gets a plan, however little stock there is. It can only be too costly if
  // all the shipments that it allows overflow together.
  claim if is_well_formed(order, stock, rates, options, receipts) {
    succeeds or (fails :too_costly and cost_of_all(rates, receipts) > Int.max_value())
  }

  // A faulty request never gets a plan.
  claim if succeeds { is_well_formed(order, stock, rates, options, receipts) }

  // guarantees.stet says what each of these means.
  spec ceiling = options.rate_ceiling
  claim if succeeds { result.adds_up_to(order.lines) }
  claim if succeeds { result.splits_no_set(order.lines) }
  claim if succeeds { result.sends_only_spare_stock(stock, receipts) }
  claim if succeeds { result.keeps_protected_stock(stock, receipts) }
  claim if succeeds { result.invents_no_stock(stock, receipts) }
  claim if succeeds { result.leaves_promptly(order, stock, receipts) }
  claim if succeeds { result.keeps_the_promise(order, stock, rates, receipts) }
  claim if succeeds { result.uses_the_best_rates(order, rates, ceiling) }
  claim if succeeds {
    result.leaves_no_stock_idle(order, stock, rates, ceiling, receipts)
  }

  claim if succeeds {
    result.rivals_one_location(order, stock, rates, ceiling, receipts)
  }

  claim if succeeds {
    result.is_never_needlessly_late_or_dear(order, rates, ceiling)
  }

  // No location ships twice on one day, the least late come first, and their prices add up.
  claim if succeeds { are_in_order(result.shipments) }
  claim if succeeds {
    result.cost == result.shipments.sum(each => each.source.rate.cost)
  }

  // A plan is only called the soonest, or the best, if the search said so and wasn't overruled.
  claim if succeeds and result.outcome != :maybe_sooner {
    shipments.Routing.was_followed returned true
      and any route.choose returned found { found.outcome == result.outcome }
  }

  request = checks.accept(order, stock, rates, options, receipts)
  inventory = Inventory(request)
  ranked = sources.rank(request)
  choice = route.choose(order.lines, inventory, ranked, options)
  proof ranked_have_no_gaps(order, stock, rates, receipts, inventory, ranked)

  first_day = order.ships_on.day_number()
  allocation = shipments.allocate(order.lines, inventory, ranked, choice.routing, first_day)
  proof costs_at_most_all(order, allocation.shipments, rates, rates, receipts)

  outcome = choice.outcome_for(order.lines, allocation)
  cost = Int.of(allocation.shipments.sum(each => i128(each.source.rate.cost))) else fail :too_costly
  proposal = Plan { shipments: allocation.shipments, waiting: allocation.waiting, cost, outcome }
  proof no_row_is_overdrawn(request, proposal)
  proof no_rate_is_idle(request, inventory, ranked, proposal)
  proposal
}

// Says what's wrong with a request, in words for the caller's log.
export fn describe(problem: Problem) -> Text { "{problem}" }
