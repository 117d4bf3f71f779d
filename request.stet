// What the order service passes in, and what makes it well formed.
//
// The numbers are plain Ints, checked in checks.stet, so that a refusal can say which row is wrong.
import time { Date }

pub data Order {
  // The first day on which anything can leave.
  ships_on: Date,
  // The last day on which an arrival is on time.
  promised_by: Date,
  lines: List<Line>,
}

// Lines that name the same `set` are a matched set.
pub data Line { sku: Text, quantity: Int, set: Text? = none }

// One product at one warehouse or store. `on_hand` may be negative, as a store's count can be.
pub data Stock { location: Text, sku: Text, on_hand: Int, protected: Int = 0 }

// Stock that's on its way. `ready_on` is the first day on which these units can leave the location.
pub data Receipt { location: Text, sku: Text, quantity: Int, ready_on: Date }

// One way to send a shipment from a location to this order's customer. `cost` is for the whole
// shipment, in the currency's smallest unit.
pub data Rate { location: Text, service: Text, cost: Int, transit_days: Int }

export const default_search_steps = 100_000_000

pub data Options {
  // What it's worth to avoid each shipment after the first, on top of its price.
  split_cost: Int = 0,
  // A limit on the work of a search. It's a count and not a time, so that a request always gets the
  // same plan.
  search_steps: Int = default_search_steps,
  // The most to pay for one shipment that's late anyway, unless its location has nothing cheaper.
  // 0 is no ceiling.
  rate_ceiling: Int = 0,
}

// Whether a request has none of the faults that checks.stet looks for.
pub spec fn is_well_formed(
  order: Order,
  stock: [Stock],
  rates: [Rate],
  options: Options,
  receipts: [Receipt],
) -> Bool {
  order.lines.all(line => line.quantity >= 1)
    and order.lines.sum(line => line.quantity) <= Int.max_value()
    and are_valid_rows(stock, order.lines)
    and are_positive(receipts, order.lines)
    and are_usable(order, rates, receipts)
    and are_dated_from_2000(order, receipts)
    and options.split_cost >= 0
    and options.search_steps >= 0
    and options.rate_ceiling >= 0
}

// Whether every date that a plan could depend on is from the year 2000 on, which is day 10,957.
pub spec fn are_dated_from_2000(order: Order, receipts: [Receipt]) -> Bool {
  order.ships_on.day_number() >= 10_957
    and order.promised_by.day_number() >= 10_957
    and every each in receipts {
      each.ready_on.day_number() >= 10_957 or not is_ordered(order.lines, each.sku)
    }
}

pub spec fn is_ordered(lines: [Line], sku: Text) -> Bool { lines.any(line => line.sku == sku) }

// Whether the rows for the products on these lines have no faults. The others may have any.
pub spec fn are_valid_rows(stock: [Stock], lines: [Line]) -> Bool {
  every i in 0..stock.size {
    if is_ordered(lines, stock[i].sku) {
      stock[i].protected >= 0 and every j in 0..i {
        stock[i].location != stock[j].location or stock[i].sku != stock[j].sku
      }
    }
  }
}

pub spec fn are_positive(receipts: [Receipt], lines: [Line]) -> Bool {
  every each in receipts { each.quantity >= 1 or not is_ordered(lines, each.sku) }
}

pub spec fn is_usable(rate: Rate, leaves: Date) -> Bool {
  // Day 2,932,896 is the last of the year 9999.
  rate.cost >= 0 and 0 <= rate.transit_days <= 2_932_896 - leaves.day_number()
}

// Whether each rate can be used on the shipping date, and for each receipt at its location.
pub spec fn are_usable(order: Order, rates: [Rate], receipts: [Receipt]) -> Bool {
  every rate in rates {
    is_usable(rate, order.ships_on) and every each in receipts {
      if each.location == rate.location and is_ordered(order.lines, each.sku) {
        is_usable(rate, each.ready_on)
      }
    }
  }
}
