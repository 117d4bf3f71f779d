// Chooses the service that each location would use, if it shipped anything.
//
// A rate's price doesn't depend on what's sent, so that choice can be made before any search.
import time { Date }
import ./inventory { Departure }
import ./request { Order, Problem, Rate }

// A location and a day, with the rate chosen for them. `days_late` is 0 if it keeps the promise.
pub data Source { rate: Rate, leaves: Date, arrives: Date, days_late: Int }

pub fn Source.departure(self) -> Departure {
  Departure { location: @rate.location, day: @leaves.day_number() }
}

// How many days after the promised date a shipment at this rate arrives, or 0 if it's on time.
pub spec fn lateness(order: Order, rate: Rate) -> Int {
  max(0, order.ships_on.day_number() + rate.transit_days - order.promised_by.day_number())
}

pub spec fn is_usable(order: Order, rate: Rate) -> Bool {
  // Day 2,932,896 is the last of the year 9999.
  rate.cost >= 0 and 0 <= rate.transit_days <= 2_932_896 - order.ships_on.day_number()
}

pub spec fn is_quoted(order: Order, rates: [Rate], source: Source) -> Bool {
  rates.has(source.rate)
    and source.arrives.day_number() == order.ships_on.day_number() + source.rate.transit_days
    and source.days_late == lateness(order, source.rate)
}

// Whether no other rate from the same location is less late, or as late and cheaper, or ties on
// both and is faster.
pub spec fn is_best_rate(order: Order, rates: [Rate], chosen: Rate) -> Bool {
  every other in rates {
    if other.location == chosen.location {
      (lateness(order, chosen), chosen.cost, chosen.transit_days)
        <= (lateness(order, other), other.cost, other.transit_days)
    }
  }
}

pub spec fn are_distinct(sources: [Source]) -> Bool {
  every j in 0..sources.size, i in 0..j { sources[i].rate.location != sources[j].rate.location }
}

pub spec fn are_least_late_first(sources: [Source]) -> Bool {
  every j in 0..sources.size, i in 0..j { sources[i].days_late <= sources[j].days_late }
}

// Returns one source for each location that has a rate. The least late come first, and among those
// the cheapest. The order of `rates` makes no difference.
pub fn rank(order: Order, rates: [Rate]) -> List<Source> {
  claim never panics
  claim succeeds == every rate in rates { is_usable(order, rate) }
  claim if succeeds { are_distinct(result) and are_least_late_first(result) }
  claim if succeeds {
    every rate in rates {
      any source in result { source.rate.location == rate.location }
    }
  }

  claim if succeeds {
    every source in result {
      is_quoted(order, rates, source) and is_best_rate(order, rates, source.rate)
    }
  }

  var best = Map<Text, Source>()
  for at, rate in rates {
    invariant every location, source in best {
      source.rate.location == location
        and is_quoted(order, rates, source)
        and is_best_rate(order, rates[..at], source.rate)
    }

    invariant every seen in rates[..at] { best.has(seen.location) and is_usable(order, seen) }

    source = quote(order, rate)
    if best.get(rate.location) is some(rival) and not source.is_before(rival) { continue }
    best[rate.location] = source
  }

  var ranked = best.values()
  ranked.sort_with((a, b) => a.is_before(b))
  ranked
}

fn quote(order: Order, rate: Rate) -> Source {
  if rate.cost < 0 { fail Problem.negative_cost(rate.location, rate.service) }
  if rate.transit_days < 0 { fail Problem.bad_transit_days(rate.location, rate.service) }

  arrives = order.ships_on.plus_days(rate.transit_days)
    else fail Problem.bad_transit_days(rate.location, rate.service)
  Source {
    rate,
    leaves: order.ships_on,
    arrives,
    days_late: max(0, arrives.day_number() - order.promised_by.day_number()),
  }
}

fn Source.is_before(self, other: Source) -> Bool {
  if @days_late != other.days_late { return @days_late < other.days_late }
  if @rate.cost != other.rate.cost { return @rate.cost < other.rate.cost }
  if @arrives != other.arrives { return @arrives < other.arrives }
  if @rate.location != other.rate.location { return @rate.location < other.rate.location }
  @rate.service < other.rate.service
}
