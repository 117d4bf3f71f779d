// Lists the days on which each location might ship, and chooses the service for each.
//
// A shipment leaves as soon as its items are there, so that's on the shipping date or on the day of
// a receipt. A rate's price doesn't depend on what's sent, so it can be chosen before any search.
import time { Date }
import ./inventory { Departure, is_ordered }
import ./request { Order, Problem, Rate, Receipt }

// A location and a day, with the rate chosen for them. `days_late` is 0 if it keeps the promise.
pub data Source { rate: Rate, leaves: Date, arrives: Date, days_late: Int }

pub fn Source.departure(self) -> Departure {
  Departure { location: @rate.location, day: @leaves.day_number() }
}

// How many days after the promised date a shipment at this rate arrives, or 0 if it's on time.
pub spec fn lateness(order: Order, rate: Rate, day: Int) -> Int {
  max(0, day + rate.transit_days - order.promised_by.day_number())
}

pub spec fn is_usable(rate: Rate, leaves: Date) -> Bool {
  // Day 2,932,896 is the last of the year 9999.
  rate.cost >= 0 and 0 <= rate.transit_days <= 2_932_896 - leaves.day_number()
}

// Whether each rate can be used on the shipping date, and for each receipt at its location.
pub spec fn are_usable(order: Order, rates: [Rate], receipts: [Receipt]) -> Bool {
  every rate in rates {
    is_usable(rate, order.ships_on) and every each in receipts {
      if each.location == rate.location and is_ordered(order.lines, each.sku) {
        is_usable(rate, each.ready_on)
      }
    }
  }
}

pub spec fn is_quoted(order: Order, rates: [Rate], source: Source) -> Bool {
  rates.has(source.rate)
    and source.leaves.day_number() >= order.ships_on.day_number()
    and source.arrives.day_number() == source.leaves.day_number() + source.rate.transit_days
    and source.days_late == lateness(order, source.rate, source.leaves.day_number())
}

// Whether the ceiling rules out this rate on that day. It never rules out one that keeps the
// promise, or a location's lowest price.
pub spec fn is_passed_over(
  order: Order,
  rates: [Rate],
  ceiling: Int,
  rate: Rate,
  day: Int,
) -> Bool {
  0 < ceiling < rate.cost
    and lateness(order, rate, day) > 0
    and any other in rates { other.location == rate.location and other.cost < rate.cost }
}

// Whether its rate isn't passed over, and none of its location's others that remain is less late on
// that day, or as late and cheaper, or ties on both and is faster.
pub spec fn has_best_rate(order: Order, rates: [Rate], ceiling: Int, source: Source) -> Bool {
  not is_passed_over(order, rates, ceiling, source.rate, source.leaves.day_number())
    and every other in rates { is_as_good_as(order, rates, ceiling, source, other) }
}

spec fn is_as_good_as(
  order: Order,
  rates: [Rate],
  ceiling: Int,
  source: Source,
  other: Rate,
) -> Bool {
  chosen = source.rate
  day = source.leaves.day_number()
  if other.location == chosen.location and not is_passed_over(order, rates, ceiling, other, day) {
    (lateness(order, chosen, day), chosen.cost, chosen.transit_days)
      <= (lateness(order, other, day), other.cost, other.transit_days)
  }
}

pub spec fn are_distinct(sources: [Source]) -> Bool {
  every j in 0..sources.size, i in 0..j { sources[i].departure() != sources[j].departure() }
}

pub spec fn are_least_late_first(sources: [Source]) -> Bool {
  every j in 0..sources.size, i in 0..j { sources[i].days_late <= sources[j].days_late }
}

// Whether this is the shipping date, or a later day on which some of the order comes in there.
pub spec fn is_shipping_day(order: Order, receipts: [Receipt], from: Departure) -> Bool {
  from.day == order.ships_on.day_number() or any each in receipts {
    each.location == from.location
      and each.ready_on.day_number() == from.day
      and from.day > order.ships_on.day_number()
      and is_ordered(order.lines, each.sku)
  }
}

pub spec fn has_every_day(
  order: Order,
  rates: [Rate],
  receipts: [Receipt],
  sources: [Source],
) -> Bool {
  every rate in rates, from: Departure {
    if from.location == rate.location and is_shipping_day(order, receipts, from) {
      any source in sources { source.departure() == from }
    }
  }
}

// Returns a source for each shipping day at each location that has a rate. The least late come
// first, and among those the cheapest, which leaves each location's own in order of day. The order
// of `rates` and `receipts` makes no difference.
pub fn rank(
  order: Order,
  rates: [Rate],
  receipts: [Receipt] = [],
  ceiling: Int = 0,
) -> List<Source> {
  claim never panics
  claim succeeds == are_usable(order, rates, receipts)
  claim if succeeds { are_distinct(result) and are_least_late_first(result) }
  claim if succeeds { has_every_day(order, rates, receipts, result) }
  claim if succeeds {
    every source in result {
      is_quoted(order, rates, source)
        and has_best_rate(order, rates, ceiling, source)
        and is_shipping_day(order, receipts, source.departure())
    }
  }

  for rate in rates { check_rate(order, rate) }

  by_location = group(rates)
  var best = Map<Departure, Source>()
  for place, own in by_location {
    invariant are_sound(order, rates, receipts, ceiling, best)
    invariant every location, _ in by_location {
      _rest.has(location) or best.has(Departure { location, day: order.ships_on.day_number() })
    }

    source = best_source(order, own, ceiling, order.ships_on) else panic("the rates were checked")
    proof is_best_of_all(order, own, rates, ceiling, place, source)
    best[source.departure()] = source
  }

  ordered = Set.of(order.lines.map(line => line.sku))
  for at, each in receipts {
    invariant are_sound(order, rates, receipts, ceiling, best),
      are_usable(order, rates, receipts[..at])
    invariant every rate in rates, from: Departure {
      if from.location == rate.location and is_shipping_day(order, receipts[..at], from) {
        best.has(from)
      }
    }

    from = Departure { location: each.location, day: each.ready_on.day_number() }
    if not ordered.has(each.sku) or from.day < order.ships_on.day_number() or best.has(from) {
      continue
    }

    own = by_location.get(each.location) else continue
    source = best_source(order, own, ceiling, each.ready_on)
      else fail Problem.receipt_too_late(each.location, each.sku)
    proof is_best_of_all(order, own, rates, ceiling, each.location, source)
    best[from] = source
  }

  var ranked = best.values()
  ranked.sort_with((a, b) => a.is_before(b))
  ranked
}

spec fn are_sound(
  order: Order,
  rates: [Rate],
  receipts: [Receipt],
  ceiling: Int,
  best: Map<Departure, Source>,
) -> Bool {
  every from, source in best {
    source.departure() == from
      and is_quoted(order, rates, source)
      and has_best_rate(order, rates, ceiling, source)
      and is_shipping_day(order, receipts, from)
      and every rate in rates {
        rate.location != from.location or is_usable(rate, source.leaves)
      }
  }
}

// Whether these are just the rates that a location has, and it has some.
spec fn are_rates_of(own: [Rate], rates: [Rate], location: Text) -> Bool {
  own.size >= 1
    and (every rate in own { rate.location == location and rates.has(rate) })
    and every rate in rates { rate.location != location or own.has(rate) }
}

fn group(rates: [Rate]) -> Map<Text, List<Rate>> {
  claim every rate in rates { result.has(rate.location) }
  claim every location, own in result { are_rates_of(own, rates, location) }

  rates.group_by(rate => rate.location)
}

proof fn is_best_of_all(
  order: Order,
  own: [Rate],
  rates: [Rate],
  ceiling: Int,
  location: Text,
  source: Source,
) {
  require are_rates_of(own, rates, location), every rate in own { is_usable(rate, source.leaves) }
  require is_quoted(order, own, source), has_best_rate(order, own, ceiling, source)
  claim source.rate.location == location,
    is_quoted(order, rates, source),
    has_best_rate(order, rates, ceiling, source)
  claim every rate in rates { rate.location != location or is_usable(rate, source.leaves) }
}

fn check_rate(order: Order, rate: Rate) {
  if rate.cost < 0 { fail Problem.negative_cost(rate.location, rate.service) }
  if rate.transit_days < 0 or order.ships_on.plus_days(rate.transit_days) is none {
    fail Problem.bad_transit_days(rate.location, rate.service)
  }
}

// Chooses among one location's rates. Returns none if any would arrive after the year 9999, even
// one that's passed over.
fn best_source(order: Order, rates: [Rate], ceiling: Int, leaves: Date) -> Source? {
  proved require rates.size >= 1, every rate in rates { is_usable(rate, order.ships_on) }
  proved require every rate in rates { rate.location == rates[0].location }
  proved require leaves.day_number() >= order.ships_on.day_number()
  claim (result is not none) == every rate in rates { is_usable(rate, leaves) }
  claim if result is some(source) {
    source.leaves == leaves
      and is_quoted(order, rates, source)
      and has_best_rate(order, rates, ceiling, source)
  }

  most_if_late = most_to_pay(rates, ceiling)
  var best: Source? = none
  for at, rate in rates {
    invariant every seen in rates[..at] { is_usable(seen, leaves) }
    invariant if best is some(source) {
      source.leaves == leaves
        and is_quoted(order, rates, source)
        and not is_passed_over(order, rates, ceiling, source.rate, leaves.day_number())
        and every seen in rates[..at] { is_as_good_as(order, rates, ceiling, source, seen) }
    } else {
      every seen in rates[..at] {
        seen.cost > most_if_late and lateness(order, seen, leaves.day_number()) > 0
      }
    }

    arrives = try leaves.plus_days(rate.transit_days)
    days_late = max(0, arrives.day_number() - order.promised_by.day_number())
    if days_late > 0 and rate.cost > most_if_late { continue }
    source = Source { rate, leaves, arrives, days_late }
    if best is some(rival) and not source.is_before(rival) { continue }
    best = source
  }

  best
}

// A location whose rates are all above the ceiling still ships, at its lowest price.
fn most_to_pay(rates: [Rate], ceiling: Int) -> Int {
  proved require rates.size >= 1

  if ceiling <= 0 { return Int.max_value() }
  cheapest = rates.min_by(rate => rate.cost) else panic("the location has a rate")
  max(ceiling, cheapest.cost)
}

fn Source.is_before(self, other: Source) -> Bool {
  if @days_late != other.days_late { return @days_late < other.days_late }
  if @rate.cost != other.rate.cost { return @rate.cost < other.rate.cost }
  if @arrives != other.arrives { return @arrives < other.arrives }
  if @rate.location != other.rate.location { return @rate.location < other.rate.location }
  @rate.service < other.rate.service
}
