// Lists the days on which each location might ship, and chooses the service for each.
//
// A shipment leaves as soon as its items are there, so that's on the shipping date or on the day of
// a receipt. A rate's price doesn't depend on what's sent, so it can be chosen before any search.
import time { Date }
import ./checks { Accepted }
import ./inventory { Departure }
import ./request { Order, Rate, Receipt, is_ordered, is_usable }

// A location and a day, with the rate chosen for them. `days_late` is 0 if it keeps the promise.
pub data Source { rate: Rate, leaves: Date, arrives: Date, days_late: Int }

pub fn Source.departure(self) -> Departure {
  Departure { location: @rate.location, day: @leaves.day_number() }
}

// How many days after the promised date a shipment at this rate arrives, or 0 if it's on time.
pub spec fn lateness(order: Order, rate: Rate, day: Int) -> Int {
  max(0, day + rate.transit_days - order.promised_by.day_number())
}

pub spec fn is_quoted(order: Order, rates: [Rate], source: Source) -> Bool {
  rates.has(source.rate)
    and source.leaves.day_number() >= order.ships_on.day_number()
    and source.arrives.day_number() == source.leaves.day_number() + source.rate.transit_days
    and source.days_late == lateness(order, source.rate, source.leaves.day_number())
}

// Whether the ceiling rules out this rate on that day. It never rules out one that keeps the
// promise, or a location's lowest price.
pub spec fn is_passed_over(
  order: Order,
  rates: [Rate],
  ceiling: Int,
  rate: Rate,
  day: Int,
) -> Bool {
  0 < ceiling < rate.cost
    and lateness(order, rate, day) > 0
    and any other in rates { other.location == rate.location and other.cost < rate.cost }
}

// Whether its rate isn't passed over, and none of its location's others that remain is less late on
// that day, or as late and cheaper, or ties on both and is faster.
pub spec fn has_best_rate(order: Order, rates: [Rate], ceiling: Int, source: Source) -> Bool {
  not is_passed_over(order, rates, ceiling, source.rate, source.leaves.day_number())
    and every other in rates { is_as_good_as(order, rates, ceiling, source, other) }
}

spec fn is_as_good_as(
  order: Order,
  rates: [Rate],
  ceiling: Int,
  source: Source,
  other: Rate,
) -> Bool {
  chosen = source.rate
  day = source.leaves.day_number()
  if other.location == chosen.location and not is_passed_over(order, rates, ceiling, other, day) {
    (lateness(order, chosen, day), chosen.cost, chosen.transit_days)
      <= (lateness(order, other, day), other.cost, other.transit_days)
  }
}

pub spec fn are_distinct(sources: [Source]) -> Bool {
  every j in 0..sources.size, i in 0..j { sources[i].departure() != sources[j].departure() }
}

pub spec fn are_least_late_first(sources: [Source]) -> Bool {
  every j in 0..sources.size, i in 0..j { sources[i].days_late <= sources[j].days_late }
}

// Whether this is the shipping date, or a later day on which some of the order comes in there.
pub spec fn is_shipping_day(order: Order, receipts: [Receipt], from: Departure) -> Bool {
  from.day == order.ships_on.day_number() or any each in receipts {
    each.location == from.location
      and each.ready_on.day_number() == from.day
      and from.day > order.ships_on.day_number()
      and is_ordered(order.lines, each.sku)
  }
}

pub spec fn has_every_day(
  order: Order,
  rates: [Rate],
  receipts: [Receipt],
  sources: [Source],
) -> Bool {
  every rate in rates, from: Departure {
    if from.location == rate.location and is_shipping_day(order, receipts, from) {
      any source in sources { source.departure() == from }
    }
  }
}

// Returns a source for each shipping day at each location that has a rate. The least late come
// first, and among those the cheapest, which leaves each location's own in order of day. The order
// of `rates` and `receipts` makes no difference.
pub fn rank(request: Accepted) -> List<Source> {
  claim never panics
  claim are_distinct(result) and are_least_late_first(result)
  claim has_every_day(request.order, request.rates, request.receipts, result)
  claim every source in result { is_chosen_well(request, source) }

  Accepted { order, rates, receipts, products, .. } = request
  ceiling = request.options.rate_ceiling
  first_day = order.ships_on.day_number()
  by_location = group(rates)
  var best = Map<Departure, Source>()
  for place, own in by_location {
    invariant are_all_chosen_well(request, best)
    invariant every location, _ in by_location {
      _rest.has(location) or best.has(Departure { location, day: first_day })
    }

    source = best_source(order, own, ceiling, order.ships_on)
    proof is_best_of_all(order, own, rates, ceiling, place, source)
    best[source.departure()] = source
  }

  for at, each in receipts {
    invariant are_all_chosen_well(request, best)
    invariant every rate in rates, from: Departure {
      if from.location == rate.location and is_shipping_day(order, receipts[..at], from) {
        best.has(from)
      }
    }

    from = Departure { location: each.location, day: each.ready_on.day_number() }
    if not products.has(each.sku) or from.day < first_day or best.has(from) { continue }
    own = by_location.get(each.location) else continue
    source = best_source(order, own, ceiling, each.ready_on)
    proof is_best_of_all(order, own, rates, ceiling, each.location, source)
    best[from] = source
  }

  var ranked = best.values()
  ranked.sort_with((a, b) => a.is_before(b))
  ranked
}

// Whether a source is for a shipping day, and has its location's best rate for that day.
pub spec fn is_chosen_well(request: Accepted, source: Source) -> Bool {
  is_quoted(request.order, request.rates, source)
    and has_best_rate(request.order, request.rates, request.options.rate_ceiling, source)
    and is_shipping_day(request.order, request.receipts, source.departure())
}

spec fn are_all_chosen_well(request: Accepted, best: Map<Departure, Source>) -> Bool {
  every from, source in best {
    source.departure() == from and is_chosen_well(request, source)
  }
}

// Whether these are just the rates that a location has, and it has some.
spec fn are_rates_of(own: [Rate], rates: [Rate], location: Text) -> Bool {
  own.size >= 1
    and (every rate in own { rate.location == location and rates.has(rate) })
    and every rate in rates { rate.location != location or own.has(rate) }
}

fn group(rates: [Rate]) -> Map<Text, List<Rate>> {
  claim every rate in rates { result.has(rate.location) }
  claim every location, own in result { are_rates_of(own, rates, location) }

  rates.group_by(rate => rate.location)
}

proof fn is_best_of_all(
  order: Order,
  own: [Rate],
  rates: [Rate],
  ceiling: Int,
  location: Text,
  source: Source,
) {
  require are_rates_of(own, rates, location)
  require is_quoted(order, own, source), has_best_rate(order, own, ceiling, source)
  claim source.rate.location == location,
    is_quoted(order, rates, source),
    has_best_rate(order, rates, ceiling, source)
}

// Chooses among one location's rates.
fn best_source(order: Order, rates: [Rate], ceiling: Int, leaves: Date) -> Source {
  proved require rates.size >= 1, every rate in rates { is_usable(rate, leaves) }
  proved require every rate in rates { rate.location == rates[0].location }
  proved require leaves.day_number() >= order.ships_on.day_number()
  claim result.leaves == leaves,
    is_quoted(order, rates, result),
    has_best_rate(order, rates, ceiling, result)

  most_if_late = most_to_pay(rates, ceiling)
  days_allowed = order.promised_by.day_number() - leaves.day_number()
  var best: Source? = none
  for at, rate in rates {
    invariant if best is some(source) {
      source.leaves == leaves
        and is_quoted(order, rates, source)
        and not is_passed_over(order, rates, ceiling, source.rate, leaves.day_number())
        and every seen in rates[..at] { is_as_good_as(order, rates, ceiling, source, seen) }
    } else {
      every seen in rates[..at] {
        seen.cost > most_if_late and lateness(order, seen, leaves.day_number()) > 0
      }
    }

    days_late = max(0, rate.transit_days - days_allowed)
    if days_late > 0 and rate.cost > most_if_late { continue }
    arrives = leaves.plus_days(rate.transit_days) else panic("the arrivals were checked")
    source = Source { rate, leaves, arrives, days_late }
    if best is some(rival) and not source.is_before(rival) { continue }
    best = source
  }

  best else panic("the lowest price is never passed over")
}

// A location whose rates are all above the ceiling still ships, at its lowest price.
fn most_to_pay(rates: [Rate], ceiling: Int) -> Int {
  proved require rates.size >= 1

  if ceiling <= 0 { return Int.max_value() }
  cheapest = rates.min_by(rate => rate.cost) else panic("the location has a rate")
  max(ceiling, cheapest.cost)
}

fn Source.is_before(self, other: Source) -> Bool {
  if @days_late != other.days_late { return @days_late < other.days_late }
  if @rate.cost != other.rate.cost { return @rate.cost < other.rate.cost }
  if @arrives != other.arrives { return @arrives < other.arrives }
  if @rate.location != other.rate.location { return @rate.location < other.rate.location }
  @rate.service < other.rate.service
}
