// Works out a weight that no way of meeting some needs can get under, by Lagrangian relaxation.
//
// Give each need a price per unit, and pay each source that price for all that it offers. A cover
// then weighs at least the value of the needs, less the profits of the sources that make one. That
// holds for any prices, so poor ones only make the search slower.
import ./budget { Budget }
import ./needs { Need }

pub data Bound {
  least: F64,
  // Each source's weight, less its pay. Using one whose loss is positive adds that to `least`, and
  // so does ruling out one whose loss is negative.
  losses: List<F64>,
}

// Rounding mustn't rule out the best cover, so a bound is lowered by this share of the numbers that
// went into it. That's far more than the error of their sum.
pub const rounding_margin = 1e-9

// Adjusts the needs' prices for some rounds, and returns the highest bound that they gave. It stops
// early if that's above `goal`.
pub fn raise(
  edit unmet: [Need],
  weights: [F64],
  alternatives: [List<Size>],
  goal: F64,
  rounds: Int,
  edit budget: Budget,
) -> Bound {
  var best = at_prices(unmet, weights, alternatives), latest = copy best, stride = 1.0
  for _ in 0..rounds {
    if best.least > goal { break }
    budget.spend(2 * needs.size_of(unmet) + weights.size)

    // A price rises if the profitable sources don't meet its need, and falls if they offer too
    // much.
    shortfalls = unmet.map(need => shortfall(need, latest.losses))
    length = shortfalls.sum(each => each * each)
    if length == 0.0 { break }

    step = stride * (1.05 * goal + 1.0 - latest.least) / length
    for at, edit need in unmet {
      need.price = max(0.0, need.price + step * shortfalls[at] / F64(need.amount))
    }

    latest = at_prices(unmet, weights, alternatives)
    if latest.least > best.least { best = latest } else { stride *= 0.8 }
  }

  best
}

fn at_prices(unmet: [Need], weights: [F64], alternatives: [List<Size>]) -> Bound {
  var losses = copy weights, value = 0.0, paid = 0.0
  for need in unmet {
    if need.price == 0.0 { continue }
    value += need.price * F64(need.amount)
    for offer in need.offers {
      pay = need.price * F64(offer.units)
      losses[offer.source] -= pay
      paid += pay
    }
  }

  // A cover uses only one of a location's alternatives. So each may be charged a fee that's
  // refunded once, and this is the least fee that leaves only one of them with a profit.
  var refunds = 0.0
  for sources in alternatives {
    fee = second_best_profit(sources, losses)
    for source in sources { losses[source] += fee }
    refunds += fee
  }

  least = value - refunds + losses.sum(loss => min(loss, 0.0)) - rounding_margin * (value + paid)
  Bound { least, losses }
}

fn second_best_profit(sources: [Size], losses: [F64]) -> F64 {
  var best = 0.0, second = 0.0
  for source in sources {
    second = max(second, min(best, -losses[source]))
    best = max(best, -losses[source])
  }

  second
}

// The share of a need that the profitable sources leave unmet. It's negative if they offer too
// much, unless the price is already as low as it goes.
fn shortfall(need: Need, losses: [F64]) -> F64 {
  offered =
    need.offers.sum(offer => if losses[offer.source] < 0.0 { F64(offer.units) } else { 0.0 })
  share = 1.0 - offered / F64(need.amount)
  if need.price == 0.0 { max(share, 0.0) } else { share }
}
