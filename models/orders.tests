// Makes orders that are small enough for the models, from a seed.
import random { Rng }
import ../helpers { due, held, loose, march, order_of }
import ../request { Line, Order, Rate, Receipt, Stock }
import ./trial { Request }

pub const locations: List<Text> = ["leeds", "york", "hull", "bath"]
pub const skus: List<Text> = ["cup", "pot", "mug"]

// The last day of March on which a receipt is ready.
pub const last_day = 8

// Only a restocked order has receipts.
pub type Kind = small | crowded | restocked

// A test that calls this runs with each of the kinds that have no receipts.
pub fn any_kind_on_hand() -> Kind { each(Kind.small, Kind.crowded) }

// Prices run from 0 to 5. A test that calls this runs with no ceiling, and with each of two.
pub fn any_ceiling() -> Int { each(0, 1, 3) }

pub fn request_of(kind: Kind, seed: u64, rate_ceiling: Int = 0) -> Request {
  var rng = random.new(seed)
  request = match kind {
    :small => small_request(edit rng)
    :crowded => crowded_request(edit rng)
    :restocked => restocked_request(edit rng)
  }

  Request { ..request, rate_ceiling }
}

// Stock is scarce and prices are few, so that sets compete and plans tie.
fn small_request(edit rng: Rng) -> Request {
  var lines = List<Line>(), stock = List<Stock>(), rates = List<Rate>()
  products = 1 + rng.below(skus.size)
  for _ in 0..1 + rng.below(6) {
    set = rng.below(6)
    lines.push(Line {
      sku: skus[rng.below(products)],
      quantity: 1 + rng.below(3) / 2,
      set: if set < 4 { "set {set}" } else { none },
    })
  }

  for location in locations {
    for sku in skus {
      if rng.below(5) > 0 {
        stock.push(held(location, sku, rng.below(6) - 1, rng.below(3) / 2))
      }
    }

    for service in 0..(rng.below(6) + 2) / 3 {
      cost = rng.below(6)
      rates.push(Rate { location, service: "{service}", cost, transit_days: 1 + rng.below(6) })
    }
  }

  Request { order: order_of(lines), stock, rates, split_cost: rng.below(2) * rng.below(4) }
}

// Up to six sets of two products, so that many are alike and few fit where they're first tried.
fn crowded_request(edit rng: Rng) -> Request {
  var request = small_request(edit rng), lines = List<Line>()
  for set in 0..3 + rng.below(4) {
    for _ in 0..1 + rng.below(2) {
      lines.push(Line { sku: skus[rng.below(2)], quantity: 1 + rng.below(2), set: "set {set}" })
    }
  }

  if rng.below(2) == 0 { lines.push(loose(skus[0], 1)) }
  request.order.lines = lines
  request
}

// Stock is scarce, and receipts come both before and after the promise.
fn restocked_request(edit rng: Rng) -> Request {
  var lines = List<Line>(), stock = List<Stock>(), rates = List<Rate>(), receipts = List<Receipt>()
  for piece in 0..1 + rng.below(4) {
    set: Text? = if rng.below(2) == 0 { "set {piece}" } else { none }
    for _ in 0..if set is none { 1 } else { 2 } {
      lines.push(Line { sku: skus[rng.below(2)], quantity: 1 + rng.below(4) / 3, set })
    }
  }

  for location in locations[..3] {
    for sku in skus[..2] {
      if rng.below(3) > 0 {
        stock.push(held(location, sku, rng.below(4) - 1, rng.below(4) / 3))
      }
    }

    for service in 0..1 + rng.below(3) {
      cost = rng.below(6)
      rates.push(Rate { location, service: "{service}", cost, transit_days: rng.below(4) })
    }
  }

  for _ in 0..rng.below(12) { receipts.push(any_receipt(edit rng)) }
  order = Order { ships_on: march(2), promised_by: march(1 + rng.below(9)), lines }
  split_cost = rng.below(2) * rng.below(4)
  Request { order, stock, rates, receipts, split_cost, search_steps: 10_000_000 }
}

pub fn any_receipt(edit rng: Rng) -> Receipt {
  due(locations[rng.below(3)], skus[rng.below(2)], 1 + rng.below(2), 1 + rng.below(last_day))
}
