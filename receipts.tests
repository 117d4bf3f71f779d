// Compares the planner with a model that tries every place and day for each piece of a small order.
// The model is written from NOTES.md, and calls none of the planner's code. Days are days of March.
import random { Rng }
import ./helpers { due, held, march }
import ./model { Score, pieces_of }
import ./request { Line, Options, Order, Rate, Receipt, Stock }
import ./sourcing { Plan }

data Request {
  order: Order,
  stock: List<Stock>,
  receipts: List<Receipt>,
  rates: List<Rate>,
  split_cost: Int,
  rate_ceiling: Int = 0,
}

const locations: List<Text> = ["leeds", "york", "hull"]
const skus: List<Text> = ["cup", "pot"]
const first_day = 2
const last_day = 8

// One unit that's sent.
data Unit { location: Text, day: Int, sku: Text }

fn Request.spare_by(self, location: Text, sku: Text, day: Int) -> Int {
  var count = 0
  for row in @stock {
    if row.location == location and row.sku == sku { count += row.on_hand - row.protected }
  }

  for each in @receipts {
    if each.location == location and each.sku == sku and each.ready_on.day <= day {
      count += each.quantity
    }
  }

  max(count, 0)
}

fn Request.can_send(self, units: [Unit]) -> Bool {
  units.all(unit => {
    sent =
      units.count(it => it.day <= unit.day and it.location == unit.location and it.sku == unit.sku)
    sent <= @spare_by(unit.location, unit.sku, unit.day)
  })
}

// Every shipment is charged the split cost, which changes no comparison.
fn Request.with_shipment(self, score: Score, rate: Rate, day: Int, units: Int) -> Score {
  days_late = max(0, day + rate.transit_days - @order.promised_by.day)
  Score {
    waiting: score.waiting,
    late: score.late + units * min(days_late, 1),
    days_late: score.days_late + units * days_late,
    cost: score.cost + rate.cost + @split_cost,
    shipments: score.shipments + 1,
  }
}

fn Request.score_of(self, plan: Plan) -> Score {
  var score = Score { waiting: plan.waiting.sum(item => item.quantity) }
  for each in plan.shipments {
    units = each.items.sum(item => item.quantity)
    score = @with_shipment(score, each.source.rate, each.source.leaves.day, units)
  }

  score
}

fn Request.priced(self, units: [Unit]) -> Score {
  var score = Score { waiting: @order.lines.sum(line => line.quantity) - units.size }
  for (location, day), box in units.group_by(unit => (unit.location, unit.day)) {
    rates = model.rates_to_try(@rates, location, @rate_ceiling, @order.promised_by.day - day)
    score = rates.map(rate => @with_shipment(score, rate, day, box.size)).min()
      else panic("each location has a rate")
  }

  score
}

// Each place and day on which this piece could leave, on top of what's sent.
fn Request.ways_to_add(self, sent: [Unit], piece: [Text]) -> List<List<Unit>> {
  var ways = List<List<Unit>>()
  for location in locations {
    for day in first_day..=last_day {
      // On any other day, a shipment could have left the day before.
      if day > first_day
          and not @receipts.any(it => it.location == location and it.ready_on.day == day) {
        continue
      }

      units = sent + piece.map(sku => Unit { location, day, sku })
      if @can_send(units) { ways.push(units) }
    }
  }

  ways
}

fn Request.best_after(self, sent: [Unit], pieces: [List<Text>]) -> Score {
  piece = pieces.first() else return @priced(sent)
  var best = @best_after(sent, pieces[1..])
  for units in @ways_to_add(sent, piece) {
    score = @best_after(units, pieces[1..])
    if score < best { best = score }
  }

  best
}

fn Request.best(self) -> Score { @best_after([], pieces_of(@order.lines)) }

fn Request.plan(self, search_steps: Int = 10_000_000) -> Plan {
  options = Options { split_cost: @split_cost, search_steps, rate_ceiling: @rate_ceiling }
  sourcing.plan(@order, @stock, @rates, options, @receipts)
}

fn any_receipt(edit rng: Rng) -> Receipt {
  due(locations[rng.below(3)], skus[rng.below(2)], 1 + rng.below(2), 1 + rng.below(last_day))
}

// Stock is scarce, and receipts come both before and after the promise.
fn request_of(seed: u64, rate_ceiling: Int = 0) -> Request {
  var rng = random.new(seed)
  var lines = List<Line>(), stock = List<Stock>(), rates = List<Rate>(), receipts = List<Receipt>()
  for piece in 0..1 + rng.below(4) {
    set: Text? = if rng.below(2) == 0 { "set {piece}" } else { none }
    for _ in 0..if set is none { 1 } else { 2 } {
      lines.push(Line { sku: skus[rng.below(2)], quantity: 1 + rng.below(4) / 3, set })
    }
  }

  for location in locations {
    for sku in skus {
      if rng.below(3) > 0 {
        stock.push(held(location, sku, rng.below(4) - 1, rng.below(4) / 3))
      }
    }

    for service in 0..1 + rng.below(3) {
      cost = rng.below(6)
      rates.push(Rate { location, service: "{service}", cost, transit_days: rng.below(4) })
    }
  }

  for _ in 0..rng.below(12) { receipts.push(any_receipt(edit rng)) }
  order = Order { ships_on: march(first_day), promised_by: march(1 + rng.below(9)), lines }
  Request { order, stock, receipts, rates, split_cost: rng.below(2) * rng.below(4), rate_ceiling }
}

// Prices run from 0 to 5. A test that calls this runs with no ceiling, and with each of two.
fn any_ceiling() -> Int { each(0, 1, 3) }

test "no choice of places and days beats a small order's plan" (seed: u64) {
  request = request_of(seed, any_ceiling())
  plan = request.plan()
  expect plan.outcome == :best
  expect request.score_of(plan) == request.best()
}

test "a search that's cut short claims no more than it found, with receipts" (
  seed: u64,
  steps: u16,
) {
  request = request_of(seed, any_ceiling())
  plan = request.plan(steps % 1000)
  got = request.score_of(plan)
  best = request.best()
  match plan.outcome {
    :best => expect got == best
    :maybe_cheaper => expect Score { ..got, cost: best.cost, shipments: best.shipments } == best
    :maybe_sooner => expect got >= best and model.has_rival_sets(request.order.lines)
  }
}

test "no one shipment beats a plan, on any day, even if the search is cut short" (
  seed: u64,
  steps: u16,
) {
  request = request_of(seed, any_ceiling())
  got = request.score_of(request.plan(steps % 1000))
  everything = pieces_of(request.order.lines).flat_map(piece => piece)
  for units in request.ways_to_add([], everything) { expect got <= request.priced(units) }
}

test "adding a receipt never makes the best plan worse" (seed: u64, other_seed: u64) {
  var request = request_of(seed, any_ceiling()), rng = random.new(other_seed)
  before = request.score_of(request.plan())
  request.receipts.push(any_receipt(edit rng))
  expect request.score_of(request.plan()) <= before
}

test "a ceiling makes no more units wait, or miss the promise" (seed: u64) {
  request = request_of(seed)
  free = request.score_of(request.plan())
  capped = request.score_of(request_of(seed, each(1..5)).plan())
  expect capped.waiting == free.waiting and capped.late == free.late
}

test "a ceiling that no rate is above changes nothing" (seed: u64, steps: u16) {
  expect request_of(seed, each(5, Int.max_value())).plan(steps) == request_of(seed).plan(steps)
}

test "the order of the receipts makes no difference" (seed: u64, steps: u16) {
  request = request_of(seed, any_ceiling())
  var shuffled = copy request, rng = random.new(seed)
  rng.shuffle(edit shuffled.receipts)
  rng.shuffle(edit shuffled.rates)
  expect shuffled.plan(steps) == request.plan(steps)
}

test "the earlier of two loose lines gets a receipt first" (seed: u64) {
  request = request_of(seed)
  plan = request.plan()
  items = plan.shipments.flat_map(each => each.items) + plan.waiting
  for sku in skus {
    loose = items.filter(item => item.sku == sku and request.order.lines[item.line].set is none)
    expect loose.map(item => item.line).is_sorted()
  }
}
