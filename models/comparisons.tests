// Compares the plans for small orders with the models' best, and with each other.
import random
import ../helpers { held, loose, order_of, rate }
import ../request { Line, Stock }
import ./days
import ./orders { Kind, any_ceiling, any_kind_on_hand, request_of, skus }
import ./places
import ./trial { Request, Score }

fn any_request(seed: u64) -> Request { request_of(each(Kind.all), seed, any_ceiling()) }

fn expect_best_plan(request: Request, best: Score) {
  plan = request.plan()
  expect plan.outcome == :best
  expect request.score_of(plan) == best
}

fn expect_true_outcome(request: Request, steps: Int, best: Score) {
  plan = request.plan_within(steps)
  got = request.score_of(plan)
  match plan.outcome {
    :best => expect got == best
    :maybe_cheaper => expect Score { ..got, cost: best.cost, shipments: best.shipments } == best
    :maybe_sooner => expect got >= best
  }
}

// Each model has tests of its own, since a test that used the slower one would be given far fewer
// seeds.
test "no choice of places beats a plan" (seed: u64) {
  request = request_of(any_kind_on_hand(), seed, any_ceiling())
  expect_best_plan(request, places.best(request))
}

test "no choice of places and days beats a plan" (seed: u64) {
  request = request_of(:restocked, seed, any_ceiling())
  expect_best_plan(request, days.best(request))
}

test "a short search of places claims no more than it found" (seed: u64, steps: u16) {
  request = request_of(any_kind_on_hand(), seed)
  expect_true_outcome(request, steps % 1000, places.best(request))
}

test "a short search of places and days claims no more than it found" (seed: u64, steps: u16) {
  request = request_of(:restocked, seed, any_ceiling())
  expect_true_outcome(request, steps % 1000, days.best(request))
}

// With the first seed, two placements tied on dates, and the dearer was chosen. With the second, a
// set was repacked that a later wave could also send.
test "orders that once went wrong" {
  request = request_of(:small, each(675, 18_368_832_626_289_790_523))
  expect_best_plan(request, places.best(request))
}

fn has_rival_sets(lines: [Line]) -> Bool {
  in_sets = lines.filter(line => line.set is not none)
  in_sets.any(a => in_sets.any(b => a.sku == b.sku and a.set != b.set))
}

test "the dates are only in doubt if sets share a product" (seed: u64, steps: u16) {
  request = any_request(seed)
  outcome = request.plan_within(steps % 1000).outcome
  expect outcome != :maybe_sooner or has_rival_sets(request.order.lines)
}

test "no depot could do better alone, even if the search is cut short" (
  seed: u64,
  steps: u16,
  depot_cost: u8,
) {
  var request = request_of(any_kind_on_hand(), seed)
  for sku in skus { request.stock.push(held("depot", sku, 99)) }
  depot = rate("depot", depot_cost % 12, each(3, 4))
  request.rates.push(depot)
  units = request.order.lines.sum(line => line.quantity)
  alone = request.with_shipment(Score {}, depot, request.order.ships_on.day, units)
  expect request.score_of(request.plan_within(steps % 1000)) <= alone
}

test "no one shipment beats a plan, on any day, even if the search is cut short" (
  seed: u64,
  steps: u16,
) {
  request = request_of(:restocked, seed, any_ceiling())
  got = request.score_of(request.plan_within(steps % 1000))
  for single in days.single_shipments(request) { expect got <= single }
}

test "adding a receipt never makes the best plan worse" (seed: u64, other_seed: u64) {
  var request = request_of(:restocked, seed, any_ceiling()), rng = random.new(other_seed)
  before = request.score_of(request.plan())
  request.receipts.push(orders.any_receipt(edit rng))
  expect request.score_of(request.plan()) <= before
}

test "a ceiling makes no more units wait, or miss the promise" (seed: u64) {
  request = request_of(:restocked, seed)
  free = request.score_of(request.plan())
  capped = request.score_of(request_of(:restocked, seed, each(1..5)).plan())
  expect capped.waiting == free.waiting and capped.late == free.late
}

test "a ceiling that no rate is above changes nothing" (seed: u64, steps: u16) {
  expect request_of(:restocked, seed, each(5, Int.max_value())).plan_within(steps)
    == request_of(:restocked, seed).plan_within(steps)
}

test "the order of the snapshot, the receipts and the rates makes no difference" (
  seed: u64,
  steps: u16,
) {
  request = any_request(seed)
  var shuffled = copy request, rng = random.new(seed)
  rng.shuffle(edit shuffled.stock)
  rng.shuffle(edit shuffled.receipts)
  rng.shuffle(edit shuffled.rates)
  expect shuffled.plan() == request.plan()
  expect shuffled.plan_within(steps) == request.plan_within(steps)
}

test "of two loose lines for a product, the earlier is filled first" (seed: u64) {
  var request = request_of(each(Kind.all), seed)
  may_be_in_sets = each(0, 1, 2, Int.max_value())
  for at, edit line in request.order.lines {
    if at >= may_be_in_sets { line.set = none }
  }

  // The line that each loose unit of a product is for, from the first to ship to the last to wait.
  plan = request.plan()
  items = plan.shipments.flat_map(each => each.items) + plan.waiting
  for sku in skus {
    loose_items =
      items.filter(item => item.sku == sku and request.order.lines[item.line].set is none)
    expect loose_items.map(item => item.line).is_sorted()
  }
}

// Small orders hardly use the search's bound, so this has more locations and larger quantities.
// Everything is loose and on time, so that the model only has to try each subset of the locations.
// A large scale makes the bound's floats round away the differences between prices and quantities.
test "no subset of ten locations fills a bulk order for less" (seed: u64) {
  var rng = random.new(seed)
  base_cost = [0, 500, 1 << 58][rng.below(3)]
  scale = [1, 1 << 54][rng.below(2)]
  spread = [1, 3, 500][rng.below(3)]
  rates = List.filled_by(10, at => rate("store {at}", base_cost + rng.below(spread), 1))
  lines = skus.map(sku => loose(sku, (1 + rng.below(15)) * scale + rng.below(2)))
  shelves = rates.map(_ => skus.map(_ => rng.below(2) * rng.below(8) * scale + rng.below(2)))

  var best = Score { waiting: Int.max_value() }
  for subset in 0..1 << rates.size {
    var score = Score {}, left = lines.map(line => line.quantity)
    for at, each in rates {
      if ((subset >> at) & 1) == 0 { continue }
      score.cost += each.cost
      score.shipments += 1
      for sku, units in shelves[at] { left[sku] = max(0, left[sku] - units) }
    }

    score.waiting = left.sum()
    if score < best { best = score }
  }

  var stock = List<Stock>()
  for at, each in rates {
    for sku, units in shelves[at] { stock.push(held(each.location, skus[sku], units)) }
  }

  request = Request { order: order_of(lines), stock, rates }
  expect request.score_of(request.plan()) == best
}
