// Compares the planner with a model that tries every way to ship a small order. The model is
// written from NOTES.md, and calls none of the planner's code.
import random { Rng }
import ./helpers { held, loose, order_of, rate }
import ./inventory { Inventory }
import ./request { Line, Options, Order, Rate, Stock }
import ./search/budget { Budget }
import ./search/groups
import ./search/juggling
import ./search/packing
import ./search/route
import ./search/timetable { Timetable }
import ./sources
import ./sourcing { Plan }

data Request {
  order: Order,
  stock: List<Stock>,
  rates: List<Rate>,
  split_cost: Int,
  rate_ceiling: Int = 0,
}

// Less is better, and an earlier field outranks a later one.
pub data Score {
  waiting: Int = 0,
  late: Int = 0,
  days_late: Int = 0,
  cost: Int = 0,
  shipments: Int = 0,
}

pub Score is Ordered

const locations: List<Text> = ["leeds", "york", "hull", "bath"]
const skus: List<Text> = ["cup", "pot", "mug"]

fn Request.days_allowed(self) -> Int {
  @order.promised_by.day_number() - @order.ships_on.day_number()
}

fn Score.with_shipment(self, request: Request, rate: Rate, units: Int) -> Score {
  allowed = request.days_allowed()
  is_late = rate.transit_days > allowed
  Score {
    waiting: @waiting,
    late: @late + if is_late { units } else { 0 },
    days_late: @days_late + if is_late { units * (rate.transit_days - allowed) } else { 0 },
    cost: @cost + rate.cost + if @shipments > 0 { request.split_cost } else { 0 },
    shipments: @shipments + 1,
  }
}

fn score_of(request: Request, plan: Plan) -> Score {
  var score = Score { waiting: plan.waiting.sum(item => item.quantity) }
  for each in plan.shipments {
    score = score.with_shipment(request, each.source.rate, each.items.sum(item => item.quantity))
  }

  score
}

// A piece can't be divided. It's a matched set or one loose unit, and lists a SKU for each unit.
pub fn pieces_of(lines: [Line]) -> List<List<Text>> {
  var pieces = List<List<Text>>(), sets = Map<Text, List<Text>>()
  for line in lines {
    for _ in 0..line.quantity {
      if line.set is some(name) {
        sets.get_or_insert(name, []).push(line.sku)
      } else {
        pieces.push([line.sku])
      }
    }
  }

  sets.values() + pieces
}

fn can_send(request: Request, location: Text, box: [Text]) -> Bool {
  request.rates.any(rate => rate.location == location) and box.all(sku => {
    request.stock.any(row => {
      row.location == location
        and row.sku == sku
        and row.on_hand - box.count(each => each == sku) >= row.protected
    })
  })
}

// Tries the first piece in each location's box and left to wait, and then the other pieces.
fn best_score(
  request: Request,
  pieces: [List<Text>],
  edit boxes: List<List<Text>>,
  waiting: Int,
) -> Score {
  piece = pieces.first() else return priced(request, boxes, waiting)
  var best = best_score(request, pieces[1..], edit boxes, waiting + piece.size)
  for at, location in locations {
    boxes[at].extend(piece)
    if can_send(request, location, boxes[at]) {
      score = best_score(request, pieces[1..], edit boxes, waiting)
      if score < best { best = score }
    }

    boxes[at].truncate(boxes[at].size - piece.size)
  }

  best
}

// A location's rates that are within the ceiling, or else at its lowest price, along with any that
// keep the promise by taking no more than `days_allowed`.
pub fn rates_to_try(rates: [Rate], location: Text, ceiling: Int, days_allowed: Int) -> List<Rate> {
  own = rates.filter(rate => rate.location == location)
  var within = own.filter(rate => ceiling == 0 or rate.cost <= ceiling)
  if within.is_empty() {
    within = own.filter(rate => own.all(other => rate.cost <= other.cost))
  }

  within + own.filter(rate => rate.transit_days <= days_allowed)
}

fn priced(request: Request, boxes: [List<Text>], waiting: Int) -> Score {
  var score = Score { waiting }
  for at, box in boxes {
    if box.is_empty() { continue }
    rates = rates_to_try(request.rates, locations[at], request.rate_ceiling, request.days_allowed())
    scores = rates.map(rate => score.with_shipment(request, rate, box.size))
    score = scores.min() else panic("a box is only filled where there's a rate")
  }

  score
}

// Stock is scarce and prices are few, so that sets compete and plans tie.
fn small_request(edit rng: Rng) -> Request {
  var lines = List<Line>(), stock = List<Stock>(), rates = List<Rate>()
  products = 1 + rng.below(skus.size)
  for _ in 0..1 + rng.below(6) {
    set = rng.below(6)
    lines.push(Line {
      sku: skus[rng.below(products)],
      quantity: 1 + rng.below(3) / 2,
      set: if set < 4 { "set {set}" } else { none },
    })
  }

  for location in locations {
    for sku in skus {
      if rng.below(5) > 0 {
        stock.push(held(location, sku, rng.below(6) - 1, rng.below(3) / 2))
      }
    }

    for service in 0..(rng.below(6) + 2) / 3 {
      cost = rng.below(6)
      rates.push(Rate { location, service: "{service}", cost, transit_days: 1 + rng.below(6) })
    }
  }

  Request { order: order_of(lines), stock, rates, split_cost: rng.below(2) * rng.below(4) }
}

// Up to six sets of two products, so that many are alike and few fit where they're first tried.
fn crowded_request(edit rng: Rng) -> Request {
  var request = small_request(edit rng), lines = List<Line>()
  for set in 0..3 + rng.below(4) {
    for _ in 0..1 + rng.below(2) {
      lines.push(Line { sku: skus[rng.below(2)], quantity: 1 + rng.below(2), set: "set {set}" })
    }
  }

  if rng.below(2) == 0 { lines.push(loose(skus[0], 1)) }
  request.order.lines = lines
  request
}

type Kind = small | crowded

fn request_of(kind: Kind, seed: u64) -> Request {
  var rng = random.new(seed)
  match kind {
    :small => small_request(edit rng)
    :crowded => crowded_request(edit rng)
  }
}

fn Request.plan(self, search_steps: Int = 1_000_000) -> Plan {
  options = Options { split_cost: @split_cost, search_steps, rate_ceiling: @rate_ceiling }
  sourcing.plan(@order, @stock, @rates, options)
}

fn Request.best(self) -> Score {
  var boxes = List.filled(locations.size, List<Text>())
  best_score(self, pieces_of(@order.lines), edit boxes, 0)
}

fn expect_best_plan(kind: Kind, seed: u64) {
  request = request_of(kind, seed)
  plan = request.plan()
  expect plan.outcome == :best
  expect score_of(request, plan) == request.best()
}

test "no way to ship a small order beats its plan" (kind: Kind, seed: u64) {
  expect_best_plan(kind, seed)
}

test "no way to ship a small order under a ceiling beats its plan" (kind: Kind, seed: u64) {
  request = Request { ..request_of(kind, seed), rate_ceiling: each(1, 3) }
  plan = request.plan()
  expect plan.outcome == :best
  expect score_of(request, plan) == request.best()
}

test "orders that once went wrong" {
  expect_best_plan(:small, 675)  // Two placements tied on dates, and the dearer was chosen.

  // A set was repacked that a later wave also held.
  expect_best_plan(:small, 18_368_832_626_289_790_523)
}

test "a search that's cut short claims no more than it found" (kind: Kind, seed: u64, steps: u16) {
  request = request_of(kind, seed)
  plan = request.plan(steps % 1000)
  got = score_of(request, plan)
  best = request.best()
  match plan.outcome {
    :best => expect got == best
    :maybe_cheaper => expect Score { ..got, cost: best.cost, shipments: best.shipments } == best
    :maybe_sooner => expect got >= best
  }
}

test "no location could do better alone, even if the search is cut short" (
  kind: Kind,
  seed: u64,
  steps: u16,
  depot_cost: u8,
) {
  var request = request_of(kind, seed)
  for sku in skus { request.stock.push(held("depot", sku, 99)) }
  depot = rate("depot", depot_cost % 12, each(3, 4))
  request.rates.push(depot)
  alone = Score {}.with_shipment(request, depot, request.order.lines.sum(line => line.quantity))
  expect score_of(request, request.plan(steps % 1000)) <= alone
}

// `allocate` overrules a routing that doesn't fit, which a plan that's already `maybe_sooner`
// wouldn't show. So this looks at what the search itself asks for.
test "the search never sends sets where they don't fit" (kind: Kind, seed: u64, steps: u16) {
  request = request_of(kind, seed)
  lines = request.order.lines
  ranked = sources.rank(request.order, request.rates)
  options = Options { search_steps: steps % 1000 }
  routing = route.choose(lines, Inventory(request.stock, lines), ranked, options).routing
  for _, home in routing.homes {
    sent = lines.filter(line => line.set is some(name) and routing.homes.get(name) == home)
    expect routing.departures.has(home)
      and can_send(request, home.location, pieces_of(sent).flat_map(it => it))
  }
}

// Small orders are solved before any second look, so this calls its packing directly.
test "juggling only sends sets where they fit" (seed: u64, usable: [Bool; 4]) {
  request = request_of(:crowded, seed)
  lines = request.order.lines
  ranked = sources.rank(request.order, request.rates)
  is_usable = usable[..ranked.size]
  days = Frozen.of(Timetable(ranked))
  for group in groups.split(lines, Inventory(request.stock, lines), ranked, days) {
    first = packing.first_fit(group)
    for wave in group.waves {
      var budget = Budget(1_000_000)
      :packed(homes) =
        juggling.repack(group, first.homes, first.holds, wave, is_usable, edit budget) else continue
      expect packing.leaving_in(wave, homes) == packing.leaving_in(wave, first.homes)
      for source in wave.first..wave.end {
        sent = lines.filter(line => {
          group.sets.find_where(set => line.set == set.name) is some(at) and homes[at] == source
        })

        expect sent.is_empty() or is_usable[source]
        expect can_send(request, ranked[source].rate.location, pieces_of(sent).flat_map(it => it))
      }
    }
  }
}

pub fn has_rival_sets(lines: [Line]) -> Bool {
  in_sets = lines.filter(line => line.set is not none)
  in_sets.any(a => in_sets.any(b => a.sku == b.sku and a.set != b.set))
}

test "the dates are only in doubt if sets share a product" (kind: Kind, seed: u64, steps: u16) {
  request = request_of(kind, seed)
  expect request.plan(steps % 1000).outcome != :maybe_sooner or has_rival_sets(request.order.lines)
}

test "of two loose lines for a product, the earlier is filled first" (seed: u64, set_count: u8) {
  var request = request_of(:small, seed)
  for edit line in request.order.lines[min(set_count % 3, request.order.lines.size)..] {
    line.set = none
  }

  // The line that each loose unit of a product is for, from the first to ship to the last to wait.
  plan = request.plan()
  items = plan.shipments.flat_map(each => each.items) + plan.waiting
  for sku in skus {
    loose_items =
      items.filter(item => item.sku == sku and request.order.lines[item.line].set is none)
    expect loose_items.map(item => item.line).is_sorted()
  }
}

test "the order of the snapshot and the rates makes no difference" (kind: Kind, seed: u64) {
  request = request_of(kind, seed)
  var shuffled = copy request, rng = random.new(seed)
  rng.shuffle(edit shuffled.stock)
  rng.shuffle(edit shuffled.rates)
  expect shuffled.plan() == request.plan()
}

// Small orders hardly use the search's bound, so this has more locations and larger quantities.
// Everything is loose and on time, so that the model only has to try each subset of the locations.
// A large scale makes the bound's floats round away the differences between prices and quantities.
test "no subset of ten locations fills a bulk order for less" (seed: u64) {
  var rng = random.new(seed)
  base_cost = [0, 500, 1 << 58][rng.below(3)]
  scale = [1, 1 << 54][rng.below(2)]
  spread = [1, 3, 500][rng.below(3)]
  rates = List.filled_by(10, at => rate("store {at}", base_cost + rng.below(spread), 1))
  lines = skus.map(sku => loose(sku, (1 + rng.below(15)) * scale + rng.below(2)))
  shelves = rates.map(_ => skus.map(_ => rng.below(2) * rng.below(8) * scale + rng.below(2)))

  var best = Score { waiting: Int.max_value() }
  for subset in 0..1 << rates.size {
    var score = Score {}, left = lines.map(line => line.quantity)
    for at, each in rates {
      if ((subset >> at) & 1) == 0 { continue }
      score.cost += each.cost
      score.shipments += 1
      for sku, units in shelves[at] { left[sku] = max(0, left[sku] - units) }
    }

    score.waiting = left.sum()
    if score < best { best = score }
  }

  var stock = List<Stock>()
  for at, each in rates {
    for sku, units in shelves[at] { stock.push(held(each.location, skus[sku], units)) }
  }

  request = Request { order: order_of(lines), stock, rates, split_cost: 0 }
  expect score_of(request, request.plan()) == best
}
