import ./helpers { held, in_set, loose, march, order_of, rate }
import ./request { Line }

fn planned(lines: [Line], stock: [Stock], rates: [Rate]) -> Plan {
  plan(order_of(lines), stock, rates)
}

// Writes a plan as "leeds: 2 mug, 1 pot; waits: 1 mug".
fn Plan.summary(self) -> Text {
  var parts = @shipments.map(each => "{each.source.rate.location}: {listed(each.items)}")
  if not @waiting.is_empty() { parts.push("waits: {listed(@waiting)}") }
  parts.join("; ")
}

fn listed(items: [Item]) -> Text { items.map(item => "{item.quantity} {item.sku}").join(", ") }

test "an empty order has an empty plan" {
  expect planned([], [held("leeds", "mug", 1)], [rate("leeds", 500, 1)]).summary() == ""
}

test "stock at a location with no rate can't be shipped" {
  lines = [loose("mug", 1), in_set("tea", "mug", 2)]
  expect planned(lines, [held("leeds", "mug", 9)], []).summary() == "waits: 1 mug, 2 mug"
}

test "faulty rows hold up only the orders for their product" {
  stock = [held("leeds", "pot", 1, -1), held("leeds", "pot", 2), held("leeds", "mug", 1)]
  rates = [rate("leeds", 500, 1)]
  expect planned([loose("mug", 1)], stock, rates).summary() == "leeds: 1 mug"
  expect planned([loose("pot", 1)], stock, rates) fails :negative_protected("leeds", "pot")
}

test "names that differ in case or spacing are different" {
  other = each("Leeds", "leeds ")
  rates = [rate("leeds", 500, 1)]
  expect planned([loose("mug", 1)], [held(other, "mug", 1)], rates).summary() == "waits: 1 mug"
  expect planned([loose("Mug", 1)], [held("leeds", "mug", 1)], rates).summary() == "waits: 1 Mug"
}

test "a larger set is sent late, if a smaller one would otherwise have to wait" {
  lines = [
    in_set("big", "cup", 2),
    in_set("big", "pot", 1),
    in_set("small", "cup", 1),
    in_set("small", "mug", 1),
  ]
  stock = [
    held("leeds", "cup", 2),
    held("leeds", "pot", 1),
    held("leeds", "mug", 1),
    held("hull", "cup", 2),
    held("hull", "pot", 1),
  ]
  got = planned(lines, stock, [rate("leeds", 500, 1), rate("hull", 500, 9)])
  expect got.summary() == "leeds: 1 cup, 1 mug; hull: 2 cup, 1 pot"
}

test "protected stock stays on the shelf, even if the order has to wait" {
  got = planned([loose("mug", 4)], [held("leeds", "mug", 5, 2)], [rate("leeds", 500, 1)])
  expect got.summary() == "leeds: 3 mug; waits: 1 mug"
}

test "the promise is kept, however cheap a late shipment is" {
  stock = [held("leeds", "mug", 1), held("york", "mug", 1)]
  got = planned([loose("mug", 1)], stock, [rate("leeds", 1, 4), rate("york", 99_000, 3)])
  expect got.summary() == "york: 1 mug"
  expect got.cost == 99_000 and got.shipments[0].source.arrives == march(4)
}

test "what can't be on time arrives as soon as it can" {
  stock = [held("leeds", "mug", 1), held("york", "mug", 2), held("hull", "mug", 2)]
  rates = [rate("leeds", 900, 3), rate("york", 100, 9), rate("hull", 800, 5)]
  got = planned([loose("mug", 2)], stock, rates)
  expect got.summary() == "leeds: 1 mug; hull: 1 mug"
  expect got.shipments.map(each => each.source.days_late) == [0, 2]
}

test "a matched set waits unless one place can spare all of it" {
  lines = [in_set("tea", "cup", 2), in_set("tea", "pot", 1)]
  stock = [held("leeds", "cup", 2), held("york", "cup", 2, 1), held("york", "pot", 1)]
  rates = [rate("leeds", 500, 1), rate("york", 500, 1), rate("hull", 900, 9)]
  expect planned(lines, stock, rates).summary() == "waits: 2 cup, 1 pot"

  more = stock[..] + [held("hull", "cup", 2), held("hull", "pot", 1)]
  expect planned(lines, more, rates).summary() == "hull: 2 cup, 1 pot"
}

test "a set that has the same product on two lines needs both at one place" {
  lines = [in_set("pair", "lamp", 1), in_set("pair", "lamp", 1)]
  stock = [held("leeds", "lamp", 1), held("york", "lamp", 2)]
  rates = [rate("leeds", 100, 1), rate("york", 500, 1)]
  expect planned(lines, stock, rates).summary() == "york: 1 lamp, 1 lamp"
}

test "the largest numbers don't overflow" {
  most = Int.max_value()
  stock = [held("leeds", "mug", most), held("york", "mug", most), held("york", "pot", 1)]
  rates = [rate("leeds", most, 900), rate("york", most, 901)]
  expect planned([loose("mug", most)], stock, rates).cost == most
  expect planned([loose("mug", 1), loose("pot", 1)], stock, rates) fails :too_costly
}

// The desk set fits at either store, but the bed set needs the only lamp in Leeds.
fn competing_sets(options: Options) -> Plan {
  lines = [
    in_set("desk", "lamp", 1),
    in_set("desk", "desk", 2),
    in_set("bed", "lamp", 1),
    in_set("bed", "bed", 1),
  ]

  stock = [
    held("leeds", "lamp", 1),
    held("leeds", "desk", 2),
    held("leeds", "bed", 1),
    held("york", "lamp", 1),
    held("york", "desk", 2),
  ]

  plan(order_of(lines), stock, [rate("leeds", 100, 1), rate("york", 900, 1)], options)
}

test "a set makes way for one that has nowhere else to go" {
  got = competing_sets(Options {})
  expect got.summary() == "leeds: 1 lamp, 1 bed; york: 1 lamp, 2 desk"
  expect got.outcome == :best
}

test "a search that's cut short says so" {
  got = competing_sets(Options { search_steps: 0 })
  expect got.summary() == "leeds: 1 lamp, 2 desk; waits: 1 lamp, 1 bed"
  expect got.outcome == :maybe_sooner
  expect competing_sets(Options { search_steps: -1 }) fails :negative_search_steps
}

// The two stores have one item each, for 300 a shipment, and the warehouse has both.
fn mug_and_pot(warehouse_cost: Int, options: Options = Options {}) -> Plan {
  stock = [
    held("leeds", "mug", 1),
    held("york", "pot", 1),
    held("depot", "mug", 9),
    held("depot", "pot", 9),
  ]

  rates = [rate("leeds", 300, 1), rate("york", 300, 1), rate("depot", warehouse_cost, 3)]
  plan(order_of([loose("mug", 1), loose("pot", 1)]), stock, rates, options)
}

test "an order is split only if that's cheaper" {
  expect mug_and_pot(each(599, 600)).summary() == "depot: 1 mug, 1 pot"
  expect mug_and_pot(601).summary() == "leeds: 1 mug; york: 1 pot"
}

test "a split has to save more than the split cost, which isn't part of the price" {
  expect mug_and_pot(800, Options { split_cost: 200 }).summary() == "depot: 1 mug, 1 pot"
  expect mug_and_pot(801, Options { split_cost: 200 }).cost == 600
}

test "a search for savings that's cut short still keeps the promise" {
  got = mug_and_pot(599, Options { search_steps: 0 })
  expect got.summary() == "depot: 1 mug, 1 pot"
  expect got.outcome == :maybe_cheaper
}

test "sets that don't fit together get another source, though the totals were enough" {
  lines = [in_set("a", "tile", 3), in_set("b", "tile", 2), in_set("c", "tile", 2)]
  stock = [held("leeds", "tile", 6), held("york", "tile", 1), held("hull", "tile", 2)]
  rates = [rate("leeds", 100, 1), rate("york", 100, 1), rate("hull", 900, 1)]
  expect planned(lines, stock, rates).summary() == "leeds: 3 tile, 2 tile; hull: 2 tile"
}

// Only one of the desk and bed sets can have the lamp in Leeds. York could send the desk set, and
// Hull the bed set. Every name begins with `room`, so that an order can have several of these.
fn rival_sets(room: Str, desks: Int = 1) -> (List<Line>, List<Stock>) {
  lines: List<Line> = [
    in_set("{room}desk", "{room}lamp", 1),
    in_set("{room}desk", "{room}desk", desks),
    in_set("{room}bed", "{room}lamp", 1),
    in_set("{room}bed", "{room}bed", 1),
  ]

  stock: List<Stock> = [
    held("leeds", "{room}lamp", 1),
    held("leeds", "{room}desk", desks),
    held("leeds", "{room}bed", 1),
    held("{room}york", "{room}lamp", 1),
    held("{room}york", "{room}desk", desks),
    held("{room}hull", "{room}lamp", 1),
    held("{room}hull", "{room}bed", 1),
  ]

  (lines, stock)
}

test "if only one of two sets can be on time, the cheaper late shipment is chosen" {
  (lines, stock) = rival_sets("")
  rates = [rate("leeds", 100, 1), rate("york", 200, 5), rate("hull", 900, 5)]
  expect planned(lines, stock, rates).summary() == "leeds: 1 lamp, 1 bed; york: 1 lamp, 1 desk"
}

test "the cheaper late shipment is chosen for each of several pairs of sets" {
  var lines = List<Line>(), stock = List<Stock>(), rates: List<Rate> = [rate("leeds", 100, 1)]
  for room in ["attic ", "study ", "den "] {
    (wanted, shelves) = rival_sets(room)
    lines.append(wanted)
    stock.append(shelves)
    york_cost = each(200, 900)
    rates.extend([rate("{room}york", york_cost, 5), rate("{room}hull", 1100 - york_cost, 5)])
  }

  got = planned(lines, stock, rates)
  expect got.cost == 100 + 3 * 200 and got.outcome == :best
}

test "two units that are very late are better than three that are a day late" {
  (lines, stock) = rival_sets("", desks: 2)
  rates = [rate("leeds", 100, 1), rate("york", 100, 4), rate("hull", 900, 30)]
  expect planned(lines, stock, rates).summary() == "leeds: 1 lamp, 2 desk; hull: 1 lamp, 1 bed"
}

test "sets that are too hard to place don't use up the steps of those that are easy" {
  var lines = List.filled_by(20, at => in_set("floor {at}", "tile", 20 + 2 * at))
  var stock = List.filled_by(8, at => held("store {at}", "tile", 81))
  var rates = List.filled_by(8, at => rate("store {at}", 100, 1))

  // Hull has no rate, so the bed set waits unless a search moves the desk set to York.
  (wanted, shelves) = rival_sets("", desks: 2)
  lines.append(wanted)
  stock.append(shelves)
  rates.extend([rate("leeds", 100, 1), rate("york", 900, 1)])
  got = plan(order_of(lines), stock, rates, Options { search_steps: each(1000, 2000, 5000) })
  expect got.outcome == :maybe_sooner
  expect got.waiting.all(item => item.sku == "tile")
}

test "forty copies of a set are planned exactly, though thirty stores can each send only one" {
  lines = List.filled_by(40, at => in_set("pair {at}", "lamp", 2))
  stock = List.filled_by(30, at => held("store {at}", "lamp", 3))
  rates = List.filled_by(30, at => rate("store {at}", 100 + at, 1 + at % 6))
  short = planned(lines, stock, rates)
  expect short.outcome == :best and short.shipments.size == 30 and short.waiting.size == 10

  enough = planned(lines[..10], stock, rates)
  expect enough.outcome == :best
  expect enough.cost == 1000 + 0 + 1 + 2 + 6 + 7 + 8 + 12 + 13 + 14 + 18
}

// Each room is a set, of a pair of lamps and a shade that no other room has. Each of forty stores
// has every shade, but only three lamps. Store 0 is the cheapest, and they're all on time.
fn rooms(count: Size) -> (List<Line>, List<Stock>, List<Rate>) {
  var lines = List<Line>(), stock = List.filled_by(40, at => held("store {at}", "lamp", 3))
  for room in 0..count {
    lines.extend([in_set("room {room}", "lamp", 2), in_set("room {room}", "shade {room}", 1)])
    stock.append(List.filled_by(40, at => held("store {at}", "shade {room}", 1)))
  }

  (lines, stock, List.filled_by(40, at => rate("store {at}", 500 + at, 1)))
}

test "sets that any store could send make way for one that only the cheapest store has" {
  (lines, stock, rates) = rooms(5)
  bed = [in_set("bed", "lamp", 2), in_set("bed", "bed", 1)]
  got = planned(lines + bed, stock + [held("store 0", "bed", 1)], rates)
  expect got.waiting.is_empty() and got.outcome == :best
}

test "six sets aren't split between six stores, if the depot would send them all for less" {
  (lines, stock, rates) = rooms(6)
  depot = Set.of(lines.map(line => line.sku)).map(sku => held("depot", sku, 99))
  got = planned(lines, stock + depot, rates + [rate("depot", 2400, 1)])
  expect got.cost == 2400 and got.shipments.size == 1
}

test "a depot that lacks one set still sends the others, if that's cheaper" {
  (lines, stock, rates) = rooms(7)
  depot = Set.of(lines[2..].map(line => line.sku)).map(sku => held("depot", sku, 99))
  got = planned(lines, stock + depot, rates + [rate("depot", 2400, 1)])
  expect got.cost == 2400 + 500 and got.outcome == :best
}
