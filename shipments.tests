import ./checks
import ./helpers { due, held, in_set, leaving, loose, march, order_of, rate }
import ./request { Receipt, Stock }
import ./search/route { Choice }
import ./sources

fn routing_of(homes: [(Text, Text)], locations: [Text] = ["leeds", "york"]) -> Routing {
  Routing {
    departures: Set.of(locations.map(location => leaving(location))),
    homes: Map.of(homes, ((set, location)) => (set, leaving(location))),
  }
}

// Leeds is ranked before York, and both are on time. Hull is the cheapest, and late.
fn allocated(
  lines: [Line],
  stock: [Stock],
  routing: Routing = routing_of([]),
  receipts: [Receipt] = [],
) -> Allocation {
  rates = [rate("leeds", 500, 1), rate("york", 600, 1), rate("hull", 1, 4)]
  order = order_of(lines)
  request = checks.accept(order, stock, rates, receipts: receipts)
  allocate(lines, Inventory(request), sources.rank(request), routing, march(1).day_number())
}

fn item(line: Size, sku: Str, quantity: Int) -> Item { Item { line, sku, quantity } }

test "a line is split between locations, and the rest waits" {
  got = allocated([loose("mug", 9)], [held("leeds", "mug", 5, 2), held("york", "mug", 4)])
  expect got.shipments.map(each => each.items) == [[item(0, "mug", 3)], [item(0, "mug", 4)]]
  expect got.waiting == [item(0, "mug", 2)]
}

test "lines for the same product share its stock, and the earlier one is filled first" {
  got = allocated([loose("mug", 2), loose("mug", 2)], [held("york", "mug", 3)])
  expect got.shipments.map(each => each.items) == [[item(0, "mug", 2), item(1, "mug", 1)]]
  expect got.waiting == [item(1, "mug", 1)]
}

test "a loose line doesn't take a part that a set needs" {
  lines = [loose("cup", 2), in_set("tea", "cup", 1), in_set("tea", "pot", 1)]
  got = allocated(lines, [held("york", "cup", 2), held("york", "pot", 1)], routing_of([
    ("tea", "york"),
  ]))
  expect got.shipments[0].items == [item(0, "cup", 1), item(1, "cup", 1), item(2, "pot", 1)]
  expect got.waiting == [item(0, "cup", 1)]
}

test "a set with no home waits whole" {
  got = allocated([in_set("tea", "cup", 2), in_set("tea", "pot", 1)], [held("york", "cup", 2)])
  expect got.shipments.is_empty()
  expect got.waiting == [item(0, "cup", 2), item(1, "pot", 1)]
}

test "a set that's sent where it doesn't fit waits whole, and the plan isn't called the best" {
  lines = [in_set("tea", "pot", 1), in_set("tea", "cup", 1), in_set("tea", "cup", 1)]
  choice = Choice { routing: routing_of([("tea", "york")]), outcome: :best }
  short = allocated(lines, [held("york", "pot", 1), held("york", "cup", 1)], choice.routing)
  expect short.shipments.is_empty() and short.waiting.size == 3
  expect choice.outcome_for(lines, short) == :maybe_sooner

  enough = allocated(lines, [held("york", "pot", 1), held("york", "cup", 2)], choice.routing)
  expect enough.waiting.is_empty()
  expect choice.outcome_for(lines, enough) == :best
}

fn Allocation.locations(self) -> List<Text> { @shipments.map(each => each.source.rate.location) }

test "a location that wasn't chosen ships nothing that the chosen ones have as soon" {
  lines = [loose("mug", 2)]
  routing = routing_of([], ["york"])
  got = allocated(lines, [held("leeds", "mug", 2), held("york", "mug", 2)], routing)
  expect got.locations() == ["york"] and routing.was_followed(lines, got)
}

test "a routing that would make a unit late, or leave it waiting, is overruled" {
  lines = [loose("mug", 2)]
  stock = [held("leeds", "mug", 2), held("york", "mug", 1), held("hull", "mug", 2)]
  routing = routing_of([], if each(true, false) { ["york", "hull"] } else { ["york"] })
  got = allocated(lines, stock, routing)
  expect got.locations() == ["york", "leeds"] and got.waiting.is_empty()
  expect not routing.was_followed(lines, got)
}

test "a routing that would make a set late, or leave it waiting, is overruled" {
  lines = [in_set("tea", "cup", 2), in_set("tea", "pot", 1)]
  stock = [
    held("york", "cup", 2),
    held("york", "pot", 1),
    held("hull", "cup", 2),
    held("hull", "pot", 1),
  ]
  home = each("hull", "leeds", "nowhere")
  routing =
    routing_of(if home == "nowhere" { [] } else { [("tea", home)] }, ["leeds", "york", "hull"])
  got = allocated(lines, stock, routing)
  expect got.locations() == ["york"] and got.waiting.is_empty()
  expect not routing.was_followed(lines, got)
}

test "a set that wasn't sent to a location doesn't take what a loose line needs there" {
  lines = [in_set("pair", "cup", 2), loose("cup", 1)]
  got = allocated(lines, [held("york", "cup", 2)])
  expect got.waiting == [item(0, "cup", 2)]
}

// The day of March that each shipment leaves, and the lines that are in it.
fn Allocation.days(self) -> List<(Int, List<Size>)> {
  @shipments.map(each => (Int(each.source.leaves.day), each.items.map(item => item.line)))
}

fn from_leeds(days: [Int], tea_day: Int) -> Routing {
  Routing {
    departures: Set.of(days.map(day => leaving("leeds", day))),
    homes: Map.of_pairs([("tea", leaving("leeds", tea_day))]),
  }
}

test "stock on hand travels with a receipt, but doesn't wait for one that it has no use for" {
  stock = [held("leeds", "mug", 3)]
  receipts = [due("leeds", "mug", 9, 2)]
  expect allocated([loose("mug", 4)], stock, from_leeds([2], 2), receipts).days() == [(2, [0])]
  expect allocated([loose("mug", 3)], stock, from_leeds([2], 2), receipts).days() == [(1, [0])]
}

test "a part is kept for a set that leaves later" {
  lines = [loose("cup", 1), in_set("tea", "cup", 1), in_set("tea", "pot", 1)]
  got = allocated(lines, [held("leeds", "cup", 1)], from_leeds([8], 8), [due("leeds", "pot", 1, 8)])
  expect got.days() == [(8, [1, 2])] and got.waiting == [item(0, "cup", 1)]
}

test "a routing that keeps a whole set on the shelf while it gets later is overruled" {
  lines = [loose("mug", 1), in_set("tea", "cup", 1), in_set("tea", "pot", 1)]
  receipts = [due("leeds", "pot", 1, 8), due("leeds", "mug", 1, 9)]
  routing = from_leeds([9], 9)
  got = allocated(lines, [held("leeds", "cup", 1)], routing, receipts)
  expect got.days() == [(8, [1, 2]), (9, [0])] and not routing.was_followed(lines, got)
}

test "a part isn't kept for a set that's overruled, and leaves from somewhere else" {
  lines = [loose("cup", 1), in_set("tea", "cup", 1), in_set("tea", "pot", 1)]
  stock = [held("leeds", "cup", 1), held("hull", "cup", 2), held("hull", "pot", 1)]
  got = allocated(lines, stock, from_leeds([8], 8), [due("leeds", "pot", 1, 8)])
  expect got.locations() == ["leeds", "hull"] and got.days() == [(1, [0]), (1, [1, 2])]
}
