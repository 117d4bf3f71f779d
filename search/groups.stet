// Splits an order into groups of products that don't compete with each other for stock.
//
// Two products are in the same group if a chain of matched sets links them, so most groups are one
// product with no sets. From here on, a source is its position in the ranked list.
import graph { UnionFind }
import ../inventory { Departure, Inventory }
import ../request { Line }
import ../sources { Source }
import ./timetable { Timetable }

pub data Group {
  products: List<Product>,
  // The largest come first, since they're the hardest to fit, and twins are side by side.
  sets: List<MatchedSet>,
  waves: List<Wave>,
  days: Frozen<Timetable>,
  // For each wave, whether a set that leaves in it might use the stock of an earlier one.
  uses_older: List<Bool>,
}

// The sources from `first` up to `end`, which are all equally late.
pub data Wave { days_late: Int, first: Size, end: Size }

pub fn Wave.has(self, source: Size) -> Bool { @first <= source < @end }

pub data Product {
  // The units on all of its lines, and on those that aren't in a set.
  ordered: Int,
  loose: Int,
  // What each source can give, if its location sends none on another day.
  spare: List<Int>,
  // What each wave can give that no earlier one can, up to `ordered`.
  spare_by_wave: List<Int> = [],
}

pub data MatchedSet {
  name: Text,
  // Each product appears once, by its position in the group.
  parts: List<Part>,
  // The sources that have all of it, if nothing else is taken, and that it might be worth waiting
  // for.
  suppliers: List<Size>,
  // Whether the set before it has the same parts. Swapping twins changes nothing, so the searches
  // never send one from an earlier source than the twin before it.
  is_twin: Bool = false,
  // The first wave by which there's stock for it and for the twins before it.
  soonest_wave: Size? = none,
}

pub data Part { product: Size, quantity: Int }

Part is Ordered

// The source that each of a group's sets leaves from, or none if it waits.
pub type Homes = List<Size?>

pub fn Group.source_count(self) -> Size { @products[0].spare.size }

// How many steps it takes to look at each product and each part of a set in this many places.
// Making the lists for one is worth about ten more.
pub fn Group.steps_over(self, places: Size) -> Int {
  (@products.size + @sets.sum(set => set.parts.size)) * (places + 10)
}

pub fn Group.wave_of(self, source: Size) -> Size {
  @waves.partition_point(wave => wave.end <= source)
}

pub fn Group.fresh(self, product: Size, source: Size) -> Int {
  @days.value.fresh(@products[product].spare, source)
}

// Whether this set might need stock from an earlier wave, to leave from this source.
pub fn Group.may_hold_back(self, set: MatchedSet, source: Size) -> Bool {
  sooner = @days.value.sooner(source) else return false
  set.parts.any(part => {
    product = @products[part.product]
    product.spare[sooner] > 0 and @fresh(part.product, source) < product.ordered - product.loose
  })
}

// How many of this set a source could send that its location couldn't before.
fn Group.new_copies(self, set: MatchedSet, source: Size) -> Int {
  copies = set.copies(product => @products[product].spare[source])
  previous = @days.previous[source] else return copies
  copies - set.copies(product => @products[product].spare[previous])
}

pub fn MatchedSet.copies(self, units_of: fn(Size) -> Int) -> Int {
  var copies = Int.max_value()
  for part in @parts { copies = min(copies, units_of(part.product) / part.quantity) }
  copies
}

pub fn split(
  lines: [Line],
  inventory: Inventory,
  sources: [Source],
  days: Frozen<Timetable>,
) -> List<Group> {
  var links = UnionFind(), first_with_sku = Map<Text, Size>(), first_in_set = Map<Text, Size>()
  for at, line in lines {
    _ = links.union(at, first_with_sku.get_or_insert(line.sku, at))
    if line.set is some(name) { _ = links.union(at, first_in_set.get_or_insert(name, at)) }
  }

  var linked = Map<Size, List<Line>>()
  for at, line in lines { linked.get_or_insert(links.find(at), []).push(line) }
  waves = waves_of(sources)
  departures = sources.map(source => source.departure())
  linked.map((_, members) => group_of(members, inventory, departures, waves, days))
}

fn waves_of(sources: [Source]) -> List<Wave> {
  var waves = List<Wave>(), first = 0
  for run in sources.chunks_by(source => source.days_late) {
    waves.push(Wave { days_late: run[0].days_late, first, end: first + run.size })
    first += run.size
  }

  waves
}

fn group_of(
  lines: [Line],
  inventory: Inventory,
  departures: [Departure],
  waves: [Wave],
  days: Frozen<Timetable>,
) -> Group {
  var products = List<Product>(), parts_by_set = Map<Text, Map<Size, Int>>()
  for sku, wanted in lines.group_by(line => line.sku) {
    for line in wanted {
      name = line.set else continue
      parts_by_set.get_or_insert(name, Map()).get_or_insert(products.size, 0) += line.quantity
    }

    // No order has more units than an Int holds, so any more are of no use.
    spare = departures.map(from => {
      Int(min(inventory.left(from.location, sku, from.day), i128(Int.max_value())))
    })

    products.push(product_of(wanted, spare))
  }

  var sets = parts_by_set.map((name, quantities) => set_of(name, quantities, products, days.value))
  sets.sort_by(set => (-set.parts.sum(part => part.quantity), set.parts[..]))
  var group = Group { products, sets, waves, days, uses_older: List.filled(waves.size, false) }
  group.defer_idle_parts()
  group.count_by_wave()
  group.mark_twins()
  group.mark_waves_that_use_older()
  group
}

// A product that's only in sets is no use to anything until its location could send one of them.
// Counting it as fresh from then on means that it needn't be held back, which leaves far less to
// search.
fn Group.defer_idle_parts(edit self) {
  if @sets.is_empty() or @days.repeats.is_empty() { return }

  var is_useful = @products.map(product => List.filled(@source_count(), product.loose > 0))
  for set in @sets {
    for part in set.parts {
      for source in set.suppliers { is_useful[part.product][source] = true }
    }
  }

  for at, edit product in @products {
    for source, previous in @days.previous {
      if is_useful[at][source] or @days.next[source] is none { continue }
      product.spare[source] = if previous is some(earlier) { product.spare[earlier] } else { 0 }
    }
  }
}

fn Group.mark_twins(edit self) {
  // The twins so far have taken `taken` copies from the supplier at `next`, and all that the
  // suppliers before it have.
  var next = 0, taken = 0
  for at in 0..@sets.size {
    is_twin = at > 0 and @sets[at].parts == @sets[at - 1].parts
    @sets[at].is_twin = is_twin
    if not is_twin { (next, taken) = (0, 0) }

    while @sets[at].suppliers.get(next) is some(supplier)
        and taken == @new_copies(@sets[at], supplier) {
      (next, taken) = (next + 1, 0)
    }

    source = @sets[at].suppliers.get(next) else continue
    @sets[at].soonest_wave = @wave_of(source)
    taken += 1
  }
}

fn Group.mark_waves_that_use_older(edit self) {
  for set in @sets {
    if set.is_twin { continue }
    for source in set.suppliers {
      if @may_hold_back(set, source) { @uses_older[@wave_of(source)] = true }
    }
  }
}

fn Group.count_by_wave(edit self) {
  days = @days.value
  for edit product in @products {
    product.spare_by_wave = @waves.map(wave => {
      var units: i128 = 0
      for source in wave.first..wave.end {
        if days.is_fullest[source] { units += days.fresh(product.spare, source) }
      }

      Int(min(units, i128(product.ordered)))
    })
  }
}

fn product_of(lines: [Line], take spare: List<Int>) -> Product {
  ordered = lines.sum(line => line.quantity)
  loose = lines.sum(line => if line.set is none { line.quantity } else { 0 })
  Product { ordered, loose, spare }
}

fn set_of(
  name: Text,
  quantities: Map<Size, Int>,
  products: [Product],
  days: Timetable,
) -> MatchedSet {
  parts = quantities.map((product, quantity) => Part { product, quantity })
  var suppliers = List<Size>()
  for source in 0..products[parts[0].product].spare.size {
    if parts.any(part => products[part.product].spare[source] < part.quantity) { continue }
    if days.sooner(source) is some(sooner)
        and not parts.any(part => products[part.product].gains(sooner, source)) {
      continue
    }

    suppliers.push(source)
  }

  MatchedSet { name, parts, suppliers: suppliers }
}

// Whether a location gets more of this between two of its sources, while it's short of the order.
fn Product.gains(self, sooner: Size, later: Size) -> Bool {
  @spare[sooner] < min(@spare[later], @ordered)
}
