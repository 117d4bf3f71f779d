// Fills the box that leaves one location on one day.
import ./inventory { Departure, Inventory }
import ./kits { Kit, are_kits_of, units_in_set }
import ./request { Line }

// Some units of one line. `line` is its position in the order, from 0.
pub data Item { line: Size, sku: Text, quantity: Int }

pub spec fn units_of_line(items: [Item], line: Int) -> Int {
  items.sum(item => if item.line == line { item.quantity } else { 0 })
}

pub spec fn units_of_sku(items: [Item], sku: Text) -> Int {
  items.sum(item => if item.sku == sku { item.quantity } else { 0 })
}

// Whether each item is at least one unit of what its line asked for.
pub spec fn were_ordered(items: [Item], lines: [Line]) -> Bool {
  every item in items {
    item.quantity >= 1 and item.line < lines.size and item.sku == lines[item.line].sku
  }
}

spec fn are_matched(a: Line, b: Line) -> Bool { a.set is not none and a.set == b.set }

// Whether these items have all of each matched set, or none of it.
pub spec fn keeps_sets_whole(items: [Item], lines: [Line]) -> Bool {
  every i in 0..lines.size, j in 0..lines.size {
    if are_matched(lines[i], lines[j]) and units_of_line(items, i) != 0 {
      units_of_line(items, j) == lines[j].quantity
    }
  }
}

pub spec fn are_all_in_sets(items: [Item], lines: [Line]) -> Bool {
  every at, line in lines { line.set is not none or units_of_line(items, at) == 0 }
}

// What hasn't been put in a box yet: the units of each line, and the spare stock.
pub data Remains { units: List<Int>, stock: Inventory }

// Whether there's a count for each line, and each matched set is all there or all gone.
pub spec fn Remains.is_from(self, lines: [Line]) -> Bool {
  @units.size == lines.size
    and (every at, line in lines { line.quantity >= 1 and @units[at] >= 0 })
    and every i in 0..lines.size, j in 0..lines.size {
      if are_matched(lines[i], lines[j]) and @units[i] != 0 { @units[j] == lines[j].quantity }
    }
}

// Whether these items, taken for this departure, are all that has gone since `before`.
pub spec fn Remains.follows(self, before: Remains, items: [Item], from: Departure) -> Bool {
  @units.size == before.units.size
    and (every at in 0..@units.size { @units[at] + units_of_line(items, at) == before.units[at] })
    and every place: Text, sku: Text, day: Int {
      taken = if place == from.location and day >= from.day { units_of_sku(items, sku) } else { 0 }
      @stock.left(place, sku, day) + taken == before.stock.left(place, sku, day)
    }
}

// Whether a location has a unit of this line to spare, or all of the set that it's in.
pub spec fn Remains.could_send(self, lines: [Line], line: Line, from: Departure) -> Bool {
  name = line.set else return @stock.can_spare(from, line.sku, 1)
  @can_spare_set(lines, name, from)
}

spec fn Remains.can_spare_set(self, lines: [Line], name: Text, from: Departure) -> Bool {
  every sku: Text { @stock.can_spare(from, sku, units_in_set(lines, name, sku)) }
}

pub proof fn taking_frees_nothing(
  after: Remains,
  before: Remains,
  lines: [Line],
  items: [Item],
  from: Departure,
) {
  require after.follows(before, items, from), were_ordered(items, lines)
  claim every name: Text, other: Departure {
    if after.can_spare_set(lines, name, other) { before.can_spare_set(lines, name, other) }
  }

  claim every line in lines, other: Departure {
    if after.could_send(lines, line, other) { before.could_send(lines, line, other) }
  }
}

// Takes from one location all that it can give. The sets that were sent there go first, since a
// loose line could use up one of their parts. Any other set only gets what nothing else wanted.
pub fn Remains.pick(
  edit self,
  lines: [Line],
  kits: [Kit],
  homes: Map<Text, Departure>,
  from: Departure,
) -> List<Item> {
  proved require @is_from(lines), are_kits_of(kits, lines)
  claim @is_from(lines), @follows(old self, result, from), were_ordered(result, lines)
  claim keeps_sets_whole(result, lines)
  claim every at, line in lines { @units[at] == 0 or not @could_send(lines, line, from) }

  var items = @pick_sent(lines, kits, homes, from)
  items.append(@pick_loose(lines, from))
  items.append(@pick_sets(lines, kits, from, _ => true))
  items
}

// Takes just the sets that were sent there.
pub fn Remains.pick_sent(
  edit self,
  lines: [Line],
  kits: [Kit],
  homes: Map<Text, Departure>,
  from: Departure,
) -> List<Item> {
  proved require @is_from(lines), are_kits_of(kits, lines)
  claim @is_from(lines), @follows(old self, result, from), were_ordered(result, lines)
  claim keeps_sets_whole(result, lines), are_all_in_sets(result, lines)

  @pick_sets(lines, kits, from, name => homes.get(name) == from)
}

fn Remains.pick_sets(
  edit self,
  lines: [Line],
  kits: [Kit],
  from: Departure,
  may_take: pure fn(Text) -> Bool,
) -> List<Item> {
  proved require @is_from(lines), every kit in kits { kit.is_from(lines) }
  claim @is_from(lines), @follows(old self, result, from), were_ordered(result, lines)
  claim keeps_sets_whole(result, lines), are_all_in_sets(result, lines)
  claim every kit in kits {
    not (@has(kit) and may_take(kit.name) and @can_spare_set(lines, kit.name, from))
  }

  var items = List<Item>()
  for at, kit in kits {
    invariant @is_from(lines), @follows(old self, items, from), were_ordered(items, lines)
    invariant every seen in kits[..at] {
      not (@has(seen) and may_take(seen.name) and @can_spare_set(lines, seen.name, from))
    }

    if @has(kit) and may_take(kit.name) and kit.fits(@stock, from) {
      spec before = self
      @take_kit(lines, kit, from)
      proof taking_frees_nothing(self, before, lines, kit.items, from)
      items.extend(kit.items)
    }
  }

  items
}

fn Remains.has(self, kit: Kit) -> Bool { @units[kit.items[0].line] > 0 }

fn Remains.take_kit(edit self, lines: [Line], kit: Kit, from: Departure) {
  proved require @is_from(lines), kit.is_from(lines), @has(kit), kit.fits(@stock, from)
  claim @is_from(lines), @follows(old self, kit.items, from)

  for at, item in kit.items {
    invariant @follows(old self, kit.items[..at], from)

    prove units_of_sku(kit.items[..at], item.sku) + item.quantity
      <= units_of_sku(kit.items, item.sku)
    @stock.draw(from, item.sku, item.quantity)
    @units[item.line] -= item.quantity
  }
}

fn Remains.pick_loose(edit self, lines: [Line], from: Departure) -> List<Item> {
  proved require @is_from(lines)
  claim @is_from(lines), @follows(old self, result, from), were_ordered(result, lines)
  claim every at, line in lines {
    if line.set is none {
      @units[at] == 0 or not @stock.can_spare(from, line.sku, 1)
    } else {
      units_of_line(result, at) == 0
    }
  }

  var items = List<Item>()
  for at, line in lines {
    if line.set is not none or @units[at] == 0 { continue }
    quantity = Int(min(@units[at], @stock.spare(from, line.sku)))
    if quantity == 0 { continue }
    @stock.draw(from, line.sku, quantity)
    items.push(Item { line: at, sku: line.sku, quantity })
    @units[at] -= quantity
  }

  items
}

pub fn items_left(lines: [Line], left: [Int]) -> List<Item> {
  proved require left.size == lines.size, every units in left { units >= 0 }
  claim were_ordered(result, lines)
  claim every at in 0..lines.size { units_of_line(result, at) == left[at] }

  var items = List<Item>()
  for at, line in lines {
    invariant every i in 0..lines.size {
      units_of_line(items, i) == if i < at { left[i] } else { 0 }
    }

    if left[at] > 0 {
      items.push(Item { line: at, sku: line.sku, quantity: left[at] })
    }
  }

  items
}
