// Fills the box that leaves one location.
import ./inventory { Inventory }
import ./request { Line }

// Some units of one line. `line` is its position in the order, from 0.
pub data Item { line: Size, sku: Text, quantity: Int }

pub spec fn units_of_line(items: [Item], line: Int) -> Int {
  items.sum(item => if item.line == line { item.quantity } else { 0 })
}

pub spec fn units_of_sku(items: [Item], sku: Text) -> Int {
  items.sum(item => if item.sku == sku { item.quantity } else { 0 })
}

// Whether each item is at least one unit of what its line asked for.
pub spec fn were_ordered(items: [Item], lines: [Line]) -> Bool {
  every item in items {
    item.quantity >= 1 and item.line < lines.size and item.sku == lines[item.line].sku
  }
}

pub spec fn are_matched(a: Line, b: Line) -> Bool { a.set is not none and a.set == b.set }

// Whether these items have all of each matched set, or none of it.
pub spec fn keeps_sets_whole(items: [Item], lines: [Line]) -> Bool {
  every i in 0..lines.size, j in 0..lines.size {
    if are_matched(lines[i], lines[j]) and units_of_line(items, i) != 0 {
      units_of_line(items, j) == lines[j].quantity
    }
  }
}

spec fn is_homed(line: Line, homes: Map<Text, Text>, location: Text) -> Bool {
  line.set is some(name) and homes.get(name) == location
}

// Takes from one location the sets that leave from there, and then all that it can give to the
// other lines. The sets go first, since a loose line could use up one of their parts.
pub fn pick(
  lines: [Line],
  homes: Map<Text, Text>,
  location: Text,
  edit left: List<Int>,
  edit stock: Inventory,
) -> List<Item> {
  proved require left.size == lines.size, every units in left { units >= 0 }
  claim left.size == lines.size, were_ordered(result, lines)
  claim every at in 0..lines.size {
    left[at] >= 0 and left[at] + units_of_line(result, at) == (old left)[at]
  }

  claim every at, line in lines {
    if line.set is not none {
      left[at] == if is_homed(line, homes, location) { 0 } else { (old left)[at] }
    }
  }

  claim every place: Text, sku: Text {
    taken = if place == location { units_of_sku(result, sku) } else { 0 }
    stock.spare(place, sku) + taken == (old stock).spare(place, sku)
  }

  var items = List<Item>()
  for at, line in lines {
    name = line.set else continue
    if homes.get(name) != location or left[at] == 0 { continue }
    if stock.spare(location, line.sku) < left[at] { panic("a set was sent where it doesn't fit") }
    stock.draw(location, line.sku, left[at])
    items.push(Item { line: at, sku: line.sku, quantity: left[at] })
    left[at] = 0
  }

  for at, line in lines {
    if line.set is not none { continue }
    quantity = min(left[at], stock.spare(location, line.sku))
    if quantity == 0 { continue }
    stock.draw(location, line.sku, quantity)
    items.push(Item { line: at, sku: line.sku, quantity })
    left[at] -= quantity
  }

  items.sort_by(item => item.line)
  items
}

pub fn items_left(lines: [Line], left: [Int]) -> List<Item> {
  proved require left.size == lines.size, every units in left { units >= 0 }
  claim were_ordered(result, lines)
  claim every at in 0..lines.size { units_of_line(result, at) == left[at] }

  var items = List<Item>()
  for at, line in lines {
    invariant every i in 0..lines.size {
      units_of_line(items, i) == if i < at { left[i] } else { 0 }
    }

    if left[at] > 0 {
      items.push(Item { line: at, sku: line.sku, quantity: left[at] })
    }
  }

  items
}
