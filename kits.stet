// Gathers the lines of each matched set, so that it can be tried at a location as a whole.
import ./inventory { Departure, Inventory }
import ./picking { Item, units_of_line, units_of_sku, were_ordered }
import ./request { Line }

// All of one matched set. `units` adds up its items by product, since one may be on several lines.
pub data Kit { name: Text, items: List<Item>, units: Map<Text, Int> }

pub spec fn units_in_set(lines: [Line], name: Text, sku: Text) -> Int {
  lines.sum(line => if line.set == name and line.sku == sku { line.quantity } else { 0 })
}

// Whether this holds just what its set has in the first `count` of these lines.
spec fn Kit.is_gathered(self, lines: [Line], count: Int) -> Bool {
  0 <= count <= lines.size
    and @items.size >= 1
    and were_ordered(@items, lines)
    and (every item in @items { lines[item.line].set == @name })
    and (every at, line in lines {
      units_of_line(@items, at) == if at < count and line.set == @name { line.quantity } else { 0 }
    })
    and every sku: Text {
      units_of_sku(@items, sku) == units_in_set(lines[..count], @name, sku)
        and units_of_sku(@items, sku) == (@units.get(sku) else 0)
    }
}

pub spec fn Kit.is_from(self, lines: [Line]) -> Bool { @is_gathered(lines, lines.size) }

pub spec fn are_kits_of(kits: [Kit], lines: [Line]) -> Bool {
  (every kit in kits { kit.is_from(lines) }) and every line in lines {
    line.set is none or any kit in kits { line.set == kit.name }
  }
}

pub fn gather(lines: [Line]) -> List<Kit> {
  proved require every line in lines { line.quantity >= 1 }
  proved require lines.sum(line => line.quantity) <= Int.max_value()
  claim never panics
  claim are_kits_of(result, lines)

  var kits = Map<Text, Kit>()
  for at, line in lines {
    invariant every name, kit in kits { kit.name == name and kit.is_gathered(lines, at) }
    invariant every seen in lines[..at] {
      if seen.set is some(name) { kits.has(name) }
    }

    name = line.set else continue
    prove if not kits.has(name) {
      every sku: Text { units_in_set(lines[..at], name, sku) == 0 }
    }

    prove units_in_set(lines[..at + 1], name, line.sku)
      <= lines[..at + 1].sum(each => each.quantity)
    prove lines[..at + 1].sum(each => each.quantity) <= lines.sum(each => each.quantity)
    edit kit = kits.get_or_insert(name, Kit { name, items: [], units: Map() })
    kit.items.push(Item { line: at, sku: line.sku, quantity: line.quantity })
    kit.units.get_or_insert(line.sku, 0) += line.quantity
  }

  kits.values()
}

pub fn Kit.fits(self, stock: Inventory, from: Departure) -> Bool {
  claim result == every sku: Text { stock.can_spare(from, sku, @units.get(sku) else 0) }

  @units.all((sku, units) => units <= stock.spare(from, sku))
}
