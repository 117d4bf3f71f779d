// Splits an order into groups of products that don't compete with each other for stock.
//
// Two products are in the same group if a chain of matched sets links them, so most groups are one
// product with no sets. From here on, a source is its position in the ranked list.
import graph { UnionFind }
import ../inventory { Inventory }
import ../request { Line }
import ../sources { Source }

pub data Group {
  products: List<Product>,
  // The largest come first, since they're the hardest to fit.
  sets: List<MatchedSet>,
}

pub data Product {
  // The units on all of its lines, and on those that aren't in a set.
  ordered: Int,
  loose: Int,
  // What each source can give.
  spare: List<Int>,
}

// Each product appears once in `parts`, by its position in the group.
pub data MatchedSet { name: Text, parts: List<Part> }
pub data Part { product: Size, quantity: Int }

// The source that each of a group's sets leaves from, or none if it waits.
pub type Homes = List<Size?>

pub fn split(lines: [Line], inventory: Inventory, sources: [Source]) -> List<Group> {
  var links = UnionFind(), first_with_sku = Map<Text, Size>(), first_in_set = Map<Text, Size>()
  for at, line in lines {
    _ = links.union(at, first_with_sku.get_or_insert(line.sku, at))
    if line.set is some(name) { _ = links.union(at, first_in_set.get_or_insert(name, at)) }
  }

  var linked = Map<Size, List<Line>>()
  for at, line in lines { linked.get_or_insert(links.find(at), []).push(line) }
  linked.map((_, members) => group_of(members, inventory, sources))
}

fn group_of(lines: [Line], inventory: Inventory, sources: [Source]) -> Group {
  var products = List<Product>(), parts_by_set = Map<Text, Map<Size, Int>>()
  for sku, wanted in lines.group_by(line => line.sku) {
    for line in wanted {
      name = line.set else continue
      parts_by_set.get_or_insert(name, Map()).get_or_insert(products.size, 0) += line.quantity
    }

    products.push(Product {
      ordered: wanted.sum(line => line.quantity),
      loose: wanted.sum(line => if line.set is none { line.quantity } else { 0 }),
      spare: sources.map(source => inventory.spare(source.rate.location, sku)),
    })
  }

  var sets = parts_by_set.map((name, parts) => {
    MatchedSet { name, parts: parts.map((product, quantity) => Part { product, quantity }) }
  })

  sets.sort_by(set => -set.parts.sum(part => part.quantity))
  Group { products, sets }
}
