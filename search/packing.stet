// Fits matched sets into the stock of single sources.
import ./groups { Group, Homes, MatchedSet }

// The units of each of a group's products that are left at each source.
type Shelves { units: List<List<Int>> }

fn Shelves.new(group: Group) -> Shelves {
  Shelves { units: group.products.map(product => product.spare) }
}

fn Shelves.holds(self, set: MatchedSet, source: Size) -> Bool {
  set.parts.all(part => @units[part.product][source] >= part.quantity)
}

fn Shelves.remove(edit self, set: MatchedSet, source: Size) {
  for part in set.parts { @units[part.product][source] -= part.quantity }
}

// Sends each set in turn to the first source that still has all of it.
pub fn first_fit(group: Group) -> Homes {
  var shelves = Shelves(group), homes: Homes = []
  sources = List.filled_by(group.products[0].spare.size, source => source)
  for set in group.sets {
    home = sources.find_where(source => shelves.holds(set, source))
    if home is some(source) { shelves.remove(set, source) }
    homes.push(home)
  }

  homes
}
