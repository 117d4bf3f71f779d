// Fits matched sets into the stock of single sources.
import ./budget { Budget }
import ./groups { Group, Homes, MatchedSet, Wave }

// The units of each of a group's products that are left at each source.
type Shelves { units: List<List<Int>> }

fn Shelves.new(group: Group) -> Shelves {
  Shelves { units: group.products.map(product => product.spare) }
}

fn Shelves.holds(self, set: MatchedSet, source: Size) -> Bool {
  set.parts.all(part => @units[part.product][source] >= part.quantity)
}

fn Shelves.remove(edit self, set: MatchedSet, source: Size) {
  for part in set.parts { @units[part.product][source] -= part.quantity }
}

fn Shelves.put_back(edit self, set: MatchedSet, source: Size) {
  for part in set.parts { @units[part.product][source] += part.quantity }
}

// Sends each set in turn to the first source that still has all of it.
pub fn first_fit(group: Group) -> Homes {
  var shelves = Shelves(group), homes: Homes = []
  for set in group.sets {
    home = copy set.holders.first_where(source => shelves.holds(set, source))
    if home is some(source) { shelves.remove(set, source) }
    homes.push(home)
  }

  homes
}

// Returns the positions of the sets that leave in this wave.
pub fn leaving_in(wave: Wave, homes: Homes) -> List<Size> {
  var members = List<Size>()
  for at, home in homes {
    if home is some(source) and wave.has(source) { members.push(at) }
  }

  members
}

// Moves the sets that leave in this wave among its usable sources, so that they all fit. Returns
// none if there's no way to.
pub fn repack(
  group: Group,
  homes: Homes,
  wave: Wave,
  is_usable: [Bool],
  edit budget: Budget,
) -> Homes? {
  members = leaving_in(wave, homes)
  if members.is_empty() { return homes }

  budget.spend(homes.size + group.products.size * is_usable.size)
  may_use = List.filled_by(is_usable.size, source => is_usable[source] and wave.has(source))
  var packing = Packing { shelves: Shelves(group), homes, members, may_use }
  if packing.place_from(0, group, edit budget) { packing.homes } else { none }
}

type Packing { shelves: Shelves, homes: Homes, members: List<Size>, may_use: List<Bool> }

fn Packing.place_from(edit self, next: Size, group: Group, edit budget: Budget) -> Bool {
  if next == @members.size { return true }

  at = @members[next]
  set = group.sets[at]
  budget.spend(set.holders.size * set.parts.size)
  for source in set.holders {
    if not (@may_use[source] and @shelves.holds(set, source)) { continue }
    @homes[at] = source
    @shelves.remove(set, source)

    // allow(may-not-terminate): Each call places one more set.
    if @place_from(next + 1, group, edit budget) { return true }
    @shelves.put_back(set, source)
  }

  false
}
