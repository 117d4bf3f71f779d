// Fits matched sets into the stock of single sources.
import ./budget { Budget }
import ./groups { Group, Homes, MatchedSet, Wave }
import ./holds { Holds, Placement }
import ./timetable { Timetable }

// The units of each of a group's products that are left at each source.
pub type Shelves { pub readonly units: List<List<Int>> }

// Puts each unit in just one wave: the first that it can leave in, unless it's held for a later
// one.
pub fn Shelves.by_wave(group: Group, holds: Holds) -> Shelves {
  days = group.days.value
  var units = group.products.map(product => product.spare)
  for product, edit fresh in units {
    for source in days.repeats { fresh[source] = group.fresh(product, source) }
  }

  for (product, source), taken in holds.taken {
    units[product][source] -= taken
    if source < days.on_time_end { limit_earlier_days(edit units[product], days, source) }
  }

  for (product, source), kept in holds.kept { units[product][source] += kept }
  Shelves { units }
}

// Has a unit at each source that could send it. Use `send` to take from these.
pub fn Shelves.by_day(group: Group) -> Shelves {
  Shelves { units: group.products.map(product => product.spare) }
}

// Takes a set from a source, and from its location's other days too.
pub fn Shelves.send(edit self, days: Timetable, set: MatchedSet, home: Size) {
  var next: Size? = home
  while next is some(source) {
    @remove(set, source)
    next = days.next[source]
  }

  for part in set.parts { limit_earlier_days(edit @units[part.product], days, home) }
}

// A location can't give more on an earlier day than it's left with on this one.
fn limit_earlier_days(edit units: [Int], days: Timetable, source: Size) {
  var previous = days.previous[source]
  while previous is some(earlier) and units[earlier] > units[source] {
    units[earlier] = units[source]
    previous = days.previous[earlier]
  }
}

pub fn Shelves.has_enough(self, set: MatchedSet, source: Size) -> Bool {
  set.parts.all(part => @units[part.product][source] >= part.quantity)
}

pub fn Shelves.remove(edit self, set: MatchedSet, source: Size) {
  for part in set.parts { @units[part.product][source] -= part.quantity }
}

pub fn Shelves.put_back(edit self, set: MatchedSet, source: Size) {
  for part in set.parts { @units[part.product][source] += part.quantity }
}

// Returns the first of these sources that has the set, if between them they have `wanted` copies.
fn Shelves.first_with_room(self, set: MatchedSet, wanted: Int, sources: [Size]) -> Size? {
  var missing = wanted
  for source in sources {
    missing -= set.copies(product => @units[product][source])
    if missing <= 0 {
      return copy sources.first_where(each => @has_enough(set, each))
    }
  }

  none
}

// Sends each set in turn to the first source that still has all of it.
pub fn first_fit(group: Group) -> Placement {
  var shelves = Shelves.by_day(group), homes: Homes = []
  for set in group.sets {
    home = copy set.suppliers.first_where(
      source => group.days.is_fullest[source] and shelves.has_enough(set, source)
    )
    if home is some(source) { shelves.send(group.days.value, set, source) }
    homes.push(home)
  }

  Placement(group, homes)
}

// Returns the positions of the sets that leave in this wave.
pub fn leaving_in(wave: Wave, homes: [Size?]) -> List<Size> {
  var members = List<Size>()
  for at, home in homes {
    if home is some(source) and wave.has(source) { members.push(at) }
  }

  members
}

// The sets that leave in one wave, which are to be moved among its usable sources until they all
// fit. `homes` is for all of the group's sets.
pub data Load {
  group: read Group,
  homes: [Size?],
  wave: Wave,
  is_usable: [Bool],
  sets: List<Size>,
  shelves: Shelves,
}

// Returns none if no set leaves in this wave.
pub fn load_of(
  group: Group,
  homes: [Size?],
  holds: Holds,
  wave: Wave,
  is_usable: [Bool],
  edit budget: Budget,
) -> Load? {
  sets = leaving_in(wave, homes)
  if sets.is_empty() { return none }

  budget.spend(homes.size + group.products.size * is_usable.size)
  Load { group, homes, wave, is_usable, sets, shelves: Shelves.by_wave(group, holds) }
}

// Either homes where every set fits, or the positions of some sets that couldn't all be fitted.
pub type Packing = packed(Homes) | stuck(List<Size>)

// Backtracks, so it's only stuck if there's no way to fit the sets.
pub fn repack(take load: Load, edit budget: Budget) -> Packing {
  var shelves = take load.shelves, packed = copy load.homes
  Load { group, wave, is_usable, sets, .. } = load
  members =
    scarcest_first(group, sets, source => wave.has(source) and is_usable[source], edit budget)
  in_a_row = twins_in_a_row(group, members)

  // The members before `next` are placed, and it's to be tried at the sources from `first` on.
  // Those from `stuck_end` on have had no part in any dead end.
  var next = 0, first = wave.first, stuck_end = 0
  while next < members.size {
    set = group.sets[members[next]]
    budget.spend(set.suppliers.size * set.parts.size)
    usable = set.suppliers.filter(source => first <= source < wave.end and is_usable[source])
    if shelves.first_with_room(set, in_a_row[next], usable) is some(source) {
      shelves.remove(set, source)
      packed[members[next]] = source
      first = if in_a_row[next] > 1 { source } else { wave.first }
      next += 1
    } else {
      stuck_end = max(stuck_end, next + in_a_row[next])
      if next == 0 { return :stuck(members[..stuck_end]) }
      next -= 1
      source = packed[members[next]] else panic("the members before `next` are placed")
      shelves.put_back(group.sets[members[next]], source)
      first = source + 1
    }
  }

  :packed(packed)
}

// Puts the sets with the fewest usable suppliers first, and keeps twins side by side. A set that
// has more suppliers than there are sets before it always fits. So in this order only the scarce
// ones are ever moved, and a set that any store could send isn't tried at each in turn.
fn scarcest_first(
  group: Group,
  members: [Size],
  is_usable: fn(Size) -> Bool,
  edit budget: Budget,
) -> List<Size> {
  var ranked = List<(Size, Size)>()
  for twins in members.chunks_by(at => group.sets[at].parts[..]) {
    suppliers = group.sets[twins[0]].suppliers
    budget.spend(suppliers.size)
    usable = suppliers.count(is_usable)
    for at in twins { ranked.push((usable, at)) }
  }

  ranked.sort()
  ranked.map(((_, at)) => at)
}

// For each of these sets, counts it and the twins that come straight after it.
fn twins_in_a_row(group: Group, members: [Size]) -> List<Int> {
  members
    .chunks_by(at => group.sets[at].parts[..])
    .flat_map(run => { List.filled_by(run.size, at => run.size - at) })
}
