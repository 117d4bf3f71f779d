// Keeps track of the stock that's held back for late sets.
//
// A set that waits for one part keeps its others from earlier waves, and which waves lose them
// depends on its source. Once that stock is counted as moved, no two waves share any.
import ./groups { Group, Homes, MatchedSet }

// Units, by product and source.
pub type Counts = Map<(Size, Size), Int>

// `taken` is where the held units were fresh, and `kept` is where their sets leave from.
pub data Holds { taken: Counts = Map(), kept: Counts = Map() }

// Where a group's sets leave from, and what's held so that they can.
pub data Placement { homes: Homes = [], holds: Holds = Holds {} }

// The sets have to fit in these homes.
pub fn Placement.new(group: Group, take homes: Homes) -> Placement {
  var holds = Holds {}
  for at, home in homes {
    if home is some(source) and group.may_hold_back(group.sets[at], source) {
      _ = holds.add(group, group.sets[at], source) else panic("the sets were already packed")
    }
  }

  Placement { homes, holds }
}

// Holds the latest stock that's there in time for a set, since the earlier is more use to others.
// Returns the sources that it came from. If there's too little it returns none, and these holds are
// then of no use.
pub fn Holds.add(edit self, group: Group, set: MatchedSet, home: Size) -> List<Size>? {
  var givers = Set.of([home])
  for part in set.parts {
    @kept.get_or_insert((part.product, home), 0) += part.quantity
    var missing = part.quantity, next: Size? = home
    while missing > 0 {
      source = try next
      next = group.days.value.sooner(source)
      fresh = group.fresh(part.product, source)
      units = min(missing, fresh - (@taken.get((part.product, source)) else 0))
      if units == 0 { continue }
      @taken.get_or_insert((part.product, source), 0) += units
      missing -= units
      givers.add(source)
    }
  }

  givers.keys()
}
