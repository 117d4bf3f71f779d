// Says what the search for savings is to find, and gives it an answer to start from.
//
// The dates are settled before it starts, and a cover has to keep them, which is why a saving can
// never cost the customer a day.
import ./dates
import ./groups { Group, Homes }
import ./holds { Placement }
import ./needs { Need }
import ./timetable { Timetable }

// A complete answer: the sources to use, their total weight, and each group's homes among them.
pub data Cover { is_used: List<Bool>, weight: i128, placements: List<Homes> }

// What to search. Each set has to stay in the wave that `placements` has it in.
pub data Task {
  groups: [Group],
  placements: [Placement],
  weights: [i128],
  // The same weights, for working out bounds.
  float_weights: [F64],
  days: read Timetable,
}

// Returns a cover without any search. It keeps every set where it is, unless one source could send
// everything for less.
pub fn first(task: Task) -> Cover {
  placements = task.placements.map(placed => placed.homes)
  spread = task.trimmed(task.needs(), task.days.is_fullest, placements)
  able = task.sole_suppliers()
  sole = able.min_by(source => task.weights[source]) else return spread
  if task.weights[sole] >= spread.weight { return spread }

  Cover {
    is_used: List.filled_by(task.weights.size, source => source == sole),
    weight: task.weights[sole],
    placements: placements.map(homes => homes.map(home => home.map(_ => sole))),
  }
}

pub fn Task.needs(self) -> List<Need> {
  var all = List<Need>()
  for at, group in @groups { all.append(needs.of_group(group, @placements[at])) }
  all
}

// A weight that no cover can get under, since each need takes a source and no two waves share one.
pub fn Task.one_source_per_wave(self, all: [Need]) -> i128 {
  group = @groups[0]
  var least = List.filled(group.waves.size, i128(0))
  for need in all {
    offer = need.offers.min_by(each => @weights[each.source]) else panic("each need can be met")
    wave = group.wave_of(offer.source)
    least[wave] = max(least[wave], @weights[offer.source])
  }

  least.sum()
}

// Returns the sources that could send all that ships, just as soon.
fn Task.sole_suppliers(self) -> List<Size> {
  var able = List.filled_by(@weights.size, source => Size(source))
  for at, group in @groups {
    for product, by_wave in dates.draws_of(group, @placements[at]) {
      spare = group.products[product].spare
      for wave, units in by_wave {
        if units > 0 {
          able.retain(it => group.waves[wave].has(it) and spare[it] >= units)
        }
      }
    }
  }

  able
}

// Drops each source that the others can do without, heaviest first.
pub fn Task.trimmed(self, all: [Need], take is_used: List<Bool>, placements: [Homes]) -> Cover {
  var surplus = all.map(need => -i128(need.amount))
  var gives = List.filled(is_used.size, List<(Size, Int)>())
  for at, need in all {
    for offer in need.offers {
      if not is_used[offer.source] { continue }
      surplus[at] += offer.units
      gives[offer.source].push((at, offer.units))
    }
  }

  homes = Set.of(placements.flat_map(each => each.filter_map(home => home)))
  var weight: i128 = 0
  for source in reverse List.filled_by(is_used.size, at => at).sorted_by(at => @weights[at]) {
    if not is_used[source] { continue }
    if homes.has(source) or gives[source].any(((need, units)) => units > surplus[need]) {
      weight += @weights[source]
    } else {
      is_used[source] = false
      for (need, units) in gives[source] { surplus[need] -= units }
    }
  }

  Cover { is_used, weight, placements }
}
