// Moves each on-time shipment to the first day that will do.
//
// The search for savings takes the last day at each price, since that has the most stock. An
// earlier day is never dearer, and a shipment mustn't wait for a receipt that it has no use for.
import ./cover { Cover }
import ./groups { Group, Homes }
import ./packing { Shelves }
import ./timetable { Timetable }

// The units of one product that each on-time source has for loose lines, and how many of them the
// sources in use can do without. `spare` is negative where it's too soon for the location's sets.
type Supply { spare: List<Int>, surplus: i128 }

pub fn to_first_days(edit chosen: Cover, all: [Group], days: Timetable) {
  if days.alternatives.is_empty() { return }

  var supplies = List<Supply>(), moves = Map<Size, Size>()
  for at, group in all {
    supplies.append(supplies_of(group, chosen.placements[at], chosen.is_used))
  }

  for alternatives in days.alternatives {
    used = alternatives.first_where(source => chosen.is_used[source]) else continue
    first = alternatives.first_where(source => supplies.all(supply => supply.allows(used, source)))
      else panic("the day that's in use will do")
    for edit supply in supplies { supply.surplus -= supply.spare[used] - supply.spare[first] }
    chosen.is_used[used] = false
    chosen.is_used[first] = true
    moves[used] = first
  }

  for edit homes in chosen.placements {
    for edit home in homes {
      if home is some(used) and moves.get(used) is some(first) { home = first }
    }
  }
}

fn supplies_of(group: Group, homes: Homes, is_used: [Bool]) -> List<Supply> {
  days = group.days.value
  var shelves = Shelves.by_day(group)
  for at, home in homes {
    var source = home else continue

    // An on-time set moves with its shipment, so it's taken from every day that it might move to.
    while source < days.on_time_end and days.previous[source] is some(earlier) { source = earlier }
    shelves.send(days, group.sets[at], source)
  }

  List.filled_by(group.products.size, product => {
    spare = shelves.units[product][..days.on_time_end]
    var surplus = -i128(group.products[product].loose)
    for source, units in spare {
      if is_used[source] { surplus += units }
    }

    Supply { spare, surplus: max(surplus, 0) }
  })
}

fn Supply.allows(self, used: Size, earlier: Size) -> Bool {
  @spare[earlier] >= 0 and @spare[used] - @spare[earlier] <= @surplus
}
