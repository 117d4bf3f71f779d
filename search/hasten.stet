// Moves each on-time shipment to the first day that will do.
//
// The search for savings takes the last day at each price, since that has the most stock. An
// earlier day is never dearer, and a shipment mustn't wait for a receipt that it has no use for.
import ./cover { Cover }
import ./groups { Group }
import ./timetable { Timetable }

// What each source can give of one product, and how much of that the on-time ones can do without.
type Supply { spare: [Int], surplus: i128 }

pub fn to_first_days(edit chosen: Cover, all: [Group], days: Timetable) {
  if days.alternatives.is_empty() { return }

  var supplies = List<Supply>()
  for group in all {
    for product in group.products {
      var surplus = -i128(product.loose)
      for source in 0..days.on_time_end {
        if chosen.is_used[source] { surplus += product.spare[source] }
      }

      supplies.push(Supply { spare: product.spare, surplus: max(surplus, 0) })
    }
  }

  for alternatives in days.alternatives {
    used = alternatives.first_where(source => chosen.is_used[source]) else continue
    first = alternatives.first_where(source => supplies.all(supply => supply.allows(used, source)))
      else panic("the day that's in use will do")
    for edit supply in supplies { supply.surplus -= supply.spare[used] - supply.spare[first] }
    chosen.is_used[used] = false
    chosen.is_used[first] = true
  }
}

fn Supply.allows(self, used: Size, earlier: Size) -> Bool {
  @spare[used] - @spare[earlier] <= @surplus
}
