// Says what a choice of sources has to supply, for an order to arrive as soon as it can.
import ./dates
import ./groups { Group, Homes }
import ./packing

// The chosen sources' offers have to add up to `amount`. No offer is 0, or more than `amount`.
pub data Need {
  amount: Int,
  offers: List<Offer>,
  // What a unit is thought to be worth. It's kept here so that a branch starts from its parent's.
  price: F64 = 0.0,
}

pub data Offer { source: Size, units: Int }

// Sources that meet these needs can send as much in each wave as `homes` does, unless different
// sets turn out to want the same stock.
pub fn of_group(group: Group, homes: Homes) -> List<Need> {
  var needs = List<Need>()
  for product, by_wave in dates.draws_of(group, homes) {
    spare = group.products[product].spare
    for at, amount in by_wave {
      if amount == 0 { continue }
      var offers = List<Offer>()
      for source in group.waves[at].first..group.waves[at].end {
        if spare[source] > 0 {
          offers.push(Offer { source, units: min(spare[source], amount) })
        }
      }

      needs.push(Need { amount, offers })
    }
  }

  for wave in group.waves {
    for twins in packing.leaving_in(wave, homes).chunks_by(at => group.sets[at].parts[..]) {
      set = group.sets[twins[0]]
      offers = set.holders.filter(source => wave.has(source)).map(source => {
        Offer { source, units: min(group.copies_at(set, source), twins.size) }
      })

      needs.push(Need { amount: twins.size, offers })
    }
  }

  needs
}

pub fn one_of(sources: [Size]) -> Need {
  Need { amount: 1, offers: sources.map(source => Offer { source, units: 1 }) }
}

// Returns the sources that offer all of each need.
pub fn sole_suppliers(needs: [Need]) -> List<Size> {
  var met = Map<Size, Int>()
  for need in needs {
    for offer in need.offers {
      if offer.units == need.amount { met.increment(offer.source) }
    }
  }

  met.retain((_, count) => count == needs.size)
  met.keys()
}

// Returns what's still needed once `chosen` has given all it can, from the sources that are still
// undecided. Returns none if they don't have enough.
pub fn after(needs: [Need], chosen: Size, is_undecided: fn(Size) -> Bool) -> List<Need>? {
  var rest = List<Need>()
  for need in needs {
    given = need.offers.first_where(offer => offer.source == chosen)?.units else 0
    amount = need.amount - given
    if amount == 0 { continue }

    var offers = List<Offer>(), missing = amount
    for offer in need.offers {
      if not is_undecided(offer.source) { continue }
      offers.push(Offer { source: offer.source, units: min(offer.units, amount) })
      missing -= min(offer.units, missing)
    }

    if missing > 0 { return none }
    rest.push(Need { amount, offers, price: need.price })
  }

  rest
}

// How many steps it takes to look at these needs once.
pub fn size_of(needs: [Need]) -> Int { needs.sum(need => 1 + need.offers.size) }
