// Says what a choice of sources has to supply, for an order to arrive as soon as it can.
import ./dates
import ./groups { Group, Wave }
import ./holds { Placement }
import ./packing { Shelves }

// The chosen sources' offers have to add up to `amount`. No offer is 0, or more than `amount`.
pub data Need {
  amount: Int,
  offers: List<Offer>,
  // What a unit is thought to be worth. It's kept here so that a branch starts from its parent's.
  price: F64 = 0.0,
}

pub data Offer { source: Size, units: Int }

// Sources that meet these needs can send as much in each wave as `placed` does, unless different
// sets turn out to want the same stock.
pub fn of_group(group: Group, placed: Placement) -> List<Need> {
  shelves = Shelves.by_wave(group, placed.holds)
  var needs = List<Need>()
  for product, by_wave in dates.draws_of(group, placed) {
    for at, amount in by_wave {
      if amount == 0 { continue }
      var offers = List<Offer>()
      for source in group.waves[at].first..group.waves[at].end {
        units = shelves.units[product][source]
        if units > 0 { offers.push(Offer { source, units: min(units, amount) }) }
      }

      needs.push(Need { amount, offers })
    }
  }

  for wave in group.waves {
    members = packing.leaving_in(wave, placed.homes)
    for twins in members.chunks_by(at => group.sets[at].parts[..]) {
      set = group.sets[twins[0]]
      var offers = set.suppliers.filter(source => wave.has(source)).map(source => {
        copies = set.copies(product => shelves.units[product][source])
        Offer { source, units: min(copies, twins.size) }
      })

      offers.retain(offer => offer.units > 0)
      needs.push(Need { amount: twins.size, offers })
    }

    if members.size > 1 { needs.append(of_shared_parts(group, shelves, wave, members)) }
  }

  needs
}

// How much of a product one set takes.
data Use { quantity: Int, set: Size }

// Where different sets share a product, the sources need room for that many sets. Counting units
// misses this: three lamps at a store fill one pair, and not one and a half.
fn of_shared_parts(group: Group, shelves: Shelves, wave: Wave, members: [Size]) -> List<Need> {
  var uses = Map<Size, List<Use>>()
  for set in members {
    for part in group.sets[set].parts {
      uses.get_or_insert(part.product, []).push(Use { quantity: part.quantity, set })
    }
  }

  var needs = List<Need>()
  for product, all in uses {
    if are_alike(group, all) { continue }
    needs.push(room_for(group, shelves, wave, product, all))

    // Room for the others is no help to the sets that few sources have, so they get a need too.
    scarce = all.filter(use => group.sets[use.set].suppliers.count(it => wave.has(it)) < all.size)
    if scarce.size < all.size and not are_alike(group, scarce) {
      needs.push(room_for(group, shelves, wave, product, scarce))
    }
  }

  needs
}

fn are_alike(group: Group, uses: [Use]) -> Bool {
  uses.all(use => group.sets[use.set].parts == group.sets[uses[0].set].parts)
}

// A source offers the most of these sets that it could fit, which it does by taking the smallest.
fn room_for(group: Group, shelves: Shelves, wave: Wave, product: Size, uses: [Use]) -> Need {
  var left = copy shelves.units[product], fitted = Map<Size, Int>()
  for use in uses.sorted_by(each => each.quantity) {
    for source in group.sets[use.set].suppliers {
      if not wave.has(source) or left[source] < use.quantity { continue }
      left[source] -= use.quantity
      fitted.increment(source)
    }
  }

  Need { amount: uses.size, offers: fitted.map((source, units) => Offer { source, units }) }
}

pub fn one_of(sources: [Size]) -> Need {
  Need { amount: 1, offers: sources.map(source => Offer { source, units: 1 }) }
}

// Returns what's still needed once `chosen` has given all it can, from the sources that are still
// undecided. Returns none if the fullest of them don't have enough.
pub fn after(
  needs: [Need],
  chosen: Size,
  is_fullest: [Bool],
  is_undecided: fn(Size) -> Bool,
) -> List<Need>? {
  var rest = List<Need>()
  for need in needs {
    given = need.offers.first_where(offer => offer.source == chosen)?.units else 0
    amount = need.amount - given
    if amount == 0 { continue }

    var offers = List<Offer>(), missing = amount
    for offer in need.offers {
      if not is_undecided(offer.source) { continue }
      offers.push(Offer { source: offer.source, units: min(offer.units, amount) })
      if is_fullest[offer.source] { missing -= min(offer.units, missing) }
    }

    if missing > 0 { return none }
    rest.push(Need { amount, offers, price: need.price })
  }

  rest
}

// How many steps it takes to look at these needs once.
pub fn size_of(needs: [Need]) -> Int { needs.sum(need => 1 + need.offers.size) }
