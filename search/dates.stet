// Finds how soon a group can arrive, without looking at any price.
//
// Loose units simply take the soonest stock that the sets leave. So all that has to be searched for
// is the wave that each set leaves in.
import ./budget { Budget, OutOfSteps }
import ./groups { Group, Homes }
import ./packing

// What the customer puts up with. Less is better, and an earlier field outranks a later one.
type Delay { waiting: Int, late: Int, days_late: i128 }

Delay is Ordered

// The units of each product that leave in each wave.
pub type Draws = List<List<Int>>

// Returns the homes that give the least delay, or the best that were found before the budget ran
// out.
pub fn soonest(group: Group, edit budget: Budget) -> Homes {
  first = packing.first_fit(group)
  delay = delay_of(group, draws_of(group, first))

  // This is the usual case, and it spends nothing.
  if delay == delay_of(group, draws_of(group, [])) { return first }

  var search = Search { found: [first], delay, wants_ties: false }
  search.run(group, edit budget) catch OutOfSteps(_) {}
  search.found[0]
}

// Returns `best`, and then each other way to put the sets in waves that has the same delay. One of
// those may be cheaper. `best` has to have the least delay.
pub fn equally_soon(group: Group, best: Homes, edit budget: Budget) -> List<Homes> {
  if group.sets.is_empty() { return [best] }

  var search = Search { found: [], delay: delay_of(group, draws_of(group, best)), wants_ties: true }
  search.run(group, edit budget)
  search.found.retain(homes => waves_of(group, homes) != waves_of(group, best))
  search.found.insert(0, best)
  search.found
}

fn waves_of(group: Group, homes: Homes) -> List<Size?> {
  homes.map(home => home.map(source => group.wave_of(source)))
}

// Everything in `found` has this delay.
type Search { found: List<Homes>, delay: Delay, wants_ties: Bool }

// The homes of the first few sets, and the choices for the next, of which some have been tried.
type Branch { homes: Homes, choices: Homes, tried: Size = 0 }

fn Branch.new(group: Group, take homes: Homes) -> Branch {
  Branch { choices: choices_for_next(group, homes), homes }
}

// Tries each way to place the sets. It keeps its path in a list, since that's as long as there are
// sets, and the caller's stack may be small.
fn Search.run(edit self, group: Group, edit budget: Budget) {
  var path: List<Branch> = [Branch(group, [])]
  while not path.is_empty() {
    var branch = path.remove(path.size - 1)
    if branch.tried == branch.choices.size { continue }

    budget.spend(steps_to_draw(group))
    choice = branch.choices[branch.tried]
    var next = branch.homes + [choice]
    branch.tried += 1
    path.push(branch)

    delay = delay_of(group, hopeful_draws(group, next) else continue)
    if delay > @delay or (delay == @delay and not @wants_ties) { continue }

    if choice is some(source) {
      wave = group.waves[group.wave_of(source)]
      anywhere = List.filled(group.source_count(), true)
      :packed(moved) = packing.repack(group, next, wave, anywhere, edit budget) else continue
      next = moved
    }

    if next.size < group.sets.size {
      path.push(Branch(group, next))
    } else {
      if delay < @delay { @found.clear() }
      @found.push(next)
      @delay = delay
    }
  }
}

// Returns a holder from each wave that the next set could leave in, and then none, for waiting.
fn choices_for_next(group: Group, homes: Homes) -> Homes {
  soonest = hopeful_waves(group, homes)[homes.size] else return [none]
  var choices: Homes = []
  for run in group.sets[homes.size].holders.chunks_by(source => group.wave_of(source)) {
    if group.wave_of(run[0]) >= soonest { choices.push(run[0]) }
  }

  choices + [none]
}

// Returns the wave of each set in `homes`, and then the soonest that each other set could have.
fn hopeful_waves(group: Group, homes: Homes) -> List<Size?> {
  var waves = waves_of(group, homes)
  for set in group.sets[homes.size..] {
    twins_wave: Size? = if set.is_twin { waves[waves.size - 1] } else { 0 }
    if set.soonest_wave is some(own) and twins_wave is some(twins) {
      waves.push(max(own, twins))
    } else {
      waves.push(none)
    }
  }

  waves
}

// Every set in `homes` has to fit where it is.
pub fn draws_of(group: Group, homes: Homes) -> Draws {
  hopeful_draws(group, homes) else panic("the sets were already packed")
}

// Returns none if the sets in `homes` take more from a wave than it has. The sets that come after
// those are treated as loose units that can't leave before their soonest wave. So no way of
// placing them has less delay than this, and the answer is exact once they're all placed.
fn hopeful_draws(group: Group, homes: Homes) -> Draws? {
  var draws = List.filled(group.products.size, List.filled(group.waves.size, 0))
  var released = copy draws
  for at, hope in hopeful_waves(group, homes) {
    wave = hope else continue
    edit units = if at < homes.size { draws } else { released }
    for part in group.sets[at].parts { units[part.product][wave] += part.quantity }
  }

  for at, product in group.products {
    var wanted = product.loose
    for wave, spare in product.spare_by_wave {
      if draws[at][wave] > spare { return none }
      wanted += released[at][wave]
      taken = min(wanted, spare - draws[at][wave])
      draws[at][wave] += taken
      wanted -= taken
    }
  }

  draws
}

fn steps_to_draw(group: Group) -> Int {
  group.sets.sum(set => 1 + set.parts.size) + group.products.size * group.waves.size
}

fn delay_of(group: Group, draws: Draws) -> Delay {
  var delay = Delay { waiting: 0, late: 0, days_late: 0 }
  for at, product in group.products {
    delay.waiting += product.ordered - draws[at].sum()
    for wave, units in draws[at] {
      days_late = group.waves[wave].days_late
      if days_late > 0 { delay.late += units }
      delay.days_late += i128(units) * days_late
    }
  }

  delay
}
