// Finds how soon a group can arrive, without looking at any price.
//
// Loose units simply take the soonest stock that the sets leave. So all that has to be searched for
// is the wave that each set leaves in, and its very source if it holds back stock from earlier
// waves.
import ./budget { Budget, OutOfSteps }
import ./groups { Group, Homes }
import ./holds { Counts, Placement }
import ./packing

// What the customer puts up with. Less is better, and an earlier field outranks a later one.
type Delay { waiting: Int, late: Int, days_late: i128 }

Delay is Ordered

// The units of each product that leave in each wave.
pub type Draws = List<List<Int>>

// Returns the placement that gives the least delay, or the best that was found before the budget
// ran out.
pub fn soonest(group: Group, edit budget: Budget) -> Placement {
  first = packing.first_fit(group)
  delay = delay_of(group, draws_of(group, first))

  // This is the usual case, and it spends nothing.
  if delay == delay_of(group, draws_of(group, Placement {})) { return first }

  var search = Search { found: [first], delay, wants_ties: false }

  // A lone set is tried only once at each source, so its dates need never be left in doubt.
  var unlimited = Budget(Int.max_value())
  edit allowed = if group.sets.size == 1 { unlimited } else { budget }
  search.run(group, edit allowed) catch OutOfSteps(_) {}
  search.found[0]
}

// Returns `best`, and then each other way to put the sets in waves and hold their parts that has
// the same delay. One of those may be cheaper. `best` has to have the least delay.
pub fn equally_soon(group: Group, best: Placement, edit budget: Budget) -> List<Placement> {
  if group.sets.is_empty() { return [best] }

  var search = Search { found: [], delay: delay_of(group, draws_of(group, best)), wants_ties: true }
  search.run(group, edit budget)
  search.found.retain(
    other => other.holds != best.holds
      or waves_of(group, other.homes) != waves_of(group, best.homes)
  )
  search.found.insert(0, best)
  search.found
}

fn waves_of(group: Group, homes: Homes) -> List<Size?> {
  homes.map(home => home.map(source => group.wave_of(source)))
}

// Everything in `found` has this delay.
type Search { found: List<Placement>, delay: Delay, wants_ties: Bool }

// A placement of the first few sets, and the choices for the next, of which some have been tried.
type Branch { placed: Placement, choices: Homes, tried: Size = 0 }

fn Branch.new(group: Group, take placed: Placement, last_choice: Size?) -> Branch {
  var choices = choices_for_next(group, placed.homes)

  // Swapping twins changes nothing, so a twin starts from the choice that the one before it made.
  if group.sets[placed.homes.size].is_twin and choices.find(last_choice) is some(at) {
    choices.remove_range(0, at)
  }

  Branch { placed, choices }
}

// Tries each way to place the sets. It keeps its path in a list, since that's as long as there are
// sets, and the caller's stack may be small.
fn Search.run(edit self, group: Group, edit budget: Budget) {
  var path: List<Branch> = [Branch(group, Placement {}, none)]
  while not path.is_empty() {
    var branch = path.remove(path.size - 1)
    if branch.tried == branch.choices.size { continue }

    budget.spend(steps_to_draw(group))
    choice = branch.choices[branch.tried]
    extended = @with_next(group, branch.placed, choice, edit budget)
    branch.tried += 1
    path.push(branch)

    (next, delay) = extended else continue
    if next.homes.size < group.sets.size {
      path.push(Branch(group, next, choice))
    } else {
      if delay < @delay { @found.clear() }
      @found.push(next)
      @delay = delay
    }
  }
}

// Stock that's held is looked up in maps, which takes longer than a look at a number.
const steps_per_hold = 20

// Places one more set, and returns that with the least delay that it could lead to. Returns none if
// the set doesn't fit, or the delay is of no interest.
fn Search.with_next(
  self,
  group: Group,
  placed: Placement,
  choice: Size?,
  edit budget: Budget,
) -> (Placement, Delay)? {
  set = group.sets[placed.homes.size]
  var next = Placement { homes: placed.homes + [choice], holds: placed.holds }
  var givers = List<Size>()
  if choice is some(source) {
    givers = if group.may_hold_back(set, source) {
      try next.holds.add(group, set, source)
    } else {
      [source]
    }
  }

  budget.spend(steps_per_hold * next.holds.taken.size)
  delay = delay_of(group, try hopeful_draws(group, next))
  if delay > @delay or (delay == @delay and not @wants_ties) { return none }

  for source in givers {
    wave = group.waves[group.wave_of(source)]
    is_usable = group.days.is_fullest
    load =
      packing.load_of(group, next.homes, next.holds, wave, is_usable, edit budget) else continue
    :packed(moved) = packing.repack(load, edit budget) else return none
    next.homes = moved
  }

  (next, delay)
}

// Returns the suppliers that the next set is to be tried at, and then none, for waiting. In each
// wave, the first at which it holds nothing back stands for all of those.
fn choices_for_next(group: Group, homes: Homes) -> Homes {
  soonest = hopeful_waves(group, homes)[homes.size] else return [none]
  set = group.sets[homes.size]
  var choices: Homes = []
  for run in set.suppliers.chunks_by(source => group.wave_of(source)) {
    if group.wave_of(run[0]) < soonest { continue }
    plain = run.find_where(source => not group.may_hold_back(set, source))
    for at, source in run {
      if at == plain or group.may_hold_back(set, source) { choices.push(source) }
    }
  }

  choices + [none]
}

// Returns the wave of each set in `homes`, and then the soonest that each other set could have.
fn hopeful_waves(group: Group, homes: Homes) -> List<Size?> {
  var waves = waves_of(group, homes)
  for set in group.sets[homes.size..] {
    twins_wave: Size? = if set.is_twin { waves[waves.size - 1] } else { 0 }
    if set.soonest_wave is some(own) and twins_wave is some(twins) {
      waves.push(max(own, twins))
    } else {
      waves.push(none)
    }
  }

  waves
}

// Every set that's placed has to fit where it is.
pub fn draws_of(group: Group, placed: Placement) -> Draws {
  hopeful_draws(group, placed) else panic("the sets were already packed")
}

// Returns none if the sets that are placed take more from a wave than it has. The sets that come
// after those are treated as loose units that can't leave before their soonest wave. So no way of
// placing them has less delay than this, and the answer is exact once they're all placed.
fn hopeful_draws(group: Group, placed: Placement) -> Draws? {
  var draws = List.filled(group.products.size, List.filled(group.waves.size, 0))
  var released = copy draws
  for at, hope in hopeful_waves(group, placed.homes) {
    wave = hope else continue
    edit units = if at < placed.homes.size { draws } else { released }
    for part in group.sets[at].parts { units[part.product][wave] += part.quantity }
  }

  // While the rest is shared out, held units count against the waves that they came from.
  shift(edit draws, group, from: placed.holds.kept, to: placed.holds.taken)
  for at, product in group.products {
    var wanted = product.loose, unused = 0
    for wave, spare in product.spare_by_wave {
      room = spare - draws[at][wave]
      if room < 0 { return none }
      wanted += released[at][wave]
      unused += min(room, product.ordered - unused)
      if wanted == 0 { continue }
      taken = min(wanted, if group.uses_older[wave] { unused } else { room })
      draws[at][wave] += taken
      wanted -= taken
      unused -= taken
    }
  }

  shift(edit draws, group, from: placed.holds.taken, to: placed.holds.kept)
  draws
}

fn shift(edit draws: Draws, group: Group, from: Counts, to: Counts) {
  for (product, source), units in from { draws[product][group.wave_of(source)] -= units }
  for (product, source), units in to { draws[product][group.wave_of(source)] += units }
}

fn steps_to_draw(group: Group) -> Int {
  group.sets.sum(set => 1 + set.parts.size) + group.products.size * group.waves.size
}

fn delay_of(group: Group, draws: Draws) -> Delay {
  var delay = Delay { waiting: 0, late: 0, days_late: 0 }
  for at, product in group.products {
    delay.waiting += product.ordered - draws[at].sum()
    for wave, units in draws[at] {
      days_late = group.waves[wave].days_late
      if days_late > 0 { delay.late += units }
      delay.days_late += i128(units) * days_late
    }
  }

  delay
}
