// Finds the cheapest sources that still get an order there as soon as it can arrive.
//
// It's a branch and bound. The dates are settled before it starts, and it only looks at choices
// that keep them, which is why a saving can never cost the customer a day.
import ./bound { Bound }
import ./budget { Budget }
import ./dates
import ./groups { Group, Homes }
import ./holds { Placement }
import ./needs { Need, size_of }
import ./juggling
import ./packing
import ./timetable { Timetable }

// A complete answer: the sources to use, their total weight, and each group's homes among them.
pub data Cover { is_used: List<Bool>, weight: i128, placements: List<Homes> }

// What to search. Each set has to stay in the wave that `placements` has it in.
pub data Task { groups: [Group], placements: [Placement], weights: [i128], days: read Timetable }

// Returns a cover without any search. It keeps every set where it is, unless one source could send
// everything for less.
pub fn first(task: Task) -> Cover {
  placements = task.placements.map(placed => placed.homes)
  spread = task.trimmed(task.needs(), task.days.is_fullest, placements)
  able = task.sole_suppliers()
  sole = able.min_by(source => task.weights[source]) else return spread
  if task.weights[sole] >= spread.weight { return spread }

  Cover {
    is_used: List.filled_by(task.weights.size, source => source == sole),
    weight: task.weights[sole],
    placements: placements.map(homes => homes.map(home => home.map(_ => sole))),
  }
}

// Replaces `best` with the lightest cover, if that's lighter. If the budget runs out, `best` is the
// lightest that was found by then.
pub fn improve(task: Task, edit best: Cover, edit budget: Budget) {
  budget.spend(task.groups.sum(group => group.steps_over(task.weights.size)))
  all = task.needs()

  // Sets that hold stock back tie once for each source, and most of those can be dismissed at a
  // glance.
  holds_back = task.placements.any(placed => not placed.holds.kept.is_empty())
  if holds_back and task.one_source_per_wave(all) >= best.weight { return }

  Search(task, all, :thorough).run(edit best, edit budget)
}

// Looks again for a lighter cover, once `improve` has run out of steps. It may miss one.
//
// While `best` is heavy the bound rules out little, so `improve` can spend all its steps on the
// wrong first choices. This pretends that a far lighter cover is known, which rules out most of
// them, and raises that target by an eighth at a time.
pub fn aim_low(task: Task, edit best: Cover, edit budget: Budget) {
  budget.spend(task.groups.sum(group => group.steps_over(task.weights.size)))
  all = task.needs()
  search = Search(task, all, :hasty)
  var target = task.one_source_per_wave(all)
  while target < best.weight {
    budget.spend(size_of(all) + task.weights.size)
    target = min(target + target / 8 + 1, best.weight)
    var found = Cover { is_used: [], weight: target, placements: [] }
    budget.lend_a_third(loan => search.run(edit found, edit loan))
    if found.weight < target { best = found }
  }
}

fn Task.needs(self) -> List<Need> {
  var all = List<Need>()
  for at, group in @groups { all.append(needs.of_group(group, @placements[at])) }
  all
}

// A weight that no cover can get under, since each need takes a source and no two waves share one.
fn Task.one_source_per_wave(self, all: [Need]) -> i128 {
  group = @groups[0]
  var least = List.filled(group.waves.size, i128(0))
  for need in all {
    offer = need.offers.min_by(each => @weights[each.source]) else panic("each need can be met")
    wave = group.wave_of(offer.source)
    least[wave] = max(least[wave], @weights[offer.source])
  }

  least.sum()
}

// Returns the sources that could send all that ships, just as soon.
fn Task.sole_suppliers(self) -> List<Size> {
  var able = List.filled_by(@weights.size, source => Size(source))
  for at, group in @groups {
    for product, by_wave in dates.draws_of(group, @placements[at]) {
      spare = group.products[product].spare
      for wave, units in by_wave {
        if units > 0 {
          able.retain(it => group.waves[wave].has(it) and spare[it] >= units)
        }
      }
    }
  }

  able
}

// The rounds spent on a bound. A branch needs fewer, since it starts from its parent's prices.
const first_rounds = 100
const later_rounds = 8

type Decision = undecided | used | unused

// A hasty search may miss a cover, but doesn't spend its steps on showing that sets don't fit.
type Effort = thorough | hasty
type Search { task: Task, all: [Need], float_weights: List<F64>, effort: Effort }

fn Search.new(task: Task, all: [Need], effort: Effort) -> Search {
  Search { task, all, float_weights: task.weights.map(weight => F64(weight)), effort }
}

// Part of a cover. The sources in use weigh `weight`, and leave these needs unmet.
type Draft { decisions: List<Decision>, weight: i128, unmet: List<Need> }

// A draft, and the sources that are still to be added to it, with the most promising last.
type Branch { draft: Draft, floor: Bound, untried: List<Size> }

// Tries each way to meet the needs. It keeps its path in a list, since that's as long as there are
// shipments, and the caller's stack may be small.
fn Search.run(self, edit best: Cover, edit budget: Budget) {
  var path: List<Branch> = [@visit(@empty_draft(), edit best, edit budget) else return]
  while not path.is_empty() {
    var branch = path.remove(path.size - 1)
    source = branch.untried.pop() else continue
    loss = branch.floor.losses[source]
    if branch.floor.least + max(loss, 0.0) > room(best, branch.draft.weight) { continue }

    budget.spend(size_of(branch.draft.unmet) + @task.weights.size)
    next = branch.draft.with_source(source, @task)

    // The later choices rule this source out, so none is tried twice.
    branch.draft.decisions[source] = :unused
    branch.floor.least -= min(loss, 0.0)
    path.push(branch)

    draft = next else continue
    path.push(@visit(draft, edit best, edit budget) else continue)
  }
}

// It rules out each source that has a later alternative at the same price, and so with more stock.
fn Search.empty_draft(self) -> Draft {
  var decisions = List.filled(@task.weights.size, Decision.undecided), unmet = copy @all
  for sources in @task.days.alternatives {
    for run in sources.chunks_by(source => @task.weights[source]) {
      for source in run[..run.size - 1] { decisions[source] = :unused }
    }
  }

  for edit need in unmet {
    need.offers.retain(offer => decisions[offer.source] is :undecided)
  }

  Draft { decisions, weight: 0, unmet }
}

// Returns the ways to go on from a draft, or none if it's complete or can't beat `best`.
fn Search.visit(self, take draft: Draft, edit best: Cover, edit budget: Budget) -> Branch? {
  if draft.weight >= best.weight { return none }
  if draft.unmet.is_empty() { draft.unmet.push(try @finish(draft, edit best, edit budget)) }

  goal = room(best, draft.weight)
  rounds = if draft.weight == 0 { first_rounds } else { later_rounds }
  floor = bound.raise(
    edit draft.unmet,
    @float_weights,
    @task.days.alternatives,
    goal,
    rounds,
    edit budget,
  )
  if floor.least > goal { return none }

  for source, loss in floor.losses {
    if draft.is_undecided(source) and floor.least + loss > goal {
      draft.decisions[source] = :unused
    }
  }

  untried = draft.next_sources().sorted_by(source => @turn_of(source, floor)).reversed()
  Branch { draft, floor, untried }
}

// A hasty search tries the sources that offer the most first, whatever they weigh. The target
// already keeps the weight down, and sets are easier to fit into a few large sources.
fn Search.turn_of(self, source: Size, floor: Bound) -> F64 {
  match @effort {
    :thorough => floor.losses[source]
    :hasty => floor.losses[source] - @float_weights[source]
  }
}

// Returns none if the sources that are still undecided couldn't then meet the needs.
fn Draft.with_source(self, source: Size, task: Task) -> Draft? {
  var decisions = copy @decisions
  if task.days.alternatives.first_where(sources => sources.has(source)) is some(others) {
    for other in others { decisions[other] = :unused }
  }

  decisions[source] = :used
  is_fullest = task.days.fullest_among(other => decisions[other] is :undecided)
  unmet = try needs.after(@unmet, source, is_fullest, other => decisions[other] is :undecided)
  Draft { decisions, weight: @weight + task.weights[source], unmet }
}

// The most that can be added to `weight`, for a cover that's lighter than `best`. It errs upward.
fn room(best: Cover, weight: i128) -> F64 {
  F64(best.weight - weight - 1) * (1.0 + bound.rounding_margin)
}

fn Draft.is_undecided(self, source: Size) -> Bool { @decisions[source] is :undecided }

// Returns the undecided sources for the need that has the fewest. One of them has to be used.
fn Draft.next_sources(self) -> List<Size> {
  scarcest = @unmet.min_by(need => need.offers.count(offer => @is_undecided(offer.source)))
    else panic("there's always a need to branch on")
  scarcest.offers.map(offer => offer.source).filter(source => @is_undecided(source))
}

// Packs the sets into the sources in use, and makes that the best cover. If some don't fit, it
// returns the need for another source that could send one of them.
fn Search.finish(self, draft: Draft, edit best: Cover, edit budget: Budget) -> Need? {
  budget.spend(@task.groups.sum(group => group.steps_over(group.waves.size)))
  is_used = draft.decisions.map(decision => decision is :used)
  var placements = @task.placements.map(placed => placed.homes)
  for at, group in @task.groups {
    for wave in group.waves {
      holds = @task.placements[at].holds
      load = packing.load_of(group, placements[at], holds, wave, is_used, edit budget) else continue
      packed = match @effort {
        :thorough => packing.repack(load, edit budget)
        :hasty => juggling.repack(load, edit budget)
      }

      match packed {
        :packed(homes) => placements[at] = homes
        :stuck(sets) => {
          suppliers = Set.of(sets.flat_map(set => group.sets[set].suppliers)).keys()
          return needs.one_of(suppliers.filter(it => wave.has(it) and draft.is_undecided(it)))
        }
      }
    }
  }

  budget.spend(size_of(@all))
  best = @task.trimmed(@all, is_used, placements)
  none
}

// Drops each source that the others can do without, heaviest first.
fn Task.trimmed(self, all: [Need], take is_used: List<Bool>, placements: [Homes]) -> Cover {
  var surplus = all.map(need => -i128(need.amount))
  var gives = List.filled(is_used.size, List<(Size, Int)>())
  for at, need in all {
    for offer in need.offers {
      if not is_used[offer.source] { continue }
      surplus[at] += offer.units
      gives[offer.source].push((at, offer.units))
    }
  }

  homes = Set.of(placements.flat_map(each => each.filter_map(home => home)))
  var weight: i128 = 0
  for source in reverse List.filled_by(is_used.size, at => at).sorted_by(at => @weights[at]) {
    if not is_used[source] { continue }
    if homes.has(source) or gives[source].any(((need, units)) => units > surplus[need]) {
      weight += @weights[source]
    } else {
      is_used[source] = false
      for (need, units) in gives[source] { surplus[need] -= units }
    }
  }

  Cover { is_used, weight, placements }
}
