// Finds the cheapest sources that still get an order there as soon as it can arrive.
//
// It's a branch and bound. The dates are settled before it starts, and it only looks at choices
// that keep them, which is why a saving can never cost the customer a day.
import ./bound
import ./budget { Budget }
import ./groups { Group, Homes }
import ./needs { Need, size_of }
import ./packing

// A complete answer: the sources to use, their total weight, and each group's homes among them.
pub data Cover { is_used: List<Bool>, weight: i128, placements: List<Homes> }

// What to search. Each set has to stay in the wave that `placements` has it in.
pub data Task { groups: [Group], placements: [Homes], weights: [i128] }

// Returns a cover without any search. It keeps every set where it is, unless one source could send
// everything for less.
pub fn first(task: Task) -> Cover {
  all = task.needs()
  spread = task.trimmed(all, List.filled(task.weights.size, true), task.placements)
  able = needs.sole_suppliers(all)
  sole = able.min_by(source => task.weights[source]) else return spread
  if task.weights[sole] >= spread.weight { return spread }

  Cover {
    is_used: List.filled_by(task.weights.size, source => source == sole),
    weight: task.weights[sole],
    placements: task.placements.map(homes => homes.map(home => home.map(_ => sole))),
  }
}

// Replaces `best` with the lightest cover, if that's lighter. If the budget runs out, `best` is the
// lightest that was found by then.
pub fn improve(task: Task, edit best: Cover, edit budget: Budget) {
  budget.spend(task.groups.sum(group => group.steps_over(task.weights.size)))
  all = task.needs()
  var search = Search {
    task,
    all,
    decisions: List.filled(task.weights.size, :undecided),
    float_weights: task.weights.map(weight => F64(weight)),
  }

  search.visit(all, 0, edit best, edit budget)
}

fn Task.needs(self) -> List<Need> {
  var all = List<Need>()
  for at, group in @groups { all.append(needs.of_group(group, @placements[at])) }
  all
}

// The rounds spent on a bound. A branch needs fewer, since it starts from its parent's prices.
const first_rounds = 100
const later_rounds = 8

type Decision = undecided | used | unused
type Search { task: Task, all: [Need], decisions: List<Decision>, float_weights: List<F64> }

// Tries each way to meet `unmet`, on top of the sources in use, which weigh `weight`.
fn Search.visit(
  edit self,
  take unmet: List<Need>,
  weight: i128,
  edit best: Cover,
  edit budget: Budget,
) {
  if weight >= best.weight { return }
  if unmet.is_empty() { unmet.push(@finish(edit best, edit budget) else return) }

  rounds = if weight == 0 { first_rounds } else { later_rounds }
  floor = bound.raise(edit unmet, @float_weights, room(best, weight), rounds, edit budget)
  if floor.least > room(best, weight) { return }

  var ruled_out = List<Size>()
  for source, loss in floor.losses {
    if @is_undecided(source) and floor.least + loss > room(best, weight) {
      @decisions[source] = :unused
      ruled_out.push(source)
    }
  }

  // A source is ruled out once its branch is done, so no choice is tried twice.
  var least = floor.least
  for source in @branches(unmet).sorted_by(source => floor.losses[source]) {
    loss = floor.losses[source]
    if least + max(loss, 0.0) > room(best, weight) { break }

    budget.spend(size_of(unmet) + @decisions.size)
    @decisions[source] = :used
    if needs.after(unmet, source, other => @is_undecided(other)) is some(rest) {
      // allow(may-not-terminate): Each call uses one more source.
      @visit(rest, weight + @task.weights[source], edit best, edit budget)
    }

    @decisions[source] = :unused
    ruled_out.push(source)
    least -= min(loss, 0.0)
  }

  for source in ruled_out { @decisions[source] = :undecided }
}

// The most that can be added to `weight`, for a cover that's lighter than `best`. It errs upward.
fn room(best: Cover, weight: i128) -> F64 {
  F64(best.weight - weight - 1) * (1.0 + bound.rounding_margin)
}

fn Search.is_undecided(self, source: Size) -> Bool { @decisions[source] is :undecided }

// Returns the undecided sources for the need that has the fewest. One of them has to be used.
fn Search.branches(self, unmet: [Need]) -> List<Size> {
  scarcest = unmet.min_by(need => need.offers.count(offer => @is_undecided(offer.source)))
    else panic("there's always a need to branch on")
  scarcest.offers.map(offer => offer.source).filter(source => @is_undecided(source))
}

// Packs the sets into the sources in use, and makes that the best cover. If some don't fit, it
// returns the need for another source that could hold one of them.
fn Search.finish(self, edit best: Cover, edit budget: Budget) -> Need? {
  budget.spend(@task.groups.sum(group => group.steps_over(group.waves.size)))
  is_used = @decisions.map(decision => decision is :used)
  var placements = copy @task.placements
  for at, group in @task.groups {
    for wave in group.waves {
      match packing.repack(group, placements[at], wave, is_used, edit budget) {
        :packed(homes) => placements[at] = homes
        :stuck(sets) => {
          holders = Set.of(sets.flat_map(set => group.sets[set].holders)).keys()
          return needs.one_of(holders.filter(it => wave.has(it) and @is_undecided(it)))
        }
      }
    }
  }

  budget.spend(size_of(@all))
  best = @task.trimmed(@all, is_used, placements)
  none
}

// Drops each source that the others can do without, heaviest first.
fn Task.trimmed(self, all: [Need], take is_used: List<Bool>, placements: [Homes]) -> Cover {
  var surplus = all.map(need => -i128(need.amount))
  var gives = List.filled(is_used.size, List<(Size, Int)>())
  for at, need in all {
    for offer in need.offers {
      if not is_used[offer.source] { continue }
      surplus[at] += offer.units
      gives[offer.source].push((at, offer.units))
    }
  }

  homes = Set.of(placements.flat_map(each => each.filter_map(home => home)))
  var weight: i128 = 0
  for source in reverse List.filled_by(is_used.size, at => at).sorted_by(at => @weights[at]) {
    if not is_used[source] { continue }
    if homes.has(source) or gives[source].any(((need, units)) => units > surplus[need]) {
      weight += @weights[source]
    } else {
      is_used[source] = false
      for (need, units) in gives[source] { surplus[need] -= units }
    }
  }

  Cover { is_used, weight, placements }
}
