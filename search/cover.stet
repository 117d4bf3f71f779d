// Finds the cheapest sources that still get an order there as soon as it can arrive.
//
// It's a branch and bound. The dates are settled before it starts, and it only looks at choices
// that keep them, which is why a saving can never cost the customer a day.
import ./budget { Budget }
import ./groups { Group, Homes }
import ./needs { Need }
import ./packing

// A complete answer: the sources to use, their total weight, and each group's homes among them.
pub data Cover { is_used: List<Bool>, weight: i128, placements: List<Homes> }

// What to search. Each set has to stay in the wave that `placements` has it in.
pub data Task { groups: [Group], placements: [Homes], weights: [i128] }

// Returns a cover without any search, which keeps every set where it is.
pub fn first(task: Task) -> Cover {
  task.trimmed(task.needs(), List.filled(task.weights.size, true), task.placements)
}

// Replaces `best` with the lightest cover, if that's lighter. If the budget runs out, `best` is the
// lightest that was found by then.
pub fn improve(task: Task, edit best: Cover, edit budget: Budget) {
  all = task.needs()
  budget.spend(size_of(all) + task.weights.size)
  var search = Search { task, all, decisions: List.filled(task.weights.size, :undecided) }
  search.visit(all, 0, edit best, edit budget)
}

fn Task.needs(self) -> List<Need> {
  var all = List<Need>()
  for at, group in @groups { all.append(needs.of_group(group, @placements[at])) }
  all
}

type Decision = undecided | used | unused
type Search { task: Task, all: [Need], decisions: List<Decision> }

// Tries each way to meet `unmet`, on top of the sources in use, which weigh `weight`.
fn Search.visit(edit self, unmet: [Need], weight: i128, edit best: Cover, edit budget: Budget) {
  if weight >= best.weight { return }

  // The need with the fewest offers makes the fewest branches.
  scarcest = unmet.min_by(need => need.offers.size) else {
    if @finish(edit best, edit budget) is some(need) {
      // allow(may-not-terminate): That call has a need, so each call that it makes uses another source.
      @visit([need], weight, edit best, edit budget)
    }

    return
  }

  // A source is ruled out once its branch is done, so no choice is tried twice.
  for offer in scarcest.offers {
    budget.spend(size_of(unmet))
    @decisions[offer.source] = :used
    if needs.after(unmet, offer.source, source => @decisions[source] is :undecided) is some(rest) {
      @visit(rest, weight + @task.weights[offer.source], edit best, edit budget)
    }

    @decisions[offer.source] = :unused
  }

  for offer in scarcest.offers { @decisions[offer.source] = :undecided }
}

// Packs the sets into the sources in use, and makes that the best cover. If some don't fit, it
// returns the need for another source that could hold one of them.
fn Search.finish(self, edit best: Cover, edit budget: Budget) -> Need? {
  is_used = @decisions.map(decision => decision is :used)
  var placements = copy @task.placements
  for at, group in @task.groups {
    for wave in group.waves {
      placements[at] = packing.repack(group, placements[at], wave, is_used, edit budget) else {
        members = packing.leaving_in(wave, placements[at])
        holders = Set.of(members.flat_map(set => group.sets[set].holders)).keys()
        return needs.one_of(holders.filter(it => wave.has(it) and @decisions[it] is :undecided))
      }
    }
  }

  budget.spend(size_of(@all))
  best = @task.trimmed(@all, is_used, placements)
  none
}

// Drops each source that the others can do without, heaviest first.
fn Task.trimmed(self, all: [Need], take is_used: List<Bool>, placements: [Homes]) -> Cover {
  var surplus = all.map(need => -i128(need.amount))
  var gives = List.filled(is_used.size, List<(Size, Int)>())
  for at, need in all {
    for offer in need.offers {
      if not is_used[offer.source] { continue }
      surplus[at] += offer.units
      gives[offer.source].push((at, offer.units))
    }
  }

  homes = Set.of(placements.flat_map(each => each.filter_map(home => home)))
  var weight: i128 = 0
  for source in reverse List.filled_by(is_used.size, at => at).sorted_by(at => @weights[at]) {
    if not is_used[source] { continue }
    if homes.has(source) or gives[source].any(((need, units)) => units > surplus[need]) {
      weight += @weights[source]
    } else {
      is_used[source] = false
      for (need, units) in gives[source] { surplus[need] -= units }
    }
  }

  Cover { is_used, weight, placements }
}

fn size_of(unmet: [Need]) -> Int { unmet.sum(need => 1 + need.offers.size) }
