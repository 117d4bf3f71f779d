// Searches for a cover that's lighter than a target, by branch and bound.
import ./bound { Bound }
import ./budget { Budget, OutOfSteps }
import ./cover { Cover, Task }
import ./needs { Need, size_of }
import ./packing { Load, Packing }

// The weight to get under. A cover that does is kept in `found`, and sets the new weight.
pub data Target { weight: i128, found: Cover? = none }

// The choices that are left to whoever runs a search.
pub trait Tactics {
  // Sources are tried in order of this, from the lowest. `loss` is as in a Bound.
  turn_of(self, loss: F64, weight: F64) -> F64
  repack(self, take load: Load, edit budget: Budget) -> Packing fails OutOfSteps
}

// The rounds spent on a bound. A branch needs fewer, since it starts from its parent's prices.
const first_rounds = 100
const later_rounds = 8

type Decision = undecided | used | unused

pub type Search { task: Task, all: List<Need> }

pub fn Search.new(task: Task, edit budget: Budget) -> Search {
  budget.spend(task.groups.sum(group => group.steps_over(task.weights.size)))
  Search { task, all: task.needs() }
}

// A weight that no cover can get under, found without any search.
pub fn Search.least_weight(self) -> i128 { @task.one_source_per_wave(@all) }

// How many steps it takes to begin a run.
pub fn Search.steps_to_start(self) -> Int { size_of(@all) + @task.weights.size }

// Part of a cover. The sources in use weigh `weight`, and leave these needs unmet.
type Draft { decisions: List<Decision>, weight: i128, unmet: List<Need> }

// A draft, and the sources that are still to be added to it, with the most promising last.
type Branch { draft: Draft, floor: Bound, untried: List<Size> }

// Tries each way to meet the needs. It keeps its path in a list, since that's as long as there are
// shipments, and the caller's stack may be small.
pub fn Search.run(self, tactics: any Tactics, edit target: Target, edit budget: Budget) {
  root = @visit(@empty_draft(), tactics, edit target, edit budget) else return
  var path: List<Branch> = [root]
  while not path.is_empty() {
    var branch = path.remove(path.size - 1)
    source = branch.untried.pop() else continue
    loss = branch.floor.losses[source]
    if branch.floor.least + max(loss, 0.0) > room(target, branch.draft.weight) { continue }

    budget.spend(size_of(branch.draft.unmet) + @task.weights.size)
    next = branch.draft.with_source(source, @task)

    // The later choices rule this source out, so none is tried twice.
    branch.draft.decisions[source] = :unused
    branch.floor.least -= min(loss, 0.0)
    path.push(branch)

    draft = next else continue
    path.push(@visit(draft, tactics, edit target, edit budget) else continue)
  }
}

// It rules out each source that has a later alternative at the same price, and so with more stock.
fn Search.empty_draft(self) -> Draft {
  var decisions = List.filled(@task.weights.size, Decision.undecided), unmet = copy @all
  for sources in @task.days.alternatives {
    for run in sources.chunks_by(source => @task.weights[source]) {
      for source in run[..run.size - 1] { decisions[source] = :unused }
    }
  }

  for edit need in unmet {
    need.offers.retain(offer => decisions[offer.source] is :undecided)
  }

  Draft { decisions, weight: 0, unmet }
}

// Returns the ways to go on from a draft, or none if it's complete or can't get under the target.
fn Search.visit(
  self,
  take draft: Draft,
  tactics: any Tactics,
  edit target: Target,
  edit budget: Budget,
) -> Branch? {
  if draft.weight >= target.weight { return none }
  if draft.unmet.is_empty() {
    draft.unmet.push(try @finish(draft, tactics, edit target, edit budget))
  }

  goal = room(target, draft.weight)
  rounds = if draft.weight == 0 { first_rounds } else { later_rounds }
  floor = bound.raise(
    edit draft.unmet,
    @task.float_weights,
    @task.days.alternatives,
    goal,
    rounds,
    edit budget,
  )
  if floor.least > goal { return none }

  for source, loss in floor.losses {
    if draft.is_undecided(source) and floor.least + loss > goal {
      draft.decisions[source] = :unused
    }
  }

  untried = draft.next_sources()
    .sorted_by(source => tactics.turn_of(floor.losses[source], @task.float_weights[source]))
    .reversed()
  Branch { draft, floor, untried }
}

// Returns none if the sources that are still undecided couldn't then meet the needs.
fn Draft.with_source(self, source: Size, task: Task) -> Draft? {
  var decisions = copy @decisions
  if task.days.alternatives.first_where(sources => sources.has(source)) is some(others) {
    for other in others { decisions[other] = :unused }
  }

  decisions[source] = :used
  is_fullest = task.days.fullest_among(other => decisions[other] is :undecided)
  unmet = try needs.after(@unmet, source, is_fullest, other => decisions[other] is :undecided)
  Draft { decisions, weight: @weight + task.weights[source], unmet }
}

// The most that can be added to `weight`, for a cover that's under the target. It errs upward.
fn room(target: Target, weight: i128) -> F64 {
  F64(target.weight - weight - 1) * (1.0 + bound.rounding_margin)
}

fn Draft.is_undecided(self, source: Size) -> Bool { @decisions[source] is :undecided }

// Returns the undecided sources for the need that has the fewest. One of them has to be used.
fn Draft.next_sources(self) -> List<Size> {
  scarcest = @unmet.min_by(need => need.offers.count(offer => @is_undecided(offer.source)))
    else panic("there's always a need to branch on")
  scarcest.offers.map(offer => offer.source).filter(source => @is_undecided(source))
}

// Packs the sets into the sources in use, and gives that cover to the target. If some don't fit, it
// returns the need for another source that could send one of them.
fn Search.finish(
  self,
  draft: Draft,
  tactics: any Tactics,
  edit target: Target,
  edit budget: Budget,
) -> Need? {
  budget.spend(@task.groups.sum(group => group.steps_over(group.waves.size)))
  is_used = draft.decisions.map(decision => decision is :used)
  var placements = @task.placements.map(placed => placed.homes)
  for at, group in @task.groups {
    for wave in group.waves {
      holds = @task.placements[at].holds
      load = packing.load_of(group, placements[at], holds, wave, is_used, edit budget) else continue
      match tactics.repack(load, edit budget) {
        :packed(homes) => placements[at] = homes
        :stuck(sets) => {
          suppliers = Set.of(sets.flat_map(set => group.sets[set].suppliers)).keys()
          return needs.one_of(suppliers.filter(it => wave.has(it) and draft.is_undecided(it)))
        }
      }
    }
  }

  budget.spend(size_of(@all))
  found = @task.trimmed(@all, is_used, placements)
  target = Target { weight: found.weight, found }
  none
}
