// Looks for the lightest cover, and finds it unless the steps run out.
import ./branching { Search, Tactics, Target }
import ./budget { Budget, OutOfSteps }
import ./cover { Cover, Task }
import ./dates
import ./holds { Placement }
import ./packing { Load, Packing }

// Replaces `best` with the lightest cover, if that's lighter. If the budget runs out, `best` is the
// lightest that was found by then. Only the soonest placements can be traded for others that tie.
pub fn improve(task: Task, is_soonest: Bool, edit best: Cover, edit budget: Budget) {
  var target = Target { weight: best.weight }
  {
    try_task(task, edit target, edit budget)
    if is_soonest { try_ties(task, edit target, edit budget) }
  } catch OutOfSteps(_) {}

  best = target.found else return
}

type Thorough {}

Thorough is Tactics {
  fn turn_of(self, loss: F64, _weight: F64) -> F64 { loss }

  fn repack(self, take load: Load, edit budget: Budget) -> Packing {
    packing.repack(load, edit budget)
  }
}

fn try_task(task: Task, edit target: Target, edit budget: Budget) {
  search = Search(task, edit budget)

  // Sets that hold stock back tie once for each source, and most of those can be dismissed at a
  // glance.
  holds_back = task.placements.any(placed => not placed.holds.kept.is_empty())
  if holds_back and search.least_weight() >= target.weight { return }

  search.run(Thorough {}, edit target, edit budget)
}

// Sets can sometimes trade waves without changing the delay, as when either of two could have the
// last part. This tries every combination of such trades.
fn try_ties(task: Task, edit target: Target, edit budget: Budget) {
  var ties = List<List<Placement>>()
  for at, group in task.groups {
    ties.push(dates.equally_soon(group, task.placements[at], edit budget))
  }

  // `picked` counts like an odometer. All zeros is `task` itself, which has been tried.
  var picked = List.filled(ties.size, 0)
  while advance(edit picked, ties) {
    placements = List.filled_by(ties.size, at => ties[at][picked[at]])
    try_task(Task { ..task, placements }, edit target, edit budget)
  }
}

fn advance(edit picked: [Int], ties: [List<Placement>]) -> Bool {
  for at, choices in ties {
    picked[at] = (picked[at] + 1) % choices.size
    if picked[at] > 0 { return true }
  }

  false
}
