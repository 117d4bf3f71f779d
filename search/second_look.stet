// Looks again for a lighter cover, once the first look has run out of steps. It may miss one.
//
// While the best cover is heavy the bound rules out little, so the first look can spend all its
// steps on the wrong first choices. This starts from a far lighter target, which rules out most of
// them, and raises it by an eighth at a time.
import ./branching { Search, Tactics, Target }
import ./budget { Budget, OutOfSteps }
import ./cover { Cover, Task }
import ./juggling
import ./packing { Load, Packing }

// It gets one step for this many of the first look's. They're extra, so that the first look still
// finishes whenever it can.
const first_steps_per_step = 4

// Replaces `best` with a lighter cover, if it finds one.
pub fn improve(task: Task, edit best: Cover, first_look_steps: Int) {
  var budget = Budget(first_look_steps / first_steps_per_step)
  aim_low(task, edit best, edit budget) catch OutOfSteps(_) {}
}

fn aim_low(task: Task, edit best: Cover, edit budget: Budget) {
  search = Search(task, edit budget)
  var weight = search.least_weight()
  while weight < best.weight {
    budget.spend(search.steps_to_start())
    weight = min(weight + weight / 8 + 1, best.weight)
    var target = Target { weight }
    budget.lend_a_third(loan => search.run(Hasty {}, edit target, edit loan))
    best = target.found else continue
  }
}

type Hasty {}

Hasty is Tactics {
  // The sources that offer the most go first, whatever they weigh. The target already keeps the
  // weight down, and sets are easier to fit into a few large sources.
  fn turn_of(self, loss: F64, weight: F64) -> F64 { loss - weight }

  // This may miss a cover, but doesn't spend its steps on showing that sets don't fit.
  fn repack(self, take load: Load, edit budget: Budget) -> Packing {
    juggling.repack(load, edit budget)
  }
}
