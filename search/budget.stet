// Limits the work of a search, since some orders would take years to solve exactly.

// A step is about one look at one number.
pub type Budget { steps_left: Int, pub readonly has_run_out: Bool = false }
pub data OutOfSteps {}

pub fn Budget.new(steps: Int) -> Budget { Budget { steps_left: steps } }

pub fn Budget.spend(edit self, steps: Int) fails OutOfSteps {
  if steps > @steps_left {
    @has_run_out = true
    fail OutOfSteps {}
  }

  @steps_left -= steps
}

// Lets some work use up to a third of the steps that are left, and stops it there.
pub fn Budget.lend_a_third(edit self, work: fn(edit Budget) fails OutOfSteps) {
  lent = @steps_left / 3
  var loan = Budget(lent)
  work(edit loan) catch OutOfSteps(_) {}
  @steps_left -= lent - loan.steps_left
}
