// Limits the work of a search, since some orders would take years to solve exactly.

// A step is about one look at one number.
pub type Budget { steps_left: Int, pub readonly has_run_out: Bool = false }
pub data OutOfSteps {}

pub fn Budget.new(steps: Int) -> Budget { Budget { steps_left: steps } }

pub fn Budget.spend(edit self, steps: Int) fails OutOfSteps {
  if steps > @steps_left {
    @has_run_out = true
    fail OutOfSteps {}
  }

  @steps_left -= steps
}
