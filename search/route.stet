// Chooses the sources that an order draws on, and the one that each matched set leaves from.
import ../inventory { Departure, Inventory }
import ../request { Line, Options }
import ../shipments { Allocation, Routing }
import ../sources { Source }
import ./budget { Budget }
import ./cover { Cover, Task }
import ./dates
import ./first_look
import ./groups { Group }
import ./hasten
import ./second_look
import ./timetable { Timetable }

// How far the search got within its limit.
pub type Outcome =
  // No plan is better.
  | best
  // No plan ships more, or sooner, but one might do as well for less.
  | maybe_cheaper
  // Another way to place the matched sets might ship more, or sooner.
  | maybe_sooner

pub data Choice { routing: Routing, outcome: Outcome }

// What the search found out only holds for a plan that does as it said.
pub fn Choice.outcome_for(self, lines: [Line], allocation: Allocation) -> Outcome {
  if @routing.was_followed(lines, allocation) { @outcome } else { :maybe_sooner }
}

// `sources` has to be ranked, with the least late first.
pub fn choose(lines: [Line], inventory: Inventory, sources: [Source], options: Options) -> Choice {
  days = Frozen.of(Timetable(sources))

  // The easy groups go first, so that a hard one can't use up their steps.
  var all = groups.split(lines, inventory, sources, days)
  all.sort_by(group => group.sets.size)

  // Each search has a budget of its own, so that looking for savings takes nothing from the dates.
  var for_dates = Budget(options.search_steps), for_cost = Budget(options.search_steps)
  placements = all.map(group => dates.soonest(group, edit for_dates))

  weights = weights_of(sources, options.split_cost)
  float_weights = weights.map(weight => F64(weight))
  task = Task { groups: all, placements, weights, float_weights, days: days.value }
  var best = cover.first(task)
  first_look.improve(task, is_soonest: not for_dates.has_run_out, edit best, edit for_cost)
  if for_cost.has_run_out { second_look.improve(task, edit best, options.search_steps) }

  hasten.to_first_days(edit best, all, days.value)
  outcome: Outcome = if for_dates.has_run_out {
    :maybe_sooner
  } else if for_cost.has_run_out {
    :maybe_cheaper
  } else {
    :best
  }

  Choice { routing: routing_of(best, all, sources), outcome }
}

// A lighter choice of sources costs less, or costs the same in fewer shipments. The first shipment
// isn't a split, but charging every plan for it changes no comparison.
fn weights_of(sources: [Source], split_cost: Int) -> List<i128> {
  weights = sources.map(source => (i128(source.rate.cost) + split_cost) * (sources.size + 1) + 1)

  // At a flat rate this makes each weight 1, so a bound of 4.2 shipments shows that 5 is the best.
  var divisor: i128 = 0
  for weight in weights { divisor = gcd(weight, divisor) }
  weights.map(weight => weight / divisor)
}

fn gcd(a: i128, b: i128) -> i128 {
  var larger = a, smaller = b
  while smaller > 0 { (larger, smaller) = (smaller, larger % smaller) }
  larger
}

fn routing_of(chosen: Cover, all: [Group], sources: [Source]) -> Routing {
  var departures = Set<Departure>(), homes = Map<Text, Departure>()
  for at, source in sources {
    if chosen.is_used[at] { departures.add(source.departure()) }
  }

  for at, group in all {
    for set, home in chosen.placements[at] {
      if home is some(source) { homes[group.sets[set].name] = sources[source].departure() }
    }
  }

  Routing { departures, homes }
}
