// Chooses the sources that an order draws on, and the one that each matched set leaves from.
import ../inventory { Inventory }
import ../request { Line }
import ../shipments { Routing }
import ../sources { Source }
import ./budget { Budget }
import ./dates
import ./groups { Group }

// How far the search got within its limit.
pub type Outcome =
  // No plan is better.
  | best
  // Another way to place the matched sets might ship more, or sooner.
  | maybe_sooner

pub data Choice { routing: Routing, outcome: Outcome }

// `sources` has to be ranked, with the least late first.
pub fn choose(lines: [Line], inventory: Inventory, sources: [Source], search_steps: Int) -> Choice {
  claim every source in result.routing.sources { sources.has(source) }

  // The easy groups go first, so that a hard one can't use up their steps.
  var all = groups.split(lines, inventory, sources)
  all.sort_by(group => group.sets.size)

  var budget = Budget(search_steps)
  placements = all.map(group => dates.soonest(group, edit budget))

  var homes = Map<Text, Text>()
  for at, group in all {
    for set, home in placements[at] {
      if home is some(source) { homes[group.sets[set].name] = sources[source].rate.location }
    }
  }

  Choice {
    routing: Routing { sources, homes },
    outcome: if budget.has_run_out { :maybe_sooner } else { :best },
  }
}
