// Chooses the sources that an order draws on, and the one that each matched set leaves from.
import ../inventory { Inventory }
import ../request { Line }
import ../shipments { Routing }
import ../sources { Source }
import ./groups
import ./packing

// `sources` has to be ranked, with the least late first.
pub fn choose(lines: [Line], inventory: Inventory, sources: [Source]) -> Routing {
  claim every source in result.sources { sources.has(source) }

  var homes = Map<Text, Text>()
  for group in groups.split(lines, inventory, sources) {
    for at, home in packing.first_fit(group) {
      if home is some(source) { homes[group.sets[at].name] = sources[source].rate.location }
    }
  }

  Routing { sources, homes }
}
