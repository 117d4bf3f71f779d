import ../checks
import ../inventory { Inventory }
import ../models/orders { request_of }
import ../models/places { can_send }
import ../models/trial { pieces_of }
import ../sources
import ./groups
import ./timetable { Timetable }

// Small orders are solved before any second look, so this calls its packing directly.
test "juggling only sends sets where they fit" (seed: u64, usable: [Bool; 4]) {
  request = request_of(:crowded, seed)
  lines = request.order.lines
  accepted = checks.accept(request.order, request.stock, request.rates)
  ranked = sources.rank(accepted)
  is_usable = usable[..ranked.size]
  days = Frozen.of(Timetable(ranked))
  for group in groups.split(lines, Inventory(accepted), ranked, days) {
    first = packing.first_fit(group)
    for wave in group.waves {
      var budget = Budget(1_000_000)
      load =
        packing.load_of(group, first.homes, first.holds, wave, is_usable, edit budget) else continue
      :packed(homes) = repack(load, edit budget) else continue
      expect packing.leaving_in(wave, homes) == packing.leaving_in(wave, first.homes)
      for source in wave.first..wave.end {
        sent = lines.filter(line => {
          group.sets.find_where(set => line.set == set.name) is some(at) and homes[at] == source
        })

        expect sent.is_empty() or is_usable[source]
        expect can_send(request, ranked[source].rate.location, pieces_of(sent).flat_map(it => it))
      }
    }
  }
}
