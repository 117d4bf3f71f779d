import ../checks
import ../models/orders { any_kind_on_hand, request_of }
import ../models/places { can_send }
import ../models/trial { pieces_of }
import ../sources

// `allocate` overrules a routing that doesn't fit, which a plan that's already `maybe_sooner`
// wouldn't show. So this looks at what the search itself asks for.
test "the search never sends sets where they don't fit" (seed: u64, steps: u16) {
  request = request_of(any_kind_on_hand(), seed)
  lines = request.order.lines
  accepted = checks.accept(request.order, request.stock, request.rates)
  ranked = sources.rank(accepted)
  options = Options { search_steps: steps % 1000 }
  routing = choose(lines, Inventory(accepted), ranked, options).routing
  for _, home in routing.homes {
    sent = lines.filter(line => line.set is some(name) and routing.homes.get(name) == home)
    expect routing.departures.has(home)
      and can_send(request, home.location, pieces_of(sent).flat_map(it => it))
  }
}
