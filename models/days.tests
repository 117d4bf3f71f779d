// A model for orders with receipts. It tries each piece at every place, on every day.
import ./orders { last_day, locations }
import ./trial { Request, Score, pieces_of }

pub fn best(request: Request) -> Score { best_after(request, [], pieces_of(request.order.lines)) }

// The score of each way to send the whole order in one shipment.
pub fn single_shipments(request: Request) -> List<Score> {
  everything = pieces_of(request.order.lines).flat_map(piece => piece)
  ways_to_add(request, [], everything).map(units => priced(request, units))
}

// One unit that's sent.
data Unit { location: Text, day: Int, sku: Text }

fn spare_by(request: Request, location: Text, sku: Text, day: Int) -> Int {
  var count = 0
  for row in request.stock {
    if row.location == location and row.sku == sku { count += row.on_hand - row.protected }
  }

  for each in request.receipts {
    if each.location == location and each.sku == sku and each.ready_on.day <= day {
      count += each.quantity
    }
  }

  max(count, 0)
}

fn can_send(request: Request, units: [Unit]) -> Bool {
  units.all(unit => {
    sent =
      units.count(it => it.day <= unit.day and it.location == unit.location and it.sku == unit.sku)
    sent <= spare_by(request, unit.location, unit.sku, unit.day)
  })
}

fn priced(request: Request, units: [Unit]) -> Score {
  var score = Score { waiting: request.order.lines.sum(line => line.quantity) - units.size }
  for (location, day), box in units.group_by(unit => (unit.location, unit.day)) {
    score = request.with_best_rate(score, location, day, box.size)
  }

  score
}

// Each place and day on which this piece could leave, on top of what's sent.
fn ways_to_add(request: Request, sent: [Unit], piece: [Text]) -> List<List<Unit>> {
  first_day = Int(request.order.ships_on.day)
  var ways = List<List<Unit>>()
  for location in locations {
    for day in first_day..=last_day {
      // On any other day, a shipment could have left the day before.
      if day > first_day
          and not request.receipts.any(it => it.location == location and it.ready_on.day == day) {
        continue
      }

      units = sent + piece.map(sku => Unit { location, day, sku })
      if can_send(request, units) { ways.push(units) }
    }
  }

  ways
}

fn best_after(request: Request, sent: [Unit], pieces: [List<Text>]) -> Score {
  piece = pieces.first() else return priced(request, sent)
  var best = best_after(request, sent, pieces[1..])
  for units in ways_to_add(request, sent, piece) {
    score = best_after(request, units, pieces[1..])
    if score < best { best = score }
  }

  best
}
