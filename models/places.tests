// A model for orders with no receipts. It tries each piece in every location's box.
import ./orders { locations }
import ./trial { Request, Score, pieces_of }

pub fn best(request: Request) -> Score {
  var boxes = List.filled(locations.size, List<Text>())
  best_score(request, pieces_of(request.order.lines), edit boxes, 0)
}

pub fn can_send(request: Request, location: Text, box: [Text]) -> Bool {
  request.rates.any(rate => rate.location == location) and box.all(sku => {
    request.stock.any(row => {
      row.location == location
        and row.sku == sku
        and row.on_hand - box.count(each => each == sku) >= row.protected
    })
  })
}

// Tries the first piece in each location's box and left to wait, and then the other pieces.
fn best_score(
  request: Request,
  pieces: [List<Text>],
  edit boxes: List<List<Text>>,
  waiting: Int,
) -> Score {
  piece = pieces.first() else return priced(request, boxes, waiting)
  var best = best_score(request, pieces[1..], edit boxes, waiting + piece.size)
  for at, location in locations {
    boxes[at].extend(piece)
    if can_send(request, location, boxes[at]) {
      score = best_score(request, pieces[1..], edit boxes, waiting)
      if score < best { best = score }
    }

    boxes[at].truncate(boxes[at].size - piece.size)
  }

  best
}

fn priced(request: Request, boxes: [List<Text>], waiting: Int) -> Score {
  var score = Score { waiting }
  for at, box in boxes {
    if box.is_empty() { continue }
    score = request.with_best_rate(score, locations[at], request.order.ships_on.day, box.size)
  }

  score
}
