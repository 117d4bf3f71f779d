// Lemmas for the claims on `plan`.
part of sourcing

// Each shipment is from a different location, so none of the rates is paid twice.
proof fn costs_at_most_all_rates(sent: [Shipment], rates: [Rate]) {
  require are_in_order(sent), every shipment in sent { rates.has(shipment.source.rate) }
  require every rate in rates { rate.cost >= 0 }
  claim 0 <= sent.sum(each => each.source.rate.cost) <= rates.sum(rate => rate.cost)
  decreases sent.size

  last = sent.last() else return
  at = rates.find(last.source.rate) else return
  costs_at_most_all_rates(sent[..sent.size - 1], rates.without(at))
}

spec fn sent_from(sent: [Shipment], location: Text, at: Int) -> Int {
  sent.sum(each => if each.source.rate.location == location {
    units_of_line(each.items, at)
  } else {
    0
  })
}

spec fn is_complete(got: Allocation, lines: [Line]) -> Bool {
  were_ordered(got.waiting, lines)
    and are_in_order(got.shipments)
    and (every each in got.shipments {
      were_ordered(each.items, lines) and keeps_sets_whole(each.items, lines)
    })
    and every at, line in lines {
      line.quantity >= 1
        and shipped(got.shipments, at) + units_of_line(got.waiting, at) == line.quantity
    }
}

proof fn sent_is_bounded(got: Allocation, location: Text, lines: [Line], at: Int) {
  require is_complete(got, lines), 0 <= at < lines.size
  claim 0 <= sent_from(got.shipments, location, at) <= lines[at].quantity
  claim if sent_from(got.shipments, location, at) == lines[at].quantity {
    units_of_line(got.waiting, at) == 0 and every each in got.shipments {
      each.source.rate.location == location or units_of_line(each.items, at) == 0
    }
  }

  prove every each in got.shipments { units_of_line(each.items, at) >= 0 }
}

// Counting by product and counting by line give the same total.
proof fn items_by_line(items: [Item], lines: [Line], sku: Text) {
  require were_ordered(items, lines)
  claim units_of_sku(items, sku) == range_list(0, lines.size)
    .sum(at => if lines[at].sku == sku { units_of_line(items, at) } else { 0 })
  decreases items.size

  last = items.last() else return
  rest = items[..items.size - 1]
  items_by_line(rest, lines, sku)
  sum_differs_at(
    range_list(0, lines.size),
    last.line,
    at => if lines[at].sku == sku { units_of_line(items, at) } else { 0 },
    at => if lines[at].sku == sku { units_of_line(rest, at) } else { 0 },
  )
}

proof fn drawn_by_line(sent: [Shipment], location: Text, lines: [Line], sku: Text) {
  require every each in sent { were_ordered(each.items, lines) }
  claim drawn(sent, location, sku, Int.max_value())
    == range_list(0, lines.size)
      .sum(at => if lines[at].sku == sku { sent_from(sent, location, at) } else { 0 })
  decreases sent.size

  last = sent.last() else return
  drawn_by_line(sent[..sent.size - 1], location, lines, sku)
  items_by_line(last.items, lines, sku)
}

// A location that held the whole order still has whatever it didn't send.
proof fn the_rest_is_left(
  stock: [Stock],
  receipts: [Receipt],
  got: Allocation,
  from: Departure,
  lines: [Line],
  at: Int,
) {
  require is_complete(got, lines), 0 <= at < lines.size, holds_all(stock, receipts, from, lines)
  claim sent_from(got.shipments, from.location, at) == lines[at].quantity
    or could_send(stock, receipts, got.shipments, from, lines, lines[at])

  sent = got.shipments
  location = from.location
  if sent_from(sent, location, at) == lines[at].quantity { return }
  prove every i, line in lines { 0 <= sent_from(sent, location, i) <= line.quantity }

  if lines[at].set is some(name) {
    prove every i, line in lines { line.set != name or sent_from(sent, location, i) == 0 }
    prove every part in lines {
      drawn(sent, location, part.sku, Int.max_value()) + units_in_set(lines, name, part.sku)
        <= units_ordered(lines, part.sku)
    } by {
      drawn_by_line(sent, location, lines, part.sku)
    }
  } else {
    drawn_by_line(sent, location, lines, lines[at].sku)
    prove drawn(sent, location, lines[at].sku, Int.max_value())
      < units_ordered(lines, lines[at].sku)
  }
}

proof fn one_location_is_enough(
  stock: [Stock],
  receipts: [Receipt],
  got: Allocation,
  from: Departure,
  days: Int,
  lines: [Line],
) {
  require is_complete(got, lines), holds_all(stock, receipts, from, lines)
  require every each in got.shipments {
    each.items.size >= 1
      and (each.source.rate.location != from.location or each.source.days_late <= days)
  }

  require every at in 0..lines.size {
    if could_send(stock, receipts, got.shipments, from, lines, lines[at]) {
      units_of_line(got.waiting, at) == 0 and is_at_most_late(got.shipments, at, days)
    }
  }

  claim got.waiting.is_empty(), every each in got.shipments { each.source.days_late <= days }

  prove every at in 0..lines.size {
    units_of_line(got.waiting, at) == 0 and is_at_most_late(got.shipments, at, days)
  } by {
    the_rest_is_left(stock, receipts, got, from, lines, at)
    sent_is_bounded(got, from.location, lines, at)
  }
}
