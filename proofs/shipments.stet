// Lemmas for the claims on `allocate`, and the terms that only its helpers' claims use.
part of shipments

pub spec fn have_left_by(sent: [Shipment], location: Text, day: Int) -> Bool {
  every each in sent {
    each.source.rate.location != location or each.source.departure().day <= day
  }
}

// Whether these are empty, and take each location's days in order without skipping any.
spec fn go_day_by_day(boxes: [Shipment], inventory: Inventory, first_day: Int) -> Bool {
  every turn, box in boxes {
    from = box.source.departure()
    box.items.is_empty()
      and have_left_by(boxes[..turn], from.location, from.day)
      and (from.day <= first_day
        or any i in 0..turn { is_just_before(boxes[i].source.departure(), from, inventory) })
  }
}

// Whether what's sent and what's left add up to the same as they did before.
spec fn are_conserved(
  sent: [Shipment],
  left: Remains,
  sent_before: [Shipment],
  before: Remains,
) -> Bool {
  left.units.size == before.units.size
    and (every at, units in left.units {
      shipped(sent, at) + units == shipped(sent_before, at) + before.units[at]
    })
    and every location: Text, sku: Text, day: Int {
      drawn(sent, location, sku, day) + left.stock.left(location, sku, day)
        == drawn(sent_before, location, sku, day) + before.stock.left(location, sku, day)
    }
}

spec fn have_whole_lines(boxes: [Shipment], left: Remains) -> Bool {
  every box in boxes, at in 0..left.units.size {
    units_of_line(box.items, at) == 0 or left.units[at] == 0
  }
}

// Whether this box's source has been left with nothing that it should have sent, unless that was
// already packed in a later one of the boxes.
spec fn Shipment.is_drained(
  self,
  lines: [Line],
  boxes: [Shipment],
  sent: [Shipment],
  left: Remains,
) -> Bool {
  days = @source.days_late
  left.units.size == lines.size and every at, line in lines {
    if left.could_send(lines, line, @source.departure()) {
      left.units[at] == 0
        and (is_at_most_late(sent, at, days) or not is_at_most_late(boxes, at, days))
    }
  }
}

spec fn is_what_remains(left: Remains, inventory: Inventory, sent: [Shipment]) -> Bool {
  every location: Text, sku: Text, day: Int {
    drawn(sent, location, sku, day) + left.stock.left(location, sku, day)
      == inventory.left(location, sku, day)
  }
}

// Counting by product and counting by line give the same total.
pub proof fn items_by_line(items: [Item], lines: [Line], sku: Text) {
  require were_ordered(items, lines)
  claim units_of_sku(items, sku) == range_list(0, lines.size)
    .sum(at => if lines[at].sku == sku { units_of_line(items, at) } else { 0 })
  decreases items.size

  last = items.last() else return
  rest = items[..items.size - 1]
  items_by_line(rest, lines, sku)
  sum_differs_at(
    range_list(0, lines.size),
    last.line,
    at => if lines[at].sku == sku { units_of_line(items, at) } else { 0 },
    at => if lines[at].sku == sku { units_of_line(rest, at) } else { 0 },
  )
}

pub proof fn drawn_only_grows(
  sent: [Shipment],
  lines: [Line],
  location: Text,
  sku: Text,
  day: Int,
  later: Int,
) {
  require every each in sent { were_ordered(each.items, lines) }
  require day <= later or have_left_by(sent, location, later)
  claim 0 <= drawn(sent, location, sku, day) <= drawn(sent, location, sku, later)
  decreases sent.size

  last = sent.last() else return
  drawn_only_grows(sent[..sent.size - 1], lines, location, sku, day, later)
  prove units_of_sku(last.items, sku) >= 0
}

// A location that can spare a whole box could send any line that's in it.
proof fn could_send_any_of(left: Remains, lines: [Line], items: [Item], from: Departure) {
  require items.size >= 1, were_ordered(items, lines), keeps_sets_whole(items, lines)
  require every sku: Text { left.stock.can_spare(from, sku, units_of_sku(items, sku)) }
  claim left.could_send(lines, lines[items[0].line], from)

  name = lines[items[0].line].set else return
  prove every at, line in lines {
    units_of_line(items, at) >= if line.set == name { line.quantity } else { 0 }
  }

  prove every sku: Text { units_in_set(lines, name, sku) <= units_of_sku(items, sku) } by {
    items_by_line(items, lines, sku)
  }
}

// What couldn't be picked just before takes something that has come in since.
proof fn the_next_is_prompt(
  inventory: Inventory,
  sent: [Shipment],
  left: Remains,
  lines: [Line],
  earlier: Departure,
  next: Shipment,
) {
  require is_what_remains(left, inventory, sent)
  require are_well_packed(sent, lines),
    have_left_by(sent, earlier.location, next.source.departure().day)
  require next.items.size >= 1, were_ordered(next.items, lines), keeps_sets_whole(next.items, lines)
  require is_just_before(earlier, next.source.departure(), inventory)
  require not left.could_send(lines, lines[next.items[0].line], earlier)
  claim next.takes_more_than(inventory, sent + [next], next.source.departure().day - 1)

  from = next.source.departure()
  if next.takes_more_than(inventory, sent + [next], from.day - 1) { return }
  prove every sku: Text {
    units_of_sku(next.items, sku) == 0
      or drawn(sent, from.location, sku, from.day) + units_of_sku(next.items, sku)
        <= inventory.left(from.location, sku, from.day - 1)
  }

  prove every sku: Text, day: Int {
    day < earlier.day or units_of_sku(next.items, sku) <= left.stock.left(from.location, sku, day)
  } by {
    drawn_only_grows(sent, lines, from.location, sku, day, from.day)
  }

  could_send_any_of(left, lines, next.items, earlier)
}

proof fn all_stay_prompt(
  inventory: Inventory,
  sent: [Shipment],
  lines: [Line],
  next: Shipment,
  first_day: Int,
) {
  require are_prompt(sent, inventory, first_day), were_ordered(next.items, lines)
  require next.source.departure().day <= first_day
    or next.takes_more_than(inventory, sent + [next], next.source.departure().day - 1)
  claim are_prompt(sent + [next], inventory, first_day)

  prove every location: Text, sku: Text, day: Int {
    drawn(sent, location, sku, day) <= drawn(sent + [next], location, sku, day)
  }
}

proof fn day_by_day_is_prompt(
  lines: [Line],
  boxes: [Shipment],
  turn: Int,
  start: Remains,
  left: Remains,
  sent: [Shipment],
  next: Shipment,
  first_day: Int,
) {
  require 0 <= turn < boxes.size,
    go_day_by_day(boxes, start.stock, first_day),
    left.units.size == lines.size
  require are_conserved(sent, left, boxes[..turn], start), are_well_packed(sent, lines)
  require every each in sent {
    any i in 0..turn { boxes[i].source == each.source }
  }

  require every seen in boxes[..turn] { seen.is_drained(lines, boxes, sent, left) }
  require are_prompt(sent, start.stock, first_day), next.source == boxes[turn].source
  require next.items.size >= 1, were_ordered(next.items, lines), keeps_sets_whole(next.items, lines)
  require every at, units in left.units {
    units_of_line(next.items, at) <= units + units_of_line(boxes[turn].items, at)
  }

  claim are_prompt(sent + [next], start.stock, first_day)

  from = next.source.departure()
  if boxes[..turn].first_where(box => is_just_before(box.source.departure(), from, start.stock))
      is some(earlier) {
    prove every location: Text, sku: Text, day: Int {
      drawn(boxes[..turn], location, sku, day) == 0
    }

    prove units_of_line(next.items, next.items[0].line) >= 1
    the_next_is_prompt(start.stock, sent, left, lines, earlier.source.departure(), next)
  }

  all_stay_prompt(start.stock, sent, lines, next, first_day)
}

proof fn drained_leaves_nothing_idle(
  lines: [Line],
  inventory: Inventory,
  sources: [Source],
  boxes: [Shipment],
  sent: [Shipment],
  left: Remains,
) {
  require is_what_remains(left, inventory, sent), left.units.size == lines.size
  require every source in sources {
    any box in boxes { box.source == source }
  }

  require every box in boxes { box.is_drained(lines, boxes, sent, left) }
  require every source in sources, at in 0..lines.size {
    if left.could_send(lines, lines[at], source.departure()) {
      is_at_most_late(boxes, at, source.days_late)
    }
  }

  claim every source in sources, at in 0..lines.size {
    if could_spare(inventory, sent, source.departure(), lines, lines[at]) {
      left.units[at] == 0 and is_at_most_late(sent, at, source.days_late)
    }
  }
}

// Checking the first line of each set covers every line that's packed.
proof fn no_set_is_delayed(
  lines: [Line],
  sets: [Kit],
  boxes: [Shipment],
  left: Remains,
  source: Source,
  at: Int,
) {
  require 0 <= at < lines.size, left.could_send(lines, lines[at], source.departure())
  require are_kits_of(sets, lines),
    are_well_packed(boxes, lines),
    every line in lines { line.quantity >= 1 }
  require every box in boxes { picking.are_all_in_sets(box.items, lines) }
  require every box in boxes, kit in sets {
    units_of_line(box.items, kit.items[0].line) == 0
      or source.days_late >= box.source.days_late
      or not kit.fits(left.stock, source.departure())
  }

  claim is_at_most_late(boxes, at, source.days_late)
}

proof fn sorted_go_day_by_day(
  inventory: Inventory,
  sources: [Source],
  visits: [Source],
  boxes: [Shipment],
  first_day: Int,
) {
  require have_no_gaps(sources, inventory, first_day), only_get_later(sources)
  require every source in sources { visits.has(source) },
    every source in visits { sources.has(source) }
  require every j in 0..visits.size, i in 0..j {
    visits[i].days_late < visits[j].days_late
      or visits[i].departure().day <= visits[j].departure().day
  }

  require boxes.size == visits.size,
    every turn, box in boxes { box.source == visits[turn] and box.items.is_empty() }
  claim go_day_by_day(boxes, inventory, first_day)
}
