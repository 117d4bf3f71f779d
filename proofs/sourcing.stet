// Lemmas for the claims on `plan`.
part of sourcing

// Each shipment is from a different location, so none of the rates is paid twice.
proof fn costs_at_most_all_rates(sent: [Shipment], rates: [Rate]) {
  require are_in_order(sent), every shipment in sent { rates.has(shipment.source.rate) }
  require every rate in rates { rate.cost >= 0 }
  claim 0 <= sent.sum(each => each.source.rate.cost) <= rates.sum(rate => rate.cost)
  decreases sent.size

  last = sent.last() else return
  at = rates.find(last.source.rate) else return
  costs_at_most_all_rates(sent[..sent.size - 1], rates.without(at))
}

// What the caller's snapshot shows to be left is spare in the inventory too.
proof fn left_is_spare(
  stock: [Stock],
  inventory: Inventory,
  sent: [Shipment],
  location: Text,
  lines: [Line],
  at: Int,
) {
  require 0 <= at < lines.size, could_send(stock, sent, location, lines, lines[at])
  require every sku: Text { drawn(sent, location, sku) <= inventory.spare(location, sku) }
  require every row in stock {
    if lines.any(line => line.sku == row.sku) {
      inventory.spare(row.location, row.sku) == max(0, row.on_hand - row.protected)
    }
  }

  claim could_spare(inventory, sent, location, lines, lines[at])

  name = lines[at].set else return
  prove every sku: Text {
    units_in_set(lines, name, sku) == 0
      or any part in lines { part.set == name and part.sku == sku }
  }
}
