// Lemmas for the claims on `plan`.
part of sourcing

// Each shipment is from a different location, so none of the rates is paid twice.
proof fn costs_at_most_all_rates(sent: [Shipment], rates: [Rate]) {
  require are_in_order(sent), every shipment in sent { rates.has(shipment.source.rate) }
  require every rate in rates { rate.cost >= 0 }
  claim 0 <= sent.sum(each => each.source.rate.cost) <= rates.sum(rate => rate.cost)
  decreases sent.size

  last = sent.last() else return
  at = rates.find(last.source.rate) else return
  costs_at_most_all_rates(sent[..sent.size - 1], rates.without(at))
}
