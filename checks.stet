// Refuses a faulty request, so that the rest of the planner never sees one.
import time { Date }
import ./request {
  Line, Options, Order, Rate, Receipt, Stock, are_dated_from_2000, are_positive, are_usable,
  are_valid_rows, is_ordered, is_usable, is_well_formed,
}

// The faults, in the order that they're looked for. A request is refused for the first that's
// found.
pub type Problem =
  | negative_split_cost
  | negative_search_steps
  | negative_rate_ceiling
  | quantity_not_positive(line: Size)
  | too_many_units
  | shipping_date_too_early
  | promised_date_too_early
  | receipt_too_early(location: Text, sku: Text)
  // Each row is checked for both of these before the next row is.
  | negative_protected(location: Text, sku: Text)
  | repeated_stock(location: Text, sku: Text)
  // These are looked for in order of date, and the others in the order of their list.
  | receipt_not_positive(location: Text, sku: Text)
  // And each rate for both of these.
  | negative_cost(location: Text, service: Text)
  | bad_transit_days(location: Text, service: Text)
  | receipt_too_late(location: Text, sku: Text)
  // Only `plan` can find this one, once it has the shipments.
  | too_costly

pub Problem is Shown {
  fn text(self) -> Text {
    match self {
      :negative_split_cost => "the cost of a split is negative"
      :negative_search_steps => "the limit on search steps is negative"
      :negative_rate_ceiling => "the rate ceiling is negative"
      :quantity_not_positive(line) => "the quantity on line {line} must be at least 1"
      :too_many_units => "the order's quantities add up to more than 64 bits can hold"
      :shipping_date_too_early => "ShipsOn is before the year 2000"
      :promised_date_too_early => "PromisedBy is before the year 2000"
      :receipt_too_early(location, sku) => "ReadyOn for {sku} at {location} is before the year 2000"
      :negative_protected(location, sku) => "the protected stock of {sku} at {location} is negative"
      :repeated_stock(location, sku) => "the snapshot lists {sku} at {location} more than once"
      :receipt_not_positive(location, sku) =>
        "the quantity of a receipt of {sku} at {location} must be at least 1"
      :negative_cost(location, service) => "the cost of {service} from {location} is negative"
      :bad_transit_days(location, service) =>
        "the transit days of {service} from {location} are negative, or end after the year 9999"
      :receipt_too_late(location, sku) =>
        "a receipt of {sku} at {location} could arrive after the year 9999"
      :too_costly => "the shipments' costs add up to more than 64 bits can hold"
    }
  }
}

// A request that has passed the checks. Only `accept` makes one.
pub type Accepted {
  pub readonly order: read Order,
  pub readonly stock: [Stock],
  pub readonly rates: [Rate],
  pub readonly options: Options,
  pub readonly receipts: [Receipt],
  pub readonly receipts_by_date: List<Receipt>,
  // The products that were ordered.
  pub readonly products: Set<Text>,
}
  claim is_well_formed(@order, @stock, @rates, @options, @receipts)
  claim is_permutation(@receipts_by_date, @receipts)
  claim are_products_of(@products, @order.lines)

spec fn are_products_of(products: Set<Text>, lines: [Line]) -> Bool {
  every sku: Text { products.has(sku) == is_ordered(lines, sku) }
}

// The rows and receipts for products that weren't ordered are ignored, so a fault in one of them
// doesn't delay the order.
pub fn accept(
  order: Order,
  stock: [Stock],
  rates: [Rate],
  options: Options = Options {},
  receipts: [Receipt] = [],
) -> Accepted {
  claim never panics
  claim succeeds == is_well_formed(order, stock, rates, options, receipts)
  claim if succeeds {
    result.order == order
      and result.stock == stock
      and result.rates == rates
      and result.options == options
      and result.receipts == receipts
  }

  products = Set.of(order.lines.map(line => line.sku))
  receipts_by_date = receipts.sorted_by(each => each.ready_on)
  check_options(options)
  check_lines(order.lines)
  check_dates(order, receipts, products)
  check_stock(stock, products)
  check_quantities(receipts_by_date, products)
  check_rates(rates, order.ships_on)
  check_arrivals(rates, receipts, products)
  Accepted { order, stock, rates, options, receipts, receipts_by_date, products }
}

fn check_options(options: Options) {
  if options.split_cost < 0 { fail Problem.negative_split_cost }
  if options.search_steps < 0 { fail Problem.negative_search_steps }
  if options.rate_ceiling < 0 { fail Problem.negative_rate_ceiling }
}

// Once this has passed, no sum of the order's quantities can overflow.
fn check_lines(lines: [Line]) {
  claim succeeds
    == (lines.all(line => line.quantity >= 1)
      and lines.sum(line => line.quantity) <= Int.max_value())

  if lines.find_where(line => line.quantity < 1) is some(at) {
    fail Problem.quantity_not_positive(at)
  }

  if lines.sum(line => i128(line.quantity)) > Int.max_value() { fail Problem.too_many_units }
}

// This catches a time that was never set, which turns into a date such as 0001-01-01 or 1970-01-01.
fn is_too_early(date: Date) -> Bool { date.day_number() < earliest_day }

const earliest_day = Date { year: 2000, month: 1, day: 1 }.day_number()

fn check_dates(order: Order, receipts: [Receipt], products: Set<Text>) {
  claim if are_products_of(products, order.lines) {
    succeeds == are_dated_from_2000(order, receipts)
  }

  if is_too_early(order.ships_on) { fail Problem.shipping_date_too_early }
  if is_too_early(order.promised_by) { fail Problem.promised_date_too_early }
  for each in receipts {
    if is_too_early(each.ready_on) and products.has(each.sku) {
      fail Problem.receipt_too_early(each.location, each.sku)
    }
  }
}

fn check_stock(stock: [Stock], products: Set<Text>) {
  claim succeeds == every i, row in stock {
    not products.has(row.sku)
      or (row.protected >= 0
        and every before in stock[..i] { before.location != row.location or before.sku != row.sku })
  }

  // A snapshot can be large, so a row's product is only looked up once it has a fault.
  var seen = Set<(Str, Str)>()
  seen.reserve(stock.size)
  for at, row in stock {
    invariant every key in seen {
      any j in 0..at { stock[j].location == key.0 and stock[j].sku == key.1 }
    }

    invariant every before in stock[..at] { seen.has((before.location, before.sku)) }

    if row.protected < 0 and products.has(row.sku) {
      fail Problem.negative_protected(row.location, row.sku)
    }

    // A second row could be a correction or another bin, and a wrong guess would oversell.
    if not seen.add((row.location, row.sku)) and products.has(row.sku) {
      fail Problem.repeated_stock(row.location, row.sku)
    }
  }
}

fn check_quantities(receipts: [Receipt], products: Set<Text>) {
  for each in receipts {
    if each.quantity < 1 and products.has(each.sku) {
      fail Problem.receipt_not_positive(each.location, each.sku)
    }
  }
}

const last_day = Date { year: 9999, month: 12, day: 31 }.day_number()

fn check_rates(rates: [Rate], ships_on: Date) {
  claim succeeds == every rate in rates { is_usable(rate, ships_on) }

  days_left = last_day - ships_on.day_number()
  for rate in rates {
    if rate.cost < 0 { fail Problem.negative_cost(rate.location, rate.service) }
    if rate.transit_days < 0 or rate.transit_days > days_left {
      fail Problem.bad_transit_days(rate.location, rate.service)
    }
  }
}

// Every rate of a receipt's location counts, even one that the ceiling would pass over.
fn check_arrivals(rates: [Rate], receipts: [Receipt], products: Set<Text>) {
  proved require every rate in rates { rate.cost >= 0 and rate.transit_days >= 0 }
  claim succeeds == every each in receipts, rate in rates {
    if each.location == rate.location and products.has(each.sku) { is_usable(rate, each.ready_on) }
  }

  if receipts.is_empty() { return }

  slowest = slowest_by_location(rates)
  for each in receipts {
    days = slowest.get(each.location) else continue
    if days > last_day - each.ready_on.day_number() and products.has(each.sku) {
      fail Problem.receipt_too_late(each.location, each.sku)
    }
  }
}

// The most days in transit from each location that has a rate.
fn slowest_by_location(rates: [Rate]) -> Map<Str, Int> {
  claim every rate in rates {
    result.get(rate.location) is some(days) and days >= rate.transit_days
  }

  claim every location, days in result {
    any rate in rates { rate.location == location and rate.transit_days == days }
  }

  var slowest = Map<Str, Int>()
  for rate in rates {
    edit days = slowest.get_or_insert(rate.location, rate.transit_days)
    days = max(days, rate.transit_days)
  }

  slowest
}
