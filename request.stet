// What the order service passes in, and the reasons for refusing it.
//
// The numbers are plain Ints, checked here, so that a refusal can say which row is wrong.
import time { Date }

pub data Order {
  // The first day on which anything can leave.
  ships_on: Date,
  // The last day on which an arrival is on time.
  promised_by: Date,
  lines: List<Line>,
}

// Lines that name the same `set` are a matched set.
pub data Line { sku: Text, quantity: Int, set: Text? = none }

// One product at one warehouse or store. `on_hand` may be negative, as a store's count can be.
pub data Stock { location: Text, sku: Text, on_hand: Int, protected: Int = 0 }

// Stock that's on its way. `ready_on` is the first day on which these units can leave the location.
pub data Receipt { location: Text, sku: Text, quantity: Int, ready_on: Date }

// One way to send a shipment from a location to this order's customer. `cost` is for the whole
// shipment, in the currency's smallest unit.
pub data Rate { location: Text, service: Text, cost: Int, transit_days: Int }

export const default_search_steps = 100_000_000

pub data Options {
  // What it's worth to avoid each shipment after the first, on top of its price.
  split_cost: Int = 0,
  // A limit on the work of a search. It's a count and not a time, so that a request always gets the
  // same plan.
  search_steps: Int = default_search_steps,
  // The most to pay for one shipment that's late anyway, unless its location has nothing cheaper.
  // 0 is no ceiling.
  rate_ceiling: Int = 0,
}

pub type Problem =
  | quantity_not_positive(line: Size)
  | too_many_units
  | negative_protected(location: Text, sku: Text)
  | repeated_stock(location: Text, sku: Text)
  | negative_cost(location: Text, service: Text)
  | bad_transit_days(location: Text, service: Text)
  | too_costly
  | negative_split_cost
  | negative_search_steps
  | receipt_not_positive(location: Text, sku: Text)
  | receipt_too_late(location: Text, sku: Text)
  | negative_rate_ceiling
  | early_shipping_date
  | early_promised_date
  | receipt_too_early(location: Text, sku: Text)

pub Problem is Shown {
  fn text(self) -> Text {
    match self {
      :quantity_not_positive(line) => "the quantity on line {line} must be at least 1"
      :too_many_units => "the order's quantities add up to more than 64 bits can hold"
      :negative_protected(location, sku) => "the protected stock of {sku} at {location} is negative"
      :repeated_stock(location, sku) => "the snapshot lists {sku} at {location} more than once"
      :negative_cost(location, service) => "the cost of {service} from {location} is negative"
      :bad_transit_days(location, service) =>
        "the transit days of {service} from {location} are negative, or end after the year 9999"
      :too_costly => "the shipments' costs add up to more than 64 bits can hold"
      :negative_split_cost => "the cost of a split is negative"
      :negative_search_steps => "the limit on search steps is negative"
      :receipt_not_positive(location, sku) =>
        "the quantity of a receipt of {sku} at {location} must be at least 1"
      :receipt_too_late(location, sku) =>
        "a receipt of {sku} at {location} could arrive after the year 9999"
      :negative_rate_ceiling => "the rate ceiling is negative"
      :early_shipping_date => "ShipsOn is before the year 2000"
      :early_promised_date => "PromisedBy is before the year 2000"
      :receipt_too_early(location, sku) => "ReadyOn for {sku} at {location} is before the year 2000"
    }
  }
}

// Once this has passed, no sum of the order's quantities can overflow.
pub fn check_lines(lines: [Line]) {
  claim never panics
  claim succeeds
    == (lines.all(line => line.quantity >= 1)
      and lines.sum(line => line.quantity) <= Int.max_value())

  if lines.find_where(line => line.quantity < 1) is some(at) {
    fail Problem.quantity_not_positive(at)
  }

  if lines.sum(line => i128(line.quantity)) > Int.max_value() { fail Problem.too_many_units }
}

pub fn check_options(options: Options) {
  claim never panics

  if options.split_cost < 0 { fail Problem.negative_split_cost }
  if options.search_steps < 0 { fail Problem.negative_search_steps }
  if options.rate_ceiling < 0 { fail Problem.negative_rate_ceiling }
}

// A time that was never set turns into a date such as 0001-01-01 or 1970-01-01.
fn is_unset(date: Date) -> Bool { date.day_number() < first_real_day }

const first_real_day = Date { year: 2000, month: 1, day: 1 }.day_number()

pub fn check_dates(order: Order, receipts: [Receipt]) {
  claim never panics
  claim fails
    == (is_unset(order.ships_on) or is_unset(order.promised_by) or any each in receipts {
      is_unset(each.ready_on) and order.lines.any(line => line.sku == each.sku)
    })

  if is_unset(order.ships_on) { fail Problem.early_shipping_date }
  if is_unset(order.promised_by) { fail Problem.early_promised_date }

  ordered = Set.of(order.lines.map(line => line.sku))
  for each in receipts {
    if is_unset(each.ready_on) and ordered.has(each.sku) {
      fail Problem.receipt_too_early(each.location, each.sku)
    }
  }
}
