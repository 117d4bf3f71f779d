// Short ways to write the requests that the tests use.
import time { Date }
import ./inventory { Departure }
import ./request { Line, Order, Rate, Receipt, Stock }

pub fn march(day: Int) -> Date { Date.of(2027, 3, day) else panic("March has no day {day}") }

// Three days in transit keep this order's promise, and four don't.
pub fn order_of(lines: [Line]) -> Order {
  Order { ships_on: march(1), promised_by: march(4), lines }
}

pub fn rate(location: Str, cost: Int, days: Int) -> Rate {
  Rate { location, service: "{days}-day", cost, transit_days: days }
}

pub fn loose(sku: Str, quantity: Int) -> Line { Line { sku, quantity } }
pub fn in_set(set: Str, sku: Str, quantity: Int) -> Line { Line { sku, quantity, set } }

pub fn held(location: Str, sku: Str, on_hand: Int, protected: Int = 0) -> Stock {
  Stock { location, sku, on_hand, protected }
}

// A receipt that's ready on this day of March.
pub fn due(location: Str, sku: Str, quantity: Int, day: Int) -> Receipt {
  Receipt { location, sku, quantity, ready_on: march(day) }
}

// A receipt of one unit, on this day of the last December.
pub fn due_in_9999(location: Str, sku: Str, day: Int) -> Receipt {
  Receipt { location, sku, quantity: 1, ready_on: Date { year: 9999, month: 12, day } }
}

pub fn leaving(location: Str, day: Int = 1) -> Departure {
  Departure { location, day: march(day).day_number() }
}
