// What the models share: a request, and the score of a way to ship it. Days are days of March.
//
// The models are written from NOTES.md and README.md. In this folder, only `plan_within` calls the
// planner's code.
import ../request { Line, Options, Order, Rate, Receipt, Stock }
import ../sourcing { Plan }

pub data Request {
  order: Order,
  stock: List<Stock>,
  rates: List<Rate>,
  receipts: List<Receipt> = [],
  split_cost: Int = 0,
  rate_ceiling: Int = 0,
  // This has to be enough to find the best plan.
  search_steps: Int = 1_000_000,
}

pub fn Request.plan(self) -> Plan { @plan_within(@search_steps) }

pub fn Request.plan_within(self, search_steps: Int) -> Plan {
  options = Options { split_cost: @split_cost, search_steps, rate_ceiling: @rate_ceiling }
  sourcing.plan(@order, @stock, @rates, options, @receipts)
}

// Less is better, and an earlier field outranks a later one.
pub data Score {
  waiting: Int = 0,
  late: Int = 0,
  days_late: Int = 0,
  cost: Int = 0,
  shipments: Int = 0,
}

pub Score is Ordered

// Every shipment is charged the split cost, which changes no comparison.
pub fn Request.with_shipment(self, score: Score, rate: Rate, day: Int, units: Int) -> Score {
  days_late = max(0, day + rate.transit_days - @order.promised_by.day)
  Score {
    waiting: score.waiting,
    late: score.late + units * min(days_late, 1),
    days_late: score.days_late + units * days_late,
    cost: score.cost + rate.cost + @split_cost,
    shipments: score.shipments + 1,
  }
}

pub fn Request.score_of(self, plan: Plan) -> Score {
  var score = Score { waiting: plan.waiting.sum(item => item.quantity) }
  for each in plan.shipments {
    units = each.items.sum(item => item.quantity)
    score = @with_shipment(score, each.source.rate, each.source.leaves.day, units)
  }

  score
}

// Adds a shipment at the best of the rates that this location may use on that day.
pub fn Request.with_best_rate(self, score: Score, location: Text, day: Int, units: Int) -> Score {
  rates = rates_to_try(@rates, location, @rate_ceiling, @order.promised_by.day - day)
  rates.map(rate => @with_shipment(score, rate, day, units)).min()
    else panic("a model only ships from where there's a rate")
}

// A location's rates that are within the ceiling, or else at its lowest price, along with any that
// keep the promise by taking no more than `days_allowed`.
fn rates_to_try(rates: [Rate], location: Text, ceiling: Int, days_allowed: Int) -> List<Rate> {
  own = rates.filter(rate => rate.location == location)
  var within = own.filter(rate => ceiling == 0 or rate.cost <= ceiling)
  if within.is_empty() {
    within = own.filter(rate => own.all(other => rate.cost <= other.cost))
  }

  within + own.filter(rate => rate.transit_days <= days_allowed)
}

// A piece can't be divided. It's a matched set or one loose unit, and lists a SKU for each unit.
pub fn pieces_of(lines: [Line]) -> List<List<Text>> {
  var pieces = List<List<Text>>(), sets = Map<Text, List<Text>>()
  for line in lines {
    for _ in 0..line.quantity {
      if line.set is some(name) {
        sets.get_or_insert(name, []).push(line.sku)
      } else {
        pieces.push([line.sku])
      }
    }
  }

  sets.values() + pieces
}
