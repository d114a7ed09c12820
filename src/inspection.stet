// What the operator and an inspector read about lots.
import ./lots { Lot }
import ./report

pub fn headline(number: Int, lot: Lot) -> Text {
  order = lot.start.order
  state = lot.outcome.map(outcome => report.describe_outcome(outcome)) else "on the line"
  "lot {number}: {order.id}, {order.liters} L of {order.recipe_name}, {state}"
}
