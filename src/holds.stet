// The reasons to hold a lot's product back.
import ./lots { History }
import ./trails { Trace }

pub type Hold = may_contain(Trace) | discarded_after_pack

// A lot's present holds, in the order that they're listed.
pub fn of_lot(history: History, number: Int) -> List<Hold> {
  require history.has(number)

  lot = history.lot(number)
  if lot.outcome is some(:discarded(_)) and not lot.is_pack_ordered { return [] }

  declared = lot.start.order.recipe.allergens
  var holds = history.trail.visits[lot.visit].traces.keys()
    .filter(found => not declared.has(found.allergen))
    .sorted_by(found => (found.allergen[..], found.recipe[..]))
    .map(found => Hold.may_contain(found))
  if lot.is_pack_ordered and lot.is_dump_ordered { holds.push(:discarded_after_pack) }
  holds.filter(hold => not lot.released.has(hold))
}
