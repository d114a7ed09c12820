// The reasons to hold a lot's product back.
import ./lots { Entry, History, Lot }
import ./orders { Name }
import ./trails { Origin, Trace }

pub type Hold = may_contain(Trace) | discarded_after_pack

// A lot's present holds, in the order that they're listed.
pub fn of_lot(history: History, number: Int) -> List<Hold> {
  require history.has(number)
  tested claim every hold: Hold { result.has(hold) == is_held(history, number, hold) }

  lot = history.lot(number)
  if lot.outcome is some(:discarded(_)) and not lot.is_pack_ordered { return [] }

  var holds = history.load_of(number)
    .filter(trace => is_undeclared(history, number, trace))
    .keys()
    .sorted_by(trace => (trace.allergen[..], trace.recipe[..]))
    .map(trace => Hold.may_contain(trace))
  if lot.is_pack_ordered and lot.is_dump_ordered { holds.push(:discarded_after_pack) }
  holds.filter(hold => not lot.released.has(hold))
}

// A removal says that the lot's own recipe never had the allergen, so only another's counts.
fn is_undeclared(history: History, number: Int, trace: Trace) -> Bool {
  require history.has(number)

  order = history.lot(number).start.order
  not order.recipe.allergens.has(trace.allergen)
    or (trace.recipe != order.recipe_name and history.is_removed(number, trace.allergen))
}

// The rules below read only fields, so they have their own way to find a lot.
spec fn numbered(history: History, number: Int) -> read Lot { history.lots[number - 1] }

spec fn carries(history: History, number: Int, trace: Trace) -> Bool {
  visit = history.trail.visits[numbered(history, number).visit]
  any origin: Origin { trails.includes(visit.load, origin, trace) }
}

spec fn was_removed(history: History, number: Int, allergen: Name) -> Bool {
  own = Trace { allergen, recipe: numbered(history, number).start.order.recipe_name }
  history.removals.get(own) is some(lot_count) and number <= lot_count
}

spec fn is_held(history: History, number: Int, hold: Hold) -> Bool {
  lot = numbered(history, number)
  not lot.released.has(hold) and match hold {
    :may_contain(trace) => carries(history, number, trace)
      and (not lot.start.order.recipe.allergens.has(trace.allergen)
        or (trace.recipe != lot.start.order.recipe_name
          and was_removed(history, number, trace.allergen)))
      and (lot.is_pack_ordered or lot.outcome is none or lot.outcome is some(:packed))
    :discarded_after_pack => lot.is_pack_ordered and lot.is_dump_ordered
  }
}

spec fn releases(entry: Entry, number: Int, hold: Hold) -> Bool {
  entry is :lot(its_number, :released(release)) and its_number == number and release.holds.has(hold)
}

// No lot is lost, or loses what it carries. Product that may have been packed never drops off the
// list, unless `entry` releases that lot for that reason.
pub spec fn are_kept(before: History, after: History, entry: Entry) -> Bool {
  before.lots.size <= after.lots.size and every number in 1..=before.lots.size {
    numbered(after, number).start == numbered(before, number).start
      and (every trace: Trace {
        if carries(before, number, trace) { carries(after, number, trace) }
      })
      and (every hold: Hold {
        numbered(after, number).released.has(hold)
          == (numbered(before, number).released.has(hold) or releases(entry, number, hold))
      })
      and every hold: Hold {
        if numbered(before, number).is_pack_ordered and is_held(before, number, hold) {
          numbered(after, number).is_pack_ordered
            and is_held(after, number, hold) != releases(entry, number, hold)
        }
      }
  }
}

// A removal reaches just the lots of its recipe that had started, and nothing undoes it.
pub spec fn follow_removal(before: History, after: History, entry: Entry) -> Bool {
  every number in 1..=after.lots.size {
    lot = numbered(after, number)
    every allergen: Name {
      was_removed(after, number, allergen)
        == ((number <= before.lots.size and was_removed(before, number, allergen))
          or (entry is :removed(trace, lot_count)
            and number <= lot_count
            and trace == Trace { allergen, recipe: lot.start.order.recipe_name }))
    }
  }
}

pub spec fn stay_the_same(before: History, after: History) -> Bool {
  every number in 1..=before.lots.size {
    every hold: Hold {
      is_held(after, number, hold) == is_held(before, number, hold)
    }
  }
}

pub spec fn reaches_its_lots(history: History, trace: Trace) -> Bool {
  every number in 1..=history.lots.size {
    lot = numbered(history, number)
    if lot.start.order.recipe_name == trace.recipe {
      lot.start.order.recipe.allergens.has(trace.allergen) or carries(history, number, trace)
    }
  }
}
