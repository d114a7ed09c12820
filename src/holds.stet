// The reasons to hold a lot's product back.
import ./lots { Entry, History }
import ./orders { Name }
import ./trails { Trace }

pub type Hold = may_contain(Trace) | discarded_after_pack

// A lot's present holds, in the order that they're listed.
pub fn of_lot(history: History, number: Int) -> List<Hold> {
  require history.has(number)
  tested claim every hold: Hold { result.has(hold) == is_held(history, number - 1, hold) }

  lot = history.lot(number)
  if lot.outcome is some(:discarded(_)) and not lot.is_pack_ordered { return [] }

  visit = history.trail.visits[lot.visit]
  var holds = visit.corrected
    .filter(trace => is_undeclared(history, number, trace))
    .union(visit.listed.filter(trace => is_undeclared(history, number, trace)))
    .keys()
    .sorted_by(trace => (trace.allergen[..], trace.recipe[..]))
    .map(trace => Hold.may_contain(trace))
  if lot.is_pack_ordered and lot.is_dump_ordered { holds.push(:discarded_after_pack) }
  holds.filter(hold => not lot.released.has(hold))
}

// A removal says that the lot's own recipe never had the allergen, so only another's counts.
fn is_undeclared(history: History, number: Int, trace: Trace) -> Bool {
  require history.has(number)

  order = history.lot(number).start.order
  not order.recipe.allergens.has(trace.allergen)
    or (trace.recipe != order.recipe_name and history.is_removed(number, trace.allergen))
}

// In these rules, `at` is a lot's position, which is one less than its number.
spec fn carries(history: History, at: Int, trace: Trace) -> Bool {
  visit = history.trail.visits[history.lots[at].visit]
  visit.corrected.has(trace) or visit.listed.has(trace)
}

spec fn was_removed(history: History, at: Int, allergen: Name) -> Bool {
  own = Trace { allergen, recipe: history.lots[at].start.order.recipe_name }
  history.removals.get(own) is some(lot_count) and at < lot_count
}

spec fn is_held(history: History, at: Int, hold: Hold) -> Bool {
  lot = history.lots[at]
  not lot.released.has(hold) and match hold {
    :may_contain(trace) => carries(history, at, trace)
      and (not lot.start.order.recipe.allergens.has(trace.allergen)
        or (trace.recipe != lot.start.order.recipe_name
          and was_removed(history, at, trace.allergen)))
      and (lot.is_pack_ordered or lot.outcome is none or lot.outcome is some(:packed))
    :discarded_after_pack => lot.is_pack_ordered and lot.is_dump_ordered
  }
}

spec fn releases(entry: Entry, at: Int, hold: Hold) -> Bool {
  entry is :lot(number, :released(release)) and number == at + 1 and release.holds.has(hold)
}

// No lot is lost, or loses what it carries. Product that may have been packed never drops off the
// list, unless `entry` releases that lot for that reason.
pub spec fn are_kept(before: History, after: History, entry: Entry) -> Bool {
  before.lots.size <= after.lots.size and every at in 0..before.lots.size {
    after.lots[at].start == before.lots[at].start
      and (every trace: Trace {
        if carries(before, at, trace) { carries(after, at, trace) }
      })
      and (every hold: Hold {
        after.lots[at].released.has(hold)
          == (before.lots[at].released.has(hold) or releases(entry, at, hold))
      })
      and every hold: Hold {
        if before.lots[at].is_pack_ordered and is_held(before, at, hold) {
          after.lots[at].is_pack_ordered and is_held(after, at, hold) != releases(entry, at, hold)
        }
      }
  }
}

// A removal reaches just the lots of its recipe that had started, and nothing undoes it.
pub spec fn follow_removal(before: History, after: History, entry: Entry) -> Bool {
  every at, lot in after.lots {
    every allergen: Name {
      was_removed(after, at, allergen)
        == ((at < before.lots.size and was_removed(before, at, allergen))
          or (entry is :removed(trace, lot_count)
            and at < lot_count
            and trace == Trace { allergen, recipe: lot.start.order.recipe_name }))
    }
  }
}

pub spec fn stay_the_same(before: History, after: History) -> Bool {
  every at in 0..before.lots.size {
    every hold: Hold { is_held(after, at, hold) == is_held(before, at, hold) }
  }
}

pub spec fn reaches_its_lots(history: History, trace: Trace) -> Bool {
  every at, lot in history.lots {
    if lot.start.order.recipe_name == trace.recipe {
      lot.start.order.recipe.allergens.has(trace.allergen) or carries(history, at, trace)
    }
  }
}
