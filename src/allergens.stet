// The rules about the recipes that a vessel has held, and about corrections to their allergens.
// Like those in rules.stet, they read only fields.
import ./lines { Line }
import ./orders { Name, Recipe }
import ./places
import ./protocol { Reply }
import ./rules
import ./vessels { Carryover, Vessel }

pub spec fn has_held(vessel: Vessel, recipe: Name) -> Bool {
  vessel.past_recipes.has(recipe)
    or (vessel.state is :holding(batch) and batch.order.recipe_name == recipe)
}

// A vessel has held each recipe that has been in it, and no other, until `reply` confirms a clean.
// Only that makes its past known.
pub spec fn remember_recipes(before: Line, after: Line, reply: Reply?) -> Bool {
  every name, was in before.vessels {
    after.vessels.get(name) is some(now)
      and if rules.is_cleaning(was) and rules.confirms(reply, name, was) {
        now.past_recipes.is_empty() and now.is_past_known
      } else {
        now.is_past_known == was.is_past_known
          and (every recipe, _ in was.past_recipes { now.past_recipes.has(recipe) })
          and (if was.state is :holding(batch) { has_held(now, batch.order.recipe_name) })
          and every recipe, _ in now.past_recipes { has_held(was, recipe) }
      }
  }
}

// It's as a confirmed clean would leave it. It has no new instruction, and isn't back in service.
spec fn is_washed(was: Vessel, now: Vessel) -> Bool {
  now.state is :empty
    and now.residue is some(held)
    and held.is_empty()
    and now.past_recipes.is_empty()
    and now.is_past_known
    and (now.capacity, now.number, now.blames) == (was.capacity, was.number, was.blames)
}

// A wash cleans its own vessel, and changes no other.
pub spec fn follow_wash(before: Line, after: Line, washed: Name) -> Bool {
  every name, was in before.vessels {
    after.vessels.get(name) is some(now)
      and if name == washed { is_washed(was, now) } else { identical(now, was) }
  }
}

// A batch that stays in its vessel has the allergens that it had.
pub spec fn stay_the_same(before: Line, after: Line) -> Bool {
  every name, was in before.vessels {
    if was.state is :holding(earlier) and after.vessels.get(name)?.state is some(:holding(later)) {
      later.order == earlier.order
    }
  }
}

spec fn lists(recipes: Map<Name, Recipe>, recipe: Name, allergen: Name) -> Bool {
  recipes.get(recipe) is some(listed) and listed.allergens.has(allergen)
}

// A batch has the allergens that it had, those that `recipes` lists for its own recipe, and no
// others.
spec fn has_corrected_batch(was: Vessel, now: Vessel, recipes: Map<Name, Recipe>) -> Bool {
  :holding(earlier) = was.state else return true
  :holding(later) = now.state else return false
  every allergen: Name {
    later.order.recipe.allergens.has(allergen)
      == (earlier.order.recipe.allergens.has(allergen)
        or lists(recipes, earlier.order.recipe_name, allergen))
  }
}

// A vessel has held the allergens that it had, those that `recipes` lists for any recipe that it
// has held, and no others. If that's unknown, it takes no mix anyway.
spec fn has_corrected_residue(was: Vessel, now: Vessel, recipes: Map<Name, Recipe>) -> Bool {
  known = now.residue else return was.residue is none or was.capacity is none
  held = was.residue else return false
  every allergen: Name {
    known.has(allergen)
      == (held.has(allergen)
        or any recipe, _ in recipes { has_held(was, recipe) and lists(recipes, recipe, allergen) })
  }
}

pub spec fn is_corrected(was: Vessel, now: Vessel, recipes: Map<Name, Recipe>) -> Bool {
  has_corrected_batch(was, now, recipes) and has_corrected_residue(was, now, recipes)
}

pub spec fn follow_recipes(before: Line, after: Line, recipes: Map<Name, Recipe>) -> Bool {
  every name, was in before.vessels {
    after.vessels.get(name) is some(now) and is_corrected(was, now, recipes)
  }
}

// A vessel gains what earlier lots left in it, its batch gains what it carries, and nothing else
// changes either.
pub spec fn gains_carryover(was: Vessel, now: Vessel, carryover: Carryover?) -> Bool {
  (now.residue is none) == (was.residue is none)
    and (every allergen: Name {
      if now.residue is some(known) and was.residue is some(held) {
        known.has(allergen)
          == (held.has(allergen) or (carryover is some(gained) and gained.left.has(allergen)))
      }
    })
    and every allergen: Name {
      now.brought_in.has(allergen)
        == (was.brought_in.has(allergen)
          or (carryover is some(gained) and gained.carried.has(allergen)))
    }
}

pub spec fn follow_carryovers(before: Line, after: Line, carryovers: Map<Name, Carryover>) -> Bool {
  every name, was in before.vessels {
    after.vessels.get(name) is some(now) and gains_carryover(was, now, carryovers.get(name))
  }
}

// A batch takes along all that it brought to its last vessel or found there. It keeps that, and
// leaves it in the vessel when it goes.
spec fn carries_on(before: Line, was: Vessel, now: Vessel) -> Bool {
  if was.state is not :holding(_) {
    from = places.sender_of(now) else return true
    sender = before.vessels.get(from) else return false
    (every allergen in sender.brought_in { now.brought_in.has(allergen) })
      and if sender.residue is some(held) {
        every allergen in held { now.brought_in.has(allergen) }
      }
  } else if now.state is :holding(_) {
    every allergen in was.brought_in { now.brought_in.has(allergen) }
  } else {
    known = now.residue else return true
    every allergen in was.brought_in { known.has(allergen) }
  }
}

pub spec fn are_carried_on(before: Line, after: Line) -> Bool {
  every name, was in before.vessels {
    after.vessels.get(name) is some(now) and carries_on(before, was, now)
  }
}
