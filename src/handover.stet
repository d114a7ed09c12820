// What each step of `Line.follow` and `Line.follow_carryovers` does, and the proofs that together
// they keep the line's rules.
import ./allergens
import ./blames
import ./discards
import ./lines { Line }
import ./orders { Liters, Name, Recipe }
import ./plans { Plan }
import ./rules
import ./vessels { Carryover, Vessel }

pub spec fn only_adds_vessels(before: Line, after: Line, plan: Plan) -> Bool {
  identical(after.waiting, before.waiting)
    and identical(after.finished, before.finished)
    and (every name, was in before.vessels {
      after.vessels.get(name) is some(now) and identical(now, was)
    })
    and every name, now in after.vessels {
      before.vessels.has(name)
        or (plan.vessels.get(name)?.stage == now.stage
          and now.state is :empty
          and now.residue is none)
    }
}

// It's the same vessel, with the same history.
spec fn has_same_past(was: Vessel, now: Vessel) -> Bool {
  now.stage == was.stage
    and now.is_past_known == was.is_past_known
    and (every recipe, _ in was.past_recipes { now.past_recipes.has(recipe) })
    and every recipe, _ in now.past_recipes { was.past_recipes.has(recipe) }
}

pub spec fn has_begun_run(was: Vessel, now: Vessel, capacity: Liters?) -> Bool {
  is_cleaned_again = was.capacity is none and capacity is not none and rules.is_cleaning(was)
  has_same_past(was, now)
    and now.state == was.state
    and now.brought_in == was.brought_in
    and (now.capacity, now.blames) == (capacity, 0)
    and now.residue == (if was.capacity is none { none } else { was.residue })
    and now.number == if is_cleaned_again { was.number + 1 } else { was.number }
}

pub spec fn is_only_corrected(was: Vessel, now: Vessel, recipes: Map<Name, Recipe>) -> Bool {
  has_same_past(was, now)
    and rules.has_same_job(was, now)
    and now.brought_in == was.brought_in
    and (now.capacity, now.number, now.blames) == (was.capacity, was.number, was.blames)
    and (now.residue is none) == (was.residue is none)
    and allergens.is_corrected(was, now, recipes)
}

pub spec fn only_gains_carryover(was: Vessel, now: Vessel, carryover: Carryover?) -> Bool {
  has_same_past(was, now)
    and now.state == was.state
    and (now.capacity, now.number, now.blames) == (was.capacity, was.number, was.blames)
    and allergens.gains_carryover(was, now, carryover)
}

// At most, its batch has been given a new instruction.
pub spec fn is_only_instructed(was: Vessel, now: Vessel) -> Bool {
  has_same_past(was, now)
    and (now.capacity, now.residue, now.blames) == (was.capacity, was.residue, was.blames)
    and now.brought_in == was.brought_in
    and if now.state == was.state {
      now.number == was.number
    } else {
      was.state is :holding(earlier)
        and now.state is :holding(later)
        and (later.order, later.deadline) == (earlier.order, earlier.deadline)
        and now.number > was.number
    }
}

spec fn adds_no_vessel(before: Line, after: Line) -> Bool {
  every name, _ in after.vessels { before.vessels.has(name) }
}

pub spec fn begins_run(before: Line, after: Line, plan: Plan) -> Bool {
  adds_no_vessel(before, after) and every name, was in before.vessels {
    after.vessels.get(name) is some(now) and has_begun_run(was, now, plan.vessels.get(name)?.liters)
  }
}

pub spec fn corrects_allergens(before: Line, after: Line, plan: Plan) -> Bool {
  adds_no_vessel(before, after) and every name, was in before.vessels {
    after.vessels.get(name) is some(now) and is_only_corrected(was, now, plan.recipes)
  }
}

pub spec fn adds_carryovers(before: Line, after: Line, carryovers: Map<Name, Carryover>) -> Bool {
  adds_no_vessel(before, after) and every name, was in before.vessels {
    after.vessels.get(name) is some(now) and only_gains_carryover(was, now, carryovers.get(name))
  }
}

pub spec fn stops_unsafe_pours(before: Line, after: Line) -> Bool {
  adds_no_vessel(before, after) and every name, was in before.vessels {
    after.vessels.get(name) is some(now)
      and is_only_instructed(was, now)
      and discards.is_stopped_if_unfit(after.vessels, name, was, now)
  }
}

pub proof fn keeps_the_rules(
  before: Line,
  added: Line,
  begun: Line,
  corrected: Line,
  after: Line,
  plan: Plan,
) {
  require only_adds_vessels(before, added, plan), begins_run(added, begun, plan)
  require corrects_allergens(begun, corrected, plan), stops_unsafe_pours(corrected, after)
  require every name, equipment in plan.vessels {
    added.vessels.get(name) is some(known)
      and known.stage == equipment.stage
      and rules.has_room(known, equipment.liters)
  }

  claim rules.has_equipment_of(after, plan)
  claim rules.overfills_nothing(after)
  claim rules.distrusts_returning_vessels(before, after)
  claim rules.changes_safely(before, after)
  claim rules.keeps_batches(before, after, none)
  claim rules.keeps_allergens(before, after, none)
  claim rules.releases_only_heated(before, after, none)
  claim rules.keeps_steps_in_order(before, after, none)
  claim allergens.remember_recipes(before, after, none)
  claim allergens.follow_recipes(before, after, plan.recipes)
  claim allergens.are_carried_on(before, after)
  claim blames.are_cleared(after)
  claim discards.follow_equipment(before, after)
  claim discards.keep_deadlines(before, after)
}

pub proof fn carryovers_keep_the_rules(
  before: Line,
  added: Line,
  after: Line,
  carryovers: Map<Name, Carryover>,
) {
  require adds_carryovers(before, added, carryovers), stops_unsafe_pours(added, after)

  claim rules.changes_safely(before, after)
  claim rules.keeps_batches(before, after, none)
  claim rules.keeps_allergens(before, after, none)
  claim rules.releases_only_heated(before, after, none)
  claim rules.keeps_steps_in_order(before, after, none)
  claim allergens.remember_recipes(before, after, none)
  claim allergens.follow_carryovers(before, after, carryovers)
  claim allergens.are_carried_on(before, after)
  claim allergens.stay_the_same(before, after)
  claim blames.follow_discards(before, after)
  claim discards.follow_equipment(before, after)
  claim discards.keep_deadlines(before, after)
}
