// The safety rules, each as a comparison of the line before and after a change. Line claims them of
// its methods. They read only fields, so they share no mistake with the code's own tests.
import ./heating
import ./lines { Line }
import ./orders { Name, Order }
import ./plans { Plan }
import ./protocol { Reply }
import ./vessels { Vessel }

// It's the same order, though a plan may have corrected its allergens. allergens.stet says how.
spec fn is_same_order(a: Order, b: Order) -> Bool {
  (a.id, a.liters, a.recipe_name) == (b.id, b.liters, b.recipe_name)
    and a.recipe.heating == b.recipe.heating
    and a.recipe.aging_seconds == b.recipe.aging_seconds
    and a.recipe.freezing_seconds == b.recipe.freezing_seconds
}

spec fn holds(vessel: Vessel, order: Order) -> Bool {
  vessel.state is :holding(batch) and is_same_order(batch.order, order)
}

pub spec fn has_same_job(was: Vessel, now: Vessel) -> Bool {
  :holding(earlier) = was.state else return now.state == was.state
  now.state is :holding(later)
    and is_same_order(later.order, earlier.order)
    and later.step == earlier.step
    and later.deadline == earlier.deadline
}

pub spec fn is_cleaning(vessel: Vessel) -> Bool { vessel.state is :cleaning(_) | :cleaning_overdue }

spec fn is_dumping(vessel: Vessel) -> Bool {
  vessel.state is :holding(batch) and batch.step is :dumping(_, _)
}

spec fn is_emptying(vessel: Vessel) -> Bool {
  vessel.state is :holding(batch) and batch.step is :sending(_) | :packing | :dumping(_, _)
}

// Mix only enters a vessel that's empty, is large enough, and is known to have held no allergen
// that the mix lacks. From then on, the vessel has held the mix's allergens.
spec fn enters_safely(was: Vessel, now: Vessel) -> Bool {
  :holding(batch) = now.state else return true
  if holds(was, batch.order) { return true }
  allergens = batch.order.recipe.allergens
  was.state is :empty
    and was.capacity is some(liters)
    and batch.order.liters <= liters
    and was.is_past_known
    and was.residue is some(held)
    and (every allergen in held { allergens.has(allergen) })
    and now.residue == allergens
}

pub spec fn is_fit_for(vessel: Vessel, order: Order) -> Bool {
  vessel.capacity is some(liters)
    and order.liters <= liters
    and vessel.residue is some(held)
    and every allergen in held { order.recipe.allergens.has(allergen) }
}

// The vessel that this one's instruction would pour mix into.
pub spec fn pour_target(name: Name, vessel: Vessel) -> Name? {
  :holding(batch) = vessel.state else return none
  match batch.step {
    :filling => name
    :sending(to) => to
    else => none
  }
}

// A fill or a transfer may not begin until it's repeated, in this run or a later one. So for as
// long as it stands, its vessel is in service, is large enough, and has held no allergen that the
// mix lacks.
pub spec fn pours_safely(line: Line) -> Bool {
  every name, vessel in line.vessels {
    if pour_target(name, vessel) is some(target) and vessel.state is :holding(batch) {
      line.vessels.get(target) is some(into) and is_fit_for(into, batch.order)
    }
  }
}

// An instruction to clean or to empty gets a number that the vessel has never had, so a reply to an
// earlier instruction can't confirm it.
spec fn numbers_afresh(was: Vessel, now: Vessel) -> Bool {
  is_new =
    (is_cleaning(now) and not is_cleaning(was)) or (is_emptying(now) and not has_same_job(was, now))
  if is_new { now.number > was.number } else { now.number >= was.number }
}

// A batch that's being dumped is never put back to work.
spec fn stays_discarded(was: Vessel, now: Vessel) -> Bool {
  not is_dumping(was) or is_dumping(now) or now.state is :empty
}

// No vessel is forgotten, and a new one isn't assumed to be clean.
pub spec fn changes_safely(before: Line, after: Line) -> Bool {
  (every name, was in before.vessels {
    after.vessels.get(name) is some(now)
      and now.stage == was.stage
      and enters_safely(was, now)
      and numbers_afresh(was, now)
      and stays_discarded(was, now)
  })
    and every name, now in after.vessels {
      before.vessels.has(name) or (now.state is :empty and now.residue is none)
    }
}

// Whether `reply` is this vessel's own machine saying that its latest instruction is done.
pub spec fn confirms(reply: Reply?, name: Name, vessel: Vessel) -> Bool {
  reply is some(heard)
    and heard.vessel == name
    and heard.number == vessel.number
    and heard.answer is :done(_)
}

// A batch keeps its vessel, unless `reply` confirms that the vessel has been emptied.
pub spec fn keeps_batches(before: Line, after: Line, reply: Reply?) -> Bool {
  every name, was in before.vessels {
    if was.state is :holding(batch) and not (is_emptying(was) and confirms(reply, name, was)) {
      after.vessels.get(name) is some(now) and holds(now, batch.order)
    }
  }
}

// No allergen is forgotten, unless `reply` confirms that its vessel has been cleaned.
pub spec fn keeps_allergens(before: Line, after: Line, reply: Reply?) -> Bool {
  every name, was in before.vessels {
    if after.vessels.get(name) is some(now)
        and now.residue is some(known)
        and not (is_cleaning(was) and confirms(reply, name, was)) {
      was.residue is some(held) and every allergen in held { known.has(allergen) }
    }
  }
}

// Whether this vessel holds a batch that's past pasteurizing, or is free to leave it.
spec fn is_released(vessel: Vessel) -> Bool {
  vessel.state is :holding(batch)
    and (vessel.stage is not :pasteurizing or batch.step is :ready | :sending(_) | :packing)
}

// A batch is only released if it already was, or if `reply` brings readings from its own
// pasteurizer that meet its own recipe.
pub spec fn releases_only_heated(before: Line, after: Line, reply: Reply?) -> Bool {
  every name, now in after.vessels {
    if now.state is :holding(batch) and is_released(now) {
      (any _, was in before.vessels { holds(was, batch.order) and is_released(was) })
        or (before.vessels.get(name) is some(was) and shows_heated(reply, name, was, batch.order))
    }
  }
}

spec fn shows_heated(reply: Reply?, name: Name, vessel: Vessel, order: Order) -> Bool {
  vessel.state is :holding(batch)
    and batch.order == order
    and batch.step is :working
    and confirms(reply, name, vessel)
    and reply?.answer is some(:done(readings))
    and heating.shows_full_hold(order.recipe.heating, readings)
}

// A confirmation does free its vessel, and good readings do release their batch.
pub spec fn acts_on(before: Line, after: Line, reply: Reply) -> Bool {
  name = reply.vessel
  was = before.vessels.get(name) else return true
  now = after.vessels.get(name) else return false
  if confirms(reply, name, was) and (is_cleaning(was) or is_emptying(was)) {
    return now.state is :empty
  }

  :holding(batch) = was.state else return true
  is_released(now) or not shows_heated(reply, name, was, batch.order)
}

// A vessel's size is the one that the plan gives, and one that the plan leaves out has none.
pub spec fn has_equipment_of(line: Line, plan: Plan) -> Bool {
  (every name, equipment in plan.vessels {
    line.vessels.get(name) is some(vessel)
      and vessel.stage == equipment.stage
      and vessel.capacity == equipment.liters
  }) and every name, vessel in line.vessels { plan.vessels.has(name) or vessel.capacity is none }
}

// A vessel that's back in service isn't known to be clean, and no earlier instruction can show it.
pub spec fn distrusts_returning_vessels(before: Line, after: Line) -> Bool {
  every name, was in before.vessels {
    if after.vessels.get(name) is some(now) and was.capacity is none and now.capacity is not none {
      now.residue is none and (not is_cleaning(now) or now.number > was.number)
    }
  }
}

// Whether a batch that's on its way into this vessel would fit in `liters`.
pub spec fn has_room(vessel: Vessel, liters: Int) -> Bool {
  :holding(batch) = vessel.state else return true
  batch.step is not (:filling | :receiving(_)) or batch.order.liters <= liters
}

pub spec fn overfills_nothing(line: Line) -> Bool {
  every _, vessel in line.vessels {
    if vessel.capacity is some(liters) { has_room(vessel, liters) }
  }
}

// Whether the batch in this vessel may take the step that it's now at. Only a confirmation ends a
// step that a machine is carrying out, and the next instruction has a new number.
spec fn may_step(before: Line, reply: Reply?, name: Name, was: Vessel, now: Vessel) -> Bool {
  :holding(later) = now.state else return true
  :holding(earlier) = was.state
    else return (later.step is :filling and now.stage is :pasteurizing and now.number > was.number)
      or (later.step is :receiving(from) and comes_after(before.vessels.get(from), now))

  if later.step == earlier.step { return now.number == was.number }
  is_done = confirms(reply, name, was)
  is_in_order = match (earlier.step, later.step) {
    (:filling, :working) => is_done
    (:receiving(from), :working) => before.vessels.get(from) is some(sender)
      and confirms(reply, from, sender)
      and not is_dumping(sender)
    (:working, :ready) => is_done and now.stage is not :freezing
    (:working, :packing) => is_done and now.stage is :freezing
    (:ready, :sending(_)) => true
    (_, :dumping(_, _)) => not is_dumping(was)
    else => false
  }

  is_in_order and (later.step is :ready or now.number > was.number)
}

spec fn comes_after(sender: Vessel?, receiver: Vessel) -> Bool {
  (sender?.stage, receiver.stage) is (some(:pasteurizing), :aging) | (some(:aging), :freezing)
}

// A batch is filled, heated, aged, frozen and packed in that order, and skips none of them.
pub spec fn keeps_steps_in_order(before: Line, after: Line, reply: Reply?) -> Bool {
  every name, was in before.vessels {
    after.vessels.get(name) is some(now) and may_step(before, reply, name, was, now)
  }
}
