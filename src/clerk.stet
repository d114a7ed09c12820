// Watches the line, and enters what happens to each batch in the history.
import ./heating { Reading }
import ./journals { Journal }
import ./lines { Line }
import ./lots { Event, Found, Instruction, Remembered, Start, Verdict }
import ./orders { Heating, Name, Stage }
import ./plans { Plan }
import ./protocol { Reply }
import ./trails { Mix, Trace }
import ./vessels { Batch, Vessel }

// Gives lots to the batches of a record that was saved before lots were kept.
pub fn adopt(edit journal: Journal, line: Line) {
  var corrections = Set<Trace>()
  for stage in Stage.all {
    for name, vessel in line.vessels {
      if vessel.stage == stage {
        adopt_past_recipes(edit journal, edit corrections, name, vessel)
      }
    }
  }

  for start in unnumbered(journal, line).sorted_by(each => each.order.id) {
    vessel = line.vessels[start.vessel]
    batch = vessel.batch() else panic("that's where the batch was found")
    begin(edit journal, Start { ..start, found: Found { stage: vessel.stage, step: batch.step } })
  }

  note_instructions(edit journal, line, none)
  for found in corrections { journal.add(:corrected(found)) }
}

// The record doesn't say which allergens were corrections. But one that a later mix in the vessel
// lacks must have been, or the vessel would have been cleaned first.
fn adopt_past_recipes(
  edit journal: Journal,
  edit corrections: Set<Trace>,
  name: Name,
  vessel: Vessel,
) {
  var mixes = vessel.past_recipes.map((recipe, allergens) => Mix { recipe, allergens })
  if vessel.batch() is some(batch) { mixes.push(Mix.of_order(batch.order)) }

  for at, known in mixes[..vessel.past_recipes.size] {
    var mix = Mix { recipe: known.recipe, allergens: [] }
    for allergen in known.allergens {
      if mixes[at + 1..].all(later => later.allergens.has(allergen)) {
        mix.allergens.push(allergen)
      } else {
        corrections.add(Trace { allergen, recipe: known.recipe })
      }
    }

    journal.add(:remembered(Remembered { vessel: name, stage: vessel.stage, mix }))
  }
}

// Enters what the plan changes about the allergens of the mixes so far.
pub fn note_corrections(edit journal: Journal, plan: Plan) {
  note_additions(edit journal, plan)
  note_removals(edit journal, plan)
}

// Enters each allergen that the plan lists for a recipe, if it's news about some mix of that
// recipe.
fn note_additions(edit journal: Journal, plan: Plan) {
  var corrections = Set<Trace>()
  for visit in journal.history.trail.visits {
    recipe = plan.recipes.get(visit.mix.recipe) else continue
    for allergen in recipe.allergens {
      found = Trace { allergen, recipe: visit.mix.recipe }
      if visit.mix.is_corrected_by(found) and not visit.corrected.has(found) {
        corrections.add(found)
      }
    }
  }

  for found in corrections { journal.add(:corrected(found)) }
}

// Enters each allergen that a lot started with, and that its recipe's next listing lacks. That's
// the plan's, or a later lot's, which is all that an older history shows of a removal.
fn note_removals(edit journal: Journal, plan: Plan) {
  var next_listed = Map.of_pairs(plan.recipes.map((name, recipe) => (name, recipe.allergens)))
  for at in reverse 0..journal.history.lots.size {
    start = copy journal.history.lots[at].start
    (recipe, allergens) = (start.order.recipe_name, start.order.recipe.allergens)
    if next_listed.get(recipe) is some(listed) {
      for allergen in allergens {
        if not listed.has(allergen) and not journal.history.is_removed(at + 1, allergen) {
          journal.add(:removed(Trace { allergen, recipe }, at + 1))
        }
      }
    }

    // An older record's batches weren't numbered in the order that they started.
    if start.found is none { next_listed[recipe] = allergens }
  }
}

// Enters what has been ordered since the last call.
pub fn note_orders(edit journal: Journal, line: Line, plan: Plan, date: Moment) {
  starts = unnumbered(journal, line).sorted_by(start => {
    plan.orders.position(start.order.id) else panic("only the plan's orders are started")
  })

  for start in starts { begin(edit journal, start) }
  note_instructions(edit journal, line, date)
}

// Enters what a reply confirms. `line` has yet to handle it, and its orders have been noted.
pub fn note_reply(edit journal: Journal, line: Line, reply: Reply, date: Moment) {
  if not line.is_current(reply) { return }
  :done(readings) = reply.answer else return
  vessel = line.vessels[reply.vessel]
  if vessel.state is :cleaning(_) | :cleaning_overdue { journal.add(:cleaned(reply.vessel)) }
  batch = vessel.batch() else return
  if batch.step is :receiving(_) | :ready { return }  // This is a repeated reply.

  note(edit journal, batch, :confirmed(date))
  match batch.step {
    :working if vessel.stage is :pasteurizing =>
      note(edit journal, batch, :judged(judge(batch.order.recipe.heating, readings)))
    :packing => note(edit journal, batch, :finished(:packed))
    :dumping(reason, none) => note(edit journal, batch, :finished(:discarded(reason)))
    else => {}
  }
}

fn judge(required: Heating, readings: [Reading]) -> Verdict {
  Verdict {
    readings: readings.map(reading => "{reading.second}:{reading.celsius}").join(" "),
    has_passed: heating.is_met(required, readings),
    longest_hold: heating.longest_hold(required, readings),
  }
}

fn note_instructions(edit journal: Journal, line: Line, ordered_at: Moment?) {
  for name, vessel in line.vessels {
    batch = vessel.batch() else continue
    lot = journal.history.lot(journal.history.on_line[batch.order.id])
    if batch.step is :receiving(_) {
      if lot.vessel != name { note(edit journal, batch, :entered(name)) }
      continue
    }

    number = vessel.number
    if lot.latest is some(noted) and noted.vessel == name and noted.number == number { continue }

    command = protocol.command(vessel) else continue
    instruction = Instruction { vessel: name, number, command, step: batch.step, ordered_at }
    note(edit journal, batch, :ordered(instruction))
  }
}

// The batches that have no lot yet. One that's in two vessels is found in its sender.
fn unnumbered(journal: Journal, line: Line) -> List<Start> {
  line.vessels.filter_map((name, vessel) => {
    batch = try vessel.batch()
    if batch.step is :receiving(_) or journal.history.on_line.has(batch.order.id) { return none }
    Start { order: batch.order, vessel: name }
  })
}

fn begin(edit journal: Journal, take start: Start) {
  journal.add(:started(journal.history.lots.size + 1, start))
}

fn note(edit journal: Journal, batch: Batch, take event: Event) {
  journal.add(:lot(journal.history.on_line[batch.order.id], event))
}
