// Watches the line, and enters what happens to each batch in the history.
import ./heating { Reading }
import ./journals { Journal }
import ./lines { Line }
import ./lots { Event, Instruction, Start, Verdict }
import ./orders { Heating, Name }
import ./plans { Plan }
import ./protocol { Reply }
import ./trails { Trace }
import ./vessels { Batch }

// Enters what the plan changes about the allergens of the mixes so far.
pub fn note_recipe_changes(edit journal: Journal, plan: Plan) {
  note_corrections(edit journal, plan)

  // The latest lot comes first, since its entry covers the earlier ones too.
  for number in reverse 1..=journal.history.lots.size {
    recipe = plan.recipes.get(journal.history.lot(number).start.order.recipe_name) else continue
    note_removals(edit journal, number, recipe.allergens)
  }
}

// Enters each allergen that the plan lists for a recipe, if it's news about some mix of that
// recipe.
fn note_corrections(edit journal: Journal, plan: Plan) {
  var corrections = Set<Trace>()
  for visit in journal.history.trail.visits {
    recipe = plan.recipes.get(visit.mix.recipe) else continue
    for allergen in recipe.allergens {
      trace = Trace { allergen, recipe: visit.mix.recipe }
      if visit.mix.is_corrected_by(trace) and not visit.load.corrected.has(trace) {
        corrections.add(trace)
      }
    }
  }

  for trace in corrections { journal.add(:corrected(trace)) }
}

// Enters each allergen that this lot started with, and that a later listing of its recipe lacks.
pub fn note_removals(edit journal: Journal, number: Int, listed: [Name]) {
  order = journal.history.lot(number).start.order
  removed = order.recipe.allergens.filter_map(allergen => {
    if listed.has(allergen) or journal.history.is_removed(number, allergen) { return none }
    Trace { allergen, recipe: order.recipe_name }
  })

  for trace in removed { journal.add(:removed(trace, number)) }
}

// Enters what has been ordered since the last call.
pub fn note_orders(edit journal: Journal, line: Line, plan: Plan, date: Moment) {
  starts = unnumbered(journal, line).sorted_by(start => {
    plan.orders.position(start.order.id) else panic("only the plan's orders are started")
  })

  for start in starts { note_start(edit journal, start) }
  note_instructions(edit journal, line, date)
}

// Enters what a reply confirms. `line` has yet to handle it, and its orders have been noted.
pub fn note_reply(edit journal: Journal, line: Line, reply: Reply, date: Moment) {
  if not line.is_current(reply) { return }
  :done(readings) = reply.answer else return
  vessel = line.vessels[reply.vessel]
  if vessel.state is :cleaning(_) | :cleaning_overdue { journal.add(:cleaned(reply.vessel)) }
  batch = vessel.batch() else return
  if batch.step is :receiving(_) | :ready { return }  // This is a repeated reply.

  note(edit journal, batch, :confirmed(date))
  match batch.step {
    :working if vessel.stage is :pasteurizing =>
      note(edit journal, batch, :judged(judge(batch.order.recipe.heating, readings)))
    :packing => note(edit journal, batch, :finished(:packed))
    :dumping(reason, none) => note(edit journal, batch, :finished(:discarded(reason)))
    else => {}
  }
}

fn judge(required: Heating, readings: [Reading]) -> Verdict {
  longest_hold = heating.longest_hold(required, readings)
  Verdict {
    readings: readings.map(reading => "{reading.second}:{reading.celsius}").join(" "),
    has_passed: heating.is_long_enough(required, longest_hold),
    longest_hold,
  }
}

// Enters each new instruction, and each vessel that a batch has been ordered into.
pub fn note_instructions(edit journal: Journal, line: Line, ordered_at: Moment?) {
  for name, vessel in line.vessels {
    batch = vessel.batch() else continue
    lot = journal.history.lot(journal.history.on_line[batch.order.id])
    if batch.step is :receiving(_) {
      if lot.vessel != name { note(edit journal, batch, :entered(name)) }
      continue
    }

    number = vessel.number
    if lot.latest is some(noted) and noted.vessel == name and noted.number == number { continue }

    command = protocol.command(vessel) else continue
    instruction = Instruction { vessel: name, number, command, step: batch.step, ordered_at }
    note(edit journal, batch, :ordered(instruction))
  }
}

// The batches that have no lot yet. One that's in two vessels is found in its sender.
pub fn unnumbered(journal: Journal, line: Line) -> List<Start> {
  line.vessels.filter_map((name, vessel) => {
    batch = try vessel.batch()
    if batch.step is :receiving(_) or journal.history.on_line.has(batch.order.id) { return none }
    Start { order: batch.order, vessel: name }
  })
}

pub fn note_start(edit journal: Journal, take start: Start) {
  journal.add(:started(journal.history.lots.size + 1, start))
}

fn note(edit journal: Journal, batch: Batch, take event: Event) {
  journal.add(:lot(journal.history.on_line[batch.order.id], event))
}
