// Takes up the records that earlier versions saved. Each form is named for what it lacks, and lacks
// what the ones below it do too.
//
// - A record from before past recipes has no `Vessel.is_past_known`. It needs no code here, since
//   that reads as false, which gets each vessel cleaned once.
// - A record from before lots has no `Record.history_bytes`. See `adopt`.
// - A record from before listed holds has no `Record.has_logged_listed_holds`. Its runs only traced
//   corrections. See `renew_listed_holds`.
// - A record from before removals has no `Entry.removed` in its history. See `infer_removals`.
import ./clerk
import ./holds
import ./journals { Journal }
import ./lines { Line }
import ./lots { Adopted, History, Remembered, Start }
import ./orders { Name, Stage }
import ./records { Record }
import ./trails { Mix, Trace }
import ./vessels { Vessel }

// A run takes up every form, so it saves a record of the present one.
pub fn prepare_for_run(record: Record, edit journal: Journal) {
  if record.history_bytes is none {
    adopt(edit journal, record.line)
  } else if not record.has_logged_listed_holds {
    renew_listed_holds(edit journal)
  }

  infer_removals(edit journal)
}

// A record from before lots can't wait for the next run, since its batches are traced by the
// recipes that a wash forgets. The other forms do wait.
pub fn prepare_for_wash(edit record: Record, edit journal: Journal) {
  if record.history_bytes is none {
    adopt(edit journal, record.line)
    record.has_logged_listed_holds = true  // Its holds are all new, so the wash logs them.
  }
}

// Gives lots to the batches of a record from before lots.
fn adopt(edit journal: Journal, line: Line) {
  var corrections = Set<Trace>()
  for stage in Stage.all {
    for name, vessel in line.vessels {
      if vessel.stage == stage {
        adopt_past_recipes(edit journal, edit corrections, name, vessel)
      }
    }
  }

  for start in clerk.unnumbered(journal, line).sorted_by(each => each.order.id) {
    vessel = line.vessels[start.vessel]
    batch = vessel.batch() else panic("that's where the batch was found")
    adopted = Adopted { stage: vessel.stage, step: batch.step }
    clerk.note_start(edit journal, Start { ..start, adopted })
  }

  clerk.note_instructions(edit journal, line, none)
  for trace in corrections { journal.add(:corrected(trace)) }
}

// The record doesn't say which allergens were corrections. But one that a later mix in the vessel
// lacks must have been, or the vessel would have been cleaned first.
fn adopt_past_recipes(
  edit journal: Journal,
  edit corrections: Set<Trace>,
  name: Name,
  vessel: Vessel,
) {
  var mixes = vessel.past_recipes.map((recipe, allergens) => Mix { recipe, allergens })
  if vessel.batch() is some(batch) { mixes.push(Mix.of_order(batch.order)) }

  for at, known in mixes[..vessel.past_recipes.size] {
    var mix = Mix { recipe: known.recipe, allergens: [] }
    for allergen in known.allergens {
      if mixes[at + 1..].all(later => later.allergens.has(allergen)) {
        mix.allergens.push(allergen)
      } else {
        corrections.add(Trace { allergen, recipe: known.recipe })
      }
    }

    journal.add(:remembered(Remembered { vessel: name, stage: vessel.stage, mix }))
  }
}

// A record from before lots doesn't say how a mix reached a stage. It may have come through any
// vessel of an earlier one that remembers its recipe. These are its visits there.
pub fn possible_origins(history: History, recipe: Name, stage: Stage) -> List<Size> {
  claim every visit in result { visit < history.trail.visits.size }

  history.remembered
    .filter(((earlier, visit)) => {
      Int(earlier) < Int(stage) and history.trail.visits[visit].mix.recipe == recipe
    })
    .map(((_, visit)) => visit)
}

// A record from before listed holds has logged only the others, so its listed ones count as new.
fn renew_listed_holds(edit journal: Journal) {
  for number in 1..=journal.history.lots.size {
    corrected = journal.history.load_of(number).corrected
    logged = holds.of_lot(journal.history, number)
      .filter(hold => if hold is :may_contain(trace) { corrected.has(trace) } else { true })
    journal.set_logged_holds(number, logged)
  }
}

// A record from before removals only shows one where a lot started without an allergen that its
// recipe's lot before had. Nothing marks this form, but in a later one there's nothing new to find.
fn infer_removals(edit journal: Journal) {
  var next_listed = Map<Name, List<Name>>()
  for number in reverse 1..=journal.history.lots.size {
    if next_listed.get(journal.history.lot(number).start.order.recipe_name) is some(listed) {
      clerk.note_removals(edit journal, number, listed)
    }

    // Adopted lots weren't numbered in the order that they started.
    Start { order, adopted, .. } = journal.history.lot(number).start
    if adopted is none { next_listed[order.recipe_name] = order.recipe.allergens }
  }
}
