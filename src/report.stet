// What the operator reads, both in the log and in a summary of the line.
import ./lines { Line, Outcome }
import ./orders { Stage }
import ./vessels { Batch, Reason, Vessel }

// A line for each vessel, and for each order that isn't in one.
pub fn summary(line: Line) -> List<Text> {
  changes(Line.new(), line) + line.waiting.map(id => "{id}: not started")
}

pub fn changes(before: Line, after: Line) -> List<Text> {
  var notes = List<Text>()
  for name, vessel in after.vessels {
    earlier = before.vessels.get(name)
    if earlier != vessel { notes.push("{name}: {describe_vessel(vessel)}") }
    if earlier?.capacity is not none and vessel.capacity is none and vessel.blames > 0 {
      why = "it was blamed for {vessel.blames} discarded batches in a row"
      notes.push("{name}: out of service for the rest of this run, because {why}")
    }
  }

  for id, finished in after.finished {
    if not before.finished.has(id) { notes.push("{id}: {describe_outcome(finished.outcome)}") }
  }

  notes
}

// What taking up a plan has added to the recipes that each vessel has held.
pub fn corrections(before: Line, after: Line) -> List<Text> {
  var notes = List<Text>()
  for name, vessel in before.vessels {
    corrected = after.vessels[name].recipes()
    for recipe, known in vessel.recipes() {
      added = corrected[recipe].filter(allergen => not known.has(allergen))
      if not added.is_empty() {
        notes.push("{name}: has held {recipe}, which is corrected to contain {added.join(" and ")}")
      }
    }
  }

  notes
}

fn describe_vessel(vessel: Vessel) -> Text {
  state = match vessel.state {
    :empty => "empty, {describe_residue(vessel)}"
    :cleaning(_) => "cleaning"
    :cleaning_overdue => "cleaning, and overdue"
    :holding(batch) => describe_batch(vessel.stage, batch)
  }

  if vessel.capacity is none { "{state} (out of service)" } else { state }
}

fn describe_residue(vessel: Vessel) -> Text {
  allergens = vessel.residue else return "not known to be clean"
  if allergens.is_empty() { "free of allergens" } else { "has held {allergens.join(" and ")}" }
}

fn describe_batch(stage: Stage, batch: Batch) -> Text {
  id = batch.order.id
  match batch.step {
    :filling => "filling with {id}, {batch.order.liters} L of {batch.order.recipe_name}"
    :receiving(from) => "receiving {id} from {from}"
    :working => "{stage.name} {id}"
    :ready => "holding {id} until its next vessel is free"
    :sending(to) => "sending {id} to {to}"
    :packing => "packing {id}"
    :dumping(reason, _) => "dumping {id}, because {describe_reason(reason)}"
  }
}

pub fn describe_outcome(outcome: Outcome) -> Text {
  match outcome {
    :packed => "packed"
    :discarded(reason) => "discarded, because {describe_reason(reason)}"
  }
}

fn describe_reason(reason: Reason) -> Text {
  match reason {
    :overstayed(stage) => "it ran out of time in {stage.name}"
    :underheated => "its temperature readings fell short"
    :machine_failed(name) => "{name} failed"
    :date_went_back => "the date went back, so there's no telling how long it had stood"
    :out_of_service(name) => "{name} was taken out of service"
    :lacks_allergen(name, allergen) =>
      "a corrected recipe shows that {name} has held {allergen}, an allergen that it lacks"
  }
}
