// What the operator and an inspector read about lots.
import printf
import ./holds { Hold }
import ./lots { Adopted, Event, History, Instruction, Lot, Verdict }
import ./report

pub fn headline(history: History, number: Int) -> Text {
  lot = history.lot(number)
  order = lot.start.order
  state = lot.outcome.map(outcome => report.describe_outcome(outcome)) else "on the line"
  "lot {number}: {order.id}, {order.liters} L of {order.recipe_name}, {state}"
}

pub fn describe_hold(history: History, number: Int, hold: Hold) -> Text {
  "lot {number}: {describe_reason(history.lot(number), hold)}"
}

fn describe_reason(lot: Lot, hold: Hold) -> Text {
  id = lot.start.order.id
  match hold {
    :may_contain(trace) => "{id} may contain {trace.allergen}, from {trace.recipe}"
    :discarded_after_pack => "{id} was discarded after its pack was ordered"
  }
}

// All that's known of a lot, whose events these are.
pub fn details(history: History, number: Int, events: [Event]) -> List<Text> {
  lot = history.lot(number)
  [headline(history, number)]
    + describe_recipe(lot)
    + describe_instructions(lot, events)
    + describe_heating(lot, events)
    + describe_releases(lot, events)
    + describe_holds(lot, holds.of_lot(history, number))
}

fn describe_recipe(lot: Lot) -> List<Text> {
  recipe = lot.start.order.recipe
  heating = recipe.heating
  listed = if recipe.allergens.is_empty() { "none" } else { recipe.allergens.join(", ") }
  caveat = if lot.start.adopted is none { "" } else { "unknown, but the older record had " }
  [
    "allergens at its start: {caveat}{listed}",
    "heating required: {heating.celsius} C for {heating.hold_seconds} s, "
      + "with readings at most {heating.max_gap_seconds} s apart",
  ]
}

fn describe_instructions(lot: Lot, events: [Event]) -> List<Text> {
  var notes: List<Text> = ["instructions:"]
  if lot.start.adopted is some(adopted) and adopted.step is not :filling {
    notes.push("  earlier ones: unknown")
  }

  var instructions = List<(Instruction, Moment?)>()
  for event in events {
    if event is :ordered(instruction) { instructions.push((instruction, none)) }
    if event is :confirmed(date) and edit instructions.last() is some(latest) { latest.1 = date }
  }

  notes + instructions.map(((sent, confirmed_at)) => {
    ordered = sent.ordered_at.map(date => describe_date(date)) else "at an unknown time"
    confirmed = confirmed_at.map(date => "confirmed {describe_date(date)}") else "not confirmed"
    "  {sent.vessel} {sent.number} {sent.command}: ordered {ordered}, {confirmed}"
  })
}

fn describe_heating(lot: Lot, events: [Event]) -> List<Text> {
  for event in events {
    if event is :judged(verdict) { return describe_verdict(verdict) }
  }

  ["readings: {explain_no_readings(lot.start.adopted)}"]
}

fn describe_verdict(verdict: Verdict) -> List<Text> {
  readings = if verdict.readings.is_empty() { "none" } else { verdict.readings }
  outcome = if verdict.has_passed { "passed" } else { "fell short" }
  hold = match verdict.longest_hold {
    some(seconds) => "with a longest unbroken hold of {seconds} s"
    none => "since the readings were out of order"
  }

  ["readings (second:celsius): {readings}", "heating: {outcome}, {hold}"]
}

fn explain_no_readings(adopted: Adopted?) -> Str {
  match (adopted?.stage, adopted?.step) {
    (none, _) | (some(:pasteurizing), some(:filling | :working)) => "none judged"
    (some(:pasteurizing), some(:dumping(_, none))) => "unknown"
    else => "unknown, but the older record had passed them"
  }
}

fn describe_releases(lot: Lot, events: [Event]) -> List<Text> {
  var notes = List<Text>()
  for event in events {
    :released(release) = event else continue
    notes.push(
      "released {describe_date(release.date)}: {printf.replace_control_chars(release.note)}"
    )
    for hold in release.holds { notes.push("  was held: {describe_reason(lot, hold)}") }
  }

  notes
}

fn describe_holds(lot: Lot, present: [Hold]) -> List<Text> {
  if present.is_empty() { return ["held: no"] }
  present.map(hold => "held: {describe_reason(lot, hold)}")
}

fn describe_date(date: Moment) -> Text { "{date.round_down(1ms)}" }
