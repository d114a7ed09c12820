// The history of every lot. It's built from entries, in the same way as they happen and as they're
// read back.
import json { Json }
import ./lines { Line, Outcome }
import ./orders { Name, Order, Stage }
import ./vessels { Step }

// `found` is where an older record had the batch, if it began before lots were kept.
pub data Start { order: Order, vessel: Name, found: Found? = none }
pub data Found { stage: Stage, step: Step }

pub type Event = finished(Outcome)

// Lots are numbered from 1, in the order that they start.
pub type Entry = started(number: Int, start: Start) | lot(number: Int, event: Event)

pub Entry is Json { is_saved = true }

// `outcome` is none while it's on the line.
pub data Lot { start: Start, outcome: Outcome? = none }

pub type History {
  pub readonly lots: List<Lot> = [],
  // The number of each lot that's on the line, by its order's id.
  pub readonly on_line: Map<Name, Int> = Map(),
}

pub fn History.new() -> History { History {} }

pub fn History.has(self, number: Int) -> Bool { 1 <= number <= @lots.size }

pub fn History.lot(self, number: Int) -> read Lot {
  require @has(number)

  @lots[number - 1]
}

// Whether this entry could come next.
pub fn History.allows(self, entry: Entry) -> Bool {
  match entry {
    :started(number, start) => number == @lots.size + 1 and not @on_line.has(start.order.id)
    :lot(number, _) => @has(number) and @lot(number).outcome is none
  }
}

pub fn History.add(edit self, entry: Entry) {
  require @allows(entry)

  match entry {
    :started(number, start) => {
      @lots.push(Lot { start })
      @on_line[start.order.id] = number
    }
    :lot(number, event) => @add_event(number, event)
  }
}

fn History.add_event(edit self, number: Int, event: Event) {
  edit lot = @lots[number - 1]
  match event {
    :finished(outcome) => {
      lot.outcome = outcome
      @on_line.swap_remove(lot.start.order.id)
    }
  }
}

pub fn History.agrees_with(self, line: Line) -> Bool {
  ids = line.vessels.filter_map((_, vessel) => vessel.batch()?.order.id)
  Set.of(ids) == Set.of(@on_line.keys())
}
