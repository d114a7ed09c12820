// The record on disk of where everything stands.
import io
import json { Json }
import ./discards
import ./lines { Line }

// Deadlines are kept by the line's own clock, which runs steadily even if someone sets the date.
// `line_time` is what that clock read at the date `saved_at`.
pub data Record {
  saved_at: Moment,
  line_time: Moment,
  line: Line,
  // How much of the history's file goes with this line. A record from before lots has none.
  history_bytes: Size? = none,
  // This is only false in a record from before listed holds. upgrades.stet describes each form.
  has_logged_listed_holds: Bool = false,
}

pub Record is Json { is_saved = true }

// A record of the present form, which has yet to take in any history.
pub fn Record.new(saved_at: Moment, line_time: Moment, take line: Line) -> Record {
  Record { saved_at, line_time, line, history_bytes: 0, has_logged_listed_holds: true }
}

// The time since the save counts against every limit. If the date has been set back, there's no
// telling how long that was.
pub fn Record.line_time_at(self, date: Moment) -> Moment { @line_time + max(date - @saved_at, 0s) }

const max_date_setback = 60s

// The line for a run that starts at `date`. If that's well before the save, the batches may have
// stood for any length of time.
pub fn Record.line_at(self, date: Moment) -> Line {
  claim if @saved_at - date > 60s {
    discards.follow_lost_date(@line, result)
  } else {
    identical(result, @line)
  }

  var line = @line
  if @saved_at - date > max_date_setback { line.discard_for_date() }
  line
}

// Returns none only if there's no record. A damaged one is a failure.
pub fn load(folder: Path) -> Record? {
  saved = io.read("{folder}/line.json") catch io.Error { reason: :missing, .. } { return none }
  json.decode_saved<Record>(saved)
}

pub fn save(folder: Path, record: Record) { io.save("{folder}/line.json", json.encode(record)) }
