// What the operator adds to the record by hand, between runs.
import io
import ./folders { Refused }
import ./holds
import ./journals { Journal }
import ./lines { Line }
import ./logbook { log_now }
import ./lots { Release }
import ./orders { Name }
import ./records { Record }
import ./upgrades

// A folder's record and history, which no other command can change until this is dropped.
type Amendment { folder: Path, lock: io.Lock, record: Record, journal: Journal }

fn Amendment.open(folder: Path) -> Amendment {
  _ = folders.read_record(folder)  // With no record, there may be no folder to lock.
  lock = folders.lock(folder)
  record = folders.read_record(folder)
  journal = journals.load(folder, record)
  Amendment { folder, lock, record, journal }
}

// The record keeps its own date, from which the next run counts the time that batches have stood.
fn Amendment.save(edit self) {
  folders.save(@folder, edit @record, edit @journal)
  folders.log_new_holds(edit @journal, message => log_now(message))
}

// Clears a lot's present holds.
pub fn release(folder: Path, number: Int, note: Text) {
  var amendment = Amendment.open(folder)
  edit journal = amendment.journal
  journal.history.check_has(number)
  present = holds.of_lot(journal.history, number)
  if present.is_empty() { fail Refused { reason: "lot {number} isn't held" } }

  journal.add(:lot(number, :released(Release { date: Clock.now(), note, holds: present })))
  amendment.save()
}

pub fn wash(folder: Path, vessel: Text) {
  // There's just one save, and it comes after the wash.
  claim records.save.calls.size <= 1
  claim before records.save(_, _) { Line.wash called }

  var amendment = Amendment.open(folder)
  name = washable_vessel(amendment.record.line, vessel)
  upgrades.prepare_for_wash(edit amendment.record, edit amendment.journal)
  amendment.record.line.wash(name)
  amendment.journal.add(:cleaned(name))
  amendment.save()
}

fn washable_vessel(line: Line, wanted: Text) -> Name {
  claim if succeeds {
    line.vessels.has(result) and line.vessels[result].state is not :holding(_)
  }

  claim if succeeds { result == wanted }

  unknown = Refused { reason: "there's no vessel {wanted}" }
  name = Name.of(wanted) else fail unknown
  vessel = line.vessels.get(name) else fail unknown
  if vessel.batch() is some(batch) {
    fail Refused {
      reason: "vessel {name} holds {batch.order.id} until its machine confirms that it's empty",
    }
  }

  name
}
