// The state folder, whose record and history are saved together.
import io
import system
import ./inspection
import ./journals { Journal }
import ./records { Record }

// Why a command can't do as it was asked.
pub data Refused { reason: LogLine }

// Only one command at a time may change the record.
pub fn lock(folder: Path) -> io.Lock {
  io.lock("{folder}/", 0s) catch io.Error { reason: :busy, .. } {
    fail Refused { reason: "another controller is using {folder.display()}" }
  }
}

pub fn read_record(folder: Path) -> Record {
  records.load(folder) else fail Refused { reason: "there's no record in {folder.display()}" }
}

// Saves the record, with its `history_bytes` set to take in all of the journal.
pub fn save(folder: Path, edit record: Record, edit journal: Journal) {
  // One save takes in both the line and its history, which is written first.
  claim records.save.calls.size <= 1
  claim before records.save(_, stored) {
    last Journal.write returned size and stored.history_bytes == size
  }

  claim if succeeds {
    last records.save(_, stored) returned _ and identical(stored.line, (old record).line)
  }

  record.history_bytes = journal.write(folder)
  records.save(folder, record)
}

// Logs each hold that has arisen since the last call. It's for after a save, when they count.
pub fn log_new_holds(edit journal: Journal, log: fn(LogLine)) {
  for (number, hold) in journal.take_new_holds() {
    log(system.unquoted_line(inspection.describe_hold(journal.history, number, hold)))
  }
}
