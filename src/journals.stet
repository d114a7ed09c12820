// The history on disk, with an entry on each line. It's only added to, so a save takes no longer
// when there are many lots.
//
// Entries only count once a record has been saved whose `history_bytes` takes them in. So the
// history and the line change together, and a reader needs no lock.
import io
import json
import ./holds { Hold }
import ./lots { Entry, History }
import ./records { Record }

pub data Damaged { reason: LogLine }

pub type Journal {
  pub readonly history: History,
  written_bytes: Size = 0,
  pub readonly unwritten: List<Entry> = [],
  // The lots that may have changed since `take_new_holds`, with the holds that they had then.
  held_before: Map<Int, Set<Hold>> = Map(),
}

pub fn Journal.new() -> Journal { Journal { history: History.new() } }

fn path_in(folder: Path) -> Path { "{folder}/history.jsonl" }

// A new record would write over the lots of one that has been lost, and use their numbers again.
pub fn check_has_none(folder: Path) {
  if io.stat(path_in(folder)) is some(file) and file.size > 0 {
    fail Damaged { reason: "it has a history, but no line.json" }
  }
}

// Reads the history as it was when `record` was saved.
pub fn load(folder: Path, record: Record) -> Journal {
  replay(folder, record, _ => {})
}

// Like `load`, and shows each entry to `see`.
pub fn replay(folder: Path, record: Record, see: fn(Entry)) -> Journal {
  written_bytes = record.history_bytes else return Journal.new()  // It's from before lots.
  var history = History.new()
  if written_bytes > 0 {
    file = io.open(path_in(folder)) catch io.Error { reason: :missing, .. } {
      fail Damaged { reason: "its history is missing" }
    }

    if file.read_exact(written_bytes - 1, 1) != ['\n'] {
      fail Damaged { reason: "its history is cut short" }
    }

    file.reader(max_bytes: written_bytes).each_line(text => {
      entry = json.decode_saved<Entry>(text)
      if not history.allows(entry) { fail Damaged { reason: "its history is out of order" } }
      history.add(entry)
      see(entry)
    })
  }

  if not history.agrees_with(record.line) {
    fail Damaged { reason: "its history has other lots on the line" }
  }

  Journal { history, written_bytes }
}

pub fn Journal.add(edit self, take entry: Entry) {
  match entry {
    :started(number, _) => @held_before[number] = Set()
    :lot(number, _) => @watch(number)
    :corrected(_) | :removed(_, _) => for number in 1..=@history.lots.size { @watch(number) }
    :cleaned(_) | :remembered(_) => {}
  }

  @history.add(entry)
  @unwritten.push(entry)
}

fn Journal.watch(edit self, number: Int) {
  if not @held_before.has(number) {
    @held_before[number] = Set.of(holds.of_lot(@history, number))
  }
}

// Any other hold that this lot has will count as new.
pub fn Journal.set_logged_holds(edit self, number: Int, logged: [Hold]) {
  @held_before[number] = Set.of(logged)
}

// The holds that have arisen since the last call, with their lots' numbers.
pub fn Journal.take_new_holds(edit self) -> List<(Int, Hold)> {
  var arisen = List<(Int, Hold)>()
  for number, before in replace(edit @held_before, Map()) {
    for hold in holds.of_lot(@history, number) {
      if not before.has(hold) { arisen.push((number, hold)) }
    }
  }

  arisen
}

// Makes the new entries durable, and returns the `history_bytes` that would make them count.
pub fn Journal.write(edit self, folder: Path) -> Size {
  if @unwritten.is_empty() { return @written_bytes }

  text = @unwritten.map(entry => "{json.encode(entry)}\n").join("")
  file = io.open_to_write(path_in(folder), create: @written_bytes == 0)
  size = file.size()
  if size < @written_bytes { fail file.error(:changed) }
  if size > @written_bytes { file.resize(@written_bytes) }  // An unfinished save left the rest.
  file.write_at(@written_bytes, text)
  file.sync()

  @written_bytes += text.size
  @unwritten.clear()
  @written_bytes
}
