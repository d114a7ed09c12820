// The operator's log. Its lines wait in a backlog for another task to write them, so a reader that
// stalls can't hold up the batches.
import exec
import net
import tasks

const max_waiting_lines = 100_000
const line_added = tasks.Notify.new()

// `dropped` counts the lines that came after `waiting` was full.
type Lines { capacity: Size, waiting: List<LogLine> = [], dropped: Size = 0 }

fn Lines.add(edit self, take line: LogLine) {
  if @waiting.size < @capacity { @waiting.push(line) } else { @dropped += 1 }
  line_added.wake_all()
}

fn Lines.take_all(edit self) -> List<LogLine>? {
  count = replace(edit @dropped, 0)
  if count > 0 {
    @waiting.push("(the log fell behind, and dropped {count} of its lines)")
  }

  if @waiting.is_empty() { none } else { replace(edit @waiting, []) }
}

shared port Backlog = Lines { add, take_all }

default Backlog = Lines { capacity: max_waiting_lines }

// Never waits. The line is written by `write_during`.
pub fn log(message: LogLine) { Backlog.add(stamped(message)) }

// Waits for the log's reader, so it's only for when no batch is being steered.
pub fn log_now(message: LogLine) { Log.line(stamped(message)) }

fn stamped(message: LogLine) -> LogLine { "{Clock.now().round_down(1ms)} {message}" }

// Writes the log while `work` runs, and then whatever is left of it.
pub fn write_during<R: Owned>(work: fn() -> R) -> R {
  (result, unfinished) = tasks.race(work, write_backlog)
  for line in unfinished + (Backlog.take_all() else []) { Log.line(line) }
  result
}

// Runs until it's canceled, and returns the lines that it hadn't then finished writing. As with
// `Log.line`, any that can't be written are lost.
fn write_backlog() -> List<LogLine> {
  stream = Exec.standard_stream(:error)
  while line_added.wait_for_item(() => Backlog.take_all()) is :ok(lines) {
    :ok(output) = stream else {
      for line in lines { Log.line(line) }
      continue
    }

    text = lines.map(line => "{line.unquoted()}\n").join("")
    if Net.write(output, text) is :canceled { return lines }
  }

  []
}
