// The operator's log. Its lines wait in a backlog for another task to write them, so a reader that
// stalls can't hold up the batches.
import exec
import net
import sockets { SignalQueue }
import tasks

const max_waiting_lines = 100_000
const patience_after_signal = 5s
const atomic_pipe_bytes = 4096
const line_added = tasks.Notify.new()

// `dropped` counts the lines that came after `waiting` was full.
type Lines { capacity: Size, waiting: List<LogLine> = [], dropped: Size = 0 }

fn Lines.add(edit self, take line: LogLine) {
  if @waiting.size < @capacity { @waiting.push(line) } else { @dropped += 1 }
  line_added.wake_all()
}

fn Lines.take_all(edit self) -> List<LogLine>? {
  count = replace(edit @dropped, 0)
  if count > 0 {
    @waiting.push("(the log fell behind, and dropped {count} of its lines)")
  }

  if @waiting.is_empty() { none } else { replace(edit @waiting, []) }
}

shared port Backlog = Lines { add, take_all }

default Backlog = Lines { capacity: max_waiting_lines }

// Never waits. The line is written by a Writer.
pub fn log(message: LogLine) { Backlog.add(stamped(message)) }

// Waits for the log's reader, so it's only for a command that has no Writer.
pub fn log_now(message: LogLine) { Log.line(stamped(message)) }

fn stamped(message: LogLine) -> LogLine { "{Clock.now().round_down(1ms)} {message}" }

// `unsent` has left the backlog, and the reader has yet to accept it. So a write that's interrupted
// is taken up at the very byte where it stopped.
pub type Writer { output: net.ConnId?, unsent: List<u8> = [] }

pub fn Writer.open() -> Writer {
  Writer { output: if Exec.standard_stream(:error) is :ok(output) { output } else { none } }
}

// Writes the log while `work` runs.
pub fn Writer.write_during<R: Owned>(edit self, work: fn() -> R) -> R {
  tasks.cancel_when_with(edit self, work, (edit writer) => {
    while line_added.wait_for_item(() => Backlog.take_all()) is :ok(lines) {
      writer.add(lines)
      writer.flush(forever)
    }
  })
}

// Writes what's left of the log, and then `last_words`, which a full backlog would have dropped.
// It only gives up on a reader that stalls once there has been a signal.
pub fn Writer.finish(edit self, last_words: [LogLine], signals: SignalQueue, has_had_signal: Bool) {
  @add((Backlog.take_all() else []) + last_words.map(message => stamped(message)))
  if not has_had_signal { _ = tasks.race(() => @flush(forever), () => signals.next()) }
  @flush(patience_after_signal)
}

fn Writer.add(edit self, lines: [LogLine]) {
  for line in lines {
    if @output is none { Log.line(line) } else { @unsent.extend("{line.unquoted()}\n") }
  }
}

// Stops early if it's canceled, or if the reader accepts nothing for `patience`. As with
// `Log.line`, what can't be written at all is lost.
fn Writer.flush(edit self, patience: Duration) {
  output = @output else return
  var sent = 0
  while sent < @unsent.size {
    piece = first_lines(@unsent[sent..])
    (ending, count) = net.write_counted(output, piece, patience)
    sent += count
    if ending is :closed { sent = @unsent.size }
    if count < piece.size { break }
  }

  @unsent.remove_range(0, sent)
}

// As many whole lines as a pipe takes all or none of, so that giving up doesn't tear one.
fn first_lines(text: [u8]) -> [u8] {
  most = text.first_items(atomic_pipe_bytes)
  if most.find_last('\n') is some(end) { most[..=end] } else { most }
}
