// The event loop. It owns the line, and waits for replies, deadlines and signals all at once.
// Other tasks write the instructions and the log, so a reader that stalls holds up none of those.
import io
import queue
import sockets { SignalQueue }
import system
import tasks
import ./clerk
import ./discards
import ./folders
import ./inbox { Inbox }
import ./journals { Journal }
import ./lines { Line }
import ./logbook { log }
import ./plans { Plan }
import ./protocol
import ./records { Record }
import ./report
import ./retries { Retries }
import ./rules
import ./scheduler
import ./upgrades

pub type Ending = finished | stopped | failed(LogLine)

// The next run goes by the date of the last save, so there's a new one when the date has been set.
const date_check_interval = 1m
const date_tolerance = 500ms

pub type Controller {
  plan: Plan,
  folder: Path,
  pub readonly line: Line,
  // The line as it was last saved and logged.
  saved: Line,
  journal: Journal,
  retries: Retries,
  replies: Inbox,
  // The line's clock read `start_time` at `started`.
  start_time: Moment,
  started: MonotonicTime,
  // How far the date was ahead of the line's clock, at the last save.
  date_lead: Duration = 0s,
  // Whether a signal ended `run`, even if its last save then failed.
  pub readonly has_had_signal: Bool = false,
}
  claim rules.pours_safely(@line)

// Carries on from the record in `folder`, if there is one.
pub fn Controller.open(take plan: Plan, take folder: Path) -> Controller {
  claim if succeeds {
    last records.save(_, stored) returned _ and stored.line == result.saved
  }

  (date, started) = (Clock.now(), Clock.monotonic())
  record = records.load(folder) else {
    journals.check_has_none(folder)
    Record.new(date, date, Line.new())
  }

  var journal = journals.load(folder, record)
  upgrades.prepare_for_run(record, edit journal)
  if date < record.saved_at {
    log("the date has gone back, so the time since the last run isn't counted")
  }

  var line = record.line_at(date)
  line.follow(plan)
  clerk.note_recipe_changes(edit journal, plan)
  line.follow_carryovers(journal.history.carryovers_in(line))
  for note in report.corrections(record.line, line) { log(system.unquoted_line(note)) }
  var controller = Controller {
    plan,
    folder,
    line,
    saved: Line.new(),
    journal,
    retries: Retries.new(Duration.from_seconds(plan.limits.retry_seconds)),
    replies: Inbox.new(),
    start_time: record.line_time_at(date),
    started,
  }

  controller.save()
  controller
}

// Runs the line until its orders are finished, a signal comes or something fails.
pub fn Controller.run(edit self, signals: SignalQueue) -> Ending {
  // There's room for every vessel's instruction, and for the one that replaces it.
  outbox = queue.Queue<Text>.new(@line.vessels.size * 2)
  (ending, write_failure) = outbox.with_handle(
    handle => tasks.race(
      // If the link is so far behind that the queue is full, the instruction waits for its retry.
      () => @steer(signals, text => { _ = queue.try_put(handle, text) }) catch e { cannot_save(e) },
      () => write_instructions(() => queue.pop(handle)),
    )
  )

  @has_had_signal = ending is :stopped and write_failure is none
  @save() catch e { return cannot_save(e) }
  if write_failure is some(e) { :failed("can't reach the machines: {e}") } else { ending }
}

fn cannot_save(e: io.Error) -> Ending { :failed("can't save the record: {e}") }

fn write_instructions(next: fn() -> tasks.Next<Text>) -> io.Error? {
  while next() is :ok(text) {
    io.write_stdout("{text}\n") catch e {
      return if tasks.is_canceled() { none } else { e }
    }
  }

  none
}

// The record holds this line, if it held `earlier` before the saves that have been made since.
spec fn is_on_record(line: Line, earlier: Line) -> Bool {
  (last records.save(_, record) returned _ and line == record.line)
    or (records.save never called and line == earlier)
}

fn Controller.steer(edit self, signals: SignalQueue, send: fn(Str)) -> Ending {
  // It makes none of the writes that stop every task until they're read.
  claim never uses Log
  claim never uses Stderr
  claim never uses Console
  claim never uses Stdout

  // Nothing is started unless a look for a signal, made since the last wait, has found none.
  claim before scheduler.schedule(_, _, _) {
    last SignalQueue.next returned none
      and (after records.save returned _ { SignalQueue.next called })
      and after Controller.wait_for_event returned _ { SignalQueue.next called }
  }

  // Instructions are only drawn from a line that's saved, after a look for a signal finds none.
  claim before Retries.take_due(_, line, _) { is_on_record(line, old @saved) }
  claim before Retries.take_due(_, _, _) {
    last SignalQueue.next returned none
      and after records.save returned _ { SignalQueue.next called }
  }

  loop {
    invariant (last records.save(_, record) returned _ and identical(record.line, @saved))
      or (records.save never called and identical(@saved, old @saved))

    if signals.next(wait: 0s) is not none { return :stopped }
    now = @now()
    @line.expire(now)
    scheduler.schedule(edit @line, @plan, now)

    // An instruction is saved before it's sent, so no crash can make us forget one.
    if @line != @saved or @has_date_been_set() { @save() }
    if @line.is_done() { return :finished }
    if signals.next(wait: 0s) is not none { return :stopped }  // One may have come during the save.

    for due in @retries.take_due(@line, @now()) {
      if due.has_gone_quiet {
        log_about(due.vessel, "no answer to {due.instruction}, so repeating it")
      }

      send(due.instruction)
    }

    if @wait_for_event(signals) is some(ending) { return ending }
  }
}

fn Controller.wait_for_event(edit self, signals: SignalQueue) -> Ending? {
  // Replies are only read once all that's overdue is being dumped, by the time after they came.
  claim before Controller.read_replies(controller, _) {
    (after Stdin.read(_) returned _ { Controller.now called })
      and last Controller.now returned time
      and discards.leave_none_overdue(controller.line, time)
  }

  var pause = date_check_interval
  for alarm in [@line.next_deadline(), @retries.next_repeat()] {
    if alarm is some(at) { pause = min(pause, max(at - @now(), 0s)) }
  }

  (input, signal, _) =
    tasks.race(() => Stdin.read(1 << 16), () => signals.next(), () => tasks.sleep(pause))

  // Deadlines come first, so that a late reply can't save a batch.
  @line.expire(@now())
  if input is :ok(bytes) { @read_replies(bytes) }
  if signal is not none or tasks.is_canceled() { return :stopped }
  match input {
    :ok(_) | :timed_out | :canceled => none
    :closed => :failed("the machines' replies have ended")
    :failed(_) | :malformed => :failed("can't read the machines' replies")
  }
}

fn Controller.read_replies(edit self, bytes: [u8]) {
  for heard in @replies.add(bytes) {
    :line(text) = heard else {
      log("ignored an unreadable reply: it's longer than {inbox.max_line_bytes} bytes")
      continue
    }

    if protocol.parse_reply(text) is some(reply) {
      @handle(reply)
    } else if not text.trim().is_empty() {
      log("ignored an unreadable reply: {(text.strip_suffix("\r") else text).utf8_lossy()}")
    }
  }
}

fn Controller.handle(edit self, reply: protocol.Reply) {
  name = reply.vessel
  if @line.is_current(reply) {
    if @retries.note_reply(name) { log_about(name, "answering again") }
    if reply.answer is :failed(why) { log_about(name, "instruction {reply.number} failed: {why}") }
  } else {
    log_about(name, "ignored a reply to {reply.number}, which isn't its latest instruction")
  }

  // The reply may be to an instruction that's newer than the last save.
  date = Clock.now()
  clerk.note_orders(edit @journal, @line, @plan, date)
  clerk.note_reply(edit @journal, @line, reply, date)
  @line.handle(reply)
}

// Saves the line and its history, and logs what has changed.
fn Controller.save(edit self) {
  claim identical(@line, old @line)
  claim if succeeds {
    last records.save(_, stored) returned _ and identical(stored.line, @saved)
  }

  claim if succeeds { identical(@saved, @line) }

  (saved_at, line_time) = (Clock.now(), @now())
  clerk.note_orders(edit @journal, @line, @plan, saved_at)
  var record = Record.new(saved_at, line_time, copy @line)
  folders.save(@folder, edit record, edit @journal)

  @date_lead = saved_at - line_time
  for change in report.changes(@saved, @line) { log(system.unquoted_line(change)) }
  folders.log_new_holds(edit @journal, message => log(message))
  @saved = take record.line  // A second copy would slow a day with many orders.
}

fn Controller.has_date_been_set(self) -> Bool {
  (Clock.now() - @now() - @date_lead).abs() > date_tolerance
}

fn Controller.now(self) -> Moment { @start_time + (Clock.monotonic() - @started) }

fn log_about(vessel: Str, message: LogLine) { log("{system.unquoted_line(vessel)}: {message}") }
