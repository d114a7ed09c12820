// freezer-line run PLAN --state FOLDER
// freezer-line status --state FOLDER
// freezer-line check PLAN
// freezer-line history --state FOLDER
// freezer-line lot NUMBER --state FOLDER
// freezer-line holds --state FOLDER
// freezer-line release NUMBER NOTE --state FOLDER
// freezer-line washed VESSEL --state FOLDER
import cli
import io
import json
import sockets
import system
import unicode
import ./amendments
import ./controller { Controller }
import ./folders { Refused, read_record }
import ./holds
import ./inspection
import ./journals
import ./lines
import ./logbook
import ./lots { Event, UnknownLot }
import ./plans { BadPlan, Plan }
import ./records
import ./report

// Steers batches of ice cream mix through pasteurizing, aging and freezing.
type Command =
  | run(plan: cli.File, StateOption)  // instruct the machines on stdout, and hear them on stdin
  | status(StateOption)  // print where everything stands
  | check(plan: cli.File)  // check a plan, and start nothing
  | history(StateOption)  // print a line for each lot
  | lot(number: Int, StateOption)  // print all that's known of a lot
  | holds(StateOption)  // print each reason to hold product
  | release(number: Int, note: Note, StateOption)  // clear a lot's present holds
  | washed(vessel: Text, StateOption)  // record that a vessel was washed by hand

type Note = Text where not unicode.trim(it).is_empty(), "can't be blank"

data StateOption {
  state: cli.File,  // where the line's record is kept, from run to run
}

Command is cli.Cli
StateOption is cli.Cli { state as "--state FOLDER" }

const exit_failed: u8 = 1
const exit_bad_plan: u8 = 2
const exit_some_discarded: u8 = 3
const exit_some_held: u8 = 3

// Every command saves in the one way, which writes the history first.
claim never uses records.save except [folders.save]

fn read_plan(file: cli.File) -> Plan {
  source = io.read(file.path()) catch e { fail BadPlan { reason: "{e}" } }
  plans.parse(source)
}

fn run(plan: Plan, folder: Path) -> u8 {
  io.make_folders(folder)
  _lock = folders.lock(folder)
  sockets.receive_signals([:int, :term, :hup], signals => {
    var running = Controller.open(plan, folder)
    var writer = logbook.Writer.open()
    ending = writer.write_during(() => running.run(signals))
    writer.finish(last_words(ending, running.line), signals, running.has_had_signal)
    match ending {
      :failed(_) => exit_failed
      :finished if running.line.has_discards() => exit_some_discarded
      :finished | :stopped => 0
    }
  })
}

fn last_words(ending: controller.Ending, line: lines.Line) -> List<LogLine> {
  headline: LogLine = match ending {
    :finished => "every order is finished"
    :stopped => "stopped by a signal"
    :failed(why) => "stopped: {why}"
  }

  var words: List<LogLine> = [headline]
  for entry in report.summary(line) { words.push("  {system.unquoted_line(entry)}") }
  words
}

fn status(folder: Path) -> u8 {
  record = read_record(folder)
  Console.print("As of {record.saved_at.round_down(1ms)}")
  for entry in report.summary(record.line) { Console.print(entry) }
  0
}

fn check(plan: Plan) -> u8 {
  orders = plan.orders.size.with_noun("order", "orders")
  Console.print("The plan is valid: {orders}, {plan.vessels.size.with_noun("vessel", "vessels")}.")
  0
}

fn print_history(folder: Path) -> u8 {
  journal = journals.load(folder, read_record(folder))
  for number in 1..=journal.history.lots.size {
    Console.print(inspection.headline(journal.history, number))
  }

  0
}

fn print_lot(folder: Path, number: Int) -> u8 {
  var events = List<Event>()
  journal = journals.replay(folder, read_record(folder), entry => {
    if entry is :lot(its_number, event) and its_number == number { events.push(event) }
  })

  journal.history.check_has(number)
  for text in inspection.details(journal.history, number, events) { Console.print(text) }

  0
}

fn print_holds(folder: Path) -> u8 {
  journal = journals.load(folder, read_record(folder))
  var is_any_held = false
  for number in 1..=journal.history.lots.size {
    for hold in holds.of_lot(journal.history, number) {
      Console.print(inspection.describe_hold(journal.history, number, hold))
      is_any_held = true
    }
  }

  if is_any_held { return exit_some_held }
  Console.print("Nothing is held.")
  0
}

fn release(folder: Path, number: Int, note: Note) -> u8 {
  amendments.release(folder, number, note)
  Console.print("Released lot {number}.")
  0
}

fn record_wash(folder: Path, vessel: Text) -> u8 {
  amendments.wash(folder, vessel)
  Console.print("Recorded a wash of {vessel}.")
  0
}

fn perform(command: Command) -> u8 {
  match command {
    :run(plan, options) => run(read_plan(plan), options.state.path())
    :status(options) => status(options.state.path())
    :check(plan) => check(read_plan(plan))
    :history(options) => print_history(options.state.path())
    :lot(number, options) => print_lot(options.state.path(), number)
    :holds(options) => print_holds(options.state.path())
    :release(number, note, options) => release(options.state.path(), number, note)
    :washed(vessel, options) => record_wash(options.state.path(), vessel)
  }
}

fn main() -> u8 {
  command = cli.read<Command>("freezer-line") catch e { return cli.report(e) }
  perform(command) catch failure {
    match failure {
      BadPlan(e) => io.report(exit_bad_plan, "freezer-line: {e}")
      io.Error(e) => io.report(exit_failed, "freezer-line: {e}")
      json.Error(e) => io.report(exit_failed, "freezer-line: the record is damaged: {e}")
      journals.Damaged(e) =>
        io.report(exit_failed, "freezer-line: the record is damaged: {e.reason}")
      UnknownLot(e) => io.report(exit_failed, "freezer-line: there's no lot {e.number}")
      Refused(e) => io.report(exit_failed, "freezer-line: {e.reason}")
    }
  }
}
