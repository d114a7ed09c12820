// What a large day costs the controller. These tests count the bytes that it allocates, which,
// unlike its time, are the same on a busy computer.
import json { Json }
import sim
import sockets { FakeSignals }
import system { FakeDisk, FakeStdin }
import ./lines { Finished }
import ./orders { Name }
import ./samples { clean_line, heated, order, plan_of }
import ./vessels { Vessel }

with Fs, Disk, FileInfo, FileControl = FakeDisk.new()
with Stdin = FakeStdin.new(""), Signals = FakeSignals.new()

fn plan_with(orders: Size) -> Plan {
  plan_of([2, 4, 2], List.filled_by(orders, i => order("B{i + 1}")))
}

fn cost_of_copy<T: Copy>(value: T) -> Int {
  var copies = List<T>()
  sim.bytes_allocated(() => copies.push(value))
}

// A save has to write the whole line, and to keep one copy of it.
fn budget_for_save(line: Line) -> Int {
  record = Record.new(Clock.now(), Clock.now(), line)
  sim.bytes_allocated(() => records.save(".", record)) + cost_of_copy(line)
}

// This covers the work that doesn't grow with the orders, and leaves no room for another copy.
fn margin(line: Line) -> Int { cost_of_copy(line) / 2 }

test "a save copies a line of 2,000 orders just once" {
  var controller = Controller.open(plan_with(2000), ".")
  cost = sim.bytes_allocated(() => controller.save())
  expect cost <= budget_for_save(controller.line) + margin(controller.line)
}

data SavedLine is Json {
  vessels: Map<Name, Vessel>,
  waiting: List<Name>,
  finished: Map<Name, Finished>,
}

// Carries on from a record in which the plan's first orders are packed, and every vessel is clean.
fn open_after(plan: Plan, packed: Size) -> Controller {
  made = Finished { recipe_name: "mix", liters: 100, outcome: :packed }
  ids = plan.orders.keys()
  line = json.decode<Line>(json.encode(SavedLine {
    vessels: clean_line(plan).vessels,
    waiting: ids[packed..],
    finished: Map.of(ids[..packed], id => (id, made)),
  }))

  records.save(".", Record.new(Clock.now(), Clock.now(), line))
  Controller.open(plan, ".")
}

// Eight vessels' replies take up to 100 KB in a plan of any size, so the margin has to be more.
const many_orders = 10_000

type Packed = Int where 0 <= it < many_orders

// The machines all give the same answer, or say nothing for hours.
type Event = done | busy | failed | unreadable | silence

fn bring_about(event: Event, line: Line) {
  answer = match event {
    :done => heated
    :busy => "busy"
    :failed => "failed jam"
    :unreadable => "?"
    :silence => {
      _ = tasks.sleep(2h)
      return
    }
  }

  replies = line.vessels.map((name, vessel) => "{name} {vessel.number} {answer}\n")
  Stdin.input = replies.join("").into_bytes()
}

// The scheduler copies the ids of the waiting orders, and may try each one at each vessel. Two
// copies of them cover that, and the finished orders cost it nothing.
fn check_cost_of_schedule(controller: Controller) -> Int {
  var line = copy controller.line
  cost = sim.bytes_allocated(() => scheduler.schedule(edit line, controller.plan, controller.now()))
  expect cost <= cost_of_copy(controller.line.waiting) * 2 + margin(controller.line)
  cost
}

test "at any point in a large day, an event costs one save if it changes the line, and else none" (
  packed: Packed,
  events: [Event; 16],
) {
  var controller = open_after(plan_with(many_orders), packed)
  sockets.receive_signals([:term], signals => {
    _ = controller.steer(signals, _ => {})
    for event in events {
      before = copy controller.line
      var scheduling = check_cost_of_schedule(controller)
      bring_about(event, before)

      // It steers until the replies run out, and schedules both before and after it reads them.
      cost = sim.bytes_allocated(() => {
        _ = controller.steer(signals, _ => {})
      })

      scheduling += check_cost_of_schedule(controller)
      saving = if controller.line == before { 0 } else { budget_for_save(controller.line) }

      // The map of finished orders may have to move, to make room for another.
      has_grown = controller.line.finished.size > before.finished.size
      growing = if has_grown { cost_of_copy(before.finished) } else { 0 }
      expect cost <= scheduling + saving + growing + margin(before)
    }
  })
}
