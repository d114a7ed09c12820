// What a large day costs the controller. These tests count the bytes that it allocates, which,
// unlike its time, are the same on a busy computer.
import sim
import system { FakeDisk }
import ./samples { order, plan_of }

with Fs, Disk, FileInfo, FileControl = FakeDisk.new()

fn large_plan() -> Plan {
  plan_of([2, 4, 2], List.filled_by(2000, i => order("B{i + 1}")))
}

fn cost_of_copy<T: Copy>(value: T) -> Int {
  var copies = List<T>()
  sim.bytes_allocated(() => copies.push(value))
}

// A save has to write the whole line, and to keep one copy of it. Half a copy more covers the work
// that doesn't grow with the orders.
fn budget_for_save(line: Line) -> Int {
  record = Record.new(Clock.now(), Clock.now(), line)
  sim.bytes_allocated(() => records.save(".", record)) + cost_of_copy(line) * 3 / 2
}

test "a save copies a line of 2,000 orders just once" {
  var controller = Controller.open(large_plan(), ".")
  cost = sim.bytes_allocated(() => controller.save())
  expect cost <= budget_for_save(controller.line)
}
