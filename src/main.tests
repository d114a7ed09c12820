// These tests run the real main on a simulated computer, with a simulated clock.
import server/scenarios {
  CommandResult, HostProcess, move_clock, read_file, run_command, set_disk_fault, start_command,
  wait, write_file,
}

import sim
import ./runs { nutty, two_orders }
import ./samples { clean_line, example, example_plan, heated, minute }

fn with_plan(plan: [u8], scene: fn()) {
  scenarios.run(main, autostart: false, files: [("plan.json", plan)], scene)
}

test "check says whether a plan is valid" with scenarios {
  with_plan(example, () => {
    expect run_command("check plan.json")
      == CommandResult { stdout: "The plan is valid: 3 orders, 4 vessels.\n" }
    expect run_command("check x")
      == CommandResult { exit_code: 2, stderr: "freezer-line: \"x\": no such file or folder\n" }
  })
}

test "check refuses an order that's a liter too large" with scenarios {
  plan = two_orders(swirl: nutty)
  with_plan(plan, () => {
    expect run_command("check plan.json")
      == CommandResult { stdout: "The plan is valid: 2 orders, 3 vessels.\n" }

    write_file("plan.json", plan.replace(`"vanilla","liters":500`, `"vanilla","liters":601`))
    expect run_command("check plan.json") == CommandResult {
      exit_code: 2,
      stderr: "freezer-line: order B2: no pasteurizing vessel holds 601 L\n",
    }
  })
}

const run_line = "run plan.json --state state"

fn start_line() -> HostProcess {
  process = start_command(run_line)
  wait(1s)
  process
}

// Sends the replies, a second apart, and returns the instructions that they lead to.
fn reply(process: HostProcess, replies: [Str]) -> Text {
  seen = process.stdout().size
  for text in replies {
    process.type_text("{text}\n")
    wait(1s)
  }

  copy process.stdout()[seen..]
}

// Runs the example until B1, the peanut mix, is being heated in P1.
fn start_heating() -> HostProcess {
  process = start_line()
  expect process.stdout() == "P1 1 clean\nT1 1 clean\nT2 1 clean\n"
  expect reply(process, ["P1 1 done", "T1 1 done", "T2 1 done", "P1 2 done"])
    == "P1 2 fill B1 peanut 250\nP1 3 heat B1 80.00 25\n"
  process
}

const b1_heated = "P1 3 {heated}"

test "a timed-out batch keeps its vessel until the dump is confirmed, days later" with scenarios {
  with_plan(example, () => {
    process = start_heating()
    wait(89m)
    expect process.stdout().ends_with("P1 3 heat B1 80.00 25\n".repeat(2))
    expect process.stderr().count("P1: no answer") == 1
    wait(1m)
    expect process.stdout().ends_with("P1 4 dump B1\n")

    seen = process.stdout().size
    _ = reply(process, [b1_heated, "P1 4 busy", "P1 4 failed drain blocked", "P1 4 dun"])
    wait(72h)
    expect process.stdout()[seen..].lines().all(text => text == "P1 4 dump B1")
    expect process.stderr().contains(`P1: instruction 4 failed: "drain blocked"`)
    expect process.stderr().contains(`ignored an unreadable reply: "P1 4 dun"`)

    expect reply(process, ["P1 4 done"]).ends_with("P1 5 clean\n")
    expect reply(process, ["P1 4 done"]) == ""
    expect reply(process, ["P1 5 done"]) == "P1 6 fill B2 vanilla 500\n"
  })
}

test "a shutdown starts nothing, and the next run carries on from its record" with scenarios {
  with_plan(example, () => {
    first = start_heating()
    sent = first.stdout()
    first.signal(each(:term, :int, :hup))
    first.type_text("{b1_heated}\n")
    expect first.wait_for_exit(1s) == 0 and first.stdout() == sent
    expect run_command("status --state state").stdout.lines()[2..] == [
      "T1: empty, free of allergens",
      "T2: empty, free of allergens",
      "F1: empty, not known to be clean",
      "B2: not started",
      "B3: not started",
    ]

    second = start_line()
    _ = reply(second, [b1_heated])
    expect second.stdout().ends_with("P1 4 transfer B1 T2\n")
  })
}

test "time between runs counts against a limit, but setting the date doesn't" with scenarios {
  with_plan(example, () => {
    first = start_heating()
    move_clock(24h)
    wait(1m)
    first.signal(:term)
    expect first.wait_for_exit(1s) == 0

    second = start_line()
    expect second.stdout() == "P1 3 heat B1 80.00 25\n"
    second.signal(:kill)
    wait(90m)
    expect start_line().stdout() == "P1 4 dump B1\n"
  })
}

test "setting the date doesn't count against a limit, even if the run then crashes" with scenarios {
  with_plan(example, () => {
    first = start_heating()
    move_clock(24h)
    wait(1m)
    first.signal(:kill)
    expect start_line().stdout() == "P1 3 heat B1 80.00 25\n"
  })
}

type Minutes = Int where 1 <= it <= 5
type DateChange = Int where -3000 <= it <= 3000

// The date is set, and later the run ends. Then there's a pause, and the next run's disk is slow.
data Upset { minutes: DateChange, runs_on: Minutes, is_crash: Bool, pause: Minutes, load: Minutes }

test "a batch gets just its limit, across dates and runs" (upsets: [Upset; 2]) with scenarios {
  // No retry wakes the controller.
  with_plan(example.replace(`"retry_seconds": 30`, `"retry_seconds": 9999`), () => {
    var process = start_heating(), left = 90m - 3s
    for upset in upsets {
      move_clock(1m * upset.minutes)
      wait(1m * upset.runs_on + 1s)
      process.signal(if upset.is_crash { :kill } else { :term })
      wait(1m * upset.pause)

      set_disk_fault(:stalled("state/line.json"))
      process = start_command(run_line)
      wait(1m * upset.load)
      set_disk_fault(:ok)
      wait(1s)
      left -= 1m * (upset.runs_on + upset.pause + upset.load) + 2s
    }

    wait(left - 1s)
    expect not is_b1_discarded()
    wait(2s)
    expect is_b1_discarded()
  })
}

test "an instruction that can't be saved isn't sent" with scenarios {
  with_plan(example, () => {
    process = start_heating()
    set_disk_fault(:full)
    expect reply(process, [b1_heated]) == ""
    expect process.exit_code() == 1 and process.stderr().contains("can't save the record")
  })
}

test "a lost link ends the run, and a reply that it cut off isn't used" with scenarios {
  with_plan(example, () => {
    process = start_heating()
    process.type_text(b1_heated)
    if each(true, false) { process.close_input() } else { process.close_output() }
    expect process.wait_for_exit(1m) == 1
    expect run_command("status --state state").stdout.contains("P1: pasteurizing B1\n")
  })
}

test "a second controller, or one with a damaged record, refuses to start" with scenarios {
  with_plan(example, () => {
    first = start_line()
    expect run_command(run_line)
      == CommandResult { exit_code: 1, stderr: "freezer-line: another controller is using state\n" }

    first.signal(:kill)
    write_file("state/line.json", "")
    refused = run_command(run_line)
    expect refused.exit_code == 1 and refused.stdout == "" and refused.stderr.contains("damaged")
    expect read_file("state/line.json") == ""
  })
}

test "a signal during a slow save holds its instruction back for the next run" with scenarios {
  with_plan(example, () => {
    first = start_heating()
    sent = first.stdout()
    set_disk_fault(:slow(2s))
    _ = reply(first, [b1_heated])
    first.signal(:term)
    expect first.wait_for_exit(1m) == 0 and first.stdout() == sent

    set_disk_fault(:ok)
    expect start_line().stdout() == "P1 4 transfer B1 T2\n"
  })
}

test "a signal while the controller is starting up begins no order" with scenarios {
  line = clean_line(example_plan())
  with_plan(example, () => {
    record = records.Record { saved_at: minute(0), line_time: minute(0), line }
    write_file("state/line.json", json.encode(record))
    set_disk_fault(:stalled("state/line.json"))
    first = start_line()
    first.signal(:term)
    set_disk_fault(:ok)
    expect first.wait_for_exit(1s) == 0 and first.stdout() == ""

    wait(12h)
    expect start_line().stdout() == "P1 2 fill B1 peanut 250\n"
  })
}

test "mix isn't sent into a tank that's out of service, or back and not cleaned" with scenarios {
  with_plan(example, () => {
    first = start_heating()
    expect reply(first, [b1_heated]) == "P1 4 transfer B1 T2\n"  // The link loses this.
    first.signal(:kill)

    write_file("plan.json", example.replace(`"T2": { "stage": "aging", "liters": 300 },`, ""))
    without_tank = start_line()
    without_tank.signal(:kill)

    write_file("plan.json", example)
    with_tank = start_line()
    expect without_tank.stdout() == "P1 5 dump B1\n" and with_tank.stdout() == "P1 5 dump B1\n"
    expect reply(with_tank, ["P1 5 done"]).contains("T2 2 dump B1\n")
    expect reply(with_tank, ["T2 2 done"]).contains("T2 3 clean\n")
    expect with_tank.stderr().contains("B1: discarded, because T2 was taken out of service")
  })
}

// Runs the example until a batch is being emptied out of a vessel. Returns the reply that would
// confirm that, and the time that's left for it. T1's clean is still to be confirmed.
fn start_emptying(is_packing: Bool) -> (HostProcess, Str, Duration) {
  process = start_line()
  expect reply(process, ["P1 1 done", "T2 1 done", "P1 2 done", b1_heated])
    .ends_with("P1 4 transfer B1 T2\n")
  if not is_packing { return (process, "P1 4 done", 90m - 3s) }

  expect reply(process, ["P1 4 done", "F1 1 done", "T2 2 done", "T2 3 done", "F1 2 done"])
    .ends_with("F1 3 pack B1\n")
  (process, "F1 3 done", 30m - 3s)
}

fn is_b1_discarded() -> Bool {
  run_command("status --state state").stdout.contains("dumping B1")
}

test "a confirmation saves its batch just before the deadline, and not at it" with scenarios {
  sim.set_max_delay(0ms)  // The deadline is worked out from when the replies were typed.
  with_plan(example, () => {
    (process, confirmation, left) = start_emptying(each(true, false))
    early = each(1ms, 0s)
    wait(left - early)
    _ = reply(process, [confirmation])
    expect is_b1_discarded() == (early == 0s)
  })
}

test "a late confirmation doesn't save its batch by coming during a slow save" with scenarios {
  with_plan(example, () => {
    (process, confirmation, left) = start_emptying(each(true, false))
    wait(left - 1s)

    // The controller finds the deadline and the confirmation together, once it has saved this.
    set_disk_fault(:slow(2s))
    _ = reply(process, ["T1 1 done"])
    wait(500ms)
    _ = reply(process, [confirmation])
    set_disk_fault(:ok)
    wait(10s)
    expect is_b1_discarded()
  })
}

test "a long reply counts once all of it has come" with scenarios {
  with_plan(example, () => {
    process = start_heating()
    warming = List.filled_by(20_000, second => " {second}:40").join("")
    process.type_text("P1 3 done{warming} 20000:80 20005:80 20010:80 20015:80 20020:80 20025:8")
    wait(1s)
    expect reply(process, ["0"]) == "P1 4 transfer B1 T2\n"
  })
}

const too_long = "ignored an unreadable reply: it's longer than 1000000 bytes"

test "an endless reply is logged once, and the line after it is read" with scenarios {
  with_plan(example, () => {
    process = start_heating()
    process.type_text("P1 3 failed ")
    for _ in 0..3 { process.type_text("x".repeat(1_000_000)) }
    wait(1s)
    expect process.stderr().count(too_long) == 1
    expect reply(process, [" P1 3 failed", b1_heated]) == "P1 4 transfer B1 T2\n"
    expect process.stderr().count("ignored") == 1
  })
}

test "a reply counts just if it has at most 1,000,000 bytes, however it's cut up" with scenarios {
  size = each(999_999, 1_000_000, 1_000_001, 2_100_000)
  text = if each(true, false) { b1_heated.pad_start(size) } else { b1_heated.pad_end(size) }
  input = "T1 9 busy\n{text}\nT2 9 busy\n"
  cut = each(1, 1_000_010, input.size - 11, input.size - 10)
  with_plan(example, () => {
    process = start_heating()
    for piece in [input[..cut], input[cut..]] {
      process.type_text(piece)
      wait(1s)
    }

    is_too_long = size > 1_000_000
    expect process.stdout().contains("transfer") != is_too_long
    expect process.stderr().count("unreadable") == if is_too_long { 1 } else { 0 }
    expect process.stderr().count("ignored a reply to 9") == 2
  })
}

test "a reply may end with CR LF" with scenarios {
  with_plan(example, () => {
    process = start_heating()
    expect reply(process, ["oops\r", "\r", "{b1_heated}\r"]) == "P1 4 transfer B1 T2\n"
    expect process.stderr().count("unreadable") == 1
    expect process.stderr().contains("ignored an unreadable reply: oops\n")
  })
}

test "the log has each change once" with scenarios {
  with_plan(example, () => {
    process = start_heating()
    seen = process.stderr().size
    _ = reply(process, ["P1 3 done 0:79", "P1 4 busy", "P1 4 done"])
    expect process.stderr()[seen..].lines().map(text => text.cut(' ').1 else "") == [
      "P1: dumping B1, because its temperature readings fell short",
      "P1: cleaning",
      "B1: discarded, because its temperature readings fell short",
    ]
  })
}

test "a limit that's as good as forever is saved, and never runs out" with scenarios {
  with_plan(example.replace("5400", "{Int.max_value()}"), () => {
    first = start_heating()
    first.signal(:term)
    expect first.wait_for_exit(1s) == 0
    move_clock(24h * 365 * 100)
    expect start_line().stdout() == "P1 3 heat B1 80.00 25\n"
  })
}
