// Washes by hand, between runs of the real main.
import server/scenarios {
  CommandResult, check_concurrent, set_disk_fault, start_command, wait, write_file,
}
import ./main
import ./runs {
  ask, corrected, held, nutty, only_swirl, peanut_hold, plain, plan_json, run, saved, start_packing,
  two_orders, wash, with_swirl_dumped, with_vanilla_after_swirl,
}
import ./samples { heated }

with scenarios

test "a wash replaces a clean that failed, and keeps a correction from the lots after it" {
  scenarios.run(main.main, autostart: false, () => {
    first = only_swirl()
    dry = run(first, "P1 1 failed no water\nT1 1 done\n")
    expect dry.first_sent == "P1 1 clean\nT1 1 clean\n" and dry.exit_code == 1
    wash("P1")
    expect ask("status").stdout.contains("P1: empty, free of allergens\n")

    jammed = run(first, "P1 2 failed jam\nP1 3 done\n")
    expect jammed.first_sent == "P1 2 fill B1 swirl 500\n" and jammed.exit_code == 3
    wash("P1")
    expect run(two_orders(), "P1 4 done\n").first_sent == "P1 4 fill B2 vanilla 500\n"
    expect run(corrected(), "P1 5 busy\n").first_sent == "P1 5 heat B2 80.00 25\n"
    expect ask("holds") == held([])
  })
}

test "washing a clean vessel changes nothing that status shows, and gives no batch more time" {
  with_vanilla_after_swirl(() => {
    status = ask("status")
    wait(90m)
    for _ in 0..2 { wash("T1") }
    expect ask("status") == status
    expect run(two_orders(), "").first_sent == "P1 6 dump B2\n"
  })
}

test "a lot from before a wash is held, and its vessels are clean, whenever the correction comes" {
  with_vanilla_after_swirl(() => {
    start_packing(two_orders())
    _ = run(each(two_orders(), corrected()), "F1 3 done\n")
    before = (ask("holds"), ask("lot 2"))
    for vessel in ["P1", "T1", "F1"] { wash(vessel) }
    expect (ask("holds"), ask("lot 2")) == before

    expect run(plan_json(["milk", "peanut"], [], [("B3", "vanilla")]), "").first_sent
      == "P1 7 fill B3 vanilla 500\n"
    expect ask("holds") == held(["lot 2: B2 may contain milk, from swirl", peanut_hold])
  })
}

test "a washed vessel that's out of service stays so, and is cleaned when it comes back" {
  with_vanilla_after_swirl(() => {
    plan = plan_json([], ["milk"], [("B3", "vanilla"), ("B4", "vanilla")])
    write_file("plan.json", plan)
    process = start_command("run plan.json --state s")
    for replies in ["P1 5 failed\nP1 6 done\n", "P1 7 failed\nP1 8 done\n"] {
      process.type_text(replies)
      wait(1s)
    }

    process.signal(:kill)
    wash("P1")
    expect ask("status").stdout.contains("P1: empty, free of allergens (out of service)\n")
    expect run(plan, "").first_sent == "P1 9 clean\n"
  })
}

fn expect_refused(vessel: Str, why: Str) {
  before = (saved("line.json"), saved("history.jsonl"))
  expect ask("washed '{vessel}'") == CommandResult { exit_code: 1, stderr: "freezer-line: {why}\n" }
  expect (saved("line.json"), saved("history.jsonl")) == before
}

test "a wash is refused for an unknown vessel, and during a run" {
  with_vanilla_after_swirl(() => {
    expect_refused("X9", "there's no vessel X9")
    expect_refused("tank 1", `there's no vessel "tank 1"`)
    process = start_command("run plan.json --state s")
    wait(1s)
    expect_refused("F1", "another controller is using s")
    expect process.exit_code() is none
  })
}

test "a wash is refused until the machine confirms that its vessel is empty" {
  why = "holds B2 until its machine confirms that it's empty"
  with_vanilla_after_swirl(() => {
    expect_refused("P1", "vessel P1 {why}")
    for replies in ["P1 5 {heated}\n", "P1 6 failed\n"] {
      _ = run(two_orders(), replies)
      for vessel in ["P1", "T1"] { expect_refused(vessel, "vessel {vessel} {why}") }
    }

    _ = run(two_orders(), "P1 7 done\n")
    wash("P1")
    expect_refused("T1", "vessel T1 {why}")
  })
}

test "after a crash or a power cut, a wash counts for both the line and tracing, or for neither" {
  with_swirl_dumped(only_swirl(), () => {
    washed = simulate(() => ask("washed P1"))

    // Until a run has saved the record, a later power cut can still undo an unfinished wash.
    _ = run(only_swirl(), "")
    is_washed = ask("status").stdout.contains("P1: empty, free of allergens\n")
    expect is_washed or washed.exit_code != 0

    expect run(two_orders(), "P1 4 done\n").first_sent == "P1 4 fill B2 vanilla 500\n"
    _ = run(corrected(), "")
    expect ask("holds") == if is_washed { held([]) } else { held([peanut_hold]) }
  })
}

test "a wash that can't be saved says so, and doesn't count" {
  with_swirl_dumped(only_swirl(), () => {
    before = saved("line.json")
    set_disk_fault(each(:full, :error, :error_after(1)))
    refused = ask("washed P1")
    set_disk_fault(:ok)
    expect refused.exit_code == 1 and refused.stdout == "" and refused.stderr.contains("\"s/")
    expect saved("line.json") == before
  })
}

test "a wash is safe beside a reader, a release or another wash" {
  with_vanilla_after_swirl(() => {
    start_packing(two_orders())
    _ = run(corrected(), "F1 3 done\n")
    other = each("washed T1", "release 2 fine", "holds")
    (first, second) = each(("washed P1", other), (other, "washed P1"))
    check_concurrent(
      "{first} --state s",
      "{second} --state s",
      reads: ["holds --state s", "status --state s"],
      busy: ["another controller"],
    )
  })
}

test "a plan of 200 orders carries on through restarts and a wash" {
  ids = List.filled_by(200, i => "B{i + 1}")
  plan = plan_json(nutty, plain, ids.map(id => (id[..], "vanilla")))
  scenarios.run(main.main, autostart: false, () => {
    for (replies, first_sent) in [
      ("P1 1 done\nT1 1 done\n", "P1 1 clean\nT1 1 clean\n"),
      ("P1 2 done\n", "P1 2 fill B1 vanilla 500\n"),
      ("P1 3 {heated}\n", "P1 3 heat B1 80.00 25\n"),
      ("P1 4 busy\n", "P1 4 transfer B1 T1\n"),
    ] {
      ran = run(plan, replies)
      expect ran.first_sent == first_sent and ran.exit_code == 1
    }

    wash("F1")
    expect ask("history") == CommandResult { stdout: "lot 1: B1, 500 L of vanilla, on the line\n" }
  })
}
