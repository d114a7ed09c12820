// The commands that show lots, after runs of the real main.
import server/scenarios {
  CommandResult, check_all_or_nothing, check_concurrent, run_command, start_command, wait,
  write_file,
}
import ./main
import ./runs {
  ask, corrected, held, inspect, peanut_hold, plan_json, run, saved, start_packing, two_orders,
  with_vanilla_after_swirl,
}
import ./samples { heated }

with scenarios

const two_lots = """
  lot 1: B1, 500 L of swirl, discarded, because P1 failed
  lot 2: B2, 500 L of vanilla, on the line

  """

test "lots are kept whatever later plans list, and an id that's used again gets a new one" {
  with_vanilla_after_swirl(() => {
    expect ask("history") == CommandResult { stdout: two_lots }
    _ = run(plan_json([], [], []), "P1 5 done 0:60\nP1 6 done\n")
    _ = run(plan_json([], ["milk"], [("B1", "vanilla")]), "")
    expect ask("history").stdout.lines() == [
      "lot 1: B1, 500 L of swirl, discarded, because P1 failed",
      "lot 2: B2, 500 L of vanilla, discarded, because its temperature readings fell short",
      "lot 3: B1, 500 L of vanilla, on the line",
    ]
  })
}

const commands: List<Text> = ["history", "lot 1", "holds", "release 1 fine", "washed F1"]

test "a missing or damaged record fails as it does for status" {
  scenarios.run(main.main, autostart: false, () => {
    if each(true, false) { write_file("s/line.json", "\{") }
    expect ask("status").exit_code == 1
    for command in commands { expect ask(command) == ask("status") }
  })
}

test "a damaged history is refused, and left as it is" {
  with_vanilla_after_swirl(() => {
    whole = saved("history.jsonl")
    damaged = each(
      "",
      copy whole[..whole.size - 1],
      whole.replace("B2", "B3"),
      whole.replace("[2,", "[3,"),
      whole.replace(":", ";"),
    )

    write_file("s/history.jsonl", damaged)
    for command in commands + ["run plan.json"] {
      refused = ask(command)
      expect refused.exit_code == 1 and refused.stdout == ""
      expect refused.stderr.starts_with("freezer-line: the record is damaged")
    }

    expect saved("history.jsonl") == damaged
  })
}

test "a run doesn't write over a history whose line is lost" {
  with_vanilla_after_swirl(() => {
    write_file("other/history.jsonl", saved("history.jsonl"))
    refused = run_command("run plan.json --state other")
    expect refused.exit_code == 1 and refused.stderr.contains("damaged")
  })
}

test "entries that a crash left unsaved don't count" {
  with_vanilla_after_swirl(() => {
    whole = saved("history.jsonl")
    write_file("s/history.jsonl", whole + whole + "\{torn")
    expect ask("history").stdout == two_lots
    _ = run(two_orders(), "P1 5 failed\nP1 6 done\n")
    expect ask("history").stdout == two_lots.replace("on the line", "discarded, because P1 failed")
    expect not saved("history.jsonl").contains("torn")
  })
}

test "a lot shows each instruction once, however often it was sent, and all its readings" {
  with_vanilla_after_swirl(() => {
    expect inspect(2)[6] == "readings: none judged"
    start_packing(two_orders(), "done 0:80 5:80 10:80.5 15:80 20:80 25:80 28:81 30:20")
    expect run(two_orders(), "F1 3 done\n").exit_code == 3
    expect inspect(2) == [
      "lot 2: B2, 500 L of vanilla, packed",
      "allergens at its start: milk",
      "heating required: 80.00 C for 25 s, with readings at most 5 s apart",
      "instructions:",
      "  P1 4 fill B2 vanilla 500: ordered +0, confirmed +2",
      "  P1 5 heat B2 80.00 25: ordered +2, confirmed +4",
      "  P1 6 transfer B2 T1: ordered +4, confirmed +6",
      "  T1 2 age B2 14400: ordered +6, confirmed +6",
      "  T1 3 transfer B2 F1: ordered +8, confirmed +10",
      "  F1 2 freeze B2 600: ordered +10, confirmed +10",
      "  F1 3 pack B2: ordered +10, confirmed +12",
      "readings (second:celsius): 0:80.00 5:80.00 10:80.50 15:80.00 20:80.00 25:80.00 28:81.00 "
        + "30:20.00",
      "heating: passed, with a longest unbroken hold of 28 s",
      "held: no",
    ]

    expect inspect(1)[4..6] == [
      "  P1 2 fill B1 swirl 500: ordered +0, not confirmed",
      "  P1 3 dump B1: ordered +2, confirmed +2",
    ]
  })
}

test "a lot shows why its readings fell short" {
  (readings, shown, why) = each(
    ("0:80 4:80 5:79.99", "0:80.00 4:80.00 5:79.99", "with a longest unbroken hold of 4 s"),
    ("5:80 0:80", "5:80.00 0:80.00", "since the readings were out of order"),
    ("", "none", "with a longest unbroken hold of 0 s"),
  )

  with_vanilla_after_swirl(() => {
    _ = run(two_orders(), "P1 5 done {readings}\n")
    expect inspect(2)[7..9] == ["readings (second:celsius): {shown}", "heating: fell short, {why}"]
  })
}

test "an unknown lot exits 1" {
  with_vanilla_after_swirl(
    () => for number in [-1, 0, 3] {
      expect ask("lot {number}")
        == CommandResult { exit_code: 1, stderr: "freezer-line: there's no lot {number}\n" }
    }
  )
}

test "what a batch picked up doesn't stop its transfer, and is left in its later vessels" {
  with_vanilla_after_swirl(() => {
    _ = run(each(two_orders(), corrected()), "P1 5 {heated}\n")
    for _ in 0..2 {
      expect run(corrected(), "").first_sent == "P1 6 transfer B2 T1\n"
    }

    _ = run(corrected(), "P1 6 done\nT1 2 failed\nT1 3 done\n")
    expect ask("status").stdout.contains("T1: empty, has held milk and peanut\n")
  })
}

test "a correction reaches the vessels of a lot that's long finished, and can't be undone" {
  with_vanilla_after_swirl(() => {
    start_packing(two_orders())
    _ = run(two_orders(), "F1 3 done\n")
    _ = run(plan_json(["milk"], ["milk"], []), "")
    _ = run(plan_json(["milk", "peanut"], ["milk"], []), "")
    expect ask("status").stdout.count("has held milk and peanut") == 3
    expect run(plan_json(["milk"], ["milk"], [("B3", "vanilla")]), "").first_sent
      == "P1 7 clean\nT1 4 clean\n"
  })
}

test "a lot that followed a corrected recipe is held, and the run logs that once" {
  with_vanilla_after_swirl(() => {
    expect ask("holds") == held([])
    fourth = run(corrected(), "P1 5 busy\n")
    expect fourth.first_sent == "P1 5 heat B2 80.00 25\n" and fourth.exit_code == 1
    expect fourth.log.contains(" {peanut_hold}\n") and fourth.log.count("may contain") == 1
    expect ask("history").stdout == two_lots and ask("holds") == held([peanut_hold])
    expect inspect(2).last() == "held: B2 may contain peanut, from swirl"

    expect not run(each(corrected(), two_orders()), "P1 5 {heated}\n").log.contains("may contain")
    expect ask("holds") == held([peanut_hold])
  })
}

test "a lot isn't held once it has been dumped with no pack ordered" {
  with_vanilla_after_swirl(() => {
    _ = run(corrected(), "P1 5 failed\n")
    expect ask("holds") == held([peanut_hold])
    _ = run(corrected(), "P1 6 done\n")
    expect ask("holds") == held([])
  })
}

test "holds are sorted by allergen and recipe, and a discarded pack comes last" {
  with_vanilla_after_swirl(() => {
    start_packing(two_orders())
    discarded = "lot 2: B2 was discarded after its pack was ordered"
    expect run(two_orders(), "F1 3 failed\n").log.count(discarded) == 1
    _ = run(plan_json(["milk"], ["peanut", "milk", "egg"], []), "")
    _ = run(corrected(), "F1 4 done\n")
    expect ask("holds") == held([
      "lot 2: B2 may contain egg, from vanilla",
      peanut_hold,
      "lot 2: B2 may contain peanut, from vanilla",
      discarded,
    ])
  })
}

test "a release clears a lot's present holds, and a different reason holds it again" {
  with_vanilla_after_swirl(() => {
    _ = run(corrected(), "")
    status = ask("status")
    expect ask(`release 2 "lab found none"`) == CommandResult { stdout: "Released lot 2.\n" }
    expect ask("holds") == held([]) and ask("status") == status
    expect ask("release 2 again")
      == CommandResult { exit_code: 1, stderr: "freezer-line: lot 2 isn't held\n" }

    expect not run(corrected(), "").log.contains("may contain")
    _ = run(plan_json(["milk", "peanut"], ["milk", "peanut"], []), "")
    expect ask("holds") == held(["lot 2: B2 may contain peanut, from vanilla"])
    expect inspect(2)[7..] == [
      "released +5: lab found none",
      "  was held: B2 may contain peanut, from swirl",
      "held: B2 may contain peanut, from vanilla",
    ]
  })
}

test "a release needs a known lot and a note, which can't forge a line for the inspector" {
  with_vanilla_after_swirl(() => {
    _ = run(corrected(), "")
    expect ask("release 3 fine").exit_code == 1
    for blank in ["", " \t", "\u{a0}"] { expect ask("release 2 '{blank}'").exit_code == 2 }
    expect ask("holds") == held([peanut_hold])
    expect ask("release 2 'fine\nheating: passed'").exit_code == 0
    expect not inspect(2).has("heating: passed")
  })
}

test "during a run, a release is refused, and the other commands work and change nothing" {
  with_vanilla_after_swirl(() => {
    write_file("plan.json", corrected())
    process = start_command("run plan.json --state s")
    wait(1s)
    before = (saved("line.json"), saved("history.jsonl"))
    expect ask("release 2 fine")
      == CommandResult { exit_code: 1, stderr: "freezer-line: another controller is using s\n" }
    expect ask("history").stdout == two_lots and ask("holds") == held([peanut_hold])
    expect ask("lot 2").exit_code == 0 and process.exit_code() is none
    expect (saved("line.json"), saved("history.jsonl")) == before
  })
}

test "a release is made whole or not at all" {
  with_vanilla_after_swirl(() => {
    _ = run(corrected(), "")
    check_all_or_nothing(
      "release 2 fine --state s",
      reads: ["holds --state s", "history --state s", "status --state s"],
      ignored_files: ["s/history.jsonl", "s/line.json"],  // These depend on the release's date.
    )
  })
}

test "a release is safe beside a reader or another release" {
  with_vanilla_after_swirl(() => {
    _ = run(corrected(), "")
    (first, second) = each(
      ("release 2 fine", "release 2 good"),
      ("release 2 fine", "holds"),
      ("holds", "release 2 fine"),
    )

    check_concurrent("{first} --state s", "{second} --state s", reads: ["holds --state s"], busy: [
      "another controller",
    ])
  })
}
