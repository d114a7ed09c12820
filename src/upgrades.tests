// Records that earlier versions saved, as the real main takes them up. upgrades.stet names each
// form, and the tests are grouped by those.
import server/scenarios { CommandResult, check_all_or_nothing, write_file }
import ./main
import ./runs {
  ask, held, inspect, nutty, peanut_hold, plain, plan_json, run, saved, two_orders, wash,
  with_swirl_dumped, with_swirl_packed,
}
import ./samples { heated }

with scenarios

// A record from before lots. With `old_vessel`, it's from before past recipes too.
fn write_old_record(saved_at: Moment, vessels: Str) {
  write_file(
    "s/line.json",
    """
      \{
        "saved_at": "{saved_at}", "line_time": "{saved_at}",
        "line": \{ "vessels": \{ {vessels} }, "waiting": [], "finished": \{} }
      }
      """,
  )
}

fn old_vessel(name: Str, stage: Str, state: Str, number: Int) -> Text {
  """
    "{name}": \{
      "stage": "{stage}", "capacity": 600, "residue": ["milk"], "state": {state}, "number": {number}
    }
    """
}

fn old_vessels(pasteurizer: Str, tank: Str) -> Text {
  [
    old_vessel("P1", "pasteurizing", pasteurizer, 4),
    old_vessel("T1", "aging", tank, 3),
    old_vessel("F1", "freezing", empty, 3),
  ].join(",")
}

// A vessel that does have its past recipes.
fn remembering(name: Str, stage: Str, state: Str, recipes: Str) -> Text {
  old_vessel(name, stage, state, 4)
    .replace(`"state"`, `"is_past_known": true, "past_recipes": {` + recipes + `}, "state"`)
}

const empty = `"empty"`

// B1, a swirl.
fn old_batch(step: Str, deadline: Moment) -> Text {
  """
    \{ "holding": \{
      "order": \{
        "id": "B1", "liters": 500, "recipe_name": "swirl",
        "recipe": \{
          "allergens": ["milk"],
          "heating": \{ "celsius": 80.00, "hold_seconds": 25, "max_gap_seconds": 5 },
          "aging_seconds": 14400, "freezing_seconds": 600
        }
      },
      "step": {step}, "deadline": "{deadline}"
    } }
    """
}

fn old_vanilla(step: Str) -> Text {
  old_batch(step, Clock.now() + 1h).replace("swirl", "vanilla")
}

// B1, a vanilla, is in T1. It followed a swirl with these allergens through P1.
fn write_old_vanilla_after_swirl(swirl: Str) {
  vessels = [
    remembering("P1", "pasteurizing", empty, `"swirl": ` + swirl + `, "vanilla": ["milk"]`),
    remembering("T1", "aging", old_vanilla(`"working"`), ""),
  ]

  write_old_record(Clock.now(), vessels.join(","))
}

const old_hold = "lot 1: B1 may contain peanut, from swirl"

// Records from before past recipes.

test "an older record's vessels are each cleaned once" {
  scenarios.run(main.main, autostart: false, () => {
    write_old_record(Clock.now() - 24h * 365 * 7, old_vessels(empty, empty))
    plan = plan_json(["milk", "peanut"], ["milk"], [("B2", "vanilla")])
    expect run(plan, "P1 5 busy\n").first_sent == "P1 5 clean\nT1 4 clean\n"
    _ = run(plan, "P1 5 done\nT1 4 done\n")
    expect run(plan, "").first_sent == "P1 6 fill B2 vanilla 500\n"
  })
}

test "an older record's fill goes on, however often it's opened" {
  scenarios.run(main.main, autostart: false, () => {
    write_old_record(Clock.now(), old_vessels(old_batch(`"filling"`, Clock.now() + 1h), empty))
    plan = plan_json(["milk"], ["milk"], [("B1", "swirl")])
    for _ in 0..2 {
      expect run(plan, "").first_sent == "P1 4 fill B1 swirl 500\nT1 4 clean\n"
    }
  })
}

test "an older record's transfer goes on, and its sender is then cleaned" {
  scenarios.run(main.main, autostart: false, () => {
    deadline = Clock.now() + 1h
    write_old_record(
      Clock.now(),
      old_vessels(
        old_batch(`{"sending":"T1"}`, deadline),
        old_batch(`{"receiving":"P1"}`, deadline),
      ),
    )

    plan = plan_json(["milk"], ["milk"], [("B1", "swirl"), ("B2", "swirl")])
    expect run(plan, "P1 4 done\n").first_sent == "P1 4 transfer B1 T1\n"
    expect run(plan, "T1 4 done\nF1 4 done\n").first_sent == "T1 4 age B1 14400\nF1 4 clean\n"
    expect run(plan, "T1 5 done\n").first_sent == "T1 5 transfer B1 F1\n"
    expect run(plan, "").first_sent == "P1 5 clean\nT1 6 clean\nF1 5 freeze B1 600\n"
  })
}

test "an older record's vessel needs no clean once it's washed" {
  scenarios.run(main.main, autostart: false, () => {
    write_old_record(Clock.now(), old_vessels(empty, empty))
    wash("P1")
    plan = plan_json([], [], [("B2", "vanilla")])
    expect run(plan, "T1 4 done\n").first_sent == "T1 4 clean\n"
    expect run(plan, "").first_sent == "P1 5 fill B2 vanilla 500\n"
  })
}

test "a batch is discarded if the date is far earlier than the record's" {
  scenarios.run(main.main, autostart: false, () => {
    saved_at = Clock.now() + 24h * 365 * 72
    write_old_record(saved_at, old_vessels(old_batch(`"filling"`, saved_at + 90m), empty))
    plan = plan_json(["milk"], ["milk"], [("B1", "swirl")])
    first = run(plan, "P1 5 busy\n")
    expect first.first_sent == "P1 5 dump B1\n" and first.exit_code == 1
    expect first.log.contains("P1: dumping B1, because the date went back")

    second = run(plan, "P1 5 done\n")
    expect second.first_sent == "P1 5 dump B1\n" and second.exit_code == 3
    expect second.log.contains("B1: discarded, because the date went back")
  })
}

// Records from before lots.

test "an older record's batches get lots at the next run, in order of id" {
  scenarios.run(main.main, autostart: false, () => {
    working = old_batch(`"working"`, Clock.now() + 1h)
    write_old_record(Clock.now(), old_vessels(working.replace("B1", "B2"), working))
    expect ask("history") == CommandResult {}
    for _ in 0..2 {
      _ = run(plan_json([], [], []), "")
      expect ask("history").stdout.lines()
        == ["lot 1: B1, 500 L of swirl, on the line", "lot 2: B2, 500 L of swirl, on the line"]
    }
  })
}

test "what an older record didn't keep is shown as unknown" {
  scenarios.run(main.main, autostart: false, () => {
    write_old_record(Clock.now(), old_vessels(empty, old_batch(`"working"`, Clock.now() + 1h)))
    _ = run(plan_json([], [], []), "T1 3 done\n")
    expect inspect(1)[1..7] == [
      "allergens at its start: unknown, but the older record had milk",
      "heating required: 80.00 C for 25 s, with readings at most 5 s apart",
      "instructions:",
      "  earlier ones: unknown",
      "  T1 3 age B1 14400: ordered at an unknown time, confirmed +0",
      "readings: unknown, but the older record had passed them",
    ]
  })
}

test "an older record's pack is held if it's confirmed too late" {
  scenarios.run(main.main, autostart: false, () => {
    saved_at = Clock.now() - 24h * 365 * 7
    packing = old_batch(`"packing"`, saved_at + 15m)
    write_old_record(saved_at, old_vessel("F1", "freezing", packing, 3))
    late = run(plan_json(["milk"], ["milk"], [("B1", "swirl")]), "F1 3 done\nF1 4 done\n")
    expect late.first_sent == "F1 4 dump B1\n" and late.exit_code == 3
    expect ask("holds") == held(["lot 1: B1 was discarded after its pack was ordered"])
  })
}

test "an older record's recipes are traced, whether they're corrected before or after it's opened" {
  (recorded, plans) = each(
    (`"swirl": ["milk"]`, ["milk peanut", "milk"]),
    (`"swirl": ["milk"]`, ["milk", "milk peanut"]),
    (`"swirl": ["milk", "peanut"]`, ["milk", "milk"]),
  )

  scenarios.run(main.main, autostart: false, () => {
    sender = remembering("P1", "pasteurizing", old_vanilla(`{"sending":"T1"}`), recorded)
    receiver = remembering("T1", "aging", old_vanilla(`{"receiving":"P1"}`), "")
    write_old_record(Clock.now(), "{receiver},{sender}")
    for listed in plans {
      expect run(plan_json(listed.words().list(), ["milk"], []), "").first_sent
        == "P1 4 transfer B1 T1\n"
    }

    expect ask("holds") == held([old_hold])
    _ = run(plan_json([], [], []), "P1 4 done\nT1 5 failed\nT1 6 done\n")
    expect ask("status").stdout.contains("T1: empty, has held milk and peanut\n")
  })
}

test "an older record's batch carries what it followed in an earlier vessel, and not what followed it" {
  (recorded, is_held) = each(
    (`"swirl": ["milk"], "vanilla": ["milk"]`, true),
    (`"vanilla": ["milk"], "swirl": ["milk"]`, false),
    (`"swirl": ["milk"]`, false),
  )

  scenarios.run(main.main, autostart: false, () => {
    vessels = [
      remembering("F1", "freezing", empty, `"swirl": ["milk"], "vanilla": ["milk"]`),
      remembering("T1", "aging", old_vanilla(`"working"`), ""),
      remembering("P1", "pasteurizing", empty, recorded),
    ]

    write_old_record(Clock.now(), vessels.join(","))
    _ = run(plan_json(["milk", "peanut"], ["milk"], []), "")
    expect ask("holds") == if is_held { held([old_hold]) } else { held([]) }
  })
}

test "an older record's batch is held for what a recipe before it listed, and that's logged once" {
  scenarios.run(main.main, autostart: false, () => {
    both = `"swirl": ["milk", "peanut"], "vanilla": ["milk", "peanut"]`
    vessels = [
      remembering("P1", "pasteurizing", empty, both),
      remembering("T1", "aging", old_vanilla(`"working"`), ""),
    ]

    write_old_record(Clock.now(), vessels.join(","))
    var log = if each(true, false) { ask("washed P1").stderr } else { "" }
    for _ in 0..2 { log += run(plan_json(nutty, plain, []), "").log }
    expect ask("holds") == held([old_hold, "lot 1: B1 may contain peanut, from vanilla"])
    expect log.count(old_hold) == 1
  })
}

test "a wash doesn't lose what an older record's batch followed, and the hold is logged once" {
  scenarios.run(main.main, autostart: false, () => {
    write_old_vanilla_after_swirl(each(`["milk"]`, `["milk", "peanut"]`))
    washed = ask("washed P1")
    expect washed.exit_code == 0 and washed.stdout == "Recorded a wash of P1.\n"
    log = washed.stderr + run(plan_json(["milk", "peanut"], ["milk"], []), "").log
    expect ask("holds") == held([old_hold]) and log.count(old_hold) == 1
    expect ask("status").stdout.contains("P1: empty, free of allergens\n")
  })
}

test "a wash takes up an older record whole or not at all" {
  scenarios.run(main.main, autostart: false, () => {
    write_old_vanilla_after_swirl(`["milk", "peanut"]`)
    check_all_or_nothing(
      "washed P1 --state s",
      reads: ["holds --state s", "history --state s", "status --state s"],
      ignored_files: ["s/history.jsonl", "s/line.json"],  // A second wash adds a second entry.
    )
  })
}

// B1, a vanilla, is aging in T1. It came through P1 after a swirl that contained peanut.
const whole_record = """
  \{
    "saved_at": "2020-01-06T08:00:00.250Z", "line_time": "2020-01-06T08:00:00.250Z",
    "line": \{
      "vessels": \{
        "P1": \{
          "stage": "pasteurizing", "capacity": 600, "residue": ["milk", "peanut"],
          "is_past_known": true,
          "past_recipes": \{ "swirl": ["milk", "peanut"], "vanilla": ["milk"] },
          "state": "empty", "number": 7
        },
        "T1": \{
          "stage": "aging", "capacity": 600, "residue": ["milk"],
          "is_past_known": true, "past_recipes": \{},
          "state": \{ "holding": \{
            "order": \{
              "id": "B1", "liters": 500, "recipe_name": "vanilla",
              "recipe": \{
                "allergens": ["milk"],
                "heating": \{ "celsius": 80, "hold_seconds": 25, "max_gap_seconds": 5 },
                "aging_seconds": 14400, "freezing_seconds": 600
              }
            },
            "step": "working", "deadline": "2020-01-07T07:00:00Z"
          } },
          "number": 4
        },
        "F1": \{
          "stage": "freezing", "capacity": 600, "residue": [],
          "is_past_known": true, "past_recipes": \{},
          "state": "empty", "number": 1
        }
      },
      "waiting": ["B2"], "finished": \{}
    }
  }
  """

test "a wash gives a record its first lots, and a release or a refused wash doesn't" {
  scenarios.run(main.main, autostart: false, () => {
    write_file("s/line.json", whole_record)
    refused = ask("washed T1")
    expect refused.exit_code == 1 and refused.stdout == "" and refused.stderr.contains("B1")
    expect ask("release 1 early")
      == CommandResult { exit_code: 1, stderr: "freezer-line: there's no lot 1\n" }

    washed = ask("washed P1")
    expect washed.exit_code == 0 and washed.stdout == "Recorded a wash of P1.\n"
    expect washed.stderr.ends_with(" lot 1: B1 may contain peanut, from swirl\n")
    expect saved("history.jsonl").contains(`"found":{"stage":"aging","step":"working"}`)
    expect ask("lot 1").stdout.lines() == [
      "lot 1: B1, 500 L of vanilla, on the line",
      "allergens at its start: unknown, but the older record had milk",
      "heating required: 80.00 C for 25 s, with readings at most 5 s apart",
      "instructions:",
      "  earlier ones: unknown",
      "  T1 4 age B1 14400: ordered at an unknown time, not confirmed",
      "readings: unknown, but the older record had passed them",
      "held: B1 may contain peanut, from swirl",
    ]

    expect ask(`release 1 "lab found none"`) == CommandResult { stdout: "Released lot 1.\n" }
    expect ask("release 1 again")
      == CommandResult { exit_code: 1, stderr: "freezer-line: lot 1 isn't held\n" }
    expect ask("status").stdout.lines() == [
      "As of 2020-01-06T08:00:00.250Z",
      "P1: empty, free of allergens",
      "T1: aging B1",
      "F1: empty, free of allergens",
      "B2: not started",
    ]
  })
}

// Records from before listed holds.

test "a record from when only corrections were traced has its other holds, which one run logs" {
  with_swirl_packed(() => {
    _ = run(two_orders(nutty, nutty), "P1 7 {heated}\n")
    _ = run(two_orders(nutty, nutty), "P1 8 done\nT1 5 done\n")
    older = saved("line.json").replace(`,"has_logged_listed_holds":true`, "")
    write_file("s/line.json", older)
    expect ask("holds") == held([peanut_hold, "lot 2: B2 may contain peanut, from vanilla"])

    if each(true, false) { expect ask("washed P1").stderr == "" }
    log = run(two_orders(nutty, plain), "").log + run(two_orders(nutty, plain), "").log
    expect log.count(peanut_hold) == 1 and log.count("may contain") == 1
  })
}

// Records from before removals.

test "a removal that an older history didn't keep is found from a lot that started after it" {
  with_swirl_dumped(two_orders(nutty, nutty), () => {
    orders = [("B2", "vanilla"), ("B3", "vanilla")]
    for replies in ["P1 4 done\nP1 5 {heated}\n", "P1 6 done\nT1 2 done\n", "F1 1 done\n"] {
      _ = run(plan_json(nutty, nutty, orders[..1]), replies)
    }

    for replies in ["T1 3 done\n", "P1 7 done\nT1 4 done\n"] {
      _ = run(plan_json(nutty, plain, orders), replies)
    }

    whole = saved("history.jsonl")
    older = whole.lines().filter(text => not text.contains("removed")).join("\n") + "\n"
    write_file("s/history.jsonl", older)
    write_file(
      "s/line.json",
      saved("line.json")
        .replace(`"history_bytes":` + "{whole.size}", `"history_bytes":` + "{older.size}"),
    )
    expect ask("holds") == held([])

    expect run(plan_json(nutty, nutty, orders), "").log.count(peanut_hold) == 1
    expect ask("holds") == held([peanut_hold, "lot 3: B3 may contain peanut, from vanilla"])
  })
}
