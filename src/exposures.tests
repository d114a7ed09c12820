// Holds for an allergen that some recipe listed all along, after runs of the real main.
import server/scenarios { write_file }
import ./histories { ask, heated, held, old_hold, old_vanilla, peanut_hold, remembering, saved }
import ./main
import ./reruns { empty, plan_json, run, write_old_record }

with scenarios

const plain: List<Str> = ["milk"]
const nutty: List<Str> = ["milk", "peanut"]

// B1 is a swirl, which has always listed peanut. B2 is a vanilla that lists these.
fn plan_with(vanilla: [Str]) -> Text {
  plan_json(nutty, vanilla, [("B1", "swirl"), ("B2", "vanilla")])
}

// B1 has been packed, and F1 hasn't been cleaned since. B2 is being heated in P1, which has.
fn with_swirl_packed(scene: fn()) {
  scenarios.run(main.main, autostart: false, () => {
    for replies in [
      "P1 1 done\nT1 1 done\n",
      "P1 2 done\nP1 3 {heated}\n",
      "P1 4 done\nT1 2 done\n",
      "F1 1 done\n",
      "T1 3 done\nF1 2 done\nF1 3 done\n",
      "P1 5 done\nT1 4 done\n",
      "P1 6 done\n",
    ] {
      _ = run(plan_with(plain), replies)
    }

    scene()
  })
}

test "a lot that's released for a typo is held again when it meets another recipe's peanut" {
  with_swirl_packed(() => {
    expect run(plan_with(nutty), "").first_sent == "P1 7 heat B2 80.00 25\n"
    expect ask("holds") == held(["lot 2: B2 may contain peanut, from vanilla"])
    expect ask("release 2 typo").exit_code == 0

    _ = run(plan_with(plain), "P1 7 {heated}\n")
    expect ask("holds") == held([])
    log = run(plan_with(plain), "P1 8 done\nT1 5 done\n").log
    last = run(plan_with(plain), "T1 6 done\nF1 4 done\nF1 5 done\n")
    expect last.first_sent == "T1 6 transfer B2 F1\n" and last.exit_code == 0
    expect ask("holds") == held([peanut_hold]) and (log + last.log).count(peanut_hold) == 1
  })
}

test "a record from when only corrections were traced has its other holds, which one run logs" {
  with_swirl_packed(() => {
    _ = run(plan_with(nutty), "P1 7 {heated}\n")
    _ = run(plan_with(nutty), "P1 8 done\nT1 5 done\n")
    older = saved("line.json").replace(`,"has_logged_listed_holds":true`, "")
    write_file("s/line.json", older)
    expect ask("holds") == held([peanut_hold, "lot 2: B2 may contain peanut, from vanilla"])

    if each(true, false) { expect ask("washed P1").stderr == "" }
    log = run(plan_with(plain), "").log + run(plan_with(plain), "").log
    expect log.count(peanut_hold) == 1 and log.count("may contain") == 1
  })
}

test "an older record's batch is held for what a recipe before it listed, and that's logged once" {
  scenarios.run(main.main, autostart: false, () => {
    both = `"swirl": ["milk", "peanut"], "vanilla": ["milk", "peanut"]`
    vessels = [
      remembering("P1", "pasteurizing", empty, both),
      remembering("T1", "aging", old_vanilla(`"working"`), ""),
    ]

    write_old_record(Clock.now(), vessels.join(","))
    var log = if each(true, false) { ask("washed P1").stderr } else { "" }
    for _ in 0..2 { log += run(plan_json(nutty, plain, []), "").log }
    expect ask("holds") == held([old_hold, "lot 1: B1 may contain peanut, from vanilla"])
    expect log.count(old_hold) == 1
  })
}

// B1 has been dumped from P1. B2 lists peanut by mistake, so it's being filled there with no clean.
fn with_mistaken_vanilla(scene: fn()) {
  scenarios.run(main.main, autostart: false, () => {
    expect run(plan_with(nutty), "P1 1 done\nT1 1 done\n").first_sent == "P1 1 clean\nT1 1 clean\n"
    expect run(plan_with(nutty), "P1 2 failed jam\nP1 3 done\n").first_sent
      == "P1 2 fill B1 swirl 500\n"
    scene()
  })
}

test "removing a mistaken allergen holds the lot that picked it up, though it's listed again" {
  with_mistaken_vanilla(() => {
    expect ask("holds") == held([])
    removed = run(plan_with(plain), "P1 4 done\n")
    expect removed.first_sent == "P1 4 fill B2 vanilla 500\n" and removed.exit_code == 1
    expect ask("holds") == held([peanut_hold]) and removed.log.count(peanut_hold) == 1

    again = run(plan_with(nutty), "P1 5 busy\n")
    expect again.first_sent == "P1 5 heat B2 80.00 25\n" and not again.log.contains("may contain")
    expect ask("holds") == held([peanut_hold])
    expect ask("lot 2").stdout.ends_with("held: B2 may contain peanut, from swirl\n")

    expect ask("release 2 tested").exit_code == 0
    _ = run(plan_with(plain), "")
    expect ask("holds") == held([])
  })
}

test "a lot is held if it picks up an allergen only after that was removed from its recipe" {
  with_swirl_packed(() => {
    orders = [("B2", "vanilla"), ("B3", "vanilla")]
    mistaken = plan_json(nutty, nutty, orders)
    _ = run(mistaken, "P1 7 failed\nP1 8 done\n")

    // B3 has peanut from its own recipe, and from no other until it reaches F1.
    _ = run(plan_json(nutty, plain, orders), "P1 9 done\nP1 10 {heated}\n")
    expect ask("holds") == held([])
    frozen = run(mistaken, "P1 11 done\nT1 5 done\n")
    hold = "lot 3: B3 may contain peanut, from swirl"
    expect ask("holds") == held([hold]) and frozen.log.count(hold) == 1
  })
}

test "a plan that leaves a recipe out removes nothing" {
  with_mistaken_vanilla(() => {
    _ = run(plan_json(nutty, plain, []).replace("vanilla", "sorbet"), "")
    expect ask("holds") == held([])
  })
}

test "a removal that an older history didn't keep is found from a lot that started after it" {
  with_mistaken_vanilla(() => {
    orders = [("B2", "vanilla"), ("B3", "vanilla")]
    for replies in ["P1 4 done\nP1 5 {heated}\n", "P1 6 done\nT1 2 done\n", "F1 1 done\n"] {
      _ = run(plan_json(nutty, nutty, orders[..1]), replies)
    }

    for replies in ["T1 3 done\n", "P1 7 done\nT1 4 done\n"] {
      _ = run(plan_json(nutty, plain, orders), replies)
    }

    whole = saved("history.jsonl")
    older = whole.lines().filter(text => not text.contains("removed")).join("\n") + "\n"
    write_file("s/history.jsonl", older)
    write_file(
      "s/line.json",
      saved("line.json")
        .replace(`"history_bytes":` + "{whole.size}", `"history_bytes":` + "{older.size}"),
    )
    expect ask("holds") == held([])

    expect run(plan_json(nutty, nutty, orders), "").log.count(peanut_hold) == 1
    expect ask("holds") == held([peanut_hold, "lot 3: B3 may contain peanut, from vanilla"])
  })
}
