// Holds for an allergen that some recipe listed all along, after runs of the real main.
import server/scenarios
import ./runs {
  ask, held, nutty, peanut_hold, plain, plan_json, run, two_orders, with_swirl_dumped,
  with_swirl_packed,
}
import ./samples { heated }

with scenarios

test "a lot that's released for a typo is held again when it meets another recipe's peanut" {
  with_swirl_packed(() => {
    expect run(two_orders(nutty, nutty), "").first_sent == "P1 7 heat B2 80.00 25\n"
    expect ask("holds") == held(["lot 2: B2 may contain peanut, from vanilla"])
    expect ask("release 2 typo").exit_code == 0

    _ = run(two_orders(nutty, plain), "P1 7 {heated}\n")
    expect ask("holds") == held([])
    log = run(two_orders(nutty, plain), "P1 8 done\nT1 5 done\n").log
    last = run(two_orders(nutty, plain), "T1 6 done\nF1 4 done\nF1 5 done\n")
    expect last.first_sent == "T1 6 transfer B2 F1\n" and last.exit_code == 0
    expect ask("holds") == held([peanut_hold]) and (log + last.log).count(peanut_hold) == 1
  })
}

// B2 lists peanut by mistake, so it's being filled in P1 with no clean.
test "removing a mistaken allergen holds the lot that picked it up, though it's listed again" {
  with_swirl_dumped(two_orders(nutty, nutty), () => {
    expect ask("holds") == held([])
    removed = run(two_orders(nutty, plain), "P1 4 done\n")
    expect removed.first_sent == "P1 4 fill B2 vanilla 500\n" and removed.exit_code == 1
    expect ask("holds") == held([peanut_hold]) and removed.log.count(peanut_hold) == 1

    again = run(two_orders(nutty, nutty), "P1 5 busy\n")
    expect again.first_sent == "P1 5 heat B2 80.00 25\n" and not again.log.contains("may contain")
    expect ask("holds") == held([peanut_hold])
    expect ask("lot 2").stdout.ends_with("held: B2 may contain peanut, from swirl\n")

    expect ask("release 2 tested").exit_code == 0
    _ = run(two_orders(nutty, plain), "")
    expect ask("holds") == held([])
  })
}

test "a lot is held if it picks up an allergen only after that was removed from its recipe" {
  with_swirl_packed(() => {
    orders = [("B2", "vanilla"), ("B3", "vanilla")]
    mistaken = plan_json(nutty, nutty, orders)
    _ = run(mistaken, "P1 7 failed\nP1 8 done\n")

    // B3 has peanut from its own recipe, and from no other until it reaches F1.
    _ = run(plan_json(nutty, plain, orders), "P1 9 done\nP1 10 {heated}\n")
    expect ask("holds") == held([])
    frozen = run(mistaken, "P1 11 done\nT1 5 done\n")
    hold = "lot 3: B3 may contain peanut, from swirl"
    expect ask("holds") == held([hold]) and frozen.log.count(hold) == 1
  })
}

test "a plan that leaves a recipe out removes nothing" {
  with_swirl_dumped(two_orders(nutty, nutty), () => {
    _ = run(plan_json(nutty, plain, []).replace("vanilla", "sorbet"), "")
    expect ask("holds") == held([])
  })
}
