// Corrections between one run of the real main and the next, and the cleans that they lead to.
import server/scenarios
import ./main
import ./runs { Run, plan_json, run }
import ./samples { heated }

with scenarios

fn Run.corrections(self) -> List<Text> {
  @log.lines().filter_map(text => {
    if text.contains("is corrected") { copy try text.cut(' ').1 } else { none }
  })
}

test "a vessel is cleaned for an allergen that was missing from a recipe that it has held" {
  scenarios.run(main.main, autostart: false, () => {
    first = plan_json(["milk"], ["milk"], [("B1", "swirl")])
    expect run(first, "P1 1 done\nT1 1 done\n").first_sent == "P1 1 clean\nT1 1 clean\n"
    expect run(first, "P1 2 failed jam\n").first_sent == "P1 2 fill B1 swirl 500\n"

    corrected = plan_json(["milk", "peanut"], ["milk"], [("B1", "swirl"), ("B2", "vanilla")])
    third = run(corrected, "P1 3 done\n")
    expect third.first_sent == "P1 3 dump B1\n"
    expect third.corrections() == ["P1: has held swirl, which is corrected to contain peanut"]
    fourth = run(corrected, "P1 4 done\n")
    expect fourth.first_sent == "P1 4 clean\n" and fourth.corrections() == []

    // The clean has put P1 out of the swirl's reach, and the vanilla goes on with its egg.
    again =
      plan_json(["milk", "peanut", "sesame"], ["milk", "egg"], [("B1", "swirl"), ("B2", "vanilla")])
    fifth = run(again, "P1 5 busy\n")
    expect fifth.first_sent == "P1 5 fill B2 vanilla 500\n" and fifth.exit_code == 1
    expect fifth.corrections() == ["P1: has held vanilla, which is corrected to contain egg"]
  })
}

test "a correction stops a transfer into a tank that has held the recipe, and says so" {
  scenarios.run(main.main, autostart: false, () => {
    orders = [("B1", "swirl"), ("B2", "vanilla")]
    first = plan_json(["milk"], ["milk"], orders)
    for replies in [
      "P1 1 done\nT1 1 done\n",
      "P1 2 done\nP1 3 {heated}\n",
      "P1 4 done\nT1 2 failed\nT1 3 done\n",
      "P1 5 done\nP1 6 {heated}\n",
    ] {
      _ = run(first, replies)
    }

    expect run(first, "").first_sent == "P1 7 transfer B2 T1\n"
    stopped = run(plan_json(["milk", "peanut"], ["milk"], orders), "P1 8 done\nT1 4 done\n")
    expect stopped.first_sent == "P1 8 dump B2\n"
    expect stopped.log.contains(
      "B2: discarded, because a corrected recipe shows that T1 has held peanut, an allergen that it"
    )
    expect stopped.corrections()
      == ["P1", "T1"].map(name => "{name}: has held swirl, which is corrected to contain peanut")
  })
}
