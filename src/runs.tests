// Helpers for the tests that run the real main again and again on one record. Each run hears a few
// replies, and then loses its link.
import json
import time
import server/scenarios { CommandResult, read_file, run_command, start_command, wait, write_file }
import ./main
import ./samples { heated }

with scenarios

// One vessel of each stage, and 500 L for each order. An order is an id and a recipe.
pub fn plan_json(swirl: [Str], vanilla: [Str], orders: [(Str, Str)]) -> Text {
  recipes = [("swirl", swirl), ("vanilla", vanilla)].map(((name, allergens)) => """
    "{name}": \{
      "allergens": {json.encode(allergens)},
      "heating": \{ "celsius": 80, "hold_seconds": 25, "max_gap_seconds": 5 },
      "aging_seconds": 14400, "freezing_seconds": 600
    }
    """)

  entries = orders.map(((id, recipe)) => {
    json.object().put("id", id).put("recipe", recipe).put("liters", 500).finish()
  })

  """
    \{
      "vessels": \{
        "P1": \{ "stage": "pasteurizing", "liters": 600 },
        "T1": \{ "stage": "aging", "liters": 600 },
        "F1": \{ "stage": "freezing", "liters": 600 }
      },
      "recipes": \{ {recipes.join(",")} },
      "orders": [{entries.join(",")}],
      "limits": \{
        "pasteurizing_seconds": 5400, "aging_seconds": 86400, "freezing_seconds": 1800,
        "cleaning_seconds": 1800, "retry_seconds": 30
      }
    }
    """
}

pub const plain: List<Str> = ["milk"]
pub const nutty: List<Str> = ["milk", "peanut"]

pub fn only_swirl() -> Text { plan_json(plain, plain, [("B1", "swirl")]) }

pub fn two_orders(swirl: [Str] = plain, vanilla: [Str] = plain) -> Text {
  plan_json(swirl, vanilla, [("B1", "swirl"), ("B2", "vanilla")])
}

pub fn corrected() -> Text { two_orders(swirl: nutty) }

// `first_sent` has the instructions that came before any reply.
pub data Run { first_sent: Text, log: Text, exit_code: Int? }

pub fn run(plan: Str, replies: Str) -> Run {
  write_file("plan.json", plan)
  process = start_command("run plan.json --state s")
  wait(1s)
  first_sent = process.stdout()
  process.type_text(replies)
  wait(1s)
  process.close_input()
  exit_code = process.wait_for_exit(1s)
  Run { first_sent, log: process.stderr(), exit_code }
}

pub fn ask(command: Str) -> CommandResult { run_command("{command} --state s") }

pub fn wash(vessel: Str) {
  expect ask("washed {vessel}") == CommandResult { stdout: "Recorded a wash of {vessel}.\n" }
}

pub fn saved(name: Str) -> Text { read_file("s/{name}") else panic("a run has saved it") }

// What `holds` answers when it lists these.
pub fn held(reasons: [Str]) -> CommandResult {
  if reasons.is_empty() { return CommandResult { stdout: "Nothing is held.\n" } }
  CommandResult { exit_code: 3, stdout: reasons.map(text => "{text}\n").join("") }
}

pub const peanut_hold = "lot 2: B2 may contain peanut, from swirl"

// What `lot` prints, with each date replaced by its seconds since the first.
pub fn inspect(number: Int) -> List<Text> {
  var text = ask("lot {number}").stdout
  dates = text.words().filter_map(word => time.parse(word.trim_chars(ascii_set(",:"))))
  for date in dates {
    text = text.replace("{date}", "+{(date - dates[0] + 500ms).seconds()}")
  }

  text.lines().map(each => copy each)
}

// B1, the plan's first order, is a swirl. It has been dumped from P1, and T1 is clean.
pub fn with_swirl_dumped(plan: Str, scene: fn()) {
  scenarios.run(main.main, autostart: false, () => {
    expect run(plan, "P1 1 done\nT1 1 done\n").first_sent == "P1 1 clean\nT1 1 clean\n"
    expect run(plan, "P1 2 failed jam\nP1 3 done\n").first_sent == "P1 2 fill B1 swirl 500\n"
    scene()
  })
}

// B2, a vanilla, has followed that swirl with no clean. It's being heated in P1, as instruction 5.
pub fn with_vanilla_after_swirl(scene: fn()) {
  with_swirl_dumped(two_orders(), () => {
    expect run(two_orders(), "P1 4 done\n").first_sent == "P1 4 fill B2 vanilla 500\n"
    scene()
  })
}

// Takes B2 from its heating as far as its pack, which is F1's instruction 3.
pub fn start_packing(plan: Str, heat_reply: Str = heated) {
  for replies in [
    "P1 5 {heat_reply}\nP1 5 done 0:1\n",
    "P1 6 done\nT1 2 done\n",
    "F1 1 done\n",
    "T1 3 done\nF1 2 done\n",
  ] {
    _ = run(plan, replies)
  }
}

// B1, a swirl that has always listed peanut, has been packed, and F1 hasn't been cleaned since. B2,
// a plain vanilla, is being heated in P1, which has.
pub fn with_swirl_packed(scene: fn()) {
  scenarios.run(main.main, autostart: false, () => {
    for replies in [
      "P1 1 done\nT1 1 done\n",
      "P1 2 done\nP1 3 {heated}\n",
      "P1 4 done\nT1 2 done\n",
      "F1 1 done\n",
      "T1 3 done\nF1 2 done\nF1 3 done\n",
      "P1 5 done\nT1 4 done\n",
      "P1 6 done\n",
    ] {
      _ = run(two_orders(nutty, plain), replies)
    }

    scene()
  })
}
