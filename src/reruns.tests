// One run after another on the same record, each of which hears a few replies and then loses its
// link.
import json
import server/scenarios { start_command, wait, write_file }
import ./main

with scenarios

// One vessel of each stage, and 500 L for each order. An order is an id and a recipe.
pub fn plan_json(swirl: [Str], vanilla: [Str], orders: [(Str, Str)]) -> Text {
  recipes = [("swirl", swirl), ("vanilla", vanilla)].map(((name, allergens)) => """
    "{name}": \{
      "allergens": {json.encode(allergens)},
      "heating": \{ "celsius": 80, "hold_seconds": 25, "max_gap_seconds": 5 },
      "aging_seconds": 14400, "freezing_seconds": 600
    }
    """)

  entries = orders.map(((id, recipe)) => {
    json.object().put("id", id).put("recipe", recipe).put("liters", 500).finish()
  })

  """
    \{
      "vessels": \{
        "P1": \{ "stage": "pasteurizing", "liters": 600 },
        "T1": \{ "stage": "aging", "liters": 600 },
        "F1": \{ "stage": "freezing", "liters": 600 }
      },
      "recipes": \{ {recipes.join(",")} },
      "orders": [{entries.join(",")}],
      "limits": \{
        "pasteurizing_seconds": 5400, "aging_seconds": 86400, "freezing_seconds": 1800,
        "cleaning_seconds": 1800, "retry_seconds": 30
      }
    }
    """
}

// `first_sent` has the instructions that came before any reply.
pub data Run { first_sent: Text, log: Text, exit_code: Int? }

fn Run.corrections(self) -> List<Text> {
  @log.lines().filter_map(text => {
    if text.contains("is corrected") { copy try text.cut(' ').1 } else { none }
  })
}

pub fn run(plan: Str, replies: Str) -> Run {
  write_file("plan.json", plan)
  process = start_command("run plan.json --state s")
  wait(1s)
  first_sent = process.stdout()
  process.type_text(replies)
  wait(1s)
  process.close_input()
  exit_code = process.wait_for_exit(1s)
  Run { first_sent, log: process.stderr(), exit_code }
}

test "a vessel is cleaned for an allergen that was missing from a recipe that it has held" {
  scenarios.run(main.main, autostart: false, () => {
    first = plan_json(["milk"], ["milk"], [("B1", "swirl")])
    expect run(first, "P1 1 done\nT1 1 done\n").first_sent == "P1 1 clean\nT1 1 clean\n"
    expect run(first, "P1 2 failed jam\n").first_sent == "P1 2 fill B1 swirl 500\n"

    corrected = plan_json(["milk", "peanut"], ["milk"], [("B1", "swirl"), ("B2", "vanilla")])
    third = run(corrected, "P1 3 done\n")
    expect third.first_sent == "P1 3 dump B1\n"
    expect third.corrections() == ["P1: has held swirl, which is corrected to contain peanut"]
    fourth = run(corrected, "P1 4 done\n")
    expect fourth.first_sent == "P1 4 clean\n" and fourth.corrections() == []

    // The clean has put P1 out of the swirl's reach, and the vanilla goes on with its egg.
    again =
      plan_json(["milk", "peanut", "sesame"], ["milk", "egg"], [("B1", "swirl"), ("B2", "vanilla")])
    fifth = run(again, "P1 5 busy\n")
    expect fifth.first_sent == "P1 5 fill B2 vanilla 500\n" and fifth.exit_code == 1
    expect fifth.corrections() == ["P1: has held vanilla, which is corrected to contain egg"]
  })
}

test "a correction stops a transfer into a tank that has held the recipe, and says so" {
  scenarios.run(main.main, autostart: false, () => {
    heated = "done 0:80 5:80 10:80 15:80 20:80 25:80"
    orders = [("B1", "swirl"), ("B2", "vanilla")]
    first = plan_json(["milk"], ["milk"], orders)
    for replies in [
      "P1 1 done\nT1 1 done\n",
      "P1 2 done\nP1 3 {heated}\n",
      "P1 4 done\nT1 2 failed\nT1 3 done\n",
      "P1 5 done\nP1 6 {heated}\n",
    ] {
      _ = run(first, replies)
    }

    expect run(first, "").first_sent == "P1 7 transfer B2 T1\n"
    stopped = run(plan_json(["milk", "peanut"], ["milk"], orders), "P1 8 done\nT1 4 done\n")
    expect stopped.first_sent == "P1 8 dump B2\n"
    expect stopped.log.contains(
      "B2: discarded, because a corrected recipe shows that T1 has held peanut, an allergen that it"
    )
    expect stopped.corrections()
      == ["P1", "T1"].map(name => "{name}: has held swirl, which is corrected to contain peanut")
  })
}

// These are in the form that was saved before vessels kept their recipes.
pub fn write_old_record(saved_at: Moment, vessels: Str) {
  write_file(
    "s/line.json",
    """
      \{
        "saved_at": "{saved_at}", "line_time": "{saved_at}",
        "line": \{ "vessels": \{ {vessels} }, "waiting": [], "finished": \{} }
      }
      """,
  )
}

pub fn old_vessel(name: Str, stage: Str, state: Str, number: Int) -> Text {
  """
    "{name}": \{
      "stage": "{stage}", "capacity": 600, "residue": ["milk"], "state": {state}, "number": {number}
    }
    """
}

// B1, a swirl.
pub fn old_batch(step: Str, deadline: Moment) -> Text {
  """
    \{ "holding": \{
      "order": \{
        "id": "B1", "liters": 500, "recipe_name": "swirl",
        "recipe": \{
          "allergens": ["milk"],
          "heating": \{ "celsius": 80.00, "hold_seconds": 25, "max_gap_seconds": 5 },
          "aging_seconds": 14400, "freezing_seconds": 600
        }
      },
      "step": {step}, "deadline": "{deadline}"
    } }
    """
}

pub const empty = `"empty"`

pub fn old_vessels(pasteurizer: Str, tank: Str) -> Text {
  [
    old_vessel("P1", "pasteurizing", pasteurizer, 4),
    old_vessel("T1", "aging", tank, 3),
    old_vessel("F1", "freezing", empty, 3),
  ].join(",")
}

test "an older record's vessels are each cleaned once" {
  scenarios.run(main.main, autostart: false, () => {
    write_old_record(Clock.now() - 24h * 365 * 7, old_vessels(empty, empty))
    plan = plan_json(["milk", "peanut"], ["milk"], [("B2", "vanilla")])
    expect run(plan, "P1 5 busy\n").first_sent == "P1 5 clean\nT1 4 clean\n"
    _ = run(plan, "P1 5 done\nT1 4 done\n")
    expect run(plan, "").first_sent == "P1 6 fill B2 vanilla 500\n"
  })
}

test "an older record's fill goes on, however often it's opened" {
  scenarios.run(main.main, autostart: false, () => {
    write_old_record(Clock.now(), old_vessels(old_batch(`"filling"`, Clock.now() + 1h), empty))
    plan = plan_json(["milk"], ["milk"], [("B1", "swirl")])
    for _ in 0..2 {
      expect run(plan, "").first_sent == "P1 4 fill B1 swirl 500\nT1 4 clean\n"
    }
  })
}

test "an older record's transfer goes on, and its sender is then cleaned" {
  scenarios.run(main.main, autostart: false, () => {
    deadline = Clock.now() + 1h
    write_old_record(
      Clock.now(),
      old_vessels(
        old_batch(`{"sending":"T1"}`, deadline),
        old_batch(`{"receiving":"P1"}`, deadline),
      ),
    )

    plan = plan_json(["milk"], ["milk"], [("B1", "swirl"), ("B2", "swirl")])
    expect run(plan, "P1 4 done\n").first_sent == "P1 4 transfer B1 T1\n"
    expect run(plan, "T1 4 done\nF1 4 done\n").first_sent == "T1 4 age B1 14400\nF1 4 clean\n"
    expect run(plan, "T1 5 done\n").first_sent == "T1 5 transfer B1 F1\n"
    expect run(plan, "").first_sent == "P1 5 clean\nT1 6 clean\nF1 5 freeze B1 600\n"
  })
}

test "a batch is discarded if the date is far earlier than the record's" {
  scenarios.run(main.main, autostart: false, () => {
    saved_at = Clock.now() + 24h * 365 * 72
    write_old_record(saved_at, old_vessels(old_batch(`"filling"`, saved_at + 90m), empty))
    plan = plan_json(["milk"], ["milk"], [("B1", "swirl")])
    first = run(plan, "P1 5 busy\n")
    expect first.first_sent == "P1 5 dump B1\n" and first.exit_code == 1
    expect first.log.contains("P1: dumping B1, because the date went back")

    second = run(plan, "P1 5 done\n")
    expect second.first_sent == "P1 5 dump B1\n" and second.exit_code == 3
    expect second.log.contains("B1: discarded, because the date went back")
  })
}
