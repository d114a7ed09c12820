// One run after another on the same record, each of which hears a few replies and then loses its
// link.
import json
import server/scenarios { start_command, wait, write_file }
import ./main

with scenarios

// One vessel of each stage, and 500 L for each order. An order is an id and a recipe.
fn plan_json(swirl: [Str], vanilla: [Str], orders: [(Str, Str)]) -> Text {
  recipes = [("swirl", swirl), ("vanilla", vanilla)].map(((name, allergens)) => """
    "{name}": \{
      "allergens": {json.encode(allergens)},
      "heating": \{ "celsius": 80, "hold_seconds": 25, "max_gap_seconds": 5 },
      "aging_seconds": 14400, "freezing_seconds": 600
    }
    """)

  entries = orders.map(((id, recipe)) => {
    json.object().put("id", id).put("recipe", recipe).put("liters", 500).finish()
  })

  """
    \{
      "vessels": \{
        "P1": \{ "stage": "pasteurizing", "liters": 600 },
        "T1": \{ "stage": "aging", "liters": 600 },
        "F1": \{ "stage": "freezing", "liters": 600 }
      },
      "recipes": \{ {recipes.join(",")} },
      "orders": [{entries.join(",")}],
      "limits": \{
        "pasteurizing_seconds": 5400, "aging_seconds": 86400, "freezing_seconds": 1800,
        "cleaning_seconds": 1800, "retry_seconds": 30
      }
    }
    """
}

// `first_sent` has the instructions that came before any reply.
data Run { first_sent: Text, log: Text, exit_code: Int? }

fn run(plan: Str, replies: Str) -> Run {
  write_file("plan.json", plan)
  process = start_command("run plan.json --state s")
  wait(1s)
  first_sent = process.stdout()
  process.type_text(replies)
  wait(1s)
  process.close_input()
  exit_code = process.wait_for_exit(1s)
  Run { first_sent, log: process.stderr(), exit_code }
}

test "a vessel is cleaned for an allergen that was missing from a recipe that it has held" {
  scenarios.run(main.main, autostart: false, () => {
    first = plan_json(["milk"], ["milk"], [("B1", "swirl")])
    expect run(first, "P1 1 done\nT1 1 done\n").first_sent == "P1 1 clean\nT1 1 clean\n"
    expect run(first, "P1 2 failed jam\n").first_sent == "P1 2 fill B1 swirl 500\n"

    corrected = plan_json(["milk", "peanut"], ["milk"], [("B1", "swirl"), ("B2", "vanilla")])
    expect run(corrected, "P1 3 done\n").first_sent == "P1 3 dump B1\n"
    expect run(corrected, "P1 4 done\n").first_sent == "P1 4 clean\n"

    // The clean has put P1 out of the swirl's reach, and the vanilla goes on with its egg.
    again =
      plan_json(["milk", "peanut", "sesame"], ["milk", "egg"], [("B1", "swirl"), ("B2", "vanilla")])
    expect run(again, "P1 5 busy\n").first_sent == "P1 5 fill B2 vanilla 500\n"
  })
}
