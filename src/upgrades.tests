// Records that earlier versions saved, as the real main takes them up.
import server/scenarios { CommandResult, write_file }
import ./histories { ask, saved }
import ./main

with scenarios

// B1, a vanilla, is aging in T1. It came through P1 after a swirl that contained peanut.
const whole_record = """
  \{
    "saved_at": "2020-01-06T08:00:00.250Z", "line_time": "2020-01-06T08:00:00.250Z",
    "line": \{
      "vessels": \{
        "P1": \{
          "stage": "pasteurizing", "capacity": 600, "residue": ["milk", "peanut"],
          "is_past_known": true,
          "past_recipes": \{ "swirl": ["milk", "peanut"], "vanilla": ["milk"] },
          "state": "empty", "number": 7
        },
        "T1": \{
          "stage": "aging", "capacity": 600, "residue": ["milk"],
          "is_past_known": true, "past_recipes": \{},
          "state": \{ "holding": \{
            "order": \{
              "id": "B1", "liters": 500, "recipe_name": "vanilla",
              "recipe": \{
                "allergens": ["milk"],
                "heating": \{ "celsius": 80, "hold_seconds": 25, "max_gap_seconds": 5 },
                "aging_seconds": 14400, "freezing_seconds": 600
              }
            },
            "step": "working", "deadline": "2020-01-07T07:00:00Z"
          } },
          "number": 4
        },
        "F1": \{
          "stage": "freezing", "capacity": 600, "residue": [],
          "is_past_known": true, "past_recipes": \{},
          "state": "empty", "number": 1
        }
      },
      "waiting": ["B2"], "finished": \{}
    }
  }
  """

test "a wash gives a record its first lots, and a release or a refused wash doesn't" {
  scenarios.run(main.main, autostart: false, () => {
    write_file("s/line.json", whole_record)
    refused = ask("washed T1")
    expect refused.exit_code == 1 and refused.stdout == "" and refused.stderr.contains("B1")
    expect ask("release 1 early")
      == CommandResult { exit_code: 1, stderr: "freezer-line: there's no lot 1\n" }

    washed = ask("washed P1")
    expect washed.exit_code == 0 and washed.stdout == "Recorded a wash of P1.\n"
    expect washed.stderr.ends_with(" lot 1: B1 may contain peanut, from swirl\n")
    expect saved("history.jsonl").contains(`"found":{"stage":"aging","step":"working"}`)
    expect ask("lot 1").stdout.lines() == [
      "lot 1: B1, 500 L of vanilla, on the line",
      "allergens at its start: unknown, but the older record had milk",
      "heating required: 80.00 C for 25 s, with readings at most 5 s apart",
      "instructions:",
      "  earlier ones: unknown",
      "  T1 4 age B1 14400: ordered at an unknown time, not confirmed",
      "readings: unknown, but the older record had passed them",
      "held: B1 may contain peanut, from swirl",
    ]

    expect ask(`release 1 "lab found none"`) == CommandResult { stdout: "Released lot 1.\n" }
    expect ask("release 1 again")
      == CommandResult { exit_code: 1, stderr: "freezer-line: lot 1 isn't held\n" }
    expect ask("status").stdout.lines() == [
      "As of 2020-01-06T08:00:00.250Z",
      "P1: empty, free of allergens",
      "T1: aging B1",
      "F1: empty, free of allergens",
      "B2: not started",
    ]
  })
}
