// The commands that show lots, after runs of the real main.
import server/scenarios { CommandResult, read_file, run_command, write_file }
import ./main
import ./reruns { empty, old_batch, old_vessels, plan_json, run, write_old_record }

with scenarios

fn ask(command: Str) -> CommandResult { run_command("{command} --state s") }

fn two_orders(swirl: [Str] = ["milk"]) -> Text {
  plan_json(swirl, ["milk"], [("B1", "swirl"), ("B2", "vanilla")])
}

// B1, a swirl, has been dumped from P1. B2, a vanilla, is being heated there, as instruction 5.
fn with_vanilla_after_swirl(scene: fn()) {
  scenarios.run(main.main, autostart: false, () => {
    plan = two_orders()
    expect run(plan, "P1 1 done\nT1 1 done\n").first_sent == "P1 1 clean\nT1 1 clean\n"
    expect run(plan, "P1 2 failed jam\nP1 3 done\n").first_sent == "P1 2 fill B1 swirl 500\n"
    expect run(plan, "P1 4 done\n").first_sent == "P1 4 fill B2 vanilla 500\n"
    scene()
  })
}

const two_lots = """
  lot 1: B1, 500 L of swirl, discarded, because P1 failed
  lot 2: B2, 500 L of vanilla, on the line

  """

test "lots are kept whatever later plans list, and an id that's used again gets a new one" {
  with_vanilla_after_swirl(() => {
    expect ask("history") == CommandResult { stdout: two_lots }
    _ = run(plan_json([], [], []), "P1 5 done 0:60\nP1 6 done\n")
    _ = run(plan_json([], ["milk"], [("B1", "vanilla")]), "")
    expect ask("history").stdout.lines() == [
      "lot 1: B1, 500 L of swirl, discarded, because P1 failed",
      "lot 2: B2, 500 L of vanilla, discarded, because its temperature readings fell short",
      "lot 3: B1, 500 L of vanilla, on the line",
    ]
  })
}

const commands: List<Text> = ["history"]

test "a missing or damaged record fails as it does for status" {
  scenarios.run(main.main, autostart: false, () => {
    if each(true, false) { write_file("s/line.json", "\{") }
    expect ask("status").exit_code == 1
    for command in commands { expect ask(command) == ask("status") }
  })
}

fn saved(name: Str) -> Text { read_file("s/{name}") else panic("a run has saved it") }

test "a damaged history is refused, and left as it is" {
  with_vanilla_after_swirl(() => {
    whole = saved("history.jsonl")
    damaged = each(
      "",
      copy whole[..whole.size - 1],
      whole.replace("B2", "B3"),
      whole.replace("[2,", "[3,"),
      whole.replace(":", ";"),
    )

    write_file("s/history.jsonl", damaged)
    for command in commands + ["run plan.json"] {
      refused = ask(command)
      expect refused.exit_code == 1 and refused.stdout == ""
      expect refused.stderr.starts_with("freezer-line: the record is damaged")
    }

    expect saved("history.jsonl") == damaged
  })
}

test "a run doesn't write over a history whose line is lost" {
  with_vanilla_after_swirl(() => {
    write_file("other/history.jsonl", saved("history.jsonl"))
    refused = run_command("run plan.json --state other")
    expect refused.exit_code == 1 and refused.stderr.contains("damaged")
  })
}

test "entries that a crash left unsaved don't count" {
  with_vanilla_after_swirl(() => {
    whole = saved("history.jsonl")
    write_file("s/history.jsonl", whole + whole + "\{torn")
    expect ask("history").stdout == two_lots
    _ = run(two_orders(), "P1 5 failed\nP1 6 done\n")
    expect ask("history").stdout == two_lots.replace("on the line", "discarded, because P1 failed")
    expect not saved("history.jsonl").contains("torn")
  })
}

test "an older record's batches get lots at the next run, in order of id" {
  scenarios.run(main.main, autostart: false, () => {
    working = old_batch(`"working"`, Clock.now() + 1h)
    write_old_record(Clock.now(), old_vessels(working.replace("B1", "B2"), working))
    expect ask("history") == CommandResult {}
    for _ in 0..2 {
      _ = run(plan_json([], [], []), "")
      expect ask("history").stdout.lines()
        == ["lot 1: B1, 500 L of swirl, on the line", "lot 2: B2, 500 L of swirl, on the line"]
    }
  })
}
