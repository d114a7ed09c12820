// These tests run the real main on a simulated computer, with a simulated clock.
import server/scenarios { CommandResult, run_command }

import ./samples { example }

fn with_plan(plan: [u8], scene: fn()) {
  scenarios.run(main, autostart: false, files: [("plan.json", plan)], scene)
}

test "check says whether a plan is valid" with scenarios {
  with_plan(example, () => {
    expect run_command("check plan.json")
      == CommandResult { stdout: "The plan is valid: 3 orders, 4 vessels.\n" }
    expect run_command("check x")
      == CommandResult { exit_code: 2, stderr: "freezer-line: \"x\": no such file or folder\n" }
  })
}
