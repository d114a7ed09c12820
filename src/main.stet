// freezer-line check PLAN
import cli
import io
import ./plans { Plan }

// Steers batches of ice cream mix through pasteurizing, aging and freezing.
type Command =
  | check(plan: cli.File)  // check a plan, and start nothing

Command is cli.Cli

const exit_bad_plan: u8 = 2

fn read_plan(file: cli.File) -> Plan {
  source = io.read(file.path()) catch e { fail plans.BadPlan { reason: "{e}" } }
  plans.parse(source)
}

fn check(file: cli.File) -> u8 {
  plan = read_plan(file)
  orders = plan.orders.size.with_noun("order", "orders")
  Console.print("The plan is valid: {orders}, {plan.vessels.size.with_noun("vessel", "vessels")}.")
  0
}

fn main() -> u8 {
  :check(plan) = cli.read<Command>("freezer-line") catch e { return cli.report(e) }
  check(plan) catch e { io.report(exit_bad_plan, "freezer-line: {e}") }
}
