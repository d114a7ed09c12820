import ./plans { Equipment }
import ./samples { example_plan, hear, instructions, minute, order }

type Day { plan: Plan, line: Line, now: Moment }

// The example's vessels, all clean: P1, T1 and F1 hold 600 L, and T2 holds 300 L.
fn day_of(orders: [Order]) -> Day {
  plan = Plan { ..example_plan(), orders: Map.of(orders, each => (each.id, each)) }
  var line = Line.new()
  line.follow(plan)
  for name in plan.vessels.keys() {
    line.clean(name, minute(0))
    hear(edit line, ["{name} 1 done"])
  }

  Day { plan, line, now: minute(0) }
}

// The instructions that stand after these replies.
fn Day.after(edit self, replies: [Str]) -> List<Text> {
  @line.expire(@now)
  schedule(edit @line, @plan, @now)
  for reply in replies {
    hear(edit @line, [reply])
    schedule(edit @line, @plan, @now)
  }

  instructions(@line)
}

fn Day.after_first_transfer(edit self) -> List<Text> {
  @after(["P1 2 done", "P1 3 done 0:80 25:80", "P1 4 done"])
}

test "a vessel is cleaned only if the next mix lacks one of its allergens" {
  var richer = day_of([order("A", ["milk"]), order("B", ["milk", "egg"])])
  expect richer.after_first_transfer() == ["P1 5 fill B mix 100", "T2 2 age A 3600"]

  var plainer = day_of([order("A", ["milk", "egg"]), order("B", ["milk"])])
  expect plainer.after_first_transfer() == ["P1 5 clean", "T2 2 age A 3600"]
  expect plainer.after(["P1 5 done"])[0] == "P1 6 fill B mix 100"
}

test "an order waits for a tank that fits, and a later one may pass it" {
  var day = day_of([order("A", liters: 500), order("B", liters: 500), order("C")])
  expect day.after_first_transfer() == ["P1 5 fill C mix 100", "T1 2 age A 3600"]
}

test "an order waits while the freezers have too much ahead of it" {
  var day = day_of([order("A"), order("B")])
  day.plan.limits.aging_seconds = 3600 + 600 + 1800
  expect day.after_first_transfer() == ["T2 2 age A 3600"]
  expect day.after(["T2 2 done", "T2 3 done", "F1 2 done", "F1 3 done"]) == ["P1 5 fill B mix 100"]
}

test "no order starts while the only freezer is stuck" {
  var day = day_of([order("A"), order("B")])
  day.plan.limits.aging_seconds = 3601
  _ = day.after_first_transfer()
  expect day.after(["T2 2 done", "T2 3 done", "F1 2 failed"]) == ["F1 3 dump A"]
  expect day.after(["F1 3 done"]) == ["P1 5 fill B mix 100"]
}

test "another vessel is cleaned when one takes too long" {
  var day = day_of([order("A", ["egg"]), order("B")])
  day.plan.vessels["P2"] = Equipment { stage: :pasteurizing, liters: 900 }
  day.line.follow(day.plan)
  expect day.after_first_transfer() == ["T2 2 age A 3600", "P2 1 clean"]
  day.now = minute(30)
  expect day.after([]) == ["P1 5 clean", "T2 2 age A 3600", "P2 1 clean"]
}

test "each stage and each clean gets its own limit" {
  var day = day_of([order("A", ["egg"]), order("B")])
  day.plan.limits.cleaning_seconds = 600
  expect day.after([]) == ["P1 2 fill A mix 100"]
  expect day.line.vessels["P1"].deadline() == minute(90)

  day.now = minute(5)
  expect day.after_first_transfer() == ["P1 5 clean", "T2 2 age A 3600"]
  expect day.line.vessels["P1"].deadline() == minute(5 + 10)
  expect day.line.vessels["T2"].deadline() == minute(5 + 24 * 60)

  day.now = minute(70)
  expect day.after(["T2 2 done", "T2 3 done"]) == ["P1 5 clean", "F1 2 freeze A 600"]
  expect day.line.vessels["F1"].deadline() == minute(70 + 30)
}
