import ./samples { example_plan, hear, minute, new_line }
import ./scheduler

test "the log has what changed, and a summary has everything" {
  var line = new_line(example_plan())
  scheduler.schedule(edit line, example_plan(), minute(0))
  hear(edit line, ["P1 1 done", "T2 1 done"])
  scheduler.schedule(edit line, example_plan(), minute(1))
  before = copy line
  hear(edit line, ["P1 2 done", "P1 3 done 0:60", "P1 4 done"])

  discarded = "B1: discarded, because its temperature readings fell short"
  expect changes(before, line) == ["P1: empty, has held milk and peanut", discarded]
  expect summary(line) == [
    "P1: empty, has held milk and peanut",
    "T1: cleaning",
    "T2: empty, free of allergens",
    "F1: empty, not known to be clean",
    discarded,
    "B2: not started",
    "B3: not started",
  ]
}
