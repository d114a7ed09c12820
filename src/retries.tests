import ./samples { example_plan, hear, minute, new_line }

fn line_cleaning() -> Line {
  var line = new_line(example_plan())
  line.clean("P1", minute(30))
  line
}

fn clean(has_gone_quiet: Bool) -> Due {
  Due { vessel: "P1", instruction: "P1 1 clean", has_gone_quiet }
}

test "an instruction is repeated until it's done, and a silence is reported once" {
  var line = line_cleaning(), retries = Retries.new(1m)
  expect retries.take_due(line, minute(0)) == [clean(false)]
  expect retries.take_due(line, minute(1) - 1us) == [] and retries.next_repeat() == minute(1)
  expect retries.take_due(line, minute(1)) == [clean(true)]
  expect retries.take_due(line, minute(2)) == [clean(false)]
  expect retries.note_reply("P1")
  expect retries.take_due(line, minute(3)) == [clean(false)]
  expect not retries.note_reply("P1")

  hear(edit line, ["P1 1 done"])
  expect retries.take_due(line, minute(4)) == [] and retries.next_repeat() is none
}

test "a new instruction doesn't wait for the last one's interval" {
  var line = line_cleaning(), retries = Retries.new(1m)
  _ = retries.take_due(line, minute(0))
  hear(edit line, ["P1 1 done"])
  line.start(example_plan().orders["B1"], "P1", minute(60))
  expect retries.take_due(line, minute(0))[0].instruction == "P1 2 fill B1 peanut 250"
}
