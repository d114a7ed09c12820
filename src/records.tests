import system { FakeDisk }
import ./samples { example_plan, hear, instructions, line_in_transfer, minute, new_line }
import ./scheduler

with Fs, Disk, FileInfo, FileControl = FakeDisk.new()

test "a record is read as it was saved" {
  var line = new_line(example_plan())
  scheduler.schedule(edit line, example_plan(), minute(0))
  record = Record { saved_at: minute(5), line_time: minute(0), line }
  save(".", record)
  expect load(".") == record
}

test "a damaged record isn't taken for a missing one" {
  expect load(".") is none
  io.save("./line.json", "\{")
  expect load(".") fails json.Error { .. }
}

test "a record that can't be read isn't taken for a missing one" {
  io.make_folders("./line.json")
  expect load(".") fails io.Error { .. }
}

test "a record is refused if it has an order in two places, or half of a transfer" {
  record = Record { saved_at: minute(0), line_time: minute(0), line: line_in_transfer() }
  save(".", record)
  expect load(".") == record

  (from, to) = each(
    (`"waiting":[`, `"waiting":["B1",`),
    (`"finished":{`, `"finished":{"B2":{"recipe_name":"vanilla","liters":500,"outcome":"packed"}`),
    (`{"sending":"T1"}`, `{"sending":"T2"}`),
    (`{"receiving":"P1"}`, `"working"`),
  )

  io.save("./line.json", json.encode(record).replace(from, to))
  expect load(".") fails json.Error { .. }
}

test "the line's clock counts the time that it was stopped, and never runs backward" {
  record = Record { saved_at: minute(100), line_time: minute(10), line: Line.new() }
  expect record.line_time_at(minute(130)) == minute(40)
  expect record.line_time_at(minute(70)) == minute(10)
}

test "a batch carries on if the date has gone back by 60 seconds, and no more" {
  record = Record { saved_at: minute(100), line_time: minute(10), line: line_in_transfer() }
  expect record.line_at(minute(each(99, 100, 100_000))) == record.line

  var line = record.line_at(minute(99) - 1us)
  expect instructions(line) == ["P1 5 dump B1"]
  hear(edit line, ["P1 5 done", "T1 2 done"])
  expect line.finished["B1"].outcome == :discarded(:date_went_back)
}
