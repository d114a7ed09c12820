import system { FakeDisk }
import ./samples { example_plan, minute }
import ./scheduler

with Fs, Disk, FileInfo, FileControl = FakeDisk.new()

test "a record is read as it was saved" {
  var line = Line.new()
  line.follow(example_plan())
  scheduler.schedule(edit line, example_plan(), minute(0))
  record = Record { saved_at: minute(5), line_time: minute(0), line }
  save(".", record)
  expect load(".") == record
}

test "a damaged record isn't taken for a missing one" {
  expect load(".") is none
  io.save("./line.json", "\{")
  expect load(".") fails json.Error { .. }
}

test "the line's clock counts the time that it was stopped, and never runs backward" {
  record = Record { saved_at: minute(100), line_time: minute(10), line: Line.new() }
  expect record.line_time_at(minute(130)) == minute(40)
  expect record.line_time_at(minute(70)) == minute(10)
}
