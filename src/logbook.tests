fn Lines.texts(edit self) -> List<Text> { (@take_all() else []).map(line => line.unquoted()) }

test "a full backlog drops lines, and says where and how many" {
  var lines = Lines { capacity: 2 }
  for number in 1..=5 { lines.add("line {number}") }
  expect lines.texts() == ["line 1", "line 2", "(the log fell behind, and dropped 3 of its lines)"]
  lines.add("line 6")
  expect lines.texts() == ["line 6"] and lines.take_all() is none
}
