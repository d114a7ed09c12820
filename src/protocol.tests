import ./samples { hot_readings, minute, order }

test "each of a vessel's instructions has the next number" {
  var vessel = Vessel.new(:pasteurizing, 100)
  expect instruction("P1", vessel) is none
  vessel.clean(minute(10))
  expect instruction("P1", vessel) == "P1 1 clean"
  _ = vessel.confirm([])
  vessel.fill(order("B1"), minute(60))
  expect instruction("P1", vessel) == "P1 2 fill B1 mix 100"
  _ = vessel.confirm([])
  expect instruction("P1", vessel) == "P1 3 heat B1 80.00 25"
  _ = vessel.confirm(hot_readings())
  expect instruction("P1", vessel) is none
  vessel.send("T1", minute(600))
  expect instruction("P1", vessel) == "P1 4 transfer B1 T1"
  vessel.handle_failure("P1")
  expect instruction("P1", vessel) == "P1 5 dump B1"
}

test "each kind of reply is read" {
  expect parse_reply("P1 7 busy") == Reply { vessel: "P1", number: 7, answer: :busy }
  expect parse_reply(" P1  7 done ")?.answer == :done([])
  expect parse_reply("P1 7 done 0:80 25:80.0")?.answer == :done(hot_readings())
  expect parse_reply("P1 7 failed valve stuck")?.answer == :failed("valve stuck")
}

test "a failure is read even if its reason isn't UTF-8" {
  latin1_degrees: List<u8> = [0xb0, 'C']
  expect parse_reply(concat(["P1 7 failed only 40", latin1_degrees]))?.answer is some(:failed(_))
  expect parse_reply(concat(["P1 7 done 0:80", latin1_degrees])) is none
}

test "a damaged reply isn't read at all" {
  expect parse_reply(each("", "P1 7", "P1 x done", "P1 7 don", "P/1 7 done")) is none
  expect parse_reply("P1 99999999999999999999 done") is none
  expect parse_reply([0xff, ' ', '1']) is none

  // A reading with too many decimal places mustn't be rounded up to the recipe's temperature.
  reading = each("9", "9:", ":80", "-1:80", "9:NaN", "9:79.999")
  expect parse_reply("P1 7 done 0:80 {reading} 25:80") is none
}

test "any readings are read as they were sent" (readings: List<Reading>) {
  words = readings.map(reading => "{reading.second}:{reading.celsius}")
  expect parse_reply("P1 7 done {words.join(" ")}")?.answer == :done(readings)
}

test "any vessel and number are read as they were sent" (vessel: Name, number: Size) {
  expect parse_reply("{vessel} {number} done") == Reply { vessel, number, answer: :done([]) }
}
