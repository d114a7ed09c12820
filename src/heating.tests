// Judges readings against 69 °C for 20 seconds, with readings at most 10 seconds apart.
fn passes(readings: [(Elapsed, Celsius)]) -> Bool {
  heating = Heating { celsius: 69, hold_seconds: 20, max_gap_seconds: 10 }
  is_met(heating, readings.map(((second, celsius)) => Reading { second, celsius }))
}

test "exactly the temperature for exactly the time is enough" {
  expect passes([(0, 69), (10, 69), (20, 69)])
  expect not passes([(0, 69), (10, 68.99), (20, 69)])
  expect not passes([(0, 69), (10, 69), (19, 69)])
}

test "warming up and cooling down neither count nor spoil the hold" {
  expect passes([(0, 4), (10, 70), (20, 70), (30, 70), (40, 4)])
  expect not passes([(0, 4), (10, 70), (20, 70), (30, 4)])
}

test "a dip or a gap starts the hold again" {
  expect not passes([(0, 70), (10, 70), (15, 60), (20, 70), (30, 70)])
  expect passes([(0, 70), (10, 70), (15, 60), (20, 70), (30, 70), (40, 70)])
  expect not passes([(0, 70), (10, 70), (21, 70), (31, 70)])
  expect passes([(0, 70), (10, 70), (21, 70), (31, 70), (41, 70)])
}

test "missing, repeated and unsorted readings show no hold" {
  expect not passes([])
  expect not passes([(500, 90)])
  expect not passes([(5, 70), (5, 70), (5, 70), (5, 70)])
  expect not passes([(0, 70), (Int.max_value(), 70)])
  expect not passes([(0, 70), (10, 70), (20, 70), (15, 40)])
}

type Gap = Int where -1 <= it <= 4

test "readings pass just when their longest hold is long enough" (steps: List<(Gap, Bool)>) {
  var readings = List<Reading>(), second = steps.size
  for (gap, is_cold) in steps {
    second += gap
    readings.push(Reading { second, celsius: if is_cold { 79 } else { 80 } })
  }

  for hold_seconds in 1..12 {
    required = Heating { celsius: 80, hold_seconds, max_gap_seconds: 3 }
    expect is_met(required, readings)
      == (longest_hold(required, readings) is some(seconds) and seconds >= hold_seconds)
  }
}
