import ./samples { hot_readings, minute, order }

// A pasteurizer that's heating a peanut mix, which has to be out by minute 60.
fn heating_peanut() -> Vessel {
  var vessel = Vessel.new(:pasteurizing, 100)
  vessel.clean(minute(10))
  _ = vessel.confirm([])
  vessel.fill(order("B1", ["milk", "peanut"]), minute(60))
  _ = vessel.confirm([])
  vessel
}

test "a vessel whose past isn't known takes nothing until it's cleaned, however late" {
  var vessel = Vessel.new(:aging, 100)
  expect not vessel.can_take(order("B1"))
  vessel.clean(minute(10))
  vessel.expire(minute(10), Map())
  expect vessel.state == :cleaning_overdue and not vessel.can_take(order("B1"))
  _ = vessel.confirm([])
  expect vessel.can_take(order("B1")) and not vessel.can_take(order("B1", liters: 101))

  vessel.begin_run(none)
  expect not vessel.can_take(order("B1"))
  vessel.begin_run(100)
  expect not vessel.can_take(order("B1"))
}

test "a dumped batch leaves its allergens behind" {
  var vessel = heating_peanut()
  vessel.handle_failure("P1")
  expect vessel.confirm([])?.step == :dumping(:machine_failed("P1"), none)
  expect not vessel.can_take(order("B2", ["milk"]))
  expect vessel.can_take(order("B2", ["peanut", "egg", "milk"]))
}

test "a vessel remembers each recipe that has left it, until it's cleaned" {
  var vessel = heating_peanut()
  vessel.handle_failure("P1")
  _ = vessel.confirm([])
  vessel.clean(minute(70))
  expect vessel.past_recipes.keys() == ["mix"] and vessel.past_recipes["mix"] == ["milk", "peanut"]
  _ = vessel.confirm([])
  expect vessel.past_recipes.is_empty()
}

test "the readings decide whether a batch is ready or dumped" {
  var hot = heating_peanut(), short = heating_peanut()
  expect hot.confirm(hot_readings()) is none
  expect hot.batch()?.step == :ready
  expect short.confirm(hot_readings()[..1]) is none
  expect short.batch()?.step == :dumping(:underheated, none)
}

test "a batch is dumped at its deadline, and the dump stays in force" {
  var vessel = heating_peanut()
  vessel.expire(minute(60) - 1us, Map())
  expect vessel.batch()?.step == :working
  vessel.expire(minute(60), Map())
  expect vessel.batch()?.step == :dumping(:overstayed(:pasteurizing), none)

  dumping = copy vessel
  vessel.expire(minute(1_000_000), Map())
  vessel.handle_failure("P1")
  expect vessel == dumping
}
