import ./samples { example_plan, hear, heated, instructions, line_in_transfer, minute, new_line }

test "a batch goes through each stage and is packed" {
  var line = line_in_transfer()
  expect instructions(line) == ["P1 4 transfer B1 T1"]
  hear(edit line, ["P1 4 done"])
  expect instructions(line) == ["T1 2 age B1 14400"] and not line.can_transfer("T1", "F1")
  hear(edit line, ["T1 2 done"])
  line.transfer("T1", "F1", minute(300))
  expect line.next_deadline() == minute(300)
  hear(edit line, ["T1 3 done"])
  expect instructions(line) == ["F1 2 freeze B1 720"]
  hear(edit line, ["F1 2 done"])
  expect instructions(line) == ["F1 3 pack B1"]
  hear(edit line, ["F1 3 done"])
  expect line.finished["B1"].outcome == :packed and line.waiting == ["B2", "B3"]
}

test "a transfer that times out is dumped from the sender first, and then from the receiver" {
  var line = line_in_transfer()
  line.expire(minute(each(60, 6000)))
  hear(edit line, ["P1 4 done"])  // This comes too late.
  expect instructions(line) == ["P1 5 dump B1"]
  hear(edit line, ["P1 5 done"])
  expect instructions(line) == ["T1 2 dump B1"] and line.finished.is_empty()
  hear(edit line, ["T1 2 done"])
  expect line.finished["B1"].outcome == :discarded(:overstayed(:pasteurizing))
  expect line.vessels["T1"].residue == ["milk", "peanut"]
}

test "repeated, early and stray replies change nothing" {
  var line = line_in_transfer()
  hear(edit line, [
    each("P1 3 done", "P1 3 failed", "P1 5 done", "T1 1 done", "T1 1 failed", "X 4 done"),
  ])
  expect line == line_in_transfer()
}

test "a new plan keeps the batches on the line, and doesn't start them again" {
  var line = line_in_transfer(), plan = example_plan()
  plan.vessels.swap_remove("P1")
  plan.orders.swap_remove("B3")
  line.follow(plan)
  expect line.waiting == ["B2"] and line.vessels["P1"].capacity is none
  hear(edit line, ["P1 4 done"])
  plan.vessels.swap_remove("T1")
  line.follow(plan)
  expect instructions(line) == ["T1 2 age B1 14400"]
}

test "a fill is stopped if its pasteurizer is taken out of service" {
  var plan = example_plan(), line = new_line(plan)
  line.clean("P1", minute(10))
  hear(edit line, ["P1 1 done"])
  line.start(plan.orders["B1"], "P1", minute(60))
  plan.vessels.swap_remove("P1")
  line.follow(plan)
  expect instructions(line) == ["P1 3 dump B1"]
  hear(edit line, ["P1 3 done"])
  expect line.finished["B1"].outcome == :discarded(:out_of_service("P1"))
}

test "a plan that contradicts the record is refused" {
  var line = line_in_transfer(), resized = example_plan(), moved = example_plan()
  resized.orders["B1"].liters = 10
  expect line.follow(resized) fails e and "{e}" == "order B1 was already started as 250 L of peanut"
  moved.vessels["T2"].stage = :freezing
  expect line.follow(moved) fails e and "{e}" == "vessel T2 is on record for aging"
  expect line == line_in_transfer()
}

test "the day waits for a clean until it's overdue, and for a dump forever" {
  no_orders = Plan { ..example_plan(), orders: Map() }
  var cleaning = new_line(no_orders)
  cleaning.clean("T1", minute(10))
  expect not cleaning.is_done()
  cleaning.expire(minute(10))
  expect cleaning.is_done()

  var dumping = line_in_transfer()
  dumping.follow(no_orders)
  dumping.expire(minute(1_000_000))
  expect not dumping.is_done()
}

test "a clean from before a vessel was out of service doesn't count once it's back" {
  var line = new_line(example_plan()), without_tank = example_plan()
  without_tank.vessels.swap_remove("T2")
  line.clean("T2", minute(10))
  line.follow(without_tank)
  line.expire(minute(each(0, 10)))

  // The machine did that clean, and then held something else. It would answer a repeat from memory.
  line.follow(example_plan())
  hear(edit line, ["T2 1 done"])
  expect line.vessels["T2"].residue is none and instructions(line) == ["T2 2 clean"]
  hear(edit line, ["T2 2 done"])
  expect line.vessels["T2"].residue == []
}

test "a plan is refused if it makes a vessel too small for the batch that's on its way in" {
  var line = line_in_transfer(), plan = example_plan()
  plan.vessels["T1"].liters = 249
  expect line.follow(plan) fails e and "{e}" == "vessel T1 is still to take 250 L of order B1"
  expect line == line_in_transfer()

  // It's no harm if the batch just fits, or is already there.
  plan.vessels["P1"].liters = 249
  plan.vessels["T1"].liters = 250
  expect line.follow(plan) succeeds
}

test "a plan is refused if it makes a pasteurizer too small for its fill" {
  var plan = example_plan(), line = new_line(plan)
  line.clean("P1", minute(10))
  hear(edit line, ["P1 1 done"])
  line.start(plan.orders["B1"], "P1", minute(60))
  plan.vessels["P1"].liters = 249
  expect line.follow(plan) fails e and "{e}" == "vessel P1 is still to take 250 L of order B1"
}

// B1 has left its peanut mix in P1, and B2, a vanilla, is being filled after it with no clean.
fn line_filling_after_peanut(plan: Plan) -> Line {
  var line = new_line(plan)
  line.clean("P1", minute(10))
  hear(edit line, ["P1 1 done"])
  line.start(plan.orders["B1"], "P1", minute(60))
  hear(edit line, ["P1 2 failed", "P1 3 done"])
  line.start(plan.orders["B2"], "P1", minute(60))
  line
}

test "a correction stops another batch's fill, unless that batch has arrived" {
  var mislabeled = example_plan()
  mislabeled.orders["B1"].recipe.allergens = ["milk"]
  mislabeled.recipes["peanut"].allergens = ["milk"]
  var filling = line_filling_after_peanut(mislabeled), arrived = copy filling
  filling.follow(example_plan())
  hear(edit filling, ["P1 5 done"])
  expect filling.finished["B2"].outcome == :discarded(:lacks_allergen("P1", "peanut"))

  hear(edit arrived, ["P1 4 done"])
  arrived.follow(example_plan())
  expect instructions(arrived) == ["P1 5 heat B2 69.00 1800"]
  expect arrived.vessels["P1"].residue == ["milk", "peanut"]
}

test "a batch in transfer gains its recipe's new allergen, and never loses one" {
  var line = line_in_transfer(), plan = example_plan()
  plan.recipes["peanut"].allergens = ["egg"]
  line.follow(plan)
  expect instructions(line) == ["P1 4 transfer B1 T1"]
  for name in ["P1", "T1"] {
    expect line.vessels[name].batch()?.order.recipe.allergens == ["milk", "peanut", "egg"]
    expect line.vessels[name].residue == ["milk", "peanut", "egg"]
  }

  expect line.vessels["T2"].residue == []
}

test "a wash replaces an unconfirmed clean, and a late reply to that clean changes nothing" {
  var line = new_line(example_plan())
  line.clean("T1", minute(10))
  line.expire(minute(each(0, 10)))
  for name in ["P1", "T1"] { line.wash(name) }
  expect instructions(line) == [] and line.next_deadline() is none

  line.start(example_plan().orders["B1"], "P1", minute(60))
  hear(edit line, ["P1 1 done", "P1 2 {heated}"])
  if each(true, false) { line.transfer("P1", "T1", minute(600)) }
  before = copy line
  hear(edit line, [each("T1 1 done", "T1 1 failed")])
  expect line == before
}

test "a vessel that's washed while it's out of service stays so, and isn't clean once it's back" {
  var line = new_line(example_plan()), without_tank = example_plan()
  without_tank.vessels.swap_remove("T2")
  line.clean("T2", minute(10))
  line.follow(without_tank)
  line.wash("T2")
  expect line.vessels["T2"].capacity is none and instructions(line) == []

  line.follow(example_plan())
  hear(edit line, ["T2 1 done"])
  expect line.vessels["T2"].residue is none
}
