import ./plans { Equipment }
import ./samples {
  clean_line, example_plan, hear, instructions, minute, new_line, order, plan_of, with_orders,
}

type Day { plan: Plan, line: Line, now: Moment }

// Its vessels are all clean.
fn Day.new(plan: Plan) -> Day { Day { plan, line: clean_line(plan), now: minute(0) } }

// The example's vessels: P1, T1 and F1 hold 600 L, and T2 holds 300 L.
fn day_of(orders: [Order]) -> Day { Day.new(with_orders(example_plan(), orders)) }

// The instructions that stand after these replies.
fn Day.after(edit self, replies: [Str]) -> List<Text> {
  @line.expire(@now)
  schedule(edit @line, @plan, @now)
  for reply in replies {
    hear(edit @line, [reply])
    schedule(edit @line, @plan, @now)
  }

  instructions(@line)
}

fn Day.after_first_transfer(edit self) -> List<Text> {
  @after(["P1 2 done", "P1 3 done 0:80 25:80", "P1 4 done"])
}

test "a vessel is cleaned only if the next mix lacks one of its allergens" {
  var richer = day_of([order("A", ["milk"]), order("B", ["milk", "egg"])])
  expect richer.after_first_transfer() == ["P1 5 fill B mix 100", "T2 2 age A 3600"]

  var plainer = day_of([order("A", ["milk", "egg"]), order("B", ["milk"])])
  expect plainer.after_first_transfer() == ["P1 5 clean", "T2 2 age A 3600"]
  expect plainer.after(["P1 5 done"])[0] == "P1 6 fill B mix 100"
}

test "an order waits for a tank that fits, and a later one may pass it" {
  var day = day_of([order("A", liters: 500), order("B", liters: 500), order("C")])
  expect day.after_first_transfer() == ["P1 5 fill C mix 100", "T1 2 age A 3600"]
}

test "an order whose only pasteurizer is stuck doesn't keep the tank from the next" {
  var plan = example_plan()
  plan.vessels.swap_remove("T2")
  plan.vessels["P2"] = Equipment { stage: :pasteurizing, liters: 100 }
  var day =
    Day.new(with_orders(plan, [order("A", liters: 500), order("B", liters: 500), order("C")]))
  expect day.after(["P1 2 failed"]) == ["P1 3 dump A", "P2 2 fill C mix 100"]
}

test "an order waits while the freezers have too much ahead of it" {
  var day = day_of([order("A"), order("B")])
  day.plan.limits.aging_seconds = 3600 + 600 + 1800
  expect day.after_first_transfer() == ["T2 2 age A 3600"]
  expect day.after(["T2 2 done", "T2 3 done", "F1 2 done", "F1 3 done"]) == ["P1 5 fill B mix 100"]
}

test "no order starts while the only freezer is stuck" {
  var day = day_of([order("A"), order("B")])
  (day.plan.limits.aging_seconds, day.plan.limits.cleaning_seconds) = (3601, 3600)
  _ = day.after_first_transfer()
  expect day.after(["T2 2 done", "T2 3 done", "F1 2 failed"]) == ["F1 3 dump A"]
  expect day.after(["F1 3 done"]) == ["P1 5 fill B mix 100"]
}

test "no order starts while the only freezer is waiting on a tank that's stuck" {
  var day = day_of([order("A"), order("B")])
  (day.plan.limits.aging_seconds, day.plan.limits.cleaning_seconds) = (3601, 3600)
  _ = day.after_first_transfer()
  expect day.after(["T2 2 done", "T2 3 failed"]) == ["T2 4 dump A"]
  expect day.after(["T2 4 done"]) == ["F1 2 dump A"]
  expect day.after(["F1 2 done"]) == ["P1 5 fill B mix 100"]
}

test "another vessel is cleaned when one takes too long" {
  var day = day_of([order("A", ["egg"]), order("B")])
  day.plan.vessels["P2"] = Equipment { stage: :pasteurizing, liters: 900 }
  day.line.follow(day.plan)
  expect day.after_first_transfer() == ["T2 2 age A 3600", "P2 1 clean"]
  day.now = minute(30)
  expect day.after([]) == ["P1 5 clean", "T2 2 age A 3600", "P2 1 clean"]
}

test "each stage and each clean gets its own limit" {
  var day = day_of([order("A", ["egg"]), order("B")])
  day.plan.limits.cleaning_seconds = 600
  expect day.after([]) == ["P1 2 fill A mix 100"]
  expect day.line.vessels["P1"].deadline() == minute(90)

  day.now = minute(5)
  expect day.after_first_transfer() == ["P1 5 clean", "T2 2 age A 3600"]
  expect day.line.vessels["P1"].deadline() == minute(5 + 10)
  expect day.line.vessels["T2"].deadline() == minute(5 + 24 * 60)

  day.now = minute(70)
  expect day.after(["T2 2 done", "T2 3 done"]) == ["P1 5 clean", "F1 2 freeze A 600"]
  expect day.line.vessels["F1"].deadline() == minute(70 + 30)
}

// A batch that wants the same vessel as others do. `number` is that of the vessels that it uses.
data Rival { number: Int, due: Int, is_ready: Bool }

// Three batches, in every mix of deadlines and progress, and in two orders for the plan to list.
fn each_three_rivals() -> List<Rival> {
  rivals = List.filled_by(3, i => {
    Rival { number: i + 1, due: each(100, 200), is_ready: each(true, false) }
  })

  if each(true, false) { rivals } else { rivals.reversed() }
}

// Each rival is being heated in a pasteurizer of its own, and one more order is waiting.
fn day_heating(rivals: [Rival], counts: [Int; 3]) -> Day {
  var day = Day.new(plan_of(counts, [order("new")] + rivals.map(rival => order("B{rival.number}"))))
  for Rival { number, due, .. } in rivals {
    day.line.start(day.plan.orders["B{number}"], "P{number}", minute(due))
    hear(edit day.line, ["P{number} 2 done"])
  }

  day
}

// Of those that tie, this is the first in the plan.
fn most_urgent(rivals: [Rival]) -> Rival? {
  copy rivals.first_where(rival => rivals.all(other => rival.due <= other.due))
}

fn moves(instructions: [Text]) -> List<Text> {
  instructions.filter(text => text.contains("transfer") or text.contains("fill"))
}

test "a tank goes to the earliest deadline, heated or not, and to no new order" {
  rivals = each_three_rivals()
  var day = day_heating(rivals, [4, 1, 1])
  for rival in rivals {
    if rival.is_ready { hear(edit day.line, ["P{rival.number} 3 done 0:80 25:80"]) }
  }

  Rival { number, is_ready, .. } = most_urgent(rivals) else panic("there are three")
  expect moves(day.after([])) == if is_ready { ["P{number} 4 transfer B{number} T1"] } else { [] }
}

test "a freezer goes to the earliest deadline of those that have finished aging" {
  rivals = each_three_rivals()
  var day = day_heating(rivals, [3, 3, 1])
  for Rival { number, due, is_ready } in rivals {
    hear(edit day.line, ["P{number} 3 done 0:80 25:80"])
    day.line.transfer("P{number}", "T{number}", minute(due))
    hear(edit day.line, ["P{number} 4 done"])
    if is_ready { hear(edit day.line, ["T{number} 2 done"]) }
  }

  expect moves(day.after([])) == match most_urgent(rivals.filter(rival => rival.is_ready)) {
    some(first) => ["T{first.number} 3 transfer B{first.number} F1"]
    none => []
  }
}

// The state of a tank when a batch chooses one, from best to worst.
type Readiness = clean | being_cleaned | dirty

test "a batch gets a clean vessel, or else one being cleaned, and of those the smallest" {
  var plan = with_orders(example_plan(), [order("A")])
  plan.vessels["T2"].liters = each(99, 100, 700)
  var line = new_line(plan)
  line.clean("P1", minute(10))
  hear(edit line, ["P1 1 done"])
  line.start(order("A"), "P1", minute(60))
  hear(edit line, ["P1 2 done", "P1 3 done 0:80 25:80"])

  (large, other) = (each(Readiness.all), each(Readiness.all))
  for (name, readiness) in [("T1", large), ("T2", other)] {
    if readiness is not :dirty { line.clean(name, minute(10)) }
    if readiness is :clean { hear(edit line, ["{name} 1 done"]) }
  }

  liters = plan.vessels["T2"].liters
  other_wins = liters >= 100 and (Int(other) < Int(large) or (other == large and liters < 600))
  (chosen, readiness) = if other_wins { ("T2", other) } else { ("T1", large) }
  before = instructions(line)
  schedule(edit line, plan, minute(0))
  expect instructions(line).filter(text => not before.has(text)) == match readiness {
    :clean => ["P1 4 transfer A {chosen}"]
    :being_cleaned => []
    :dirty => ["{chosen} 1 clean"]
  }
}

test "orders start in the plan's order, whatever their ids" {
  var day = day_of([order("M"), order("Z"), order("A")])
  expect day.line.waiting == ["M", "Z", "A"]
  expect day.after_first_transfer() == ["P1 5 fill Z mix 100", "T2 2 age M 3600"]
}

test "an order doesn't start until its tank is clean" {
  var day = day_of([order("A", liters: 500)])
  day.line.clean("T1", minute(10))
  expect day.after([]) == ["T1 2 clean"]
  expect day.after(["T1 2 done"]) == ["P1 2 fill A mix 500"]
}

test "a batch that's still filling keeps the tank that it was started for" {
  var day = Day.new(plan_of([2, 1, 1], [order("A"), order("B")]))
  expect day.after(["P1 2 busy"]) == ["P1 2 fill A mix 100"]
}

test "of two batches that tie, one from an earlier plan goes first" {
  rivals = [1, 2].map(number => Rival { number, due: 100, is_ready: true })
  var day = day_heating(rivals, [2, 1, 0])
  hear(edit day.line, ["P1 3 done 0:80 25:80", "P2 3 done 0:80 25:80"])
  day.plan.orders.swap_remove("B2")
  expect moves(day.after([])) == ["P2 4 transfer B2 T1"]
}

test "nothing waits for a clean that's overdue" {
  var day = day_of([order("A", ["egg"]), order("B")])
  day.plan.vessels["P2"] = Equipment { stage: :pasteurizing, liters: 900 }
  expect day.after_first_transfer() == ["P1 5 clean", "T2 2 age A 3600"]
  day.line.follow(day.plan)
  day.now = minute(30) - 1us
  expect day.after([]) == ["P1 5 clean", "T2 2 age A 3600"]
  day.now = minute(30)
  expect day.after([]) == ["P1 5 clean", "T2 2 age A 3600", "P2 1 clean"]
}

type SecondFreezer = working | too_small | stuck_cleaning

test "an order allows for the whole freezing limit and a clean, unless another freezer is free" {
  var plan = plan_of([2, 2, 2], [order("A"), order("B")])
  second = each(SecondFreezer.all)
  if second is :too_small { plan.vessels["F2"].liters = 99 }

  // A may keep a freezer for 1,800 s, and its clean may take 900 s. It's in two vessels for now.
  spare = each(0, 1)
  plan.limits.cleaning_seconds = 900
  plan.limits.aging_seconds = 3600 + spare + if second is :working { 1 } else { 2700 }
  var day = Day.new(plan)
  if second is :stuck_cleaning { day.line.clean("F2", minute(0)) }
  day.line.start(order("A"), "P1", minute(60))
  hear(edit day.line, ["P1 2 done", "P1 3 done 0:80 25:80"])
  expect day.after([]).has("P2 2 fill B mix 100") == (spare == 1 or second is :working)
}

test "an order starts as soon as an earlier batch's deadline in its tank leaves room for it" {
  var day = day_of([order("A"), order("B")])
  day.plan.limits.freezing_seconds = 60 * 40
  day.plan.limits.aging_seconds = 60 * 80
  _ = day.after_first_transfer()

  // A has to be out of its tank by minute 80, and may then keep the freezer busy until 150.
  day.now = minute(150 - 80)
  expect not day.after([]).has("P1 5 fill B mix 100")
  day.now += 1s
  expect day.after([]).has("P1 5 fill B mix 100")
}

test "an order starts as soon as an earlier batch's deadline in the freezer leaves room for it" {
  var day = day_of([order("A"), order("B")])
  day.plan.limits.freezing_seconds = 60 * 70
  day.plan.limits.aging_seconds = 60 * 80
  _ = day.after_first_transfer()
  day.now = minute(60)
  expect day.after(["T2 2 done", "T2 3 done"]) == ["F1 2 freeze A 600"]

  // A may stay until minute 130, and a clean may take until 160.
  day.now = minute(160 - 80)
  expect day.after([]) == ["F1 2 freeze A 600"]
  day.now += 1s
  expect day.after([]) == ["P1 5 fill B mix 100", "F1 2 freeze A 600"]
}
