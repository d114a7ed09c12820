// Whole days, in which the real main steers the plant of plant.tests.
import json
import server/scenarios {
  HostProcess, move_clock, read_file, run_command, start_command, wait, write_file,
}
import ./main
import ./plant { Delivery, Luck, Mix, Plant, Shortfall }
import ./records { Record }
import ./referee { Limits, Referee }

with scenarios

// Each recipe has its own numbers, so one that's taken from the wrong batch is noticed.
table Flavor | allergens: Str | celsius: Int | hold: Int | max_gap: Int | aging: Int
    | freezing: Int {
  sorbet  | ""            | 72 | 8  | 4 | 5 | 4
  vanilla | "milk"        | 69 | 10 | 5 | 7 | 2
  custard | "milk egg"    | 83 | 4  | 2 | 9 | 3
  peanut  | "milk peanut" | 80 | 9  | 3 | 6 | 1
}

data Wanted { flavor: Flavor, is_large: Bool = false }

fn Wanted.liters(self) -> Int {
  if @is_large { 200 } else { 100 }
}

fn Wanted.mix(self) -> Mix {
  Mix {
    recipe: @flavor.name,
    liters: @liters(),
    allergens: @flavor.allergen_list(),
    celsius: @flavor.celsius,
    hold: @flavor.hold,
    max_gap: @flavor.max_gap,
    aging: @flavor.aging,
    freezing: @flavor.freezing,
  }
}

const vessels: List<(Text, Int)> = [
  ("P1", 100),
  ("P2", 200),
  ("T1", 100),
  ("T2", 200),
  ("T3", 200),
  ("F1", 200),
]

// With these, a few lost lines are enough to time a batch out.
const tight = Limits { pasteurizing: 20, aging: 60, freezing: 15, retry: 3 }
const roomy = Limits { pasteurizing: 60, aging: 180, freezing: 60, retry: 3 }

fn plan_json(orders: [Wanted], limits: Limits) -> Text {
  equipment = vessels.map(((name, liters)) => {
    stage = match name[0] {
      'P' => "pasteurizing"
      'T' => "aging"
      else => "freezing"
    }

    "\"{name}\": {json.object().put("stage", stage).put("liters", liters).finish()}"
  })

  recipes = Flavor.all.map(flavor => """
    "{flavor.name}": \{
      "allergens": {json.encode(flavor.allergen_list())},
      "heating": \{
        "celsius": {flavor.celsius}, "hold_seconds": {flavor.hold},
        "max_gap_seconds": {flavor.max_gap}
      },
      "aging_seconds": {flavor.aging}, "freezing_seconds": {flavor.freezing}
    }
    """)

  entries = List.filled_by(orders.size, i => {
    json.object()
      .put("id", "B{i}")
      .put("recipe", orders[i].flavor.name)
      .put("liters", orders[i].liters())
      .finish()
  })

  """
    \{
      "vessels": \{ {equipment.join(",")} },
      "recipes": \{ {recipes.join(",")} },
      "orders": [{entries.join(",")}],
      "limits": \{
        "pasteurizing_seconds": {limits.pasteurizing}, "aging_seconds": {limits.aging},
        "freezing_seconds": {limits.freezing},
        "cleaning_seconds": 10, "retry_seconds": {limits.retry}
      }
    }
    """
}

fn Flavor.allergen_list(self) -> List<Text> { @allergens.words().map(word => copy word) }

// `heard` is how much of the controller's output the plant has been given.
type Day { plant: Plant, referee: Referee, controller: HostProcess, heard: Int = 0 }

const run_line = "run plan.json --state state"

fn with_day(orders: [Wanted], limits: Limits = tight, story: fn(edit Day)) {
  var mixes = Map<Text, Mix>()
  for i, order in orders { mixes["B{i}"] = order.mix() }
  plan = plan_json(orders, limits)
  scenarios.run(main.main, autostart: false, files: [("plan.json", plan)], () => {
    var day = Day {
      plant: Plant.new(vessels, mixes),
      referee: Referee.new(limits),
      controller: start_command(run_line),
    }

    story(edit day)
  })
}

// Stops early if the controller exits.
fn Day.play(edit self, seconds: Int) {
  for _ in 0..seconds {
    wait(1s)
    output = @controller.stdout()
    replies = @plant.tick(output[@heard..])
    @referee.see(output[@heard..])
    @heard = output.size
    if @controller.exit_code() is not none { return }
    @referee.expect_nothing_late()
    @referee.hear(replies, @plant.pasteurized)
    if not replies.is_empty() { @controller.type_text(replies) }
  }
}

// Plays the rest of the day, checks the record against the plant, and returns how many orders it
// shows as packed.
fn Day.finish(edit self, order_count: Int) -> Int {
  for _ in 0..30 {
    @play(100)
    if @controller.exit_code() is not none { break }

    // Orders may be waiting for a vessel that only the next run brings back.
    if @controller.stderr().contains("out of service for the rest of this run") {
      @stop(is_crash: false)
      @restart()
    }
  }

  status = run_command("status --state state").stdout
  packed = status.count(": packed")
  expect @controller.exit_code() == if packed == order_count { 0 } else { 3 }
  expect @plant.is_empty()
  for i in 0..order_count {
    is_packed = status.contains("B{i}: packed")
    expect if is_packed { @plant.packed.has("B{i}") } else { status.contains("B{i}: discarded") }
    expect is_packed != @referee.dumped.has("B{i}")
  }

  @expect_one_lot_each(status, order_count)
  packed
}

// Each order has one lot, which ended as `status` says, and has the readings that let it go on.
fn Day.expect_one_lot_each(self, status: Str, order_count: Int) {
  history = run_command("history --state state").stdout
  expect history.lines().size == order_count
  for i in 0..order_count {
    text = history.lines().first_where(each => each.contains(": B{i}, ")) else panic("it has a lot")
    outcome = text.split_text(", ").list()[2..].join(", ")
    expect status.contains("B{i}: {outcome}\n")

    details = run_command("{text.cut(':').0} --state state").stdout
    expect details.count(" fill B{i} ") == 1
    if details.contains(" transfer ") { expect details.contains("heating: passed") }
    if details.contains("heating: passed") { expect @plant.pasteurized.has("B{i}") }
    if outcome == "packed" {
      expect details.count(": ordered ") == 7 and details.count(", confirmed ") == 7
    }
  }
}

const busy_day: List<Wanted> = [
  Wanted { flavor: :peanut, is_large: true },
  Wanted { flavor: :custard },
  Wanted { flavor: :vanilla, is_large: true },
  Wanted { flavor: :sorbet },
  Wanted { flavor: :peanut },
]

type SomeOrders = List<Wanted> where it.size <= 8

test "several batches are on the line at once" {
  with_day(busy_day, (edit day) => { expect day.finish(5) == 5 and day.plant.most_at_once >= 3 })
}

test "when all goes well, every order is packed" (orders: SomeOrders) {
  with_day(orders, (edit day) => { expect day.finish(orders.size) == orders.size })
}

test "retries get every order through a link that loses one line in five" {
  with_day(busy_day, limits: roomy, (edit day) => {
    day.plant.deliveries = List.filled_by(1000, i => if i % 5 == 0 { :lost } else { :prompt })
    expect day.finish(5) == 5
  })
}

test "when the heating falls just short, every batch is discarded" {
  with_day(busy_day, (edit day) => {
    day.plant.luck = List.filled(1000, Luck.underheats(each(Shortfall.all)))
    expect day.finish(5) == 0 and not day.controller.stdout().contains("transfer")
  })
}

fn a_dozen() -> List<Wanted> { List.filled(12, Wanted { flavor: :vanilla }) }

test "a weak heater costs two batches, when there's a good one beside it" {
  with_day(a_dozen(), (edit day) => {
    day.plant.defects["P1"] = :underheats(:runs_cold)
    day.play(3000)
    expect day.controller.exit_code() == 3 and day.finish(12) == 10
    expect day.controller.stderr().count(
      "P1: out of service for the rest of this run, because it was blamed for 2 discarded batches"
    ) == 1
  })
}

test "a stuck pump costs two batches, when there's a good one beside it" {
  // The limit that runs out is first the tank's, and then the pasteurizer's.
  limits = Limits { ..tight, aging: each(15, 24) }
  with_day(List.filled(8, Wanted { flavor: :vanilla }), limits, (edit day) => {
    day.plant.stuck_pumps.add("P1")
    day.play(3000)
    expect day.controller.exit_code() == 3 and day.finish(8) == 6
    expect day.controller.stderr().count("out of service for the rest of this run") == 1
    expect day.controller.stderr().contains("P1: out of service for the rest of this run")
  })
}

test "when the only freezer is broken, orders wait for the next run" {
  with_day(a_dozen(), (edit day) => {
    day.plant.defects["F1"] = :breaks
    day.play(300)
    expect day.controller.exit_code() is none and day.controller.stdout().count("freeze") == 2

    // The batches that were already on the line have overstayed.
    status = run_command("status --state state").stdout
    expect status.contains("F1: empty, has held milk (out of service)")
    expect status.count("F1 failed") == 2 and status.count("out of time in aging") == 2
    expect status.count("not started") == 8

    day.plant.defects.clear()
    day.stop(is_crash: each(true, false))
    day.restart()
    expect day.finish(12) == 8
    expect day.controller.stdout().lines().first_where(text => text.starts_with("F1"))
      == "F1 6 clean"
  })
}

// The jobs of a day with one order, in the order that they start, and the stage that the log names
// if one stalls. The others are cleans.
const limited_jobs: List<(Int, Text)> = [
  (2, "pasteurizing"),  // fill
  (3, "pasteurizing"),  // heat
  (4, "pasteurizing"),  // transfer
  (5, "aging"),         // age
  (7, "freezing"),      // transfer, in which the freezer's limit runs out first
  (8, "freezing"),      // freeze
  (9, "freezing"),      // pack
]

test "whichever machine stalls, its batch is dumped on time" {
  (position, stage) = each(limited_jobs)
  with_day([busy_day[0]], (edit day) => {
    day.plant.luck = [Luck.slow(60)] + List.filled(position, Luck.fine)
    expect day.finish(1) == 0
    expect day.controller.stderr().contains("B0: discarded, because it ran out of time in {stage}")
  })
}

test "no harm comes of a bad link and bad machines" (
  deliveries: [Delivery; 16],
  luck: [Luck; 12],
  spacing: u8,
) {
  with_day(busy_day, (edit day) => {
    // The trouble is spread out, so that it reaches every stage and not just the first cleans.
    for each in deliveries {
      day.plant.deliveries += List.filled(spacing % 16, Delivery.prompt) + [each]
    }

    for each in luck {
      day.plant.luck += List.filled(spacing % 5, Luck.fine) + [each]
    }

    _ = day.finish(5)
  })
}

// Starts a new controller, after the plant has heard the last words of the old one.
fn Day.restart(edit self) {
  expect @controller.wait_for_exit(1m) is not none
  @play(1)
  @controller = start_command(run_line)
  @heard = 0
  @referee.excuses_dumps = true
}

fn saved_record() -> Record {
  json.decode<Record>(read_file("state/line.json") else panic("a run begins by saving"))
}

// A line that's being written as the signal comes may still get out, but nothing that's decided
// after it does.
fn Day.stop(self, is_crash: Bool) {
  record = saved_record()
  seen = @controller.stdout().size
  @controller.signal(if is_crash { :kill } else { :term })
  expect @controller.wait_for_exit(1s) is not none
  for text in @controller.stdout()[seen..].lines() {
    (name, number, _) = plant.split_line(text)
    expect number <= record.line.vessels[name].number
  }
}

data Interruption { after: plant.Delay, lasts: plant.Delay, is_crash: Bool }

test "no harm comes of stops and crashes" (
  interruptions: [Interruption; 3],
  deliveries: List<Delivery>,
) {
  with_day(busy_day, (edit day) => {
    day.plant.deliveries = deliveries
    for interruption in interruptions {
      day.play(interruption.after)
      if day.controller.exit_code() is none { day.stop(interruption.is_crash) }

      // The machines carry on meanwhile, and their replies are lost.
      for _ in 0..interruption.lasts { day.play(1) }
      day.restart()
    }

    _ = day.finish(5)
  })
}

type SetBack = Int where 0 <= it <= 120

test "whatever is on the line is discarded just when the date goes back by over a minute" (
  after: plant.Delay,
  is_crash: Bool,
  seconds: SetBack,
) {
  with_day(busy_day, limits: roomy, (edit day) => {
    day.play(after)
    if day.controller.exit_code() is none { day.stop(is_crash) }
    record = saved_record()
    on_line = Set.of(record.line.vessels.filter_map((_, vessel) => vessel.batch()?.order.id))

    // The restart takes a second. records.tests has the exact limit.
    set_back = 1s * seconds + 500ms
    move_clock(record.saved_at - set_back - 1s - Clock.now())
    day.restart()

    lost = if set_back > 1m { on_line } else { Set() }
    expect day.finish(5) == 5 - lost.size
    log = day.controller.stderr()
    expect lost.all(id => log.contains("{id}: discarded, because the date went back"))
    expect not log.contains("out of service")
  })
}

test "no harm comes of a power cut or a failing disk" {
  with_day([busy_day[0], busy_day[2]], (edit day) => {
    (day.referee.excuses_dumps, day.referee.excuses_delays) = (true, true)
    simulate(() => day.play(20))
    if day.controller.exit_code() is not none { day.restart() }
    _ = day.finish(2)
  })
}

test "running a finished plan again makes nothing" {
  with_day(busy_day, (edit day) => {
    expect day.finish(5) == 5
    day.restart()
    expect day.finish(5) == 5 and day.controller.stdout() == ""
  })
}

test "the next day's plan starts with the allergens that this one left" {
  with_day([busy_day[0]], (edit day) => {
    expect day.finish(1) == 1
    tomorrow = plan_json([busy_day[2]], tight)
    write_file("plan.json", tomorrow)
    expect run_command(run_line).stderr
      == "freezer-line: order B0 was already started as 200 L of peanut\n"

    write_file("plan.json", tomorrow.replace("B0", "C0"))
    day.restart()
    wait(1s)
    expect day.controller.stdout() == "P2 5 clean\nT2 4 clean\n"
    expect not run_command("status --state state").stdout.contains("B0")
  })
}
