// Whole days of scheduling in generated plants, some of whose machines die for good.
import ./lines { Line }
import ./orders { Liters, Name, Order, Stage }
import ./plans { Plan }
import ./protocol
import ./samples { hear, instructions, minute, new_line, order, plan_of, vessel_name }
import ./scheduler

type Lifespan = Int where 0 <= it <= 8

// A machine with a lifespan answers that many instructions, and then no more.
data Machine { is_large: Bool, lifespan: Lifespan? }

// One machine of each stage is large, so that every order can be made.
data Bank { large: Lifespan?, other: Machine? }
data Wanted { is_large: Bool, has_egg: Bool }

fn Bank.machines(self) -> List<Machine> {
  large = Machine { is_large: true, lifespan: @large }
  if @other is some(other) { [large, other] } else { [large] }
}

fn liters(is_large: Bool) -> Liters {
  if is_large { 200 } else { 100 }
}

type Day { plan: Plan, line: Line, lifespans: Map<Name, Lifespan>, now: Moment }

fn Day.new(banks: [Bank; 3], wanted: [Wanted]) -> Day {
  orders = List.filled_by(wanted.size, i => {
    order("B{i}", if wanted[i].has_egg { ["egg"] } else { [] }, liters(wanted[i].is_large))
  })

  machines = banks.map(bank => bank.machines())
  var plan = plan_of([machines[0].size, machines[1].size, machines[2].size], orders)
  var lifespans = Map<Name, Lifespan>()
  for stage in Stage.all {
    for i, machine in machines[Int(stage)] {
      name = vessel_name(stage, i + 1)
      plan.vessels[name].liters = liters(machine.is_large)
      if machine.lifespan is some(lifespan) { lifespans[name] = lifespan }
    }
  }

  Day { plan, line: new_line(plan), lifespans, now: minute(0) }
}

// Schedules, and then has the living machines answer, or else waits for the next deadline. Returns
// false if nothing more can happen.
fn Day.step(edit self) -> Bool {
  @line.expire(@now)
  scheduler.schedule(edit @line, @plan, @now)
  replies = @line.vessels.filter_map((name, vessel) => {
    _ = try protocol.instruction(name, vessel)
    is_dead = @lifespans.get(name) is some(lifespan) and vessel.number > lifespan
    if is_dead { none } else { "{name} {vessel.number} done 0:80 25:80" }
  })

  for reply in replies { hear(edit @line, [reply]) }
  if replies.is_empty() { @now = @line.next_deadline() else return false }
  true
}

// The vessels of this stage that are large enough for the order.
fn Day.options(self, order: Order, stage: Stage) -> List<Name> {
  @plan.vessels.filter_map((name, vessel) => {
    if vessel.stage == stage and vessel.liters >= order.liters { name } else { none }
  })
}

// Whether this vessel is waiting on a machine that has run out of time.
fn Day.has_given_up_on(self, name: Name) -> Bool {
  vessel = @line.vessels[name]
  batch = vessel.batch() else return vessel.state is :cleaning_overdue
  instructions(@line).any(text => text.ends_with("dump {batch.order.id}"))
}

fn Day.is_hopeless(self, id: Name) -> Bool {
  Stage.all.any(stage => @options(@plan.orders[id], stage).all(name => @has_given_up_on(name)))
}

test "no mix is drawn that no working vessel could finish" (banks: [Bank; 3], wanted: [Wanted; 5]) {
  var day = Day.new(banks, wanted)
  loop {
    day.line.expire(day.now)
    hopeless = day.line.waiting.filter(id => day.is_hopeless(id))
    goes_on = day.step()
    expect hopeless.all(id => day.line.waiting.has(id))
    if not goes_on { break }
  }
}

test "a dead machine only holds up the orders that need it" (
  banks: [Bank; 3],
  wanted: [Wanted; 5],
) {
  var day = Day.new(banks, wanted)
  while day.step() {}
  expect day.line.waiting.all(id => day.is_hopeless(id))
}
