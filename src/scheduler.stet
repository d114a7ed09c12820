// Decides which batch gets which vessel, and when a new order starts.
//
// Bookings are worked out afresh on every call, so there are none to undo when a batch is discarded
// or a machine goes quiet.
import ./discards { deadline_for }
import ./lines { Line }
import ./orders { Name, Order, Stage }
import ./plans { Plan }
import ./rules
import ./vessels { Batch, Vessel }

type Round { plan: read Plan, now: Moment, booked: Set<Name> = Set() }

// Starts every clean, transfer and fill that's worth starting now. Batches on the line choose their
// vessels before new orders do.
pub fn schedule(edit line: Line, plan: Plan, now: Moment) {
  claim if rules.pours_safely(old line) { rules.pours_safely(line) }
  claim before Line.start(was, _, name, deadline) {
    deadline == deadline_for(was, name, plan.limits, now)
  }

  claim before Line.transfer(was, _, to, deadline) {
    deadline == deadline_for(was, to, plan.limits, now)
  }

  claim before Line.clean(_, _, deadline) {
    deadline == now + Duration.from_seconds(plan.limits.cleaning_seconds)
  }

  var round = Round { plan, now }
  round.move_batches(edit line, :aging, :freezing)
  round.move_batches(edit line, :pasteurizing, :aging)
  round.start_orders(edit line)
}

fn Round.move_batches(edit self, edit line: Line, stage: Stage, next: Stage) {
  for (from, batch) in @queue(line, stage) {
    to = @book(edit line, next, batch.order) else continue
    if line.can_transfer(from, to) { line.transfer(from, to, @now + @plan.limits.stay(next)) }
  }
}

// The batches of a stage that still need their next vessel, most urgent first. One that's still
// aging gives way to any that's ready. One that's still heating doesn't, so that it keeps the tank
// that it was started for.
fn Round.queue(self, line: Line, stage: Stage) -> List<(Name, Batch)> {
  claim every later in 0..result.size {
    every earlier in 0..later { not outranks(result[later].1, result[earlier].1, stage) }
  }

  var queue = List<(Name, Batch)>()
  for name, vessel in line.vessels {
    batch = vessel.batch() else continue
    if vessel.stage == stage and batch.step is :filling | :working | :ready {
      queue.push((name, batch))
    }
  }

  queue.sorted_by(((_, batch)) => {
    gives_way = stage is :aging and batch.step is not :ready
    position = @plan.orders.position(batch.order.id) else -1  // An earlier plan's orders go first.
    (gives_way, batch.deadline, position)
  })
}

spec fn outranks(batch: Batch, other: Batch, stage: Stage) -> Bool {
  is_ready = batch.step is :ready
  if stage is :aging and is_ready != (other.step is :ready) { return is_ready }
  batch.deadline < other.deadline
}

// Hot mix can't wait long, so an order starts only when a tank is standing ready for it.
fn Round.start_orders(edit self, edit line: Line) {
  for id in copy line.waiting {
    if not line.vessels.any((name, vessel) => @is_open(name, vessel, :aging)) { return }
    order = @plan.orders[id]

    // An order that may never start mustn't book vessels that the next could use.
    if Stage.all.any(stage => count_working(line, stage, order) == 0) { continue }
    tank = @book(edit line, :aging, order) else continue
    pasteurizer = @book(edit line, :pasteurizing, order) else continue
    if line.vessels[tank].can_take(order)
        and line.can_start(order, pasteurizer)
        and @can_freeze_in_time(line, order) {
      line.start(order, pasteurizer, @now + @plan.limits.stay(:pasteurizing))
    }
  }
}

// Estimates whether the working freezers can get through the batches on the line before this order
// would overstay in its tank. It allows for a clean after each of them.
fn Round.can_freeze_in_time(self, line: Line, order: Order) -> Bool {
  var backlog = 0s
  for _, vessel in line.vessels {
    if is_stuck(line, vessel) { continue }
    if vessel.batch() is some(batch) and batch.step is not :receiving(_) {
      backlog += batch.order.recipe.time_in(:freezing) + @cleaning_limit()
    }
  }

  freezers = count_working(line, :freezing, order)
  freezers > 0 and order.recipe.time_in(:aging) + backlog / freezers < @plan.limits.stay(:aging)
}

// The vessels of this stage that could take the order, now or once they're free.
fn count_working(line: Line, stage: Stage, order: Order) -> Int {
  line.vessels.count((_, vessel) => {
    vessel.stage == stage and vessel.fits(order) and not is_stuck(line, vessel)
  })
}

// Whether a vessel is waiting on a machine that may never answer. For a receiver, that's its
// sender's.
fn is_stuck(line: Line, vessel: Vessel) -> Bool {
  batch = vessel.batch() else return vessel.state is :cleaning_overdue
  step = if batch.step is :receiving(from) { line.vessels[from].batch()?.step } else { batch.step }
  step is some(:dumping(_, _))
}

// Books the vessel that can take this order soonest, or the smallest of several, and starts
// cleaning it if it needs that.
fn Round.book(edit self, edit line: Line, stage: Stage, order: Order) -> Name? {
  claim if result is some(name) { line.vessels.get(name)?.stage == stage }

  candidates = line.vessels.keys().filter(name => {
    @is_open(name, line.vessels[name], stage) and line.vessels[name].fits(order)
  })

  best = copy try candidates.min_by(name => {
    vessel = line.vessels[name]
    liters = vessel.capacity else panic("a vessel that fits is in service")
    (not vessel.can_take(order), vessel.state is not :cleaning(_), liters)
  })

  @booked.add(best)
  if line.vessels[best].state is :empty and not line.vessels[best].is_clean_for(order) {
    line.clean(best, @now + @cleaning_limit())
  }

  best
}

// Nothing waits for a vessel whose cleaning is overdue.
fn Round.is_open(self, name: Name, vessel: Vessel, stage: Stage) -> Bool {
  vessel.stage == stage
    and vessel.capacity is not none
    and vessel.state is :empty | :cleaning(_)
    and not @booked.has(name)
}

fn Round.cleaning_limit(self) -> Duration { Duration.from_seconds(@plan.limits.cleaning_seconds) }
