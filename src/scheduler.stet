// Decides which batch gets which vessel, and when a new order starts.
//
// Bookings are worked out afresh on every call, so there are none to undo when a batch is discarded
// or a machine goes quiet.
import ./discards { deadline_for }
import ./lines { Line }
import ./orders { Name, Order, Stage }
import ./plans { Plan }
import ./rules
import ./vessels { Batch, Vessel }

type Round { plan: read Plan, now: Moment, booked: Set<Name> = Set() }

// Starts every clean, transfer and fill that's worth starting now. Batches on the line choose their
// vessels before new orders do.
pub fn schedule(edit line: Line, plan: Plan, now: Moment) {
  claim if rules.pours_safely(old line) { rules.pours_safely(line) }
  claim before Line.start(was, _, name, deadline) {
    deadline == deadline_for(was, name, plan.limits, now)
  }

  claim before Line.transfer(was, _, to, deadline) {
    deadline == deadline_for(was, to, plan.limits, now)
  }

  claim before Line.clean(_, _, deadline) {
    deadline == now + Duration.from_seconds(plan.limits.cleaning_seconds)
  }

  var round = Round { plan, now }
  round.move_batches(edit line, :aging, :freezing)
  round.move_batches(edit line, :pasteurizing, :aging)
  round.start_orders(edit line)
}

fn Round.move_batches(edit self, edit line: Line, stage: Stage, next: Stage) {
  for (from, batch) in @queue(line, stage) {
    to = @book(edit line, next, batch.order) else continue
    if line.can_transfer(from, to) { line.transfer(from, to, @now + @plan.limits.stay(next)) }
  }
}

// The batches of a stage that still need their next vessel, most urgent first. One that's still
// aging gives way to any that's ready. One that's still heating doesn't, so that it keeps the tank
// that it was started for.
fn Round.queue(self, line: Line, stage: Stage) -> List<(Name, Batch)> {
  claim every later in 0..result.size {
    every earlier in 0..later { not outranks(result[later].1, result[earlier].1, stage) }
  }

  var queue = List<(Name, Batch)>()
  for name, vessel in line.vessels {
    batch = vessel.batch() else continue
    if vessel.stage == stage and batch.step is :filling | :working | :ready {
      queue.push((name, batch))
    }
  }

  queue.sorted_by(((_, batch)) => {
    gives_way = stage is :aging and batch.step is not :ready
    position = @plan.orders.position(batch.order.id) else -1  // An earlier plan's orders go first.
    (gives_way, batch.deadline, position)
  })
}

spec fn outranks(batch: Batch, other: Batch, stage: Stage) -> Bool {
  is_ready = batch.step is :ready
  if stage is :aging and is_ready != (other.step is :ready) { return is_ready }
  batch.deadline < other.deadline
}

// Hot mix can't wait long, so an order starts only when a tank is standing ready for it.
fn Round.start_orders(edit self, edit line: Line) {
  for id in copy line.waiting {
    if not line.vessels.any((name, vessel) => @is_open(name, vessel, :aging)) { return }
    order = @plan.orders[id]

    // An order that may never start mustn't book vessels that the next could use.
    has_vessels = Stage.all.all(
      stage => line.vessels.any((_, vessel) => is_working(line, vessel, stage, order))
    )
    if not has_vessels { continue }
    tank = @book(edit line, :aging, order) else continue
    pasteurizer = @book(edit line, :pasteurizing, order) else continue
    if line.vessels[tank].can_take(order)
        and line.can_start(order, pasteurizer)
        and @can_freeze_in_time(line, order) {
      line.start(order, pasteurizer, @now + @plan.limits.stay(:pasteurizing))
    }
  }
}

// Whether a freezer would be free before this order overstayed in its tank, if it got there now.
fn Round.can_freeze_in_time(self, line: Line, order: Order) -> Bool {
  overstays_at = @now + @plan.limits.stay(:aging)
  @first_free_turn(line, order) is some(turn) and turn < overstays_at
}

// When a freezer would be free for this order, at worst, once each earlier batch has had its turn.
// It's none if no working freezer fits the order.
fn Round.first_free_turn(self, line: Line, order: Order) -> Moment? {
  ahead = bound_for_freezers(line)
  var free_times = line.vessels.filter_map((_, vessel) => {
    if is_working(line, vessel, :freezing, order) { @free_at(vessel, ahead) } else { none }
  })

  // At worst a batch wants a freezer just as this order has aged, unless it's due before then.
  aged_at = @now + order.recipe.time_in(:aging)
  arrivals = ahead.map(batch => min(batch.due else aged_at, aged_at)).sorted()

  // Each takes the freezer that's free soonest and keeps it for the whole limit. A clean may then
  // take its own.
  for arrival in arrivals {
    edit soonest = free_times.min_by(time => time) else return none
    soonest = max(soonest, arrival) + @plan.limits.stay(:freezing) + @cleaning_limit()
  }

  free_times.min()
}

// A batch that still needs a freezer. `due` is its deadline in its tank, once it has one.
data Bound { order: Order, due: Moment? }

// One that's in transfer is counted in its receiver.
fn bound_for_freezers(line: Line) -> List<Bound> {
  line.vessels.filter_map((_, vessel) => {
    batch = try vessel.batch()
    if vessel.stage is :freezing or batch.step is :sending(_) or is_stuck(line, vessel) {
      return none
    }

    Bound { order: batch.order, due: if vessel.stage is :aging { batch.deadline } else { none } }
  })
}

// The latest that a working freezer would be ready for any of these batches.
fn Round.free_at(self, freezer: Vessel, ahead: [Bound]) -> Moment {
  match freezer.state {
    :holding(batch) => batch.deadline + @cleaning_limit()
    :cleaning(deadline) => deadline
    :empty if ahead.all(each => freezer.is_clean_for(each.order)) => @now
    :empty => @now + @cleaning_limit()
    :cleaning_overdue => panic("that freezer isn't working")
  }
}

// Whether this vessel could take the order at this stage, now or once it's free.
fn is_working(line: Line, vessel: Vessel, stage: Stage, order: Order) -> Bool {
  vessel.stage == stage and vessel.fits(order) and not is_stuck(line, vessel)
}

// Whether a vessel is waiting on a machine that may never answer. For a receiver, that's its
// sender's.
fn is_stuck(line: Line, vessel: Vessel) -> Bool {
  batch = vessel.batch() else return vessel.state is :cleaning_overdue
  step = if batch.step is :receiving(from) { line.vessels[from].batch()?.step } else { batch.step }
  step is some(:dumping(_, _))
}

// Books the vessel that can take this order soonest, or the smallest of several, and starts
// cleaning it if it needs that.
fn Round.book(edit self, edit line: Line, stage: Stage, order: Order) -> Name? {
  claim if result is some(name) { line.vessels.get(name)?.stage == stage }

  candidates = line.vessels.keys().filter(name => {
    @is_open(name, line.vessels[name], stage) and line.vessels[name].fits(order)
  })

  best = copy try candidates.min_by(name => {
    vessel = line.vessels[name]
    liters = vessel.capacity else panic("a vessel that fits is in service")
    (not vessel.can_take(order), vessel.state is not :cleaning(_), liters)
  })

  @booked.add(best)
  if line.vessels[best].state is :empty and not line.vessels[best].is_clean_for(order) {
    line.clean(best, @now + @cleaning_limit())
  }

  best
}

// Nothing waits for a vessel whose cleaning is overdue.
fn Round.is_open(self, name: Name, vessel: Vessel, stage: Stage) -> Bool {
  vessel.stage == stage
    and vessel.capacity is not none
    and vessel.state is :empty | :cleaning(_)
    and not @booked.has(name)
}

fn Round.cleaning_limit(self) -> Duration { Duration.from_seconds(@plan.limits.cleaning_seconds) }
