// The rules about deadlines, and about why a batch may be discarded. Like those in rules.stet, they
// read only fields.
import ./heating
import ./lines { Line }
import ./orders { Name, Stage }
import ./places
import ./plans { Limits }
import ./protocol { Reply }
import ./rules { confirms }
import ./vessels { Reason, Vessel }

pub spec fn reason_in(vessel: Vessel) -> Reason? {
  if vessel.state is :holding(batch) and batch.step is :dumping(reason, _) { reason } else { none }
}

// Why `reply` condemns the batch in this vessel, if it does.
spec fn cause(line: Line, reply: Reply?, name: Name, vessel: Vessel) -> Reason? {
  heard = try reply
  :holding(batch) = vessel.state else return none
  match batch.step {
    :ready | :dumping(_, _) => none
    :receiving(from) => {
      sender = try line.vessels.get(from)
      if confirms(reply, from, sender) { reason_in(sender) } else { none }
    }
    :filling | :working | :sending(_) | :packing => {
      if heard.vessel != name or heard.number != vessel.number { return none }
      match heard.answer {
        :busy => none
        :failed(_) => :machine_failed(name)
        :done(readings) => {
          was_heating = vessel.stage is :pasteurizing and batch.step is :working
          falls_short = not heating.shows_full_hold(batch.order.recipe.heating, readings)
          if was_heating and falls_short { :underheated } else { none }
        }
      }
    }
  }
}

// A batch is discarded exactly when `reply` gives cause, and for that reason.
pub spec fn follow_replies(before: Line, after: Line, reply: Reply?) -> Bool {
  every name, was in before.vessels {
    if reason_in(was) is none {
      after.vessels.get(name) is some(now) and reason_in(now) == cause(before, reply, name, was)
    }
  }
}

// A batch is discarded exactly when it was being poured into a vessel that's no longer fit for it.
pub spec fn follow_equipment(before: Line, after: Line) -> Bool {
  every name, was in before.vessels {
    after.vessels.get(name) is some(now) and is_stopped_if_unfit(after.vessels, name, was, now)
  }
}

pub spec fn is_stopped_if_unfit(
  vessels: Map<Name, Vessel>,
  name: Name,
  was: Vessel,
  now: Vessel,
) -> Bool {
  target = rules.pour_target(name, was) else return rules.has_same_job(was, now)
  :holding(batch) = now.state else return false
  into = vessels.get(target) else return false
  if rules.is_fit_for(into, batch.order) { return rules.has_same_job(was, now) }
  if into.capacity is some(liters) and batch.order.liters <= liters and into.residue is some(held) {
    reason_in(now) is some(:lacks_allergen(named, allergen))
      and named == target
      and held.has(allergen)
      and not batch.order.recipe.allergens.has(allergen)
  } else {
    reason_in(now) is some(:out_of_service(named)) and named == target
  }
}

// The stage whose limit set the deadline of this vessel's batch. In a transfer it may be the
// receiver's.
spec fn limiting_stage(vessels: Map<Name, Vessel>, vessel: Vessel) -> Stage {
  if places.receiver_of(vessel) is some(to)
      and vessels.get(to) is some(receiver)
      and vessel.state is :holding(sent)
      and receiver.state is :holding(received)
      and received.deadline <= sent.deadline {
    receiver.stage
  } else {
    vessel.stage
  }
}

// A vessel is left alone until its deadline comes. A receiver waits for its sender even then.
pub spec fn expires(vessels: Map<Name, Vessel>, was: Vessel, now: Vessel, time: Moment) -> Bool {
  match was.state {
    :cleaning(deadline) if deadline <= time => now.state is :cleaning_overdue
    :holding(batch)
      if batch.deadline <= time and batch.step is not (:receiving(_) | :dumping(_, _)) =>
        reason_in(now) is some(:overstayed(stage)) and stage == limiting_stage(vessels, was)
    else => now == was
  }
}

pub spec fn follow_deadlines(before: Line, after: Line, time: Moment) -> Bool {
  every name, was in before.vessels {
    after.vessels.get(name) is some(now) and expires(before.vessels, was, now, time)
  }
}

// Each batch that's overdue is being dumped, or is in a receiver whose sender is being dumped.
pub spec fn leave_none_overdue(line: Line, time: Moment) -> Bool {
  every _, vessel in line.vessels {
    if vessel.state is :holding(batch) and batch.deadline <= time and reason_in(vessel) is none {
      places.sender_of(vessel) is some(from)
        and line.vessels.get(from) is some(sender)
        and reason_in(sender) is not none
    }
  }
}

// Every batch is dumped, and one that already was keeps its reason. A receiver waits for its
// sender.
pub spec fn follow_lost_date(before: Line, after: Line) -> Bool {
  every name, was in before.vessels {
    after.vessels.get(name) is some(now)
      and if was.state is :holding(_) and reason_in(was) is none and places.sender_of(was) is none {
        reason_in(now) is some(:date_went_back)
      } else {
        now.state == was.state
      }
  }
}

// A batch's deadline is never put back. It's only brought forward as a transfer begins, to the
// receiver's deadline.
pub spec fn keep_deadlines(before: Line, after: Line) -> Bool {
  every name, was in before.vessels {
    if was.state is :holding(earlier) and after.vessels.get(name)?.state is some(:holding(later)) {
      if earlier.step is :ready and later.step is :sending(to) {
        after.vessels.get(to)?.state is some(:holding(received))
          and later.deadline == min(earlier.deadline, received.deadline)
      } else {
        later.deadline == earlier.deadline
      }
    }
  }
}

pub spec fn deadline_in(line: Line, name: Name) -> Moment? {
  match try line.vessels.get(name)?.state {
    :holding(batch) => batch.deadline
    :cleaning(deadline) => deadline
    :empty | :cleaning_overdue => none
  }
}

// The deadline for a batch that's sent into this vessel at `time`, by the limit for its stage.
pub spec fn deadline_for(line: Line, name: Name, limits: Limits, time: Moment) -> Moment? {
  seconds = match try line.vessels.get(name)?.stage {
    :pasteurizing => limits.pasteurizing_seconds
    :aging => limits.aging_seconds
    :freezing => limits.freezing_seconds
  }

  time + Duration.from_seconds(seconds)
}
