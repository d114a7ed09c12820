// The rules about when a vessel is blamed, and taken out of service. Like those in rules.stet, they
// read only fields.
import ./discards
import ./lines { Line }
import ./vessels { Vessel }

// A vessel answers for any instruction of its own that spoils a batch, whichever limit ran out. A
// receiver has no instruction, and nor has a vessel whose batch is waiting.
spec fn is_at_fault(was: Vessel, now: Vessel) -> Bool {
  :holding(batch) = was.state else return false
  match (batch.step, discards.reason_in(now)) {
    (:receiving(_) | :ready | :dumping(_, _), _) => false
    (_, some(:machine_failed(_) | :underheated | :overstayed(_))) => true
    else => false
  }
}

spec fn has_passed_on(was: Vessel, now: Vessel) -> Bool {
  was.state is :holding(batch) and batch.step is :sending(_) | :packing and now.state is :empty
}

// Its second blame in a row takes a vessel out of service, and nothing else changes its capacity.
pub spec fn is_judged(was: Vessel, now: Vessel) -> Bool {
  if is_at_fault(was, now) {
    now.blames == was.blames + 1
      and now.capacity == if was.blames == 0 { was.capacity } else { none }
  } else {
    now.capacity == was.capacity
      and now.blames == if has_passed_on(was, now) { 0 } else { was.blames }
  }
}

pub spec fn follow_discards(before: Line, after: Line) -> Bool {
  every name, was in before.vessels { after.vessels.get(name) is some(now) and is_judged(was, now) }
}

pub spec fn are_cleared(line: Line) -> Bool {
  every _, vessel in line.vessels { vessel.blames == 0 }
}
