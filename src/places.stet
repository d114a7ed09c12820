// The rules about where each order is. Like those in rules.stet, they read only fields.
import ./lines { Finished, Line }
import ./orders { Name }
import ./plans { Plan }
import ./protocol { Reply }
import ./rules
import ./vessels { Vessel }

// The vessel that this one has been told to pump its batch into, until it confirms that it's empty.
pub spec fn receiver_of(vessel: Vessel) -> Name? {
  :holding(batch) = vessel.state else return none
  match batch.step {
    :sending(to) => to
    :dumping(_, receiver) => receiver
    :filling | :receiving(_) | :working | :ready | :packing => none
  }
}

pub spec fn sender_of(vessel: Vessel) -> Name? {
  if vessel.state is :holding(batch) and batch.step is :receiving(from) { from } else { none }
}

// Both ends have the same batch, and the sender is out of time no later than the receiver is.
spec fn ends_agree(from: Name, sender: Vessel, receiver: Vessel) -> Bool {
  sender.state is :holding(sent)
    and receiver.state is :holding(received)
    and sender_of(receiver) == from
    and received.order == sent.order
    and sent.deadline <= received.deadline
}

pub spec fn transfers_agree(vessels: Map<Name, Vessel>) -> Bool {
  (every name, vessel in vessels {
    if receiver_of(vessel) is some(to) {
      vessels.get(to) is some(receiver) and ends_agree(name, vessel, receiver)
    }
  })
    and every name, vessel in vessels {
      if sender_of(vessel) is some(from) {
        vessels.get(from) is some(sender) and receiver_of(sender) == name
      }
    }
}

pub spec fn id_in(vessel: Vessel) -> Name? {
  if vessel.state is :holding(batch) { batch.order.id } else { none }
}

pub spec fn is_on_line(vessels: Map<Name, Vessel>, id: Name) -> Bool {
  any _, vessel in vessels { id_in(vessel) == id }
}

// An order is only in two vessels while one of them is pumping it into the other.
pub spec fn holds_each_once(vessels: Map<Name, Vessel>) -> Bool {
  every name, vessel in vessels {
    every other_name, other in vessels {
      if id_in(vessel) is some(id) and id_in(other) == id and name != other_name {
        receiver_of(vessel) == other_name or receiver_of(other) == name
      }
    }
  }
}

// No order is more than one of waiting, on the line and finished.
pub spec fn are_apart(
  vessels: Map<Name, Vessel>,
  waiting: [Name],
  finished: Map<Name, Finished>,
) -> Bool {
  (every id in waiting { not finished.has(id) }) and every _, vessel in vessels {
    if id_in(vessel) is some(id) { not waiting.has(id) and not finished.has(id) }
  }
}

// An order only goes from waiting to the line, and from there to finished, where it stays. So none
// is lost, and none is started again.
pub spec fn moves_forward(before: Line, after: Line) -> Bool {
  (every id in before.waiting { after.waiting.has(id) or is_on_line(after.vessels, id) })
    and (every id in after.waiting { before.waiting.has(id) })
    and (every _, was in before.vessels {
      if id_in(was) is some(id) { is_on_line(after.vessels, id) or after.finished.has(id) }
    })
    and (every _, now in after.vessels {
      if id_in(now) is some(id) { before.waiting.has(id) or is_on_line(before.vessels, id) }
    })
    and every id, made in before.finished { after.finished.get(id) == made }
}

// An order is only finished when `reply` confirms its pack or its last dump, and is recorded as
// that.
pub spec fn finishes_as_confirmed(before: Line, after: Line, reply: Reply?) -> Bool {
  every id, made in after.finished {
    before.finished.has(id)
      or (reply is some(heard)
        and before.vessels.get(heard.vessel) is some(was)
        and rules.confirms(reply, heard.vessel, was)
        and ends_as(was, id, made))
  }
}

spec fn ends_as(vessel: Vessel, id: Name, made: Finished) -> Bool {
  :holding(batch) = vessel.state else return false
  batch.order.id == id
    and batch.order.recipe_name == made.recipe_name
    and batch.order.liters == made.liters
    and match made.outcome {
      :packed => batch.step is :packing
      :discarded(reason) => batch.step is :dumping(why, none) and why == reason
    }
}

// Each of the plan's orders waits, unless it has been started before, and no other order does.
pub spec fn has_orders_of(before: Line, after: Line, plan: Plan) -> Bool {
  (every id, _ in plan.orders {
    after.finished.get(id) == before.finished.get(id)
      and (after.waiting.has(id) or is_on_line(after.vessels, id) or after.finished.has(id))
  }) and every id in after.waiting { plan.orders.has(id) }
}
