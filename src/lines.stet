// The whole production line: where every vessel and every order stands.
import json { Json }
import ./allergens
import ./blames
import ./discards
import ./handover
import ./orders { Liters, Name, Order }
import ./places
import ./plans { BadPlan, Plan }
import ./protocol { Reply }
import ./rules
import ./vessels { Batch, Reason, Carryover, Vessel }

pub type Outcome = packed | discarded(Reason)
pub data Finished { recipe_name: Name, liters: Liters, outcome: Outcome }

// Each order is waiting, in a vessel or finished. A record that breaks the first three claims isn't
// read.
pub type Line {
  pub readonly vessels: Map<Name, Vessel>,
  pub readonly waiting: List<Name>,
  pub readonly finished: Map<Name, Finished>,
}
  // allow(slow-guard): The inner loop is over the vessels, of which a plant has few.
  claim places.are_apart(@vessels, @waiting, @finished)
  // allow(slow-guard): Both loops are over the vessels.
  claim places.holds_each_once(@vessels)
  claim places.transfers_agree(@vessels)
  claim every method { rules.changes_safely(old self, self) }
  // Only a reply can free a vessel, release a batch or finish an order. Only a reply or a wash can
  // clear a vessel's allergens.
  claim every method except [handle] { rules.keeps_batches(old self, self, none) }
  claim every method except [handle, wash] { rules.keeps_allergens(old self, self, none) }
  claim every method except [handle, wash] { allergens.remember_recipes(old self, self, none) }
  claim every method except [handle] { rules.releases_only_heated(old self, self, none) }
  claim every method except [handle] { rules.keeps_steps_in_order(old self, self, none) }
  claim every method except [handle] { places.finishes_as_confirmed(old self, self, none) }
  claim every method except [
    handle,
    expire,
    discard_for_date,
    follow,
    follow_carryovers,
    stop_unsafe_pours,
  ] { discards.follow_replies(old self, self, none) }
  claim every method except [follow, correct_allergens] { allergens.stay_the_same(old self, self) }
  claim every method { allergens.are_carried_on(old self, self) }
  claim every method { discards.keep_deadlines(old self, self) }
  claim every method except [follow, list_orders] { places.moves_forward(old self, self) }
  claim every method except [follow, begin_run] { blames.follow_discards(old self, self) }
  claim every method except [follow, begin_run, correct_allergens, add_carryovers] {
    if rules.pours_safely(old self) { rules.pours_safely(self) }
  }

pub Line is Json

pub fn Line.new() -> Line { Line { vessels: Map(), waiting: [], finished: Map() } }

// A dead machine that holds no batch doesn't keep the day from ending.
pub fn Line.is_done(self) -> Bool {
  @waiting.is_empty() and @vessels.all((_, vessel) => vessel.state is :empty | :cleaning_overdue)
}

pub fn Line.has_discards(self) -> Bool { @finished.any((_, made) => made.outcome is :discarded(_)) }

// Takes up a plan, which may not be the one that the line was last following. A vessel that the
// plan leaves out is still remembered, and sees out a batch that's already in it.
pub fn Line.follow(edit self, plan: Plan) {
  claim if succeeds {
    rules.has_equipment_of(self, plan) and rules.overfills_nothing(self)
  }

  claim if succeeds {
    rules.pours_safely(self) and discards.follow_equipment(old self, self)
  }

  claim if succeeds { allergens.follow_recipes(old self, self, plan.recipes) }
  claim if succeeds { blames.are_cleared(self) }
  claim if succeeds { places.has_orders_of(old self, self, plan) }
  claim if fails { identical(self, old self) }
  claim rules.distrusts_returning_vessels(old self, self)

  @check_agrees_with(plan)
  @add_new_vessels(plan)
  spec added = self
  @begin_run(plan)
  spec begun = self
  @correct_allergens(plan)
  spec corrected = self
  @stop_unsafe_pours()
  @list_orders(plan)
  proof handover.keeps_the_rules(old self, added, begun, corrected, self, plan)
}

fn Line.list_orders(edit self, plan: Plan) {
  claim identical(@vessels, old @vessels) and places.has_orders_of(old self, self, plan)

  @waiting = plan.orders.keys().filter(id => @started_as(id) is none)
  @finished.retain((id, _) => plan.orders.has(id))
}

fn Line.add_new_vessels(edit self, plan: Plan) {
  claim handover.only_adds_vessels(old self, self, plan)
  claim every name, _ in plan.vessels { @vessels.has(name) }

  for name, equipment in plan.vessels {
    invariant handover.only_adds_vessels(old self, self, plan)
    invariant every other, _ in plan.vessels { _rest.has(other) or @vessels.has(other) }

    if not @vessels.has(name) {
      @vessels[name] = Vessel.new(equipment.stage, equipment.liters)
    }
  }
}

// Gives each vessel the plan's size, clears its blames, and distrusts it if it's back in service.
fn Line.begin_run(edit self, plan: Plan) {
  claim handover.begins_run(old self, self, plan)

  for name, edit vessel in @vessels { vessel.begin_run(plan.vessels.get(name)?.liters) }
}

fn Line.correct_allergens(edit self, plan: Plan) {
  claim handover.corrects_allergens(old self, self, plan)

  for _, edit vessel in @vessels { vessel.correct(plan.recipes) }
}

// Takes in what the lots' history has traced to each vessel.
pub fn Line.follow_carryovers(edit self, carryovers: Map<Name, Carryover>) {
  claim allergens.follow_carryovers(old self, self, carryovers)
  claim rules.pours_safely(self) and discards.follow_equipment(old self, self)

  @add_carryovers(carryovers)
  spec added = self
  @stop_unsafe_pours()
  proof handover.carryovers_keep_the_rules(old self, added, self, carryovers)
}

fn Line.add_carryovers(edit self, carryovers: Map<Name, Carryover>) {
  claim handover.adds_carryovers(old self, self, carryovers)

  for name, edit vessel in @vessels { vessel.add_carryover(carryovers.get(name)) }
}

// A fill or a transfer may not have begun, so it can't be repeated once its vessel has been out of
// service, or turns out to have held another allergen. But it may have begun too, so the batch is
// dumped.
fn Line.stop_unsafe_pours(edit self) {
  claim rules.pours_safely(self) and handover.stops_unsafe_pours(old self, self)

  before = copy @vessels
  for name, edit vessel in @vessels { vessel.stop_unsafe_pour(name, before) }
}

fn Line.check_agrees_with(self, plan: Plan) {
  claim if succeeds {
    every name, equipment in plan.vessels {
      if @vessels.get(name) is some(known) {
        known.stage == equipment.stage and rules.has_room(known, equipment.liters)
      }
    }
  }

  for name, equipment in plan.vessels {
    known = @vessels.get(name) else continue
    if known.stage != equipment.stage {
      fail BadPlan { reason: "vessel {name} is on record for {known.stage.name}" }
    }

    // That fill or transfer may not have begun, and would be sent again.
    if known.batch() is some(batch)
        and batch.step is :filling | :receiving(_)
        and batch.order.liters > equipment.liters {
      order = batch.order
      fail BadPlan { reason: "vessel {name} is still to take {order.liters} L of order {order.id}" }
    }
  }

  // An id that's used again for something else would be taken for an order that's already made.
  for id, order in plan.orders {
    if @started_as(id) is some((recipe, liters))
        and (recipe != order.recipe_name or liters != order.liters) {
      fail BadPlan { reason: "order {id} was already started as {liters} L of {recipe}" }
    }
  }
}

// The recipe and the size of this order, if it's on the line or finished.
fn Line.started_as(self, id: Name) -> (Name, Liters)? {
  claim (result is not none) == (@finished.has(id) or places.is_on_line(@vessels, id))

  if @finished.get(id) is some(made) { return (made.recipe_name, made.liters) }
  for _, vessel in @vessels {
    if vessel.batch() is some(batch) and batch.order.id == id {
      return (batch.order.recipe_name, batch.order.liters)
    }
  }

  none
}

pub fn Line.clean(edit self, name: Name, deadline: Moment) {
  proved require @vessels.has(name) and @vessels[name].state is :empty
  claim discards.deadline_in(self, name) == deadline

  @vessels[name].clean(deadline)
}

// Takes in a wash by hand, which replaces any clean that's unconfirmed.
pub fn Line.wash(edit self, name: Name) {
  proved require @vessels.has(name) and @vessels[name].state is not :holding(_)
  claim allergens.follow_wash(old self, self, name)

  @vessels[name].mark_clean()
}

pub fn Line.start(edit self, order: Order, name: Name, deadline: Moment) {
  proved require @can_start(order, name)
  claim discards.deadline_in(self, name) == deadline

  @vessels[name].fill(order, deadline)
  @waiting.retain(id => id != order.id)
}

pub fn Line.can_start(self, order: Order, name: Name) -> Bool {
  vessel = @vessels.get(name) else return false
  vessel.stage is :pasteurizing and vessel.can_take(order) and @waiting.has(order.id)
}

pub fn Line.transfer(edit self, from: Name, to: Name, deadline: Moment) {
  proved require @can_transfer(from, to)
  claim discards.deadline_in(self, to) == deadline

  order = copy @vessels[from].batch()?.order else panic("the sender holds a batch")
  carried = @vessels[from].carried()
  @vessels[to].receive(order, carried, from, deadline)
  @vessels[from].send(to, deadline)
}

pub fn Line.can_transfer(self, from: Name, to: Name) -> Bool {
  sender = @vessels.get(from) else return false
  receiver = @vessels.get(to) else return false
  batch = sender.batch() else return false
  batch.step is :ready and sender.stage.next() == receiver.stage and receiver.can_take(batch.order)
}

// Discards each batch that has overstayed.
pub fn Line.expire(edit self, now: Moment) {
  claim discards.follow_deadlines(old self, self, now)
  claim discards.leave_none_overdue(self, now)

  before = copy @vessels
  for _, edit vessel in @vessels { vessel.expire(now, before) }
}

// Discards every batch. As ever, a receiver is dumped once its sender has been.
pub fn Line.discard_for_date(edit self) {
  claim discards.follow_lost_date(old self, self)

  for _, edit vessel in @vessels {
    if vessel.batch() is some(batch) and batch.step is not (:receiving(_) | :dumping(_, _)) {
      vessel.discard(:date_went_back)
    }
  }
}

pub fn Line.next_deadline(self) -> Moment? {
  // Nothing is overdue any sooner.
  claim every time: Moment {
    if not (result is some(next) and next <= time) { discards.leave_none_overdue(self, time) }
  }

  @vessels.filter_map((_, vessel) => vessel.deadline()).min()
}

// Whether a reply is to its vessel's latest instruction.
pub fn Line.is_current(self, reply: Reply) -> Bool {
  @vessels.get(reply.vessel) is some(vessel) and vessel.number == reply.number
}

pub fn Line.handle(edit self, reply: Reply) {
  claim rules.keeps_batches(old self, self, reply)
  claim rules.keeps_allergens(old self, self, reply)
  claim allergens.remember_recipes(old self, self, reply)
  claim rules.releases_only_heated(old self, self, reply)
  claim rules.keeps_steps_in_order(old self, self, reply)
  claim places.finishes_as_confirmed(old self, self, reply)
  claim discards.follow_replies(old self, self, reply)
  claim rules.acts_on(old self, self, reply)

  if not @is_current(reply) { return }
  match reply.answer {
    :busy => {}
    :done(readings) => {
      if @vessels[reply.vessel].confirm(readings) is some(emptied) {
        pass_on(edit @vessels, edit @finished, emptied)

        // The batch is still in its receiver, if it had one.
        prove @finished.has(emptied.order.id) or places.is_on_line(@vessels, emptied.order.id)
      }
    }
    :failed(_) => @vessels[reply.vessel].handle_failure(reply.vessel)
  }
}

// Follows a batch that has just left a vessel. It isn't a method, since the line's claims don't
// hold until it's done.
inline fn pass_on(
  edit vessels: Map<Name, Vessel>,
  edit finished: Map<Name, Finished>,
  emptied: Batch,
) {
  order = emptied.order
  match emptied.step {
    :sending(receiver) => vessels[receiver].start_work()
    // Only now is it certain that no more mix will reach the receiver.
    :dumping(reason, some(receiver)) => vessels[receiver].discard(reason)
    :dumping(reason, none) => finished[order.id] = Finished.new(order, :discarded(reason))
    :packing => finished[order.id] = Finished.new(order, :packed)
    :filling | :receiving(_) | :working | :ready => panic("that step doesn't empty a vessel")
  }
}

fn Finished.new(order: Order, take outcome: Outcome) -> Finished {
  Finished { recipe_name: order.recipe_name, liters: order.liters, outcome }
}
