// One vessel: what's in it, what it has held, and what its machine has been told to do.
import json { Json }
import ./allergens
import ./blames
import ./discards
import ./handover
import ./heating { Reading }
import ./orders { Liters, Name, Order, Recipe, Stage }

// Why a batch is discarded.
pub type Reason =
  | overstayed(Stage)
  | underheated
  | machine_failed(Name)
  | date_went_back
  // In these two, the vessel is the one that the batch was on its way into.
  | out_of_service(Name)
  | lacks_allergen(vessel: Name, allergen: Name)

pub type Step =
  | filling                // A pasteurizer is drawing raw mix.
  | receiving(from: Name)  // The vessel before this one is sending it the batch.
  | working                // It's heating, aging or freezing.
  | ready                  // The batch is waiting for a vessel of the next stage.
  | sending(to: Name)
  | packing
  // If a transfer was cut short, `receiver` has part of the batch, and has to be dumped next.
  | dumping(reason: Reason, receiver: Name?)

pub data Batch { order: Order, step: Step, deadline: Moment }

pub type State = empty | cleaning(deadline: Moment) | cleaning_overdue | holding(Batch)

// The allergens that have been traced to a vessel: those that earlier batches left in it, and those
// that its present batch carries.
pub data Carryover { left: List<Name>, carried: List<Name> }

// A vessel that's blamed for this many batches in a row is out of service until the next run.
const max_blames = 2

pub type Vessel {
  pub readonly stage: Stage,
  // This is none while the vessel is out of service.
  pub readonly capacity: Liters?,
  // The allergens that it has held since it was last cleaned, or none if that isn't known.
  pub readonly residue: List<Name>?,
  // What its batch has carried here from other vessels. These join `residue` as the batch leaves,
  // so that they can't stop its own transfer.
  pub readonly brought_in: List<Name> = [],
  // The recipes of the batches that have left it since it was last cleaned, with their allergens.
  pub readonly past_recipes: Map<Name, List<Name>> = Map(),
  // Whether that's all of them. A record from before past recipes has none.
  pub readonly is_past_known: Bool = false,
  pub readonly state: State,
  // The number of its latest instruction. A reply to any other is out of date.
  pub readonly number: Size,
  // How many batches it's been blamed for in this run, since it last passed one on or packed one.
  pub readonly blames: Size = 0,
}

pub Vessel is Json

pub fn Vessel.new(stage: Stage, capacity: Liters) -> Vessel {
  Vessel { stage, capacity, residue: none, state: :empty, number: 0 }
}

pub fn Vessel.fits(self, order: Order) -> Bool {
  @capacity is some(liters) and order.liters <= liters
}

pub fn Vessel.is_clean_for(self, order: Order) -> Bool {
  @is_past_known and @residue is not none and @foreign_allergen(order) is none
}

// An allergen that it's known to have held, and that this order's mix lacks.
fn Vessel.foreign_allergen(self, order: Order) -> Name? {
  held = try @residue
  copy held.first_where(allergen => not order.recipe.allergens.has(allergen))
}

pub fn Vessel.can_take(self, order: Order) -> Bool {
  @state is :empty and @fits(order) and @is_clean_for(order)
}

// Nobody knows what a vessel was used for while it was out of service. So a clean that's still
// unconfirmed gets a new number, or the machine could answer for one that it did before then.
pub fn Vessel.begin_run(edit self, capacity: Liters?) {
  claim handover.has_begun_run(old self, self, capacity)

  if @capacity is none {
    @residue = none
    if capacity is not none and @state is :cleaning(_) | :cleaning_overdue { @number += 1 }
  }

  @capacity = capacity
  @blames = 0
}

// An allergen that a plan adds to a recipe was always in it. One that it removes stays.
pub fn Vessel.correct(edit self, recipes: Map<Name, Recipe>) {
  claim handover.is_only_corrected(old self, self, recipes)

  // Both ends of a transfer get the very same list.
  claim if old @state is :holding(earlier) and @state is :holding(later) {
    had = earlier.order.recipe.allergens
    later.order.recipe.allergens == match recipes.get(earlier.order.recipe_name) {
      some(recipe) => union(had, recipe.allergens)
      none => had
    }
  }

  if edit @residue is some(held) {
    for name, recipe in recipes {
      invariant every allergen: Name {
        held.has(allergen)
          == ((old @residue else []).has(allergen) or any other, listed in recipes {
            not _rest.has(other)
              and allergens.has_held(old self, other)
              and listed.allergens.has(allergen)
          })
      }

      if @past_recipes.has(name)
          or (@state is :holding(batch) and batch.order.recipe_name == name) {
        held = union(held, recipe.allergens)
      }
    }
  }

  for name, edit known in @past_recipes {
    if recipes.get(name) is some(recipe) { known = union(known, recipe.allergens) }
  }

  if edit @state is :holding(batch) and recipes.get(batch.order.recipe_name) is some(recipe) {
    batch.order.recipe.allergens = union(batch.order.recipe.allergens, recipe.allergens)
  }
}

pub fn Vessel.add_carryover(edit self, carryover: Carryover?) {
  claim handover.only_gains_carryover(old self, self, carryover)

  gained = carryover else return
  if edit @residue is some(held) { held = union(held, gained.left) }
  @brought_in = union(@brought_in, gained.carried)
}

// All that its batch would carry into another vessel.
pub fn Vessel.carried(self) -> List<Name> { union(@brought_in, @residue else []) }

fn union(take known: List<Name>, listed: [Name]) -> List<Name> {
  claim every allergen: Name {
    result.has(allergen) == ((old known).has(allergen) or listed.has(allergen))
  }

  missing = listed.filter(allergen => not known.has(allergen))
  known + missing
}

// Each recipe that it's known to have held since it was last cleaned, with its allergens.
pub fn Vessel.recipes(self) -> Map<Name, List<Name>> {
  var recipes = @past_recipes
  if @batch() is some(batch) {
    recipes[batch.order.recipe_name] = batch.order.recipe.allergens
  }

  recipes
}

pub fn Vessel.clean(edit self, deadline: Moment) {
  proved require @state is :empty

  @state = :cleaning(deadline)
  @number += 1
}

// Its machine has confirmed a clean, or it has been washed by hand.
pub fn Vessel.mark_clean(edit self) {
  @state = :empty
  @residue = []
  @past_recipes = Map()
  @is_past_known = true
}

pub fn Vessel.fill(edit self, order: Order, deadline: Moment) {
  proved require @can_take(order) and @stage is :pasteurizing

  @admit(Batch { order, step: :filling, deadline })
  @number += 1
}

// A transfer is the sender's instruction, so the receiver's machine isn't told anything.
pub fn Vessel.receive(
  edit self,
  order: Order,
  take carried: List<Name>,
  from: Name,
  deadline: Moment,
) {
  proved require @can_take(order)

  @admit(Batch { order, step: :receiving(from), deadline })
  @brought_in = carried
}

fn Vessel.admit(edit self, take batch: Batch) {
  proved require @can_take(batch.order)

  @residue = batch.order.recipe.allergens  // These include all that it has held before.
  @state = :holding(batch)
}

// During a transfer the batch is in both vessels, so the earlier of their deadlines applies.
pub fn Vessel.send(edit self, to: Name, receiver_deadline: Moment) {
  edit batch = @batch() else panic("only a vessel that holds a batch can send one")
  batch.deadline = min(batch.deadline, receiver_deadline)
  @instruct(:sending(to))
}

pub fn Vessel.start_work(edit self) {
  proved require @batch()?.step is some(:filling | :receiving(_))

  @instruct(:working)
}

// The vessel goes on holding the batch until its machine confirms the dump.
pub fn Vessel.discard(edit self, reason: Reason) {
  receiver: Name? = if @batch()?.step is some(:sending(to)) { to } else { none }
  @instruct(:dumping(reason, receiver))
}

fn Vessel.discard_with_blame(edit self, reason: Reason) {
  @discard(reason)
  @blames += 1
  if @blames >= max_blames { @capacity = none }
}

// Discards the batch if the vessel that it's being poured into couldn't be given it now. `name` is
// this vessel's name in `all`.
pub fn Vessel.stop_unsafe_pour(edit self, name: Name, all: Map<Name, Vessel>) {
  claim discards.is_stopped_if_unfit(all, name, old self, self)
  claim handover.is_only_instructed(old self, self)

  batch = copy @batch() else return
  target = match batch.step {
    :filling => name
    :sending(to) => to
    :receiving(_) | :working | :ready | :packing | :dumping(_, _) => return
  }

  into = all[target]
  if not into.fits(batch.order) or into.residue is none {
    @discard(:out_of_service(target))
  } else if into.foreign_allergen(batch.order) is some(allergen) {
    @discard(:lacks_allergen(target, allergen))
  }
}

pub fn Vessel.batch(self) -> edit Batch? {
  if edit @state is :holding(batch) { batch } else { none }
}

fn Vessel.instruct(edit self, take step: Step) {
  edit batch = @batch() else panic("only a vessel that holds a batch has steps")
  batch.step = step
  @number += 1
}

// When `expire` next has something to do. A receiver has no deadline of its own, since it mustn't
// be dumped while the sender may still be pumping into it.
pub fn Vessel.deadline(self) -> Moment? {
  match @state {
    :empty | :cleaning_overdue => none
    :cleaning(deadline) => deadline
    :holding(batch) => if batch.step is :receiving(_) | :dumping(_, _) {
      none
    } else {
      batch.deadline
    }
  }
}

// `all` has the vessel that this one is sending its batch to, if there is one.
pub fn Vessel.expire(edit self, now: Moment, all: Map<Name, Vessel>) {
  claim discards.expires(all, old self, self, now) and blames.is_judged(old self, self)

  deadline = @deadline() else return
  if now < deadline { return }
  if @state is :cleaning(_) {
    @state = :cleaning_overdue
  } else if @batch()?.step is some(:sending(to))
      and all[to].batch() is some(received)
      and received.deadline <= deadline {
    @discard_with_blame(:overstayed(all[to].stage))
  } else if @batch()?.step is some(:ready) {
    @discard(:overstayed(@stage))  // It was waiting for another vessel.
  } else {
    @discard_with_blame(:overstayed(@stage))
  }
}

// The machine has done its latest instruction. Returns the batch, if that emptied the vessel.
pub fn Vessel.confirm(edit self, readings: [Reading]) -> Batch? {
  if @state is :cleaning(_) | :cleaning_overdue { @mark_clean() }

  batch = copy try @batch()
  match batch.step {
    :receiving(_) | :ready => {}  // It has no instruction, so this is a repeated reply.
    :filling => @start_work()
    :working => @finish_work(batch, readings)
    :sending(_) | :packing | :dumping(_, _) => {
      @state = :empty
      if edit @residue is some(held) { held = union(held, @brought_in) }
      @brought_in = []
      @past_recipes[batch.order.recipe_name] = batch.order.recipe.allergens
      if batch.step is not :dumping(_, _) { @blames = 0 }
      return batch
    }
  }

  none
}

fn Vessel.finish_work(edit self, batch: Batch, readings: [Reading]) {
  if @stage is :pasteurizing and not heating.is_met(batch.order.recipe.heating, readings) {
    @discard_with_blame(:underheated)
  } else if @stage is :freezing {
    @instruct(:packing)
  } else {
    @state = :holding(Batch { ..batch, step: :ready })
  }
}

// The machine couldn't do its latest instruction. A clean or a dump stays in force, since there's
// nothing else to do with the vessel.
pub fn Vessel.handle_failure(edit self, name: Name) {
  if @batch()?.step is some(:filling | :working | :sending(_) | :packing) {
    @discard_with_blame(:machine_failed(name))
  }
}
