// The history of every lot. It's built from entries, in the same way as they happen and as they're
// read back.
import json { Json }
import ./heating { Elapsed }
import ./holds { Hold }
import ./lines { Line, Outcome }
import ./orders { Name, Order, Stage }
import ./trails { Load, Mix, Trace, Trail }
import ./upgrades
import ./vessels { Step, Carryover }

// `adopted` is none unless a record from before lots had the batch on the line.
pub data Start { order: Order, vessel: Name, adopted: Adopted? = none }

pub Start is Json { adopted as "found" }

// How far a batch had got when it was given its lot.
pub data Adopted { stage: Stage, step: Step }

// A recipe that a vessel had held, in a record from before lots. It's traced as a lot would be.
pub data Remembered { vessel: Name, stage: Stage, mix: Mix }

// `ordered_at` is none if the instruction was already standing when its lot was adopted.
pub data Instruction { vessel: Name, number: Size, command: Text, step: Step, ordered_at: Moment? }

// The readings are one text, since there may be thousands and every start has to read past them.
// `longest_hold` is none if they were out of order.
pub data Verdict { readings: Text, has_passed: Bool, longest_hold: Elapsed? }

pub data Release { date: Moment, note: Text, holds: List<Hold> }

// A lot has one instruction at a time, so a confirmation is of its latest.
pub type Event =
  | ordered(Instruction)
  | confirmed(Moment)
  | entered(vessel: Name)  // It has been ordered into its next vessel.
  | judged(Verdict)
  | finished(Outcome)
  | released(Release)

// Lots are numbered from 1, in the order that they start.
pub type Entry =
  | started(number: Int, start: Start)
  | lot(number: Int, event: Event)
  | cleaned(vessel: Name)
  | corrected(Trace)
  // A plan listed the recipe without the allergen, after this many lots had started.
  | removed(trace: Trace, lot_count: Size)
  | remembered(Remembered)

pub Entry is Json { is_saved = true }

// Its other instructions and its readings are only kept on disk.
pub data Lot {
  start: Start,
  // Its latest vessel, and its visit there.
  vessel: Name,
  visit: Size,
  latest: Instruction? = none,
  is_pack_ordered: Bool = false,
  is_dump_ordered: Bool = false,
  // This is none while it's on the line.
  outcome: Outcome? = none,
  released: Set<Hold> = Set(),
}

pub type History {
  // A lot is known by its number, which counts from 1. Look one up with `History.lot`.
  pub readonly lots: List<Lot> = [],
  // The number of each lot that's on the line, by its order's id.
  pub readonly on_line: Map<Name, Int> = Map(),
  pub readonly trail: Trail,
  // How many lots had started when a plan last removed each allergen from its recipe.
  pub readonly removals: Map<Trace, Size> = Map(),
  // The stage and the visit of each recipe that a record from before lots remembered.
  pub readonly remembered: List<(Stage, Size)> = [],
}
  claim every lot in @lots {
    lot.visit < @trail.visits.size
      and @trail.visits[lot.visit].mix.recipe == lot.start.order.recipe_name
      and @trail.visits[lot.visit].mix.allergens == lot.start.order.recipe.allergens
  }
  claim every _, lot_count in @removals { lot_count <= @lots.size }
  claim every past in @remembered { past.1 < @trail.visits.size }

pub fn History.new() -> History { History { trail: Trail.new() } }

pub fn History.has(self, number: Int) -> Bool { 1 <= number <= @lots.size }

pub data UnknownLot { number: Int }

pub fn History.check_has(self, number: Int) {
  if not @has(number) { fail UnknownLot { number } }
}

pub fn History.lot(self, number: Int) -> read Lot {
  require @has(number)

  @lots[number - 1]
}

// What a lot has in its latest vessel.
pub fn History.load_of(self, number: Int) -> read Load {
  require @has(number)

  @trail.visits[@lot(number).visit].load
}

// Whether a plan has listed this lot's recipe without the allergen, since the lot started.
pub fn History.is_removed(self, number: Int, allergen: Name) -> Bool {
  require @has(number)

  trace = Trace { allergen, recipe: @lot(number).start.order.recipe_name }
  @removals.get(trace) is some(lot_count) and number <= lot_count
}

// Whether this entry could come next.
pub fn History.allows(self, entry: Entry) -> Bool {
  match entry {
    :started(number, start) => number == @lots.size + 1 and not @on_line.has(start.order.id)
    :lot(number, event) => @has(number) and (@lot(number).outcome is none or event is :released(_))
    :removed(_, lot_count) => lot_count <= @lots.size
    :cleaned(_) | :corrected(_) | :remembered(_) => true
  }
}

pub fn History.add(edit self, entry: Entry) {
  require @allows(entry)
  claim @lots.size == (old @lots).size + if entry is :started(_, _) { 1 } else { 0 }
  claim holds.are_kept(old self, self, entry)
  claim if entry is :corrected(trace) { holds.reaches_its_lots(self, trace) }
  claim holds.follow_removal(old self, self, entry)
  claim if entry is :cleaned(vessel) {
    not @trail.latest.has(vessel) and holds.stay_the_same(old self, self)
  }

  match entry {
    :started(number, start) => {
      came_from: List<Size> = match start.adopted {
        some(adopted) => upgrades.possible_origins(self, start.order.recipe_name, adopted.stage)
        none => []
      }

      visit = @trail.enter(start.vessel, Mix.of_order(start.order), came_from)
      @lots.push(Lot { start, vessel: start.vessel, visit })
      @on_line[start.order.id] = number
    }
    :lot(number, event) => @add_event(number, event)
    :cleaned(vessel) => @trail.clean(vessel)
    :corrected(trace) => @trail.correct(trace)
    :removed(trace, lot_count) => @removals[trace] = max(lot_count, @removals.get(trace) else 0)
    :remembered(past) => {
      came_from = upgrades.possible_origins(self, past.mix.recipe, past.stage)
      @remembered.push((past.stage, @trail.enter(past.vessel, past.mix, came_from)))
    }
  }
}

fn History.add_event(edit self, number: Int, event: Event) {
  require @has(number)
  claim @lots.size == (old @lots).size and holds.are_kept(old self, self, :lot(number, event))

  edit lot = @lots[number - 1]
  match event {
    :ordered(instruction) => {
      lot.latest = instruction
      if instruction.step is :packing { lot.is_pack_ordered = true }
      if instruction.step is :dumping(_, _) { lot.is_dump_ordered = true }
    }
    :confirmed(_) | :judged(_) => {}
    :entered(vessel) => {
      lot.visit = @trail.enter(vessel, Mix.of_order(lot.start.order), [lot.visit])
      lot.vessel = vessel
    }
    :finished(outcome) => {
      lot.outcome = outcome
      @on_line.swap_remove(lot.start.order.id)
    }
    :released(release) => lot.released.extend(release.holds)
  }
}

pub fn History.agrees_with(self, line: Line) -> Bool {
  ids = line.vessels.filter_map((_, vessel) => vessel.batch()?.order.id)
  Set.of(ids) == Set.of(@on_line.keys())
}

// The corrected allergens that the lots have carried into each vessel since its last confirmed
// clean. The line keeps track of the others itself.
pub fn History.carryovers_in(self, line: Line) -> Map<Name, Carryover> {
  var carryovers = Map<Name, Carryover>()
  for name, vessel in line.vessels {
    latest = @trail.latest.get(name) else continue
    carryovers[name] = if vessel.batch() is none {
      Carryover { left: @corrected_allergens(latest), carried: [] }
    } else {
      Carryover {
        left: @corrected_allergens(@trail.visits[latest].follows),
        carried: @corrected_allergens(latest),
      }
    }
  }

  carryovers
}

fn History.corrected_allergens(self, visit: Size?) -> List<Name> {
  at = visit else return []
  Set.of(@trail.visits[at].load.corrected.map(trace => trace.allergen)).keys()
}
