// Generated runs whose plans add and remove allergens, or leave recipes out. A model follows the
// instructions, and knows which batches each vessel has really held, and what they carried.
import json { Json }
import ./clerk
import ./holds
import ./inspection
import ./journals { Journal }
import ./lines { Line }
import ./lots { History, Release }
import ./orders { Name, Recipe }
import ./plans { Equipment, Limits, Plan }
import ./plant { split_line }
import ./protocol
import ./samples { example_plan, instructions, minute, order }
import ./scheduler

type Flavor = swirl | vanilla | sorbet
data Label { has_egg: Bool, has_peanut: Bool }

fn Label.allergens(self) -> List<Name> {
  var allergens = List<Name>()
  if @has_egg { allergens.push("egg") }
  if @has_peanut { allergens.push("peanut") }
  allergens
}

type Rounds = Int where 0 <= it <= 12

// A flavor with no label is left out of the plan. In each round, every machine does its job, but
// in `bad_round` the last of them fails. After the run, every lot that's held may be released.
data Run {
  labels: [Label?; 3],
  orders: [Flavor; 2],
  rounds: Rounds,
  bad_round: Rounds?,
  is_released: Bool,
}

data PlanFile is Json {
  vessels: Map<Name, Equipment>,
  recipes: Map<Text, Recipe> = Map(),
  orders: List<OrderEntry> = [],
  limits: Limits,
}

data OrderEntry { id: Text, recipe: Text, liters: Int }

// The plan has the example's vessels and limits.
fn Run.plan(self, number: Int) -> Plan {
  var file = PlanFile { vessels: example_plan().vessels, limits: example_plan().limits }
  for flavor in Flavor.all {
    label = @labels[Int(flavor)] else continue
    file.recipes[flavor.name] = order("B", label.allergens()).recipe
  }

  for i, flavor in @orders {
    if file.recipes.has(flavor.name) {
      file.orders.push(OrderEntry { id: "B{number}-{i}", recipe: flavor.name, liters: 100 })
    }
  }

  plans.parse(json.encode(file)) catch e { panic("that plan is valid: {e}") }
}

// A batch's allergens: those that any plan has listed since it started, and those that all have.
data Mix { flavor: Text, allergens: Set<Name>, always_listed: Set<Name>, started_with: Set<Name> }

// `after` has the batches that the vessel had held since it was cleaned.
data Pour { id: Text, vessel: Text, after: List<Text> }

// An allergen, and the flavor that it came from.
type Source = (Name, Text)

type Model {
  mixes: Map<Text, Mix> = Map(),
  // The batches that each vessel has held since it was cleaned, once it has been.
  held: Map<Text, List<Text>> = Map(),
  pours: List<Pour> = [],
  // What each batch carried in each of its vessels.
  carried: Map<(Text, Text), Set<Source>> = Map(),
  // Each command that has been sent, such as "pack B1".
  commands: Set<Text> = Set(),
  // The lines of `holds` that have been released.
  released: Set<Text> = Set(),
}

fn Model.correct(edit self, run: Run) {
  for _, edit mix in @mixes {
    flavor = Flavor.from_name(mix.flavor) else panic("it's one of ours")
    label = run.labels[Int(flavor)] else continue
    mix.allergens.extend(label.allergens())
    mix.always_listed.retain_all(Set.of(label.allergens()))
  }

  @retrace()
}

// Goes through every pour again, with all that's now known.
fn Model.retrace(edit self) {
  var so_far = Map<Text, Set<Source>>()
  for pour in @pours {
    mix = @mixes[pour.id]
    edit sources = so_far.get_or_insert(pour.id, Set())
    for allergen in mix.allergens { sources.add((allergen, mix.flavor)) }
    for earlier in pour.after { sources.add_all(@carried[(earlier, pour.vessel)]) }
    @carried[(pour.id, pour.vessel)] = sources
  }
}

// What the batch `own` carries doesn't count against it.
fn Model.is_safe(self, vessel: Text, allergens: Set<Name>, own: Str = "") -> Bool {
  @held.get(vessel) is some(batches) and batches.all(id => {
    allergens.has_all(@mixes[id].allergens)
      and (id == own or @carried[(id, vessel)].all(source => allergens.has(source.0)))
  })
}

// The batch that this instruction pours, and the vessel that it goes into.
fn pour_of(instruction: Str) -> (Text, Text)? {
  (name, _, words) = split_line(instruction)
  match words[0] {
    "fill" => (words[1], name)
    "transfer" => (words[1], words[2])
    else => none
  }
}

// A pour may begin as soon as it's been ordered.
fn Model.see(edit self, standing: [Text], plan: Plan) {
  for text in standing { @commands.add(split_line(text).2.join(" ")) }
  for (id, vessel) in standing.filter_map(text => pour_of(text)) {
    if not @mixes.has(id) {
      made = plan.orders[id]
      allergens = Set.of(made.recipe.allergens)
      @mixes[id] = Mix {
        flavor: made.recipe_name,
        allergens,
        always_listed: allergens,
        started_with: allergens,
      }
    }

    expect @is_safe(vessel, @mixes[id].allergens, id)
    if @held[vessel].has(id) { continue }
    @pours.push(Pour { id, vessel, after: @held[vessel] })
    @held[vessel].push(id)
    @retrace()
  }
}

// The line knows neither less nor more than the model does.
fn Model.expect_same_as(self, line: Line) {
  for name, vessel in line.vessels {
    if vessel.batch() is some(batch) {
      expect Set.of(batch.order.recipe.allergens) == @mixes[batch.order.id].allergens
    }

    if vessel.state is not :empty { continue }
    for (has_egg, has_peanut) in [(false, false), (false, true), (true, false), (true, true)] {
      allergens = Label { has_egg, has_peanut }.allergens()
      expect vessel.can_take(order("B", allergens)) == @is_safe(name, Set.of(allergens))
    }
  }
}

fn Model.holds(self, line: Line) -> List<Text> {
  var reasons = List<Text>()
  for at, id in @mixes.keys() {
    is_on_line = line.vessels.any((_, vessel) => vessel.batch()?.order.id == id)
    if not is_on_line and not @commands.has("pack {id}") { continue }
    pour = @pours.last_where(each => each.id == id) else panic("it was filled")
    mix = @mixes[id]
    for (allergen, flavor) in @carried[(id, pour.vessel)].keys().sorted() {
      expected = if flavor == mix.flavor { mix.started_with } else { mix.always_listed }
      if not expected.has(allergen) {
        reasons.push("lot {at + 1}: {id} may contain {allergen}, from {flavor}")
      }
    }

    if @commands.has("pack {id}") and @commands.has("dump {id}") {
      reasons.push("lot {at + 1}: {id} was discarded after its pack was ordered")
    }
  }

  reasons.filter(text => not @released.has(text))
}

fn listed(history: History) -> List<Text> {
  var reasons = List<Text>()
  for number in 1..=history.lots.size {
    for hold in holds.of_lot(history, number) {
      reasons.push(inspection.describe_hold(history, number, hold))
    }
  }

  reasons
}

fn release_all(edit journal: Journal) {
  for number in 1..=journal.history.lots.size {
    present = holds.of_lot(journal.history, number)
    if present.is_empty() { continue }
    journal.add(:lot(number, :released(Release { date: minute(0), note: "fine", holds: present })))
  }
}

// Whether each of the example's vessels is washed by hand after a run, if it has no batch.
data Washes { is_washed: [Bool; 4] }

fn play(runs: [Run], washes: [Washes] = []) {
  var line = Line.new(), journal = Journal.new(), model = Model {}, held = List<Text>()
  for number, run in runs {
    plan = run.plan(number)
    before = instructions(line)
    line.follow(plan)
    clerk.note_recipe_changes(edit journal, plan)
    line.follow_carryovers(journal.history.carryovers_in(line))
    model.correct(run)

    // Only a pour that has become unsafe is given up.
    for text in before {
      is_unsafe = pour_of(text) is some((id, vessel))
        and not model.is_safe(vessel, model.mixes[id].allergens, id)
      expect instructions(line).has(text) != is_unsafe
    }

    for round in 0..=run.rounds {
      scheduler.schedule(edit line, plan, minute(0))
      clerk.note_orders(edit journal, line, plan, minute(0))
      standing = instructions(line)
      model.see(standing, plan)
      model.expect_same_as(line)
      expect journal.history.agrees_with(line)

      held_before = replace(edit held, model.holds(line))
      expect listed(journal.history) == held
      arisen = journal.take_new_holds()
      logged = arisen.map(((lot, hold)) => inspection.describe_hold(journal.history, lot, hold))
      expect logged.sorted() == held.filter(text => not held_before.has(text)).sorted()

      if round == run.rounds { break }
      for text in standing {
        (name, instruction, words) = split_line(text)
        is_done = round != run.bad_round or text != standing.last()
        if is_done and words[0] == "clean" { model.held[name] = [] }
        answer = if is_done { "done 0:80 25:80" } else { "failed" }
        reply = protocol.parse_reply("{name} {instruction} {answer}") else panic("that's a reply")
        clerk.note_reply(edit journal, line, reply, minute(0))
        line.handle(reply)
      }
    }

    if run.is_released {
      release_all(edit journal)
      model.released.extend(held)
    }

    chosen = washes.get(number) else continue
    for at, name in line.vessels.keys() {
      if not chosen.is_washed[at] or line.vessels[name].state is :holding(_) { continue }
      line.wash(name)
      journal.add(:cleaned(name))
      model.held[name] = []
    }
  }
}

test "mix only goes where it's safe, by all that any plan has said of a recipe" (runs: [Run; 6]) {
  play(runs)
}

// With no cleans at first, a correction has a long way to go.
test "mix only goes where it's safe, when the first plans list no allergens" (
  early: [Run; 4],
  late: [Run; 3],
) {
  bare: Label? = Label { has_egg: false, has_peanut: false }
  play(early.map(run => Run { ..run, labels: [bare; 3] }) + late)
}

// With no cleans at first, each lot picks up something that a later plan may remove.
test "a lot is held for what it picked up, when the first plans list every allergen" (
  early: [Run; 4],
  late: [Run; 3],
) {
  full: Label? = Label { has_egg: true, has_peanut: true }
  play(early.map(run => Run { ..run, labels: [full; 3] }) + late)
}

test "a wash counts as a clean, for corrections and tracing too" (
  runs: [Run; 6],
  washes: [Washes; 5],
) {
  play(runs, washes)
}
