// Generated runs whose plans add and remove allergens, or leave recipes out. A model follows the
// instructions, and knows which batches each vessel has really held.
import json { Json }
import ./lines { Line }
import ./orders { Name, Recipe }
import ./plans { Equipment, Limits, Plan }
import ./plant { split_line }
import ./samples { example_plan, hear, instructions, minute, order }
import ./scheduler

type Flavor = swirl | vanilla | sorbet
data Label { has_egg: Bool, has_peanut: Bool }

fn Label.allergens(self) -> List<Name> {
  var allergens = List<Name>()
  if @has_egg { allergens.push("egg") }
  if @has_peanut { allergens.push("peanut") }
  allergens
}

type Rounds = Int where 0 <= it <= 12

// A flavor with no label is left out of the plan. In each round, every machine does its job.
data Run { labels: [Label?; 3], orders: [Flavor; 2], rounds: Rounds }

data PlanFile is Json {
  vessels: Map<Name, Equipment>,
  recipes: Map<Text, Recipe> = Map(),
  orders: List<OrderEntry> = [],
  limits: Limits,
}

data OrderEntry { id: Text, recipe: Text, liters: Int }

// The plan has the example's vessels and limits.
fn Run.plan(self, number: Int) -> Plan {
  var file = PlanFile { vessels: example_plan().vessels, limits: example_plan().limits }
  for flavor in Flavor.all {
    label = @labels[Int(flavor)] else continue
    file.recipes[flavor.name] = order("B", label.allergens()).recipe
  }

  for i, flavor in @orders {
    if file.recipes.has(flavor.name) {
      file.orders.push(OrderEntry { id: "B{number}-{i}", recipe: flavor.name, liters: 100 })
    }
  }

  plans.parse(json.encode(file)) catch e { panic("that plan is valid: {e}") }
}

// What's really in a batch, as far as any plan has told.
data Mix { flavor: Text, allergens: Set<Name> }

// `held` has the batches that each vessel has held since it was cleaned, once it has been.
type Model { mixes: Map<Text, Mix> = Map(), held: Map<Text, List<Text>> = Map() }

fn Model.correct(edit self, run: Run) {
  for _, edit mix in @mixes {
    flavor = Flavor.from_name(mix.flavor) else panic("it's one of ours")
    if run.labels[Int(flavor)] is some(label) { mix.allergens.extend(label.allergens()) }
  }
}

fn Model.is_safe(self, vessel: Str, allergens: Set<Name>) -> Bool {
  @held.get(vessel) is some(batches) and batches.all(id => allergens.has_all(@mixes[id].allergens))
}

// The batch that this instruction pours, and the vessel that it goes into.
fn pour_of(instruction: Str) -> (Text, Text)? {
  (name, _, words) = split_line(instruction)
  match words[0] {
    "fill" => (words[1], name)
    "transfer" => (words[1], words[2])
    else => none
  }
}

// A pour may begin as soon as it's been ordered.
fn Model.see(edit self, standing: [Text], plan: Plan) {
  for (id, vessel) in standing.filter_map(text => pour_of(text)) {
    if not @mixes.has(id) {
      made = plan.orders[id]
      @mixes[id] = Mix { flavor: made.recipe_name, allergens: Set.of(made.recipe.allergens) }
    }

    expect @is_safe(vessel, @mixes[id].allergens)
    @held[vessel].push_unique(id)
  }
}

// The line knows neither less nor more than the model does.
fn Model.expect_same_as(self, line: Line) {
  for name, vessel in line.vessels {
    if vessel.batch() is some(batch) {
      expect Set.of(batch.order.recipe.allergens) == @mixes[batch.order.id].allergens
    }

    if vessel.state is not :empty { continue }
    for (has_egg, has_peanut) in [(false, false), (false, true), (true, false), (true, true)] {
      allergens = Label { has_egg, has_peanut }.allergens()
      expect vessel.can_take(order("B", allergens)) == @is_safe(name, Set.of(allergens))
    }
  }
}

test "mix only goes where it's safe, by all that any plan has said of a recipe" (runs: [Run; 6]) {
  var line = Line.new(), model = Model {}
  for number, run in runs {
    plan = run.plan(number)
    before = instructions(line)
    line.follow(plan)
    model.correct(run)

    // Only a pour that has become unsafe is given up.
    for text in before {
      is_unsafe =
        pour_of(text) is some((id, vessel)) and not model.is_safe(vessel, model.mixes[id].allergens)
      expect instructions(line).has(text) != is_unsafe
    }

    for round in 0..=run.rounds {
      scheduler.schedule(edit line, plan, minute(0))
      model.see(instructions(line), plan)
      model.expect_same_as(line)
      if round == run.rounds { break }
      for text in instructions(line) {
        (name, instruction, words) = split_line(text)
        if words[0] == "clean" { model.held[name] = [] }
        hear(edit line, ["{name} {instruction} done 0:80 25:80"])
      }
    }
  }
}
