// Values that several modules' tests share.
import ./heating { Reading }
import ./lines { Line }
import ./orders { Heating, Liters, Name, Order, Recipe, Stage }
import ./plans { Equipment, Plan }
import ./protocol

pub const example: [u8] = embed "../examples/day.json"

pub fn example_plan() -> Plan {
  plans.parse(example) catch e { panic("the example is valid: {e}") }
}

pub fn minute(count: Int) -> Moment { Moment.epoch() + 1m * count }

pub fn order(id: Name, take allergens: List<Name> = [], liters: Liters = 100) -> Order {
  heating = Heating { celsius: 80, hold_seconds: 25, max_gap_seconds: 30 }
  recipe = Recipe { allergens, heating, aging_seconds: 3600, freezing_seconds: 600 }
  Order { id, liters, recipe_name: "mix", recipe }
}

// Pasteurizers are P1, P2 and so on. Tanks begin with T, and freezers with F.
pub fn vessel_name(stage: Stage, number: Int) -> Name {
  match stage {
    :pasteurizing => "P{number}"
    :aging => "T{number}"
    :freezing => "F{number}"
  }
}

pub fn with_orders(plan: Plan, orders: [Order]) -> Plan {
  Plan { ..plan, orders: Map.of(orders, each => (each.id, each)) }
}

// `counts` has the number of vessels for each stage. The limits are the example's.
pub fn plan_of(counts: [Int; 3], orders: [Order], liters: Liters = 100) -> Plan {
  var vessels = Map<Name, Equipment>()
  for stage in Stage.all {
    for number in 1..=counts[Int(stage)] {
      vessels[vessel_name(stage, number)] = Equipment { stage, liters }
    }
  }

  with_orders(Plan { ..example_plan(), vessels }, orders)
}

// The line at the start of its first run, when no vessel is known to be clean.
pub fn new_line(plan: Plan) -> Line {
  var line = Line.new()
  line.follow(plan)
  line
}

// Each vessel has confirmed a clean, as its instruction 1.
pub fn clean_line(plan: Plan) -> Line {
  var line = new_line(plan)
  for name in plan.vessels.keys() {
    line.clean(name, minute(10))
    hear(edit line, ["{name} 1 done"])
  }

  line
}

pub fn hot_readings() -> List<Reading> {
  [Reading { second: 0, celsius: 80 }, Reading { second: 25, celsius: 80 }]
}

// A reply to `heat` that only just shows 80 C for 25 s, with readings 5 s apart.
pub const heated = "done 0:80 5:80 10:80 15:80 20:80 25:80"

pub fn hear(edit line: Line, replies: [Str]) {
  for text in replies {
    line.handle(protocol.parse_reply(text) else panic("that's a reply"))
  }
}

pub fn instructions(line: Line) -> List<Text> {
  line.vessels.filter_map((name, vessel) => protocol.instruction(name, vessel))
}

// B1 is pasteurized and on its way to T1. It has to be out of P1 by minute 60.
pub fn line_in_transfer() -> Line {
  var line = clean_line(example_plan())
  line.start(example_plan().orders["B1"], "P1", minute(60))
  hear(edit line, ["P1 2 done", "P1 3 {heated}"])
  line.transfer("P1", "T1", minute(600))
  line
}
