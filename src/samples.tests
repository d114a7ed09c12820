// Values that several modules' tests share.
import ./heating { Reading }
import ./lines { Line }
import ./orders { Heating, Liters, Name, Order, Recipe }
import ./plans { Plan }
import ./protocol

pub const example: [u8] = embed "../examples/day.json"

pub fn example_plan() -> Plan {
  plans.parse(example) catch e { panic("the example is valid: {e}") }
}

pub fn minute(count: Int) -> Moment { Moment.epoch() + 1m * count }

pub fn order(id: Name, take allergens: List<Name> = [], liters: Liters = 100) -> Order {
  heating = Heating { celsius: 80, hold_seconds: 25, max_gap_seconds: 30 }
  recipe = Recipe { allergens, heating, aging_seconds: 3600, freezing_seconds: 600 }
  Order { id, liters, recipe_name: "mix", recipe }
}

pub fn hot_readings() -> List<Reading> {
  [Reading { second: 0, celsius: 80 }, Reading { second: 25, celsius: 80 }]
}

pub fn hear(edit line: Line, replies: [Str]) {
  for text in replies {
    line.handle(protocol.parse_reply(text) else panic("that's a reply"))
  }
}

pub fn instructions(line: Line) -> List<Text> {
  line.vessels.filter_map((name, vessel) => protocol.instruction(name, vessel))
}
