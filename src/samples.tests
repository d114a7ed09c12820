// Values that several modules' tests share.
import ./heating { Reading }
import ./lines { Line }
import ./orders { Heating, Liters, Name, Order, Recipe }
import ./plans { Plan }
import ./protocol

pub const example: [u8] = embed "../examples/day.json"

pub fn example_plan() -> Plan {
  plans.parse(example) catch e { panic("the example is valid: {e}") }
}

pub fn minute(count: Int) -> Moment { Moment.epoch() + 1m * count }

pub fn order(id: Name, take allergens: List<Name> = [], liters: Liters = 100) -> Order {
  heating = Heating { celsius: 80, hold_seconds: 25, max_gap_seconds: 30 }
  recipe = Recipe { allergens, heating, aging_seconds: 3600, freezing_seconds: 600 }
  Order { id, liters, recipe_name: "mix", recipe }
}

pub fn hot_readings() -> List<Reading> {
  [Reading { second: 0, celsius: 80 }, Reading { second: 25, celsius: 80 }]
}

// A reply to `heat` that only just shows 80 C for 25 s, with readings 5 s apart.
pub const heated = "done 0:80 5:80 10:80 15:80 20:80 25:80"

pub fn hear(edit line: Line, replies: [Str]) {
  for text in replies {
    line.handle(protocol.parse_reply(text) else panic("that's a reply"))
  }
}

pub fn instructions(line: Line) -> List<Text> {
  line.vessels.filter_map((name, vessel) => protocol.instruction(name, vessel))
}

// B1 is pasteurized and on its way to T1. It has to be out of P1 by minute 60.
pub fn line_in_transfer() -> Line {
  var line = Line.new()
  line.follow(example_plan())
  for name in line.vessels.keys() { line.clean(name, minute(10)) }
  hear(edit line, ["P1 1 done", "T1 1 done", "T2 1 done", "F1 1 done"])
  line.start(example_plan().orders["B1"], "P1", minute(60))
  hear(edit line, ["P1 2 done", "P1 3 {heated}"])
  line.transfer("P1", "T1", minute(600))
  line
}
