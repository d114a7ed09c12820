// The lines that go to and from the machines. README.md describes them.
import ./heating { Elapsed, Reading }
import ./orders { Celsius, Name, Order, Stage }
import ./vessels { Vessel }

pub data Reply { vessel: Name, number: Int, answer: Answer }
pub type Answer = busy | done(List<Reading>) | failed(Text)

// The line that a vessel's machine has yet to confirm, if there is one. It depends only on what's
// saved, so a retry is the same as the first try, even after a restart.
pub fn instruction(name: Name, vessel: Vessel) -> Text? {
  "{name} {vessel.number} {try command(vessel)}"
}

pub fn command(vessel: Vessel) -> Text? {
  match vessel.state {
    :empty => none
    :cleaning(_) | :cleaning_overdue => "clean"
    :holding(batch) => match batch.step {
      :receiving(_) | :ready => none
      :filling => "fill {batch.order.id} {batch.order.recipe_name} {batch.order.liters}"
      :working => work_command(vessel.stage, batch.order)
      :sending(to) => "transfer {batch.order.id} {to}"
      :packing => "pack {batch.order.id}"
      :dumping(_, _) => "dump {batch.order.id}"
    }
  }
}

fn work_command(stage: Stage, order: Order) -> Text {
  recipe = order.recipe
  match stage {
    :pasteurizing => "heat {order.id} {recipe.heating.celsius} {recipe.heating.hold_seconds}"
    :aging => "age {order.id} {recipe.aging_seconds}"
    :freezing => "freeze {order.id} {recipe.freezing_seconds}"
  }
}

pub fn parse_reply(line: [u8]) -> Reply? {
  text = line.utf8_lossy()  // The reason for a failure may be in any encoding.
  words = text.words().list()
  [vessel, number, verb, ..] = words else return none
  details = words[3..]
  answer: Answer = match verb {
    "busy" => :busy
    "done" => :done(try parse_readings(details))
    "failed" => :failed(details.join(" "))
    else => return none
  }

  Reply { vessel: try Name.of(vessel), number: try number.to_int(), answer }
}

// One unreadable reading spoils them all, since it may have been the cold one.
fn parse_readings(words: [Str]) -> List<Reading>? {
  var readings = List<Reading>()
  for word in words {
    (second, some(celsius)) = word.cut(':') else return none
    readings.push(Reading {
      second: try Elapsed.of(try second.to_int()),
      celsius: try Celsius.read(celsius),
    })
  }

  readings
}
