// Generated days in which any job may fail or run out of time. A model reads the instructions, and
// counts the batches that each vessel has spoiled in a row.
import ./lines { Line }
import ./plans { Plan }
import ./plant { split_line }
import ./samples { hear, instructions, minute, new_line, order, plan_of }
import ./scheduler

table Answer | words: Str {
  done       | "done 0:80 25:80"
  cold       | "done 0:80 25:79"
  failed     | "failed"
}

type Pick = Int where 0 <= it <= 5

// After every machine has done `progress` jobs, one of these happens.
type Event = answer(Pick, Answer) | next_deadline | new_run
data Turn { progress: Pick, event: Event }

type Day { plan: Plan, line: Line, now: Moment, spoiled: Map<Text, Int> = Map() }

// There are two vessels of each stage, and more orders than can be made.
fn Day.new() -> Day {
  plan = plan_of([2, 2, 2], List.filled_by(60, i => order("B{i}")))
  Day { plan, line: new_line(plan), now: minute(0) }
}

fn Day.is_out(self, name: Str) -> Bool { (@spoiled.get(name) else 0) >= 2 }

fn Day.schedule(edit self) {
  scheduler.schedule(edit @line, @plan, @now)
  for name, vessel in @line.vessels { expect (vessel.capacity is none) == @is_out(name) }
  for text in instructions(@line) {
    (name, _, words) = split_line(text)
    if words[0] == "fill" { expect not @is_out(name) }
    if words[0] == "transfer" { expect not @is_out(words[2]) }
  }
}

fn Day.answer(edit self, instruction: Str, answer: Answer) {
  (name, number, words) = split_line(instruction)
  hear(edit @line, ["{name} {number} {answer.words}"])
  match (words[0][..], answer) {
    ("clean" | "dump", _) => {}
    (_, :failed) | ("heat", :cold) => @spoiled.increment(name)
    ("transfer" | "pack", _) => @spoiled[name] = 0
    else => {}
  }
}

fn Day.wait_for_deadline(edit self) {
  @now = @line.next_deadline() else return
  before = instructions(@line)
  @line.expire(@now)
  for text in before {
    (name, _, words) = split_line(text)
    if words[0] is not ("clean" | "dump") and not instructions(@line).has(text) {
      @spoiled.increment(name)
    }
  }
}

fn Day.start_new_run(edit self) {
  @line.follow(@plan)
  for name, vessel in @line.vessels {
    if @is_out(name) { expect not vessel.is_clean_for(order("B")) }
  }

  @spoiled.clear()
}

test "a vessel is out of service just when it has spoiled two in a row" (turns: [Turn; 24]) {
  var day = Day.new()
  day.schedule()
  for turn in turns {
    for _ in 0..turn.progress {
      for text in instructions(day.line) { day.answer(text, :done) }
      day.schedule()
    }

    standing = instructions(day.line)
    match turn.event {
      :answer(pick, answer) => if not standing.is_empty() {
        day.answer(standing[pick % standing.size], answer)
      }
      :next_deadline => day.wait_for_deadline()
      :new_run => day.start_new_run()
    }

    day.schedule()
  }
}
