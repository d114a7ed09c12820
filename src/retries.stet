// When each instruction is sent. It's repeated until it's done, even to a machine that has said
// that it's busy, since that's how a lost `done` is recovered.
import ./lines { Line }
import ./orders { Name }
import ./protocol
import ./rules

pub type Retries { interval: Duration, attempts: Map<Name, Attempt> }

// `unanswered` counts the times that the instruction has been sent since the last reply to it.
type Attempt { number: Size, repeat_at: Moment, unanswered: Size }

// `has_gone_quiet` is true only for the first repeat of a silence.
pub data Due { vessel: Name, instruction: Text, has_gone_quiet: Bool }

pub fn Retries.new(interval: Duration) -> Retries { Retries { interval, attempts: Map() } }

// Returns the instructions that are new or due again, and counts them as sent.
pub fn Retries.take_due(edit self, line: Line, now: Moment) -> List<Due> {
  proved require rules.pours_safely(line)

  var due = List<Due>()
  for name, vessel in line.vessels {
    instruction = protocol.instruction(name, vessel) else {
      @attempts.swap_remove(name)
      continue
    }

    var unanswered = 0
    if @attempts.get(name) is some(last) and last.number == vessel.number {
      if now < last.repeat_at { continue }
      unanswered = last.unanswered
    }

    @attempts[name] = Attempt {
      number: vessel.number,
      repeat_at: now + @interval,
      unanswered: unanswered + 1,
    }

    due.push(Due { vessel: name, instruction, has_gone_quiet: unanswered == 1 })
  }

  due
}

// Notes a reply to a vessel's latest instruction. Returns true if its machine had gone quiet.
pub fn Retries.note_reply(edit self, name: Name) -> Bool {
  edit attempt = @attempts.get(name) else return false
  replace(edit attempt.unanswered, 0) > 1
}

pub fn Retries.next_repeat(self) -> Moment? {
  @attempts.map((_, attempt) => attempt.repeat_at).min()
}
