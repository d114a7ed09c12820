// Watches the controller's end of the link with a stopwatch. It's written from README.md and
// NOTES.md, and shares no code with the controller. A test fails if a batch is dumped late or for
// no reason, or if an instruction isn't repeated.
//
// It only looks once a second, so it allows a second either way. main.tests has the exact times.
import ./plant { split_line }

// All in seconds.
pub data Limits { pasteurizing: Int, aging: Int, freezing: Int, retry: Int }

// An instruction that hasn't been confirmed. `batch` is none for a clean.
type Pending { number: Int, verb: Text, batch: Text?, sent_at: Int }

type Stay { batch: Text, due_at: Int }

pub type Referee {
  limits: Limits,
  // A controller that was stopped may have begun a stay before we saw it, or missed a reply.
  pub excuses_dumps: Bool = false,
  // One whose disk is failing or slow may be late with anything.
  pub excuses_delays: Bool = false,
  second: Int = 0,
  // These three are by vessel.
  numbers: Map<Text, Int> = Map(),
  pending: Map<Text, Pending> = Map(),
  stays: Map<Text, Stay> = Map(),
  // The batches that have given a reason to be dumped, and those that have been.
  spoiled: Set<Text> = Set(),
  pub readonly dumped: Set<Text> = Set(),
}

pub fn Referee.new(limits: Limits) -> Referee { Referee { limits } }

// Lets a second pass, in which the controller wrote these instructions.
pub fn Referee.see(edit self, instructions: Str) {
  @second += 1
  for _, stay in @stays {
    if stay.due_at <= @second + 1 { @spoiled.add(stay.batch) }
  }

  for text in instructions.lines() {
    (name, number, words) = split_line(text)
    @pending[name] = Pending { number, verb: words[0], batch: words.get(1), sent_at: @second }
    if @numbers.put(name, number) != number { @see_new(name, words) }
  }
}

fn Referee.see_new(edit self, name: Str, words: [Text]) {
  match words[0] {
    "fill" => @begin_stay(name, words[1])
    "transfer" => @begin_stay(words[2], words[1])
    "dump" => {
      expect @excuses_dumps or @spoiled.has(words[1])
      @dumped.add(words[1])
    }
    else => {}
  }
}

fn Referee.begin_stay(edit self, name: Str, batch: Str) {
  limit = match name[0] {
    'P' => @limits.pasteurizing
    'T' => @limits.aging
    else => @limits.freezing
  }

  @stays[name] = Stay { batch, due_at: @second + limit }
}

// This only holds while a controller is running.
pub fn Referee.expect_nothing_late(self) {
  if @excuses_delays { return }
  for _, stay in @stays {
    if stay.due_at < @second {
      expect @pending.any((_, sent) => sent.verb == "dump" and sent.batch == stay.batch)
    }
  }

  for _, sent in @pending { expect @second <= sent.sent_at + @limits.retry }
}

// These replies reach the controller. `pasteurized` has the batches whose heating was good.
pub fn Referee.hear(edit self, replies: Str, pasteurized: Set<Text>) {
  for text in replies.lines() {
    (name, number, words) = split_line(text)
    sent = copy @pending.get(name) else continue
    if sent.number != number or words[0] == "busy" { continue }

    is_done = words[0] == "done"
    if is_done { @pending.swap_remove(name) }
    if is_done and sent.verb is "transfer" | "pack" | "dump" {
      @stays.swap_remove(name)
    } else if edit @stays.get(name) is some(stay)
        and (not is_done or (sent.verb == "heat" and not pasteurized.has(stay.batch))) {
      stay.due_at = min(stay.due_at, @second)  // A failure or bad heating ends the stay now.
    }
  }
}
