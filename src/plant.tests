// The machines, as README.md describes them, and the link to them. It's written from the spec, and
// shares no code with the controller. A test fails as soon as an instruction would do harm.

// What the link does with a line, in either direction.
pub type Delivery = prompt | lost | late(Delay) | repeated(Delay)

// How a machine gets on with an instruction. `underheats` only affects heating.
pub type Luck = fine | slow(Delay) | breaks | underheats(Shortfall)
pub type Shortfall = runs_cold | stops_early | misses_readings
pub type Delay = Int where 1 <= it <= 60

// `hold` is a multiple of `max_gap`, and more than it. All the times are in seconds.
pub data Mix {
  recipe: Text,
  liters: Int,
  allergens: List<Text>,
  celsius: Int,
  hold: Int,
  max_gap: Int,
  aging: Int,
  freezing: Int,
}

// Readings that only just meet the recipe, or only just fall short of it.
fn Mix.readings(self, shortfall: Shortfall?) -> Text {
  var seconds = List.filled_by(@hold / @max_gap + 1, i => i * @max_gap)
  if shortfall is some(:stops_early) { seconds[seconds.size - 1] -= 1 }
  if shortfall is some(:misses_readings) { seconds[1] += 1 }
  words = seconds.map(second => {
    is_cold = shortfall is some(:runs_cold) and second == @max_gap
    if is_cold { "{second}:{@celsius - 1}.99" } else { "{second}:{@celsius}" }
  })

  words.join(" ")
}

type Machine {
  liters: Int,
  allergens: List<Text> = ["sesame"],  // The controller can't know what was made before it started.
  contents: Text? = none,
  // The instruction that emptied the vessel, until a confirmation has reached the controller.
  emptied_by: Int? = none,
  number: Int = 0,
  job: Job? = none,
  answer: Text = "busy",
}

type Job { words: List<Text>, ends_at: Int, luck: Luck }
type Message { text: Text, arrives_at: Int, is_reply: Bool }

pub type Plant {
  machines: Map<Text, Machine>,
  mixes: Map<Text, Mix>,
  // These are used up from the end, and then all goes well.
  pub deliveries: List<Delivery> = [],
  pub luck: List<Luck> = [],
  // How these machines get on whenever they heat, age or freeze.
  pub defects: Map<Text, Luck> = Map(),
  // These machines stay busy with a transfer until it's replaced.
  pub stuck_pumps: Set<Text> = Set(),
  second: Int = 0,
  in_transit: List<Message> = [],
  filled: Set<Text> = Set(),
  pub readonly pasteurized: Set<Text> = Set(),
  aged: Set<Text> = Set(),
  frozen: Set<Text> = Set(),
  pub readonly packed: Set<Text> = Set(),
  pub readonly most_at_once: Int = 0,
}

// A vessel's name begins with P for a pasteurizer, T for a tank or F for a freezer.
pub fn Plant.new(vessels: [(Text, Int)], take mixes: Map<Text, Mix>) -> Plant {
  Plant { machines: Map.of(vessels, ((name, liters)) => (name, Machine { liters })), mixes }
}

pub fn Plant.is_empty(self) -> Bool { @machines.all((_, machine) => machine.contents is none) }

// Lets a second pass. Takes the controller's new instructions, and returns the replies that arrive.
pub fn Plant.tick(edit self, instructions: Str) -> Text {
  @second += 1
  for text in instructions.lines() { @post(text, is_reply: false) }
  for text in @arrivals(is_reply: false) { @obey(text) }
  for name in @machines.keys() { @finish_job(name) }

  var replies = ""
  for text in @arrivals(is_reply: true) {
    (name, number, words) = split_line(text)
    if words[0] == "done" and @machines[name].emptied_by is some(by) and by <= number {
      @machines[name].emptied_by = none
    }

    replies += "{text}\n"
  }

  batches = Set.of(@machines.filter_map((_, machine) => machine.contents))
  @most_at_once = max(@most_at_once, batches.size)
  replies
}

pub fn split_line(text: Str) -> (Text, Int, List<Text>) {
  words: List<Text> = text.words().map(word => copy word)
  (words[0], number_in(words[1]), copy words[2..])
}

fn number_in(word: Str) -> Int { word.to_int() else panic("that word is a number") }

fn Plant.post(edit self, text: Str, is_reply: Bool) {
  delays: List<Int> = match @deliveries.pop() else :prompt {
    :prompt => [0]
    :lost => []
    :late(delay) => [delay]
    :repeated(delay) => [0, delay]
  }

  for delay in delays {
    @in_transit.push(Message { text, arrives_at: @second + delay, is_reply })
  }
}

fn Plant.arrivals(edit self, is_reply: Bool) -> List<Text> {
  now = @second
  arrived =
    @in_transit.filter(message => message.is_reply == is_reply and message.arrives_at <= now)
  @in_transit.retain(message => not arrived.has(message))
  arrived.map(message => message.text)
}

fn Plant.obey(edit self, text: Str) {
  (name, number, words) = split_line(text)
  if number < @machines[name].number { return }

  tries_again = @machines[name].answer == "failed" and words[0] is "clean" | "dump"
  if number > @machines[name].number or tries_again {
    @begin(name, words)
    var luck = @luck.pop() else :fine
    if words[0] is "heat" | "age" | "freeze" and @defects.get(name) is some(defect) {
      luck = defect
    }

    usual = if words[0] is "age" | "freeze" { number_in(words[2]) } else { 1 }
    takes = if luck is :slow(delay) { usual + 1 + delay } else { usual }
    edit machine = @machines[name]
    machine.number = number
    machine.job = Job { words, ends_at: @second + takes, luck }
    machine.answer = "busy"
  }

  @post("{name} {number} {@machines[name].answer}", is_reply: true)
}

fn Plant.begin(edit self, name: Str, words: [Text]) {
  if words[0] == "clean" { return @expect_free(name) }

  batch = words[1]
  mix = copy @mixes[batch]
  given = words[2..].join(" ")
  match words[0] {
    "fill" => {
      expect name.starts_with("P") and given == "{mix.recipe} {mix.liters}"
      expect @filled.add(batch)  // No order is made twice.
      @pour(batch, name)
    }
    "transfer" => {
      expect @machines[name].contents == batch and @pasteurized.has(batch)
      expect words[2].starts_with(if @aged.has(batch) { "F" } else { "T" })
      @pour(batch, words[2])
    }
    "dump" => {
      expect (@machines[name].contents else batch) == batch
      expect not @machines.any((_, other) => other.job is some(job) and job.words.get(2) == name)
    }
    "pack" => expect @machines[name].contents == batch and @frozen.has(batch)
    else => {
      expect @machines[name].contents == batch
      expect "{words[0]} {given}" == match name[0] {
        'P' => "heat {mix.celsius}.00 {mix.hold}"
        'T' => "age {mix.aging}"
        else => "freeze {mix.freezing}"
      }
    }
  }
}

fn Plant.expect_free(self, name: Str) {
  machine = @machines[name]
  expect machine.contents is none and machine.emptied_by is none and machine.job is none
}

fn Plant.pour(edit self, batch: Str, name: Str) {
  @expect_free(name)
  mix = @mixes[batch]
  edit machine = @machines[name]
  expect machine.allergens.all(allergen => mix.allergens.has(allergen))
  expect mix.liters <= machine.liters
  machine.allergens.extend(mix.allergens)
  machine.contents = batch
}

fn Plant.finish_job(edit self, name: Str) {
  edit machine = @machines[name]
  job = copy machine.job else return
  if job.ends_at > @second or (job.words[0] == "transfer" and @stuck_pumps.has(name)) { return }

  machine.job = none
  machine.answer = "done"
  match job.words[0] {
    _ if job.luck is :breaks => machine.answer = "failed"
    "clean" => machine.allergens = []
    "fill" => {}
    "heat" => {
      shortfall: Shortfall? = if job.luck is :underheats(how) { how } else { none }
      if shortfall is none { @pasteurized.add(job.words[1]) }
      machine.answer = "done {@mixes[job.words[1]].readings(shortfall)}"
    }
    "age" => @aged.add(job.words[1])
    "freeze" => @frozen.add(job.words[1])
    "transfer" | "dump" | "pack" => {
      if job.words[0] == "pack" { @packed.add(job.words[1]) }
      machine.contents = none
      machine.emptied_by = machine.number
    }
    else => panic("there's no such instruction")
  }

  reply = "{name} {machine.number} {machine.answer}"
  @post(reply, is_reply: true)
}
