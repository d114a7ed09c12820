// Whole days of scheduling, in plants whose machines take their time but are never late.
import ./orders { Order }
import ./plans { Equipment, Limits, Plan }
import ./plant { split_line }
import ./samples { hear, instructions, minute, new_line, order, plan_of }
import ./scheduler

// The seconds that these jobs take. Aging and freezing take the recipe's, and the rest take none.
data Pace { heat: Int, pack: Int, clean: Int }

// `most_at_once` counts the batches on the line.
data Tally { packed: Int, most_at_once: Int }

fn Pace.of(self, words: [Text]) -> Int {
  match words[0] {
    "heat" => @heat
    "pack" => @pack
    "clean" => @clean
    "age" | "freeze" => words[2].to_int() else panic("that's the recipe's time")
    else => 0
  }
}

fn play(plan: Plan, pace: Pace) -> Tally {
  var line = new_line(plan), second = 0, most_at_once = 0, ends = Map<Text, Int>()
  while not line.is_done() {
    now = minute(0) + 1s * second
    line.expire(now)
    scheduler.schedule(edit line, plan, now)
    most_at_once = max(most_at_once, plan.orders.size - line.waiting.size - line.finished.size)

    var is_any_done = false
    for text in instructions(line) {
      (name, number, words) = split_line(text)
      if ends.get_or_insert(text, second + pace.of(words)) > second { continue }
      hear(edit line, ["{name} {number} done 0:80 25:80"])
      is_any_done = true
    }

    if not is_any_done { second += 1 }
  }

  Tally { packed: line.finished.count((_, made) => made.outcome is :packed), most_at_once }
}

fn timed_order(number: Int, aging: Int, freezing: Int) -> Order {
  var made = order("B{number}", liters: 500)
  (made.recipe.aging_seconds, made.recipe.freezing_seconds) = (aging, freezing)
  made
}

fn limits_of(aging: Int, freezing: Int, cleaning: Int) -> Limits {
  Limits {
    pasteurizing_seconds: 600,
    aging_seconds: aging,
    freezing_seconds: freezing,
    cleaning_seconds: cleaning,
    retry_seconds: 30,
  }
}

test "slow packing loses no batch, however many tanks there are, and orders still overlap" {
  orders = List.filled_by(8, i => timed_order(i + 1, aging: 10, freezing: 2))
  var plan = plan_of([1, each(1, 4), 1], orders, liters: 600)
  plan.limits = limits_of(aging: 20, freezing: 12, cleaning: 1)
  tally = play(plan, Pace { heat: 1, pack: 6, clean: 0 })
  expect tally.packed == 8 and tally.most_at_once > 1
}

type Count = Int where 1 <= it <= 3
type Span = Int where 1 <= it <= 12
type Slack = Int where 1 <= it <= 60
type Margin = Int where 1 <= it <= 2
data Wanted { is_large: Bool, has_egg: Bool, freezing: Span }

// Each limit is longer than any batch would need if it had the line to itself.
data Room { aging: Slack, freezing: Margin, cleaning: Margin }

// The orders age for the same time, since README.md promises nothing if one overtakes another.
test "machines that keep within their limits lose no batch" (
  counts: [Count; 3],
  has_small_freezer: Bool,
  wanted: [Wanted; 8],
  times: (Count, Span, Slack, Span),
  room: Room,
) {
  (heat, aging, pack, clean) = times
  orders = List.filled_by(wanted.size, i => {
    var made = timed_order(i, aging, wanted[i].freezing)
    if not wanted[i].is_large { made.liters = 100 }
    if wanted[i].has_egg { made.recipe.allergens = ["egg"] }
    made
  })

  longest = wanted.map(each => each.freezing).max() else panic("there are eight")
  cleaning = clean + room.cleaning
  limits = limits_of(max(aging, cleaning) + room.aging, longest + pack + room.freezing, cleaning)
  var plan = Plan { ..plan_of([counts[0], counts[1] * 3, counts[2]], orders, liters: 600), limits }
  if has_small_freezer {
    plan.vessels["small"] = Equipment { stage: :freezing, liters: 100 }
  }

  expect play(plan, Pace { heat, pack, clean }).packed == 8
}
