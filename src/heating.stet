// Judges a pasteurizer's temperature readings against a recipe.
import ./orders { Celsius, Heating }

// `second` counts from the start of the heating, by the machine's own clock, so a slow link can't
// make a hold look longer than it was.
pub data Reading { second: Elapsed, celsius: Celsius }
pub type Elapsed = Int where it >= 0

spec fn is_in_order(readings: [Reading]) -> Bool {
  every i in 1..readings.size { readings[i - 1].second <= readings[i].second }
}

// Every reading from `first` to `last` is hot enough, and none comes too long after the one before.
spec fn is_unbroken(heating: Heating, readings: [Reading], first: Int, last: Int) -> Bool {
  0 <= first <= last < readings.size
    and (every i in first..=last { readings[i].celsius >= heating.celsius })
    and every i in first..last {
      readings[i + 1].second - readings[i].second <= heating.max_gap_seconds
    }
}

spec fn is_full_hold(heating: Heating, readings: [Reading], first: Int, last: Int) -> Bool {
  is_unbroken(heating, readings, first, last)
    and readings[last].second - readings[first].second >= heating.hold_seconds
}

// Readings that are out of order show nothing, since a cold one could then belong in the middle of
// the hold.
pub spec fn shows_full_hold(heating: Heating, readings: [Reading]) -> Bool {
  is_in_order(readings) and any last in 0..readings.size {
    any first in 0..=last { is_full_hold(heating, readings, first, last) }
  }
}

// No unbroken hold lasts longer than `seconds`, and one does last that long, unless that's 0.
spec fn is_longest(heating: Heating, readings: [Reading], seconds: Int) -> Bool {
  (every last in 0..readings.size {
    every first in 0..=last {
      if is_unbroken(heating, readings, first, last) {
        readings[last].second - readings[first].second <= seconds
      }
    }
  })
    and (seconds == 0 or any last in 0..readings.size {
      any first in 0..=last {
        is_unbroken(heating, readings, first, last)
          and readings[last].second - readings[first].second == seconds
      }
    })
}

pub fn is_met(heating: Heating, readings: [Reading]) -> Bool {
  claim result == shows_full_hold(heating, readings)

  is_long_enough(heating, longest_hold(heating, readings))
}

pub fn is_long_enough(heating: Heating, hold: Elapsed?) -> Bool {
  hold is some(seconds) and seconds >= heating.hold_seconds
}

// The seconds of the longest unbroken hold, or none if the readings are out of order.
pub fn longest_hold(heating: Heating, readings: [Reading]) -> Elapsed? {
  claim (result is not none) == is_in_order(readings)
  claim if result is some(seconds) { is_longest(heating, readings, seconds) }

  for i in 1..readings.size {
    if readings[i].second < readings[i - 1].second { return none }
  }

  var longest: Elapsed = 0
  var start = 0  // This is where the current hold began.
  for at, reading in readings {
    invariant every first in 0..at {
      is_unbroken(heating, readings, first, at - 1) == (first >= start)
    }

    invariant is_longest(heating, readings[..at], longest)

    if reading.celsius < heating.celsius {
      start = at + 1
    } else if start < at and reading.second - readings[at - 1].second > heating.max_gap_seconds {
      start = at
    } else {
      longest = max(longest, reading.second - readings[start].second)
    }
  }

  longest
}
