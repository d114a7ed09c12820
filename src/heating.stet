// Judges a pasteurizer's temperature readings against a recipe.
import ./orders { Celsius, Heating }

// `second` counts from the start of the heating, by the machine's own clock, so a slow link can't
// make a hold look longer than it was.
pub data Reading { second: Elapsed, celsius: Celsius }
pub type Elapsed = Int where it >= 0

spec fn is_in_order(readings: [Reading]) -> Bool {
  every i in 1..readings.size { readings[i - 1].second <= readings[i].second }
}

// Every reading from `first` to `last` is hot enough, and none comes too long after the one before.
spec fn is_unbroken(heating: Heating, readings: [Reading], first: Int, last: Int) -> Bool {
  0 <= first <= last < readings.size
    and (every i in first..=last { readings[i].celsius >= heating.celsius })
    and every i in first..last {
      readings[i + 1].second - readings[i].second <= heating.max_gap_seconds
    }
}

spec fn is_full_hold(heating: Heating, readings: [Reading], first: Int, last: Int) -> Bool {
  is_unbroken(heating, readings, first, last)
    and readings[last].second - readings[first].second >= heating.hold_seconds
}

// Readings that are out of order show nothing, since a cold one could then belong in the middle of
// the hold.
pub spec fn shows_full_hold(heating: Heating, readings: [Reading]) -> Bool {
  is_in_order(readings) and any last in 0..readings.size {
    any first in 0..=last { is_full_hold(heating, readings, first, last) }
  }
}

pub fn is_met(heating: Heating, readings: [Reading]) -> Bool {
  claim result == shows_full_hold(heating, readings)

  for i in 1..readings.size {
    if readings[i].second < readings[i - 1].second { return false }
  }

  var start = 0  // This is where the current hold began.
  for at, reading in readings {
    invariant every first in 0..at {
      is_unbroken(heating, readings, first, at - 1) == (first >= start)
    }

    if reading.celsius < heating.celsius {
      start = at + 1
    } else if start < at and reading.second - readings[at - 1].second > heating.max_gap_seconds {
      start = at
    } else if reading.second - readings[start].second >= heating.hold_seconds {
      return true
    }
  }

  false
}

// The seconds of the longest unbroken hold, or none if the readings are out of order.
pub fn longest_hold(heating: Heating, readings: [Reading]) -> Elapsed? {
  for i in 1..readings.size {
    if readings[i].second < readings[i - 1].second { return none }
  }

  var longest: Elapsed = 0, start = 0
  for at, reading in readings {
    if reading.celsius < heating.celsius {
      start = at + 1
    } else if start < at and reading.second - readings[at - 1].second > heating.max_gap_seconds {
      start = at
    } else {
      longest = max(longest, reading.second - readings[start].second)
    }
  }

  longest
}
