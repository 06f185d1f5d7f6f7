// When a place has to be open to traffic. A need only shows a clash, and never prevents one.
import ./closings { Closings }
import ./schedule { TimeOfDay, Window }
import ./streets { Place }

const minutes_per_day = 24 * 60

// Both times are on the start's day.
pub data Need { place: Place, from: TimeOfDay, until: TimeOfDay } where from < until

pub spec fn Need.is_clear(self, times: Closings) -> Bool { not times.clash(@place, @from, @until) }

// Returns the part of the need that each clashing closing takes, in order.
pub fn Need.overlaps(self, times: Closings) -> List<Window> {
  claim result.is_empty() == @is_clear(times)

  times.at(@place)
    .filter(closed => closed.from < @until and closed.until > @from)
    .map(closed => Window { from: max(closed.from, @from), until: min(closed.until, @until) })
}

// ## When the race could start

// Minutes of the day, from `first` through `last`.
pub data Minutes { first: Int, last: Int }

// Returns the minutes at which a start would leave every need clear. `times` are the closings for
// `start`, and any other start moves them all by the same amount.
pub fn clear_starts(needed: [Need], times: Closings, start: TimeOfDay) -> List<Minutes> {
  // Each closing rules out one run of minutes. Marking every minute of every run would be too slow,
  // so this only notes, at each minute, where the longest run that begins there ends.
  var run_ends = List.filled(minutes_per_day, 0)
  for need in needed { rule_out(edit run_ends, need, times.at(need.place), start) }

  between_runs(run_ends)
}

fn rule_out(edit run_ends: List<Int>, need: Need, windows: [Window], start: TimeOfDay) {
  for closed in windows {
    first = max((start + need.from - closed.until).floor_div(60) + 1, 0)
    end = (start + need.until - closed.from).ceil_div(60)
    if first < run_ends.size { run_ends[first] = max(run_ends[first], end) }
  }
}

fn between_runs(run_ends: [Int]) -> List<Minutes> {
  var ranges = List<Minutes>(), next_clear = 0
  for minute, end in run_ends {
    next_clear = max(next_clear, end)
    if minute >= next_clear { add_minute(edit ranges, minute) }
  }

  ranges
}

fn add_minute(edit ranges: List<Minutes>, minute: Int) {
  if ranges.last()?.last == minute - 1 {
    ranges[ranges.size - 1].last = minute
  } else {
    ranges.push(Minutes { first: minute, last: minute })
  }
}
