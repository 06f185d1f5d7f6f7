// When a place has to be open to traffic. A need only shows a clash, and never prevents one.
import ./closings { Closings }
import ./course { Course }
import ./schedule { Schedule, TimeOfDay, Window }
import ./streets { Place }

const minutes_per_day = 24 * 60

// Both times are on the start's day.
pub data Need { place: Place, from: TimeOfDay, until: TimeOfDay } where from < until

pub spec fn Need.is_clear(self, times: Closings) -> Bool { not times.clash(@place, @from, @until) }

// Returns the part of the need that each clashing closing takes, in order.
pub fn Need.overlaps(self, times: Closings) -> List<Window> {
  claim result.is_empty() == @is_clear(times)

  times.at(@place)
    .filter(closed => closed.from < @until and closed.until > @from)
    .map(closed => Window { from: max(closed.from, @from), until: min(closed.until, @until) })
}

// ## When the race could start

// Minutes of the day, from `first` through `last`.
pub data Minutes { first: Int, last: Int }

spec fn include(ranges: [Minutes], minute: Int) -> Bool {
  any range in ranges { range.first <= minute <= range.last }
}

// Whether the ranges are in order, and none is empty or could be joined to the next.
spec fn are_fewest(ranges: [Minutes]) -> Bool {
  (every range in ranges { range.first <= range.last })
    and every i in 1..ranges.size { ranges[i - 1].last + 1 < ranges[i].first }
}

spec fn Need.is_clear_if_delayed(self, times: Closings, delay: Int) -> Bool {
  not times.clash(@place, @from - delay, @until - delay)
}

spec fn is_in_run(run_ends: [Int], minute: Int) -> Bool {
  any first, end in run_ends { first <= minute < end }
}

// Returns the minutes at which a start would leave every need clear. `times` are the closings for
// `start`, and any other start moves them all by the same amount.
pub fn clear_starts(needed: [Need], times: Closings, start: TimeOfDay) -> List<Minutes> {
  claim are_fewest(result)
  claim every minute: Int {
    include(result, minute)
      == (0 <= minute < 1440
        and every need in needed { need.is_clear_if_delayed(times, 60 * minute - start) })
  }

  // Each closing rules out one run of minutes. Marking every minute of every run would be too slow,
  // so this only notes, at each minute, where the longest run that begins there ends.
  var run_ends = List.filled(minutes_per_day, 0)
  for at, need in needed {
    invariant every minute in 0..1440 {
      is_in_run(run_ends, minute) == any i in 0..at {
        not needed[i].is_clear_if_delayed(times, 60 * minute - start)
      }
    }

    rule_out(edit run_ends, need, times.at(need.place), start)
  }

  between_runs(run_ends)
}

// **A minute is listed exactly when starting then would leave every need clear.**
pub proof fn starts_are_exact(needed: [Need], maybe_laid: Course?, timing: Schedule, minute: Int) {
  require 0 <= minute < 1440

  claim if closings.of(maybe_laid, timing) returns present
      and closings.of(maybe_laid, Schedule { ..timing, start: 60 * minute }) returns moved
      and clear_starts(needed, present, timing.start) returns listed {
    include(listed, minute) == every need in needed { need.is_clear(moved) }
  }

  closings.move_with_start(maybe_laid, timing, 60 * minute)
}

fn rule_out(edit run_ends: List<Int>, need: Need, windows: [Window], start: TimeOfDay) {
  claim run_ends.size == old run_ends.size
  claim every minute in 0..run_ends.size {
    delay = 60 * minute - start
    is_in_run(run_ends, minute)
      == (is_in_run(old run_ends, minute)
        or closings.clash_with(windows, need.from - delay, need.until - delay))
  }

  for closed in windows {
    first = max((start + need.from - closed.until).floor_div(60) + 1, 0)
    end = (start + need.until - closed.from).ceil_div(60)
    add_run(edit run_ends, first, end)
  }
}

fn add_run(edit run_ends: List<Int>, first: Int, end: Int) {
  proved require first >= 0
  claim run_ends.size == old run_ends.size
  claim every minute in 0..run_ends.size {
    is_in_run(run_ends, minute) == (is_in_run(old run_ends, minute) or first <= minute < end)
  }

  if first < run_ends.size { run_ends[first] = max(run_ends[first], end) }
}

fn between_runs(run_ends: [Int]) -> List<Minutes> {
  claim are_fewest(result)
  claim every minute: Int {
    include(result, minute) == (0 <= minute < run_ends.size and not is_in_run(run_ends, minute))
  }

  var ranges = List<Minutes>(), next_clear = 0
  for minute, end in run_ends {
    invariant every first in 0..minute { run_ends[first] <= next_clear }
    invariant next_clear == 0 or any first in 0..minute { run_ends[first] == next_clear }

    next_clear = max(next_clear, end)
    if minute >= next_clear { add_minute(edit ranges, minute) }
  }

  ranges
}

fn add_minute(edit ranges: List<Minutes>, minute: Int) {
  proved require are_fewest(ranges) and every range in ranges { range.last < minute }
  claim are_fewest(ranges) and every range in ranges { range.last <= minute }
  claim every other: Int {
    include(ranges, other) == (include(old ranges, other) or other == minute)
  }

  if ranges.last()?.last == minute - 1 {
    ranges[ranges.size - 1].last = minute
  } else {
    ranges.push(Minutes { first: minute, last: minute })
  }
}
