// A route may keep its passes along a barred street, but no edit may add one. New streets are
// traced around the bars, so only an undo has to count them.
import ./refusal { Refusal }
import ./streets { Bars, Junction, Street }

pub spec fn passes_along(run: [Street], ends: (Junction, Junction)) -> Int {
  run.count(street => street.ends() == ends)
}

pub spec fn adds_no_bar(current: [Street], restored: [Street], bars: Bars) -> Bool {
  every ends: (Junction, Junction) {
    if bars.has(ends) { passes_along(restored, ends) <= passes_along(current, ends) }
  }
}

// The route that comes back may have been drawn before a street was barred.
pub fn check_adds_no_bar(current: [Street], restored: [Street], bars: Bars) {
  claim succeeds == adds_no_bar(current, restored, bars)

  allowed = count_passes(current)
  for ends, passes in count_passes(restored) {
    if bars.has(ends) and passes > (allowed.get(ends) else 0) {
      fail Refusal.restores_bar(ends.0, ends.1)
    }
  }
}

fn count_passes(run: [Street]) -> Map<(Junction, Junction), Int> {
  claim every ends: (Junction, Junction) { (result.get(ends) else 0) == passes_along(run, ends) }

  var passes = Map<(Junction, Junction), Int>()
  for street in run { passes.increment(street.ends()) }

  passes
}

pub proof fn splicing_adds_no_bar(
  run: [Street],
  first: Int,
  last: Int,
  stretch: [Street],
  bars: Bars,
) {
  require every street in stretch { not bars.has(street.ends()) }
  claim every ends: (Junction, Junction) {
    if 0 <= first <= last <= run.size and bars.has(ends) {
      passes_along(run[..first] + stretch + run[last..], ends) <= passes_along(run, ends)
    }
  } by {
    prove passes_along(stretch, ends) == 0
  }
}
