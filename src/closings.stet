// When each street and junction of the course is closed to traffic.
import ./course { Corner, Leg }
import ./schedule { Schedule, Window }
import ./streets { Junction }

// The times at which each place is closed.
pub type Closings<Place: Key + Copy + Owned> {
  pub readonly windows: Map<Place, List<Window>> = Map(),
}

spec fn covers(windows: [Window], needed: Window) -> Bool {
  any window in windows { window.from <= needed.from and needed.until <= window.until }
}

pub spec fn protect(windows: [Window], timing: Schedule, near: Int, far: Int) -> Bool {
  any window in windows { timing.protects(window, near, far) }
}

spec fn Closings.protects(self, place: Place, timing: Schedule, near: Int, far: Int) -> Bool {
  @windows.get(place) is some(windows) and protect(windows, timing, near, far)
}

pub fn of_streets(legs: [Leg], timing: Schedule) -> Closings<(Junction, Junction)> {
  // **A street is closed for every pass,** in either direction.
  claim every leg in legs {
    result.protects(leg.street.ends(), timing, leg.start, leg.end)
  }

  var closings = Closings<(Junction, Junction)> {}
  for leg in legs {
    closings.close(leg.street.ends(), timing.window(leg.start, leg.end))
  }

  closings
}

pub fn of_junctions(corners: [Corner], timing: Schedule) -> Closings<Junction> {
  claim every corner in corners {
    result.protects(corner.junction, timing, corner.distance, corner.distance)
  }

  var closings = Closings<Junction> {}
  for corner in corners {
    closings.close(corner.junction, timing.window(corner.distance, corner.distance))
  }

  closings
}

fn Closings.close(edit self, place: Place, added: Window) {
  claim every other: Place, timing: Schedule, near: Int, far: Int {
    if (old self).protects(other, timing, near, far)
        or (other == place and timing.protects(added, near, far)) {
      @protects(other, timing, near, far)
    }
  }

  add_window(edit @windows.get_or_insert(place, []), added)
}

// Passes come in the order that they're run, so a new window can only overlap the last.
fn add_window(edit windows: List<Window>, added: Window) {
  claim covers(windows, added)
  claim every window: Window {
    if covers(old windows, window) { covers(windows, window) }
  }

  if windows.last() is some(last) and last.from <= added.from <= last.until {
    windows[windows.size - 1].until = max(last.until, added.until)
  } else {
    windows.push(added)
  }
}
