// When each street and junction of the course is closed to traffic.
import ./course { Course }
import ./schedule { Schedule, Window }
import ./streets { Place }

// The times at which each place is closed.
pub type Closings { pub readonly windows: Map<Place, List<Window>> = Map() }

const no_windows: List<Window> = []

pub fn Closings.at(self, place: Place) -> [Window] { @windows.get(place) else no_windows }

// Whether one of the place's closings begins before `until` and ends after `from`.
pub spec fn Closings.clash(self, place: Place, from: Int, until: Int) -> Bool {
  @windows.get(place) is some(windows) and clash_with(windows, from, until)
}

pub spec fn clash_with(windows: [Window], from: Int, until: Int) -> Bool {
  any closed in windows { closed.from < until and closed.until > from }
}

spec fn covers(windows: [Window], needed: Window) -> Bool {
  any window in windows { window.from <= needed.from and needed.until <= window.until }
}

pub spec fn protect(windows: [Window], timing: Schedule, near: Int, far: Int) -> Bool {
  any window in windows { timing.protects(window, near, far) }
}

spec fn Closings.protects(self, place: Place, timing: Schedule, near: Int, far: Int) -> Bool {
  @windows.get(place) is some(windows) and protect(windows, timing, near, far)
}

pub spec fn Closings.protects_course(self, laid: Course, timing: Schedule) -> Bool {
  (every leg in laid.legs {
    @protects(:street(leg.street.ends()), timing, leg.start, leg.end)
  })
    and every corner in laid.corners() {
      @protects(:junction(corner.junction), timing, corner.distance, corner.distance)
    }
}

pub fn of(laid: Course?, timing: Schedule) -> Closings {
  // **A street is closed for every pass,** in either direction, and so is a junction.
  claim if laid is some(run) { result.protects_course(run, timing) }

  var closings = Closings {}
  run = laid else return closings
  for leg in run.legs {
    closings.close(:street(leg.street.ends()), timing.window(leg.start, leg.end))
  }

  for corner in run.corners() {
    closings.close(:junction(corner.junction), timing.window(corner.distance, corner.distance))
  }

  closings
}

fn Closings.close(edit self, place: Place, added: Window) {
  claim every other: Place, timing: Schedule, near: Int, far: Int {
    if (old self).protects(other, timing, near, far)
        or (other == place and timing.protects(added, near, far)) {
      @protects(other, timing, near, far)
    }
  }

  add_window(edit @windows.get_or_insert(place, []), added)
}

// Passes come in the order that they're run, so a new window can only overlap the last.
fn add_window(edit windows: List<Window>, added: Window) {
  claim covers(windows, added)
  claim every window: Window {
    if covers(old windows, window) { covers(windows, window) }
  }

  if windows.last() is some(last) and last.from <= added.from <= last.until {
    windows[windows.size - 1].until = max(last.until, added.until)
  } else {
    windows.push(added)
  }
}
