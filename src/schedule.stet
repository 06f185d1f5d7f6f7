// The race's timing: when runners reach a distance, and how long a closing has to last.

pub const seconds_per_day = 24 * 60 * 60

// A time is in seconds from the midnight that begins race day.
pub type TimeOfDay = Int where 0 <= it < seconds_per_day
pub type Pace = Int where 1 <= it < 60 * 60     // In seconds per kilometer.
pub type Margin = Int where 0 <= it <= 24 * 60  // In minutes.

pub data Paces { fastest: Pace, slowest: Pace } where fastest <= slowest

// How long a street is closed before the first runner, and after the last.
pub data Margins { before: Margin, after: Margin }

pub data Schedule {
  start: TimeOfDay = 9 * 60 * 60,
  paces: Paces = Paces { fastest: 170, slowest: 540 },
  margins: Margins = Margins { before: 15, after: 10 },
}

// Both arrivals are rounded away from the runners in between, to a whole second.
pub fn Schedule.first_arrival(self, distance: Int) -> Int {
  claim 0 <= 1000 * @start + distance * @paces.fastest - 1000 * result < 1000

  @start + (distance * @paces.fastest).floor_div(1000)
}

pub fn Schedule.last_arrival(self, distance: Int) -> Int {
  claim 0 <= 1000 * result - (1000 * @start + distance * @paces.slowest) < 1000

  @start + (distance * @paces.slowest).ceil_div(1000)
}

pub data Window { from: Int, until: Int }

// Whoever keeps a pace between the fastest and the slowest is between these two distances only
// while the course is `closed` there, with both margins to spare.
pub spec fn Schedule.protects(self, closed: Window, near: Int, far: Int) -> Bool {
  every pace: Int, distance: Int {
    if @paces.fastest <= pace <= @paces.slowest and near <= distance <= far {
      arrival_ms = 1000 * @start + distance * pace
      1000 * (closed.from + 60 * @margins.before) <= arrival_ms
        and arrival_ms <= 1000 * (closed.until - 60 * @margins.after)
    }
  }
}

// When the course has to be closed between two distances.
pub fn Schedule.window(self, near: Int, far: Int) -> Window {
  require 0 <= near <= far

  // **No runner meets traffic.**
  claim @protects(result, near, far)

  Window {
    from: @first_arrival(near) - 60 * @margins.before,
    until: @last_arrival(far) + 60 * @margins.after,
  }
}

expect Schedule { start: 0 }.first_arrival(42_195) == 7_173
expect Schedule { start: 0 }.last_arrival(42_195) == 22_786
