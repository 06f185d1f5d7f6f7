// How a place's key and each row's value are spelled.
part of sheet

// ## Keys

fn junction_key(junction: Junction) -> Text { "junction/{junction}" }

fn place_key(place: Place) -> Text {
  match place {
    :junction(junction) => junction_key(junction)
    :street(ends) => "street/{ends.0}/{ends.1}"
  }
}

// This holds because no name has a slash in it.
proof fn place_keys_differ(one: Place, other: Place) {
  claim one == other or place_key(one) != place_key(other)
}

// ## Values

fn length_text(meters: Int) -> Text {
  if meters < race_meters { return "{meters} short {race_meters - meters}" }
  if meters > race_meters { return "{meters} over {meters - race_meters}" }
  "{meters} exact"
}

fn station_text(station: Station, maybe_laid: Course?) -> Text {
  match station {
    :pinned(spot) => {
      distances = maybe_laid?.passes(spot) else []
      if distances.is_empty() { return "pinned {spot_text(spot)} off-course" }
      "pinned {spot_text(spot)} at {distances.map(distance => "{distance}").join(" ")}"
    }
    :floating(distance) => {
      spot = maybe_laid?.spot_at(distance) else return "floating {distance} off-course"
      "floating {distance} at {spot_text(spot)}"
    }
  }
}

fn spot_text(spot: Spot) -> Text { "{spot.street.from} {spot.street.to} {spot.offset}" }

fn corner_text(corner: Corner, timing: Schedule) -> Text {
  first = time_text(timing.first_arrival(corner.distance))
  last = time_text(timing.last_arrival(corner.distance))
  "{corner.junction} {corner.distance} {first} {last}"
}

fn cone_text(cone: Cone) -> Text {
  "{cone.street.from} {cone.street.to} {half_text(cone.half_meters)}"
}

fn half_text(meters: Int) -> Text {
  if meters % 2 == 0 { "{meters / 2}" } else { "{meters / 2}.5" }
}

fn post_text(post: Post) -> Text { post.junctions.join(" ") }

fn need_text(need: Need, times: Closings) -> Text {
  // **A need shows `clear` exactly when none of its place's closings clashes with it.**
  claim need.is_clear(times)
    == (result == "{place_key(need.place)} {time_text(need.from)}..{time_text(need.until)} clear")

  overlaps = need.overlaps(times)
  verdict = if overlaps.is_empty() { "clear" } else { "clash {windows_text(overlaps)}" }
  "{place_key(need.place)} {time_text(need.from)}..{time_text(need.until)} {verdict}"
}

fn starts_text(ranges: [Minutes]) -> Text {
  if ranges.is_empty() { return "none" }
  ranges.map(range => "{minute_text(range.first)}..{minute_text(range.last)}").join(",")
}

fn minute_text(minute: Int) -> Text { "{(minute / 60).zero_pad(2)}:{(minute % 60).zero_pad(2)}" }

fn street_text(windows: [Window], name: Str) -> Text { "{windows_text(windows)} {name}" }

fn windows_text(windows: [Window]) -> Text {
  windows.map(window => "{time_text(window.from)}..{time_text(window.until)}").join(",")
}

// A time that isn't on race day ends with the number of days from it.
fn time_text(time: Int) -> Text {
  days = time.floor_div(seconds_per_day)
  seconds = time.floor_mod(seconds_per_day)
  clock = [seconds / 3600, seconds / 60 % 60, seconds % 60].map(part => part.zero_pad(2)).join(":")
  if days == 0 { clock } else if days > 0 { "{clock}+{days}d" } else { "{clock}{days}d" }
}

fn pace_text(pace: Pace) -> Text { "{pace / 60}:{(pace % 60).zero_pad(2)}" }

expect length_text(42_194) == "42194 short 1"
expect length_text(42_195) == "42195 exact"
expect length_text(42_196) == "42196 over 1"
expect time_text(32_405) == "09:00:05"
expect time_text(86_400) == "00:00:00+1d"
expect time_text(-60) == "23:59:00-1d"
