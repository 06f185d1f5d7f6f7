// The rows of the streets and junctions that are closed, and of the streets that are barred.
part of sheet

// Whether each place that's closed has a row with just those times.
spec fn shows_closings(shown: Rows, times: Closings) -> Bool {
  every place, windows in times.windows { shows_closing(shown, place, windows) }
}

spec fn shows_closing(shown: Rows, place: Place, windows: List<Window>) -> Bool {
  match place {
    :junction(_) => shown.get(place_key(place)) == windows_text(windows)
    :street(_) => any name: Text { shown.get(place_key(place)) == street_text(windows, name) }
  }
}

fn closing_rows(maybe_laid: Course?, times: Closings) -> Rows {
  claim if maybe_laid is not none { shows_closings(result, times) }
  claim has_no_vacancies(result)

  var closed = Rows()
  laid = maybe_laid else return closed
  names = Map.of(laid.legs, leg => (leg.street.ends(), leg.street.name))
  for place, windows in times.windows {
    invariant every done, earlier in times.windows {
      _rest.has(done) or shows_closing(closed, done, earlier)
    }

    prove every other, _ in times.windows {
      other == place or place_key(other) != place_key(place)
    } by {
      place_keys_differ(other, place)
    }

    closed[place_key(place)] = match place {
      :junction(_) => windows_text(windows)
      :street(ends) =>
        street_text(windows, names.get(ends) else panic("a closed street is on the course"))
    }
  }

  closed
}

fn add_bars(edit shown: Rows, bars: Bars, times: Closings) {
  claim differ_only_under("barred/", old shown, shown)

  for row in bars.all() {
    ends = row.key()
    is_used = times.windows.has(:street(ends))
    shown["barred/{ends.0}/{ends.1}"] = if is_used { "on-course" } else { "off-course" }
  }
}
