// Each need's row, and the organizers' row of the starts that would leave them all clear.
part of sheet

spec fn shows_need(shown: Map<Text, NeedRow>, name: Name, need: Need, times: Closings) -> Bool {
  shown.get("need/{name}") is some(row)
    and row.place_key == place_key(need.place)
    and row.value.value == need_text(need, times)
}

spec fn shows_needs(
  shown: Map<Text, NeedRow>,
  needed: store.Table<Name, Need>,
  times: Closings,
) -> Bool {
  every name: Name {
    if needed.row(name) is some(need) {
      shows_need(shown, name, need, times)
    } else {
      not shown.has("need/{name}")
    }
  }
}

fn need_rows(needed: store.Table<Name, Need>, times: Closings) -> Map<Text, NeedRow> {
  claim shows_needs(result, needed, times)

  var shown = Map<Text, NeedRow>()
  all = needed.all().to_list()
  for at, (name, need) in all {
    invariant every i in 0..at { shows_need(shown, all[i].0, all[i].1, times) }
    invariant every other: Name {
      if shown.has("need/{other}") { needed.row(other) is not none }
    }

    shown["need/{name}"] = NeedRow {
      place_key: place_key(need.place),
      value: Frozen.of(need_text(need, times)),
    }
  }

  shown
}

spec fn shows_starts(shown: Rows, plan: Plan, times: Closings) -> Bool {
  needed = plan.needs.all().values()
  needed.is_empty()
    or shown.get("starts") == starts_text(needs.clear_starts(needed, times, plan.schedule.start))
}

fn add_starts(edit shown: Rows, plan: Plan, times: Closings) {
  claim shows_starts(shown, plan, times)
  claim differ_only_under("starts", old shown, shown)

  needed = plan.needs.all().values()
  if needed.is_empty() { return }
  shown["starts"] = starts_text(needs.clear_starts(needed, times, plan.schedule.start))
}
