import ./seaford { draw_loop, plan_after }

expect plan_after(["ROUTE 0 plaza plaza"]) fails :goes_nowhere

test "a route can only be changed by someone who has seen its last change" {
  expect plan_after([draw_loop, "ROUTE 0 plaza mill"]) fails :stale(1)
  expect plan_after([draw_loop, "ROUTE 2 plaza mill"]) fails :future_revision
  expect plan_after([draw_loop, "START 8:00", "ROUTE 1 plaza mill"]).revision == 3
}
