import ./seaford { draw_loop }

fn sheet_after(commands: [Str]) -> Sheet { of(seaford.plan_after(commands)) }

test "a route is shown with its shortfall, and when runners pass each corner" {
  common = sheet_after([draw_loop]).common
  expect common.get("length") == "38200 short 3995"
  expect common.get("corner/0") == "plaza 0 09:00:00 09:00:00"
  expect common.get("corner/1") == "market 1800 09:05:06 09:16:12"
  expect common.get("corner/9") == "market 36400 10:43:08 14:27:36"
  expect common.get("corner/10") == "plaza 38200 10:48:14 14:43:48"
}

test "the corners' times follow the start and the paces" {
  common = sheet_after([draw_loop, "START 23:00", "PACES 3:00 12:00"]).common
  expect common.get("corner/2") == "mill 5000 23:15:00 00:00:00+1d"
}
