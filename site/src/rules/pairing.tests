import ./examples { found_gloves, inbound, lost_gloves, morning_runs, on }

fn finding(
  item: Item,
  loss: Loss = lost_gloves("C-1"),
  runs: List<Run> = morning_runs(),
) -> Finding {
  judge(loss, follow(loss.journey, runs), item)
}

fn looking(look: Look) -> Item { Item { ..found_gloves("F-1", "401", on(4, "12:00")), look } }

test "an item is followed onto the line that its vehicle ran later" {
  expect finding(found_gloves("F-1", "401", on(4, "09:15"))) == :carried
  expect finding(found_gloves("F-1", "402", on(4, "09:15"))) == :other_vehicle
}

test "an item found before the passenger could have boarded is ruled out, to the minute" {
  expect finding(found_gloves("F-1", each("401", "999", ""), on(4, "07:59"))) == :found_before
  expect finding(found_gloves("F-1", "401", on(4, "08:09"))) == :found_before
  expect finding(found_gloves("F-1", "401", on(4, "08:10"))) == :carried
}

test "an item may lie unnoticed for a week, and no longer" {
  expect finding(found_gloves("F-1", "401", on(11, "08:30"))) == :carried
  expect finding(found_gloves("F-1", "401", on(11, "08:31"))) == :found_long_after
}

test "a vehicle that isn't known, or whose day isn't loaded, can't be ruled out" {
  runs = morning_runs() + [inbound("403", on(5, "08:00"))]
  expect finding(found_gloves("F-1", each("", "403"), on(5, "12:00")), runs: runs) == :untraced
}

test "a journey that no run agrees with rules no vehicle out" {
  var loss = lost_gloves("C-1")
  loss.journey.from = "Oopera"
  expect finding(found_gloves("F-1", "402", on(4, "12:00")), loss: loss) == :untraced
}

test "a window that reaches into a day that isn't loaded rules no vehicle out" {
  var loss = lost_gloves("C-1")
  loss.journey.latest = on(5, "06:00")
  runs = [inbound("401", on(4, "08:00")), inbound("402", on(4, "06:00"))]
  expect finding(found_gloves("F-1", "402", on(5, "12:00")), loss: loss, runs: runs) == :untraced
}

test "a later ride on the item's tram doesn't rule out a night whose runs aren't loaded" {
  var loss = lost_gloves("C-1")
  loss.journey = Journey { ..loss.journey, earliest: on(4, "00:00"), latest: on(4, "23:59") }
  item = found_gloves("F-1", "401", on(4, "02:00"))
  expect finding(item, loss: loss) == :untraced
  with_night = morning_runs() + [inbound("401", on(3, "22:00"))]
  expect finding(item, loss: loss, runs: with_night) == :found_before
}

test "black may be remembered for grey, but not for red" {
  expect finding(looking(Look { kind: :gloves, color: :grey, description: "" })) == :carried
  expect finding(looking(Look { kind: :gloves, color: :red, description: "" })) == :other_color
  expect finding(looking(Look { kind: :hat, color: :black, description: "" })) == :other_kind
}

test "something filed as other is paired by its words" {
  var loss = lost_gloves("C-1")
  loss.look.description = "Black ski mittens"
  other = Look { kind: :other, color: :black, description: "A mitten" }
  expect finding(looking(other), loss: loss) == :carried
  expect finding(looking(Look { ..other, description: "Black thermos" }), loss: loss) == :other_kind
}
