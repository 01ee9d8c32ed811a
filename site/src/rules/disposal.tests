import ./dates { january, march_1, nov, on }
import ./desk { Refusal }
import ./example_desks { ainos_desk, busy_desk }
import ./examples { found_gloves, inbound, line_4, lost_gloves, wool_gloves }
import ./records { Color, Look }
import ./runs { Journey }

fn short_hold() -> Desk {
  var desk = busy_desk()
  desk.holding_days = 10
  desk
}

fn listed(desk: Desk, day: Int = 31) -> List<Text> { list(desk, january(day)).map(item => item.id) }

// What's kept as a possible pair, and not just as a near miss.
fn paired(desk: Desk) -> List<Text> { holds(desk, january(31)).map(hold => hold.item.id) }

test "an item is listed on the day after its holding period ends" {
  expect listed(short_hold(), day: 14).is_empty()
  expect listed(short_hold(), day: 15) == ["F-3"]
}

test "an item stays until every claim that it could answer is settled" {
  var desk = short_hold()
  held = holds(desk, january(31)).map(hold => (hold.item.id, hold.losses.size))
  expect held == [("F-1", 2), ("F-2", 2)]
  desk.reject("C-1", "F-1")
  expect listed(desk) == ["F-3"]
  desk.withdraw("C-2")
  expect listed(desk) == ["F-1", "F-3"]
  expect holds(desk, january(31)).map(hold => (hold.item.id, hold.losses.size)) == [("F-2", 1)]
  desk.reopen("C-2")
  expect listed(desk) == ["F-3"]
}

test "a runner-up stays until the promised item has been collected" {
  var desk = short_hold()
  desk.withdraw("C-2")
  desk.confirm("C-1", "F-1", january(8))
  expect listed(desk) == ["F-3"]
  desk.hand_over("C-1", january(9))
  expect listed(desk) == ["F-3", "F-2"]
}

test "an item stays if its vehicle's runs were never loaded" {
  var desk = short_hold()
  desk.put_item(found_gloves("F-4", "999", on(4, "12:00")))
  expect listed(desk) == ["F-3"] and paired(desk).has("F-4")
}

test "an item stays if its owner's run is in the file for the day before, or the day after" {
  // Tram 401's run fits the journey. Tram 402's doesn't, and the one that did hasn't been loaded.
  (earliest, other_run) = each(
    (on(4, "23:30"), on(4, "22:00")),  // The file ends at midnight.
    (on(4, "23:30"), on(5, "01:30")),  // The file begins at midnight.
    (on(5, "04:00"), on(5, "09:00")),  // The file begins at 04:00, with their run under way.
  )
  var desk = Desk(), loss = lost_gloves("C-1")
  desk.holding_days = 10
  loss.journey = Journey { ..loss.journey, earliest, latest: earliest + 60 }
  desk.put_loss(loss)
  fitting = if other_run < earliest { earliest } else { earliest + 40 }
  desk.put_runs([inbound("401", fitting), inbound("402", other_run)])
  desk.put_item(found_gloves("F-1", "402", on(5, "12:00")))
  expect listed(desk).is_empty() and paired(desk) == ["F-1"]
}

test "a claim for black gloves keeps blue ones, and not red ones" {
  var desk = short_hold()
  for color in [Color.blue, :red] {
    var item = found_gloves(color.name, "401", on(4, "13:00"))
    item.look.color = color
    desk.put_item(item)
  }

  expect listed(desk) == ["F-3", "red"]
}

test "a claim for gloves keeps gloves that were filed as other" {
  var desk = short_hold(), item = found_gloves("F-4", "401", on(4, "13:00"))
  item.look = Look { kind: :other, color: :black, description: "Gloves" }
  desk.put_item(item)
  expect listed(desk) == ["F-3"] and paired(desk).has("F-4")
}

test "only what's on the list can be disposed of, and only once" {
  var desk = short_hold()
  expect desk.dispose(["F-3", "F-1"], january(31)) fails Refusal.not_due
  desk.dispose(["F-3"], january(31))
  expect listed(desk).is_empty() and not desk.is_on_shelf("F-3")
  expect desk.dispose(["F-3"], january(31)) fails Refusal.not_due
}

test "a near miss fails just one test, and is found from the window's start until 30 days after" {
  var desk = ainos_desk(), red = found_gloves("F-8", "401", nov(10, "09:00"))
  var hat = found_gloves("F-9", "401", nov(10, "09:00"))
  red.look.color = :red
  hat.look.kind = :hat
  for item in [
    found_gloves("F-4", "401", nov(10, "08:15") + 30 * minutes.day),
    found_gloves("F-5", "401", nov(10, "08:16") + 30 * minutes.day),
    found_gloves("F-6", "402", nov(10, "08:04")),
    found_gloves("F-7", "402", nov(18, "09:00")),
    red,
    hat,
    found_gloves("at the start", "402", nov(10, "08:05")),
    found_gloves("before her tram came", "401", nov(10, "08:09")),
  ] {
    desk.put_item(item)
  }

  expect list(desk, march_1()).map(item => item.id).sorted() == ["F-5", "F-6", "F-7", "F-8", "F-9"]
  expect holds(desk, march_1()).is_empty()
}

test "a near miss can't be disposed of until it's released or rejected, or its claim has ended" {
  var desk = ainos_desk()
  expect desk.dispose(["F-1"], january(31)) fails Refusal.not_due
  match each("release", "reject", "withdraw") {
    "release" => desk.release("C-1", ["F-1"])
    "reject" => desk.reject("C-1", "F-1")
    else => desk.withdraw("C-1")
  }

  expect desk.dispose(["F-1"], january(31)) succeeds
}

test "a released item is proposed and kept once a file makes it possible" {
  var desk = ainos_desk()
  desk.release("C-1", ["F-1"])
  expect listed(desk) == ["F-1"]
  desk.put_runs([line_4("402", nov(10, "08:12"))])
  expect desk.candidates(wool_gloves("C-1", "Aino")).map(item => item.id) == ["F-1"]
  expect desk.release("C-1", ["F-2", "F-1"]) fails Refusal.not_near_miss
  expect listed(desk).is_empty()
}
