import json
import ./dates { date, march_1, nov, november }
import ./desk { Refusal }
import ./disposal
import ./example_desks { winter_desk }
import ./examples { found_gloves, wool_gloves }
import ./further
import ./queue

fn going(desk: Desk, before: Str) -> Text {
  found = find(desk, date(before))
  (found.losses.keys() + found.items.keys()).join(" ")
}

fn remove(edit desk: Desk, before: Str) {
  desk.remove_finished(date(before), find(desk, date(before)))
}

test "a record is finished from the day after its window, its handover or its disposal" {
  desk = winter_desk()
  expect going(desk, "0001-01-01") == "" and going(desk, "2026-11-10") == ""
  expect going(desk, "2026-11-11") == "C-5" and going(desk, "2026-11-20") == "C-5"
  expect going(desk, "2026-11-21") == "C-1 C-5 F-1" and going(desk, "2027-01-15") == "C-1 C-5 F-1"
  expect going(desk, "2027-01-16") == "C-1 C-5 F-1 F-5"
  expect going(desk, "2027-02-01") == "C-1 C-5 F-1 F-5"
  expect going(desk, "2027-02-02") == "C-1 C-3 C-5 F-1 F-3 F-5"
  expect going(desk, "9999-12-31") == "C-1 C-3 C-5 F-1 F-3 F-5"
}

test "a window that reaches midnight ends on the next date" {
  var desk = Desk()
  for i, latest in [nov(10, "23:59"), nov(11, "00:00")] {
    var loss = wool_gloves("C-{i + 1}", "Aino")
    loss.journey.latest = latest
    desk.put_loss(loss)
    desk.withdraw(loss.id)
  }

  expect going(desk, "2026-11-11") == "C-1" and going(desk, "2026-11-12") == "C-1 C-2"
}

test "a decision goes with either its claim or its item, and no other does" {
  var desk = winter_desk()
  desk.reopen("C-5")
  desk.put_loss(wool_gloves("C-5", "Eli"))
  for id in ["F-7", "F-8"] { desk.put_item(found_gloves(id, "401", nov(20, "09:00"))) }
  for loss in ["C-2", "C-5"] {
    desk.release(loss, ["F-7", "F-8"])
    for item in ["F-7", "F-8"] {
      desk.pair_by_hand(loss, item, "Had a photo")
      desk.reject(loss, item)
    }
  }

  desk.withdraw("C-5")
  desk.dispose(["F-7"], march_1())
  remove(edit desk, "2030-01-01")
  kept: List<(Text, Text)> = [("C-2", "F-8")]
  expect desk.rejected.keys() == kept and desk.released.keys() == kept
  expect desk.hand_pairs.keys() == kept
  expect json.try_decode<Desk>(json.encode(desk)) == desk
}

test "the lists keep their order, even where items tie" {
  var desk = winter_desk()
  for n in 7..=15 {
    desk.put_item(found_gloves("F-{n}", "401", nov([1, 10, 20][n % 3], "09:00")))
  }

  (was, bo) = (copy desk, copy desk.losses["C-2"])
  remove(edit desk, "2030-01-01")
  expect disposal.list(desk, march_1()) == disposal.list(was, march_1())
  expect disposal.holds(desk, march_1()) == disposal.holds(was, march_1())
  expect disposal.near_misses(desk, march_1()) == disposal.near_misses(was, march_1())
  expect queue.cases(desk) == queue.cases(was)
  expect further.near_misses(desk, bo) == further.near_misses(was, bo)
}

test "nothing is removed if other records would go, even as many" {
  var desk = winter_desk()
  agreed = find(desk, november(11))
  desk.reopen("C-5")
  desk.withdraw("C-2")
  was = copy desk
  expect desk.remove_finished(november(11), agreed) fails Refusal.not_as_agreed
  expect desk == was
}

test "a saved desk that calls a waiting pickup withdrawn still keeps it" {
  saved = json.encode(winter_desk()).replace(`"withdrawn":["C-5"]`, `"withdrawn":["C-4"]`)
  desk = json.try_decode<Desk>(saved) else panic("no rule of a saved desk forbids that")
  expect going(desk, "2030-01-01") == "C-1 C-3 F-1 F-3 F-5"
}
