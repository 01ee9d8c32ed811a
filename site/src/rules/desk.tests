import ./dates { january, nov, on }
import ./example_desks { busy_desk, reindeer_desk }
import ./examples { bos_claim, found_gloves, line_4, lost_gloves, morning_runs, wool_gloves }
import ./runs { Journey }

fn candidate_ids(desk: Desk, loss: Str) -> List<Text> {
  desk.candidates(lost_gloves(loss)).map(item => item.id)
}

test "a promised item is nobody else's, and its claimant gets no second one" {
  var desk = busy_desk()
  expect candidate_ids(desk, "C-2") == ["F-1", "F-2"]
  desk.confirm("C-1", "F-1", january(8))
  expect candidate_ids(desk, "C-2") == ["F-2"]
  expect desk.confirm("C-2", "F-1", january(8)) fails Refusal.settled
  expect desk.confirm("C-1", "F-2", january(8)) fails Refusal.settled
  expect desk.confirm("C-2", "F-3", january(8)) fails Refusal.not_possible
}

test "a rejection is for one claim, and can be taken back" {
  var desk = busy_desk()
  desk.reject("C-1", "F-1")
  expect candidate_ids(desk, "C-1") == ["F-2"] and candidate_ids(desk, "C-2") == ["F-1", "F-2"]
  desk.reconsider("C-1", "F-1")
  expect candidate_ids(desk, "C-1") == ["F-1", "F-2"]
}

test "a canceled pickup frees the item for others, unless it has been handed over" {
  var desk = busy_desk()
  desk.confirm("C-1", "F-1", january(8))
  desk.cancel_pickup("C-1")
  expect desk.is_searching("C-1") and candidate_ids(desk, "C-1") == ["F-2"]
  desk.confirm("C-2", "F-1", january(8))
  desk.hand_over("C-2", january(9))
  expect desk.cancel_pickup("C-2") fails Refusal.settled
}

test "a handover can't be repeated, rejected or reopened" {
  var desk = busy_desk()
  desk.confirm("C-1", "F-1", january(8))
  desk.hand_over("C-1", january(9))
  expect desk.hand_over("C-1", january(10)) fails Refusal.settled
  expect desk.reject("C-1", "F-1") fails Refusal.settled
  desk.reopen("C-1")
  expect not desk.is_open("C-1") and desk.pickups.get("C-1")?.collected == january(9)
  expect desk.confirm("C-2", "F-1", january(10)) fails Refusal.settled
}

test "the records behind a promise can't be changed" {
  var desk = busy_desk()
  desk.confirm("C-1", "F-1", january(8))
  expect desk.put_item(found_gloves("F-1", "401", on(1, "12:00"))) fails Refusal.settled
  expect desk.put_loss(lost_gloves("C-1")) fails Refusal.settled
  expect desk.withdraw("C-1") fails Refusal.settled
}

test "a question is asked once, and never with a giveaway" {
  var desk = busy_desk()
  expect desk.ask("C-1", :marking, "Has it a reindeer?") fails Refusal.gives_away("reindeer")
  desk.ask("C-1", :marking, "Any pattern?")
  expect desk.ask("C-1", :marking, "Any pattern?") fails Refusal.already_asked
  desk.record_reply("C-1", :marking, "A moose")
  expect desk.questions_to("C-1").map(it => it.reply) == [some("A moose")]
  expect desk.questions_to("C-2").is_empty()
}

test "a question can't give away an item that's rejected or promised, since it may come back" {
  var desk = busy_desk(), plain = found_gloves("F-2", "401", on(5, "12:00"))
  plain.details.clear()
  desk.put_item(plain)
  if each(true, false) { desk.reject("C-1", "F-1") } else { desk.confirm("C-2", "F-1", january(8)) }
  expect candidate_ids(desk, "C-1") == ["F-2"]
  expect desk.ask("C-1", :marking, "Is there a red reindeer on it?") fails Refusal.gives_away("red")
}

test "a question can't give away a near miss, even one that's rejected, released or promised" {
  var desk = reindeer_desk()
  desk.put_loss(bos_claim())
  match each("held", "rejected", "released", "promised") {
    "rejected" => desk.reject("C-1", "F-2")
    "released" => desk.release("C-1", ["F-2"])
    "promised" => desk.confirm("C-2", "F-2", january(8))
    else => {}
  }

  expect desk.ask("C-1", :marking, "Is there a reindeer on it?") fails Refusal.gives_away(
    "reindeer"
  )
}

test "the detail of an item that's further off than a near miss doesn't stop a question" {
  var desk = busy_desk(), elsewhere = found_gloves("F-3", "402", on(12, "12:00"))
  elsewhere.details[0].text = "A zigzag pattern"
  desk.put_item(elsewhere)
  expect desk.ask("C-1", :marking, "Any pattern?") succeeds
}

test "runs that are loaded again aren't doubled, and the others stay" {
  var desk = busy_desk()
  desk.put_runs(morning_runs()[1..])
  expect desk.runs == morning_runs()
}

test "saved text that promises one item twice isn't read" {
  var desk = busy_desk()
  desk.confirm("C-1", "F-1", january(8))
  desk.confirm("C-2", "F-2", january(8))
  saved = json.encode(desk)
  expect json.try_decode<Desk>(saved) == desk
  expect json.try_decode<Desk>(saved.replace(`"item":"F-2"`, `"item":"F-1"`)) is none
}

test "a desk that was saved before there were releases still opens" {
  saved = json.encode(busy_desk()).replace(`"released":[["C-1","F-3"],["C-2","F-3"]],`, "")
  expect not saved.contains("released")
  expect json.try_decode<Desk>(saved) == Desk { ..busy_desk(), released: Set() }
}

fn ainos_pairs(desk: Desk) -> List<Text> {
  desk.candidates(desk.losses.get("C-1") else panic("she has a claim")).map(item => item.id)
}

test "pairing by hand needs a reason, a searching claim, and a find on the shelf that isn't early" {
  var desk = reindeer_desk()
  desk.put_loss(bos_claim())
  desk.confirm("C-2", "F-3", january(8))
  expect desk.pair_by_hand("C-1", "F-2", each("", "  ", "\u{a0}\n")) fails Refusal.no_reason
  expect desk.pair_by_hand("C-1", "F-5", "Hers") fails Refusal.not_possible
  expect desk.pair_by_hand("C-1", "F-3", "Hers") fails Refusal.settled
  expect desk.pair_by_hand("C-2", "F-4", "His") fails Refusal.settled
  expect desk.confirm("C-1", "F-2", january(8)) fails Refusal.not_possible
}

test "a hand pair takes back a rejection, and outlasts new runs, removed runs and a reopening" {
  var desk = reindeer_desk()
  desk.reject("C-1", "F-4")
  desk.pair_by_hand("C-1", "F-4", "Hers")
  desk.put_runs([line_4("402", nov(10, "12:00"))])
  expect ainos_pairs(desk) == ["F-1", "F-4"]
  desk.withdraw("C-1")
  desk.remove_runs(january(1))
  desk.reopen("C-1")
  expect desk.runs.is_empty() and ainos_pairs(desk).has("F-4")
  expect desk.reason_for("C-1", "F-4") == "Hers"
}

test "a hand pair that a correction puts before the journey can't be confirmed or given away" {
  var desk = reindeer_desk(), loss = wool_gloves("C-1", "Aino")
  desk.pair_by_hand("C-1", "F-4", "Hers")
  loss.journey = Journey { ..loss.journey, earliest: nov(10, "09:01"), latest: nov(10, "09:15") }
  desk.put_loss(loss)
  expect desk.confirm("C-1", "F-4", january(8)) fails Refusal.not_possible
  expect desk.ask("C-1", :marking, "Any badge?") fails Refusal.gives_away("badge")
}

test "a desk that was saved before there were hand pairs still opens" {
  saved = json.encode(busy_desk()).replace(`"hand_pairs":[],`, "")
  expect not saved.contains("hand_pairs") and json.try_decode<Desk>(saved) == busy_desk()
}

test "a desk that was saved before records could be removed still opens" {
  saved = without_removed_ids(busy_desk())
    .replace(`,"highest_removed_loss":0,"highest_removed_item":0`, "")
  expect not saved.contains("removed") and json.try_decode<Desk>(saved) == busy_desk()
}

fn without_removed_ids(desk: Desk) -> Text {
  json.encode(desk).replace(`,"removed_losses":[],"removed_items":[]`, "")
}

test "a desk that was saved before removed ids were kept still opens, with its highest numbers" {
  desk = Desk { ..busy_desk(), highest_removed_loss: 7, highest_removed_item: 9 }
  saved = without_removed_ids(desk)
  expect not saved.contains("removed_items") and json.try_decode<Desk>(saved) == desk
}

test "a record can't be saved over another that has its id" {
  var desk = busy_desk()
  expect desk.put_loss(Loss { ..lost_gloves("C-1"), stamp: 7 }) fails Refusal.unknown
  expect desk.put_item(Item { ..desk.items["F-1"], stamp: 7 }) fails Refusal.unknown
  expect desk == busy_desk()
}

test "a desk that was saved before there were stamps still opens, and takes no more room" {
  saved = json.encode(busy_desk())
  expect not saved.contains("stamp") and json.try_decode<Desk>(saved) == busy_desk()
}
