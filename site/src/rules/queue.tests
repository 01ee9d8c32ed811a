import ./dates { january, on }
import ./example_desks { busy_desk, marked_desk }
import ./examples { black_gloves, found_gloves, lost_gloves }

fn proposed(desk: Desk) -> List<Text> {
  cases(desk).map(case => "{case.loss.id}: {case.pairs.map(pair => pair.item.id).join(" ")}")
}

test "an item that turned up sooner comes first, and one that can't be traced comes last" {
  var desk = busy_desk()
  desk.withdraw("C-2")
  desk.put_item(found_gloves("F-4", "", on(4, "08:20")))
  desk.put_item(found_gloves("F-5", "401", on(4, "08:40")))
  expect proposed(desk) == ["C-1: F-5 F-1 F-2 F-4"]
}

test "words in common count for more than a few hours" {
  var desk = busy_desk()
  var loss = lost_gloves("C-1")
  var item = found_gloves("F-4", "401", on(4, "13:00"))
  (loss.look.description, item.look.description) = ("Leather ones", "Soft leather")
  desk.put_loss(loss)
  desk.put_item(item)
  expect proposed(desk) == ["C-1: F-4 F-1 F-2", "C-2: F-1 F-4 F-2"]
}

test "a question sends its claim to the back, and the reply brings the right item to the front" {
  var desk = busy_desk(), item = found_gloves("F-2", "401", on(5, "12:00"))
  item.details = [Detail { topic: :marking, text: "A white snowflake" }]
  desk.put_item(item)
  desk.ask("C-1", :marking, "Any pattern?")
  expect proposed(desk) == ["C-2: F-1 F-2", "C-1: F-1 F-2"]
  desk.record_reply("C-1", :marking, "Snowflakes!")
  expect proposed(desk) == ["C-1: F-2 F-1", "C-2: F-1 F-2"]
  expect cases(desk).map(case => case.stage()) == [Stage.replied, :to_review]
}

test "a reply that only repeats the question doesn't bring a later item to the front" {
  (reply, order) = each(("Yes, a blue moose", "F-1 F-2 F-4"), ("Yes, in sequins", "F-4 F-1 F-2"))
  var desk = busy_desk(), late = found_gloves("F-4", "401", on(6, "12:00"))
  desk.withdraw("C-2")
  desk.ask("C-1", :marking, "Is there a blue moose on it?")
  desk.record_reply("C-1", :marking, reply)
  late.details[0].text = "A blue moose in sequins"
  desk.put_item(late)
  expect proposed(desk) == ["C-1: {order}"]
}

test "a claim leaves the queue when it's confirmed, but stays when nothing is left for it" {
  var desk = busy_desk()
  desk.confirm("C-1", "F-1", january(8))
  desk.reject("C-2", "F-2")
  expect cases(desk).map(case => (case.loss.id, case.stage())) == [("C-2", Stage.no_match)]
  sifted = sift(desk, lost_gloves("C-2")).map(it => (it.item.id, it.finding, it.is_rejected))
  expect sifted == [("F-2", Finding.carried, true), ("F-3", :failed(:tram), false)]
}

test "a number in both descriptions counts only if it's the same" {
  lost = black_gloves(description: "Label 356938 031177252")
  var desk = marked_desk(["Fur", "Fur"], lost: lost)
  for i, number in ["356938 035643809", "356938031177252"] {
    var item = copy desk.items["F-{i + 1}"]
    item.look.description = "No. {number}"
    desk.put_item(item)
  }

  expect cases(desk)[0].pairs.map(it => (it.item.id, it.shared_words.size))
    == [("F-2", 1), ("F-1", 0)]
}
