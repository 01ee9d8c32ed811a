import ./dates { march_1, nov }
import ./example_desks { reindeer_desk }
import ./examples { bos_claim, marked_gloves, wool_gloves }
import ./queue { Stage }
import ./records { Detail, Look, Topic }

// Aino's near misses, each with the words that make it a lead.
fn ainos(desk: Desk) -> List<Text> {
  loss = desk.losses.get("C-1") else panic("she has a claim")
  near_misses(desk, loss).map(
    it => ([it.item.id] + it.leads.flat_map(lead => lead.words).map(word => word.text)).join(" ")
  )
}

fn exchange(edit desk: Desk, topic: Topic, reply: Text, question: Text = "Anything else?") {
  desk.ask("C-1", topic, question)
  desk.record_reply("C-1", topic, reply)
}

test "near misses go by the time found and then by id, whether or not they're released" {
  var desk = reindeer_desk()
  desk.put_item(marked_gloves("F-10", "402", "09:00", "A moose"))
  desk.release("C-1", ["F-3"])
  expect ainos(desk) == ["F-3", "F-10", "F-2"]
}

test "an item leaves the near misses when it's rejected, paired by hand or promised" {
  var desk = reindeer_desk()
  desk.put_loss(bos_claim())
  match each("rejected", "paired", "promised") {
    "rejected" => desk.reject("C-1", "F-2")
    "paired" => desk.pair_by_hand("C-1", "F-2", "Hers")
    else => desk.confirm("C-2", "F-2", march_1())
  }

  expect ainos(desk) == ["F-3"]
}

test "a lead needs half the key words of one detail, in one reply on any topic" {
  (first, second, expected) = each(
    ("Two moose, stitched", "No", "F-6 moose stitched, F-3, F-2"),
    ("No", "It has a torn lining", "F-6 torn lining, F-3, F-2"),
    ("A moose", "Stitched", "F-3, F-2, F-6"),
    ("A torn moose", "No", "F-3, F-2, F-6"),
    ("Moose, stitched", "Anchors", "F-3 anchor, F-6 moose stitched, F-2"),
  )
  var desk = reindeer_desk()
  var item = marked_gloves("F-6", "402", "10:00", "A grey moose stitched in silk")
  item.details.push(Detail { topic: :damage, text: "Torn left lining" })
  desk.put_item(item)
  exchange(edit desk, :inside, first)
  exchange(edit desk, :other, second)
  expect ainos(desk).join(", ") == expected
}

test "a word that a question used makes no lead, in a reply or in the description" {
  var desk = reindeer_desk(), loss = wool_gloves("C-1", "Aino")
  exchange(edit desk, :marking, "Yes, a moose", question: "Any moose?")
  loss.look.description = "With a moose"
  desk.put_loss(loss)
  desk.put_item(marked_gloves("F-6", "402", "10:00", "Green moose"))
  expect ainos(desk) == ["F-3", "F-2", "F-6"]
}

test "a claim with a lead and no pair is worth a look, even while it waits for a reply" {
  var desk = reindeer_desk()
  desk.put_loss(bos_claim())
  exchange(edit desk, :marking, "A reindeer")
  expect queue.cases(desk).map(it => (it.stage(), it.lead_count))
    == [(Stage.replied, 1), (:to_review, 0)]
  desk.ask("C-1", :damage, "Any flaws?")
  desk.reject("C-1", "F-1")
  expect queue.cases(desk).map(it => (it.stage(), it.lead_count))
    == [(Stage.to_review, 0), (:worth_a_look, 1)]
}

fn found(desk: Desk, typed: Str) -> Matches {
  search(desk, wool_gloves("C-1", "Aino"), typed) else panic("that isn't blank")
}

test "each typed word has to be within some field, whatever its capitals and accents" {
  var desk = reindeer_desk(), item = marked_gloves("X-9", "401", "10:00", "Väinö engraved")
  item.look = Look { kind: :other, color: :mixed, description: "Steel thermos" }
  desk.put_item(item)
  for typed in ["x-9", "OTHER", "object", "multi", "hermo", "vaino", " stéel\u{a0}GRAVED  x "] {
    expect found(desk, typed).shown.map(it => it.item.id) == ["X-9"]
  }

  for typed in ["steel hat", "thermosvaino", "401", "marking", "x-1"] {
    expect found(desk, typed) == Matches { shown: [], more: 0, early: 0 }
  }

  for typed in ["", " \u{a0}"] {
    expect search(desk, wool_gloves("C-1", "Aino"), typed) is none
  }
}

test "a result has every test that it fails" {
  var desk = reindeer_desk(), item = marked_gloves("F-6", "402", "10:00", "A moose")
  item.look = Look { kind: :other, color: :red, description: "Thermos" }
  item.found = nov(30, "10:00") + 30 * 24 * 60
  desk.put_item(item)
  expect found(desk, "moose").shown.map(it => it.failed) == [[Miss.words, :color, :tram, :week]]
}

test "the first 50 are shown, and neither early finds nor promised items are among the rest" {
  var desk = reindeer_desk()
  for i in reverse 100..153 {
    desk.put_item(marked_gloves("F-{i}", "401", "10:00", "A moose"))
  }

  for (id, clock) in [("F-200", "08:05"), ("F-201", "08:04")] {
    desk.put_item(marked_gloves(id, "401", clock, "A moose"))
  }

  desk.put_loss(wool_gloves("C-2", "Bo"))
  desk.confirm("C-2", "F-100", march_1())
  matches = found(desk, "moose")
  expect matches.shown.map(it => it.item.id) == ["F-200"] + List.filled_by(49, i => "F-{101 + i}")
  expect (matches.more, matches.early) == (3, 1)
}
