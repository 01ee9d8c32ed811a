// What the queue makes of a reply, and of a question, for each sort of detail.
import test_tabs { BrowserTab, css }
import ../helpers { open_desk }
import ../rules/dates { nov }
import ../rules/desk { Desk }
import ../rules/example_desks { marked_desk }
import ../rules/examples { black_gloves, marked_gloves }
import ../rules/records { Detail, Item, Look }

with test_tabs

// Asks Aino the drafted question, and saves her reply.
fn after_reply(desk: Desk, reply: Str) -> BrowserTab {
  tab = open_desk(desk)
  tab.click("Ask")
  tab.type("Their reply", reply)
  tab.click("Save reply")
  tab
}

// Such as "F-1: 1 of its 2, green".
fn verdict(tab: BrowserTab) -> Text {
  id = tab.texts(css(".tag .eyebrow")).join("").replace("Found · ", "")
  count = tab.texts(css(".secret small")).join("").replace("The reply has ", "").cut_text(" key").0
  "{id}: {count}{if tab.count(css(".secret .success")) > 0 { ", green" } else { "" }}"
}

fn marks(tab: BrowserTab) -> List<Text> { tab.texts(css(".verdict mark")) }

fn is_refused(desk: Desk, question: Str) -> Bool {
  tab = open_desk(desk)
  tab.type("Question to ask", question)
  tab.is_disabled("Ask")
}

fn phones(markings: [Str]) -> Desk {
  phone = Look { kind: :phone, color: :black, description: "" }
  marked_desk(markings, lost: phone, found: phone)
}

test "an IMEI puts its own phone first, and doesn't vouch for one that begins alike" {
  desk = phones(["IMEI 356938035643809", "IMEI 356938031177252"])
  tab = after_reply(desk, "IMEI 356938031177252")
  expect verdict(tab) == "F-2: 2 of its 2, green"
  expect marks(tab) == ["IMEI", "356938031177252", "IMEI", "356938031177252"]
  expect tab.count(css(".secret .check")) == 0
  tab.click("Next pair")
  expect verdict(tab) == "F-1: 1 of its 2" and marks(tab) == ["IMEI", "IMEI"]
  expect tab.texts(css(".secret .check"))
    == ["But it gives a different number or different initials."]
}

test "a reply with no number doesn't contradict one" {
  tab = after_reply(phones(["IMEI 356938035643809, Moomin sticker"]), "A Moomin sticker")
  expect verdict(tab) == "F-1: 2 of its 4, green"
}

test "a number is one key word however it's grouped, and words are compared by their letters" {
  (marking, reply, expected) = each(
    ("0401234567", "040 123 4567", "1 of its 1, green"),
    ("0401234567", "040-123-4567", "1 of its 1, green"),
    ("0401234567", "0401299999", "0 of its 1"),
    ("040 123 4567", "0401234567", "1 of its 1, green"),
    ("Мария", "Матвей", "0 of its 1"),
    ("Stitched moose", "Some stitching", "1 of its 2, green"),
  )
  expect verdict(after_reply(marked_desk([marking]), reply)) == "F-1: {expected}"
}

test "a question may not have a number, however either is grouped" {
  (marking, question) = each(
    ("0401234567", "Is it 040 123 4567?"),
    ("040 123 4567", "Is it 0401234567?"),
    ("040 123 4567", "Does it begin with 040?"),
  )
  expect is_refused(marked_desk([marking]), question)
}

fn initialed() -> Desk { marked_desk(["Initials M.K.", "Initials A.S."]) }

test "the right initials put their item first, even if they spell filler" {
  reply = each("A.S.", "AS")
  tab = after_reply(initialed(), reply)
  expect verdict(tab) == "F-2: 1 of its 2, green" and marks(tab) == ["A.S.", reply]
}

test "other initials vouch for neither item" {
  tab = after_reply(initialed(), "My initials, P.R.")
  expect verdict(tab) == "F-1: 1 of its 2"
  tab.click("Next pair")
  expect verdict(tab) == "F-2: 1 of its 2"
}

test "a question may not have initials, but may have the plain word that they spell" {
  for question in ["Does it say A.S.?", "Is it M K?"] { expect is_refused(initialed(), question) }
  expect not is_refused(initialed(), "Is it as good as new?")
  expect is_refused(marked_desk(["Initials MK"]), "Is it M K?")
}

test "another long number or other initials contradict a detail, however innocent they are" {
  (marking, reply, expected) = each(
    ("Tel 040 123 4567", "Tel +358 40 123 4567", "F-1: 1 of its 2"),
    ("Reindeer, initials A.S.", "OK, a reindeer with my initials", "F-1: 2 of its 3"),
  )
  tab = after_reply(marked_desk([marking]), reply)
  expect verdict(tab) == expected
  expect tab.texts(css(".secret .check"))
    == ["But it gives a different number or different initials."]
}

test "two words of a detail that begin alike are one key word" {
  tab = after_reply(marked_desk(["Stitched heart, stitching loose"]), "A heart")
  expect verdict(tab) == "F-1: 1 of its 3"
}

test "the kind's plural is kept out of a question, but earns a reply nothing" {
  scarf = Look { kind: :scarf, color: :black, description: "" }
  tab = open_desk(marked_desk(["Two scarves knotted"], lost: scarf, found: scarf))
  for question in ["Are they scarves?", "Is it a scarf?"] {
    tab.type("Question to ask", question)
    expect tab.is_disabled("Ask") and tab.is_visible("“scarves” would give a detail away.")
  }

  tab.type("Question to ask", "Tell us more")
  tab.click("Ask")
  tab.type("Their reply", "Scarves, knotted")
  tab.click("Save reply")
  expect verdict(tab) == "F-1: 1 of its 2, green" and marks(tab) == ["knotted", "knotted"]
}

fn red_gloves(description: Str) -> Look { Look { kind: :gloves, color: :red, description } }

fn red_reindeer(claimed: Str) -> Desk {
  marked_desk(["Red reindeer"], lost: red_gloves(claimed), found: red_gloves("Wool"))
}

fn is_drafted(desk: Desk) -> Bool {
  tab = open_desk(desk)
  is_told = tab.is_visible("Already in a description, so it won’t be asked.")
  expect tab.is_visible("Ask") != is_told
  not is_told and tab.value("Question to ask").contains("lettering, picture or pattern")
}

test "a claim that names the color leaves the rest of a detail to ask about" {
  expect is_drafted(red_reindeer("Red wool gloves"))
  expect is_refused(red_reindeer("Red wool gloves"), "Is it red?")
  expect not is_drafted(red_reindeer("With a red reindeer"))
}

test "a reply gets no credit for the color" {
  (reply, expected) = each(("They are red", "0 of its 1"), ("A reindeer", "1 of its 1, green"))
  expect verdict(after_reply(red_reindeer("Red wool gloves"), reply)) == "F-1: {expected}"
}

test "a description that has half of a detail leaves the rest to ask about" {
  (lost, found) = each(("", "Leather"), ("Leather gloves", ""))
  expect is_drafted(
    marked_desk(
      ["Leather heart"],
      lost: black_gloves(description: lost),
      found: black_gloves(description: found),
    )
  )
}

test "a description makes no lead by its color" {
  (description, leads) = each(("Black wool gloves", 0), ("Black gloves with a stripe", 1))
  var desk = marked_desk([], lost: black_gloves(description: description))
  desk.put_item(Item {
    ..marked_gloves("F-1", "", "09:00", "Black stripe"),
    found: nov(20, "09:00"),
  })

  tab = open_desk(desk)
  expect tab.texts(css(".misses .code")) == ["F-1"] and tab.count(css(".misses .lead")) == leads
}

test "a description that contradicts one detail can make a lead by another" {
  (rest, marked) = each((", Moomin", "Moomin Moomin"), ("", ""))
  phone = Look { kind: :phone, color: :black, description: "" }
  var desk = marked_desk([], lost: Look { ..phone, description: "IMEI 356938031177252{rest}" })
  var item = marked_gloves("F-1", "", "09:00", "IMEI 356938035643809")
  item.details.push(Detail { topic: :screen, text: "Moomin" })
  desk.put_item(Item { ..item, look: phone, found: nov(20, "09:00") })
  tab = open_desk(desk)
  expect tab.texts(css(".misses .code")) == ["F-1"]
  expect tab.count(css(".misses .lead")) == if marked.is_empty() { 0 } else { 1 }
  expect tab.texts(css(".misses mark")).join(" ") == marked
}
