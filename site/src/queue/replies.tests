// What the queue makes of a reply, and of a question, for each sort of detail.
import test_tabs { BrowserTab, css }
import ../helpers { open_desk }
import ../rules/desk { Desk }
import ../rules/november { marked_desk }
import ../rules/records { Look }

with test_tabs

// Asks Aino the drafted question, and saves her reply.
fn after_reply(desk: Desk, reply: Str) -> BrowserTab {
  tab = open_desk(desk)
  tab.click("Ask")
  tab.type("Their reply", reply)
  tab.click("Save reply")
  tab
}

// Such as "F-1: 1 of its 2, green".
fn verdict(tab: BrowserTab) -> Text {
  id = tab.texts(css(".tag .eyebrow")).join("").replace("Found · ", "")
  count = tab.texts(css(".secret small")).join("").replace("The reply has ", "").cut_text(" key").0
  "{id}: {count}{if tab.count(css(".secret .success")) > 0 { ", green" } else { "" }}"
}

fn marks(tab: BrowserTab) -> List<Text> { tab.texts(css(".verdict mark")) }

fn is_refused(desk: Desk, question: Str) -> Bool {
  tab = open_desk(desk)
  tab.type("Question to ask", question)
  tab.is_disabled("Ask")
}

fn phones(markings: [Str]) -> Desk {
  phone = Look { kind: :phone, color: :black, description: "" }
  marked_desk(markings, lost: phone, found: phone)
}

test "an IMEI puts its own phone first, and doesn't vouch for one that begins alike" {
  desk = phones(["IMEI 356938035643809", "IMEI 356938031177252"])
  tab = after_reply(desk, "IMEI 356938031177252")
  expect verdict(tab) == "F-2: 2 of its 2, green"
  expect marks(tab) == ["IMEI", "356938031177252", "IMEI", "356938031177252"]
  expect tab.count(css(".secret .check")) == 0
  tab.click("Next pair")
  expect verdict(tab) == "F-1: 1 of its 2" and marks(tab) == ["IMEI", "IMEI"]
  expect tab.texts(css(".secret .check"))
    == ["But it gives a different number or different initials."]
}

test "a reply with no number doesn't contradict one" {
  tab = after_reply(phones(["IMEI 356938035643809, Moomin sticker"]), "A Moomin sticker")
  expect verdict(tab) == "F-1: 2 of its 4, green"
}

test "a number is one key word however it's grouped, and words are compared by their letters" {
  (marking, reply, expected) = each(
    ("0401234567", "040 123 4567", "1 of its 1, green"),
    ("0401234567", "040-123-4567", "1 of its 1, green"),
    ("0401234567", "0401299999", "0 of its 1"),
    ("040 123 4567", "0401234567", "1 of its 1, green"),
    ("Мария", "Матвей", "0 of its 1"),
    ("Stitched moose", "Some stitching", "1 of its 2, green"),
  )
  expect verdict(after_reply(marked_desk([marking]), reply)) == "F-1: {expected}"
}

test "a question may not have a number, however either is grouped" {
  (marking, question) = each(
    ("0401234567", "Is it 040 123 4567?"),
    ("040 123 4567", "Is it 0401234567?"),
    ("040 123 4567", "Does it begin with 040?"),
  )
  expect is_refused(marked_desk([marking]), question)
}

fn initialed() -> Desk { marked_desk(["Initials M.K.", "Initials A.S."]) }

test "the right initials put their item first, even if they spell filler" {
  reply = each("A.S.", "AS")
  tab = after_reply(initialed(), reply)
  expect verdict(tab) == "F-2: 1 of its 2, green" and marks(tab) == ["A.S.", reply]
}

test "other initials vouch for neither item" {
  tab = after_reply(initialed(), "My initials, P.R.")
  expect verdict(tab) == "F-1: 1 of its 2"
  tab.click("Next pair")
  expect verdict(tab) == "F-2: 1 of its 2"
}

test "a question may not have initials, but may have the plain word that they spell" {
  for question in ["Does it say A.S.?", "Is it M K?"] { expect is_refused(initialed(), question) }
  expect not is_refused(initialed(), "Is it as good as new?")
  expect is_refused(marked_desk(["Initials MK"]), "Is it M K?")
}
