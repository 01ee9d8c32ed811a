// An undo or a fresh start frees an id, and the next record may get it.
import test_tabs { BrowserTab, css, open_tab }
import ./helpers { load_file, open_desk, start_over }
import ./rules/desk { Desk }

with test_tabs

fn add(tab: BrowserTab, button: Str, fields: [(Str, Str)]) {
  tab.click(button)
  for (label, text) in fields { tab.type(label, text) }
  tab.click("Save")
}

test "a correction that's left open isn't saved onto the next claim with its id" {
  first = open_desk(Desk(), address: "/records")
  add(first, "New claim", [("Name", "Cai")])
  second = open_tab("/records")
  second.click("Correct C-1")
  second.type("Email or phone", "cai@new.example.com")
  first.click("Undo")
  add(first, "New claim", [("Name", "Dana"), ("Email or phone", "dana@example.com")])
  second.click("Save")
  expect second.is_visible("That is no longer on the desk.")
  for tab in [first, second] {
    if tab.is_visible("Cancel") { tab.reload() }
    tab.click("Correct C-1")
    expect tab.value("Name") == "Dana" and tab.value("Email or phone") == "dana@example.com"
  }
}

test "nor onto the next item" {
  first = open_desk(Desk(), address: "/records?show=items")
  add(first, "New item", [("Time found", "09:00")])
  second = open_tab("/records?show=items")
  second.click("Correct F-1")
  second.type("Marking", "A moose")
  first.click("Undo")
  add(first, "New item", [("Time found", "10:00"), ("Marking", "A lynx")])
  second.click("Save")
  expect second.is_visible("That is no longer on the desk.")
  second.reload()
  second.click("Correct F-1")
  expect second.value("Marking") == "A lynx"
}

// F-1 is a pair for each claim, and F-2 is a near miss.
const items_file = """
  id,kind,color,date,time,marking
  F-1,gloves,black,2026-11-10,09:00,Red reindeer
  F-2,gloves,black,2026-11-20,09:00,White star
  """

fn claim_file(name: Str) -> Text {
  "id,name,kind,color,date\nC-1,{name},gloves,black,2026-11-10"
}

test "a reply that wasn't saved isn't filled in for the next claimant" {
  tab = open_desk(Desk(), address: "/records")
  for name in ["Bo", "Cai"] {
    start_over(tab, "Empty the desk")
    for file in [items_file, claim_file(name)] { _ = load_file(tab, file) }
    for label in ["Queue", "Ask"] { tab.click(label) }
    expect tab.value("Their reply") == ""
    tab.type("Their reply", "A red reindeer")
    tab.click("Records")
  }
}
