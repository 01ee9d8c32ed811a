// An undo or a fresh start frees an id, and the next record may get it.
import json
import test_tabs { BrowserTab, open_blank_tab, open_tab }
import ./helpers { claims_of, load_file, open_desk, start_over }
import ./rules/desk { Desk }

with test_tabs

fn add(tab: BrowserTab, button: Str, fields: [(Str, Str)]) {
  tab.click(button)
  for (label, text) in fields { tab.type(label, text) }
  tab.click("Save")
}

test "a correction that's left open isn't saved onto the next claim with its id" {
  first = open_desk(Desk(), address: "/records")
  add(first, "New claim", [("Name", "Cai")])
  second = open_tab("/records")
  second.click("Correct C-1")
  second.type("Email or phone", "cai@new.example.com")
  first.click("Undo")
  add(first, "New claim", [("Name", "Dana"), ("Email or phone", "dana@example.com")])
  second.click("Save")
  expect second.is_visible("That is no longer on the desk.")
  for tab in [first, second] {
    if tab.is_visible("Cancel") { tab.reload() }
    tab.click("Correct C-1")
    expect tab.value("Name") == "Dana" and tab.value("Email or phone") == "dana@example.com"
  }
}

test "nor onto the next item" {
  first = open_desk(Desk(), address: "/records?show=items")
  add(first, "New item", [("Time found", "09:00")])
  second = open_tab("/records?show=items")
  second.click("Correct F-1")
  second.type("Marking", "A moose")
  first.click("Undo")
  add(first, "New item", [("Time found", "10:00"), ("Marking", "A lynx")])
  second.click("Save")
  expect second.is_visible("That is no longer on the desk.")
  second.reload()
  second.click("Correct F-1")
  expect second.value("Marking") == "A lynx"
}

// F-1 is a pair for each claim, and F-2 is a near miss.
const items_file = """
  id,kind,color,date,time,marking
  F-1,gloves,black,2026-11-10,09:00,Red reindeer
  F-2,gloves,black,2026-11-20,09:00,White star
  """

test "a reply that wasn't saved isn't filled in for the next claimant" {
  tab = open_desk(Desk(), address: "/records")
  for name in ["Bo", "Cai"] {
    start_over(tab, "Empty the desk")
    for file in [items_file, claims_of([("C-1", name)])] { _ = load_file(tab, file) }
    for label in ["Queue", "Ask"] { tab.click(label) }
    expect tab.value("Their reply") == ""
    tab.type("Their reply", "A red reindeer")
    tab.click("Records")
  }
}

// Each place where the clerk types, what opens it, and what saves it.
table Field     | is_for_item: Bool | opener: Str?                 | label: Str               | saver: Str? {
  claim_form    | false             | "Correct C-1"                | "Email or phone"         | "Save"
  item_form     | true              | "Correct F-1"                | "Inside"                 | "Save"
  question      | false             | none                         | "Question to ask"        | "Ask"
  reply         | false             | none                         | "Their reply"            | "Save reply"
  claims_reason | false             | "Pair F-2 with Aino by hand" | "Reason"                 | "Pair them"
  items_reason  | true              | "Pair F-2 with Aino by hand" | "Reason"                 | "Pair them"
  search        | false             | none                         | "Search the whole shelf" | none
}

// A frozen tab doesn't hear of a change, and a form that couldn't be saved may be closed for later.
type Wait = hearing | frozen | set_aside

fn saved(tab: BrowserTab) -> Text { tab.stored(:local, "desk") else panic("a desk was saved") }

// Another browser makes the desks, so that a test can choose whether the tab hears of them.
fn open_maker() -> BrowserTab {
  maker = open_blank_tab(browser: "other")
  maker.store(:local, "desk", json.encode(Desk()))
  maker.visit("/records")
  maker
}

fn press(tab: BrowserTab, button: Str?) {
  if button is some(label) and tab.is_visible(label) and not tab.is_disabled(label) {
    tab.click(label)
  }
}

test "nothing that's typed goes to a later record with the same id, even one that reads the same" {
  set_time_limit(120s)
  (field, waits) = (each(Field.all), each(Wait.all))
  var files: List<Text> = [items_file, claims_of([("C-1", "Aino")])]
  if field.is_for_item { files.reverse() }

  // The second desk comes of loading the last file again after an undo.
  maker = open_maker()
  _ = load_file(maker, files[0])
  desks = List.filled_by(2, _ => {
    _ = load_file(maker, files[1])
    if field == :reply {
      for label in ["Queue", "Ask", "Records"] { maker.click(label) }
    }

    desk = saved(maker)
    if field == :reply {
      for label in ["Undo", "Undo it"] { maker.click(label) }
    }

    maker.click("Undo")
    desk
  })

  tab = open_desk(Desk())
  tab.store(:local, "desk", desks[0])
  press(tab, field.opener)
  tab.type(field.label, "Zebra")
  if waits == :set_aside {
    tab.set_storage_full(true)
    for button in [field.saver, some("Cancel")] { press(tab, button) }
    tab.set_storage_full(false)
  }

  tab.store(:local, "desk", desks[1], is_heard: waits != :frozen)
  if waits == :frozen or field.opener is not none { press(tab, field.saver) }
  expect saved(tab) == desks[1]

  // The space makes it a new save, which even a tab that had no button to press now hears of.
  tab.store(:local, "desk", "{desks[1]} ")
  for button in [some("Cancel"), field.opener] { press(tab, button) }
  expect tab.value(field.label) != "Zebra"
}

test "a restored sample's records are new ones" {
  (id, address) = each(("C-101", "/records"), ("F-1337", "/records?show=items"))
  (first, second) = (open_tab("/records"), open_tab(address))
  for _ in 0..2 {
    second.click("Correct {id}")
    second.type("Description", "Zebra")
    start_over(first, "Restore the sample")
    second.click("Save")
    expect not saved(second).contains("Zebra")
    second.click("Cancel")
  }
}

test "a frozen tab decides nothing about a later claim with the same id" {
  maker = open_maker()
  tab = open_desk(Desk())
  for name in ["Cai", "Dana"] {
    start_over(maker, "Empty the desk")
    for file in [items_file, claims_of([("C-1", name)])] { _ = load_file(maker, file) }
    tab.store(:local, "desk", saved(maker), is_heard: name == "Cai")
  }

  expect tab.is_visible("Is this Cai’s?")
  tab.click(each("Confirm", "Reject"))
  expect saved(tab) == saved(maker) and tab.is_visible("Is this Dana’s?")
}

test "a frozen tab doesn't save a new claim over one that has taken the next id" {
  maker = open_maker()
  add(maker, "New claim", [("Name", "Dana")])
  tab = open_desk(Desk(), address: "/records")
  tab.store(:local, "desk", saved(maker), is_heard: false)
  add(tab, "New claim", [("Name", "Cai")])
  expect tab.is_visible("C-2 is saved.") and tab.is_visible("Dana")
}

test "two corrections to the very same record are both kept, even if one renames it" {
  first = open_desk(Desk(), address: "/records")
  add(first, "New claim", [("Name", "Cai")])
  second = open_tab("/records")
  second.click("Correct C-1")
  second.type("Email or phone", "cai@new.example.com")
  start_over(first, "Empty the desk")
  first.click("Undo")
  add(first, "Correct C-1", [("Name", "Kai")])
  second.click("Save")
  first.click("Correct C-1")
  expect first.value("Name") == "Kai" and first.value("Email or phone") == "cai@new.example.com"
}
