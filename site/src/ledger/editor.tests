import test_tabs { css, open_tab, role }
import ../helpers { open_desk }
import ../rules/example_desks { small_desk }

with test_tabs

test "a new claim is paired at once" {
  tab = open_desk(small_desk(), address: "/records")
  tab.click("New claim")
  tab.type("Name", "Cy")
  tab.type("From", "toolo")
  tab.click(role(:option, "Töölön tulli"))
  tab.type("Date", "2027-01-04")
  tab.type("Earliest boarding", "8.45")
  tab.type("Latest boarding", "9.15")
  tab.click("Save")
  expect tab.is_visible("C-3 is saved.")
  tab.click("Queue")
  tab.click("Open Cy’s claim")
  expect tab.is_visible("From Töölön tulli") and tab.is_visible("Tram 402 on Mon Jan 4")
}

test "a half-filled form says what's wrong and keeps what was typed, until it's canceled" {
  tab = open_desk(small_desk(), address: "/records")
  tab.click("New item")
  tab.type("Description", "Velvet")
  tab.click("Save")
  expect tab.is_visible("“time” is missing.") and tab.value("Description") == "Velvet"
  tab.click("Cancel")
  tab.click("New item")
  expect not tab.is_visible("“time” is missing.") and tab.value("Description") == ""
  tab.type("Kind", "Hat")
  tab.type("Time found", "14:05")
  tab.click("Save")
  tab.click("Found items (4)")
  expect tab.texts(css("tbody tr"))[0] == "F-4 Black hat 2027-03-01 14:05 On the shelf"
}

test "correcting an item's time to before the journey takes it out of the queue" {
  tab = open_desk(small_desk())
  tab.click("Correct F-1")
  expect tab.value("Marking") == "A red reindeer stitched on the cuff"
  tab.type("Time found", "07:15")
  tab.click("Save")
  expect tab.is_visible("Found · F-2") and tab.count(css(".pager")) == 0
}

test "a correction that makes the drafted question a giveaway redrafts it" {
  tab = open_desk(small_desk())
  tab.click("Correct F-1")
  tab.type("Marking", "A zigzag pattern")
  tab.click("Save")
  expect tab.value("Question to ask") == "Does anything decorate or personalize it?"
}

test "an item that another tab has promised meanwhile can't be corrected" {
  tab = open_desk(small_desk())
  tab.click("Correct F-1")
  open_tab("/").click("Confirm")
  tab.click("Save")
  expect tab.is_visible("That has been settled already.")
}

test "a form that's left open doesn't erase another tab's correction" {
  tab = open_desk(small_desk())
  tab.click("Correct F-1")
  other = open_tab("/")
  other.click("Correct F-1")
  other.type("Inside", "A key")
  other.click("Save")
  tab.type("Description", "Wool")
  tab.click("Save")
  expect tab.texts(css(".tag .description")) == ["Wool"]
  expect tab.texts(css(".detail")) == ["A red reindeer stitched on the cuff", "A key"]
}

table Change | id: Str | label: Str        | typed: Str {
  name       | "C-1"   | "Name"            | "Aino V"
  line       | "C-1"   | "Line"            | ""
  latest     | "C-1"   | "Latest boarding" | "08:45"
  found      | "F-1"   | "Time found"      | "09:20"
  marking    | "F-1"   | "Marking"         | ""
  inside     | "F-1"   | "Inside"          | "A key"
}

test "of two corrections that overlap, each keeps the field that it changed" {
  (first, second) = (each(Change.all), each(Change.all))
  if first.id != second.id { return }
  address = if first.id == "C-1" { "/records" } else { "/records?show=items" }
  tabs = [open_desk(small_desk(), address: address), open_tab(address)]
  for tab in tabs { tab.click("Correct {first.id}") }
  for i, change in [first, second] {
    tabs[i].type(change.label, change.typed)
    tabs[i].click("Save")
  }

  tabs[0].click("Correct {first.id}")
  for change in [first, second] { expect tabs[0].value(change.label) == change.typed }
}
