// What the page does when the browser has no room for a change.
import json
import test_tabs { BrowserTab, css, wait }
import ./helpers { listed, load_file, open_desk }
import ./rules/dates { march_1, nov }
import ./rules/desk { Desk }
import ./rules/example_desks { ainos_desk, reindeer_desk }
import ./rules/examples { found_gloves, line_4, wool_gloves }

with test_tabs

fn says_not_done(tab: BrowserTab) -> Bool { tab.has_text(css(".toasts"), "That wasn’t done") }

test "a handover that can't be saved isn't made, and works once there's room" {
  var desk = ainos_desk()
  desk.put_item(found_gloves("F-10", "401", nov(10, "09:00")))
  desk.confirm("C-1", "F-10", march_1())
  tab = open_desk(desk, address: "/disposal")
  expect tab.is_visible("Nothing is due for disposal.")
    and tab.count(css(".near-misses .about")) == 3
  tab.click("Pickups")
  tab.set_storage_full(true)
  tab.click("Hand over to Aino")
  expect tab.texts(css(".letter h2")) == ["F-10"]
  expect says_not_done(tab)
  tab.reload()
  expect tab.texts(css(".letter h2")) == ["F-10"]
  tab.set_storage_full(false)
  tab.click("Hand over to Aino")
  expect tab.is_visible("F-10 is back with Aino.") and not says_not_done(tab)
  expect listed(tab) == ["F-1", "F-2", "F-3"]
}

// Aino is searching, Bo has been asked, Cy has a notice and Di has withdrawn. F-0 is listed.
fn desk_at_every_stage() -> Desk {
  var desk = ainos_desk()
  for i, name in ["Bo", "Cy", "Di"] { desk.put_loss(wool_gloves("C-{i + 2}", name)) }
  for id in ["F-10", "F-11", "F-12"] { desk.put_item(found_gloves(id, "401", nov(10, "09:00"))) }
  desk.put_item(found_gloves("F-0", "401", nov(1, "09:00")))
  desk.put_runs([line_4("401", nov(1, "12:00"))])
  desk.ask("C-2", :marking, "Any pattern?")
  desk.confirm("C-3", "F-11", march_1())
  desk.reject("C-1", "F-12")
  desk.withdraw("C-4")
  desk
}

type Step = click(Text) | fill(Text, Text) | select_row | drop_file

// Each way of changing the desk, which its last step does.
const changes: List<List<Step>> = [
  [:click("Confirm")],
  [:click("Reject")],
  [:click("Reconsider F-12")],
  [:click("Reject F-1")],
  [:click("Pair F-1 with Aino by hand"), :fill("Reason", "Hers"), :click("Pair them")],
  [:fill("Question to ask", "Any picture?"), :click("Ask")],
  [:click("Open Bo’s claim"), :fill("Their reply", "A moose"), :click("Save reply")],
  [:click("Correct F-10"), :fill("Description", "Velvet"), :click("Save")],
  [:click("Pickups"), :click("Hand over to Cy")],
  [:click("Pickups"), :click("Not Cy’s after all")],
  [:click("Disposal"), :fill("Days to hold", "70"), :click("Change")],
  [:click("Disposal"), :click("Release all for Aino")],
  [:click("Disposal"), :select_row, :click("Dispose of selected"), :click("Dispose")],
  [:click("Records"), :click("New claim"), :fill("Name", "Eve"), :click("Save")],
  [:click("Records"), :click("Withdraw C-1")],
  [:click("Records"), :click("Reopen C-4")],
  [:click("Records"), :drop_file],
  [
    :click("Records"),
    :fill("Remove runs before", "2026-11-15"),
    :click("Remove runs"),
    :click("Remove"),
  ],
  [
    :click("Records"),
    :fill("Remove records finished before", "2026-11-15"),
    :click("Remove finished records"),
    :click("Remove"),
  ],
  [:click("Records"), :click("Restore the sample"), :click("Start over")],
  [:click("Confirm"), :click("Undo")],
  [:click("Ask"), :click("Undo"), :click("Undo it")],
]

const eves_claim = "id,name,kind,color,date\nC-9,Eve,hat,red,2027-01-04"

fn perform(tab: BrowserTab, step: Step) {
  match step {
    :click(label) => tab.click(label)
    :fill(label, text) => tab.type(label, text)
    :select_row => tab.click(css("tbody input"))
    :drop_file => _ = load_file(tab, eves_claim, is_dropped: true)
  }
}

// Every screen that shows a record or a decision.
fn shown_desk(tab: BrowserTab) -> List<Text> {
  var shown = List<Text>()
  for label in ["Pickups", "Disposal", "Records"] {
    tab.click(label)
    shown.append(tab.texts(css("main")))
  }

  tab.click("Queue")
  for name in tab.texts(css(".claimant strong")) {
    tab.click("Open {name}’s claim")
    shown.append(tab.texts(css("main")))
  }

  shown
}

test "after any change to a full desk, the page shows just what a reload does" {
  set_time_limit(120s)
  steps = changes[each(0..changes.size)]
  tab = open_desk(desk_at_every_stage())
  for step in steps[..steps.size - 1] { perform(tab, step) }
  wait(6s)
  (saved, copied) = (tab.stored(:local, "desk"), tab.copied())
  tab.set_storage_full(true)
  perform(tab, steps[steps.size - 1])
  expect tab.copied() == copied and tab.stored(:local, "desk") == saved
  for step in steps {
    if step is :fill(label, text) { expect tab.value(label) == text }
  }

  was_told = says_not_done(tab)
  if tab.is_visible("Cancel") { tab.click("Cancel") }
  can_undo = not tab.is_disabled("Undo")
  shown = shown_desk(tab)
  tab.reload()
  expect shown_desk(tab) == shown
  expect was_told and can_undo == steps.has(:click("Undo"))
}

test "a change that wasn't saved doesn't slip in with the next, or erase another tab's" {
  var desk = desk_at_every_stage()
  tab = open_desk(desk)
  tab.set_storage_full(true)
  tab.click("Confirm")
  tab.set_storage_full(false)
  if each(false, true) {
    desk.hand_over("C-3", march_1())
    tab.store(:local, "desk", json.encode(desk), is_heard: each(true, false))
  }

  tab.click("Reject")
  desk.reject("C-1", "F-10")
  expect tab.stored(:local, "desk") == json.encode(desk)
}

test "an undo that couldn't be saved can be tried again" {
  tab = open_desk(desk_at_every_stage())
  tab.click("Confirm")
  for is_full in [true, false] {
    tab.set_storage_full(is_full)
    tab.click("Undo")
  }

  expect tab.stored(:local, "desk") == json.encode(desk_at_every_stage())
    and tab.is_disabled("Undo")
}

test "a failed save leaves an unreadable desk, and the warning about it" {
  tab = open_desk(ainos_desk())
  tab.store(:local, "desk", "junk")
  tab.reload()
  tab.set_storage_full(true)
  tab.click("Confirm")
  expect tab.stored(:local, "desk") == "junk" and tab.has_text(css(".alert"), "couldn’t be read")
}

test "a form that couldn't be saved comes back as typed, after it was closed to make room" {
  forms = ["New claim", "Correct C-1"]
  which = each(0, 1)
  tab = open_desk(ainos_desk(), address: "/records")
  tab.set_storage_full(true)
  tab.click(forms[which])
  tab.type("Name", "Eve")
  tab.click("Save")
  tab.click("Cancel")
  tab.click(forms[1 - which])
  expect tab.value("Name") == ["Aino", ""][which]
  tab.click("Cancel")
  tab.set_storage_full(false)
  tab.click(forms[which])
  tab.click("Save")
  expect tab.texts(css("tbody td:nth-child(2)")).join(" ") == ["Eve Aino", "Eve"][which]
}

test "a hand pair that couldn't be saved keeps its reason, even if its form is closed for room" {
  tab = open_desk(reindeer_desk())
  tab.set_storage_full(true)
  tab.click("Pair F-2 with Aino by hand")
  tab.type("Reason", "Named the reindeer")
  tab.click("Pair them")
  expect says_not_done(tab) and tab.value("Reason") == "Named the reindeer"
  expect tab.texts(css(".misses .code")) == ["F-3", "F-2"]
  for label in ["Cancel", "Records", "Queue", "Pair F-2 with Aino by hand"] { tab.click(label) }
  tab.set_storage_full(false)
  tab.click("Pair them")
  expect tab.is_visible("Reason: Named the reindeer") and tab.texts(css(".misses .code")) == ["F-3"]
  tab.click("Undo")
  expect tab.texts(css(".misses .code")) == ["F-3", "F-2"] and tab.is_disabled("Undo")
}
