import json
import test_tabs { BrowserTab, TabStorageArea, css, open_tab, wait }
import ../helpers { claims_of, listed, load_file, open_desk, start_over }
import ../rules/dates { date, march_1, nov }
import ../rules/desk { Desk }
import ../rules/example_desks { ainos_desk, winter_desk }
import ../rules/examples { line_4 }
import ../rules/finished

with test_tabs

fn open_records() -> BrowserTab { open_desk(winter_desk(), address: "/records") }

fn ask_to_remove(tab: BrowserTab, before: Str) {
  tab.type("Remove records finished before", before)
  tab.click("Remove finished records")
}

fn remove(tab: BrowserTab, before: Str) {
  ask_to_remove(tab, before)
  tab.click("Remove")
}

// Does what another tab would, to remove all that's finished.
fn store_removal(tab: BrowserTab, edit desk: Desk, is_heard: Bool) {
  desk.remove_finished(date("2030-01-01"), finished.find(desk, date("2030-01-01")))
  tab.store(:local, "desk", json.encode(desk), is_heard: is_heard)
}

fn will_go(tab: BrowserTab) -> Text { tab.texts(css("dialog p")).join("").cut_text(" will go").0 }

fn has_records(tab: BrowserTab, claims: Int, items: Int) -> Bool {
  tab.is_visible("Claims ({claims})") and tab.is_visible("Found items ({items})")
}

fn is_saved(tab: BrowserTab, text: Str) -> Bool {
  TabStorageArea.all.any(area => {
    tab.stored_keys(area).any(name => tab.stored(area, name)?.contains(text) == true)
  })
}

test "she's asked only if something would go, and a withdrawn claim goes without its item" {
  tab = open_records()
  expect tab.is_disabled("Remove finished records")
  ask_to_remove(tab, "2026-11-10")
  expect tab.has_text(css(".toasts"), "There’s nothing to remove") and tab.count(css("dialog")) == 0
  expect tab.is_disabled("Undo")
  ask_to_remove(tab, "2026-11-11")
  expect will_go(tab) == "1 claim and 0 items" and tab.is_visible("Eli Koski")
  tab.click("Remove")
  expect tab.is_visible("Removed 1 claim and 0 items.")
  expect has_records(tab, 4, 6) and not tab.is_visible("Eli Koski")
  expect listed(tab) == ["F-6"]
}

test "the day of a handover isn't included, and a no removes nothing" {
  tab = open_records()
  ask_to_remove(tab, "2026-11-20")
  expect will_go(tab) == "1 claim and 0 items"
  tab.click("Cancel")
  ask_to_remove(tab, "2026-11-21")
  expect will_go(tab) == "2 claims and 1 item"
  tab.click("Cancel")
  expect has_records(tab, 5, 6) and tab.is_disabled("Undo")
}

test "what's removed leaves the screens and the browser's storage" {
  private: List<Text> = [
    "Virtanen", "aino@example.com", "Hand-knitted", "Any pattern", "reindeer", "Koski", "Moomin",
  ]
  tab = open_records()
  expect private.all(text => is_saved(tab, text))
  remove(tab, "2027-02-01")
  expect has_records(tab, 3, 4) and not private.any(text => is_saved(tab, text))
  tab.reload()
  expect has_records(tab, 3, 4) and not private.any(text => is_saved(tab, text))
  expect tab.texts(css("tbody td:first-child")).sorted() == ["C-2", "C-3", "C-4"]
  tab.click("Found items (4)")
  expect tab.texts(css("tbody td:first-child")).sorted() == ["F-2", "F-3", "F-4", "F-6"]
  tab.click("Pickups")
  expect tab.texts(css(".list li small")) == ["Red hat, F-3"]
  expect tab.texts(css(".list .reason")) == ["Paired by hand. Reason: Named the tassel"]
}

test "a date in the future takes nothing that's open, and one Undo brings everything back" {
  tab = open_records()
  ask_to_remove(tab, "2030-01-01")
  expect will_go(tab) == "3 claims and 3 items" and is_saved(tab, "tassel")
  tab.click("Remove")
  expect not is_saved(tab, "tassel")
  expect listed(tab) == ["F-6"]
  tab.click("Queue")
  expect tab.texts(css(".claimant small")) == ["Black gloves · 1 pair"]
  expect tab.is_visible("Is this Bo Lindholm’s?") and tab.is_visible("Found · F-2")
  tab.click("Pickups")
  expect tab.texts(css(".letter h2")) == ["F-4"] and tab.count(css(".list li")) == 0
  tab.click("Undo")
  expect tab.texts(css(".list li small")) == ["Red hat, F-3", "Black gloves, F-1"]
  expect tab.stored(:local, "desk") == json.encode(winter_desk()) and tab.is_disabled("Undo")
}

test "a question is no longer checked against a removed item" {
  tab = open_desk(winter_desk())
  tab.type("Question to ask", "Is there a reindeer on it?")
  expect tab.is_disabled("Ask")
  tab.click("Records")
  remove(tab, "2026-11-21")
  tab.click("Queue")
  tab.type("Question to ask", "Is there an anchor on it?")
  expect tab.is_disabled("Ask")
  tab.type("Question to ask", "Is there a reindeer on it?")
  tab.click("Ask")
  expect tab.texts(css(".asked")) == ["Is there a reindeer on it?"]
}

test "nothing is removed if another tab reopens a claim that was to go" {
  tab = open_records()
  ask_to_remove(tab, "2026-11-11")
  open_tab("/records").click("Reopen C-5")
  tab.click("Remove")
  expect tab.is_visible("The desk has changed, so nothing was removed.")
  expect has_records(tab, 5, 6) and tab.is_visible("Withdraw C-5")
}

test "nor if as many others would go, even when this tab hasn't heard, and she can try again" {
  var desk = winter_desk()
  tab = open_records()
  ask_to_remove(tab, "2026-11-11")
  desk.reopen("C-5")
  desk.withdraw("C-2")
  tab.store(:local, "desk", json.encode(desk), is_heard: each(true, false))
  tab.click("Remove")
  expect tab.is_visible("The desk has changed, so nothing was removed.")
  expect tab.stored(:local, "desk") == json.encode(desk)
  remove(tab, "2026-11-11")
  expect is_saved(tab, "Koski") and not is_saved(tab, "Lindholm")
}

test "another tab's other work neither stops a removal nor is lost, and runs stay" {
  var desk = winter_desk()
  tab = open_records()
  ask_to_remove(tab, "2026-11-11")
  desk.put_runs([line_4("401", nov(1, "12:00"))])
  tab.store(:local, "desk", json.encode(desk), is_heard: each(true, false))
  tab.click("Remove")
  expect has_records(tab, 4, 6) and tab.is_visible("Runs (1)")
}

test "a new record isn't given a removed one's number" {
  var desk = winter_desk()
  desk.dispose(["F-6"], march_1())
  tab = open_desk(desk, address: "/records")
  remove(tab, "2026-11-11")
  remove(tab, "2030-01-01")
  tab.reload()
  tab.click("New claim")
  tab.type("Name", "Fia")
  tab.click("Save")
  tab.click("New item")
  tab.type("Time found", "14:05")
  tab.click("Save")
  expect tab.is_visible("C-6 is saved.") and tab.is_visible("F-7 is saved.")
}

test "a form that was left open doesn't bring back a record that another tab has removed" {
  (id, address) = each(("C-2", "/records"), ("F-6", "/records?show=items"))
  var desk = winter_desk()
  tab = open_desk(desk, address: address)
  tab.click("Correct {id}")
  desk.withdraw("C-2")
  desk.dispose(["F-6"], march_1())
  store_removal(tab, edit desk, is_heard: each(true, false))
  tab.click("Save")
  expect tab.stored(:local, "desk") == json.encode(desk)
  expect tab.is_visible("That is no longer on the desk.")
}

test "a tab that missed a removal saves nothing about what has gone" {
  ways: List<(List<Text>, Text)> = [
    ([], "Reject"),
    (["Records"], "Withdraw C-2"),
    (["Reject"], "Undo"),
    (["Ask", "Undo"], "Undo it"),
  ]
  (earlier, button) = ways[each(0..ways.size)]
  var desk = winter_desk()
  tab = open_desk(desk)
  for label in earlier { tab.click(label) }
  desk.withdraw("C-2")
  store_removal(tab, edit desk, is_heard: false)
  tab.click(button)
  expect tab.stored(:local, "desk") == json.encode(desk)
}

test "a copy of an earlier desk is erased only if it names a removed claimant, and on a yes" {
  (name, padding) = (each("desk.unread", "desk.replaced"), "x".repeat(160_000))
  tab = open_records()
  tab.store(:local, name, padding + each(`"Aino Virtanen"`, `"aino@example.com"`) + `""`)
  tab.reload()
  ask_to_remove(tab, "2026-11-11")
  expect not tab.has_text(css("dialog"), "erased for good")
  tab.click("Remove")
  for answer in ["Cancel", "Remove"] {
    expect tab.stored(:local, name) is not none and tab.is_visible("The desk is about 3% full")
    ask_to_remove(tab, "2026-11-21")
    expect tab.has_text(css("dialog"), "erased for good")
    tab.click(answer)
  }

  expect tab.stored_keys(:local) == ["desk"] and tab.is_visible("The desk is about 0% full")
}

test "a removal leaves no copy behind of a desk that a later version saved" {
  tab = open_records()
  tab.store(:local, "desk", json.encode(winter_desk()).replace(`"runs"`, `"later":1,"runs"`))
  remove(tab, "2026-11-11")
  expect has_records(tab, 4, 6) and not is_saved(tab, "Koski")
}

const claims_file = claims_of([("C-1", "Aino"), ("C-2", "Bo")])

const items_file = """
  id,kind,color,date,time
  F-1,gloves,black,2026-11-10,09:00
  F-5,phone,black,2026-11-10,09:00
  """

// Aino collects F-1, F-5 is disposed of, and all three records are removed.
fn finish_and_remove() -> BrowserTab {
  tab = open_desk(Desk(), address: "/records")
  for file in [claims_file, items_file] { _ = load_file(tab, file) }
  for label in ["Queue", "Confirm", "Pickups"] { tab.click(label) }
  wait(1s)
  for label in ["Hand over to Aino", "Disposal"] { tab.click(label) }
  tab.click(css("tbody input"))
  for label in ["Dispose of selected", "Dispose", "Records"] { tab.click(label) }
  remove(tab, "2027-03-02")
  tab
}

test "an old file brings back neither what has left the desk nor a removed claimant" {
  tab = finish_and_remove()
  tab.reload()
  expect load_file(tab, "{items_file}\nF-2,gloves,black,2026-11-10,10:00")
    == ["a.csv: Loaded 1 row. Left out 2 that were removed earlier."]
  tab.click("Queue")
  expect tab.texts(css(".claimant small")) == ["Black gloves · 1 pair"]
  expect tab.is_visible("Is this Bo’s?") and tab.is_visible("Found · F-2")
  expect listed(tab) == []
  tab.click("Records")
  expect load_file(tab, claims_file) == [
    "a.csv: Loaded 0 rows. Skipped 1 whose id is on the desk already. Left out 1 that was removed earlier.",
  ]
  expect is_saved(tab, "Bo") and not is_saved(tab, "Aino")
}

test "a removed id counts by its number for the next id, and by its spelling in a file" {
  tab = open_desk(Desk(), address: "/records")
  _ = load_file(tab, claims_of([("C-1", "Aino"), ("C-007", "Bo")]))
  tab.click("Withdraw C-007")
  remove(tab, "2027-03-02")
  tab.click("New claim")
  tab.type("Name", "Cai")
  tab.click("Save")
  expect tab.is_visible("C-8 is saved.")
  expect load_file(tab, claims_of([("C-1", "Eve"), ("C-007", "Bo"), ("C-7", "Dana")])) == [
    "a.csv: Loaded 1 row. Skipped 1 whose id is on the desk already. Left out 1 that was removed earlier.",
    "C-1 was left out, since the desk has a different record with that id.",
  ]
  expect tab.texts(css("tbody td:nth-child(-n + 2)"))
    == ["C-8", "Cai", "C-1", "Aino", "C-7", "Dana"]
}

test "starting over forgets the removed ids" {
  tab = finish_and_remove()
  start_over(tab, each("Empty the desk", "Restore the sample"))
  for file in [claims_file, items_file] { expect load_file(tab, file) == ["a.csv: Loaded 2 rows."] }
}

test "undoing the removal forgets its ids, and undoing a later change doesn't" {
  tab = finish_and_remove()
  start_over(tab, "Empty the desk")
  tab.click("Undo")
  expect load_file(tab, items_file)
    == ["a.csv: Loaded 0 rows. Left out 2 that were removed earlier."]
  for _ in 0..2 { tab.click("Undo") }
  expect load_file(tab, items_file)
    == ["a.csv: Loaded 0 rows. Skipped 2 whose id is on the desk already."]
}

pub fn with_runs_at(starts: [Int]) -> Desk {
  var desk = ainos_desk()
  desk.put_runs(starts.map(minute => line_4("401", minute)))
  desk
}

pub fn ask_to_remove_runs(tab: BrowserTab, before: Str) {
  tab.type("Remove runs before", before)
  tab.click("Remove runs")
}

test "an open claim keeps its runs, and one that's reopened without them loses no pair" {
  tab = open_desk(with_runs_at([nov(1, "12:00"), nov(20, "12:00")]), address: "/disposal")
  near_misses = tab.texts(css(".near-misses li"))
  tab.click("Records")
  ask_to_remove_runs(tab, "2026-11-15")
  expect tab.has_text(css("dialog"), "1 run will go. 2 runs are kept for open claims.")
  tab.click("Remove")
  ask_to_remove_runs(tab, "2026-11-15")
  expect tab.has_text(css(".toasts"), "There are no runs to remove") and tab.is_visible("Runs (3)")
  tab.click("Disposal")
  expect tab.texts(css(".near-misses li")) == near_misses and near_misses.size == 3
  tab.click("Records")
  tab.click("Withdraw C-1")
  ask_to_remove_runs(tab, "2026-11-15")
  expect tab.has_text(css("dialog"), "2 runs will go. 0 runs are kept for open claims.")
  tab.click("Remove")
  wait(1s)
  tab.click("Reopen C-1")
  tab.click("Queue")
  expect tab.is_visible("Found · F-1") and tab.is_visible("Not ruled out")
}

test "runs are removed only on a yes, and Undo brings them back" {
  tab = open_desk(with_runs_at([nov(19, "23:50"), nov(20, "00:00")]), address: "/records")
  tab.click("Runs (4)")
  for answer in ["Cancel", "Remove"] {
    expect tab.is_visible("2026-11-19 23:50")
    ask_to_remove_runs(tab, "2026-11-20")
    tab.click(answer)
  }

  expect tab.is_visible("2026-11-20 00:00") and not tab.is_visible("2026-11-19 23:50")
  tab.click("Undo")
  expect tab.is_visible("2026-11-19 23:50")
}

test "no more runs go than she agreed to" {
  tab = open_desk(with_runs_at([nov(1, "12:00")]), address: "/records")
  ask_to_remove_runs(tab, "2026-11-15")
  open_tab("/records").click("Withdraw C-1")
  tab.click("Remove")
  expect tab.is_visible("The desk has changed, so no runs were removed.")
  expect tab.is_visible("Runs (3)")
}
