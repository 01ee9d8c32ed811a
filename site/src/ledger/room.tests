import test_tabs { BrowserTab, css, wait }
import ../helpers { load_file, open_desk }
import ../rules/dates { nov }
import ../rules/desk { Desk }
import ../rules/example_desks { ainos_desk, winter_desk }
import ../rules/examples { line_4 }
import ./removal { ask_to_remove_runs, with_runs_at }

with test_tabs

// Loads one run, or lengthens it, and returns whether there was room.
fn pad_desk(tab: BrowserTab, size: Int) -> Bool {
  run = "999,{"x".repeat(size)},2027-02-01,12:00 A > 12:10 B"
  load_file(tab, "vehicle,line,date,stops\n{run}") == ["a.csv: Loaded 1 row."]
}

// set_storage_full refuses even a smaller desk, so this fills Chromium's real storage. Stet keeps a
// note there that a test can't measure, so the last of the room is taken by one more run, which is
// made as long as the page will save.
fn open_really_full(desk: Desk) -> BrowserTab {
  tab = open_desk(desk, address: "/records")
  expect not tab.overflows_horizontally(css("html"))  // This moves the test to Chromium.
  expect tab.texts(css(".fullness")) == ["The desk is about 0% full"]

  var size = 1, step = 512
  expect pad_desk(tab, size)
  taken = tab.stored(:local, "desk")?.size else panic("the desk is saved")
  tab.store(:local, "filler", "x".repeat(5 * 1024 * 1024 - taken - 2 * step))
  while step > 0 {
    if pad_desk(tab, size + step) { size += step }
    step /= 2
  }

  tab.reload()
  expect tab.texts(css(".fullness")) == ["The desk is about 100% full"]
  tab
}

test "removing runs makes room in a browser that's really full" {
  set_time_limit(120s)
  tab = open_really_full(with_runs_at([nov(1, "12:00")]))
  tab.click("Withdraw C-1")
  expect tab.has_text(css(".toasts"), "That wasn’t done") and tab.is_visible("Withdraw C-1")
  wait(20s)
  for is_undone in [true, false] {
    ask_to_remove_runs(tab, "2026-11-15")
    tab.click("Remove")
    if is_undone { tab.click("Undo") }
  }

  tab.click("Withdraw C-1")
  tab.reload()
  expect tab.is_visible("Runs (3)") and tab.is_visible("Reopen C-1")
}

test "removing finished records makes room in a browser that's really full" {
  set_time_limit(120s)
  tab = open_really_full(winter_desk())
  tab.click("Withdraw C-2")
  expect tab.has_text(css(".toasts"), "That wasn’t done")
  wait(20s)
  tab.type("Remove records finished before", "2026-11-11")
  tab.click("Remove finished records")
  tab.click("Remove")
  tab.click("Withdraw C-2")
  tab.reload()
  expect tab.is_visible("Claims (4)") and tab.is_visible("Reopen C-2")
}

test "how full the desk is follows each change" {
  var desk = ainos_desk(), run = line_4("401", nov(1, "12:00"))
  run.line = "ä".repeat(160_000)
  desk.put_runs([run])
  tab = open_desk(desk, address: "/records")
  expect tab.texts(css(".fullness")) == ["The desk is about 3% full"]
  ask_to_remove_runs(tab, "2026-11-15")
  tab.click("Remove")
  expect tab.texts(css(".fullness")) == ["The desk is about 0% full"]
}
