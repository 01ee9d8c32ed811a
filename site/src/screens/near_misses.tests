import test_tabs { BrowserTab, css, wait }
import ../helpers { listed, open_desk }
import ../rules/example_desks { ainos_desk }
import ../rules/examples { wool_gloves }

with test_tabs

fn kept_for(tab: BrowserTab, name: Str) -> List<Text> {
  rows = tab.texts(css("[aria-label='Near misses for {name}'] .about"))
  rows.map(row => Text(row.cut(' ').0)).sorted()
}

test "each near miss is shown under the claim with its reason, and all are released in one step" {
  tab = open_desk(ainos_desk(), address: "/disposal")
  expect tab.texts(css(".near-misses h3")) == ["Aino · C-1 · Black gloves, “Wool”"]
  expect tab.texts(css(".near-misses .about")) == [
    "F-3 · Black object, “Mittens” Tram 401 · Tue Nov 10, 09:00",
    "F-1 · Black gloves Tram 402 · Tue Nov 10, 15:00",
    "F-2 · Black gloves Tram 401 · Wed Nov 18, 09:00",
  ]
  expect tab.texts(css(".near-misses .badge"))
    == ["No word in common", "Its tram is ruled out", "Found over a week later"]
  tab.click("Release all for Aino")
  expect listed(tab) == ["F-1", "F-2", "F-3"] and tab.count(css(".near-misses")) == 0
  tab.click("Undo")
  expect listed(tab) == [] and kept_for(tab, "Aino") == ["F-1", "F-2", "F-3"]
}

test "a release is for one claim alone, and is saved" {
  var desk = ainos_desk()
  desk.put_loss(wool_gloves("C-2", "Bo"))
  tab = open_desk(desk, address: "/disposal")
  tab.click("Release F-1 for Aino")
  expect listed(tab) == [] and kept_for(tab, "Bo") == ["F-1", "F-2", "F-3"]
  wait(1s)
  tab.click("Records")
  tab.click("Withdraw C-2")
  tab.click("Disposal")
  for _ in 0..2 {
    expect listed(tab) == ["F-1"]
    expect kept_for(tab, "Aino") == ["F-2", "F-3"] and kept_for(tab, "Bo") == []
    tab.reload()
  }
}

test "releasing all leaves a near miss that wasn't shown, since it wasn't overdue yet" {
  var desk = ainos_desk()
  desk.holding_days = 103
  tab = open_desk(desk, address: "/disposal")
  tab.click("Release all for Aino")
  wait(24h)
  expect listed(tab) == ["F-1", "F-3"] and kept_for(tab, "Aino") == ["F-2"]
}

test "a double click doesn't release the row that moves up under the pointer" {
  tab = open_desk(ainos_desk(), address: "/disposal")
  tab.click("Release F-3 for Aino")
  tab.click("Release F-1 for Aino")
  expect listed(tab) == ["F-3"]
}
