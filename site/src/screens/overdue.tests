import json
import test_tabs { css, wait }
import ../helpers { listed, open_desk }
import ../rules/desk { Desk }
import ../rules/example_desks { ainos_desk, small_desk }
import ../rules/examples { lost_gloves }

with test_tabs

// On March 1, F-1 and F-3 have been held for 56 days, and F-2 for 55.
fn holding_for(days: HoldingDays) -> Desk {
  var desk = small_desk()
  desk.holding_days = days
  desk
}

test "an overdue item is listed, unless an open claim could be for it" {
  tab = open_desk(holding_for(55), address: "/disposal")
  expect tab.texts(css("tbody tr")) == ["F-3 Black gloves 2027-01-04 56"]
  expect tab.texts(css(".holds li > div")) == ["Black gloves, F-1 Held for 56 days"]
  tab.click("Download list")
  expect tab.downloads().map(file => file.text())
    == ["\u{feff}id,what,description,found,days held\r\nF-3,Black gloves,,2027-01-04,56\r\n"]
  tab.click("Bo’s claim")
  expect tab.is_visible("Is this Bo’s?") and tab.is_visible("Found · F-1")
}

test "the list follows the holding period" {
  tab = open_desk(small_desk(), address: "/disposal")
  expect tab.is_visible("Nothing is due for disposal.")
  for days in ["", "0"] {
    tab.type("Days to hold", days)
    expect tab.is_disabled("Change")
  }

  tab.type("Days to hold", "55")
  tab.click("Change")
  expect listed(tab) == ["F-3"]
  tab.click("Undo")
  expect listed(tab).is_empty() and tab.value("Days to hold") == "90"
}

test "a page that's left open overnight lists what has come due" {
  tab = open_desk(holding_for(56), address: "/disposal")
  expect listed(tab).is_empty()
  wait(24h)
  expect listed(tab) == ["F-3"]
}

test "disposing asks first" {
  tab = open_desk(holding_for(30), address: "/disposal")
  expect tab.is_disabled("Dispose of selected")
  tab.click(css("tbody input"))
  tab.click("Dispose of selected")
  tab.click("Cancel")
  expect listed(tab) == ["F-3"]
  tab.click("Dispose of selected")
  tab.click("Dispose")
  expect listed(tab).is_empty() and tab.is_visible("Disposed of 1 item.")
}

test "a claim that comes in while the question is open saves the item" {
  var desk = holding_for(30), late = lost_gloves("C-3")
  tab = open_desk(desk, address: "/disposal")
  tab.click(css("tbody input"))
  tab.click("Dispose of selected")
  late.journey.latest += 60
  desk.put_loss(late)
  tab.store(:local, "desk", json.encode(desk))
  tab.click("Dispose")
  expect tab.is_visible("The disposal list has changed, so nothing was disposed of.")
  expect tab.has_text(css(".holds"), "F-3")
}

test "gloves on another tram, found late or filed as mittens are neither proposed nor listed" {
  tab = open_desk(ainos_desk())
  expect tab.is_visible("Nothing yet for Aino")
  tab.click("Disposal")
  expect listed(tab) == []
}
