import test_tabs { BrowserTab, css, wait }
import ../helpers { open_desk }
import ../rules/dates { january, on }
import ../rules/desk { Desk }
import ../rules/example_desks { small_desk }
import ../rules/examples { found_gloves }

with test_tabs

fn column(tab: BrowserTab, number: Int) -> List<Text> {
  tab.texts(css("tbody td:nth-child({number})"))
}

test "each record is listed with what has become of it" {
  var desk = small_desk()
  desk.holding_days = 1
  desk.confirm("C-1", "F-1", january(8))
  desk.confirm("C-2", "F-2", january(8))
  desk.hand_over("C-2", january(9))
  desk.dispose(["F-3"], january(9))
  desk.put_item(found_gloves("F-4", "", on(6, "10:00")))
  tab = open_desk(desk, address: "/records")
  expect tab.texts(css("tbody tr")) == [
    "C-1 Aino Black gloves Ooppera → Lasipalatsi 2027-01-04 08:00 Ready for pickup",
    "C-2 Bo Black gloves Ooppera → Lasipalatsi 2027-01-04 08:00 Returned",
  ]
  tab.click("Found items (4)")
  expect column(tab, 1) == ["F-4", "F-2", "F-3", "F-1"]
  expect column(tab, 6) == ["On the shelf", "Returned", "Disposed of", "Ready for pickup"]
  tab.click("Runs (3)")
  expect tab.texts(css("tbody tr"))[0] == "401 10 2027-01-04 09:00 Kirurgi → Ruskeasuo"
}

test "a withdrawn claim leaves the queue until it's reopened" {
  tab = open_desk(small_desk(), address: "/records")
  tab.click("Withdraw C-1")
  expect column(tab, 6) == ["Withdrawn", "Searching"]
  expect tab.texts(css("[aria-label=Queue] .count")) == ["1"]
  wait(1s)
  tab.click("Reopen C-1")
  expect tab.texts(css("[aria-label=Queue] .count")) == ["2"]
}

test "an empty desk says so" {
  expect open_desk(Desk(), address: "/records").is_visible("There are no claims yet.")
}
