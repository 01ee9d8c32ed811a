// What the page does when the browser has no room for a change.
import test_tabs { BrowserTab, css, wait }
import ./helpers { open_desk }
import ./rules/examples { found_gloves, march_1 }
import ./rules/november { ainos_desk, nov }

with test_tabs

fn says_not_done(tab: BrowserTab) -> Bool { tab.has_text(css(".toasts"), "That wasn’t done") }

test "a handover that can't be saved isn't made, and works once there's room" {
  var desk = ainos_desk()
  desk.put_item(found_gloves("F-10", "401", nov(10, "09:00")))
  desk.confirm("C-1", "F-10", march_1())
  tab = open_desk(desk, address: "/disposal")
  expect tab.is_visible("Nothing is due for disposal.")
    and tab.count(css(".near-misses .about")) == 3
  tab.click("Pickups")
  tab.set_storage_full(true)
  tab.click("Hand over to Aino")
  expect tab.texts(css(".letter h2")) == ["F-10"]
  expect says_not_done(tab)
  tab.reload()
  expect tab.texts(css(".letter h2")) == ["F-10"]
  tab.set_storage_full(false)
  tab.click("Hand over to Aino")
  expect tab.is_visible("F-10 is back with Aino.") and not says_not_done(tab)
  tab.click("Disposal")
  expect tab.texts(css("tbody td:nth-child(2)")).sorted() == ["F-1", "F-2", "F-3"]
}
