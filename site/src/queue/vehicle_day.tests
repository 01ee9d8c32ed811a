import test_tabs { BrowserTab, css }
import ../helpers { open_desk }
import ../rules/dates { on }
import ../rules/example_desks { small_desk }
import ../rules/examples { found_gloves, inbound, lost_gloves }

with test_tabs

fn style_of(tab: BrowserTab, selector: Str) -> Text {
  tab.attribute(css(selector), "style") else ""
}

test "the tram is followed from the ride, onto another line, to the find" {
  tab = open_desk(small_desk())
  expect tab.is_visible("Tram 401 on Mon Jan 4")
  expect tab.texts(css(".story b")) == ["08:10–08:20", "1 h 5 min aboard", "Found 09:15"]
  expect tab.texts(css(".story li > span"))
    == ["Line 4Ooppera → Lasipalatsi", "1 more run, on line 10", "On line 10, after Lasipalatsi"]

  // The scale is the 120 minutes from 08:00.
  expect tab.texts(css(".hours span")) == ["08", "09", "10"]
  expect style_of(tab, ".rider").starts_with("left: 8.33")
  expect style_of(tab, ".find").starts_with("left: 62.5%")
  expect style_of(tab, ".ridden").starts_with("left: 0%; width: 25%")
  expect style_of(tab, ".aboard").contains("width: 54.16")
}

test "only the runs between the ride and the find are drawn as carrying the item" {
  var desk = small_desk()
  desk.put_runs([inbound("401", on(4, "06:00")), inbound("401", on(4, "11:00"))])
  tab = open_desk(desk)
  expect tab.texts(css(".run")) == ["4", "4", "10", "4"]
  expect tab.texts(css(".with-item")) == ["4", "10"]
}

test "a find on a later day is dated, and drawn at the edge" {
  tab = open_desk(small_desk())
  tab.click("Next pair")
  expect tab.texts(css(".story b"))
    == ["08:10–08:20", "27 h 50 min aboard", "Found Tue Jan 5, 12:00"]
  expect style_of(tab, ".find").starts_with("left: 100%")
}

test "a pair that can't be traced says what's missing" {
  (vehicle, stop, reason) = each(
    ("", "Ooppera", "Nobody noted which tram"),
    ("999", "Ooppera", "Tram 999’s runs"),
    ("402", "Oopera", "No loaded run agrees"),
  )
  var desk = small_desk(), loss = lost_gloves("C-1")
  loss.journey.from = stop
  desk.put_loss(loss)
  desk.withdraw("C-2")
  desk.put_item(found_gloves("F-3", vehicle, on(4, "12:00")))
  for item in ["F-1", "F-2"] { desk.reject("C-1", item) }
  tab = open_desk(desk)
  expect tab.has_text(css(".gap"), reason) and tab.is_visible("Not ruled out")
}
