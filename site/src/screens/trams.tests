import test_tabs { css }
import ../helpers { open_desk }
import ../rules/dates { on }
import ../rules/desk { Desk }
import ../rules/example_desks { small_desk }
import ../rules/examples { inbound }

with test_tabs

fn two_days() -> Desk {
  var desk = small_desk()
  desk.put_runs([inbound("401", on(5, "11:00")), inbound("99", on(5, "10:00"))])
  desk
}

test "the latest day is shown, with each find on its own tram at its own time" {
  tab = open_desk(two_days(), address: "/trams")
  expect tab.texts(css(".chart > b")) == ["99", "401"]
  expect tab.count(css(".find")) == 1
  find = css("[aria-label='Tram 401'] .find")
  expect tab.attribute(find, "title") == "Black gloves F-2, found 12:00"
  expect (tab.attribute(find, "style") else "").starts_with("left: 66.6")
  tab.click("Tram 99, line 4 at 10:00")
  expect tab.texts(css(".stops li"))
    == ["10:00 Töölön tulli", "10:10 Ooppera", "10:20 Lasipalatsi", "10:30 Katajanokka"]
  tab.type("Day", "Mon Jan 4")
  expect tab.texts(css(".chart > b")) == ["401", "402"] and tab.count(css(".stops")) == 0
}

test "following a claim goes to its day, marks its run, and leads to its pair" {
  tab = open_desk(two_days(), address: "/trams")
  tab.type("Claim to follow", "Bo, gloves")
  expect tab.is_visible("1 run could have carried Bo.")
  expect tab.attribute(css(".ridden"), "aria-label") == "Tram 401, line 4 at 08:00"
  tab.click(css(".find a"))
  expect tab.is_visible("Is this Bo’s?") and tab.is_visible("Found · F-1")
}

test "a desk with no runs says so" {
  expect open_desk(Desk(), address: "/trams").has_text(css(".empty"), "No runs have been loaded.")
}
