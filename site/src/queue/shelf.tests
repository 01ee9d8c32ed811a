import test_tabs { css }
import ../helpers { open_desk }
import ../rules/dates { nov, on }
import ../rules/example_desks { marked_desk, small_desk }
import ../rules/examples { found_gloves }
import ../rules/records { Look }

with test_tabs

test "each lookalike is counted once, under what rules it out" {
  var desk = small_desk()
  var red = found_gloves("F-4", "401", on(4, "12:00"))
  var hat = found_gloves("F-5", "401", on(4, "12:00"))
  (red.look.color, hat.look.kind) = (:red, :hat)
  for item in [red, hat] { desk.put_item(item) }
  for day in 1..=3 {
    desk.put_item(found_gloves("E-{day}", "401", on(day, "12:00")))
  }

  for day in 20..=23 {
    desk.put_item(found_gloves("L-{day}", "401", on(day, "12:00")))
  }

  tab = open_desk(desk)
  expect tab.texts(css(".shelf h2")) == ["11 like it on the shelf, and 2 could be theirs"]
  expect tab.texts(css(".heap p")) == [
    "2 Could be theirs",
    "1 On a tram that can’t have carried them",
    "3 Found before the journey",
    "4 Found over a week later",
    "1 Another color",
  ]
  expect tab.count(css(".ruled-out")) == 9
  tab.click("Show F-2")
  expect tab.is_visible("Found · F-2")
}

test "a heap goes by the first test that's failed, and another kind is counted only as a pair" {
  red = Look { kind: :gloves, color: :red, description: "" }
  other = Look { kind: :other, color: :black, description: "Gloves" }
  var desk = marked_desk([])
  for i, (look, day) in [(red, 9), (red, 20), (other, 20), (other, 10)] {
    desk.put_item(Item { ..found_gloves("F-{i + 1}", "", nov(day, "09:00")), look })
  }

  tab = open_desk(desk)
  expect tab.texts(css(".shelf h2")) == ["3 like it on the shelf, and 1 could be theirs"]
  expect tab.texts(css(".heap p")) == ["1 Could be theirs", "2 Another color"]
  expect tab.texts(css(".misses :is(.code, .badge)")) == ["F-3", "Found over a week later"]
  tab.type("Search the whole shelf", "F-2")
  expect tab.texts(css(".search .badge")) == ["Another color", "Found over a week later"]
}

test "which item was ruled out, and why, can be found out by the keyboard" {
  tab = open_desk(small_desk())
  tab.press_in("List the ruled-out items", "enter")
  expect tab.texts(css(".heap li")) == ["F-3 · Tram 402 · Mon Jan 4, 12:00"]
}

test "every item that a heap counts is listed under it, even if it's too many to draw" {
  size = each(2, most_drawn + 1)
  var desk = small_desk()
  for i in 0..size { desk.put_item(found_gloves("E-{i}", "", on(1, "12:00"))) }
  tab = open_desk(desk)
  tab.press_in("List the ruled-out items", "enter")
  expect tab.texts(css(".heap p"))[2] == "{size} Found before the journey"
  expect tab.texts(css(".heap:nth-of-type(3) li"))
    == List.filled_by(size, i => "E-{i} · Tram not known · Fri Jan 1, 12:00")
}
