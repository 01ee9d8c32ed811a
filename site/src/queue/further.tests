import test_tabs { BrowserTab, css, open_tab, role, wait }
import ../helpers { listed, open_desk }
import ../rules/example_desks { reindeer_desk }
import ../rules/examples { marked_gloves }

with test_tabs

fn misses(tab: BrowserTab) -> List<Text> { tab.texts(css(".misses .code")) }

fn leads(tab: BrowserTab) -> List<Text> { tab.texts(css(".misses .lead .code")) }

test "a reply makes a near miss a lead, which can be rejected and reconsidered" {
  tab = open_desk(reindeer_desk())
  expect tab.texts(css(".claimant small")) == ["Black gloves · 1 pair"]
  expect tab.is_visible("Found · F-1") and leads(tab) == []
  expect tab.texts(css(".misses .about")) == [
    "F-3 · Black gloves Tram 402 · Tue Nov 10, 08:50 Marking: Blue anchor Its tram is ruled out",
    "F-2 · Black gloves Tram 402 · Tue Nov 10, 09:00 Marking: Red reindeer Its tram is ruled out",
  ]
  tab.type("Question to ask", "Is there a reindeer on it?")
  expect tab.texts(role(:alert)).has("“reindeer” would give a detail away.")
  expect tab.is_disabled("Ask")
  tab.type("Question to ask", "Any pattern on it?")
  tab.click("Ask")
  tab.type("Their reply", "A reindeer")
  tab.click("Save reply")
  expect misses(tab) == ["F-2", "F-3"] and leads(tab) == ["F-2"]
  expect tab.texts(css(".misses mark")) == ["reindeer", "reindeer"]
  expect tab.texts(css(".said")) == ["They said “A reindeer”"]
  expect tab.texts(css(".claimant small")) == ["Black gloves · 1 pair · 1 lead"]
  tab.click("Reject")
  expect tab.texts(css("aside h2")) == ["Worth a look"]
  expect not tab.has_text(css(".empty"), "Nothing on the shelf fits")
  wait(1s)
  tab.click("Reject F-2")
  expect tab.texts(css("aside h2")) == ["Nothing found yet"] and misses(tab) == ["F-3"]
  expect tab.has_text(css(".empty"), "Nothing on the shelf fits")
  expect listed(tab) == ["F-1", "F-2", "F-4", "F-5"]
  wait(1s)
  tab.click("Reconsider F-2")
  expect leads(tab) == ["F-2"] and listed(tab) == ["F-1", "F-4", "F-5"]
}

test "a find before her tram came by is a near miss, and her description can make a lead" {
  var desk = reindeer_desk()
  desk.put_item(Item { ..marked_gloves("F-6", "401", "08:07", ""), details: [] })
  tab = open_desk(desk)
  expect misses(tab) == ["F-6", "F-3", "F-2"]
  expect tab.texts(css(".misses .badge"))[0] == "Its tram is ruled out"
  tab.click("List the ruled-out items")
  expect tab.texts(css(".heap:last-of-type :is(p, li)"))
    == ["1 Found before the journey", "F-5 · Tram 402 · Tue Nov 10, 08:04"]
  tab.click("Correct C-1")
  tab.type("Description", "Wool, with an anchor")
  tab.click("Save")
  expect misses(tab) == ["F-3", "F-6", "F-2"] and leads(tab) == ["F-3"]
}

test "a double click doesn't reject the near miss that moves up under the pointer" {
  tab = open_desk(reindeer_desk())
  for id in ["F-3", "F-2"] { tab.click("Reject {id}") }
  expect misses(tab) == ["F-2"]
}

test "the sample has a claim that's worth a look" {
  tab = open_tab("/")
  expect tab.texts(css("aside h2")) == ["To review", "Worth a look", "Nothing found yet"]
  tab.click("Open Veikko Rantanen’s claim")
  expect tab.texts(css(".lead .secret-detail mark")) == ["puffin", "pin"]
}

test "the last of hundreds of near misses can be scrolled to" {
  set_time_limit(120s)
  var desk = reindeer_desk()
  for i in 100..400 {
    desk.put_item(marked_gloves("F-{i}", "402", "10:00", "A moose"))
  }

  tab = open_desk(desk)
  expect tab.texts(css(".misses h2")) == ["302 near misses"]
  for _ in 0..3 { tab.scroll_by(css("html"), 0, 100_000) }
  expect misses(tab).last() == "F-399"
}

fn search(tab: BrowserTab, typed: Str) -> List<Text> {
  tab.type("Search the whole shelf", typed)
  tab.texts(css(".search .code"))
}

fn tally_of(tab: BrowserTab) -> Text { tab.texts(css(".search [role=status]")).join("") }

test "a search shows what each match fails, and only counts those found before the journey" {
  tab = open_desk(reindeer_desk())
  expect search(tab, "REINDEER") == ["F-2", "F-4"]
  expect tab.texts(css(".search li:first-child .badge")) == ["Its tram is ruled out"]
  expect tab.texts(css(".search li:last-child .badge"))
    == ["Another kind", "Another color", "Its tram is ruled out"]
  expect tally_of(tab) == "2 matches. 1 more was found before the journey."
  expect search(tab, "hat reind") == ["F-4"] and tally_of(tab) == "1 match."
  expect tab.texts(css(".search :is(.what, .where, .secret-detail)"))
    == ["F-4 · Red hat", "Tram 402 · Tue Nov 10, 09:00", "Marking: Reindeer badge"]
  expect search(tab, "f-1") == ["F-1"] and tab.texts(css(".search .badge")) == ["Already a pair"]
  tab.click("Reject")
  expect tab.texts(css(".search .badge")) == ["Rejected by you"]
  expect search(tab, "f-5") == [] and tally_of(tab) == "1 match was found before the journey."
  expect search(tab, "moose") == [] and tally_of(tab) == "Nothing on the shelf matches."
  expect search(tab, "  ") == [] and tally_of(tab) == ""
}

test "matches past the first 50 are counted" {
  var desk = reindeer_desk()
  for i in 100..153 {
    desk.put_item(marked_gloves("F-{i}", "401", "10:00", "A moose"))
  }

  tab = open_desk(desk)
  expect search(tab, "moose").size == 50 and tally_of(tab) == "50 matches shown, and 3 more."
}
