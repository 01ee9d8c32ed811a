import json
import test_tabs { BrowserTab, css, wait }
import ../helpers { listed, open_desk }
import ../rules/dates { march_1 }
import ../rules/example_desks { reindeer_desk }
import ../rules/examples { bos_claim, marked_gloves }

with test_tabs

// Pairs an item with Aino from a search for its id.
fn pair_found(tab: BrowserTab, id: Str, reason: Str) {
  tab.type("Search the whole shelf", id)
  tab.click(css(".search button"))
  tab.type("Reason", reason)
  tab.click("Pair them")
  wait(1s)
}

fn mark(tab: BrowserTab) -> List<Text> { tab.texts(css(".by-hand :is(h2, .reason, .badge)")) }

fn pairs(tab: BrowserTab) -> List<Text> { tab.texts(css(".heap .code")) }

test "a released near miss is paired for a reason, and is then proposed and kept" {
  var desk = reindeer_desk()
  desk.release("C-1", ["F-2"])
  tab = open_desk(desk)
  expect listed(tab) == ["F-2", "F-4", "F-5"]
  tab.click("Pair F-2 with Aino by hand")
  tab.type("Reason", "   ")
  tab.click("Pair them")
  expect tab.is_visible("Give a reason for pairing it by hand.") and pairs(tab) == ["F-1"]
  tab.type("Reason", "Named the reindeer")
  tab.click("Pair them")
  for _ in 0..2 {
    expect tab.is_visible("Found · F-2") and not tab.is_visible("Not ruled out")
    expect mark(tab) == ["Paired by hand", "Reason: Named the reindeer", "Its tram is ruled out"]
    expect tab.texts(css(".misses .code")) == ["F-3"] and listed(tab) == ["F-4", "F-5"]
    tab.reload()
    expect mark(tab) == []
    tab.click("Show F-2")
  }
}

test "a hand pair has rivals, and comes back if the promise to one is taken back" {
  var desk = reindeer_desk()
  desk.put_loss(bos_claim())
  tab = open_desk(desk)
  tab.click("Open Aino’s claim")
  tab.click("Pair F-2 with Aino by hand")
  tab.type("Reason", "Named the reindeer")
  tab.click("Pair them")
  expect tab.texts(css(".rivals")) == ["This item could also belong to Bo."]
  tab.click(css(".rivals button"))
  expect tab.texts(css(".rivals")) == ["This item could also belong to Aino."]
  expect pairs(tab) == ["F-2", "F-3"] and mark(tab) == []
  wait(1s)
  tab.click("Confirm")
  tab.type("Search the whole shelf", "reindeer")
  expect pairs(tab) == ["F-1"] and tab.texts(css(".search .code")) == ["F-4"]
  wait(1s)
  for label in ["Pickups", "Not Bo’s after all", "Queue", "Open Aino’s claim", "Show F-2"] {
    tab.click(label)
  }

  expect mark(tab)[1] == "Reason: Named the reindeer"
}

test "a hand pair is neither proposed nor kept while a correction leaves it before the journey" {
  tab = open_desk(reindeer_desk())
  expect listed(tab).has("F-4")
  pair_found(tab, "F-4", "It was a hat")
  expect not listed(tab).has("F-4")
  for (earliest, is_paired) in [("09:01", false), ("09:00", true)] {
    tab.click("Correct C-1")
    tab.type("Earliest boarding", earliest)
    tab.type("Latest boarding", "09:15")
    tab.click("Save")
    expect pairs(tab).has("F-4") == is_paired and listed(tab).has("F-4") != is_paired
  }

  // No run fits the new window, so its tram is no longer ruled out.
  tab.click("Show F-4")
  expect mark(tab) == ["Paired by hand", "Reason: It was a hat", "Another kind", "Another color"]
  expect tab.texts(css(".gap")) == [
    "No loaded run agrees with this journey. Check its line and stops, or load that day’s runs.",
  ]
}

test "an item whose detail a question has used is paired with a warning" {
  tab = open_desk(reindeer_desk())
  tab.type("Question to ask", "Is there a badge on it?")
  tab.click("Ask")
  pair_found(tab, "F-4", "It was a hat")
  expect tab.texts(css(".secret .danger"))
    == ["An earlier question gave away “badge”. Its words don’t count in a reply."]
}

test "a hand pair is counted once, and is guarded, rejected and reconsidered like any other" {
  tab = open_desk(reindeer_desk())
  for id in ["F-3", "F-4"] { pair_found(tab, id, "Hers") }
  expect tab.texts(css(".shelf h2")) == ["5 like it on the shelf, and 3 could be theirs"]
  expect tab.texts(css(".heap p")) == [
    "3 Could be theirs",
    "1 On a tram that can’t have carried them",
    "1 Found before the journey",
  ]
  expect tab.count(css(".search button")) == 0
  for id in ["F-3", "F-4"] {
    tab.click("Show {id}")
    tab.click("Reject")
    wait(1s)
  }

  tab.type("Question to ask", "Any badge?")
  expect tab.is_disabled("Ask") and listed(tab) == ["F-3", "F-4", "F-5"]
  tab.click("Reconsider F-4")
  expect mark(tab)[1] == "Reason: Hers" and tab.texts(css(".misses .code")) == ["F-2"]
  pair_found(tab, "F-3", "Hers after all")
  expect mark(tab)[1] == "Reason: Hers after all" and listed(tab) == ["F-5"]
}

test "a near miss under Disposal can be paired, but only with a claim that's still searching" {
  var desk = reindeer_desk()
  desk.put_item(Item { ..marked_gloves("F-6", "401", "08:07", ""), details: [] })
  tab = open_desk(desk, address: "/disposal")
  tab.click("Pair F-6 with Aino by hand")
  tab.type("Reason", "Her watch is slow")
  tab.click("Pair them")
  expect tab.has_text(css(".holds"), "F-6") and not tab.has_text(css(".near-misses"), "F-6")
  wait(1s)
  tab.click("Queue")
  expect mark(tab) == ["Paired by hand", "Reason: Her watch is slow", "Its tram is ruled out"]
  for label in ["Confirm", "Disposal"] { tab.click(label) }
  expect tab.texts(css(".near-misses li button")) == ["Release", "Release"]
}

test "an item that another tab promises while the form is open isn't paired" {
  var desk = reindeer_desk()
  desk.put_loss(bos_claim())
  tab = open_desk(desk, address: "/disposal")
  tab.click("Pair F-2 with Aino by hand")
  tab.type("Reason", "Hers")
  desk.confirm("C-2", "F-2", march_1())
  tab.store(:local, "desk", json.encode(desk))
  tab.click("Pair them")
  expect tab.is_visible("That has been settled already.")
  expect tab.stored(:local, "desk") == json.encode(desk)
}

test "a key that's pressed in the form or the search doesn't decide the pair behind it" {
  tab = open_desk(reindeer_desk())
  tab.click("Pair F-2 with Aino by hand")
  for target in ["Reason", "Cancel"] { tab.press_in(target, "c") }
  tab.click("Cancel")
  tab.press_in("Search the whole shelf", "c")
  expect tab.is_visible("Found · F-1") and tab.is_disabled("Undo")
}
