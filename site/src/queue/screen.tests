import test_tabs { css, open_tab }
import ../helpers { open_desk }
import ../rules/desk { Desk }
import ../rules/example_desks { reindeer_desk, small_desk }
import ../rules/examples { bos_claim }

with test_tabs

test "the first visit opens on a made-up claim" {
  tab = open_tab("/")
  expect tab.texts(css("h1")) == ["Is this Aino Virtanen’s?"]
  expect tab.count(css(".claimant")) == 11
  expect tab.texts(css(".tag mark")) == ["Small", "knitted", "wool", "ribbed", "wrist"]
}

test "one pair is shown at a time, and the pager wraps around" {
  tab = open_desk(small_desk())
  expect tab.texts(css(".claimant small")) == ["Black gloves · 2 pairs", "Black gloves · 2 pairs"]
  expect tab.texts(css(".loss footer p"))
    == ["Line 4Ooppera → Lasipalatsi", "Boarded Mon Jan 4, 08:00–08:30"]
  expect tab.texts(css(".tag p.eyebrow, .tag footer p"))
    == ["Found · F-1", "Tram 401", "Found Mon Jan 4, 09:15"]
  tab.click("Previous pair")
  expect tab.is_visible("Pair 2 of 2") and tab.is_visible("Found · F-2")
  tab.click("Open Bo’s claim")
  expect tab.is_visible("Is this Bo’s?") and tab.is_visible("Found · F-1")
}

test "a claim with no pair, and a queue with no claim, each say so" {
  var desk = small_desk()
  for item in ["F-1", "F-2"] { desk.reject("C-1", item) }
  tab = open_desk(desk)
  expect tab.texts(css("aside h2")) == ["To review", "Nothing found yet"]
  tab.click("Open Aino’s claim")
  expect tab.is_visible("Nothing yet for Aino")
  expect open_desk(Desk()).is_visible("Nobody is waiting")
}

test "leads are counted in the list of claims, and one with no pair is worth a look" {
  var desk = reindeer_desk(), loss = bos_claim()
  loss.look.description = "With a snowflake"
  desk.put_loss(loss)
  for item in ["F-2", "F-3"] { desk.reject("C-2", item) }
  tab = open_desk(desk)
  expect tab.texts(css("aside h2")) == ["To review", "Worth a look"]
  expect tab.texts(css(".claimant small"))
    == ["Black gloves · 1 pair", "Black gloves · 0 pairs · 1 lead"]
}
