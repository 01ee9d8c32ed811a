import test_tabs { css, open_tab, wait }
import ./helpers { open_desk }
import ./rules/example_desks { small_desk }

with test_tabs

test "pressing undo a few times doesn't offer Bo the gloves that Aino took home" {
  tab = open_desk(small_desk())
  tab.click("Confirm")
  wait(1s)
  tab.click("Pickups")
  tab.click("Hand over to Aino")
  tab.click("Queue")
  for _ in 0..2 { tab.press("control+z") }
  expect tab.texts(css(".claimant small")) == ["Black gloves · 1 pair"]
  expect tab.texts(css("dialog h2")) == ["Undo the handover of F-1?"]
}

test "a disposal is undone only on a yes, and a no keeps that step for later" {
  var overdue = small_desk()
  overdue.holding_days = 30
  tab = open_desk(overdue, address: "/disposal")
  tab.click(css("tbody input"))
  tab.click("Dispose of selected")
  tab.click("Dispose")
  for (answer, listed) in [("Cancel", 0), ("Undo it", 1)] {
    tab.click("Undo")
    expect tab.texts(css("dialog h2")) == ["Undo the disposal?"]
    tab.click(answer)
    expect tab.count(css("tbody input")) == listed
  }

  expect tab.is_disabled("Undo")
}

test "a reply is undone at once, and its question only on a yes" {
  tab = open_desk(small_desk())
  tab.click("Ask")
  tab.type("Their reply", "A moose")
  tab.click("Save reply")
  tab.click("Undo")
  expect tab.count(css(".replied")) == 0 and tab.count(css("dialog")) == 0
  tab.click("Undo")
  expect tab.texts(css("dialog h2")) == ["Undo the question?"] and tab.count(css(".asked")) == 1
  tab.click("Undo it")
  expect tab.count(css(".asked")) == 0
}

test "a yes doesn't erase what another tab did while the question was open" {
  tab = open_desk(small_desk())
  tab.click("Ask")
  tab.click("Undo")
  open_tab("/").click("Confirm")
  tab.click("Undo it")
  expect tab.is_visible("The desk has changed, so nothing was undone.")
  expect tab.texts(css("[aria-label=Pickups] .count")) == ["1"]
}
