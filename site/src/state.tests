import test_tabs { css, wait }
import ./helpers { open_desk, small_desk }

with test_tabs

test "pressing undo a few times doesn't offer Bo the gloves that Aino took home" {
  tab = open_desk(small_desk())
  tab.click("Confirm")
  wait(1s)
  tab.click("Pickups")
  tab.click("Hand over to Aino")
  tab.click("Queue")
  for _ in 0..2 { tab.press("control+z") }
  expect tab.texts(css(".claimant small")) == ["Black gloves · 1 pair"]
  expect tab.texts(css("dialog h2")) == ["Undo the handover of F-1?"]
}
