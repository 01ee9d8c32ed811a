import test_tabs { css, wait }
import ./helpers { open_desk }
import ./rules/example_desks { small_desk }

with test_tabs

test "the queue can be worked from the keyboard" {
  tab = open_desk(small_desk())
  for key in ["j", "n"] { tab.press(key) }
  expect tab.is_visible("Is this Bo’s?") and tab.is_visible("Found · F-2")
  tab.press("r")
  wait(1s)
  tab.press("c")
  expect tab.is_visible("F-1 is promised to Bo. The notice is under Pickups.")
  tab.press("control+z")
  expect tab.is_visible("Is this Bo’s?")
}

test "no key decides a pair from a text field, a dialog or another screen" {
  tab = open_desk(small_desk())
  tab.press("a")
  expect tab.is_focused("Question to ask")
  tab.press("c")
  tab.click("How it works")
  expect tab.has_text(css("dialog"), "Confirm the pair")
  tab.press("c")
  tab.click("Close")
  tab.click("Trams")
  tab.press("c")
  expect tab.is_disabled("Undo")
}
