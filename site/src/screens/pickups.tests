import test_tabs { BrowserTab, css, open_tab, wait }
import ../helpers { open_desk }
import ../rules/dates { march_1 }
import ../rules/example_desks { reindeer_desk, small_desk }

with test_tabs

// The tests' clock says that it's March 1.
const letter: List<Text> = [
  "Dear Aino,",
  "We believe that we have the gloves that you lost on 4.1.2027.",
  "Please bring this notice and proof of identity to the lost property desk, and ask for item F-1.",
  "Claim C-1, notice issued 1.3.2027.",
]

fn confirm_both() -> BrowserTab {
  tab = open_desk(small_desk())
  for _ in 0..2 {
    tab.click("Confirm")
    wait(1s)
  }

  tab.click("Pickups")
  tab
}

test "a confirmation makes a notice to copy or print, which has no detail in it" {
  tab = confirm_both()
  expect tab.texts(css(".letter h2")) == ["F-1", "F-2"]
  expect tab.texts(css("[aria-label=Pickups] .count")) == ["2"]
  tab.click("Copy Aino’s notice")
  expect tab.copied() == letter.join("\n\n")
  tab.click("Print Aino’s notice")
  expect tab.texts(css("dialog .letter > p")) == letter
}

test "a handover moves one notice to the list of returns, even with a hasty second click" {
  tab = confirm_both()
  tab.click("Hand over to Aino")
  tab.click("Hand over to Bo")
  expect tab.texts(css(".letter h2")) == ["F-2"]
  expect tab.texts(css(".list small, .list .muted")) == ["Black gloves, F-1", "Mar 1, 2027"]
}

test "undoing a handover leaves the item promised to the same claimant" {
  tab = confirm_both()
  tab.click("Hand over to Aino")
  tab.click("Undo")
  tab.click("Undo it")
  expect tab.texts(css(".letter > p"))[..4] == letter
  expect not tab.is_visible("Back with their owners")
}

test "an item that isn't theirs goes to the next claimant" {
  tab = confirm_both()
  tab.click("Not Aino’s after all")
  wait(1s)
  tab.click("Not Bo’s after all")
  expect tab.has_text(css(".empty"), "Nothing is waiting to be collected")
  tab.click("Queue")
  tab.click("Open Bo’s claim")
  expect tab.is_visible("Found · F-1") and tab.count(css(".pager")) == 0
}

test "a notice can't be printed once another tab has taken the promise back" {
  tab = confirm_both()
  tab.click("Print Aino’s notice")
  open_tab("/pickups").click("Not Aino’s after all")
  expect not tab.is_visible("Send to the printer")
}

test "the print dialog stays open for as long as its own notice is waiting, and no longer" {
  (button, open_dialogs) = each(
    ("Hand over to Aino", 0),
    ("Not Aino’s after all", 0),
    ("Hand over to Bo", 1),
    ("Not Bo’s after all", 1),
  )
  tab = confirm_both()
  tab.click("Print Aino’s notice")
  open_tab("/pickups").click(button)
  expect tab.count(css("dialog .letter")) == open_dialogs
}

test "the clerk sees a hand pair's reason before and after the handover, and no notice has it" {
  var desk = reindeer_desk()
  desk.pair_by_hand("C-1", "F-2", "Named the reindeer")
  tab = open_desk(desk)
  for label in ["Show F-2", "Confirm", "Pickups", "Copy Aino’s notice"] { tab.click(label) }
  expect tab.texts(css(".stub .reason")) == ["Paired by hand. Reason: Named the reindeer"]
  expect tab.copied() is some(copied) and copied.contains("F-2") and not copied.contains("reindeer")
  tab.click("Print Aino’s notice")
  expect tab.has_text(css("dialog"), "F-2") and not tab.has_text(css("dialog"), "reindeer")
  wait(1s)
  for label in ["Close", "Hand over to Aino"] { tab.click(label) }
  tab.reload()
  expect tab.texts(css(".list .reason")) == ["Paired by hand. Reason: Named the reindeer"]
}

test "the reason is left off a printout of the whole screen too" {
  var desk = reindeer_desk()
  desk.pair_by_hand("C-1", "F-2", "Named the reindeer")
  desk.confirm("C-1", "F-2", march_1())
  if each(false, true) { desk.hand_over("C-1", march_1()) }
  tab = open_desk(desk, address: "/pickups")
  expect tab.screen().contains("reindeer")
  tab.set_printing(true)
  expect tab.screen().contains("F-2") and not tab.screen().contains("reindeer")
}

test "the reason for one pair isn't shown when another is promised" {
  var desk = reindeer_desk()
  desk.pair_by_hand("C-1", "F-2", "Named the reindeer")
  tab = open_desk(desk)
  for label in ["Show F-1", "Confirm", "Pickups"] { tab.click(label) }
  expect tab.texts(css(".letter h2")) == ["F-1"] and tab.count(css(".reason")) == 0
}
