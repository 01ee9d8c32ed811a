import json
import test_tabs { css, open_tab, wait }
import ../helpers { open_desk }
import ../rules/dates { on }
import ../rules/desk { Desk }
import ../rules/example_desks { small_desk }
import ../rules/examples { found_gloves, lost_gloves }

with test_tabs

test "a confirmed item is no longer offered to its other claimant, even after a reload" {
  tab = open_desk(small_desk())
  expect tab.texts(css(".rivals")) == ["This item could also belong to Bo."]
  tab.click("Confirm")
  tab.reload()
  expect tab.texts(css(".claimant small")) == ["Black gloves · 1 pair"]
  expect tab.is_visible("Is this Bo’s?") and tab.is_visible("Found · F-2")
  expect tab.count(css(".rivals")) == 0
}

test "a second click doesn't decide the next pair unseen" {
  button = each("Confirm", "Reject")
  tab = open_desk(small_desk())
  tab.click(button)
  tab.click(button)
  expect tab.is_visible("Found · F-2")
  wait(1s)
  tab.click(button)
  expect not tab.is_visible("Found · F-2")
}

test "a rejection stays on the claim, and can be reconsidered" {
  tab = open_desk(small_desk())
  for _ in 0..2 {
    tab.click("Reject")
    wait(1s)
  }

  expect tab.is_visible("Nothing yet for Aino")
  expect tab.texts(css(".heap p"))[0] == "2 Rejected by you"
  tab.click("Reconsider F-2")
  expect tab.is_visible("Is this Aino’s?") and tab.is_visible("Found · F-2")
}

test "an undo comes back to the pair that was decided" {
  tab = open_desk(small_desk())
  expect tab.is_disabled("Undo")
  tab.click("Open Bo’s claim")
  tab.click("Next pair")
  tab.click(each("Confirm", "Reject"))
  tab.click("Undo")
  expect tab.is_visible("Is this Bo’s?") and tab.is_visible("Found · F-2")
  expect tab.is_disabled("Undo")
}

test "two tabs can't promise one item twice, or undo each other's work" {
  first = open_desk(small_desk())
  second = open_tab("/")
  second.click("Open Bo’s claim")
  first.click("Confirm")
  expect second.is_visible("Found · F-2") and second.count(css(".pager")) == 0
  second.click("Confirm")
  expect first.is_visible("Nobody is waiting") and first.is_disabled("Undo")
}

test "after correcting Aino's claim, Confirm still promises the item to Aino" {
  tab = open_desk(small_desk())
  tab.click("Correct C-1")
  tab.type("Color", "Grey")
  tab.click("Save")
  tab.click("Confirm")
  expect tab.is_visible("F-1 is promised to Aino. The notice is under Pickups.")
}

type Arrival = first_visit | by_claim | by_claim_twice | after_rejecting | after_a_reply

test "however she came to a pair, it stays while the queue is reordered round it" {
  tab = open_desk(small_desk())
  match each(Arrival.all) {
    :first_visit => {}
    :by_claim => tab.click("Open Bo’s claim")
    :by_claim_twice => for _ in 0..2 { tab.click("Open Aino’s claim") }
    :after_rejecting => tab.click("Reject")
    :after_a_reply => {
      tab.click("Ask")
      tab.type("Their reply", "No idea")
      tab.click("Save reply")
    }
  }

  pair = css(".cards .eyebrow")
  shown = tab.texts(pair)
  var desk = json.try_decode<Desk>(tab.stored(:local, "desk") else "") else panic("it's saved")
  var likelier = found_gloves("F-4", "401", on(4, "08:15")), loss = lost_gloves("C-3")
  (likelier.look.description, loss.look.description) = ("Wool", "Wool")
  desk.put_item(likelier)
  desk.put_loss(loss)
  tab.store(:local, "desk", json.encode(desk))
  expect tab.count(css(".claimant")) == 3 and tab.texts(pair) == shown and shown.size == 2
}
