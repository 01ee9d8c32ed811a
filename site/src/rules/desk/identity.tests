import ../dates { january }
import ../example_desks { busy_desk }
import ../examples { lost_gloves }

test "a claim is the same by its stamp, and a row by all that it says" {
  desk = Desk { ..busy_desk(), removed_losses: Set.of([Text("C-3")]) }
  (loss, by_stamp, as_row) = each(
    (lost_gloves("C-1"), Presence.same, Presence.same),
    (Loss { ..lost_gloves("C-1"), name: "Eve" }, Presence.same, Presence.another),
    (Loss { ..lost_gloves("C-1"), stamp: 7 }, Presence.another, Presence.same),
    (lost_gloves("C-3"), Presence.removed, Presence.removed),
    (lost_gloves("C-4"), Presence.new, Presence.new),
  )
  expect desk.presence_of_loss(loss.identity()) == by_stamp
  expect desk.presence_of_loss_row(loss) == as_row
}

test "a desk that has only the highest removed numbers gives out higher ones" {
  desk = Desk { ..busy_desk(), highest_removed_loss: 7, highest_removed_item: 9 }
  expect desk.next_loss_id() == "C-8" and desk.next_item_id() == "F-10"
}

test "a removed id isn't given out again, even if its number is too high to keep" {
  var desk = Desk()
  for id in ["C-4294967295", "C-4294967296"] {
    desk.put_loss(lost_gloves(id))
    desk.withdraw(id)
  }

  desk.remove_finished(january(8), finished.find(desk, january(8)))
  expect desk.losses.is_empty() and desk.next_loss_id() == "C-4294967297"
}
