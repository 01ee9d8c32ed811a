// Removing the records and the runs that the desk is done with, once the clerk has agreed.
import locale
import time { Date }
import widgets/dialog
import widgets/toasts
import ../rules/finished
import ../rules/old_runs
import ../state
import ./unread_copies

pub fn remove_finished(before: Date) {
  going = finished.find(state.desk, before)
  if going.is_empty() {
    toasts.show("There’s nothing to remove before {locale.date(before)}.")
    return
  }

  claims = going.losses.size.with_noun("claim", "claims")
  items = going.items.size.with_noun("item", "items")
  var detail =
    "{claims} and {items} will go, with their questions, replies and decisions. Runs stay."
  if not unread_copies.naming(going.losses.values()).is_empty() {
    detail += " An earlier desk that this page couldn’t fully read names them too. It will be erased for good."
  }

  is_sure = await dialog.confirm(
    "Remove the records finished before {locale.date(before)}?",
    detail: detail,
    accept: "Remove",
    is_destructive: true,
  )
  if not is_sure or not state.change(desk => desk.remove_finished(before, going)) { return }

  // That save may itself have made a copy, so they're looked for again.
  unread_copies.erase_those_naming(going.losses.values())
  toasts.show("Removed {claims} and {items}.", kind: :success)
}

pub fn remove_runs(before: Date) {
  tally = old_runs.tally(state.desk, before)
  going = tally.going.with_noun("run", "runs")
  kept = "{tally.kept.with_noun("run is", "runs are")} kept for open claims."
  if tally.going == 0 {
    toasts.show("There are no runs to remove before {locale.date(before)}. {kept}")
    return
  }

  is_sure = await dialog.confirm(
    "Remove the runs before {locale.date(before)}?",
    detail: "{going} will go. {kept} Claims, items and decisions stay.",
    accept: "Remove",
    is_destructive: true,
  )
  if not is_sure { return }

  // Another tab may have changed the numbers that she agreed to.
  if old_runs.tally(state.desk, before) != tally {
    toasts.show("The desk has changed, so no runs were removed.", kind: :error)
  } else if state.change(desk => desk.remove_runs(before)) {
    toasts.show("Removed {going}.", kind: :success)
  }
}
