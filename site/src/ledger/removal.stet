// Removing the claims and items that the desk is done with.
import locale
import time { Date }
import widgets/dialog
import widgets/toasts
import ../rules/finished
import ../state

pub fn remove_finished(before: Date) {
  going = finished.find(state.desk, before)
  if going.is_empty() {
    toasts.show("There’s nothing to remove before {locale.date(before)}.")
    return
  }

  claims = going.losses.size.with_noun("claim", "claims")
  items = going.items.size.with_noun("item", "items")
  var detail =
    "{claims} and {items} will go, with their questions, replies and decisions. Runs stay."
  if not state.copies_naming(going.losses.values()).is_empty() {
    detail += " An earlier desk that this page couldn’t fully read names them too. It will be erased for good."
  }

  is_sure = await dialog.confirm(
    "Remove the records finished before {locale.date(before)}?",
    detail: detail,
    accept: "Remove",
    is_destructive: true,
  )
  if not is_sure or not state.change(desk => desk.remove_finished(before, going)) { return }

  // That save may itself have made a copy, so they're looked for again.
  state.erase_copies_naming(going.losses.values())
  toasts.show("Removed {claims} and {items}.", kind: :success)
}
