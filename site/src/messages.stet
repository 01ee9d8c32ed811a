// What the clerk is told when a change isn't made, and asked before an undo.
import ./rules/deeds { Deed }
import ./rules/desk { Refusal }

pub const no_room = "That wasn’t done, since this browser has no room to save it. To make room, remove old runs or finished records under Records."

pub fn explain(refusal: Refusal) -> Text {
  match refusal {
    :not_possible => "That item can no longer be theirs."
    :settled => "That has been settled already."
    :gives_away(secret) => "“{secret}” would give a detail away."
    :already_asked => "They have been asked about that already."
    :not_due => "The disposal list has changed, so nothing was disposed of."
    :not_near_miss => "The near misses have changed, so nothing was released."
    :no_reason => "Give a reason for pairing it by hand."
    :not_as_agreed => "The desk has changed, so nothing was removed."
    :out_of_date => "The desk has changed in another tab, so that wasn’t done."
    :unknown => "That is no longer on the desk."
  }
}

// Returns a question, and a line to go under it.
pub fn undo_warning(deed: Deed) -> (Text, Text) {
  match deed {
    :handover(item) => ("Undo the handover of {item}?", "Do so only if the item is still here.")
    :disposal => ("Undo the disposal?", "Do so only if the items are still here.")
    :question => ("Undo the question?", "Do so only if it hasn’t been sent.")
  }
}
