// The browser's copies of earlier desks, which may still name a claimant who has been removed.
import json
import ../rules/records { Loss }
import ../state

// The desk's slot keeps a copy of a saved desk that it couldn't read, or whose fields it didn't all
// know.
const copy_keys: List<Text> = ["{state.desk_key}.unread", "{state.desk_key}.replaced"]

// Returns the keys of the copies of earlier desks that have any of these claimants in them.
pub fn naming(losses: [Loss]) -> List<Text> {
  copy_keys.filter(name => {
    text = Storage.get(:local, name) else return false
    losses.any(loss => {
      [loss.name, loss.contact].any(it => not it.is_empty() and text.contains(json.encode(it)))
    })
  })
}

pub fn erase_those_naming(losses: [Loss]) {
  for name in naming(losses) { _ = Storage.set(:local, name, none) }
}
