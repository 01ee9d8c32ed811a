// How much of the browser's storage is taken.
import json
import ../rules/desk { Desk }
import ../state

// Chromium keeps this many UTF-16 units for a site.
const storage_size = 5 * 1024 * 1024

// Whatever else the site has stored takes room too, such as a desk that couldn't be read.
pub fn size_beside_desk() -> Int {
  others = Storage.keys(:local).filter(name => name != state.desk_key)
  others.filter_map(name => Storage.get(:local, name)).sum(text => Int(text.utf16_size()))
}

pub fn percent(saved: Desk, beside_desk: Int) -> Int {
  (100 * (json.encode(saved).utf16_size() + beside_desk) + storage_size / 2) / storage_size
}
