// Which record an id means, and which id a new record gets.
part of desk

// How a record stands to the desk, which may have it, have another with its id, or have removed it.
pub type Presence = new | same | another | removed

// A record is the same one if it has the same stamp, however it has been corrected.
pub fn Desk.presence_of_loss(self, loss: Identity) -> Presence {
  kept = @losses.get(loss.id) else return new_or_removed(loss.id, @removed_losses)
  if kept.stamp == loss.stamp { :same } else { :another }
}

pub fn Desk.presence_of_item(self, item: Identity) -> Presence {
  kept = @items.get(item.id) else return new_or_removed(item.id, @removed_items)
  if kept.stamp == item.stamp { :same } else { :another }
}

// A file has no stamps, so its row is the same record only if all the rest is equal.
pub fn Desk.presence_of_loss_row(self, row: Loss) -> Presence {
  kept = @losses.get(row.id) else return new_or_removed(row.id, @removed_losses)
  if kept == Loss { ..row, stamp: kept.stamp } { :same } else { :another }
}

pub fn Desk.presence_of_item_row(self, row: Item) -> Presence {
  kept = @items.get(row.id) else return new_or_removed(row.id, @removed_items)
  if kept == Item { ..row, stamp: kept.stamp } { :same } else { :another }
}

fn new_or_removed(id: Str, removed: Set<Text>) -> Presence {
  if removed.has(id) { :removed } else { :new }
}

// A form makes this check before it saves. While it was open, another tab may have taken its record
// off the desk, or given the id to another.
pub fn Desk.require_loss(self, loss: Identity) {
  claim succeeds == (@losses.get(loss.id) is some(it) and it.stamp == loss.stamp)

  if @presence_of_loss(loss) != :same { fail Refusal.unknown }
}

pub fn Desk.require_item(self, item: Identity) {
  claim succeeds == (@items.get(item.id) is some(it) and it.stamp == item.stamp)

  if @presence_of_item(item) != :same { fail Refusal.unknown }
}

// Whether any id means another record here than it did on an earlier desk.
pub fn Desk.reuses_an_id_of(self, earlier: Desk) -> Bool {
  earlier.losses.any((_, was) => @presence_of_loss(was.identity()) == :another)
    or earlier.items.any((_, was) => @presence_of_item(was.identity()) == :another)
}

pub fn Desk.next_loss_id(self) -> Text {
  next_id(records.loss_prefix, @losses.keys() + @removed_losses.keys(), @highest_removed_loss)
}

pub fn Desk.next_item_id(self) -> Text {
  next_id(records.item_prefix, @items.keys() + @removed_items.keys(), @highest_removed_item)
}

// Both the removed ids and their highest number are needed. A desk that was saved before the ids
// were kept has only the number. And the number is a u32, so only the ids tell of any beyond that.
fn next_id(prefix: Str, taken: [Text], highest_removed: u32) -> Text {
  var number = Int(max(records.highest_number(prefix, taken), highest_removed)) + 1
  while taken.has("{prefix}{number}") { number += 1 }
  "{prefix}{number}"
}
