// Which claims and items the desk is done with, and has no reason to keep.
import time { Date }
import ./desk { Desk }
import ./minutes
import ./records { Item, ItemId, Loss, LossId }

pub data Finished { losses: Map<LossId, Loss>, items: Map<ItemId, Item> }

pub fn Finished.is_empty(self) -> Bool { @losses.is_empty() and @items.is_empty() }

// Whether a decision about a claim and an item goes, as it does with either of them.
pub fn Finished.takes(self, pair: (LossId, ItemId)) -> Bool {
  @losses.has(pair.0) or @items.has(pair.1)
}

// Returns the records that were finished before a date.
pub fn find(desk: Desk, before: Date) -> Finished {
  first_day = before.day_number()
  Finished {
    losses: desk.losses.filter(
      (_, loss) => day_closed(desk, loss) is some(day) and day < first_day
    ),
    items: desk.items.filter((id, _) => day_gone(desk, id) is some(day) and day < first_day),
  }
}

// A withdrawal has no date, so the end of the claim's window stands in for one.
fn day_closed(desk: Desk, loss: Loss) -> Int? {
  if desk.pickups.get(loss.id) is some(pickup) { return (try pickup.collected).day_number() }
  if desk.withdrawn.has(loss.id) { Int(loss.journey.latest) / minutes.day } else { none }
}

fn day_gone(desk: Desk, id: ItemId) -> Int? {
  date = desk.disposed.get(id) else try desk.pickups.get(try desk.owner_of(id))?.collected
  date.day_number()
}
