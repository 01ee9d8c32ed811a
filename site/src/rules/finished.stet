// Which claims and items the desk is done with, and has no reason to keep.
import time { Date }
import ./desk { Desk }
import ./disposal
import ./further
import ./minutes
import ./records { Item, ItemId, Loss, LossId }

pub data Finished { losses: Map<LossId, Loss>, items: Map<ItemId, Item> }

pub fn Finished.is_empty(self) -> Bool { @losses.is_empty() and @items.is_empty() }

// Whether a decision about a claim and an item goes, as it does with either of them.
pub fn Finished.takes(self, pair: (LossId, ItemId)) -> Bool {
  @losses.has(pair.0) or @items.has(pair.1)
}

// Returns the records that were finished before a date.
pub fn find(desk: Desk, before: Date) -> Finished {
  claim every id: LossId {
    result.losses.get(id) == if loss_goes(desk, id, before) { desk.losses.get(id) } else { none }
  }

  claim every id: ItemId {
    result.items.get(id) == if item_goes(desk, id, before) { desk.items.get(id) } else { none }
  }

  // A handover's claim and item go together.
  claim every id, pickup in desk.pickups { result.losses.has(id) == result.items.has(pickup.item) }

  first_day = before.day_number()
  Finished {
    losses: desk.losses.filter(
      (_, loss) => day_closed(desk, loss) is some(day) and day < first_day
    ),
    items: desk.items.filter((id, _) => day_gone(desk, id) is some(day) and day < first_day),
  }
}

// A withdrawal has no date, so the end of the claim's window stands in for one.
fn day_closed(desk: Desk, loss: Loss) -> Int? {
  if desk.pickups.get(loss.id) is some(pickup) { return (try pickup.collected).day_number() }
  if desk.withdrawn.has(loss.id) { Int(loss.journey.latest) / minutes.day } else { none }
}

fn day_gone(desk: Desk, id: ItemId) -> Int? {
  date = desk.disposed.get(id) else try desk.pickups.get(try desk.owner_of(id))?.collected
  date.day_number()
}

// What README.md means by finished, said apart from the code above, for proofs.
pub spec fn loss_goes(desk: Desk, id: LossId, before: Date) -> Bool {
  desk.losses.get(id) is some(loss)
    and if desk.pickups.get(id) is some(pickup) {
      is_before(pickup.collected, before)
    } else {
      desk.withdrawn.has(id) and loss.journey.latest < before.day_number() * 24 * 60
    }
}

pub spec fn item_goes(desk: Desk, id: ItemId, before: Date) -> Bool {
  desk.items.has(id)
    and (is_before(desk.disposed.get(id), before) or any _, pickup in desk.pickups {
      pickup.item == id and is_before(pickup.collected, before)
    })
}

spec fn is_before(date: Date?, before: Date) -> Bool {
  date is some(it) and it.day_number() < before.day_number()
}

// The finished records have gone, with all that was said or decided about them, and nothing else.
// Only their ids are kept.
pub spec fn is_removal(was: Desk, now: Desk, before: Date) -> Bool {
  (every id: LossId {
    if loss_goes(was, id, before) {
      not now.losses.has(id) and not now.pickups.has(id) and not now.withdrawn.has(id)
    } else {
      now.losses.get(id) == was.losses.get(id)
        and now.pickups.get(id) == was.pickups.get(id)
        and now.withdrawn.has(id) == was.withdrawn.has(id)
    }
  })
    and (every id: ItemId {
      if item_goes(was, id, before) {
        not now.items.has(id) and not now.disposed.has(id)
      } else {
        now.items.get(id) == was.items.get(id) and now.disposed.get(id) == was.disposed.get(id)
      }
    })
    and (every pair: (LossId, ItemId) {
      if loss_goes(was, pair.0, before) or item_goes(was, pair.1, before) {
        not now.rejected.has(pair) and not now.released.has(pair) and not now.hand_pairs.has(pair)
      } else {
        is_decided_alike(was, now, pair)
      }
    })
    and (every id: LossId {
      now.removed_losses.has(id) == (was.removed_losses.has(id) or loss_goes(was, id, before))
    })
    and (every id: ItemId {
      now.removed_items.has(id) == (was.removed_items.has(id) or item_goes(was, id, before))
    })
    and now.questions == was.questions.filter(it => not loss_goes(was, it.loss, before))
    and identical(now.runs, was.runs)
    and now.holding_days == was.holding_days
}

// One harm is to lose what someone is still waiting for, whatever date is chosen.
pub proof fn nothing_open_is_removed(was: Desk, now: Desk, before: Date) {
  require is_removal(was, now, before)
  claim every id, loss in was.losses {
    if was.is_open(id) { now.losses.get(id) == loss and now.is_open(id) }
  }

  claim every id, pickup in was.pickups {
    if pickup.collected is none {
      now.pickups.get(id) == pickup
        and now.losses.get(id) == was.losses.get(id)
        and now.items.get(pickup.item) == was.items.get(pickup.item)
        and now.reason_for(id, pickup.item) == was.reason_for(id, pickup.item)
    }
  }

  claim every id, item in was.items {
    if was.is_on_shelf(id) { now.items.get(id) == item and now.is_on_shelf(id) }
  }
}

// Another is to remove just half of a handover, which would offer its item to someone else.
pub proof fn nothing_is_reopened(was: Desk, now: Desk, before: Date) {
  require is_removal(was, now, before)
  claim every id, loss in now.losses {
    was.losses.get(id) == loss and now.is_open(id) == was.is_open(id)
  }

  claim every id, item in now.items {
    was.items.get(id) == item and now.is_on_shelf(id) == was.is_on_shelf(id)
  }
}

pub proof fn open_claims_are_unchanged(was: Desk, now: Desk, before: Date, loss: Loss, item: Item) {
  require is_removal(was, now, before)
  require was.losses.get(loss.id) == loss and was.is_open(loss.id)
  claim now.candidates(loss).has(item) == was.candidates(loss).has(item)
  claim further.near_misses(now, loss).any(it => it.item == item)
    == further.near_misses(was, loss).any(it => it.item == item)

  nothing_open_is_removed(was, now, before)
  nothing_is_reopened(was, now, before)
  prove not loss_goes(was, loss.id, before)
  prove is_shelved(now, item) == is_shelved(was, item)
  prove was.candidates(loss).has(item) == (is_shelved(was, item) and was.could_own(loss, item))
  prove now.candidates(loss).has(item) == (is_shelved(now, item) and now.could_own(loss, item))
  if is_shelved(was, item) {
    prove not item_goes(was, item.id, before)
    prove is_decided_alike(was, now, (loss.id, item.id))
    prove now.could_own(loss, item) == was.could_own(loss, item)
  }
}

pub proof fn disposal_list_is_unchanged(
  was: Desk,
  now: Desk,
  before: Date,
  today: Date,
  item: Item,
) {
  require is_removal(was, now, before)
  claim disposal.list(now, today).has(item) == disposal.list(was, today).has(item)

  nothing_open_is_removed(was, now, before)
  nothing_is_reopened(was, now, before)
  if is_shelved(was, item) {
    // Each desk lists whatever the other does.
    disposal.lists_alike(was, now, today, item)
    disposal.lists_alike(now, was, today, item)
  }
}

spec fn is_shelved(desk: Desk, item: Item) -> Bool {
  desk.items.get(item.id) == item and desk.is_on_shelf(item.id)
}

pub spec fn is_decided_alike(a: Desk, b: Desk, pair: (LossId, ItemId)) -> Bool {
  a.rejected.has(pair) == b.rejected.has(pair)
    and a.released.has(pair) == b.released.has(pair)
    and a.hand_pairs.get(pair) == b.hand_pairs.get(pair)
}
