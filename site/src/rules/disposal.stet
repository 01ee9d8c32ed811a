// Which items have been held long enough, and which of those have to stay all the same.
import time { Date }
import ./desk { Desk }
import ./minutes
import ./possible
import ./records { Item, ItemId, Loss }
import ./runs { Run }

// The day on which an item was found counts as day 0.
pub fn days_held(item: Item, today: Date) -> Int { today.day_number() - item.found / minutes.day }

// Returns the items on the shelf that are past their holding period, whether or not they're wanted.
fn overdue(desk: Desk, today: Date) -> List<Item> {
  desk.items.values()
    .filter(item => {
      desk.is_on_shelf(item.id) and days_held(item, today) > desk.holding_days
    })
    .sorted_by(item => item.found)
}

// The holding period's days have all gone by, between the day of the find and today.
spec fn is_past_holding(desk: Desk, item: Item, today: Date) -> Bool {
  item.found < (today.day_number() - desk.holding_days) * 24 * 60
}

// A claim has been neither withdrawn nor ended by a handover.
spec fn still_asks(desk: Desk, id: Str) -> Bool {
  not desk.withdrawn.has(id)
    and if desk.pickups.get(id) is some(pickup) { pickup.collected is none }
}

spec fn is_wanted(desk: Desk, item: Item) -> Bool {
  any id, loss in desk.losses { still_asks(desk, id) and desk.could_own(loss, item) }
}

spec fn is_held_as_near_miss(desk: Desk, loss: Loss, item: Item) -> Bool {
  possible.is_near_miss(loss, item, desk.runs) and not desk.rejected.has((loss.id, item.id))
}

spec fn is_nearly_wanted(desk: Desk, item: Item) -> Bool {
  any id, loss in desk.losses {
    still_asks(desk, id) and is_held_as_near_miss(desk, loss, item)
  }
}

fn wanted_ids(desk: Desk) -> Set<ItemId> {
  claim every id, item in desk.items {
    if desk.is_on_shelf(id) { result.has(id) == is_wanted(desk, item) }
  }

  var wanted = Set<ItemId>()
  for loss_id, loss in desk.losses {
    invariant every id, item in desk.items {
      if desk.is_on_shelf(id) {
        wanted.has(id) == (any done, other in desk.losses {
          not _rest.has(done) and still_asks(desk, done) and desk.could_own(other, item)
        })
      }
    }

    if desk.is_open(loss_id) { add_candidates(edit wanted, desk, loss) }
  }

  wanted
}

fn add_candidates(edit ids: Set<ItemId>, desk: Desk, loss: Loss) {
  claim every id, item in desk.items {
    if desk.is_on_shelf(id) {
      ids.has(id) == ((old ids).has(id) or desk.could_own(loss, item))
    }
  }

  candidates = desk.candidates(loss)
  for at, item in candidates {
    invariant every id: ItemId {
      ids.has(id) == ((old ids).has(id) or candidates[..at].any(done => done.id == id))
    }

    ids.add(item.id)
  }
}

// Returns the items that may be disposed of today, oldest first.
pub fn list(desk: Desk, today: Date) -> List<Item> {
  // An item with an open possible claim is never listed, and nor is one that someone was promised.
  claim every item in result { not is_wanted(desk, item) }
  claim every item in result {
    every _, pickup in desk.pickups { pickup.item != item.id }
  }

  // Nor is a near miss for an open claim, unless the clerk has let that pair go.
  claim every item in result { not is_nearly_wanted(desk, item) }

  claim every item in result {
    desk.items.get(item.id) == item
      and desk.is_on_shelf(item.id)
      and is_past_holding(desk, item, today)
  }

  // Everything else that's overdue is listed.
  claim every id, item in desk.items {
    if desk.is_on_shelf(id) and is_past_holding(desk, item, today) {
      is_wanted(desk, item) or result.has(item)
    }
  }

  wanted = wanted_ids(desk)
  overdue(desk, today).filter(item => not wanted.has(item.id))
}

// The harm is to throw away something that its owner is asking for. This starts from what really
// happened: they rode `run`, and left the item on it. It holds whether or not the desk has that
// day's runs for the vehicle, or knows which vehicle the item came from.
pub proof fn owner_never_loses_item(
  desk: Desk,
  today: Date,
  loss: Loss,
  item: Item,
  run: Run,
  boards: Size,
  leaves: Size,
) {
  require desk.losses.get(loss.id) == loss and still_asks(desk, loss.id)
  require not desk.rejected.has((loss.id, item.id))
  require loss.journey.agrees(run, boards, leaves)
  require loss.journey.latest - loss.journey.earliest <= 24 * 60
  require desk.runs.has(run) or is_day_missing(desk.runs, run, boards)
  require item.vehicle == run.vehicle or item.vehicle == ""
  require run.calls[boards].at <= item.found <= run.calls[boards].at + 7 * 24 * 60
  require loss.look.kind == item.look.kind
    and possible.may_be_called(item.look.color, loss.look.color)
  claim not list(desk, today).has(item)

  prove desk.could_own(loss, item)
}

// A file has the runs that start on its day, which may be before the passenger boards.
spec fn is_day_missing(loaded: [Run], run: Run, boards: Size) -> Bool {
  (starts, boarded) = (run.calls[0].at, run.calls[boards].at)
  has_no_file(loaded, run.vehicle, boarded)
    or (boarded - starts <= 2 * 60 and has_no_file(loaded, run.vehicle, starts))
}

// A file's day may begin at midnight or at 04:00.
spec fn has_no_file(loaded: [Run], vehicle: Str, minute: Int) -> Bool {
  any begins in [0, 4 * 60] {
    every run in loaded {
      run.vehicle != vehicle
        or (run.calls[0].at - begins).floor_div(24 * 60) != (minute - begins).floor_div(24 * 60)
    }
  }
}

// An overdue item, and the open claims that keep it off the list.
pub data Hold { item: Item, losses: List<Loss> }

pub fn holds(desk: Desk, today: Date) -> List<Hold> {
  var claimants = Map<ItemId, List<Loss>>()
  for id, loss in desk.losses {
    if not desk.is_open(id) { continue }
    for item in desk.candidates(loss) { claimants.get_or_insert(item.id, []).push(loss) }
  }

  overdue(desk, today).filter_map(item => Hold { item, losses: try claimants.get(item.id) })
}
