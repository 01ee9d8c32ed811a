// Which items have been held long enough, and which of those have to stay all the same.
import time { Date }
import ./desk { Desk }
import ./finished
import ./minutes
import ./pairing { Miss, Trail }
import ./possible
import ./records { Item, ItemId, Loss }
import ./runs { Run }

// The day on which an item was found counts as day 0.
pub fn days_held(item: Item, today: Date) -> Int { today.day_number() - item.found / minutes.day }

// Returns the items on the shelf that are past their holding period, whether or not they're wanted.
fn overdue(desk: Desk, today: Date) -> List<Item> {
  desk.items.values()
    .filter(item => {
      desk.is_on_shelf(item.id) and days_held(item, today) > desk.holding_days
    })
    .sorted_by(item => item.found)
}

// The holding period's days have all gone by, between the day of the find and today.
spec fn is_past_holding(desk: Desk, item: Item, today: Date) -> Bool {
  item.found < (today.day_number() - desk.holding_days) * 24 * 60
}

// A claim has been neither withdrawn nor ended by a handover.
spec fn still_asks(desk: Desk, id: Str) -> Bool {
  not desk.withdrawn.has(id)
    and if desk.pickups.get(id) is some(pickup) { pickup.collected is none }
}

spec fn is_wanted(desk: Desk, item: Item) -> Bool {
  any id, loss in desk.losses { still_asks(desk, id) and desk.could_own(loss, item) }
}

spec fn is_held_as_near_miss(desk: Desk, loss: Loss, item: Item) -> Bool {
  possible.is_near_miss(loss, item, desk.runs)
    and not desk.hand_pairs.has((loss.id, item.id))
    and not desk.rejected.has((loss.id, item.id))
    and not desk.released.has((loss.id, item.id))
}

spec fn is_nearly_wanted(desk: Desk, item: Item) -> Bool {
  any id, loss in desk.losses {
    still_asks(desk, id) and is_held_as_near_miss(desk, loss, item)
  }
}

spec fn keeps(desk: Desk, loss: Loss, item: Item) -> Bool {
  desk.could_own(loss, item) or is_held_as_near_miss(desk, loss, item)
}

// Returns the test that an item failed, if it's a near miss that the clerk hasn't let go.
fn held_miss(desk: Desk, loss: Loss, trail: Trail, item: Item) -> Miss? {
  miss = try desk.near_miss(loss, trail, item)
  is_let_go = desk.is_rejected(loss.id, item.id) or desk.released.has((loss.id, item.id))
  if is_let_go { none } else { miss }
}

// Adds the ids of the items that a claim keeps for as long as it's open.
fn add_kept(edit ids: Set<ItemId>, desk: Desk, loss: Loss) {
  claim every id, item in desk.items {
    ids.has(id) == ((old ids).has(id) or keeps(desk, loss, item))
  }

  trail = pairing.follow(loss.journey, desk.runs)
  for id, item in desk.items {
    invariant every done, other in desk.items {
      ids.has(done) == ((old ids).has(done) or (not _rest.has(done) and keeps(desk, loss, other)))
    }

    if ids.has(id) { continue }
    proof pairing.judges_as_promised(loss, item, desk.runs)
    proof pairing.finds_near_misses(loss, item, desk.runs)
    is_paired = desk.is_pair(loss, trail, item) and not desk.is_rejected(loss.id, id)
    is_held = held_miss(desk, loss, trail, item) is not none
    prove is_paired == desk.could_own(loss, item)
    prove is_held == is_held_as_near_miss(desk, loss, item)
    if is_paired or is_held { ids.add(id) }
  }
}

fn kept_ids(desk: Desk) -> Set<ItemId> {
  claim every id, item in desk.items {
    result.has(id) == (is_wanted(desk, item) or is_nearly_wanted(desk, item))
  }

  var kept = Set<ItemId>()
  for loss_id, loss in desk.losses {
    invariant every id, item in desk.items {
      kept.has(id) == (any done, other in desk.losses {
        not _rest.has(done) and still_asks(desk, done) and keeps(desk, other, item)
      })
    }

    if desk.is_open(loss_id) { add_kept(edit kept, desk, loss) }
  }

  kept
}

// Returns the items that may be disposed of today, oldest first.
pub fn list(desk: Desk, today: Date) -> List<Item> {
  // An item with an open possible claim is never listed, and nor is one that someone was promised.
  claim every item in result { not is_wanted(desk, item) }
  claim every item in result {
    every _, pickup in desk.pickups { pickup.item != item.id }
  }

  // Nor is an open claim's hand pair, unless it's rejected or was found before the journey.
  claim every item in result {
    every id, loss in desk.losses {
      if still_asks(desk, id) and desk.hand_pairs.has((id, item.id)) {
        desk.rejected.has((id, item.id)) or item.found < loss.journey.earliest
      }
    }
  }

  // Nor is a near miss for an open claim, unless the clerk has let that pair go.
  claim every item in result { not is_nearly_wanted(desk, item) }

  claim every item in result {
    desk.items.get(item.id) == item
      and desk.is_on_shelf(item.id)
      and is_past_holding(desk, item, today)
  }

  // Everything else that's overdue is listed.
  claim every id, item in desk.items {
    if desk.is_on_shelf(id) and is_past_holding(desk, item, today) {
      is_wanted(desk, item) or is_nearly_wanted(desk, item) or result.has(item)
    }
  }

  kept = kept_ids(desk)
  overdue(desk, today).filter(item => not kept.has(item.id))
}

// An item that one desk lists is listed by another that has it too, and no further open claims.
pub proof fn lists_alike(a: Desk, b: Desk, today: Date, item: Item) {
  require identical(a.runs, b.runs) and a.holding_days == b.holding_days
  require b.items.get(item.id) == item and b.is_on_shelf(item.id)
  require every id, loss in b.losses {
    if b.is_open(id) {
      a.losses.get(id) == loss and a.is_open(id) and finished.is_decided_alike(a, b, (id, item.id))
    }
  }

  claim if list(a, today).has(item) { list(b, today).has(item) }

  prove if is_wanted(b, item) { is_wanted(a, item) }
  prove if is_nearly_wanted(b, item) { is_nearly_wanted(a, item) }
}

// The harm is to throw away something that its owner is asking for. This starts from what really
// happened: they rode `run`, and left the item on it. It holds whether or not the desk has that
// day's runs for the vehicle, or knows which vehicle the item came from.
pub proof fn owner_never_loses_item(
  desk: Desk,
  today: Date,
  loss: Loss,
  item: Item,
  run: Run,
  boards: Size,
  leaves: Size,
) {
  require desk.losses.get(loss.id) == loss and still_asks(desk, loss.id)
  require not desk.rejected.has((loss.id, item.id))
  require loss.journey.agrees(run, boards, leaves)
  require loss.journey.latest - loss.journey.earliest <= 24 * 60
  require desk.runs.has(run) or is_day_missing(desk.runs, run, boards)
  require item.vehicle == run.vehicle or item.vehicle == ""
  require run.calls[boards].at <= item.found <= run.calls[boards].at + 7 * 24 * 60
  require loss.look.kind == item.look.kind
    and possible.may_be_called(item.look.color, loss.look.color)
  claim not list(desk, today).has(item)

  prove desk.could_own(loss, item)
}

// Nor does one thing going wrong cost them the item. If it turned up within the week, it doesn't
// matter which runs are loaded or which tram it was put down to. And if their tram is traced, it
// can either turn up late or be filed as "other" under any name.
pub proof fn one_slip_never_loses_item(desk: Desk, today: Date, loss: Loss, item: Item) {
  require desk.losses.get(loss.id) == loss and still_asks(desk, loss.id)
  require not desk.rejected.has((loss.id, item.id)) and not desk.released.has((loss.id, item.id))
  require item.found >= loss.journey.earliest
  require possible.may_be_called(item.look.color, loss.look.color)

  spec is_traced = possible.could_have_carried(loss.journey, item, desk.runs)
  spec is_same_kind = loss.look.kind == item.look.kind
  spec is_filed_as_other = loss.look.kind == :other or item.look.kind == :other
  spec unnoticed = item.found - loss.journey.latest
  spec is_kept = not list(desk, today).has(item)
  claim if is_same_kind and unnoticed <= 7 * 24 * 60 { is_kept }
  claim if is_traced and is_same_kind and unnoticed <= 30 * 24 * 60 { is_kept }
  claim if is_traced and is_filed_as_other and unnoticed <= 7 * 24 * 60 { is_kept }

  prove if is_same_kind and unnoticed <= 7 * 24 * 60 { keeps(desk, loss, item) }
}

// A file has the runs that start on its day, which may be before the passenger boards.
spec fn is_day_missing(loaded: [Run], run: Run, boards: Size) -> Bool {
  (starts, boarded) = (run.calls[0].at, run.calls[boards].at)
  has_no_file(loaded, run.vehicle, boarded)
    or (boarded - starts <= 2 * 60 and has_no_file(loaded, run.vehicle, starts))
}

// A file's day may begin at midnight or at 04:00.
spec fn has_no_file(loaded: [Run], vehicle: Str, minute: Int) -> Bool {
  any begins in [0, 4 * 60] {
    every run in loaded {
      run.vehicle != vehicle
        or (run.calls[0].at - begins).floor_div(24 * 60) != (minute - begins).floor_div(24 * 60)
    }
  }
}

// An overdue item, and the open claims that keep it off the list.
pub data Hold { item: Item, losses: List<Loss> }

pub fn holds(desk: Desk, today: Date) -> List<Hold> {
  var claimants = Map<ItemId, List<Loss>>()
  for id, loss in desk.losses {
    if not desk.is_open(id) { continue }
    for item in desk.candidates(loss) { claimants.get_or_insert(item.id, []).push(loss) }
  }

  overdue(desk, today).filter_map(item => Hold { item, losses: try claimants.get(item.id) })
}

// An overdue near miss that the clerk hasn't let go.
pub data HeldMiss { item: Item, failed: Miss }

// An open claim, and the overdue near misses that it keeps off the list, oldest first.
pub data HeldMisses { loss: Loss, held: List<HeldMiss> }

pub fn near_misses(desk: Desk, today: Date) -> List<HeldMisses> {
  items = overdue(desk, today)
  var found = List<HeldMisses>()
  for id, loss in desk.losses {
    if not desk.is_open(id) { continue }
    trail = pairing.follow(loss.journey, desk.runs)
    held = items.filter_map(item => {
      failed = try held_miss(desk, loss, trail, item)
      HeldMiss { item, failed }
    })

    if not held.is_empty() { found.push(HeldMisses { loss, held }) }
  }

  found
}
