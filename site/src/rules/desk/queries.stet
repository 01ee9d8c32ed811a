// What can be asked of the desk. Nothing here changes it.
part of desk

pub fn Desk.owner_of(self, item: Str) -> read LossId? { @owners.get(item) }

// Whether an item is still there to be claimed.
pub fn Desk.is_on_shelf(self, id: Str) -> Bool {
  claim result
    == (not @disposed.has(id)
      and not @removed_items.has(id)
      and every _, pickup in @pickups { pickup.item != id })

  not @owners.has(id) and not @disposed.has(id) and not @removed_items.has(id)
}

// Whether a claim is still in need of an item.
pub fn Desk.is_searching(self, id: Str) -> Bool { not @pickups.has(id) and not @withdrawn.has(id) }

// A claim stays open until its item is collected, since that may yet turn out to be the wrong one.
pub fn Desk.is_open(self, id: Str) -> Bool {
  @pickups.get(id)?.collected is none and not @withdrawn.has(id)
}

pub fn Desk.is_rejected(self, loss: LossId, item: ItemId) -> Bool { @rejected.has((loss, item)) }

pub fn Desk.questions_to(self, id: Str) -> List<Question> { @questions.filter(it => it.loss == id) }

// Returns the clerk's reason, if she has paired these two by hand.
pub fn Desk.reason_for(self, loss: LossId, item: ItemId) -> Text? { @hand_pairs.get((loss, item)) }

// The records or the clerk have paired the item with this claim, and she hasn't rejected that.
pub spec fn Desk.could_own(self, loss: Loss, item: Item) -> Bool {
  is_by_hand = @hand_pairs.has((loss.id, item.id)) and item.found >= loss.journey.earliest
  (possible.is_possible(loss, item, @runs) or is_by_hand) and not @rejected.has((loss.id, item.id))
}

// Whether two make a pair, rejected or not. `trail` is where the loss's journey leads.
pub fn Desk.is_pair(self, loss: Loss, trail: Trail, item: Item) -> Bool {
  pairing.judge(loss, trail, item).is_possible()
    or (item.found >= loss.journey.earliest and @hand_pairs.has((loss.id, item.id)))
}

// Returns the test that a near miss fails. One that's paired by hand is a near miss no longer.
pub fn Desk.near_miss(self, loss: Loss, trail: Trail, item: Item) -> Miss? {
  miss = try pairing.near_miss(loss, trail, item)
  if @hand_pairs.has((loss.id, item.id)) { none } else { miss }
}

// Returns the items on the shelf that could be a claimant's.
pub fn Desk.candidates(self, loss: Loss) -> List<Item> {
  claim every item in result {
    @items.get(item.id) == item and @is_on_shelf(item.id) and @could_own(loss, item)
  }

  claim every id, item in @items {
    if @is_on_shelf(id) and @could_own(loss, item) { result.has(item) }
  }

  trail = pairing.follow(loss.journey, @runs)
  var found = List<Item>()
  for id, item in @items {
    invariant every it in found {
      @items.get(it.id) == it and @is_on_shelf(it.id) and @could_own(loss, it)
    }

    invariant every done, it in @items {
      _rest.has(done) or not @is_on_shelf(done) or not @could_own(loss, it) or found.has(it)
    }

    proof pairing.judges_as_promised(loss, item, @runs)
    is_paired = @is_pair(loss, trail, item) and not @is_rejected(loss.id, id)
    if is_paired and @is_on_shelf(id) { found.push(item) }
  }

  found
}

// Returns the items that a question to a claimant is checked against, whatever the clerk has
// decided, since a rejection, a promise or a correction can be taken back.
pub fn Desk.guarded_items(self, loss: Loss) -> List<Item> {
  claim every item in result {
    @items.get(item.id) == item and is_guarded(loss, item, @runs, @hand_pairs)
  }

  claim every _, item in @items {
    if is_guarded(loss, item, @runs, @hand_pairs) { result.has(item) }
  }

  trail = pairing.follow(loss.journey, @runs)
  var guarded = List<Item>()
  for id, item in @items {
    invariant every it in guarded {
      @items.get(it.id) == it and is_guarded(loss, it, @runs, @hand_pairs)
    }

    invariant every done, it in @items {
      _rest.has(done) or not is_guarded(loss, it, @runs, @hand_pairs) or guarded.has(it)
    }

    proof pairing.judges_as_promised(loss, item, @runs)
    proof pairing.finds_near_misses(loss, item, @runs)
    is_possible = pairing.judge(loss, trail, item).is_possible()
    is_near_miss = pairing.near_miss(loss, trail, item) is not none
    if is_possible or is_near_miss or @hand_pairs.has((loss.id, id)) { guarded.push(item) }
  }

  guarded
}
