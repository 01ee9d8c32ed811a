// The clerk's decisions, from a question to a handover or a disposal.
part of desk

// Records a question to a claimant, which the clerk may have reworded.
pub fn Desk.ask(edit self, loss_id: LossId, topic: Topic, text: Text) {
  spec was = old self
  claim succeeds
    == (was.losses.get(loss_id) is some(loss)
      and was.is_searching(loss_id)
      and not was.questions.any(it => it.loss == loss_id and it.topic == topic)
      and giveaways.giveaway(text, was.guarded_items(loss)) is none)
  claim if succeeds {
    was.losses.get(loss_id) is some(loss)
      and (every item in was.guarded_items(loss) { giveaways.keeps_secrets(text, item) })
      and @questions == was.questions + [Question { loss: loss_id, topic, text }]
  }

  claim if fails { identical(self, was) }

  loss = @losses.get(loss_id) else fail Refusal.unknown
  if not @is_searching(loss_id) { fail Refusal.settled }
  if @questions_to(loss_id).any(it => it.topic == topic) { fail Refusal.already_asked }
  if giveaways.giveaway(text, @guarded_items(loss)) is some(secret) {
    fail Refusal.gives_away(secret)
  }

  @questions.push(Question { loss: loss_id, topic, text })
}

pub fn Desk.record_reply(edit self, loss: LossId, topic: Topic, reply: Text) {
  // A reply goes to no one else's question, where it would vouch for the wrong claimant.
  claim succeeds == (old @questions).any(it => it.loss == loss and it.topic == topic)
  claim every i, was in old @questions {
    @questions.get(i) == was
      or (was.loss == loss
        and was.topic == topic
        and @questions.get(i) == Question { ..was, reply })
  }

  claim if succeeds { @questions.any(it => it.loss == loss and it.reply == reply) }

  at = @questions.find_where(it => it.loss == loss and it.topic == topic) else fail Refusal.unknown
  @questions[at].reply = reply
}

// Promises an item to a claimant.
pub fn Desk.confirm(edit self, loss_id: LossId, item_id: ItemId, today: Date) {
  spec was = old self
  claim succeeds
    == (was.losses.get(loss_id) is some(loss)
      and was.items.get(item_id) is some(item)
      and was.is_searching(loss_id)
      and was.is_on_shelf(item_id)
      and was.could_own(loss, item))
  claim if fails { identical(self, was) }
  claim if succeeds {
    @pickups.get(loss_id) == Pickup { item: item_id, loss: loss_id, issued: today }
  }

  // Nothing is promised against the records without the clerk's reason.
  claim if succeeds and @losses.get(loss_id) is some(loss) and @items.get(item_id) is some(item) {
    possible.is_possible(loss, item, @runs) or @reason_for(loss_id, item_id) is not none
  }

  claim every id, pickup in was.pickups { @pickups.get(id) == pickup }
  claim every id, _ in @pickups { id == loss_id or was.pickups.has(id) }

  loss = @losses.get(loss_id) else fail Refusal.unknown
  if not @is_searching(loss_id) or not @is_on_shelf(item_id) { fail Refusal.settled }
  if not @candidates(loss).any(item => item.id == item_id) { fail Refusal.not_possible }
  @pickups[loss_id] = Pickup { item: item_id, loss: loss_id, issued: today }
  @owners[item_id] = loss_id
}

pub fn Desk.reject(edit self, loss: LossId, item: ItemId) {
  spec is_known = (old @losses).has(loss) and (old @items).has(item)
  claim fails == (not is_known or (old @pickups).has(loss) or (old @withdrawn).has(loss))
  claim every pair: (LossId, ItemId) {
    @rejected.has(pair) == ((old @rejected).has(pair) or (succeeds and pair == (loss, item)))
  }

  if not @losses.has(loss) or not @items.has(item) { fail Refusal.unknown }
  if not @is_searching(loss) { fail Refusal.settled }
  @rejected.add((loss, item))
}

pub fn Desk.reconsider(edit self, loss: LossId, item: ItemId) {
  claim every pair: (LossId, ItemId) {
    @rejected.has(pair) == ((old @rejected).has(pair) and pair != (loss, item))
  }

  _ = @rejected.swap_remove((loss, item))
}

// Pairs an item with a claim whatever tests it fails, unless it was found before the journey.
pub fn Desk.pair_by_hand(edit self, loss_id: LossId, item_id: ItemId, reason: Text) {
  spec was = old self
  spec paired = (loss_id, item_id)
  claim succeeds
    == (was.losses.get(loss_id) is some(loss)
      and was.items.get(item_id) is some(item)
      and was.is_searching(loss_id)
      and was.is_on_shelf(item_id)
      and item.found >= loss.journey.earliest
      and not is_blank(reason))
  claim if fails { identical(self, was) }
  claim every pair: (LossId, ItemId) {
    if succeeds and pair == paired {
      @hand_pairs.get(pair) == reason and not @rejected.has(pair)
    } else {
      @hand_pairs.get(pair) == was.hand_pairs.get(pair)
        and @rejected.has(pair) == was.rejected.has(pair)
    }
  }

  loss = @losses.get(loss_id) else fail Refusal.unknown
  item = @items.get(item_id) else fail Refusal.unknown
  if not @is_searching(loss_id) or not @is_on_shelf(item_id) { fail Refusal.settled }
  if item.found < loss.journey.earliest { fail Refusal.not_possible }
  if is_blank(reason) { fail Refusal.no_reason }
  @hand_pairs[(loss_id, item_id)] = reason
  _ = @rejected.swap_remove((loss_id, item_id))
}

pub fn Desk.hand_over(edit self, loss: LossId, today: Date) {
  claim succeeds == ((old @pickups).get(loss) is some(pickup) and pickup.collected is none)
  claim if fails { identical(self, old self) }
  claim every id: LossId {
    was = (old @pickups).get(id)
    @pickups.get(id)
      == if succeeds and id == loss and was is some(pickup) {
        some(Pickup { ..pickup, collected: today })
      } else {
        was
      }
  }

  edit pickup = @pickups.get(loss) else fail Refusal.unknown
  if pickup.collected is not none { fail Refusal.settled }
  pickup.collected = today
}

// The item turned out not to be theirs. It goes back on the shelf, and the claim back in the queue.
pub fn Desk.cancel_pickup(edit self, loss: LossId) {
  claim succeeds == ((old @pickups).get(loss) is some(pickup) and pickup.collected is none)
  claim if fails { identical(self, old self) } else { not @pickups.has(loss) }
  claim every id: LossId { id == loss or @pickups.get(id) == (old @pickups).get(id) }
  claim every pair in @rejected {
    (old @rejected).has(pair) or (pair.0 == loss and (old @pickups).get(loss)?.item == pair.1)
  }

  pickup = @pickups.get(loss) else fail Refusal.unknown
  if pickup.collected is not none { fail Refusal.settled }
  @rejected.add((loss, pickup.item))
  _ = @owners.swap_remove(pickup.item)
  _ = @pickups.swap_remove(loss)
}

pub fn Desk.withdraw(edit self, loss: LossId) {
  claim fails
    == (not (old @losses).has(loss) or (old @pickups).has(loss) or (old @withdrawn).has(loss))
  claim every id: LossId {
    @withdrawn.has(id) == ((old @withdrawn).has(id) or (succeeds and id == loss))
  }

  if not @losses.has(loss) { fail Refusal.unknown }
  if not @is_searching(loss) { fail Refusal.settled }
  @withdrawn.add(loss)
}

pub fn Desk.reopen(edit self, loss: LossId) {
  claim every id: LossId {
    @withdrawn.has(id) == ((old @withdrawn).has(id) and id != loss)
  }

  _ = @withdrawn.swap_remove(loss)
}

// Stops one claim from keeping these items as near misses. If any isn't one, none is released.
pub fn Desk.release(edit self, loss_id: LossId, ids: [ItemId]) {
  spec was = old self
  claim succeeds
    == (was.losses.get(loss_id) is some(loss) and was.is_open(loss_id) and every id in ids {
      was.items.get(id) is some(item)
        and was.is_on_shelf(id)
        and possible.is_near_miss(loss, item, was.runs)
        and not was.hand_pairs.has((loss_id, id))
    })

  claim every pair: (LossId, ItemId) {
    @released.has(pair)
      == (was.released.has(pair) or (succeeds and pair.0 == loss_id and ids.has(pair.1)))
  }

  loss = @losses.get(loss_id) else fail Refusal.unknown
  if not @is_open(loss_id) { fail Refusal.settled }
  trail = pairing.follow(loss.journey, @runs)
  for id in ids {
    item = @items.get(id) else fail Refusal.unknown
    proof pairing.finds_near_misses(loss, item, @runs)
    if not @is_on_shelf(id) or @near_miss(loss, trail, item) is none { fail Refusal.not_near_miss }
  }

  for id in ids { @released.add((loss_id, id)) }
}

// Records that items have been disposed of. If any isn't on today's list, none of them is.
pub fn Desk.dispose(edit self, ids: [ItemId], today: Date) {
  spec was = old self
  claim succeeds == every id in ids { disposal.list(was, today).any(item => item.id == id) }
  claim if fails { identical(self, was) }
  claim every id: ItemId {
    @disposed.has(id) == (was.disposed.has(id) or (succeeds and ids.has(id)))
  }

  claim every id, _ in @disposed {
    was.disposed.has(id) or disposal.list(was, today).any(item => item.id == id)
  }

  listed = disposal.list(self, today)
  if not ids.all(id => listed.any(item => item.id == id)) { fail Refusal.not_due }
  for id in ids { @disposed[id] = today }
}
