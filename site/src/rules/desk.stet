// All that the desk knows and has decided. Only the methods here can change it.
import json { Json }
import time { Date }
import unicode
import ./disposal
import ./finished { Finished }
import ./giveaways
import ./old_runs
import ./pairing { Miss, Trail }
import ./possible
import ./records { Identity, Item, ItemId, Loss, LossId, Topic }
import ./runs { Run }

pub type HoldingDays = Int where 1 <= it <= 3650, "Give from 1 to 3650 days."

// An item that has been promised to a claimant.
pub data Pickup { key item: ItemId, loss: LossId, issued: Date, collected: Date? = none }
pub Pickup is Json

// A question belongs to a claim and not to a pair, since one reply tells all its lookalikes apart.
pub data Question { loss: LossId, topic: Topic, text: Text, reply: Text? = none }
pub Question is Json

// The reason that a change is refused. The desk is then left as it was.
pub type Refusal =
  | not_possible
  | settled
  | gives_away(Text)
  | already_asked
  | not_due
  | not_near_miss
  | no_reason
  | not_as_agreed
  | out_of_date
  | unknown

pub type Desk {
  pub readonly losses: Map<LossId, Loss> = Map(),
  pub readonly items: Map<ItemId, Item> = Map(),
  pub readonly runs: List<Run> = [],
  pub readonly questions: List<Question> = [],
  pub readonly rejected: Set<(LossId, ItemId)> = Set(),
  // The near misses that the clerk has let go. This has no bearing on a pair that's possible.
  pub readonly released: Set<(LossId, ItemId)> = Set(),
  // The pairs that the clerk has made by hand, each with her reason.
  pub readonly hand_pairs: Map<(LossId, ItemId), Text> = Map(),
  pub readonly pickups: Map<LossId, Pickup> = Map(),
  owners: Map<ItemId, LossId> = Map(),
  pub readonly withdrawn: Set<LossId> = Set(),
  pub readonly disposed: Map<ItemId, Date> = Map(),
  pub holding_days: HoldingDays = 90,
  // A removed record's number may be on a notice or a tag, so new ones are numbered above these.
  pub readonly highest_removed_loss: u32 = 0,
  pub readonly highest_removed_item: u32 = 0,
  // An old file may still have a removed record's row, so its id is kept, and nothing else of it.
  pub readonly removed_losses: Set<LossId> = Set(),
  pub readonly removed_items: Set<ItemId> = Set(),
}
  claim every id, loss in @losses { loss.id == id }
  claim every id, item in @items { item.id == id }
  // An item has room for just one owner, and every pickup is for that owner.
  claim every id, pickup in @pickups { pickup.loss == id and @owners.get(pickup.item) == id }
  claim every item, owner in @owners { @pickups.get(owner)?.item == item }
  claim every item, _ in @disposed { not @owners.has(item) }
  // Nobody is promised an item that was found before their journey, even by a later correction.
  claim every _, pickup in @pickups {
    @items.get(pickup.item) is some(item)
      and @losses.get(pickup.loss) is some(loss)
      and item.found >= loss.journey.earliest
  }
  claim every _, reason in @hand_pairs { not is_blank(reason) }
  claim every id in @removed_losses { not @losses.has(id) }
  claim every id in @removed_items { not @items.has(id) }
  // The rest are about changes, and cover any method that's added later.
  // An item that has left the desk never comes back.
  claim every method {
    every id: ItemId {
      if has_left(id, old @pickups, old @disposed, old @removed_items) {
        has_left(id, @pickups, @disposed, @removed_items)
      }
    }
  }
  // An item that has been handed over stays with that claimant, until both are removed.
  claim every method except [remove_finished] {
    every id, pickup in old @pickups {
      if pickup.collected is not none { @pickups.get(id) == pickup }
    }
  }
  // A promise can't be moved to another person or thing by rewriting the records behind it.
  claim every method except [remove_finished] {
    every id, pickup in old @pickups {
      @losses.get(id) == (old @losses).get(id)
        and @items.get(pickup.item) == (old @items).get(pickup.item)
    }
  }
  // Nor can the clerk's reason for it be changed, before or after the handover.
  claim every method except [remove_finished] {
    every id, pickup in old @pickups {
      @hand_pairs.get((id, pickup.item)) == (old @hand_pairs).get((id, pickup.item))
    }
  }
  // Each of these decisions is changed only by the methods named, whose own claims say how.
  claim every method except [confirm, hand_over, cancel_pickup, remove_finished] {
    @pickups == old @pickups
  }
  claim every method except [reject, reconsider, cancel_pickup, pair_by_hand, remove_finished] {
    @rejected == old @rejected
  }
  claim every method except [pair_by_hand, remove_finished] {
    identical(@hand_pairs, old @hand_pairs)
  }
  claim every method except [release, remove_finished] { @released == old @released }
  claim every method except [withdraw, reopen, remove_finished] { @withdrawn == old @withdrawn }
  claim every method except [dispose, remove_finished] { @disposed == old @disposed }
  claim every method except [remove_finished] {
    @removed_losses == old @removed_losses and @removed_items == old @removed_items
  }
  // Records change only when they're added, corrected or removed.
  claim every method except [put_loss, remove_finished] { identical(@losses, old @losses) }
  claim every method except [put_item, remove_finished] { identical(@items, old @items) }
  claim every method except [put_runs, remove_runs] { identical(@runs, old @runs) }
  // What was meant for one record is never saved over another that has its id.
  claim every method {
    every id, was in old @losses {
      if @losses.get(id) is some(now) { now.stamp == was.stamp }
    }
  }
  claim every method {
    every id, was in old @items {
      if @items.get(id) is some(now) { now.stamp == was.stamp }
    }
  }
  // A question that has gone out stays on record, as it was worded, for as long as its claim does.
  claim every method except [remove_finished] {
    every i, was in old @questions {
      @questions.get(i) is some(now) and now.loss == was.loss and now.text == was.text
    }
  }
  // No question or decision, in any order, leaves a pair with a detail given away. A new or
  // corrected record can, and is taken all the same, since its owner may be waiting for it.
  // Removing runs can too, but only for a claim that isn't open.
  claim every method except [put_loss, put_item, put_runs, remove_runs] {
    if has_kept_secrets(old @questions, old @losses, old @items, old @runs) {
      has_kept_secrets(@questions, @losses, @items, @runs)
    }
  }
  // The same holds with near misses and hand pairs counted in, until she pairs another item.
  claim every method except [put_loss, put_item, put_runs, remove_runs, pair_by_hand] {
    if has_guarded_all(old @questions, old @losses, old @items, old @runs, old @hand_pairs) {
      has_guarded_all(@questions, @losses, @items, @runs, @hand_pairs)
    }
  }

pub Desk is Json

pub fn Desk.new() -> Desk { Desk {} }

// Each item goes to at most one claimant.
pub proof fn no_item_goes_to_two(desk: Desk) {
  claim every first, a in desk.pickups {
    every second, b in desk.pickups { first == second or a.item != b.item }
  }
}

// The desk knows that an item has been handed over or disposed of, even if its record is removed.
spec fn has_left(
  id: ItemId,
  pickups: Map<LossId, Pickup>,
  disposed: Map<ItemId, Date>,
  removed: Set<ItemId>,
) -> Bool {
  removed.has(id)
    or disposed.has(id)
    or any _, pickup in pickups { pickup.item == id and pickup.collected is not none }
}

// Only what's on the shelf is proposed, promised or put on the desk, so none of that can happen.
pub proof fn what_has_left_is_off_the_shelf(desk: Desk, id: ItemId) {
  claim if has_left(id, desk.pickups, desk.disposed, desk.removed_items) {
    not desk.is_on_shelf(id)
  }
}

pub fn Desk.owner_of(self, item: Str) -> read LossId? { @owners.get(item) }

// Whether this very record is on the desk, and not just one with its id.
pub fn Desk.has_loss(self, loss: Identity) -> Bool { @losses.get(loss.id)?.identity() == loss }
pub fn Desk.has_item(self, item: Identity) -> Bool { @items.get(item.id)?.identity() == item }

// Whether any id means another record here than it did on an earlier desk.
pub fn Desk.reuses_an_id_of(self, earlier: Desk) -> Bool {
  @losses.any((id, loss) => earlier.losses.get(id) is some(was) and was.stamp != loss.stamp)
    or @items.any((id, item) => earlier.items.get(id) is some(was) and was.stamp != item.stamp)
}

// Whether an item is still there to be claimed.
pub fn Desk.is_on_shelf(self, id: Str) -> Bool {
  claim result
    == (not @disposed.has(id)
      and not @removed_items.has(id)
      and every _, pickup in @pickups { pickup.item != id })

  not @owners.has(id) and not @disposed.has(id) and not @removed_items.has(id)
}

// Whether a claim is still in need of an item.
pub fn Desk.is_searching(self, id: Str) -> Bool { not @pickups.has(id) and not @withdrawn.has(id) }

// A claim stays open until its item is collected, since that may yet turn out to be the wrong one.
pub fn Desk.is_open(self, id: Str) -> Bool {
  @pickups.get(id)?.collected is none and not @withdrawn.has(id)
}

pub fn Desk.is_rejected(self, loss: LossId, item: ItemId) -> Bool { @rejected.has((loss, item)) }

pub fn Desk.questions_to(self, id: Str) -> List<Question> { @questions.filter(it => it.loss == id) }

// Returns the clerk's reason, if she has paired these two by hand.
pub fn Desk.reason_for(self, loss: LossId, item: ItemId) -> Text? { @hand_pairs.get((loss, item)) }

// The records or the clerk have paired the item with this claim, and she hasn't rejected that.
pub spec fn Desk.could_own(self, loss: Loss, item: Item) -> Bool {
  is_by_hand = @hand_pairs.has((loss.id, item.id)) and item.found >= loss.journey.earliest
  (possible.is_possible(loss, item, @runs) or is_by_hand) and not @rejected.has((loss.id, item.id))
}

// Whether two make a pair, rejected or not. `trail` is where the loss's journey leads.
pub fn Desk.is_pair(self, loss: Loss, trail: Trail, item: Item) -> Bool {
  pairing.judge(loss, trail, item).is_possible()
    or (item.found >= loss.journey.earliest and @hand_pairs.has((loss.id, item.id)))
}

// Returns the test that a near miss fails. One that's paired by hand is a near miss no longer.
pub fn Desk.near_miss(self, loss: Loss, trail: Trail, item: Item) -> Miss? {
  miss = try pairing.near_miss(loss, trail, item)
  if @hand_pairs.has((loss.id, item.id)) { none } else { miss }
}

// Returns the items that a question to a claimant is checked against, whatever the clerk has
// decided, since a rejection, a promise or a correction can be taken back.
pub fn Desk.guarded_items(self, loss: Loss) -> List<Item> {
  claim every item in result {
    @items.get(item.id) == item and is_guarded(loss, item, @runs, @hand_pairs)
  }

  claim every _, item in @items {
    if is_guarded(loss, item, @runs, @hand_pairs) { result.has(item) }
  }

  trail = pairing.follow(loss.journey, @runs)
  var guarded = List<Item>()
  for id, item in @items {
    invariant every it in guarded {
      @items.get(it.id) == it and is_guarded(loss, it, @runs, @hand_pairs)
    }

    invariant every done, it in @items {
      _rest.has(done) or not is_guarded(loss, it, @runs, @hand_pairs) or guarded.has(it)
    }

    proof pairing.judges_as_promised(loss, item, @runs)
    proof pairing.finds_near_misses(loss, item, @runs)
    is_possible = pairing.judge(loss, trail, item).is_possible()
    is_near_miss = pairing.near_miss(loss, trail, item) is not none
    if is_possible or is_near_miss or @hand_pairs.has((loss.id, id)) { guarded.push(item) }
  }

  guarded
}

spec fn is_guarded(
  loss: Loss,
  item: Item,
  runs: [Run],
  hand_pairs: Map<(LossId, ItemId), Text>,
) -> Bool {
  possible.is_possible(loss, item, runs)
    or possible.is_near_miss(loss, item, runs)
    or hand_pairs.has((loss.id, item.id))
}

// Returns the items on the shelf that could be a claimant's.
pub fn Desk.candidates(self, loss: Loss) -> List<Item> {
  claim every item in result {
    @items.get(item.id) == item and @is_on_shelf(item.id) and @could_own(loss, item)
  }

  claim every id, item in @items {
    if @is_on_shelf(id) and @could_own(loss, item) { result.has(item) }
  }

  trail = pairing.follow(loss.journey, @runs)
  prove every _, item in @items {
    pairing.judge(loss, trail, item).is_possible() == possible.is_possible(loss, item, @runs)
  } by {
    pairing.judges_as_promised(loss, item, @runs)
  }

  @items.values().filter(item => {
    @is_pair(loss, trail, item) and not @is_rejected(loss.id, item.id) and @is_on_shelf(item.id)
  })
}

// No question to a claimant has a detail of any item that the records pair with their claim.
spec fn has_kept_secrets(
  asked: [Question],
  losses: Map<LossId, Loss>,
  items: Map<ItemId, Item>,
  runs: [Run],
) -> Bool {
  every question in asked {
    every _, item in items {
      if losses.get(question.loss) is some(loss) and possible.is_possible(loss, item, runs) {
        giveaways.keeps_secrets(question.text, item)
      }
    }
  }
}

spec fn has_guarded_all(
  asked: [Question],
  losses: Map<LossId, Loss>,
  items: Map<ItemId, Item>,
  runs: [Run],
  hand_pairs: Map<(LossId, ItemId), Text>,
) -> Bool {
  every question in asked {
    every _, item in items {
      if losses.get(question.loss) is some(loss) and is_guarded(loss, item, runs, hand_pairs) {
        giveaways.keeps_secrets(question.text, item)
      }
    }
  }
}

// Taking questions and records away gives no detail away.
proof fn fewer_records_keep_secrets(
  was: Desk,
  asked: [Question],
  losses: Map<LossId, Loss>,
  items: Map<ItemId, Item>,
  hand_pairs: Map<(LossId, ItemId), Text>,
) {
  require every pair, _ in hand_pairs { was.hand_pairs.has(pair) }
  require every question in asked { was.questions.has(question) }
  require every id, loss in losses { was.losses.get(id) == loss }
  require every id, item in items { was.items.get(id) == item }
  claim if has_kept_secrets(was.questions, was.losses, was.items, was.runs) {
    has_kept_secrets(asked, losses, items, was.runs)
  }

  claim if has_guarded_all(was.questions, was.losses, was.items, was.runs, was.hand_pairs) {
    has_guarded_all(asked, losses, items, was.runs, hand_pairs)
  }

  // Without this step, only the longer search finds the proof.
  prove every _, loss in losses {
    every _, item in items {
      if is_guarded(loss, item, was.runs, hand_pairs) {
        is_guarded(loss, item, was.runs, was.hand_pairs)
      }
    }
  }
}

// Adds a claim, or corrects the one that has its id.
pub fn Desk.put_loss(edit self, loss: Loss) {
  spec is_another = (old @losses).get(loss.id) is some(other) and other.stamp != loss.stamp
  claim fails == (is_another or (old @pickups).has(loss.id) or (old @removed_losses).has(loss.id))
  claim every id: LossId {
    @losses.get(id) == if succeeds and id == loss.id { some(loss) } else { (old @losses).get(id) }
  }

  if @losses.has(loss.id) and not @has_loss(loss.identity()) { fail Refusal.unknown }
  if @pickups.has(loss.id) or @removed_losses.has(loss.id) { fail Refusal.settled }
  @losses[loss.id] = loss
}

// Adds an item, or corrects the one that has its id.
pub fn Desk.put_item(edit self, item: Item) {
  spec is_another = (old @items).get(item.id) is some(other) and other.stamp != item.stamp
  claim succeeds == (not is_another and (old self).is_on_shelf(item.id))
  claim every id: ItemId {
    @items.get(id) == if succeeds and id == item.id { some(item) } else { (old @items).get(id) }
  }

  if @items.has(item.id) and not @has_item(item.identity()) { fail Refusal.unknown }
  if not @is_on_shelf(item.id) { fail Refusal.settled }
  @items[item.id] = item
}

// A run replaces any that the same vehicle began at the same time, so a file can be loaded twice.
pub fn Desk.put_runs(edit self, runs: [Run]) {
  // A run that went missing from a loaded day would rule out its passengers.
  claim every run in runs { @runs.has(run) }
  claim every run in old @runs {
    @runs.has(run) or any other in runs {
      other.vehicle == run.vehicle and other.calls[0].at == run.calls[0].at
    }
  }

  // And one that nobody loaded would make a missing day look complete.
  claim every run in @runs { runs.has(run) or (old @runs).has(run) }

  replaced = Set.of(runs.map(run => (run.vehicle, run.starts())))
  @runs.retain(run => not replaced.has((run.vehicle, run.starts())))
  @runs.extend(runs)
}

// Removes the runs that start before a date, apart from the dates that an open claim needs.
pub fn Desk.remove_runs(edit self, before: Date) {
  claim @runs == old_runs.remaining(old self, before)

  @runs = old_runs.remaining(self, before)
}

// Removes the records that were finished before a date, and all that was decided about them. If
// they aren't the ones that the clerk has agreed to, none is removed.
pub fn Desk.remove_finished(edit self, before: Date, agreed: Finished) {
  claim succeeds == (finished.find(old self, before) == agreed)
  claim if succeeds {
    finished.is_removal(old self, self, before)
  } else {
    identical(self, old self)
  }

  going = finished.find(self, before)
  if going != agreed { fail Refusal.not_as_agreed }

  // Unlike swap_remove, retain keeps the order, which breaks ties in the lists.
  @losses.retain((id, _) => not going.losses.has(id))
  @pickups.retain((id, _) => not going.losses.has(id))
  @withdrawn.retain(id => not going.losses.has(id))
  @questions.retain(question => not going.losses.has(question.loss))
  @items.retain((id, _) => not going.items.has(id))
  @owners.retain((id, _) => not going.items.has(id))
  @disposed.retain((id, _) => not going.items.has(id))
  @rejected.retain(pair => not going.takes(pair))
  @released.retain(pair => not going.takes(pair))
  @hand_pairs.retain((pair, _) => not going.takes(pair))

  @removed_losses.extend(going.losses.keys())
  @removed_items.extend(going.items.keys())
  highest_loss = records.highest_number(records.loss_prefix, going.losses.keys())
  highest_item = records.highest_number(records.item_prefix, going.items.keys())
  @highest_removed_loss = max(@highest_removed_loss, highest_loss)
  @highest_removed_item = max(@highest_removed_item, highest_item)

  // Without these four steps, the proof takes several times as long.
  spec was = old self
  prove every id: LossId {
    @losses.get(id) == if going.losses.has(id) { none } else { was.losses.get(id) }
  }

  prove every id: LossId {
    @pickups.get(id) == if going.losses.has(id) { none } else { was.pickups.get(id) }
  }

  prove every id: ItemId {
    @items.get(id) == if going.items.has(id) { none } else { was.items.get(id) }
  }

  prove every id: ItemId {
    @owners.get(id) == if going.items.has(id) { none } else { was.owners.get(id) }
  }

  proof fewer_records_keep_secrets(was, @questions, @losses, @items, @hand_pairs)
}

// Promises an item to a claimant.
pub fn Desk.confirm(edit self, loss_id: LossId, item_id: ItemId, today: Date) {
  spec was = old self
  claim succeeds
    == (was.losses.get(loss_id) is some(loss)
      and was.items.get(item_id) is some(item)
      and was.is_searching(loss_id)
      and was.is_on_shelf(item_id)
      and was.could_own(loss, item))
  claim if fails { identical(self, was) }
  claim if succeeds {
    @pickups.get(loss_id) == Pickup { item: item_id, loss: loss_id, issued: today }
  }

  // Nothing is promised against the records without the clerk's reason.
  claim if succeeds and @losses.get(loss_id) is some(loss) and @items.get(item_id) is some(item) {
    possible.is_possible(loss, item, @runs) or @reason_for(loss_id, item_id) is not none
  }

  claim every id, pickup in was.pickups { @pickups.get(id) == pickup }
  claim every id, _ in @pickups { id == loss_id or was.pickups.has(id) }

  loss = @losses.get(loss_id) else fail Refusal.unknown
  if not @is_searching(loss_id) or not @is_on_shelf(item_id) { fail Refusal.settled }
  if not @candidates(loss).any(item => item.id == item_id) { fail Refusal.not_possible }
  @pickups[loss_id] = Pickup { item: item_id, loss: loss_id, issued: today }
  @owners[item_id] = loss_id
}

pub fn Desk.reject(edit self, loss: LossId, item: ItemId) {
  spec is_known = (old @losses).has(loss) and (old @items).has(item)
  claim fails == (not is_known or (old @pickups).has(loss) or (old @withdrawn).has(loss))
  claim every pair: (LossId, ItemId) {
    @rejected.has(pair) == ((old @rejected).has(pair) or (succeeds and pair == (loss, item)))
  }

  if not @losses.has(loss) or not @items.has(item) { fail Refusal.unknown }
  if not @is_searching(loss) { fail Refusal.settled }
  @rejected.add((loss, item))
}

pub fn Desk.reconsider(edit self, loss: LossId, item: ItemId) {
  claim every pair: (LossId, ItemId) {
    @rejected.has(pair) == ((old @rejected).has(pair) and pair != (loss, item))
  }

  _ = @rejected.swap_remove((loss, item))
}

fn is_blank(reason: Str) -> Bool { unicode.trim(reason).is_empty() }

// Pairs an item with a claim whatever tests it fails, unless it was found before the journey.
pub fn Desk.pair_by_hand(edit self, loss_id: LossId, item_id: ItemId, reason: Text) {
  spec was = old self
  spec paired = (loss_id, item_id)
  claim succeeds
    == (was.losses.get(loss_id) is some(loss)
      and was.items.get(item_id) is some(item)
      and was.is_searching(loss_id)
      and was.is_on_shelf(item_id)
      and item.found >= loss.journey.earliest
      and not is_blank(reason))
  claim if fails { identical(self, was) }
  claim every pair: (LossId, ItemId) {
    if succeeds and pair == paired {
      @hand_pairs.get(pair) == reason and not @rejected.has(pair)
    } else {
      @hand_pairs.get(pair) == was.hand_pairs.get(pair)
        and @rejected.has(pair) == was.rejected.has(pair)
    }
  }

  loss = @losses.get(loss_id) else fail Refusal.unknown
  item = @items.get(item_id) else fail Refusal.unknown
  if not @is_searching(loss_id) or not @is_on_shelf(item_id) { fail Refusal.settled }
  if item.found < loss.journey.earliest { fail Refusal.not_possible }
  if is_blank(reason) { fail Refusal.no_reason }
  @hand_pairs[(loss_id, item_id)] = reason
  _ = @rejected.swap_remove((loss_id, item_id))
}

// Records a question to a claimant, which the clerk may have reworded.
pub fn Desk.ask(edit self, loss_id: LossId, topic: Topic, text: Text) {
  spec was = old self
  claim succeeds
    == (was.losses.get(loss_id) is some(loss)
      and was.is_searching(loss_id)
      and not was.questions.any(it => it.loss == loss_id and it.topic == topic)
      and giveaways.giveaway(text, was.guarded_items(loss)) is none)
  claim if succeeds {
    was.losses.get(loss_id) is some(loss)
      and (every item in was.guarded_items(loss) { giveaways.keeps_secrets(text, item) })
      and @questions == was.questions + [Question { loss: loss_id, topic, text }]
  }

  claim if fails { identical(self, was) }

  loss = @losses.get(loss_id) else fail Refusal.unknown
  if not @is_searching(loss_id) { fail Refusal.settled }
  if @questions_to(loss_id).any(it => it.topic == topic) { fail Refusal.already_asked }
  if giveaways.giveaway(text, @guarded_items(loss)) is some(secret) {
    fail Refusal.gives_away(secret)
  }

  @questions.push(Question { loss: loss_id, topic, text })
}

pub fn Desk.record_reply(edit self, loss: LossId, topic: Topic, reply: Text) {
  // A reply goes to no one else's question, where it would vouch for the wrong claimant.
  claim succeeds == (old @questions).any(it => it.loss == loss and it.topic == topic)
  claim every i, was in old @questions {
    @questions.get(i) == was
      or (was.loss == loss
        and was.topic == topic
        and @questions.get(i) == Question { ..was, reply })
  }

  claim if succeeds { @questions.any(it => it.loss == loss and it.reply == reply) }

  at = @questions.find_where(it => it.loss == loss and it.topic == topic) else fail Refusal.unknown
  @questions[at].reply = reply
}

pub fn Desk.hand_over(edit self, loss: LossId, today: Date) {
  claim succeeds == ((old @pickups).get(loss) is some(pickup) and pickup.collected is none)
  claim if fails { identical(self, old self) }
  claim every id: LossId {
    was = (old @pickups).get(id)
    @pickups.get(id)
      == if succeeds and id == loss and was is some(pickup) {
        some(Pickup { ..pickup, collected: today })
      } else {
        was
      }
  }

  edit pickup = @pickups.get(loss) else fail Refusal.unknown
  if pickup.collected is not none { fail Refusal.settled }
  pickup.collected = today
}

// The item turned out not to be theirs. It goes back on the shelf, and the claim back in the queue.
pub fn Desk.cancel_pickup(edit self, loss: LossId) {
  claim succeeds == ((old @pickups).get(loss) is some(pickup) and pickup.collected is none)
  claim if fails { identical(self, old self) } else { not @pickups.has(loss) }
  claim every id: LossId { id == loss or @pickups.get(id) == (old @pickups).get(id) }
  claim every pair in @rejected {
    (old @rejected).has(pair) or (pair.0 == loss and (old @pickups).get(loss)?.item == pair.1)
  }

  pickup = @pickups.get(loss) else fail Refusal.unknown
  if pickup.collected is not none { fail Refusal.settled }
  @rejected.add((loss, pickup.item))
  _ = @owners.swap_remove(pickup.item)
  _ = @pickups.swap_remove(loss)
}

pub fn Desk.withdraw(edit self, loss: LossId) {
  claim fails
    == (not (old @losses).has(loss) or (old @pickups).has(loss) or (old @withdrawn).has(loss))
  claim every id: LossId {
    @withdrawn.has(id) == ((old @withdrawn).has(id) or (succeeds and id == loss))
  }

  if not @losses.has(loss) { fail Refusal.unknown }
  if not @is_searching(loss) { fail Refusal.settled }
  @withdrawn.add(loss)
}

pub fn Desk.reopen(edit self, loss: LossId) {
  claim every id: LossId {
    @withdrawn.has(id) == ((old @withdrawn).has(id) and id != loss)
  }

  _ = @withdrawn.swap_remove(loss)
}

// Stops one claim from keeping these items as near misses. If any isn't one, none is released.
pub fn Desk.release(edit self, loss_id: LossId, ids: [ItemId]) {
  spec was = old self
  claim succeeds
    == (was.losses.get(loss_id) is some(loss) and was.is_open(loss_id) and every id in ids {
      was.items.get(id) is some(item)
        and was.is_on_shelf(id)
        and possible.is_near_miss(loss, item, was.runs)
        and not was.hand_pairs.has((loss_id, id))
    })

  claim every pair: (LossId, ItemId) {
    @released.has(pair)
      == (was.released.has(pair) or (succeeds and pair.0 == loss_id and ids.has(pair.1)))
  }

  loss = @losses.get(loss_id) else fail Refusal.unknown
  if not @is_open(loss_id) { fail Refusal.settled }
  trail = pairing.follow(loss.journey, @runs)
  for id in ids {
    item = @items.get(id) else fail Refusal.unknown
    proof pairing.finds_near_misses(loss, item, @runs)
    if not @is_on_shelf(id) or @near_miss(loss, trail, item) is none { fail Refusal.not_near_miss }
  }

  for id in ids { @released.add((loss_id, id)) }
}

// Records that items have been disposed of. If any isn't on today's list, none of them is.
pub fn Desk.dispose(edit self, ids: [ItemId], today: Date) {
  spec was = old self
  claim succeeds == every id in ids { disposal.list(was, today).any(item => item.id == id) }
  claim if fails { identical(self, was) }
  claim every id: ItemId {
    @disposed.has(id) == (was.disposed.has(id) or (succeeds and ids.has(id)))
  }

  claim every id, _ in @disposed {
    was.disposed.has(id) or disposal.list(was, today).any(item => item.id == id)
  }

  listed = disposal.list(self, today)
  if not ids.all(id => listed.any(item => item.id == id)) { fail Refusal.not_due }
  for id in ids { @disposed[id] = today }
}
