// All that the desk knows and has decided. Only this module's methods can change it.
//
// This file has the type and the rules that it always keeps. The methods are in desk/.
import json { Json }
import time { Date }
import unicode
import ./disposal
import ./finished { Finished }
import ./giveaways
import ./old_runs
import ./pairing { Miss, Trail }
import ./possible
import ./records { Identity, Item, ItemId, Loss, LossId, Topic }
import ./runs { Run }

part desk/queries, desk/identity, desk/filing, desk/decisions, desk/secrets

pub type HoldingDays = Int where 1 <= it <= 3650, "Give from 1 to 3650 days."

// An item that has been promised to a claimant.
pub data Pickup { key item: ItemId, loss: LossId, issued: Date, collected: Date? = none }
pub Pickup is Json

// A question belongs to a claim and not to a pair, since one reply tells all its lookalikes apart.
pub data Question { loss: LossId, topic: Topic, text: Text, reply: Text? = none }
pub Question is Json

// The reason that a change is refused. The desk is then left as it was.
pub type Refusal =
  | not_possible
  | settled
  | gives_away(Text)
  | already_asked
  | not_due
  | not_near_miss
  | no_reason
  | not_as_agreed
  | out_of_date
  | unknown

pub type Desk {
  pub readonly losses: Map<LossId, Loss> = Map(),
  pub readonly items: Map<ItemId, Item> = Map(),
  pub readonly runs: List<Run> = [],
  pub readonly questions: List<Question> = [],
  pub readonly rejected: Set<(LossId, ItemId)> = Set(),
  // The near misses that the clerk has let go. This has no bearing on a pair that's possible.
  pub readonly released: Set<(LossId, ItemId)> = Set(),
  // The pairs that the clerk has made by hand, each with her reason.
  pub readonly hand_pairs: Map<(LossId, ItemId), Text> = Map(),
  pub readonly pickups: Map<LossId, Pickup> = Map(),
  owners: Map<ItemId, LossId> = Map(),
  pub readonly withdrawn: Set<LossId> = Set(),
  pub readonly disposed: Map<ItemId, Date> = Map(),
  pub holding_days: HoldingDays = 90,
  // A removed record's number may be on a notice or a tag, so new ones are numbered above these.
  pub readonly highest_removed_loss: u32 = 0,
  pub readonly highest_removed_item: u32 = 0,
  // An old file may still have a removed record's row, so its id is kept, and nothing else of it.
  pub readonly removed_losses: Set<LossId> = Set(),
  pub readonly removed_items: Set<ItemId> = Set(),
}
  claim every id, loss in @losses { loss.id == id }
  claim every id, item in @items { item.id == id }
  // An item has room for just one owner, and every pickup is for that owner.
  claim every id, pickup in @pickups { pickup.loss == id and @owners.get(pickup.item) == id }
  claim every item, owner in @owners { @pickups.get(owner)?.item == item }
  claim every item, _ in @disposed { not @owners.has(item) }
  // Nobody is promised an item that was found before their journey, even by a later correction.
  claim every _, pickup in @pickups {
    @items.get(pickup.item) is some(item)
      and @losses.get(pickup.loss) is some(loss)
      and item.found >= loss.journey.earliest
  }
  claim every _, reason in @hand_pairs { not is_blank(reason) }
  claim every id in @removed_losses { not @losses.has(id) }
  claim every id in @removed_items { not @items.has(id) }
  // The rest are about changes, and cover any method that's added later.
  // An item that has left the desk never comes back.
  claim every method {
    every id: ItemId {
      if has_left(id, old @pickups, old @disposed, old @removed_items) {
        has_left(id, @pickups, @disposed, @removed_items)
      }
    }
  }
  // An item that has been handed over stays with that claimant, until both are removed.
  claim every method except [remove_finished] {
    every id, pickup in old @pickups {
      if pickup.collected is not none { @pickups.get(id) == pickup }
    }
  }
  // A promise can't be moved to another person or thing by rewriting the records behind it.
  claim every method except [remove_finished] {
    every id, pickup in old @pickups {
      @losses.get(id) == (old @losses).get(id)
        and @items.get(pickup.item) == (old @items).get(pickup.item)
    }
  }
  // Nor can the clerk's reason for it be changed, before or after the handover.
  claim every method except [remove_finished] {
    every id, pickup in old @pickups {
      @hand_pairs.get((id, pickup.item)) == (old @hand_pairs).get((id, pickup.item))
    }
  }
  // Each of these decisions is changed only by the methods named, whose own claims say how.
  claim every method except [confirm, hand_over, cancel_pickup, remove_finished] {
    @pickups == old @pickups
  }
  claim every method except [reject, reconsider, cancel_pickup, pair_by_hand, remove_finished] {
    @rejected == old @rejected
  }
  claim every method except [pair_by_hand, remove_finished] {
    identical(@hand_pairs, old @hand_pairs)
  }
  claim every method except [release, remove_finished] { @released == old @released }
  claim every method except [withdraw, reopen, remove_finished] { @withdrawn == old @withdrawn }
  claim every method except [dispose, remove_finished] { @disposed == old @disposed }
  claim every method except [remove_finished] {
    @removed_losses == old @removed_losses and @removed_items == old @removed_items
  }
  // Records change only when they're added, corrected or removed.
  claim every method except [put_loss, remove_finished] { identical(@losses, old @losses) }
  claim every method except [put_item, remove_finished] { identical(@items, old @items) }
  claim every method except [put_runs, remove_runs] { identical(@runs, old @runs) }
  // What was meant for one record is never saved over another that has its id.
  claim every method {
    every id, was in old @losses {
      if @losses.get(id) is some(now) { now.stamp == was.stamp }
    }
  }
  claim every method {
    every id, was in old @items {
      if @items.get(id) is some(now) { now.stamp == was.stamp }
    }
  }
  // A question that has gone out stays on record, as it was worded, for as long as its claim does.
  claim every method except [remove_finished] {
    every i, was in old @questions {
      @questions.get(i) is some(now) and now.loss == was.loss and now.text == was.text
    }
  }
  // No question or decision, in any order, leaves a pair with a detail given away. A new or
  // corrected record can, and is taken all the same, since its owner may be waiting for it.
  // Removing runs can too, but only for a claim that isn't open.
  claim every method except [put_loss, put_item, put_runs, remove_runs] {
    if keeps_possible_items_secret(old @questions, old @losses, old @items, old @runs) {
      keeps_possible_items_secret(@questions, @losses, @items, @runs)
    }
  }
  // The same holds with near misses and hand pairs counted in, until she pairs another item.
  claim every method except [put_loss, put_item, put_runs, remove_runs, pair_by_hand] {
    if keeps_guarded_items_secret(
      old @questions,
      old @losses,
      old @items,
      old @runs,
      old @hand_pairs,
    ) {
      keeps_guarded_items_secret(@questions, @losses, @items, @runs, @hand_pairs)
    }
  }

pub Desk is Json

pub fn Desk.new() -> Desk { Desk {} }

// Each item goes to at most one claimant.
pub proof fn no_item_goes_to_two(desk: Desk) {
  claim every first, a in desk.pickups {
    every second, b in desk.pickups { first == second or a.item != b.item }
  }
}

// The desk knows that an item has been handed over or disposed of, even if its record is removed.
spec fn has_left(
  id: ItemId,
  pickups: Map<LossId, Pickup>,
  disposed: Map<ItemId, Date>,
  removed: Set<ItemId>,
) -> Bool {
  removed.has(id)
    or disposed.has(id)
    or any _, pickup in pickups { pickup.item == id and pickup.collected is not none }
}

// Only what's on the shelf is proposed, promised or put on the desk, so none of that can happen.
pub proof fn what_has_left_is_off_the_shelf(desk: Desk, id: ItemId) {
  claim if has_left(id, desk.pickups, desk.disposed, desk.removed_items) {
    not desk.is_on_shelf(id)
  }
}

fn is_blank(reason: Str) -> Bool { unicode.trim(reason).is_empty() }
