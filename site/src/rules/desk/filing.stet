// Adding, correcting and removing the desk's records.
part of desk

// Adds a claim, or corrects the one that has its id.
pub fn Desk.put_loss(edit self, loss: Loss) {
  spec is_another = (old @losses).get(loss.id) is some(other) and other.stamp != loss.stamp
  claim fails == (is_another or (old @pickups).has(loss.id) or (old @removed_losses).has(loss.id))
  claim every id: LossId {
    @losses.get(id) == if succeeds and id == loss.id { some(loss) } else { (old @losses).get(id) }
  }

  match @presence_of_loss(loss.identity()) {
    :another => fail Refusal.unknown
    :removed => fail Refusal.settled
    :new | :same => if @pickups.has(loss.id) { fail Refusal.settled }
  }

  @losses[loss.id] = loss
}

// Adds an item, or corrects the one that has its id.
pub fn Desk.put_item(edit self, item: Item) {
  spec is_another = (old @items).get(item.id) is some(other) and other.stamp != item.stamp
  claim succeeds == (not is_another and (old self).is_on_shelf(item.id))
  claim every id: ItemId {
    @items.get(id) == if succeeds and id == item.id { some(item) } else { (old @items).get(id) }
  }

  match @presence_of_item(item.identity()) {
    :another => fail Refusal.unknown
    :removed => fail Refusal.settled
    :new | :same => if not @is_on_shelf(item.id) { fail Refusal.settled }
  }

  @items[item.id] = item
}

// A run replaces any that the same vehicle began at the same time, so a file can be loaded twice.
pub fn Desk.put_runs(edit self, runs: [Run]) {
  // A run that went missing from a loaded day would rule out its passengers.
  claim every run in runs { @runs.has(run) }
  claim every run in old @runs {
    @runs.has(run) or any other in runs {
      other.vehicle == run.vehicle and other.calls[0].at == run.calls[0].at
    }
  }

  // And one that nobody loaded would make a missing day look complete.
  claim every run in @runs { runs.has(run) or (old @runs).has(run) }

  replaced = Set.of(runs.map(run => (run.vehicle, run.starts())))
  @runs.retain(run => not replaced.has((run.vehicle, run.starts())))
  @runs.extend(runs)
}

// Removes the runs that start before a date, apart from the dates that an open claim needs.
pub fn Desk.remove_runs(edit self, before: Date) {
  claim @runs == old_runs.remaining(old self, before)

  @runs = old_runs.remaining(self, before)
}

// Removes the records that were finished before a date, and all that was decided about them. If
// they aren't the ones that the clerk has agreed to, none is removed.
pub fn Desk.remove_finished(edit self, before: Date, agreed: Finished) {
  claim succeeds == (finished.find(old self, before) == agreed)
  claim if succeeds {
    finished.is_removal(old self, self, before)
  } else {
    identical(self, old self)
  }

  going = finished.find(self, before)
  if going != agreed { fail Refusal.not_as_agreed }

  // Unlike swap_remove, retain keeps the order, which breaks ties in the lists.
  @losses.retain((id, _) => not going.losses.has(id))
  @pickups.retain((id, _) => not going.losses.has(id))
  @withdrawn.retain(id => not going.losses.has(id))
  @questions.retain(question => not going.losses.has(question.loss))
  @items.retain((id, _) => not going.items.has(id))
  @owners.retain((id, _) => not going.items.has(id))
  @disposed.retain((id, _) => not going.items.has(id))
  @rejected.retain(pair => not going.takes(pair))
  @released.retain(pair => not going.takes(pair))
  @hand_pairs.retain((pair, _) => not going.takes(pair))

  @removed_losses.extend(going.losses.keys())
  @removed_items.extend(going.items.keys())
  highest_loss = records.highest_number(records.loss_prefix, going.losses.keys())
  highest_item = records.highest_number(records.item_prefix, going.items.keys())
  @highest_removed_loss = max(@highest_removed_loss, highest_loss)
  @highest_removed_item = max(@highest_removed_item, highest_item)

  // Without these four steps, the proof takes several times as long.
  spec was = old self
  prove every id: LossId {
    @losses.get(id) == if going.losses.has(id) { none } else { was.losses.get(id) }
  }

  prove every id: LossId {
    @pickups.get(id) == if going.losses.has(id) { none } else { was.pickups.get(id) }
  }

  prove every id: ItemId {
    @items.get(id) == if going.items.has(id) { none } else { was.items.get(id) }
  }

  prove every id: ItemId {
    @owners.get(id) == if going.items.has(id) { none } else { was.owners.get(id) }
  }

  proof fewer_records_keep_secrets(was, @questions, @losses, @items, @hand_pairs)
}
