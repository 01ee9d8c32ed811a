// What the desk's claims mean by keeping a detail secret. This is all for proofs, and never runs.
//
// There are two rules, and neither covers the other. The one about guarded items takes in more
// items, but pairing by hand can break it. The one about possible items holds through that too.
part of desk

// The items that a question is checked against: possible ones, near misses and hand pairs.
spec fn is_guarded(
  loss: Loss,
  item: Item,
  runs: [Run],
  hand_pairs: Map<(LossId, ItemId), Text>,
) -> Bool {
  possible.is_possible(loss, item, runs)
    or possible.is_near_miss(loss, item, runs)
    or hand_pairs.has((loss.id, item.id))
}

// No question to a claimant has a detail of any item that the records pair with their claim.
spec fn keeps_possible_items_secret(
  asked: [Question],
  losses: Map<LossId, Loss>,
  items: Map<ItemId, Item>,
  runs: [Run],
) -> Bool {
  every question in asked {
    every _, item in items {
      if losses.get(question.loss) is some(loss) and possible.is_possible(loss, item, runs) {
        giveaways.keeps_secrets(question.text, item)
      }
    }
  }
}

// Nor has any a detail of a near miss or a hand pair.
spec fn keeps_guarded_items_secret(
  asked: [Question],
  losses: Map<LossId, Loss>,
  items: Map<ItemId, Item>,
  runs: [Run],
  hand_pairs: Map<(LossId, ItemId), Text>,
) -> Bool {
  every question in asked {
    every _, item in items {
      if losses.get(question.loss) is some(loss) and is_guarded(loss, item, runs, hand_pairs) {
        giveaways.keeps_secrets(question.text, item)
      }
    }
  }
}

// Taking questions and records away gives no detail away.
proof fn fewer_records_keep_secrets(
  was: Desk,
  asked: [Question],
  losses: Map<LossId, Loss>,
  items: Map<ItemId, Item>,
  hand_pairs: Map<(LossId, ItemId), Text>,
) {
  require every pair, _ in hand_pairs { was.hand_pairs.has(pair) }
  require every question in asked { was.questions.has(question) }
  require every id, loss in losses { was.losses.get(id) == loss }
  require every id, item in items { was.items.get(id) == item }
  claim if keeps_possible_items_secret(was.questions, was.losses, was.items, was.runs) {
    keeps_possible_items_secret(asked, losses, items, was.runs)
  }

  claim if keeps_guarded_items_secret(
    was.questions, was.losses, was.items, was.runs, was.hand_pairs,
  ) {
    keeps_guarded_items_secret(asked, losses, items, was.runs, hand_pairs)
  }

  // Without this step, only the longer search finds the proof.
  prove every _, loss in losses {
    every _, item in items {
      if is_guarded(loss, item, was.runs, hand_pairs) {
        is_guarded(loss, item, was.runs, was.hand_pairs)
      }
    }
  }
}
