// What has been done outside the page, and stays done whatever the desk says afterward.
import ./desk { Desk }
import ./records { ItemId }

pub type Deed = handover(ItemId) | disposal | question

// Returns a deed that the desk has on record now, and would forget by going back to `earlier`.
pub fn forgotten(now: Desk, earlier: Desk) -> Deed? {
  claim (result is none) == remembers(now, earlier)

  for id, pickup in now.pickups {
    if pickup.collected is not none and earlier.pickups.get(id) != pickup {
      return :handover(pickup.item)
    }
  }

  if now.disposed.any((id, _) => not earlier.disposed.has(id)) { return :disposal }
  for sent in now.questions {
    if not earlier.questions_to(sent.loss).any(it => it.text == sent.text) { return :question }
  }

  none
}

// Whatever has left the desk is still gone, to the same person, and each question is still there.
spec fn remembers(now: Desk, earlier: Desk) -> Bool {
  (every id, pickup in now.pickups {
    pickup.collected is none or earlier.pickups.get(id) == pickup
  })
    and (every id, _ in now.disposed { earlier.disposed.has(id) })
    and every sent in now.questions {
      any kept in earlier.questions { kept.loss == sent.loss and kept.text == sent.text }
    }
}
