// The letter that tells a claimant where to collect their item.
import time
import ./desk { Desk, Pickup }
import ./minutes
import ./records { Loss }

pub data Notice { pickup: Pickup, loss: Loss }

// Returns a notice for each item that's waiting to be collected, the oldest first.
pub fn waiting(desk: Desk) -> List<Notice> {
  // A notice is addressed to the one claimant who was promised its item.
  claim every notice in result {
    desk.pickups.get(notice.loss.id) == notice.pickup
      and desk.losses.get(notice.loss.id) == notice.loss
      and notice.pickup.collected is none
  }

  // Nobody who was promised an item goes without a notice.
  claim every _, pickup in desk.pickups {
    pickup.collected is not none or result.any(notice => notice.pickup == pickup)
  }

  all(desk).filter(notice => notice.pickup.collected is none).sorted_by(it => it.pickup.issued)
}

pub fn collected(desk: Desk) -> List<Notice> {
  all(desk).filter(notice => notice.pickup.collected is not none).reversed()
}

fn all(desk: Desk) -> List<Notice> {
  desk.pickups.values().map(pickup => {
    Notice { pickup, loss: desk.losses.get(pickup.loss) else panic("every pickup has its claim") }
  })
}

// A notice knows nothing about the item but its number, so its details can be asked at the counter.
pub fn Notice.paragraphs(self) -> List<Text> {
  lost_on = minutes.date_of(@loss.journey.earliest)
  [
    "Dear {@loss.name},",
    "We believe that we have the {@loss.look.kind.noun} that you lost on {finnish(lost_on)}.",
    "Please bring this notice and proof of identity to the lost property desk, and ask for item {@pickup.item}.",
    "Claim {@loss.id}, notice issued {finnish(@pickup.issued)}.",
  ]
}

pub fn Notice.letter(self) -> Text { @paragraphs().join("\n\n") }

fn finnish(date: time.Date) -> Text { "{date.day}.{date.month}.{date.year}" }
