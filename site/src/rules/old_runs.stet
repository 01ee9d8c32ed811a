// Which runs can be removed to make room. They go by whole dates, since a day that was left with
// some of its runs would look complete, and rule out the passengers of the others.
import time { Date }
import ./desk { Desk }
import ./minutes
import ./pairing
import ./possible
import ./records { Item, Loss }
import ./runs { Journey, Run }

fn date_of(run: Run) -> Int { run.starts() / minutes.day }

// Returns the runs that stay when those that start before a date are removed.
pub fn remaining(desk: Desk, before: Date) -> List<Run> {
  claim lacks_whole_dates(result, desk.runs)
  claim every run in desk.runs {
    if run.calls[0].at >= before.day_number() * 24 * 60 { result.has(run) }
  }

  claim every id, loss in desk.losses {
    if desk.is_open(id) { has_all_for(loss.journey, result, desk.runs) }
  }

  (needed, first_day) = (needed_dates(desk), before.day_number())
  desk.runs.filter(run => date_of(run) >= first_day or needed.has(date_of(run)))
}

fn needed_dates(desk: Desk) -> Set<Int> {
  claim every id, loss in desk.losses {
    every run in desk.runs {
      if desk.is_open(id) and possible.tells_of(loss.journey, run) { result.has(date_of(run)) }
    }
  }

  open = desk.losses.values().filter(loss => desk.is_open(loss.id))
  Set.of(
    desk.runs.filter(run => open.any(loss => pairing.bears_on(loss.journey, run))).map(date_of)
  )
}

// Of the runs before a date, how many would go, and how many would be kept for open claims.
pub data Tally { going: Int, kept: Int }

pub fn tally(desk: Desk, before: Date) -> Tally {
  left = remaining(desk, before)
  Tally {
    going: desk.runs.size - left.size,
    kept: left.count(run => date_of(run) < before.day_number()),
  }
}

spec fn lacks_whole_dates(left: [Run], all: [Run]) -> Bool {
  every kept in left {
    all.has(kept) and every run in all {
      if run.calls[0].at / (24 * 60) == kept.calls[0].at / (24 * 60) { left.has(run) }
    }
  }
}

spec fn has_all_for(journey: Journey, left: [Run], all: [Run]) -> Bool {
  every run in all {
    if possible.tells_of(journey, run) { left.has(run) }
  }
}

// An open claim has the same pairs and near misses afterward, even among items that come in later.
pub proof fn open_claims_are_unchanged(desk: Desk, before: Date, loss: Loss, item: Item) {
  require desk.losses.get(loss.id) == loss and desk.is_open(loss.id)
  claim is_judged_alike(loss, item, remaining(desk, before), desk.runs)

  other_runs_tell_nothing(loss, item, remaining(desk, before), desk.runs)
}

spec fn is_judged_alike(loss: Loss, item: Item, left: [Run], all: [Run]) -> Bool {
  possible.is_possible(loss, item, left) == possible.is_possible(loss, item, all)
    and possible.is_near_miss(loss, item, left) == possible.is_near_miss(loss, item, all)
}

proof fn other_runs_tell_nothing(loss: Loss, item: Item, left: [Run], all: [Run]) {
  require every run in left { all.has(run) }
  require has_all_for(loss.journey, left, all)
  claim is_judged_alike(loss, item, left, all)

  journey = loss.journey
  prove possible.could_have_carried(journey, item, left)
    == possible.could_have_carried(journey, item, all)
  prove (any run in left { possible.fits(journey, run) })
    == (any run in all { possible.fits(journey, run) })
  prove possible.has_day(left, item.vehicle, journey.earliest - 2 * 60)
    == possible.has_day(all, item.vehicle, journey.earliest - 2 * 60)
  prove possible.has_day(left, item.vehicle, journey.earliest)
    == possible.has_day(all, item.vehicle, journey.earliest)
  prove possible.has_day(left, item.vehicle, journey.latest)
    == possible.has_day(all, item.vehicle, journey.latest)
}

// No claim loses a pair, whether or not it's on the desk yet. A window is a day at most, and a run
// is taken to last two hours at most.
pub proof fn no_claim_loses_a_pair(desk: Desk, before: Date, loss: Loss, item: Item) {
  require loss.journey.latest - loss.journey.earliest <= 24 * 60 and are_short(desk.runs)
  require possible.is_possible(loss, item, desk.runs)
  claim possible.is_possible(loss, item, remaining(desk, before))

  a_removed_ride_leaves_a_gap(loss, item, remaining(desk, before), desk.runs)
}

spec fn are_short(runs: [Run]) -> Bool {
  every run in runs {
    every i in 0..run.calls.size {
      run.calls[0].at <= run.calls[i].at <= run.calls[0].at + 2 * 60
    }
  }
}

proof fn a_removed_ride_leaves_a_gap(loss: Loss, item: Item, left: [Run], all: [Run]) {
  require loss.journey.latest - loss.journey.earliest <= 24 * 60 and are_short(all)
  require lacks_whole_dates(left, all) and possible.is_possible(loss, item, all)
  claim possible.is_possible(loss, item, left)

  prove every run in all {
    if possible.fits(loss.journey, run) and possible.has_days(left, run.vehicle, loss.journey) {
      left.has(run)
    }
  }
}

// Even a longer run can't cost an owner their item, since the pair is then left as a near miss.
pub proof fn no_pair_is_let_go(desk: Desk, before: Date, loss: Loss, item: Item) {
  require possible.is_possible(loss, item, desk.runs)

  spec left = remaining(desk, before)
  claim possible.is_possible(loss, item, left) or possible.is_near_miss(loss, item, left)
}
