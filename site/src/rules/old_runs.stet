// Which runs can be removed to make room. They go by whole dates, since a day that was left with
// some of its runs would look complete, and rule out the passengers of the others.
import time { Date }
import ./desk { Desk }
import ./minutes
import ./pairing
import ./runs { Run }

fn date_of(run: Run) -> Int { run.starts() / minutes.day }

// Returns the runs that stay when those that start before a date are removed.
pub fn remaining(desk: Desk, before: Date) -> List<Run> {
  (needed, first_day) = (needed_dates(desk), before.day_number())
  desk.runs.filter(run => date_of(run) >= first_day or needed.has(date_of(run)))
}

fn needed_dates(desk: Desk) -> Set<Int> {
  open = desk.losses.values().filter(loss => desk.is_open(loss.id))
  Set.of(
    desk.runs.filter(run => open.any(loss => pairing.bears_on(loss.journey, run))).map(date_of)
  )
}

// Of the runs before a date, how many would go, and how many would be kept for open claims.
pub data Tally { going: Int, kept: Int }

pub fn tally(desk: Desk, before: Date) -> Tally {
  left = remaining(desk, before)
  Tally {
    going: desk.runs.size - left.size,
    kept: left.count(run => date_of(run) < before.day_number()),
  }
}
