// What the vehicles did, and which of their runs could have carried a passenger.
import json { Json }
import text_search
import ./minutes { Minute }

pub data Call { stop: Text, at: Minute }
pub Call is Json

// One trip of one vehicle, from one end of a line to the other.
pub data Run { vehicle: Text, line: Text, calls: List<Call> }
  where calls.size >= 2 and every i in 1..calls.size { calls[i - 1].at <= calls[i].at }

pub Run is Json

pub fn Run.starts(self) -> Minute { @calls[0].at }
pub fn Run.ends(self) -> Minute { @calls[@calls.size - 1].at }

// A vehicle can't begin two runs at once, so this tells a run from all others.
pub fn Run.name(self) -> Text {
  "tram {@vehicle} at {minutes.clock(@starts())} on {minutes.date_of(@starts())}"
}

// A journey as the passenger remembers it. They boarded some time from `earliest` to `latest`, and
// whatever they've forgotten is left empty.
pub data Journey { line: Text, from: Text, to: Text, earliest: Minute, latest: Minute }
  where earliest <= latest

pub Journey is Json

// The part of a run that a passenger could have ridden, by the positions of two of its calls.
pub data Ride { run: Run, boards: Size, leaves: Size } where boards < leaves < run.calls.size

pub fn Ride.boarding(self) -> Call { @run.calls[@boards] }
pub fn Ride.leaving(self) -> Call { @run.calls[@leaves] }

// Names of stops and lines are typed by hand, so "toolon tori" is Töölön tori.
fn is_same_name(a: Str, b: Str) -> Bool { a == b or text_search.fold(a) == text_search.fold(b) }

fn allows(remembered: Str, actual: Str) -> Bool {
  claim result == (remembered == "" or text_search.fold(remembered) == text_search.fold(actual))

  remembered.is_empty() or is_same_name(remembered, actual)
}

// Whether riding a run from one call to another agrees with all that the passenger remembers.
pub spec fn Journey.agrees(self, run: Run, boards: Int, leaves: Int) -> Bool {
  0 <= boards < leaves < run.calls.size
    and @earliest <= run.calls[boards].at <= @latest
    and allows(@line, run.line)
    and allows(@from, run.calls[boards].stop)
    and allows(@to, run.calls[leaves].stop)
}

// Returns the earliest ride on this run that agrees with the journey.
pub fn Journey.ride_on(self, run: Run) -> Ride? {
  claim if result is some(ride) { ride.run == run and @agrees(run, ride.boards, ride.leaves) }
  claim every boards in 0..run.calls.size {
    every leaves in 0..run.calls.size {
      if @agrees(run, boards, leaves) { result is some(ride) and ride.boards <= boards }
    }
  }

  // Comparing names is slow, so the runs at other times are dropped first.
  if not run.calls.any(call => @earliest <= call.at <= @latest) { return none }
  if not allows(@line, run.line) { return none }

  boards = try run.calls.find_where(call => {
    @earliest <= call.at <= @latest and allows(@from, call.stop)
  })

  leaves = try run.calls.find_last_where(call => allows(@to, call.stop))
  if boards < leaves { Ride { run, boards, leaves } } else { none }
}

// Returns one vehicle's runs on one service day, in order.
pub fn day_of(runs: [Run], vehicle: Str, day: Int) -> List<Run> {
  runs
    .filter(run => minutes.service_day(run.starts()) == day and run.vehicle == vehicle)
    .sorted_by(run => run.starts())
}
