// Follows a vehicle from a passenger's ride to the moment that something was found on it.
import ./minutes { Minute }
import ./records { Item }
import ./runs { Ride, Run }

pub type Whereabouts = running(line: Text, last_stop: Text) | standing(stop: Text) | not_loaded

// `day` is the vehicle's runs on the day of the ride. `since` is those that it began between the
// ride and the find, on any day that's loaded.
pub data Itinerary { day: List<Run>, since: List<Run>, found: Whereabouts }

pub fn trace(all: [Run], ride: Ride, item: Item) -> Itinerary {
  since = all.filter(run => {
    ride.run.starts() < run.starts() <= item.found and run.vehicle == item.vehicle
  })

  Itinerary {
    day: runs.day_of(all, item.vehicle, minutes.service_day(ride.run.starts())),
    since: since.sorted_by(run => run.starts()),
    found: whereabouts(since.max_by(run => run.starts()) else ride.run, item.found),
  }
}

fn whereabouts(latest: Run, minute: Minute) -> Whereabouts {
  call = latest.calls.last_where(call => call.at <= minute) else return :not_loaded
  if minute < latest.ends() { return :running(latest.line, call.stop) }
  is_same_day = minutes.service_day(minute) == minutes.service_day(latest.starts())
  if is_same_day { :standing(call.stop) } else { :not_loaded }
}

// Returns each line once, in the order in which they were first run.
pub fn lines_of(runs: [Run]) -> List<Text> {
  var lines = List<Text>()
  for run in runs {
    if not lines.has(run.line) { lines.push(run.line) }
  }

  lines
}
