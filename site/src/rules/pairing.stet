// Decides whether a found item could be the one that a passenger lost.
import ./likeness
import ./minutes
import ./possible
import ./records { Item, Loss }
import ./runs { Journey, Ride, Run }

// Vehicles are cleaned every night, but a phone can lie behind a seat for days.
pub const longest_unnoticed = 7 * minutes.day

// Until this long after a journey, a find can still be a near miss.
const longest_near_miss = 30 * minutes.day

// No tram takes longer than this from one end of its line to the other.
const longest_run = 2 * minutes.hour

// The tests that a pair can fail, in the order in which they're shown. is_failed states each one.
pub type Miss = kind | words | color | tram | week

// The first thing that rules an item out, or else how well the runs support it. A find before the
// journey isn't a Miss, since not even the clerk can overrule that.
pub type Finding = failed(Miss) | found_before | untraced | carried

pub fn Finding.is_possible(self) -> Bool { self is :untraced | :carried }

// Where a journey leads. `rides` are all those that agree with it, and `vehicles_known` are the
// vehicles whose runs that day have been loaded.
pub type Trail { pub readonly rides: List<Ride>, vehicles_known: Set<Text> }

pub fn follow(journey: Journey, runs: [Run]) -> Trail {
  Trail {
    rides: runs.filter_map(run => journey.ride_on(run)),
    vehicles_known: vehicles_known(journey, runs),
  }
}

// A window can reach into a second day, and a run can have begun on the day before it. Then those
// have to be loaded too.
fn vehicles_known(journey: Journey, runs: [Run]) -> Set<Text> {
  claim every vehicle: Text {
    result.has(vehicle) == possible.has_days(runs, vehicle, journey)
  }

  // A desk has months of runs, and each decision follows every journey again.
  (from, until) = (journey.earliest - longest_run - minutes.day, journey.latest + minutes.day)
  nearby = runs.filter(run => from < run.starts() < until)
  before = vehicles_out(journey.earliest - longest_run, nearby)
  at_end = vehicles_out(journey.latest, nearby)
  vehicles_out(journey.earliest, nearby).filter(it => before.has(it) and at_end.has(it))
}

// A file's day may begin at midnight or at 04:00. A run on just one of those two days could have
// come from the file for the day before or after.
fn vehicles_out(minute: Int, runs: [Run]) -> Set<Text> {
  claim every vehicle: Text {
    result.has(vehicle) == possible.has_day(runs, vehicle, minute)
  }

  that_date = vehicles_on_day(minute, 0, runs)
  vehicles_on_day(minute, minutes.service_starts, runs).filter(vehicle => that_date.has(vehicle))
}

// Returns the vehicles that start a run on a minute's day, which `begins` so long after midnight.
fn vehicles_on_day(minute: Int, begins: Int, runs: [Run]) -> Set<Text> {
  claim every vehicle: Text {
    result.has(vehicle) == possible.starts_that_day(runs, vehicle, minute, begins)
  }

  day = (minute - begins).floor_div(minutes.day)
  var vehicles = Set<Text>()
  for run in runs {
    if (run.starts() - begins).floor_div(minutes.day) == day { vehicles.add(run.vehicle) }
  }

  vehicles
}

// Whether `follow` makes any use of this run: as a ride, or as a sign that a day is loaded.
pub fn bears_on(journey: Journey, run: Run) -> Bool {
  claim result == possible.tells_of(journey, run)

  shares_a_day(run, journey.earliest - longest_run)
    or shares_a_day(run, journey.earliest)
    or shares_a_day(run, journey.latest)
    or journey.ride_on(run) is not none
}

fn shares_a_day(run: Run, minute: Int) -> Bool {
  (starts, begins) = (Int(run.starts()), minutes.service_starts)
  starts.floor_div(minutes.day) == minute.floor_div(minutes.day)
    or (starts - begins).floor_div(minutes.day) == (minute - begins).floor_div(minutes.day)
}

// Returns a ride on which the passenger could have left the item.
pub fn Trail.ride_to(self, item: Item) -> Ride? {
  claim if result is some(ride) {
    ride.run.vehicle == item.vehicle and ride.boarding().at <= item.found
  }

  @rides.first_where(ride => ride.run.vehicle == item.vehicle and ride.boarding().at <= item.found)
}

// A gap in the records is no evidence. If no run at all agrees with the journey, then a stop may be
// misspelled or a file missing, so that rules no vehicle out.
fn Trail.rules_out(self, vehicle: Str) -> Bool {
  not vehicle.is_empty() and not @rides.is_empty() and @vehicles_known.has(vehicle)
}

// Here and below, `trail` is where the loss's journey leads.
fn is_failed(miss: Miss, loss: Loss, trail: Trail, item: Item) -> Bool {
  (lost, found) = (loss.look.kind, item.look.kind)
  match miss {
    :kind => lost != found and lost != :other and found != :other
    // A clerk may file as "other" what a passenger calls a toy, so there the words decide.
    :words => (lost == :other) != (found == :other)
      and likeness.pairing_words(loss.look, item.look).is_empty()
    :color => not loss.look.color.could_be(item.look.color)
    :tram => trail.rules_out(item.vehicle) and trail.ride_to(item) is none
    :week => item.found > loss.journey.latest + longest_unnoticed
  }
}

// Returns every test that an item fails, leaving aside whether it was found before the journey.
pub fn failures(loss: Loss, trail: Trail, item: Item) -> List<Miss> {
  Miss.all.filter(miss => is_failed(miss, loss, trail, item))
}

// This order decides which of the shelf's heaps an item is in. The words are slow, and come last.
pub fn judge(loss: Loss, trail: Trail, item: Item) -> Finding {
  claim if result.is_possible() { item.found >= loss.journey.earliest }
  claim if result == :found_before { item.found < loss.journey.earliest }
  claim if result == :carried { trail.ride_to(item) is not none }

  if is_failed(:kind, loss, trail, item) { return :failed(:kind) }
  if is_failed(:color, loss, trail, item) { return :failed(:color) }
  if item.found < loss.journey.earliest { return :found_before }
  if is_failed(:week, loss, trail, item) { return :failed(:week) }
  if is_failed(:tram, loss, trail, item) { return :failed(:tram) }
  if is_failed(:words, loss, trail, item) { return :failed(:words) }
  if trail.ride_to(item) is none { :untraced } else { :carried }
}

// Returns the one test that a near miss fails, which is never the kind or the color. It's none if
// the pair is possible, or further from it than that.
pub fn near_miss(loss: Loss, trail: Trail, item: Item) -> Miss? {
  if is_failed(:kind, loss, trail, item) or is_failed(:color, loss, trail, item) { return none }
  if item.found < loss.journey.earliest { return none }
  if item.found > loss.journey.latest + longest_near_miss { return none }

  is_ruled_out = is_failed(:tram, loss, trail, item)
  is_late = is_failed(:week, loss, trail, item)
  if is_ruled_out and is_late { return none }
  match (is_ruled_out, is_late, is_failed(:words, loss, trail, item)) {
    (true, false, false) => :tram
    (false, true, false) => :week
    (false, false, true) => :words
    else => none
  }
}

// A pair is taken for a near miss exactly when README.md says that it is one.
pub proof fn finds_near_misses(loss: Loss, item: Item, runs: [Run]) {
  claim (near_miss(loss, follow(loss.journey, runs), item) is not none)
    == possible.is_near_miss(loss, item, runs)

  finds_a_ride_if_any_fits(loss.journey, runs)
  finds_a_ride_to(item, loss.journey, runs)
}

// The tests that an item is said to fail are those that keep it from being a pair.
pub proof fn names_the_failures(loss: Loss, item: Item, runs: [Run]) {
  require item.found >= loss.journey.earliest

  spec trail = follow(loss.journey, runs)
  claim failures(loss, trail, item).is_empty() == possible.is_possible(loss, item, runs)
  claim if near_miss(loss, trail, item) is some(miss) { failures(loss, trail, item) == [miss] }

  judges_as_promised(loss, item, runs)
}

// A pair is judged possible exactly when README.md says that it is.
pub proof fn judges_as_promised(loss: Loss, item: Item, runs: [Run]) {
  claim judge(loss, follow(loss.journey, runs), item).is_possible()
    == possible.is_possible(loss, item, runs)

  finds_a_ride_if_any_fits(loss.journey, runs)
  finds_a_ride_to(item, loss.journey, runs)
}

proof fn finds_a_ride_if_any_fits(journey: Journey, runs: [Run]) {
  claim follow(journey, runs).rides.is_empty()
    == not any run in runs { possible.fits(journey, run) }

  if follow(journey, runs).rides.first() is some(ride) {
    prove any run in runs { journey.ride_on(run) == ride }
    if runs.first_where(run => journey.ride_on(run) is not none) is some(run)
        and journey.ride_on(run) is some(first) {
      prove journey.agrees(run, first.boards, first.leaves)
      prove possible.fits(journey, run)
    }
  }
}

proof fn finds_a_ride_to(item: Item, journey: Journey, runs: [Run]) {
  claim (follow(journey, runs).ride_to(item) is not none)
    == possible.could_have_carried(journey, item, runs)

  prove every run in runs {
    every boards in 0..run.calls.size {
      every leaves in 0..run.calls.size {
        if journey.agrees(run, boards, leaves) {
          journey.ride_on(run) is some(ride) and ride.boarding().at <= run.calls[boards].at
        }
      }
    }
  }
}

// The harm on one side is to miss the owner. If the passenger really rode the item's vehicle, as
// they said, and it was found there within the week, then the pair is possible.
pub proof fn owner_is_never_missed(
  loss: Loss,
  item: Item,
  runs: [Run],
  run: Run,
  boards: Size,
  leaves: Size,
) {
  require runs.has(run) and run.vehicle == item.vehicle
  require loss.journey.agrees(run, boards, leaves)
  require run.calls[boards].at <= item.found <= run.calls[boards].at + 7 * 24 * 60
  require loss.look.kind == item.look.kind and loss.look.color == item.look.color
  claim judge(loss, follow(loss.journey, runs), item) == :carried
}

// The harm on the other side is to vouch for a vehicle that the passenger can't have been on.
pub proof fn carried_means_a_real_run(loss: Loss, item: Item, runs: [Run]) {
  claim if follow(loss.journey, runs).ride_to(item) is some(ride) {
    runs.has(ride.run) and loss.journey.agrees(ride.run, ride.boards, ride.leaves)
  }
}
