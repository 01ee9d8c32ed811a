// Small records for the tests to share. They're all in January 2027.
import time { Date }
import ./minutes { Minute }
import ./runs { Call, Journey, Run }

pub fn january(day: Int) -> Date { Date.of(2027, 1, day) else panic("that isn't in January") }

pub fn on(day: Int, clock: Str) -> Minute {
  time = minutes.read_clock(clock) else panic("that isn't a time")
  minutes.at(january(day), time) else panic("2027 is in range")
}

// A run that takes ten minutes from each stop to the next.
pub fn run(vehicle: Str, line: Str, starts: Minute, stops: [Str]) -> Run {
  calls = List.filled_by(stops.size, i => Call { stop: stops[i], at: starts + 10 * i })
  Run { vehicle, line, calls }
}

// Line 4 from Ooppera to Lasipalatsi on the 4th, boarding from 08:00 to 08:30.
pub fn morning_journey() -> Journey {
  Journey {
    line: "4",
    from: "Ooppera",
    to: "Lasipalatsi",
    earliest: on(4, "08:00"),
    latest: on(4, "08:30"),
  }
}

pub fn inbound(vehicle: Str, starts: Minute) -> Run {
  run(vehicle, "4", starts, ["Töölön tulli", "Ooppera", "Lasipalatsi", "Katajanokka"])
}
