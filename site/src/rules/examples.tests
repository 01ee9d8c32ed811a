// Small records for the tests to share. They're all in January 2027.
import time { Date }
import ./minutes { Minute }
import ./records { Detail, Item, Look, Loss }
import ./runs { Call, Journey, Run }

pub fn january(day: Int) -> Date { Date.of(2027, 1, day) else panic("that isn't in January") }

pub fn on(day: Int, clock: Str) -> Minute {
  time = minutes.read_clock(clock) else panic("that isn't a time")
  minutes.at(january(day), time) else panic("2027 is in range")
}

// A run that takes ten minutes from each stop to the next.
pub fn run(vehicle: Str, line: Str, starts: Minute, stops: [Str]) -> Run {
  calls = List.filled_by(stops.size, i => Call { stop: stops[i], at: starts + 10 * i })
  Run { vehicle, line, calls }
}

// Line 4 from Ooppera to Lasipalatsi on the 4th, boarding from 08:00 to 08:30.
pub fn morning_journey() -> Journey {
  Journey {
    line: "4",
    from: "Ooppera",
    to: "Lasipalatsi",
    earliest: on(4, "08:00"),
    latest: on(4, "08:30"),
  }
}

pub fn inbound(vehicle: Str, starts: Minute) -> Run {
  run(vehicle, "4", starts, ["Töölön tulli", "Ooppera", "Lasipalatsi", "Katajanokka"])
}

pub fn black_gloves(description: Str = "") -> Look {
  Look { kind: :gloves, color: :black, description }
}

pub fn lost_gloves(id: Str) -> Loss {
  Loss { id, name: "Aino", contact: "", look: black_gloves(), journey: morning_journey() }
}

pub fn found_gloves(id: Str, vehicle: Str, found: Minute) -> Item {
  details = [Detail { topic: :marking, text: "A red reindeer stitched on the cuff" }]
  Item { id, look: black_gloves(), details, vehicle, found }
}

// Tram 401 is at Ooppera at 08:10 and then changes to line 10. Tram 402 comes by too late.
pub fn morning_runs() -> List<Run> {
  [
    inbound("401", on(4, "08:00")),
    run("401", "10", on(4, "09:00"), ["Kirurgi", "Lasipalatsi", "Ruskeasuo"]),
    inbound("402", on(4, "09:00")),
  ]
}
