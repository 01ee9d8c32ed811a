// Small records for the tests to share. They're all in January 2027.
import time { Date }
import ./desk { Desk }
import ./minutes { Minute }
import ./records { Detail, Item, Look, Loss }
import ./runs { Call, Journey, Run }

pub fn january(day: Int) -> Date { Date.of(2027, 1, day) else panic("that isn't in January") }

pub fn march_1() -> Date { Date.of(2027, 3, 1) else panic("that is a date") }

pub fn on(day: Int, clock: Str) -> Minute {
  time = minutes.read_clock(clock) else panic("that isn't a time")
  minutes.at(january(day), time) else panic("2027 is in range")
}

// A run that takes ten minutes from each stop to the next.
pub fn run(vehicle: Str, line: Str, starts: Minute, stops: [Str]) -> Run {
  calls = List.filled_by(stops.size, i => Call { stop: stops[i], at: starts + 10 * i })
  Run { vehicle, line, calls }
}

// Line 4 from Ooppera to Lasipalatsi on the 4th, boarding from 08:00 to 08:30.
pub fn morning_journey() -> Journey {
  Journey {
    line: "4",
    from: "Ooppera",
    to: "Lasipalatsi",
    earliest: on(4, "08:00"),
    latest: on(4, "08:30"),
  }
}

pub fn inbound(vehicle: Str, starts: Minute) -> Run {
  run(vehicle, "4", starts, ["Töölön tulli", "Ooppera", "Lasipalatsi", "Katajanokka"])
}

pub fn black_gloves(description: Str = "") -> Look {
  Look { kind: :gloves, color: :black, description }
}

pub fn lost_gloves(id: Str) -> Loss {
  Loss { id, name: "Aino", contact: "", look: black_gloves(), journey: morning_journey() }
}

pub fn found_gloves(id: Str, vehicle: Str, found: Minute) -> Item {
  details = [Detail { topic: :marking, text: "A red reindeer stitched on the cuff" }]
  Item { id, look: black_gloves(), details, vehicle, found }
}

// Tram 401 is at Ooppera at 08:10 and then changes to line 10. Tram 402 comes by too late.
pub fn morning_runs() -> List<Run> {
  [
    inbound("401", on(4, "08:00")),
    run("401", "10", on(4, "09:00"), ["Kirurgi", "Lasipalatsi", "Ruskeasuo"]),
    inbound("402", on(4, "09:00")),
  ]
}

// Two claims for the same journey. F-1 and F-2 were on their tram. F-3 was on another, and has been
// released for both.
pub fn busy_desk() -> Desk {
  var desk = Desk()
  desk.put_runs(morning_runs())
  for id in ["C-1", "C-2"] { desk.put_loss(lost_gloves(id)) }
  desk.put_item(found_gloves("F-1", "401", on(4, "09:15")))
  desk.put_item(found_gloves("F-2", "401", on(5, "12:00")))
  desk.put_item(found_gloves("F-3", "402", on(4, "12:00")))
  for id in ["C-1", "C-2"] { desk.release(id, ["F-3"]) }
  desk
}
