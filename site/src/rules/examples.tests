// Single records for the tests to share. example_desks.tests makes whole desks of them.
import ./dates { nov, on }
import ./desk { Question }
import ./minutes { Minute }
import ./records { Detail, Item, Look, Loss, Topic }
import ./runs { Call, Journey, Run }

// A run that takes ten minutes from each stop to the next.
pub fn run(vehicle: Str, line: Str, starts: Minute, stops: [Str]) -> Run {
  calls = List.filled_by(stops.size, i => Call { stop: stops[i], at: starts + 10 * i })
  Run { vehicle, line, calls }
}

// Line 4 from Ooppera to Lasipalatsi on the 4th, boarding from 08:00 to 08:30.
pub fn morning_journey() -> Journey {
  Journey {
    line: "4",
    from: "Ooppera",
    to: "Lasipalatsi",
    earliest: on(4, "08:00"),
    latest: on(4, "08:30"),
  }
}

pub fn inbound(vehicle: Str, starts: Minute) -> Run {
  run(vehicle, "4", starts, ["Töölön tulli", "Ooppera", "Lasipalatsi", "Katajanokka"])
}

pub fn black_gloves(description: Str = "") -> Look {
  Look { kind: :gloves, color: :black, description }
}

pub fn lost_gloves(id: Str) -> Loss {
  Loss { id, name: "Aino", contact: "", look: black_gloves(), journey: morning_journey() }
}

pub fn found_gloves(id: Str, vehicle: Str, found: Minute) -> Item {
  details = [Detail { topic: :marking, text: "A red reindeer stitched on the cuff" }]
  Item { id, look: black_gloves(), details, vehicle, found }
}

pub fn gloves_with(texts: [Str]) -> Item {
  details = texts.map(text => Detail { topic: :inside, text })
  Item { ..found_gloves("F-1", "401", on(4, "12:00")), details }
}

pub fn asked(topic: Topic, text: Text) -> Question { Question { loss: "C-1", topic, text } }

// Tram 401 is at Ooppera at 08:10 and then changes to line 10. Tram 402 comes by too late.
pub fn morning_runs() -> List<Run> {
  [
    inbound("401", on(4, "08:00")),
    run("401", "10", on(4, "09:00"), ["Kirurgi", "Lasipalatsi", "Ruskeasuo"]),
    inbound("402", on(4, "09:00")),
  ]
}

// The rest are from November 10, so what's found then is overdue on March 1.
pub fn line_4(vehicle: Str, starts: Minute) -> Run {
  run(vehicle, "4", starts, ["Munkkiniemi", "Ooppera"])
}

pub fn wool_gloves(id: Str, name: Str) -> Loss {
  (earliest, latest) = (nov(10, "08:05"), nov(10, "08:15"))
  journey = Journey { line: "4", from: "Munkkiniemi", to: "Ooppera", earliest, latest }
  Loss { id, name, contact: "", look: black_gloves(description: "Wool"), journey }
}

pub fn marked_gloves(id: Str, vehicle: Str, clock: Str, marking: Str) -> Item {
  details = [Detail { topic: :marking, text: marking }]
  Item { ..found_gloves(id, vehicle, nov(10, clock)), details }
}

// Bo's window fits tram 402, so his pairs are F-2 and F-3.
pub fn bos_claim() -> Loss {
  var loss = wool_gloves("C-2", "Bo")
  loss.journey = Journey { ..loss.journey, earliest: nov(10, "08:15"), latest: nov(10, "08:25") }
  loss
}
