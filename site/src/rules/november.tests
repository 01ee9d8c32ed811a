// A desk from November 2026, for the tests to share. All its items are overdue on March 1.
import time { Date }
import ./desk { Desk }
import ./examples { black_gloves, found_gloves, run }
import ./minutes { Minute }
import ./records { Item, Look, Loss }
import ./runs { Journey, Run }

pub fn november(day: Int) -> Date { Date.of(2026, 11, day) else panic("that isn't in November") }

pub fn nov(day: Int, clock: Str) -> Minute {
  time = minutes.read_clock(clock) else panic("that isn't a time")
  minutes.at(november(day), time) else panic("2026 is in range")
}

pub fn line_4(vehicle: Str, starts: Minute) -> Run {
  run(vehicle, "4", starts, ["Munkkiniemi", "Ooppera"])
}

pub fn wool_gloves(id: Str, name: Str) -> Loss {
  (earliest, latest) = (nov(10, "08:05"), nov(10, "08:15"))
  journey = Journey { line: "4", from: "Munkkiniemi", to: "Ooppera", earliest, latest }
  Loss { id, name, contact: "", look: black_gloves(description: "Wool"), journey }
}

// Aino took tram 401. F-1 was on another, F-2 turned up late, and F-3 goes by another name.
pub fn ainos_desk() -> Desk {
  var desk = Desk()
  desk.holding_days = 60
  desk.put_runs([line_4("401", nov(10, "08:10")), line_4("402", nov(10, "14:00"))])
  desk.put_loss(wool_gloves("C-1", "Aino"))
  desk.put_item(found_gloves("F-1", "402", nov(10, "15:00")))
  desk.put_item(found_gloves("F-2", "401", nov(18, "09:00")))
  mittens = Look { kind: :other, color: :black, description: "Mittens" }
  desk.put_item(Item { ..found_gloves("F-3", "401", nov(10, "09:00")), look: mittens })
  desk
}
