import ./dates { on }
import ./examples { inbound, morning_journey, run }

fn stops_ridden(journey: Journey, run: Run) -> (Text, Text)? {
  journey.ride_on(run).map(ride => (ride.boarding().stop, ride.leaving().stop))
}

test "a run carries a passenger if it's at their stop within their window" {
  journey = morning_journey()
  expect stops_ridden(journey, inbound("401", on(4, each("07:50", "08:20"))))
    == some(("Ooppera", "Lasipalatsi"))
}

test "a minute too early or too late, or another day, is no ride" {
  expect morning_journey().ride_on(inbound("401", on(4, "07:49"))) is none
  expect morning_journey().ride_on(inbound("401", on(4, "08:21"))) is none
  expect morning_journey().ride_on(inbound("401", on(5, "08:00"))) is none
}

test "a run the other way, or on another line, is no ride" {
  outbound = run("401", "4", on(4, "08:00"), ["Lasipalatsi", "Ooppera", "Töölön tulli"])
  expect morning_journey().ride_on(outbound) is none
  expect morning_journey().ride_on(Run { ..inbound("401", on(4, "08:00")), line: "10" }) is none
}

test "what the passenger has forgotten rules nothing out" {
  vague = Journey { ..morning_journey(), line: "", from: "", to: "" }
  expect stops_ridden(vague, inbound("401", on(4, "07:45"))) == some(("Lasipalatsi", "Katajanokka"))
}

test "a stop may be typed without its capitals and dots" {
  journey = Journey { ..morning_journey(), from: "toolon TULLI" }
  expect journey.ride_on(inbound("401", on(4, "08:00"))) is not none
}

test "a vehicle's day is in order, and takes in the small hours" {
  starts = [on(5, "00:30"), on(4, "08:00"), on(5, "06:00")]
  all = starts.map(start => inbound("401", start)) + [inbound("402", on(4, "09:00"))]
  day = day_of(all, "401", minutes.service_day(on(4, "12:00")))
  expect day.map(run => run.starts()) == [on(4, "08:00"), on(5, "00:30")]
}
