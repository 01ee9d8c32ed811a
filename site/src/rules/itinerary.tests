import ./dates { on }
import ./examples { found_gloves, morning_journey, morning_runs }

fn traced(found: Minute) -> Itinerary {
  ride = morning_journey().ride_on(morning_runs()[0]) else panic("the first run fits")
  trace(morning_runs(), ride, found_gloves("F-1", "401", found))
}

test "the vehicle is placed at the moment of the find" {
  expect traced(on(4, "08:15")).found == :running("4", "Ooppera")
  expect traced(on(4, "08:45")).found == :standing("Katajanokka")
  expect traced(on(4, "09:15")).found == :running("10", "Lasipalatsi")
  expect traced(on(5, "09:15")).found == :not_loaded
}

test "only that vehicle's runs between the ride and the find are counted" {
  expect traced(on(4, "08:59")).since.is_empty()
  expect lines_of(traced(on(4, "12:00")).since) == ["10"]
  expect lines_of(traced(on(4, "08:59")).day) == ["4", "10"]
}
