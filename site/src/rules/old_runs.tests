import ./dates { march_1, nov, november }
import ./disposal
import ./example_desks { ainos_desk }
import ./examples { found_gloves, line_4, wool_gloves }
import ./queue
import ./runs { Call, Journey }

test "runs go by the date on which they start" {
  var desk = ainos_desk()
  desk.put_runs([line_4("401", nov(19, "23:50")), line_4("401", nov(20, "00:00"))])
  expect tally(desk, november(20)) == Tally { going: 1, kept: 2 }
  desk.remove_runs(november(20))
  expect desk.runs == ainos_desk().runs + [line_4("401", nov(20, "00:00"))]
}

test "a claim keeps its date until its item is collected" {
  var desk = ainos_desk()
  desk.put_runs([line_4("401", nov(9, "12:00")), line_4("401", nov(11, "12:00"))])
  desk.put_item(found_gloves("F-10", "401", nov(10, "09:00")))
  desk.confirm("C-1", "F-10", march_1())
  expect tally(desk, november(15)) == Tally { going: 2, kept: 2 }
  desk.hand_over("C-1", march_1())
  expect tally(desk, november(15)) == Tally { going: 4, kept: 0 }
}

test "the next date is kept if its night runs are part of the claim's working day" {
  var desk = ainos_desk()
  desk.put_runs([line_4("403", nov(11, "03:59")), line_4("403", nov(11, "12:00"))])
  expect tally(desk, november(15)) == Tally { going: 0, kept: 4 }
}

type Few = Int where 0 <= it <= 2

// These are on each side of midnight and of 04:00.
const hours = [0, 1, 3, 4, 5, 12, 22, 23]

type HourIndex = Int where 0 <= it <= 7
data Time { day: Few, hour: HourIndex }

fn Time.minute(self) -> Int { nov(9 + @day, "{hours[@hour]}:00") }

// A run that starts up to two hours before it's at Munkkiniemi.
fn passing(vehicle: Few, at: Int, hours_before: Few) -> Run {
  var run = line_4("{vehicle}", at)
  run.calls.insert(0, Call { stop: "Depot", at: at - 60 * hours_before })
  run
}

test "removing runs changes nothing for an open claim, and costs a reopened one no pair" (
  timetable: List<(Few, Time, Few)>,
  open: (Time, Few),
  closed: (Time, Few),
  last_day_removed: Few,
) {
  var desk = Desk()
  desk.holding_days = 60
  for (vehicle, time, hours_before) in timetable {
    desk.put_runs([passing(vehicle, time.minute(), hours_before)])
  }

  for i, (time, width) in [open, closed] {
    var loss = wool_gloves("C-{i}", "Aino")
    latest = time.minute() + [0, 2, 24][width] * 60
    loss.journey = Journey { ..loss.journey, earliest: time.minute(), latest }
    desk.put_loss(loss)
    desk.put_runs([passing(i, time.minute(), 2)])
  }

  for vehicle in 0..=2 {
    for day in [10, 13, 25] {
      desk.put_item(found_gloves("{vehicle} {day}", "{vehicle}", nov(day, "12:00")))
    }
  }

  was = copy desk
  desk.withdraw("C-1")
  (cases, near_misses) = (queue.cases(desk), disposal.near_misses(desk, march_1()))
  desk.remove_runs(november(10 + last_day_removed))
  expect queue.cases(desk) == cases and disposal.near_misses(desk, march_1()) == near_misses
  desk.reopen("C-1")
  for _, loss in was.losses {
    expect was.candidates(loss).all(item => desk.candidates(loss).has(item))
  }
}
