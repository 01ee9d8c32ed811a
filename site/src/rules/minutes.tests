import ./dates { on }

expect clock(on(8, "8.05")) == "08:05"
expect "{date_of(on(8, "23:59"))}" == "2027-01-08"

expect [0, 59, 60, 125, 2879, 2880].map(length)
  == ["0 min", "59 min", "1 h", "2 h 5 min", "47 h 59 min", "2 days"]

test "a night tram belongs to the evening before" {
  expect service_day(on(9, "03:59")) == service_day(on(8, "04:00"))
  expect service_day(on(9, "04:00")) == service_day(on(8, "04:00")) + 1
}

test "dates are read in both spellings, and impossible ones are refused" {
  expect read_date("8.1.2027") == Date.of(2027, 1, 8)
  expect read_date(" 2027-01-08 ") == Date.of(2027, 1, 8)
  expect read_date(each("", "30.2.2027", "8.1.27", "1/8/2027")) is none
}

expect read_clock(each("", "8", "8:5", "24:00", "08:60", "-1:00")) is none

test "a minute reads back from its date and its clock" (minute: Minute) {
  expect at(date_of(minute), time_of(minute)) == minute
  expect read_clock(clock(minute)) == time_of(minute)
}
