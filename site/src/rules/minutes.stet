// Times as the desk's clock shows them. Every record is in local time, so there are no zones.
import time { Date, TimeOfDay }

pub const hour = 60
pub const day = 24 * hour

// The first minute of the year 10000, which no date field can hold.
const end_of_time = 2_932_897 * day

// Night trams belong to the day on which their shift began.
pub const service_starts = 4 * hour

// A count of minutes from the start of 1970.
pub type Minute = Int where 0 <= it < end_of_time

pub fn at(date: Date, clock: TimeOfDay) -> Minute? {
  Minute.of(date.day_number() * day + clock.hour * hour + clock.minute)
}

pub fn date_of(minute: Minute) -> Date { Date.from_day_number(minute / day) }

pub fn time_of(minute: Minute) -> TimeOfDay {
  TimeOfDay.from_ms_since_midnight(minute % day * 60_000)
}

// The number of the working day that a minute is in, which runs from 04:00 to 04:00.
pub fn service_day(minute: Minute) -> Int { (minute - service_starts).floor_div(day) }

// Writes the time of day, as in 08:05.
pub fn clock(minute: Int) -> Text {
  "{(minute % day / hour).zero_pad(2)}:{(minute % hour).zero_pad(2)}"
}

// Writes a length of time, as in "2 h 5 min". From two days up, it gives only the whole days.
pub fn length(minutes: Int) -> Text {
  if minutes >= 2 * day { return "{minutes / day} days" }
  if minutes < hour { return "{minutes} min" }
  if minutes % hour == 0 { "{minutes / hour} h" } else { "{minutes / hour} h {minutes % hour} min" }
}

// Reads a time of day such as 08:05 or 8:05, or 8.05 as it's written in Finland.
pub fn read_clock(text: Str) -> TimeOfDay? {
  (hours, rest) = text.trim().replace(".", ":").cut(':')
  mins = try rest
  if mins.size != 2 { return none }
  TimeOfDay.of(try hours.parse_digits(10), try mins.parse_digits(10), 0)
}

// Reads a date such as 2027-01-08, or 8.1.2027 as a Finnish spreadsheet saves it.
pub fn read_date(text: Str) -> Date? {
  [days, month, year] = text.trim().split('.').list() else return Date.parse(text.trim())
  if year.size != 4 { return none }
  Date.of(try year.parse_digits(10), try month.parse_digits(10), try days.parse_digits(10))
}
