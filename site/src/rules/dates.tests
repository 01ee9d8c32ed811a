// Dates and times for the tests to share.
import time { Date }
import ./minutes { Minute }

pub fn date(text: Str) -> Date { Date.parse(text) else panic("that isn't a date") }

pub fn november(day: Int) -> Date { date("2026-11-{day.zero_pad(2)}") }
pub fn january(day: Int) -> Date { date("2027-01-{day.zero_pad(2)}") }

// This is today's date in a page test.
pub fn march_1() -> Date { date("2027-03-01") }

// A minute in November 2026, and one in January 2027.
pub fn nov(day: Int, clock: Str) -> Minute { minute_of(november(day), clock) }
pub fn on(day: Int, clock: Str) -> Minute { minute_of(january(day), clock) }

fn minute_of(day: Date, clock: Str) -> Minute {
  time = minutes.read_clock(clock) else panic("that isn't a time")
  minutes.at(day, time) else panic("that day is in range")
}
