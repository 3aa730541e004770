// The registry counts time in whole days, so that a period is a sum and an order is a comparison.
import time

pub type Day = time.DayNumber

// A term of registration. EPP allows up to 99 years.
pub type Years = Int where 1 <= it <= 99

pub const first_day: Day = time.Date { year: 2027, month: 1, day: 1 }.day_number()

// The clock stops here, so that the longest term still ends in a year with four digits.
pub const last_day: Day = time.Date { year: 9800, month: 12, day: 31 }.day_number()

// Returns the same date in another year, or February 28 for a February 29 that the year lacks.
pub fn add_years(day: Day, years: Int) -> Day {
  claim if years >= 1 { result > day }

  date = time.Date.from_day_number(day).plus_months(12 * years)
    else panic("the clock stops long before the calendar does")
  date.day_number()
}

pub fn parse(text: Str) -> Day? { time.Date.parse(text)?.day_number() }

pub fn format(day: Day) -> Text { "{time.Date.from_day_number(day)}" }
