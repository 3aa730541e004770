// The registry counts time in whole days, so that a period is a sum and an order is a comparison.
import time

pub type Day = time.DayNumber

// A term of registration. EPP allows up to 99 years.
pub type Years = Int where 1 <= it <= 99

pub const first_day: Day = time.Date { year: 2027, month: 1, day: 1 }.day_number()

// The clock stops here, so that the longest term still ends in a year with four digits.
pub const last_day: Day = time.Date { year: 9800, month: 12, day: 31 }.day_number()

// Returns the same date in another year, or February 28 for a February 29 that the year lacks.
pub fn add_years(day: Day, years: Int) -> Day {
  claim if years >= 1 { result > day }
  claim {
    (from, to) = (time.date_of_epoch_day(day), time.date_of_epoch_day(result))
    to.year == from.year + years
      and to.month == from.month
      and to.day == min(from.day, time.month_length(to.year, to.month))
  }

  date = time.Date.from_day_number(day).plus_months(12 * years)
    else panic("the clock stops long before the calendar does")
  date.day_number()
}

// Returns the first day from which `day` is at most this many years ahead.
pub fn first_day_within(years: Years, day: Day) -> Day {
  claim every today: Day { (today >= result) == is_within(years, day, today) }

  // Going back from February 29 may land on February 28, which is a day too far from it.
  earlier = add_years(day, -years)

  if add_years(earlier, years) < day { earlier + 1 } else { earlier }
}

// Whether `day` is no later than today's month and day, this many years on.
pub spec fn is_within(years: Int, day: Day, today: Day) -> Bool {
  (far, near) = (time.date_of_epoch_day(day), time.date_of_epoch_day(today))
  far.year < near.year + years
    or (far.year == near.year + years
      and (far.month < near.month or (far.month == near.month and far.day <= near.day)))
}

pub fn parse(text: Str) -> Day? { time.Date.parse(text)?.day_number() }

pub fn format(day: Day) -> Text { "{time.Date.from_day_number(day)}" }
