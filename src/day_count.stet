// Says what share of a year each day counts for.
import time { Date }

// Shares of a year are counted in ticks. This is the least common multiple of 360, 365 and 366, so
// a day is a whole number of ticks under every day count.
pub const ticks_per_year = 1_603_080

// No day counts for more than February 28 does under 30/360, which is three days.
pub type DayTicks = Int where 0 <= it <= 3 * ticks_per_year / 360

// The convention that an agreement names.
// - actual_360: each day is 1/360 of a year.
// - actual_365: each day is 1/365 of a year, even in a leap year (Actual/365 Fixed).
// - actual_actual: each day is 1/366 of a leap year, or 1/365 of any other (Actual/Actual ISDA).
// - thirty_360: each month is 30/360 of a year, and a 31st counts as the 30th (30E/360).
pub type DayCount = actual_360 | actual_365 | actual_actual | thirty_360

// Returns the share of a year from this date to the next.
pub fn ticks_on(day_count: DayCount, date: Date) -> DayTicks {
  claim result == day_ticks(day_count, date)

  match day_count {
    :actual_360 => ticks_per_year / 360
    :actual_365 => ticks_per_year / 365
    :actual_actual => ticks_per_year / days_in_year(date.year)
    :thirty_360 => ticks_per_year / 360 * thirty_360_days(date)
  }
}

fn days_in_year(year: time.Year) -> Int {
  if time.days_in_month(year, 2) == 29 { 366 } else { 365 }
}

// A long month's 30th counts for nothing, and February's last day makes its month up to 30.
fn thirty_360_days(date: Date) -> Int {
  is_last_day = date.day == time.days_in_month(date.year, date.month)
  if is_last_day { 31 - min(date.day, 30) } else if date.day == 30 { 0 } else { 1 }
}

// The conventions as agreements define them, applied to the time from a date to the next.
pub spec fn day_ticks(day_count: DayCount, date: Date) -> Int {
  claim result >= 0

  match day_count {
    :actual_360 => ticks_per_year / 360
    :actual_365 => ticks_per_year / 365
    :actual_actual => ticks_per_year / if time.is_leap_year(date.year) { 366 } else { 365 }
    :thirty_360 => {
      next = if date.day < time.month_length(date.year, date.month) {
        thirty_360_day_number(date.year, date.month, date.day + 1)
      } else {
        thirty_360_day_number(date.year, date.month + 1, 1)
      }

      (next - thirty_360_day_number(date.year, date.month, date.day)) * (ticks_per_year / 360)
    }
  }
}

// Under 30E/360, the days between two dates are the difference of these numbers.
pub spec fn thirty_360_day_number(year: Int, month: Int, day: Int) -> Int {
  360 * year + 30 * month + min(day, 30)
}

// None of the divisions above rounds.
claim ticks_per_year % 360 == 0 and ticks_per_year % 365 == 0 and ticks_per_year % 366 == 0
