// What the two models share. They count money in integers of any size, as a numerator over
// `one_unit()`, and take none of their arithmetic from the package.
import accrual { Carry, DayCount }
import big { Integer }
import time { Date }

const year_denominator = 360 * 365 * 366

pub fn year_numerator(day_count: DayCount, date: Date) -> Int {
  next = date.plus_days(1) else panic("a period's last day is before its end")
  is_leap_year = Date.of(date.year, 2, 29) is not none
  match day_count {
    :actual_360 => year_denominator / 360
    :actual_365 => year_denominator / 365
    :actual_actual => year_denominator / if is_leap_year { 366 } else { 365 }
    :thirty_360 => {
      days = 360 * (next.year - date.year)
        + 30 * (next.month - date.month)
        + min(next.day, 30)
        - min(date.day, 30)
      days * year_denominator / 360
    }
  }
}

// A price has six places, a rate has four, and a basis point is 1/10,000.
pub fn one_unit() -> Integer {
  Integer.from_int(10).pow(6 + 4 + 4).mul_int(year_denominator)
}

pub fn whole_units(numerator: Integer) -> Int {
  division = numerator.div_rem_truncated(one_unit()) else panic("a unit isn't 0")
  division.quotient.to_int() else panic("a product of 128 bits is fewer than 2^63 units")
}

// The models divide a year by the product of 360, 365 and 366, which is 48,092,400. The package
// uses their least common multiple, 1,603,080, which is 30 times smaller. So one of the package's
// parts is 30 in a model. It's written out here so that a slip in the package's scale would show.
const one_part = 30

pub fn numerator_of(carry: Carry) -> Integer { Integer.from_i128(carry.parts).mul_int(one_part) }

// The package holds a product in 128 bits, as a number of its parts.
pub fn is_too_large(earned: Integer) -> Bool {
  earned.abs().compare(Integer.from_int(one_part).shl(128)) >= 0
}
