// Compares the package with a plain version that has integers of any size. That one keeps no carry:
// a day's amount is everything earned so far, rounded toward zero, less what's already booked.
import accrual { Accrual, BasisPoints, Carry, DayCount, Loan, Period, Price }
import big { Integer }
import time { Date }

const year_denominator = 360 * 365 * 366

pub fn year_numerator(day_count: DayCount, date: Date) -> Int {
  next = date.plus_days(1) else panic("a period's last day is before its end")
  is_leap_year = Date.of(date.year, 2, 29) is not none
  match day_count {
    :actual_360 => year_denominator / 360
    :actual_365 => year_denominator / 365
    :actual_actual => year_denominator / if is_leap_year { 366 } else { 365 }
    :thirty_360 => {
      days = 360 * (next.year - date.year)
        + 30 * (next.month - date.month)
        + min(next.day, 30)
        - min(date.day, 30)
      days * year_denominator / 360
    }
  }
}

// A price has six places, a rate has four, and a basis point is 1/10,000.
pub fn one_unit() -> Integer {
  Integer.from_int(10).pow(6 + 4 + 4).mul_int(year_denominator)
}

pub fn whole_units(numerator: Integer) -> Int {
  division = numerator.div_rem_truncated(one_unit()) else panic("a unit isn't 0")
  division.quotient.to_int() else panic("a product of 128 bits is fewer than 2^63 units")
}

// The package's denominator is 30 times smaller than the model's.
pub fn is_too_large(earned: Integer) -> Bool {
  earned.abs().compare(Integer.from_int(30).shl(128)) >= 0
}

// A number of any magnitude, since plain generated numbers are mostly tiny or huge.
data Factor { bits: u64, shift: Shift }
type Shift = Int where 1 <= it <= 63

fn Factor.value(self) -> Int { Int((@bits *% 0x9e37_79b9_7f4a_7c15) >> @shift) }

// One period of a loan, whose terms may change each time. Bit n of `closed` leaves out weekday n,
// and with none there's no calendar.
data Leg {
  quantity: Factor,
  price: Factor,
  rate: Factor,
  is_negative: Bool,
  day_count: DayCount,
  days: Days,
  closed: u8?,
}

type Days = Int where 0 <= it <= 1500  // That's enough to have whole years inside a period.

fn Leg.loan(self) -> Loan {
  Loan {
    quantity: @quantity.value(),
    price: Price.units(@price.value()),
    rate: BasisPoints.units(if @is_negative { -@rate.value() } else { @rate.value() }),
    day_count: @day_count,
  }
}

fn Leg.accrues(self, date: Date) -> Bool { (((@closed else 0) >> date.weekday()) & 1) == 0 }

fn Leg.accrue(self, period: Period, carry: Carry) -> Accrual {
  if @closed is none { return accrual.accrue(@loan(), period, carry) }
  accrual.accrue_on(@loan(), period, carry, date => @accrues(date))
}

fn Leg.earned_on(self, date: Date) -> Integer {
  loan = @loan()
  share = if @accrues(date) { year_numerator(@day_count, date) } else { 0 }
  Integer.from_int(share).mul_int(loan.quantity).mul_int(loan.price.units).mul_int(loan.rate.units)
}

type Legs = List<Leg> where it.size <= 6

test "a loan whose terms change agrees with the plain version" (first: Date, legs: Legs) {
  var start = first, carry = Carry.zero(), unbooked = Integer.from_int(0)
  for leg in legs {
    period = Period { start, end: start.plus_days(leg.days) else return }
    dates = start.through(period.end).filter(date => date != period.end)
    var earned = Integer.from_int(0)
    for date in dates { earned = earned.add(leg.earned_on(date)) }
    if is_too_large(earned) {
      expect leg.accrue(period, carry) fails :too_large
      continue
    }

    accrued = leg.accrue(period, carry)
    expect accrued.bookings.map(booking => booking.date) == dates

    var due = unbooked, booked = 0
    for booking in accrued.bookings {
      due = due.add(leg.earned_on(booking.date))
      expect booking.amount == whole_units(due) - booked
      booked += booking.amount
    }

    unbooked = due.sub(one_unit().mul_int(booked))
    expect accrued.total == booked
    expect Integer.from_i128(accrued.carry.parts).mul_int(30) == unbooked

    // A back office saves the carry between periods.
    start = period.end
    carry = Carry.read("{accrued.carry}") else panic("a saved carry reads back")
  }
}
