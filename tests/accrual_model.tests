// Compares `accrue` and `accrue_on` with a model that has integers of any size. It keeps no carry:
// a day's amount is everything earned so far, rounded toward zero, less what's already booked.
import accrual { Accrual, BasisPoints, Carry, DayCount, Loan, Period, Price }
import big { Integer }
import time { Date }
import ./model_arithmetic { is_too_large, numerator_of, one_unit, whole_units, year_numerator }

// A number of any magnitude, since plain generated numbers are mostly tiny or huge.
data Factor { bits: u64, shift: Shift }
type Shift = Int where 1 <= it <= 63

fn Factor.value(self) -> Int { Int((@bits *% 0x9e37_79b9_7f4a_7c15) >> @shift) }

// One period of a loan, whose terms may change each time. Bit n of `closed` leaves out weekday n,
// and with none there's no calendar.
data Stretch {
  quantity: Factor,
  price: Factor,
  rate: Factor,
  is_negative: Bool,
  day_count: DayCount,
  days: Days,
  closed: u8?,
}

type Days = Int where 0 <= it <= 1500  // That's enough to have whole years inside a period.

fn Stretch.loan(self) -> Loan {
  Loan {
    quantity: @quantity.value(),
    price: Price.units(@price.value()),
    rate: BasisPoints.units(if @is_negative { -@rate.value() } else { @rate.value() }),
    day_count: @day_count,
  }
}

fn Stretch.accrues(self, date: Date) -> Bool { (((@closed else 0) >> date.weekday()) & 1) == 0 }

fn Stretch.accrue(self, period: Period, carry: Carry) -> Accrual {
  if @closed is none { return accrual.accrue(@loan(), period, carry) }
  accrual.accrue_on(@loan(), period, carry, date => @accrues(date))
}

fn Stretch.earned_on(self, date: Date) -> Integer {
  loan = @loan()
  share = if @accrues(date) { year_numerator(@day_count, date) } else { 0 }
  Integer.from_int(share).mul_int(loan.quantity).mul_int(loan.price.units).mul_int(loan.rate.units)
}

type Stretches = List<Stretch> where it.size <= 6

test "a loan whose terms change agrees with the plain version" (first: Date, stretches: Stretches) {
  var start = first, carry = Carry.zero(), unbooked = Integer.from_int(0)
  for stretch in stretches {
    period = Period { start, end: start.plus_days(stretch.days) else return }
    dates = start.through(period.end).filter(date => date != period.end)
    var earned = Integer.from_int(0)
    for date in dates { earned = earned.add(stretch.earned_on(date)) }
    if is_too_large(earned) {
      expect stretch.accrue(period, carry) fails :too_large
      continue
    }

    accrued = stretch.accrue(period, carry)
    expect accrued.bookings.map(booking => booking.date) == dates

    var due = unbooked, booked = 0
    for booking in accrued.bookings {
      due = due.add(stretch.earned_on(booking.date))
      expect booking.amount == whole_units(due) - booked
      booked += booking.amount
    }

    unbooked = due.sub(one_unit().mul_int(booked))
    expect accrued.total == booked
    expect numerator_of(accrued.carry) == unbooked

    // A back office saves the carry between periods.
    start = period.end
    carry = Carry.read("{accrued.carry}") else panic("a saved carry reads back")
  }
}
