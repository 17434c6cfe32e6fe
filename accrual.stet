// Accrues securities-lending fees and cash-collateral rebates exactly, day by day.

pub module

must be proved
must not panic
must terminate

part src/books, src/changes, src/position, src/statement, src/statement_types
part src/plain_definitions, src/statement_definitions
part proofs/accrual/draw_up_definitions, proofs/accrual/draw_up_lemmas

import json { Json }
import time { Date, date_of_epoch_day, epoch_day }
import u128 { U128 }
import ./src/collateral { cash_per_share, cash_units }
import ./src/day_count { day_ticks, ticks_on, ticks_per_year }
import ./src/fixed_point { Earnings, fits_128_bits, less_time_fits }

pub type BasisPoints = fixed_point.BasisPoints
pub type Carry = fixed_point.Carry
pub type DayCount = day_count.DayCount
pub type Margin = collateral.Margin
pub type MinorUnits = fixed_point.MinorUnits
pub type Percent = collateral.Percent
pub type Price = fixed_point.Price
pub type Quantity = fixed_point.Quantity
pub type Step = collateral.Step

// A Carry is `carry.parts / parts_per_unit` of a minor unit.
pub const parts_per_unit: i128 = fixed_point.parts_per_unit

// The terms of a fee or a rebate. For a rebate, the price is the cash held for each share or bond.
pub data Loan { quantity: Quantity, price: Price, rate: BasisPoints, day_count: DayCount }

// The days from `start` up to but not including `end`, so one period's end is the next one's start.
pub data Period { start: Date, end: Date }

// One day: what the calendar said of it, its amount in minor units, and what's carried out of it.
pub data Booking { date: Date, is_accruing: Bool, amount: Int, carry: Carry }

// A period's total in minor units, a booking for each of its days, and the next period's carry.
pub type Accrual {
  pub readonly total: Int,
  pub readonly bookings: List<Booking>,
  pub readonly carry: Carry,
}
  // The daily amounts add up to the period total.
  claim @bookings.sum(booking => booking.amount) == @total

pub type Refusal = ends_before_start | too_large

pub Refusal is Shown {
  fn text(self) -> Text {
    match self {
      :ends_before_start => "the period ends before it starts"
      :too_large => "the product of quantity, price, rate and time doesn't fit in 128 bits"
    }
  }
}

// Accrues every day of a period. `carry_in` is the last period's carry, or Carry.zero() at first.
pub fn accrue(loan: Loan, period: Period, carry_in: Carry) -> Accrual fails Refusal {
  spec all_ticks = loan.ticks_between(epoch_day(period.start), epoch_day(period.end), _ => true)
  spec earned = loan.parts_per_tick() * all_ticks

  claim (fails :ends_before_start) == (period.end < period.start)
  claim (fails :too_large) == (period.start <= period.end and not fits_128_bits(earned))

  // No fraction is lost or made up.
  claim if succeeds {
    result.total * parts_per_unit + result.carry.parts == carry_in.parts + earned
  }

  claim if succeeds { result.total == (carry_in.parts + earned) / parts_per_unit }
  claim if succeeds { has_each_day(result.bookings, period) }
  claim if succeeds { result.bookings.all(booking => booking.is_accruing) }
  claim if succeeds { is_booked_day_by_day(result.bookings, loan, carry_in) }
  claim if succeeds { result.carry == carry_after(result.bookings, carry_in) }

  accrue_on(loan, period, carry_in, _ => true)
}

// Accrues just the days for which `calendar` returns true. The others book 0 and pass their carry
// on. The calendar is asked once about each day, in order. If it fails, so does this call.
pub fn accrue_on<E>(
  loan: Loan,
  period: Period,
  carry_in: Carry,
  calendar: readonly fn(Date) -> Bool fails E,
) -> Accrual fails Refusal | E {
  spec all_ticks = loan.ticks_between(epoch_day(period.start), epoch_day(period.end), calendar)
  spec earned = loan.parts_per_tick() * all_ticks

  claim (fails :ends_before_start) == (period.end < period.start)
  claim if fails :too_large { not fits_128_bits(earned) }

  // A calendar that answers is never blamed for a product that's too large.
  claim if period.start <= period.end and answers_each_day(calendar, period) {
    (fails :too_large) == (not fits_128_bits(earned))
  }

  // A calendar's failure is never taken for a day off, and nothing else stops a period that fits.
  claim succeeds
    == (period.start <= period.end and answers_each_day(calendar, period) and fits_128_bits(earned))

  // No fraction is lost or made up.
  claim if succeeds {
    result.total * parts_per_unit + result.carry.parts == carry_in.parts + earned
  }

  claim if succeeds { result.total == (carry_in.parts + earned) / parts_per_unit }
  claim if succeeds { has_each_day(result.bookings, period) }
  claim if succeeds { follows_calendar(result.bookings, calendar) }
  claim if succeeds { is_booked_day_by_day(result.bookings, loan, carry_in) }
  claim if succeeds { result.carry == carry_after(result.bookings, carry_in) }

  if period.end < period.start { fail Refusal.ends_before_start }

  first = period.start.day_number()
  var bookings = List<Booking>(), carry = carry_in, period_ticks = 0
  for day in first..period.end.day_number() {
    spec due = carry_in.parts + loan.parts_per_tick() * period_ticks

    invariant period_ticks == loan.ticks_between(first, day, calendar)
    invariant 0 <= period_ticks <= (day - first) * ticks_per_year
    invariant bookings.size == day - first
    invariant bookings.sum(booking => booking.amount) == due / parts_per_unit
    invariant carry.parts == due % parts_per_unit
    invariant carry == carry_after(bookings, carry_in)
    invariant follows_calendar(bookings, calendar)
    invariant is_booked_day_by_day(bookings, loan, carry_in)

    date = Date.from_day_number(day)
    is_accruing = calendar(date)
    ticks = if is_accruing { ticks_on(loan.day_count, date) } else { 0 }
    proof less_time_fits(loan.parts_per_tick(), ticks, all_ticks)
    settled = loan.earnings(ticks).settle(carry)
    carry = settled.carry
    period_ticks += ticks
    bookings.push(Booking { date, is_accruing, amount: settled.amount, carry })
  }

  // The total comes from the whole period's product, and not from adding up the days.
  whole = loan.earnings(period_ticks).settle(carry_in)
  Accrual { total: whole.amount, bookings, carry: whole.carry }
}

fn Loan.earnings(self, ticks: Size) -> Earnings fails Refusal {
  Earnings.of(@quantity, @price, @rate, ticks) else fail :too_large
}
