// What the package promises beyond the claims on its calls: first of plain accruals, then of
// statements, and then of saving. Each rule is its comment and its claims, and any lines after
// those are its proof. This file is only here to be proved, and proofs/README.md maps the rest.
must be proved

part proofs/proved/stand_ins, proofs/proved/textbook_formulas, proofs/proved/vocabulary
part proofs/proved/plain_lemmas, proofs/proved/statement_lemmas, proofs/proved/textbook_lemmas

import json { Json }
import time { Date, date_of_epoch_day, epoch_day }
import ./accrual {
  Accrual, BasisPoints, Booking, Carry, Change, DayCount, Entry, Leg, Line, Loan, MinorUnits,
  Period, Position, accrue, accrue_on, carry_after, is_booked_day_by_day, parts_per_unit,
  are_lines_for, changes_on, is_drawn_day_by_day, products_fit_in_each_piece, shows_calendar,
  position_after, products_fit, statement,
}
import ./proofs/fractions { nothing_more_cancels }
import ./src/day_count { day_ticks, thirty_360_day_number, ticks_per_year }
import ./src/fixed_point { fits_128_bits, fraction_in, less_time_fits }

// Plain accruals

// A new loan's total is what you'd work out by hand, rounded toward zero. This doesn't mention
// ticks or parts, so it would catch a slip in their scale.
pub proof fn total_is_the_textbook_one(loan: Loan, period: Period) {
  earned = textbook_earnings(loan, period)
  claim if accrue(loan, period, Carry.zero()) returns accrued {
    accrued.total == earned.above / earned.below
  }

  if period.start <= period.end {
    parts_are_the_textbook_earnings(loan, period)
    same_fraction(parts_earned(loan, period), parts_per_unit, earned.above, earned.below)
  }
}

// The limit of 128 bits, in minor units. A finer scale would refuse loans that accrue today, and
// the claims that count in parts wouldn't notice.
pub proof fn only_huge_earnings_are_refused(loan: Loan, period: Period, carry_in: Carry) {
  require period.start <= period.end

  earned = textbook_earnings(loan, period)
  claim if earned.above.abs() <= 2_122_000_000_000_000_000 * earned.below {
    accrue(loan, period, carry_in) returns _
  }

  claim if earned.above.abs() >= 2_123_000_000_000_000_000 * earned.below {
    accrue(loan, period, carry_in) fails :too_large
  }

  parts_are_the_textbook_earnings(loan, period)
}

// Whatever is carried in, nobody pays on a day that doesn't accrue, or pays in the wrong direction.
pub proof fn no_wrong_charge(
  loan: Loan,
  period: Period,
  carry_in: Carry,
  calendar: readonly fn(Date) -> Bool,
) {
  claim if accrue_on(loan, period, carry_in, calendar) returns accrued {
    every booking in accrued.bookings {
      (if not calendar(booking.date) { booking.amount == 0 })
        and (if loan.rate >= 0 { booking.amount >= 0 })
        and (if loan.rate <= 0 { booking.amount <= 0 })
    }
  }
}

// The same, for the call that has no calendar.
pub proof fn no_wrong_charge_from_accrue(loan: Loan, period: Period, carry_in: Carry) {
  claim if accrue(loan, period, carry_in) returns accrued {
    every booking in accrued.bookings {
      (if loan.rate >= 0 { booking.amount >= 0 }) and (if loan.rate <= 0 { booking.amount <= 0 })
    }
  }
}

// The two calls agree when the calendar leaves no day out.
pub proof fn accrue_is_accrue_on_every_day(loan: Loan, period: Period, carry_in: Carry) {
  claim if accrue(loan, period, carry_in) returns accrued {
    accrue_on(loan, period, carry_in, _ => true) == accrued
  }

  claim if accrue_on(loan, period, carry_in, _ => true) returns accrued {
    accrue(loan, period, carry_in) == accrued
  }

  if accrue(loan, period, carry_in) returns plain {
    with_calendar = accrue_on(loan, period, carry_in, _ => true)
    same_days_book_the_same(plain.bookings, with_calendar.bookings, loan, carry_in)
  }
}

// If a period can be accrued, then so can its two pieces, and they give the same bookings.
pub proof fn splitting_changes_nothing(
  loan: Loan,
  period: Period,
  middle: Date,
  carry_in: Carry,
  calendar: readonly fn(Date) -> Bool,
) {
  require period.start <= middle <= period.end

  claim if accrue_on(loan, period, carry_in, calendar) returns whole {
    early = accrue_on(loan, Period { ..period, end: middle }, carry_in, calendar)
    late = accrue_on(loan, Period { ..period, start: middle }, early.carry, calendar)
    make_up_the_whole(early, late, whole)
  }

  a_period_splits(loan, period, middle, carry_in, calendar)
}

// The same, for the call that has no calendar.
pub proof fn splitting_changes_nothing_for_accrue(
  loan: Loan,
  period: Period,
  middle: Date,
  carry_in: Carry,
) {
  require period.start <= middle <= period.end

  claim if accrue(loan, period, carry_in) returns whole {
    early = accrue(loan, Period { ..period, end: middle }, carry_in)
    late = accrue(loan, Period { ..period, start: middle }, early.carry)
    make_up_the_whole(early, late, whole)
  }

  a_period_splits(loan, period, middle, carry_in, _ => true)
  accrue_is_accrue_on_every_day(loan, period, carry_in)
  accrue_is_accrue_on_every_day(loan, Period { ..period, end: middle }, carry_in)
  if accrue(loan, Period { ..period, end: middle }, carry_in) returns early {
    accrue_is_accrue_on_every_day(loan, Period { ..period, start: middle }, early.carry)
  }
}

// Statements

// Whatever days the calendar closes, a day's fee and rebate are what `accrue` gives for that day.
pub proof fn each_day_is_what_accrue_gives(
  opening: Position,
  changes: [Change],
  period: Period,
  calendar: readonly fn(Date) -> Bool,
  at: Size,
  next: Date,
) {
  require epoch_day(next) == epoch_day(period.start) + at + 1, next <= period.end

  claim if statement(opening, changes, period, calendar) returns drawn {
    line = drawn.lines[at]
    before = position_after(drawn.lines, at, opening)
    fee = accrue(fee_loan(line), Period { start: line.date, end: next }, before.fee.carry)
    rebate = accrue(rebate_loan(line), Period { start: line.date, end: next }, before.rebate.carry)
    (line.fee.amount, line.fee.carry) == (fee.total, fee.carry)
      and (line.rebate.amount, line.rebate.carry) == (rebate.total, rebate.carry)
  }

  if statement(opening, changes, period, calendar) returns drawn {
    line = drawn.lines[at]
    before = position_after(drawn.lines, at, opening)
    each_product_fits(drawn.lines, at)
    prove line.follows(before, changes)
    accrue_one_day(fee_loan(line), Period { start: line.date, end: next }, before.fee.carry)
    accrue_one_day(rebate_loan(line), Period { start: line.date, end: next }, before.rebate.carry)
  }
}

// A month to date is the bill that the desk would add up by hand: no amount is missed, or billed in
// another month. If the month began before the period, the opening position gives its earlier days.
pub proof fn month_to_date_is_the_months_sum(
  opening: Position,
  changes: [Change],
  period: Period,
  calendar: readonly fn(Date) -> Bool,
  side: Side,
  at: Size,
) {
  require at < epoch_day(period.end) - epoch_day(period.start)

  claim if statement(opening, changes, period, calendar) returns drawn {
    line = drawn.lines[at]
    side.entry(line).month_to_date
      == side.bill(line.date, drawn.lines[..at + 1], opening, period.start)
  }

  if statement(opening, changes, period, calendar) returns drawn {
    month_adds_up(drawn.lines, opening, changes, period, side, at)
  }
}

// If a statement is given, then so are its two pieces, with the same lines and closing position.
pub proof fn splitting_a_statement_changes_nothing(
  opening: Position,
  changes: [Change],
  period: Period,
  middle: Date,
  calendar: readonly fn(Date) -> Bool,
) {
  require period.start <= middle <= period.end

  (first, second) = (Period { ..period, end: middle }, Period { ..period, start: middle })
  claim if statement(opening, changes, period, calendar) returns whole {
    early = statement(opening, changes_in(changes, first), first, calendar)
    late = statement(early.closing, changes_in(changes, second), second, calendar)
    early.lines + late.lines == whole.lines
      and late.closing == whole.closing
      and early.fee_total + late.fee_total == whole.fee_total
      and early.rebate_total + late.rebate_total == whole.rebate_total
  }

  if statement(opening, changes, period, calendar) returns whole {
    days = epoch_day(middle) - epoch_day(period.start)
    lines_split(whole.lines, opening, changes, period, middle)
    prove shows_calendar(whole.lines[..days], calendar)
      and shows_calendar(whole.lines[days..], calendar)

    // Each piece of the whole's lines meets the rules for its days, so a call for those gives it.
    early = statement(opening, changes_in(changes, first), first, calendar)
    prove early.lines == whole.lines[..days]
    prove early.closing == position_after(whole.lines, days, opening)

    // The second piece opens where the whole stood on that day, month to date and all.
    late = statement(early.closing, changes_in(changes, second), second, calendar)
    prove late.lines == whole.lines[days..]
  }
}

// A loan whose closing position is passed on has one line for each day, whatever period it's given
// next. An empty period closes with its opening position, so this holds along any run of periods.
pub proof fn no_day_is_skipped_or_accrued_twice(
  opening: Position,
  first_changes: [Change],
  first: Period,
  second_changes: [Change],
  second: Period,
  calendar: readonly fn(Date) -> Bool,
) {
  require first.start < first.end

  claim if statement(opening, first_changes, first, calendar) returns early
      and statement(early.closing, second_changes, second, calendar) returns late {
    lines = early.lines + late.lines
    lines.size == epoch_day(second.end) - epoch_day(first.start)
      and every at, line in lines { epoch_day(line.date) == epoch_day(first.start) + at }
  }

  if statement(opening, first_changes, first, calendar) returns early
      and statement(early.closing, second_changes, second, calendar) returns late {
    // The first closed with its end as the date, and the second would be refused on any other.
    prove second.start == first.end
    has_a_line_for_each_day(early.lines, opening, first_changes, first)
    has_a_line_for_each_day(late.lines, early.closing, second_changes, second)
  }
}

// Saving

// Every carry can be saved and restored: as two numbers, as text or as JSON.
pub proof fn a_saved_carry_is_restored(carry: Carry) {
  claim Carry.of(carry.parts, parts_per_unit) == carry
  claim Carry.read("{carry}") == carry
  claim json.try_decode<SavedCarry>(json.encode(SavedCarry { carry })) == SavedCarry { carry }
}

// No factor divides both numbers in a carry's text.
pub proof fn a_carry_is_written_in_lowest_terms(carry: Carry, factor: Int) {
  require factor > 1

  claim fraction_in("{carry}") is some((above, below))
    and (above % factor != 0 or below % factor != 0)

  nothing_more_cancels(carry.parts, parts_per_unit, factor)
}

// Every position is restored exactly from its JSON.
pub proof fn a_saved_position_is_restored(position: Position) {
  claim json.try_decode<Position>(json.encode(position)) == position
}
