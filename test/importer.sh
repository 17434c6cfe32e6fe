#!/bin/sh
# Adds the package to a new project, and proves its rules there for a calendar that reads a port.
# The package can't do that itself: some of its claims call the calendar, so its own
# `must be proved` refuses one that may answer differently each time.
set -eu

package=$PWD
work=$(mktemp -d)
trap 'rm -rf "$work"' EXIT

stet new "$work/importer" tool empty
cd "$work/importer"
stet add "$package" desk/accrual

cat > src/main.stet <<'STET'
must be proved
must not panic

import time { Date }
import desk/accrual { Accrual, Carry, Change, Loan, Period, Position, Statement, Terms }

data Outage {}

// The proof has to hold whatever this answers.
port Exchange {
  is_open(date: Date) readonly -> Bool fails Outage
}

fn fee(loan: Loan, period: Period, carry_in: Carry) -> Accrual {
  claim if succeeds { result.bookings.sum(booking => booking.amount) == result.total }
  claim if succeeds { accrual.has_each_day(result.bookings, period) }
  claim if succeeds { accrual.is_booked_day_by_day(result.bookings, loan, carry_in) }
  claim if succeeds { result.carry == accrual.carry_after(result.bookings, carry_in) }

  accrual.accrue_on(loan, period, carry_in, date => Exchange.is_open(date))
}

fn drawn(opening: Position, changes: [Change], period: Period) -> Statement {
  claim if succeeds { result.lines.sum(line => line.fee.amount) == result.fee_total }
  claim if succeeds { result.lines.sum(line => line.rebate.amount) == result.rebate_total }
  claim if succeeds and opening.date is some(due) { period.start == due }
  claim if succeeds and period.start < period.end { result.closing.date == period.end }
  claim if succeeds { accrual.accounts_for_every_unit(result, opening) }
  claim if succeeds { accrual.are_lines_for(result.lines, opening, changes, period) }
  claim if succeeds {
    result.closing == accrual.position_after(result.lines, result.lines.size, opening)
  }

  accrual.statement(opening, changes, period, date => Exchange.is_open(date))
}

type Weekdays {}

Weekdays is Exchange {
  fn is_open(self, date: Date) -> Bool fails Outage {
    if date.year != 2027 { fail Outage {} }
    date.weekday() <= 5
  }
}

fn main() -> u8 {
  loan = Loan { quantity: 25_000, price: 18_725, rate: 37.5, day_count: :actual_360 }
  start = Date { year: 2027, month: 1, day: 1 }
  january = Period { start, end: Date { ..start, month: 2 } }
  terms = Terms {
    quantity: 25_000,
    price: 18_725,
    fee_rate: 37.5,
    rebate_rate: 425,
    day_count: :actual_360,
    margin: 102,
    step: 100,
  }

  with Exchange = Weekdays {} {
    accrued = fee(loan, january, Carry.zero()) catch _ { return 1 }
    statement = drawn(Position.new(terms), [], january) catch _ { return 1 }
    if accrued.total == 102_402 and statement.fee_total == 151_165 { 0 } else { 1 }
  }
}
STET

stet prove --thorough
stet run src/main.stet
