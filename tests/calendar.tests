// Claims can't say how a calendar is asked, so these watch one that's behind a port.
import accrual { Carry, DayCount, Loan, Period, Position, Refusal, accrue, accrue_on, statement }
import time { Date }
import ./helpers { loan_a }

data Outage { code: Int }

port Exchange {
  is_open(date: Date) readonly -> Bool fails Outage
}

// It's open on the days whose bit is set, in a cycle of 64, and is down from one date on.
type FakeExchange { open_days: u64, down_from: Date? = none }

fn FakeExchange.has(self, date: Date) -> Bool {
  ((@open_days >> date.day_number().floor_mod(64)) & 1) == 1
}

FakeExchange is Exchange {
  fn is_open(self, date: Date) -> Bool fails Outage {
    if @down_from is some(first) and date >= first { fail Outage { code: date.day_number() } }
    @has(date)
  }
}

type Days = Int where 0 <= it <= 1500

fn loan(day_count: DayCount) -> Loan {
  Loan { quantity: 25_000, price: 18_725, rate: 37.5, day_count }
}

fn dates_asked() -> List<Date> { Exchange.is_open.calls.map(call => call.args.date) }

test "a calendar is asked once about each day, in order, and its answers are booked" (
  day_count: DayCount,
  start: Date,
  days: Days,
  open_days: u64,
) {
  period = Period { start, end: start.plus_days(days) else return }
  exchange = FakeExchange { open_days }
  with Exchange = exchange {
    accrued = accrue_on(loan(day_count), period, Carry.zero(), date => Exchange.is_open(date))
    expect dates_asked() == start.through(period.end).first_items(days)
    expect accrued == accrue_on(loan(day_count), period, Carry.zero(), date => exchange.has(date))
  }
}

test "a calendar's first failure reaches the caller, and it isn't asked again" (
  day_count: DayCount,
  start: Date,
  days_before: Days,
  days_after: Days,
  open_days: u64,
) {
  down_from = start.plus_days(days_before) else return
  period = Period { start, end: down_from.plus_days(1 + days_after) else return }
  with Exchange = FakeExchange { open_days, down_from } {
    expect accrue_on(
      loan(day_count),
      period,
      Carry.zero(),
      date => Exchange.is_open(date),
    ) fails Outage { code: down_from.day_number() }
    expect dates_asked() == start.through(down_from)
  }
}

const new_year = Date { year: 2027, month: 1, day: 1 }

// This calendar accrues a period of its own, which ends before it starts.
fn has_earned_since(date: Date) -> Bool {
  accrue(loan(:actual_360), Period { start: date, end: new_year }, Carry.zero()).total > 0
}

test "a calendar that fails with a Refusal fails the call with it" {
  period = Period { start: new_year, end: new_year.with_day(5) }
  expect accrue_on(
    loan(:actual_360),
    period,
    Carry.zero(),
    has_earned_since,
  ) fails Refusal.ends_before_start
}

test "a statement asks its calendar once about each day, in order" (
  start: Date,
  days: Days,
  open_days: u64,
) {
  period = Period { start, end: start.plus_days(days) else return }
  exchange = FakeExchange { open_days }
  with Exchange = exchange {
    drawn = statement(Position.new(loan_a), [], period, date => Exchange.is_open(date))
    expect dates_asked() == start.through(period.end).first_items(days)
    expect drawn == statement(Position.new(loan_a), [], period, date => exchange.has(date))
  }
}

test "a statement that starts on the wrong date is refused, even if its calendar is down" {
  opening = Position { ..Position.new(loan_a), date: new_year }
  late = Period { start: new_year.with_day(4), end: new_year.with_day(5) }
  with Exchange = FakeExchange { open_days: 0, down_from: new_year } {
    expect statement(opening, [], late, date => Exchange.is_open(date)) fails :wrong_start(new_year)
    expect dates_asked() == []
  }
}

test "a statement fails with its calendar's first failure, and doesn't ask again" (
  start: Date,
  days_before: Days,
  days_after: Days,
  open_days: u64,
) {
  down_from = start.plus_days(days_before) else return
  period = Period { start, end: down_from.plus_days(1 + days_after) else return }
  with Exchange = FakeExchange { open_days, down_from } {
    expect statement(
      Position.new(loan_a),
      [],
      period,
      date => Exchange.is_open(date),
    ) fails Outage { code: down_from.day_number() }
    expect dates_asked() == start.through(down_from)
  }
}
