// What the tests share. A new test belongs in the first of these files that fits it:
// - calendar.tests, for how either kind of call asks a calendar that's behind a port.
// - position.tests, for a new or saved position, including one that an earlier version wrote.
// - following_on.tests, for the date on which a statement may start.
// - month_to_date.tests, for the month to date.
// - changes.tests, for marks, re-rates, and shares that are lent or returned.
// - statement.tests, for a statement's amounts, postings and limits, on terms that don't change.
// - carry_text.tests and input.tests, for reading a carry or a loan from text.
// - ../accrual.tests, for anything else about `accrue` or `accrue_on`.
//
// A new rule also goes in accrual_model.tests or statement_model.tests, which try random loans
// against models. A module in src has its tests beside it, and test/ has the scripts.
import accrual { Action, Carry, Change, Leg, Period, Position, Statement, Terms }
import json
import time { Date }

pub const loan_a = Terms {
  quantity: 25_000,
  price: 18_725,
  fee_rate: 37.5,
  rebate_rate: 425,
  day_count: :actual_360,
  margin: 102,
  step: 100,
}

pub const new_loan = Position.new(loan_a)

fn carry(text: Str) -> Carry { Carry.read(text) else panic("{text} isn't a carry") }

// A month to date of none is one that isn't known.
pub fn leg(carried: Str, waiting: Int, month_to_date: Int? = 0) -> Leg {
  Leg { carry: carry(carried), waiting, month_to_date }
}

pub fn date(text: Str) -> Date { Date.parse(text) else panic("{text} isn't a date") }

pub fn between(start: Str, end: Str) -> Period { Period { start: date(start), end: date(end) } }

pub fn on(day: Str, action: Action) -> Change { Change { date: date(day), action } }

fn is_business_day(day: Date) -> Bool { day.weekday() <= 5 and day != date("2027-01-01") }

// The opening position is saved and restored first, as it would be between a back office's runs.
pub fn statement_of(opening: Position, period: Period, changes: [Change] = []) -> Statement {
  restored = json.decode<Position>(json.encode(opening))
  accrual.statement(restored, changes, period, is_business_day)
}

// Where loan A stands after the first 15 days of 2027.
pub fn mid_january() -> Position {
  statement_of(new_loan, between("2027-01-01", "2027-01-16")).closing
}

// These four give pairs of a fee and a rebate.
pub fn totals(statement: Statement) -> (Int, Int) { (statement.fee_total, statement.rebate_total) }

pub fn amounts(statement: Statement) -> List<(Int, Int)> {
  statement.lines.map(line => (line.fee.amount, line.rebate.amount))
}

pub fn postings(statement: Statement) -> List<(Int, Int)> {
  statement.lines.map(line => (line.fee.posted, line.rebate.posted))
}

pub fn months_to_date(statement: Statement) -> List<(Int?, Int?)> {
  statement.lines.map(line => (line.fee.month_to_date, line.rebate.month_to_date))
}

// The months to date on one day's line.
pub fn shown_on(drawn: Statement, day: Str) -> (Int?, Int?) {
  at = drawn.lines.find_where(line => line.date == date(day)) else panic("{day} has no line")
  months_to_date(drawn)[at]
}
