// A period starts where the last one ended.
import accrual { Change, Position, Statement, statement }
import json
import ./helpers { between, date, is_business_day, loan_a }

// The position is saved and restored before it's used.
fn run(opening: Position, start: Str, end: Str, changes: [Change] = []) -> Statement {
  restored = json.decode<Position>(json.encode(opening))
  statement(restored, changes, between(start, end), is_business_day)
}

test "an idle loan can't skip the days on which no shares were out" {
  all_back = Change { date: date("2027-01-20"), action: :return_shares(25_000) }
  idle = run(Position.new(loan_a), "2027-01-01", "2027-02-01", [all_back]).closing
  again = Change { date: date("2027-03-15"), action: :lend_shares(25_000) }
  expect run(idle, "2027-03-15", "2027-04-01", [again]) fails :wrong_start(date("2027-02-01"))
}

test "a month can't skip its first weekend, or start a day early" {
  april = run(Position.new(loan_a), "2027-04-01", "2027-05-01").closing
  start = each("2027-05-03", "2027-04-30")
  expect run(april, start, "2027-06-01") fails :wrong_start(date("2027-05-01"))
}

test "a period can't be run again from its own closing position" {
  midway = run(Position.new(loan_a), "2027-01-01", "2027-01-16").closing
  rest = run(midway, "2027-01-16", "2027-02-01")
  expect run(rest.closing, "2027-01-16", "2027-02-01") fails :wrong_start(date("2027-02-01"))
}
