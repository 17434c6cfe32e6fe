// What each leg has accrued in a line's calendar month.
import accrual { Change, Period, Position, Statement, Terms, statement }
import json
import ./helpers { between, date, is_business_day, loan_a, months_to_date, postings, totals }

fn statement_of(opening: Position, period: Period) -> Statement {
  statement(opening, [], period, is_business_day)
}

fn shown_on(drawn: Statement, day: Str) -> (Int?, Int?) {
  at = drawn.lines.find_where(line => line.date == date(day)) else panic("{day} has no line")
  months_to_date(drawn)[at]
}

const january = between("2027-01-01", "2027-02-01")

test "it counts closed days, and what's still waiting" {
  days = statement_of(Position.new(loan_a), january)
  expect shown_on(days, "2027-01-01") == (4876, 56_371)
  expect shown_on(days, "2027-01-02") == (9752, 112_743)
  expect shown_on(days, "2027-01-04") == (19_505, 225_486)
  expect shown_on(days, "2027-01-31") == (151_165, 1_747_517)
  expect days.lines.sum(line => line.fee.posted) == 141_412
  expect days.lines.sum(line => line.rebate.posted) == 1_634_774
}

test "it leaves out last month's amounts that are posted in this one" {
  opening = statement_of(Position.new(loan_a), january).closing
  february = statement_of(opening, between("2027-02-01", "2027-03-01"))
  expect postings(february)[0] == (14_629, 169_114)
  expect shown_on(february, "2027-02-01") == (4876, 56_371)
  expect shown_on(february, "2027-02-28") == (136_536, 1_578_403)
}

test "a loan that's wholly returned keeps its figures until the month ends" {
  all_back = Change { date: date("2027-01-30"), action: :return_shares(25_000) }
  period = between("2027-01-28", "2027-02-02")
  expect months_to_date(statement(Position.new(loan_a), [all_back], period, is_business_day))
    == [(4876, 56_371), (9752, 112_743), (9752, 112_743), (9752, 112_743), (0, 0)]
}

test "under 30/360, February's last day makes up its month, and March starts again" {
  opening = Position.new(Terms { ..loan_a, day_count: :thirty_360 })
  days = statement_of(opening, between("2027-02-01", "2027-03-02"))
  expect shown_on(days, "2027-02-27") == (131_660, 1_522_031)
  expect shown_on(days, "2027-02-28") == (146_289, 1_691_145)
  expect shown_on(days, "2027-03-01") == (4876, 56_372)
}

test "the bills of thirteen months add up to the totals" {
  days = statement_of(Position.new(loan_a), between("2027-01-01", "2028-02-01"))
  expect shown_on(days, "2027-12-31") == (151_166, 1_747_517)
  expect shown_on(days, "2028-01-01") == (4876, 56_372)
  expect shown_on(days, "2028-01-31") == (151_165, 1_747_518)

  bills = days.lines.filter(line => line.date.plus_days(1)?.day == 1)
  fees = bills.filter_map(line => line.fee.month_to_date)
  rebates = bills.filter_map(line => line.rebate.month_to_date)
  expect fees.size == 13 and rebates.size == 13
  expect (fees.sum(), rebates.sum()) == (1_931_015, 22_323_125)
  expect totals(days) == (1_931_015, 22_323_125)
}
