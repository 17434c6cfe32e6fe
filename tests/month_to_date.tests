// What each leg has accrued in a line's calendar month.
import accrual { DayCount, Period, Position, Terms }
import ./helpers {
  amounts, between, date, leg, loan_a, mid_january, months_to_date, new_loan, on, postings,
  shown_on, statement_of, totals,
}

const january = between("2027-01-01", "2027-02-01")

test "it counts closed days, and what's still waiting" {
  days = statement_of(new_loan, january)
  expect shown_on(days, "2027-01-01") == (4876, 56_371)
  expect shown_on(days, "2027-01-02") == (9752, 112_743)
  expect shown_on(days, "2027-01-04") == (19_505, 225_486)
  expect shown_on(days, "2027-01-31") == (151_165, 1_747_517)
  expect days.lines.sum(line => line.fee.posted) == 141_412
  expect days.lines.sum(line => line.rebate.posted) == 1_634_774
}

test "it leaves out last month's amounts that are posted in this one" {
  opening = statement_of(new_loan, january).closing
  february = statement_of(opening, between("2027-02-01", "2027-03-01"))
  expect postings(february)[0] == (14_629, 169_114)
  expect shown_on(february, "2027-02-01") == (4876, 56_371)
  expect shown_on(february, "2027-02-28") == (136_536, 1_578_403)
}

test "a loan that's wholly returned keeps its figures until the month ends" {
  all_back = on("2027-01-30", :return_shares(25_000))
  period = between("2027-01-28", "2027-02-02")
  expect months_to_date(statement_of(new_loan, period, [all_back]))
    == [(4876, 56_371), (9752, 112_743), (9752, 112_743), (9752, 112_743), (0, 0)]
}

test "under 30/360, February's last day makes up its month, and March starts again" {
  opening = Position.new(Terms { ..loan_a, day_count: :thirty_360 })
  days = statement_of(opening, between("2027-02-01", "2027-03-02"))
  expect shown_on(days, "2027-02-27") == (131_660, 1_522_031)
  expect shown_on(days, "2027-02-28") == (146_289, 1_691_145)
  expect shown_on(days, "2027-03-01") == (4876, 56_372)
}

test "the bills of thirteen months add up to the totals" {
  days = statement_of(new_loan, between("2027-01-01", "2028-02-01"))
  expect shown_on(days, "2027-12-31") == (151_166, 1_747_517)
  expect shown_on(days, "2028-01-01") == (4876, 56_372)
  expect shown_on(days, "2028-01-31") == (151_165, 1_747_518)

  bills = days.lines.filter(line => line.date.plus_days(1)?.day == 1)
  fees = bills.filter_map(line => line.fee.month_to_date)
  rebates = bills.filter_map(line => line.rebate.month_to_date)
  expect fees.size == 13 and rebates.size == 13
  expect (fees.sum(), rebates.sum()) == (1_931_015, 22_323_125)
  expect totals(days) == (1_931_015, 22_323_125)
}

fn having_accrued(terms: Terms, fee: Int?, rebate: Int?) -> Position {
  Position { terms, fee: leg("0", 0, fee), rebate: leg("0", 0, rebate), date: none }
}

test "negative amounts take it below zero" {
  opening = having_accrued(Terms { ..loan_a, fee_rate: -37.5, rebate_rate: -425 }, 5000, 0)
  expect months_to_date(statement_of(opening, between("2027-01-07", "2027-01-09")))
    == [(124, -56_371), (-4752, -112_743)]
}

test "one leg's may be known while the other's isn't" {
  days = statement_of(having_accrued(loan_a, none, 1000), between("2027-03-30", "2027-04-02"))
  expect months_to_date(days) == [(none, 57_371), (none, 113_743), (4876, 56_371)]
}

test "a 1st that's skipped by a position with no date doesn't restart it" {
  day = statement_of(Position { ..mid_january(), date: none }, between("2027-02-02", "2027-02-03"))
  expect amounts(day) == [(4876, 56_372)] and months_to_date(day) == [(78_020, 901_944)]
  expect day.closing.date == date("2027-02-03")
}

test "it may fill 64 bits, and no more" {
  terms = Terms { ..loan_a, rebate_rate: -425 }
  (fee, rebate) = (Int.max_value() - 4876, Int.min_value() + 56_371)
  day = each(between("2027-01-09", "2027-01-10"), between("2027-01-11", "2027-01-12"))
  expect months_to_date(statement_of(having_accrued(terms, fee, rebate), day))
    == [(Int.max_value(), Int.min_value())]
  expect statement_of(having_accrued(terms, fee + 1, rebate), day) fails :too_large
  expect statement_of(having_accrued(terms, fee, rebate - 1), day) fails :too_large
}

test "last month's figure, however large, doesn't count on the 1st" {
  terms = Terms { ..loan_a, rebate_rate: -425, day_count: each(DayCount.all) }
  first = each(between("2027-01-01", "2027-01-02"), between("2027-02-01", "2027-02-02"))
  day = statement_of(having_accrued(terms, Int.max_value(), Int.min_value()), first)
  expect months_to_date(day) == [(day.fee_total, day.rebate_total)]
}

test "a statement can be split on any day around a month's end, with its position saved" {
  opening = having_accrued(loan_a, each<Int?>(none, 100), -200)
  period = between("2028-02-27", "2028-03-03")
  middle = each(period.start.through(period.end))
  early = statement_of(opening, Period { ..period, end: middle })
  late = statement_of(early.closing, Period { ..period, start: middle })

  whole = statement_of(opening, period)
  expect early.lines + late.lines == whole.lines and late.closing == whole.closing
}
