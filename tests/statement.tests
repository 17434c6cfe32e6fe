// Statements of loans whose terms don't change.
import accrual { Position, StatementRefusal, Terms }
import ./helpers {
  amounts, between, date, leg, loan_a, months_to_date, new_loan, postings, statement_of, totals,
}

test "closed days accrue, and the next business day posts them" {
  terms = Terms { ..loan_a, margin: 0 }
  january = statement_of(Position.new(terms), between("2027-01-01", "2027-02-01"))
  expect totals(january) == (151_165, 0) and january.net == 151_165
  expect postings(january)[..4] == [(0, 0), (0, 0), (0, 0), (19_505, 0)]
  expect january.lines.sum(line => line.fee.posted) == 141_412
  expect january.closing == Position {
    terms,
    fee: leg("35/96", 9753, 151_165),
    rebate: leg("0", 0),
    date: date("2027-02-01"),
  }
}

test "under 30/360, the weekend after an open 30th still earns" {
  opening = Position.new(Terms { ..loan_a, day_count: :thirty_360 })
  days = statement_of(opening, between("2026-01-30", "2026-02-03"))
  expect amounts(days) == [(0, 0), (4876, 56_371), (4876, 56_372), (4876, 56_371)]
  expect postings(days) == [(0, 0), (0, 0), (0, 0), (14_628, 169_114)]
}

test "under actual/actual, the days of a leap year earn less" {
  opening = Position.new(Terms { ..loan_a, day_count: :actual_actual })
  days = statement_of(opening, between("2027-12-30", "2028-01-04"))
  expect amounts(days)
    == [(4809, 55_599), (4810, 55_599), (4796, 55_448), (4796, 55_447), (4797, 55_447)]
  expect months_to_date(days)[1] == (9619, 111_198)
  expect postings(days)[4] == (14_389, 166_342) and months_to_date(days)[4] == (14_389, 166_342)
  expect days.closing.fee == leg("3383/35624", 0, 14_389)
  expect days.closing.rebate == leg("3755/4453", 0, 166_342)
}

test "a month with no business day posts nothing, and it all waits for the next month" {
  february = accrual.statement(new_loan, [], between("2027-02-01", "2027-03-01"), _ => false)
  expect postings(february).all(posted => posted == (0, 0))
  expect (february.closing.fee.waiting, february.closing.rebate.waiting) == (136_536, 1_578_402)

  first = statement_of(february.closing, between("2027-03-01", "2027-03-02"))
  expect amounts(first) == [(4876, 56_372)] and months_to_date(first) == [(4876, 56_372)]
  expect postings(first) == [(141_412, 1_634_774)]
}

test "what was waiting is posted on the first business day, but isn't in the totals" {
  opening = Position { terms: loan_a, fee: leg("0", 100), rebate: leg("0", -200), date: none }
  days = statement_of(opening, between("2027-01-10", "2027-01-12"))
  expect totals(days) == (9752, 112_743)
  expect postings(days) == [(0, 0), (9852, 112_543)]
}

// No day could be accrued on these terms.
const too_much_cash = Terms { ..loan_a, price: 9_000_000_000_000, margin: 105 }

test "an empty period returns its opening position" {
  terms = each(loan_a, too_much_cash)
  opening = Position { terms, fee: leg("1/3", 7), rebate: leg("-1/4", -9), date: none }
  empty = statement_of(opening, between("2027-01-04", "2027-01-04"))
  expect empty.lines == [] and totals(empty) == (0, 0) and empty.net == 0
  expect empty.closing == opening
}

test "a period that ends before it starts is refused" {
  period = between("2027-01-05", "2027-01-04")
  expect statement_of(new_loan, period) fails :ends_before_start
}

test "cash per share that a price can't hold is refused, even with no shares out" {
  opening = Position.new(Terms { ..too_much_cash, quantity: each(0, 25_000) })
  expect statement_of(opening, between("2027-01-04", "2027-01-05")) fails :too_large
}

test "a posting or a waiting amount may fill 64 bits, and no more" {
  // Saturday's amounts wait, and Monday's are posted.
  period = each(between("2027-01-09", "2027-01-10"), between("2027-01-11", "2027-01-12"))
  (fee, rebate) = (Int.max_value() - 4876, Int.min_value() + 56_371)
  terms = Terms { ..loan_a, rebate_rate: -425 }
  full = Position { terms, fee: leg("0", fee), rebate: leg("0", rebate), date: none }

  line = statement_of(full, period).lines[0]
  expect line.fee.posted + line.fee.waiting == Int.max_value()
  expect line.rebate.posted + line.rebate.waiting == Int.min_value()
  expect statement_of(Position { ..full, fee: leg("0", fee + 1) }, period) fails :too_large
  expect statement_of(Position { ..full, rebate: leg("0", rebate - 1) }, period) fails :too_large
}

test "each leg has 128 bits of its own, and closed days count toward them" {
  // Each leg earns 10^18 minor units a day, and 128 bits hold about 2.1 times that.
  huge = Terms { ..loan_a, quantity: 1_000_000_000_000, price: 1_000_000, margin: 100 }
  both = Terms { ..huge, fee_rate: 3_600_000, rebate_rate: -3_600_000 }
  expect statement_of(Position.new(both), between("2027-01-08", "2027-01-10")).net
    == 4_000_000_000_000_000_000

  one = each(Terms { ..both, fee_rate: 0 }, Terms { ..both, rebate_rate: 0 })
  expect statement_of(Position.new(one), between("2027-01-08", "2027-01-11")) fails :too_large
}

test "a period that's too large may still be run in shorter pieces" {
  huge = Position.new(Terms {
    ..loan_a,
    quantity: 1_000_000_000_000,
    price: 1_000_000,
    fee_rate: 3_600_000,
    rebate_rate: 0,
    margin: 0,
  })

  expect statement_of(huge, between("2027-01-04", "2027-01-07")) fails :too_large

  early = statement_of(huge, between("2027-01-04", "2027-01-06"))
  late = statement_of(early.closing, between("2027-01-06", "2027-01-07"))
  expect (early.fee_total, late.fee_total) == (2_000_000_000_000_000_000, 1_000_000_000_000_000_000)
  expect months_to_date(late) == [(3_000_000_000_000_000_000, 0)]
}

test "a refusal says why" {
  expect "{StatementRefusal.ends_before_start}" == "the period ends before it starts"
  expect "{StatementRefusal.outside_period(2)}"
    == "the change at index 2 is dated outside the period"
  expect "{StatementRefusal.returns_too_many(0)}"
    == "the change at index 0 returns more shares than are out"
  expect "{StatementRefusal.too_large}".ends_with("is too large")
  expect "{StatementRefusal.wrong_start(date("2027-02-01"))}"
    == "the period should start on 2027-02-01, where the last one ended"
}
