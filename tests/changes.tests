// Statements of loans that are marked, re-rated, lent and returned.
import accrual { Change, Period, Position, Terms }
import ./helpers {
  amounts, between, date, leg, loan_a, months_to_date, new_loan, on, postings, statement_of, totals,
}

const week = between("2027-01-07", "2027-01-13")
const friday = between("2027-01-08", "2027-01-09")

const week_of_changes: List<Change> = [
  on("2027-01-11", :return_shares(10_000)),
  on("2027-01-08", :set_price(19_010)),
  on("2027-01-12", :set_rebate_rate(-50)),
  on("2027-01-11", :set_fee_rate(150)),
]

test "each change counts from its date, wherever it's listed" {
  days = statement_of(new_loan, week, week_of_changes)
  marked = Terms { ..loan_a, price: 19_010 }
  returned = Terms { ..marked, quantity: 15_000, fee_rate: 150 }
  last = Terms { ..returned, rebate_rate: -50 }

  expect days.lines.map(line => line.date.day) == [7, 8, 9, 10, 11, 12]
  expect days.lines.map(line => line.is_business_day) == [true, true, false, false, true, true]
  expect days.lines.map(line => line.terms) == [loan_a, marked, marked, marked, returned, last]
  expect days.lines.map(line => line.cash_per_share)
    == [19_100, 19_400, 19_400, 19_400, 19_400, 19_400]
  expect amounts(days) == [
    (4876, 56_371),
    (4950, 57_257),
    (4951, 57_257),
    (4950, 57_257),
    (11_882, 34_354),
    (11_881, -4041),
  ]
  expect postings(days)
    == [(4876, 56_371), (4950, 57_257), (0, 0), (0, 0), (21_783, 148_868), (11_881, -4041)]
  expect months_to_date(days) == [
    (4876, 56_371),
    (9826, 113_628),
    (14_777, 170_885),
    (19_727, 228_142),
    (31_609, 262_496),
    (43_490, 258_455),
  ]
  expect totals(days) == (43_490, 258_455) and days.net == -214_965
  expect days.closing == Position {
    terms: last,
    fee: leg("35/96", 0, 43_490),
    rebate: leg("-5/36", 0, 258_455),
    date: date("2027-01-13"),
  }
}

test "a statement can be split on a weekend, with its position saved in between" {
  sunday = date("2027-01-10")
  early_changes = week_of_changes.filter(change => change.date < sunday)
  early = statement_of(new_loan, Period { ..week, end: sunday }, early_changes)
  expect totals(early) == (14_777, 170_885)
  expect early.closing.fee == leg("11/32", 4951, 14_777)
  expect early.closing.rebate == leg("5/12", 57_257, 170_885)

  late_changes = week_of_changes.filter(change => change.date >= sunday)
  late = statement_of(early.closing, Period { ..week, start: sunday }, late_changes)
  expect totals(late) == (28_713, 87_570)

  whole = statement_of(new_loan, week, week_of_changes)
  expect early.lines + late.lines == whole.lines and late.closing == whole.closing
}

test "changes of the same date apply in the order listed" {
  lend = on("2027-01-08", :lend_shares(5000))
  give_back = on("2027-01-08", :return_shares(28_000))
  day = statement_of(new_loan, friday, [lend, give_back])
  expect day.closing.terms.quantity == 2000 and postings(day) == [(390, 4509)]
  expect statement_of(new_loan, friday, [give_back, lend]) fails :returns_too_many(0)
}

test "lending or returning 0 shares changes nothing" {
  nothing = [on("2027-01-08", :lend_shares(0)), on("2027-01-08", :return_shares(0))]
  expect statement_of(new_loan, friday, nothing) == statement_of(new_loan, friday)
}

test "a loan with no shares out may return 0, and no more" {
  idle = Position.new(Terms { ..loan_a, quantity: 0 })
  expect amounts(statement_of(idle, friday, [on("2027-01-08", :return_shares(0))])) == [(0, 0)]

  one_back = on("2027-01-08", :return_shares(1))
  expect statement_of(idle, friday, [one_back]) fails :returns_too_many(0)
}

test "a refusal names a change by its place in the list, and not by its turn" {
  changes = [on("2027-01-12", :return_shares(15_001))] + week_of_changes
  expect statement_of(new_loan, week, changes) fails :returns_too_many(0)
  expect statement_of(new_loan, week, changes.reversed()) fails :returns_too_many(4)
}

test "a change that's dated outside the period is refused" {
  outside = on(each("2027-01-07", "2027-01-09"), :set_price(19_010))
  inside = on("2027-01-08", :set_price(19_010))
  expect statement_of(new_loan, friday, [outside]) fails :outside_period(0)
  expect statement_of(new_loan, friday, [inside, outside]) fails :outside_period(1)

  empty = between("2027-01-08", "2027-01-08")
  expect statement_of(new_loan, empty, [inside]) fails :outside_period(0)
}

test "a loan that's wholly returned earns nothing, keeps its carries, and may be lent again" {
  all_back = on("2027-01-10", :return_shares(25_000))
  days = statement_of(new_loan, between("2027-01-08", "2027-01-12"), [all_back])
  expect amounts(days) == [(4876, 56_371), (4876, 56_372), (0, 0), (0, 0)]
  expect postings(days) == [(4876, 56_371), (0, 0), (0, 0), (4876, 56_372)]
  expect days.closing == Position {
    terms: Terms { ..loan_a, quantity: 0 },
    fee: leg("29/48", 0, 9752),
    rebate: leg("1/18", 0, 112_743),
    date: date("2027-01-12"),
  }

  again = on("2027-01-12", :lend_shares(25_000))
  tuesday = statement_of(days.closing, between("2027-01-12", "2027-01-13"), [again])
  expect tuesday.closing == Position {
    terms: loan_a,
    fee: leg("29/32", 0, 14_628),
    rebate: leg("7/12", 0, 169_114),
    date: date("2027-01-13"),
  }
}

test "products of opposite signs add up toward the 128 bits, and don't cancel" {
  huge = Position.new(Terms {
    ..loan_a,
    quantity: 1_000_000_000_000,
    price: 1_000_000,
    fee_rate: 3_600_000,
    margin: 0,
  })

  changes = [on("2027-01-05", :set_fee_rate(-3_600_000))]
  days = statement_of(huge, between("2027-01-04", "2027-01-06"), changes)
  expect amounts(days) == [(1_000_000_000_000_000_000, 0), (-1_000_000_000_000_000_000, 0)]
  expect totals(days) == (0, 0)
  expect statement_of(huge, between("2027-01-04", "2027-01-07"), changes) fails :too_large
}

test "a quantity may fill 64 bits, and may not pass them even for a moment" {
  free = Position.new(Terms { ..loan_a, price: 0 })
  fill = on("2027-01-08", :lend_shares(Int.max_value() - 25_000))
  expect statement_of(free, friday, [fill]).closing.terms.quantity == Int.max_value()

  changes = [fill, on("2027-01-08", :lend_shares(1)), on("2027-01-08", :return_shares(1))]
  expect statement_of(free, friday, changes) fails :too_large
}

test "only a day's last price is turned into cash" {
  opening = Position.new(Terms { ..loan_a, margin: 105 })
  slip = on("2027-01-08", :set_price(9_000_000_000_000))
  mended = on("2027-01-08", :set_price(18_725))
  expect statement_of(opening, friday, [slip, mended]) == statement_of(opening, friday)
  expect statement_of(opening, friday, [mended, slip]) fails :too_large
}
