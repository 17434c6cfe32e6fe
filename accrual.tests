fn date(text: Str) -> Date { Date.parse(text) else panic("{text} isn't a date") }

fn between(start: Str, end: Str) -> Period { Period { start: date(start), end: date(end) } }

fn Accrual.amounts(self) -> List<Int> { @bookings.map(booking => booking.amount) }

// $1,000,000 at 1% is $27.777… a day.
const million = Loan { quantity: 10_000, price: 10_000, rate: 100, day_count: :actual_360 }

test "the fractions of each day add up to an extra cent" {
  week = accrue(million, between("2027-01-04", "2027-01-09"), Carry.zero())
  expect week.amounts() == [2777, 2778, 2778, 2778, 2777]
  expect week.total == 13_888
  expect week.carry.parts * 9 == 8 * parts_per_unit
  expect week.bookings.map(booking => booking.date.day) == [4, 5, 6, 7, 8]
}

test "last period's carry is booked in this one" {
  monday = accrue(million, between("2027-01-04", "2027-01-05"), Carry.zero())
  expect accrue(million, between("2027-01-05", "2027-01-06"), monday.carry).total == 2778
}

test "a negative rate gives the same amounts with the other sign" {
  week = accrue(Loan { ..million, rate: -100 }, between("2027-01-04", "2027-01-09"), Carry.zero())
  expect week.amounts() == [-2777, -2778, -2778, -2778, -2777]
  expect week.carry.parts * 9 == -8 * parts_per_unit
}

test "a loan that earns less than a cent a day books a cent when it has earned one" {
  small = Loan { ..million, quantity: 1, rate: 90 }
  expect accrue(small, between("2027-01-01", "2027-01-09"), Carry.zero()).amounts()
    == [0, 0, 0, 1, 0, 0, 0, 1]
}

fn total_at_ten_percent(convention: DayCount) -> Int {
  loan = Loan { quantity: 1, price: 1_000_000, rate: 1000, day_count: convention }
  accrue(loan, between("2003-11-01", "2004-05-01"), Carry.zero()).total
}

// The period has 61 days in a common year and 121 in a leap year, and is six whole months.
test total_at_ten_percent {
  :actual_360    => 50_555
  :actual_365    => 49_863
  :actual_actual => 49_772
  :thirty_360    => 50_000
}

test "30/360 books nothing on a long month's 30th, and three days on February 28" {
  loan = Loan { ..million, rate: 360, day_count: :thirty_360 }
  expect accrue(loan, between("2027-01-29", "2027-02-01"), Carry.zero()).amounts()
    == [10_000, 0, 10_000]
  expect accrue(loan, between("2027-02-27", "2027-03-01"), Carry.zero()).amounts()
    == [10_000, 30_000]
}

test "an empty period books nothing and keeps its carry" {
  carry = accrue(million, between("2027-01-04", "2027-01-05"), Carry.zero()).carry
  empty = accrue(million, between("2027-01-05", "2027-01-05"), carry)
  expect empty.total == 0 and empty.bookings.is_empty() and empty.carry == carry
}

test "a period that ends before it starts is refused" {
  expect accrue(million, between("2027-01-05", "2027-01-04"), Carry.zero()) fails :ends_before_start
}

test "a period whose product is too large is refused, though each of its days fits" {
  // This earns 10^18 minor units a day, and 128 bits hold about 2.1 times that.
  huge = Loan { ..million, quantity: 1_000_000_000_000_000_000, rate: each(360, -360) }
  expect accrue(huge, between("2027-01-01", "2027-01-03"), Carry.zero()).total.abs()
    == 2_000_000_000_000_000_000
  expect accrue(huge, between("2027-01-01", "2027-01-04"), Carry.zero()) fails :too_large
}

test "a single day that's too large is refused" {
  huge = Loan { ..million, quantity: Int.max_value(), price: Price.units(Int.max_value()) }
  expect accrue(huge, between("2027-01-01", "2027-01-02"), Carry.zero()) fails :too_large
}
