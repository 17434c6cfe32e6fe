// The plain calls, `accrue` and `accrue_on`. tests/helpers.tests says where other tests go.
import ./tests/helpers { between }

fn Accrual.amounts(self) -> List<Int> { @bookings.map(booking => booking.amount) }

// $1,000,000 at 1% is $27.777… a day.
const million = Loan { quantity: 10_000, price: 10_000, rate: 100, day_count: :actual_360 }

test "the fractions of each day add up to an extra cent" {
  week = accrue(million, between("2027-01-04", "2027-01-09"), Carry.zero())
  expect week.amounts() == [2777, 2778, 2778, 2778, 2777]
  expect week.total == 13_888
  expect week.carry.parts * 9 == 8 * parts_per_unit
  expect week.bookings.map(booking => booking.date.day) == [4, 5, 6, 7, 8]
}

test "last period's carry is booked in this one" {
  monday = accrue(million, between("2027-01-04", "2027-01-05"), Carry.zero())
  expect accrue(million, between("2027-01-05", "2027-01-06"), monday.carry).total == 2778
}

test "a negative rate gives the same amounts with the other sign" {
  week = accrue(Loan { ..million, rate: -100 }, between("2027-01-04", "2027-01-09"), Carry.zero())
  expect week.amounts() == [-2777, -2778, -2778, -2778, -2777]
  expect week.carry.parts * 9 == -8 * parts_per_unit
}

test "a negative carry is booked in the next period too" {
  rebate = Loan { ..million, rate: -100 }
  monday = accrue(rebate, between("2027-01-04", "2027-01-05"), Carry.zero())
  tuesday = accrue(rebate, between("2027-01-05", "2027-01-06"), monday.carry)
  expect tuesday.amounts() == [-2778] and tuesday.carry == Carry.of(-5, 9)
}

test "a carry of the other sign is set against what's earned" {
  sign = each(1, -1)
  loan = Loan { ..million, rate: BasisPoints.units(sign * 1_000_000) }
  carry = Carry.of(sign * -8, 9) else panic("that's exact")
  monday = accrue(loan, between("2027-01-04", "2027-01-05"), carry)
  expect monday.amounts() == [sign * 2776] and monday.carry == Carry.of(sign * 8, 9)
}

test "a loan that earns less than a cent a day books a cent when it has earned one" {
  small = Loan { ..million, quantity: 1, rate: 90 }
  expect accrue(small, between("2027-01-01", "2027-01-09"), Carry.zero()).amounts()
    == [0, 0, 0, 1, 0, 0, 0, 1]
}

fn total_at_ten_percent(convention: DayCount) -> Int {
  loan = Loan { quantity: 1, price: 1_000_000, rate: 1000, day_count: convention }
  accrue(loan, between("2003-11-01", "2004-05-01"), Carry.zero()).total
}

// The period has 61 days in a common year and 121 in a leap year, and is six whole months.
test total_at_ten_percent {
  :actual_360    => 50_555
  :actual_365    => 49_863
  :actual_actual => 49_772
  :thirty_360    => 50_000
}

fn total_for_400_years(convention: DayCount) -> Int {
  loan = Loan { ..million, day_count: convention }
  accrue(loan, between("2000-01-01", "2400-01-01"), Carry.zero()).total
}

// The calendar repeats after 400 years, which are 146,097 days. The loan earns 1,000,000 a year.
test total_for_400_years {
  :actual_360    => 405_825_000
  :actual_365    => 400_265_753
  :actual_actual => 400_000_000
  :thirty_360    => 400_000_000
}

test "30/360 books nothing on a long month's 30th, and three days on February 28" {
  loan = Loan { ..million, rate: 360, day_count: :thirty_360 }
  expect accrue(loan, between("2027-01-29", "2027-02-01"), Carry.zero()).amounts()
    == [10_000, 0, 10_000]
  expect accrue(loan, between("2027-02-27", "2027-03-01"), Carry.zero()).amounts()
    == [10_000, 30_000]
}

test "an empty period books nothing and keeps its carry" {
  carry = accrue(million, between("2027-01-04", "2027-01-05"), Carry.zero()).carry
  empty = accrue(million, between("2027-01-05", "2027-01-05"), carry)
  expect empty.total == 0 and empty.bookings.is_empty() and empty.carry == carry
}

test "a period that ends before it starts is refused" {
  expect accrue(million, between("2027-01-05", "2027-01-04"), Carry.zero()) fails :ends_before_start
}

test "a period whose product is too large is refused, though each of its days fits" {
  // This earns 10^18 minor units a day, and 128 bits hold about 2.1 times that.
  huge = Loan { ..million, quantity: 1_000_000_000_000_000_000, rate: each(360, -360) }
  expect accrue(huge, between("2027-01-01", "2027-01-03"), Carry.zero()).total.abs()
    == 2_000_000_000_000_000_000
  expect accrue(huge, between("2027-01-01", "2027-01-04"), Carry.zero()) fails :too_large
}

test "a single day that's too large is refused" {
  huge = Loan { ..million, quantity: Int.max_value(), price: Price.units(Int.max_value()) }
  expect accrue(huge, between("2027-01-01", "2027-01-02"), Carry.zero()) fails :too_large
}

fn is_weekday(day: Date) -> Bool { day.weekday() <= 5 }

test "a day that the calendar leaves out books nothing, and passes its carry on" {
  accrued = accrue_on(million, between("2027-01-08", "2027-01-12"), Carry.zero(), is_weekday)
  expect accrued.amounts() == [2777, 0, 0, 2778]
  expect accrued.total == 5555
  expect accrued.bookings.map(booking => booking.is_accruing) == [true, false, false, true]
  expect accrued.bookings[2].carry == accrued.bookings[0].carry
}

test "under 30/360, a day that's left out takes all the days that it counts for" {
  // February 28, 2027 is a Sunday.
  loan = Loan { ..million, rate: 360, day_count: :thirty_360 }
  expect accrue_on(loan, between("2027-02-26", "2027-03-02"), Carry.zero(), is_weekday).amounts()
    == [10_000, 0, 0, 10_000]
}

test "under 30/360, an open 30th books nothing even if the 31st is left out" {
  // January 30, 2026 is a Friday.
  loan = Loan { ..million, rate: 360, day_count: :thirty_360 }
  expect accrue_on(loan, between("2026-01-29", "2026-02-03"), Carry.zero(), is_weekday).amounts()
    == [10_000, 0, 0, 0, 10_000]
}

test "days that are left out don't count toward the 128 bits" {
  huge = Loan { ..million, quantity: 1_000_000_000_000_000_000, rate: 360 }
  expect accrue_on(huge, between("2027-01-08", "2027-01-12"), Carry.zero(), is_weekday).total
    == 2_000_000_000_000_000_000
}

data UnknownYear { year: Int }

fn is_open_in_2027(day: Date) -> Bool {
  if day.year != 2027 { fail UnknownYear { year: day.year } }
  is_weekday(day)
}

test "a calendar's own failure reaches the caller" {
  expect accrue_on(
    million,
    between("2027-12-30", "2028-01-01"),
    Carry.zero(),
    is_open_in_2027,
  ).total == 5555
  expect accrue_on(
    million,
    between("2027-12-30", "2028-01-02"),
    Carry.zero(),
    is_open_in_2027,
  ) fails UnknownYear { year: 2028 }
}

test "a calendar's failure comes before a period that's too large, but after such a day" {
  period = between("2027-12-27", "2028-01-04")
  huge = Loan { ..million, quantity: 1_000_000_000_000_000_000, rate: 360 }
  expect accrue_on(huge, period, Carry.zero(), is_open_in_2027) fails UnknownYear { year: 2028 }
  expect accrue_on(
    Loan { ..huge, rate: 3600 },
    period,
    Carry.zero(),
    is_open_in_2027,
  ) fails :too_large
}

test "splitting a period anywhere gives the same bookings" {
  loan = Loan { ..million, rate: each(37.5, -1250.0625), day_count: each(DayCount.all) }
  period = between("2027-12-28", "2028-03-02")
  whole = accrue_on(loan, period, Carry.zero(), is_weekday)
  for middle in period.start.through(period.end) {
    early = accrue_on(loan, Period { ..period, end: middle }, Carry.zero(), is_weekday)
    late = accrue_on(loan, Period { ..period, start: middle }, early.carry, is_weekday)
    expect early.bookings + late.bookings == whole.bookings
    expect early.total + late.total == whole.total and late.carry == whole.carry
  }
}

test "a refusal says why" {
  expect "{Refusal.ends_before_start}" == "the period ends before it starts"
  expect "{Refusal.too_large}".ends_with("doesn't fit in 128 bits")
}
