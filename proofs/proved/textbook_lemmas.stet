// Shows that a plain accrual's ticks and parts come to what the textbook formulas give.
part of proved

spec fn parts_earned(loan: Loan, period: Period) -> Int {
  loan.parts_per_tick()
    * loan.ticks_between(epoch_day(period.start), epoch_day(period.end), _ => true)
}

proof fn parts_are_the_textbook_earnings(loan: Loan, period: Period) {
  require period.start <= period.end

  earned = textbook_earnings(loan, period)
  claim parts_earned(loan, period) * earned.below == earned.above * parts_per_unit

  ticks_are_the_textbook_years(loan, period.start, period.end)
}

proof fn ticks_are_the_textbook_years(loan: Loan, start: Date, end: Date) {
  require start <= end

  ticks = loan.ticks_between(epoch_day(start), epoch_day(end), _ => true)
  years = textbook_years(loan.day_count, start, end)
  claim ticks * years.below == years.above * ticks_per_year

  // The sum is over day numbers, and the formula is over dates.
  time.epoch_day_round_trip(end)
  time.epoch_day_round_trip(start)
  ticks_add_up(loan, epoch_day(start), epoch_day(end))
  if loan.day_count is :actual_actual { whole_years_and_days(start, end) }
}

proof fn whole_years_and_days(start: Date, end: Date) {
  years = textbook_years(:actual_actual, start, end)
  claim (ticks_until(end) - ticks_until(start)) * years.below == years.above * ticks_per_year
}

// Under 30/360, the days from a fixed origin to a date.
spec fn thirty_360_days_until(date: Date) -> Int {
  thirty_360_day_number(date.year, date.month, date.day)
}

// Under actual/actual, the ticks from the start of year 0 to a date.
spec fn ticks_until(date: Date) -> Int {
  date.year * ticks_per_year + days_into_year(date) * day_ticks(:actual_actual, date)
}

proof fn ticks_add_up(loan: Loan, first: time.DayNumber, end: time.DayNumber) {
  require first <= end
  decreases end - first

  ticks = loan.ticks_between(first, end, _ => true)
  claim if loan.day_count is :actual_360 { ticks == (end - first) * (ticks_per_year / 360) }
  claim if loan.day_count is :actual_365 { ticks == (end - first) * (ticks_per_year / 365) }
  claim if loan.day_count is :actual_actual {
    ticks == ticks_until(date_of_epoch_day(end)) - ticks_until(date_of_epoch_day(first))
  }

  claim if loan.day_count is :thirty_360 {
    days = thirty_360_days_until(date_of_epoch_day(end))
      - thirty_360_days_until(date_of_epoch_day(first))
    ticks == days * (ticks_per_year / 360)
  }

  if first < end {
    ticks_add_up(loan, first, end - 1)
    ticks_of_one_day(date_of_epoch_day(end - 1), date_of_epoch_day(end))
  }
}

proof fn ticks_of_one_day(date: Date, next: Date) {
  require epoch_day(next) == epoch_day(date) + 1

  claim day_ticks(:actual_actual, date) == ticks_until(next) - ticks_until(date)
  claim day_ticks(:thirty_360, date)
    == (thirty_360_days_until(next) - thirty_360_days_until(date)) * (ticks_per_year / 360)

  following = if date.day < time.month_length(date.year, date.month) {
    Date { ..date, day: date.day + 1 }
  } else if date.month < 12 {
    Date { year: date.year, month: date.month + 1, day: 1 }
  } else {
    Date { year: date.year + 1, month: 1, day: 1 }
  }

  prove epoch_day(following) == epoch_day(date) + 1
}

proof fn same_fraction(a: Int, b: Int, c: Int, d: Int) {
  require b > 0, d > 0, a * d == c * b

  claim a / b == c / d

  // Put both over the same denominator.
  prove a * d / (b * d) == a / b
  prove c * b / (d * b) == c / d
}
