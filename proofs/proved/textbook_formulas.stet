// What a loan earns under each day count, as you'd work it out by hand. These formulas share no
// arithmetic with the package, so that the rules in proved.stet can hold it to them.
part of proved

spec data Fraction { above: Int, below: Int }

// The formulas divide by these, so they go by a price's and a rate's value, whatever their places.
const one_minor_unit: MinorUnits = 1
const hundred_percent: BasisPoints = 10_000

// What a loan earns in a period, in minor units.
spec fn textbook_earnings(loan: Loan, period: Period) -> Fraction {
  years = textbook_years(loan.day_count, period.start, period.end)
  Fraction {
    above: loan.quantity * loan.price.units * loan.rate.units * years.above,
    below: one_minor_unit.units * hundred_percent.units * years.below,
  }
}

spec fn textbook_years(day_count: DayCount, start: Date, end: Date) -> Fraction {
  claim result.below > 0

  match day_count {
    :actual_360 => Fraction { above: time.days_between(start, end), below: 360 }
    :actual_365 => Fraction { above: time.days_between(start, end), below: 365 }
    :thirty_360 => {
      days = 360 * (end.year - start.year)
        + 30 * (end.month - start.month)
        + min(end.day, 30)
        - min(start.day, 30)
      Fraction { above: days, below: 360 }
    }
    :actual_actual => {
      // The rest of the first year and the start of the last are each divided by the length of
      // their own year, and each year between them counts for 1.
      (first, last) = (year_length(start.year), year_length(end.year))
      above = (first - days_into_year(start)) * last
        + (end.year - start.year - 1) * first * last
        + days_into_year(end) * first
      Fraction { above, below: first * last }
    }
  }
}

spec fn year_length(year: Int) -> Int {
  if time.is_leap_year(year) { 366 } else { 365 }
}

spec fn days_into_year(date: Date) -> Int {
  epoch_day(date) - epoch_day(Date { year: date.year, month: 1, day: 1 })
}
