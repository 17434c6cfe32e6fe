// Prints plain accruals of one loan's fee and another's rebate. The borrowed stock is marked to a
// new price midway, so its fee is accrued as two periods, with the carry passed between them.
import accrual { Accrual, Carry, Loan, Period }
import time { Date }

type Usd = Decimal(2)

const new_year = Date { year: 2027, month: 1, day: 1 }

fn january(start: time.Day, end: time.Day) -> Period {
  Period { start: new_year.with_day(start), end: new_year.with_day(end) }
}

fn is_business_day(date: Date) -> Bool { date.weekday() <= 5 and date != new_year }

fn dollars(cents: Int) -> Text { Usd.units(cents).text().pad_start(10) }

fn print_accrual(title: Str, accrued: Accrual) {
  Console.print(title)
  for booking in accrued.bookings {
    note = if booking.is_accruing { "" } else { "  closed" }
    Console.print("  {booking.date}{dollars(booking.amount)}{note}")
  }

  Console.print("  total     {dollars(accrued.total)}  carrying {accrued.carry} of a cent")
}

fn main() {
  // Prices are in cents, and rates are in basis points a year.
  stock = Loan { quantity: 25_000, price: 18_725, rate: 37.5, day_count: :actual_360 }
  before = accrual.accrue(stock, january(1, 4), Carry.zero())
  print_accrual("Fee on 25,000 shares at $187.25", before)

  after = accrual.accrue(Loan { ..stock, price: 19_010 }, january(4, 7), before.carry)
  print_accrual("Fee after they're marked to $190.10", after)

  // Cash that's held as one sum is a quantity of cents, each with a price of 1.
  cash = Loan { quantity: 500_000_000, price: 1, rate: 412.25, day_count: :actual_365 }
  rebate = accrual.accrue_on(cash, january(1, 7), Carry.zero(), is_business_day)
  print_accrual("Rebate on $5,000,000 of cash, for business days only", rebate)
}
