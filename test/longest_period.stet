// Accrues every date that there is, under each day count, in a built program.
import accrual { Carry, DayCount, Loan, Period }
import time { Date }

// These were worked out separately, with exact fractions.
table expected_total_and_carry(day_count: DayCount) -> Str {
  :actual_360    => "17810322760 5/12"
  :actual_365    => "17566345736 22/73"
  :actual_actual => "17554682690 145/292"
  :thirty_360    => "17554682623 67/96"
}

fn main() -> u8 {
  period = Period {
    start: Date { year: 0, month: 1, day: 1 },
    end: Date { year: 9999, month: 12, day: 31 },
  }

  for day_count in DayCount.all {
    loan = Loan { quantity: 25_000, price: 18_725, rate: 37.5, day_count }
    accrued = accrual.accrue(loan, period, Carry.zero())
    found = "{accrued.total} {accrued.carry}"
    if found != expected_total_and_carry(day_count) or accrued.bookings.size != 3_652_424 {
      Log.line("{day_count} gave {found} in {accrued.bookings.size} bookings")
      return 1
    }
  }

  0
}
