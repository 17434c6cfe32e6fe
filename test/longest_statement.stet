// Gives statements for a century and for every date that there is, in a built program. The loan is
// marked on each day, and the marks are listed last to first.
import accrual { Change, Period, Position, Price, Terms }
import time { Date }

const terms = Terms {
  quantity: 25_000,
  price: 18_725,
  fee_rate: 37.5,
  rebate_rate: 425,
  day_count: :actual_360,
  margin: 102,
  step: 100,
}

// The totals, carries and last months to date were worked out separately, with exact fractions.
table Span   | days: Size | expected: Str                       | to_date: (Int, Int) {
  century    | 36_525     | "175929570 5/16, 2039080642 13/36"  | (149_422, 1_729_219)
  every_date | 3_652_424  | "17595806165 5/8, 203941221319 4/9" | (143_816, 1_664_583)
}

fn main() -> u8 {
  start = Date { year: 0, month: 1, day: 1 }
  for span in Span.all {
    var marks = List<Change>()
    for at in reverse 0..span.days {
      date = start.plus_days(at) else panic("that's a date")
      marks.push(Change { date, action: :set_price(Price(18_000 + at % 1000)) })
    }

    period = Period { start, end: start.plus_days(span.days) else panic("that's a date") }
    began = Clock.monotonic()
    drawn = accrual.statement(Position.new(terms), marks, period, date => date.weekday() <= 5)
    took = Clock.monotonic() - began

    closing = drawn.closing
    found = "{drawn.fee_total} {closing.fee.carry}, {drawn.rebate_total} {closing.rebate.carry}"
    Log.line("{span} gave {found} in {drawn.lines.size} lines, and took {took}")
    if found != span.expected or drawn.lines.size != span.days { return 1 }
    if closing.fee.month_to_date != span.to_date.0 { return 1 }
    if closing.rebate.month_to_date != span.to_date.1 { return 1 }
    if closing.date != period.end { return 1 }
  }

  0
}
