// Runs a loan a day at a time, as a program would that keeps its position in a table's columns.
//
// missing_part.sh edits copies of this file with sed, to leave out each part in turn. So keep it
// laid out like this:
// - `data Row {` and its closing brace are each a whole line, with no indent. Between them, each
//   column has a line of its own.
// - `position_of` reads each column on a line of its own, which is just `field: row.column,`. No
//   other line ends that way, and no comment follows the comma.
// - The names of those columns and fields have only lowercase letters and underscores.
// - The package is imported by its name, and nothing by a path, since the copies are in tmp/.
import accrual {
  BasisPoints, Carry, DayCount, Leg, Margin, Period, Position, Price, Quantity, Step, Terms,
}
import time { Date }

data Row {
  quantity: Quantity,
  price: Price,
  fee_rate: BasisPoints,
  rebate_rate: BasisPoints,
  day_count: DayCount,
  margin: Margin,
  step: Step,
  fee_carry: Carry,
  fee_waiting: Int,
  fee_month_to_date: Int?,
  rebate_carry: Carry,
  rebate_waiting: Int,
  rebate_month_to_date: Int?,
  date: Date?,
}

fn row_of(position: Position) -> Row {
  Row {
    quantity: position.terms.quantity,
    price: position.terms.price,
    fee_rate: position.terms.fee_rate,
    rebate_rate: position.terms.rebate_rate,
    day_count: position.terms.day_count,
    margin: position.terms.margin,
    step: position.terms.step,
    fee_carry: position.fee.carry,
    fee_waiting: position.fee.waiting,
    fee_month_to_date: position.fee.month_to_date,
    rebate_carry: position.rebate.carry,
    rebate_waiting: position.rebate.waiting,
    rebate_month_to_date: position.rebate.month_to_date,
    date: position.date,
  }
}

fn position_of(row: Row) -> Position {
  Position {
    terms: Terms {
      quantity: row.quantity,
      price: row.price,
      fee_rate: row.fee_rate,
      rebate_rate: row.rebate_rate,
      day_count: row.day_count,
      margin: row.margin,
      step: row.step,
    },
    fee: Leg {
      carry: row.fee_carry,
      waiting: row.fee_waiting,
      month_to_date: row.fee_month_to_date,
    },
    rebate: Leg {
      carry: row.rebate_carry,
      waiting: row.rebate_waiting,
      month_to_date: row.rebate_month_to_date,
    },
    date: row.date,
  }
}

const loan_a = Terms {
  quantity: 25_000,
  price: 18_725,
  fee_rate: 37.5,
  rebate_rate: 425,
  day_count: :actual_360,
  margin: 102,
  step: 100,
}

const new_year = Date { year: 2027, month: 1, day: 1 }

fn is_business_day(date: Date) -> Bool { date.weekday() <= 5 and date != new_year }

fn main() -> u8 {
  january = Period { start: new_year, end: Date { ..new_year, month: 2 } }
  whole = accrual.statement(Position.new(loan_a), [], january, is_business_day)

  var row = row_of(Position.new(loan_a))
  for line in whole.lines {
    day = Period { start: line.date, end: line.date.plus_days(1) else panic("that's a date") }
    night = accrual.statement(position_of(row), [], day, is_business_day)
    if night.lines != [line] {
      Log.line("{line.date} doesn't have the line that it has in January's statement")
      return 1
    }

    row = row_of(night.closing)
  }

  is_billed = (row.fee_month_to_date, row.rebate_month_to_date) == (151_165, 1_747_517)
  if is_billed and position_of(row) == whole.closing { 0 } else { 1 }
}
