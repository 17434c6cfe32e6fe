// The terms that proved.stet's rules are written in, other than the textbook formulas.
part of proved

// Two pieces of a period, one after the other, have the whole period's bookings, total and carry.
spec fn make_up_the_whole(early: Accrual, late: Accrual, whole: Accrual) -> Bool {
  early.bookings + late.bookings == whole.bookings
    and early.total + late.total == whole.total
    and late.carry == whole.carry
}

// The loan on which a line's fee accrues.
spec fn fee_loan(line: Line) -> Loan {
  terms = line.terms
  Loan {
    quantity: terms.quantity,
    price: terms.price,
    rate: terms.fee_rate,
    day_count: terms.day_count,
  }
}

spec fn rebate_loan(line: Line) -> Loan {
  Loan { ..fee_loan(line), price: line.cash_per_share, rate: line.terms.rebate_rate }
}

spec fn changes_in(changes: [Change], period: Period) -> [Change] {
  changes.filter(change => period.has(change.date))
}

// Chooses a leg, so that one rule can be about both.
pub type Side = fee | rebate

spec fn Side.entry(self, line: Line) -> Entry {
  if self is :fee { line.fee } else { line.rebate }
}

spec fn Side.leg(self, position: Position) -> Leg {
  if self is :fee { position.fee } else { position.rebate }
}

// What has accrued in a date's calendar month, before `start` and in these lines from then on.
spec fn Side.bill(self, date: Date, lines: [Line], opening: Position, start: Date) -> Int? {
  began_earlier = is_same_month(start, date) and start.day > 1
  earlier = if began_earlier { try @leg(opening).month_to_date } else { 0 }
  earlier + @accrued_in_month(date, lines)
}

spec fn Side.accrued_in_month(self, date: Date, lines: [Line]) -> Int {
  lines.sum(line => if is_same_month(line.date, date) { @entry(line).amount } else { 0 })
}

spec fn is_same_month(a: Date, b: Date) -> Bool { a.year == b.year and a.month == b.month }
