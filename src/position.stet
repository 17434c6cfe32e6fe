// Where a loan stands between two days. No field here has a default, so that code which builds a
// position from its parts has to give them all.
part of accrual

// The shares that are out, and what they earn. The fee accrues on the price. The rebate accrues on
// the cash held for each share, which is the price times the margin, rounded up to the step.
pub data Terms {
  quantity: Quantity,
  price: Price,
  fee_rate: BasisPoints,
  rebate_rate: BasisPoints,
  day_count: DayCount,
  margin: Margin,
  step: Step,
}

// Where the fee or the rebate stands. What it has earned but not posted is a fraction, `carry`, and
// whole minor units, `waiting`. Its month to date is the last day's, or none if that isn't known,
// as in a position that was saved before there was such a figure.
pub data Leg { carry: Carry, waiting: Int, month_to_date: Int? }

// `date` is the end of the last period that had any days, and so the start of the next. It's none
// for a new loan, or if it isn't known, and then a period may start on any day.
pub data Position { terms: Terms, fee: Leg, rebate: Leg, date: Date? }

// A field that JSON has lost is never read as zero. A month to date or a date is then none, and any
// other is required.
pub Position is Json { is_saved = true }

// The position of a new loan, which has nothing carried, waiting or accrued, and no date.
pub fn Position.new(terms: Terms) -> Position {
  leg = Leg { carry: Carry.zero(), waiting: 0, month_to_date: 0 }
  Position { terms, fee: leg, rebate: leg, date: none }
}
