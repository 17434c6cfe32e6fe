// Where a loan stands between two days.
part of accrual

// The shares that are out, and what they earn. The fee accrues on the price. The rebate accrues on
// the cash held for each share, which is the price times the margin, rounded up to the step.
pub data Terms {
  quantity: Quantity,
  price: Price,
  fee_rate: BasisPoints,
  rebate_rate: BasisPoints,
  day_count: DayCount,
  margin: Margin,
  step: Step,
}

// Where the fee or the rebate stands. What it has earned but not posted is a fraction, `carry`, and
// whole minor units, `waiting`. Its month to date is the last day's, or none if that isn't known,
// as in a position that was saved before there was such a figure.
pub data Leg { carry: Carry, waiting: Int, month_to_date: Int? = none }

// A field that JSON has lost is never read as zero. A month to date is then none, and any other is
// required.
pub data Position { terms: Terms, fee: Leg, rebate: Leg }

pub Position is Json { is_saved = true }

// The position of a new loan, which has nothing carried, waiting or accrued.
pub fn Position.new(terms: Terms) -> Position {
  leg = Leg { carry: Carry.zero(), waiting: 0, month_to_date: 0 }
  Position { terms, fee: leg, rebate: leg }
}
