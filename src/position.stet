// Where a loan stands between two days.
part of accrual

// The shares that are out, and what they earn. The fee accrues on the price. The rebate accrues on
// the cash held for each share, which is the price times the margin, rounded up to the step.
pub data Terms {
  quantity: Quantity,
  price: Price,
  fee_rate: BasisPoints,
  rebate_rate: BasisPoints,
  day_count: DayCount,
  margin: Margin,
  step: Step,
}

// What the fee or the rebate has earned but not posted: a fraction, and whole minor units.
pub data Leg { carry: Carry, waiting: Int }

// No field has a default, so JSON that has lost one is rejected, and isn't read as zero.
pub data Position { terms: Terms, fee: Leg, rebate: Leg }

pub Position is Json { is_saved = true }

// The position of a new loan, which has nothing carried or waiting.
pub fn Position.new(terms: Terms) -> Position {
  leg = Leg { carry: Carry.zero(), waiting: 0 }
  Position { terms, fee: leg, rebate: leg }
}
