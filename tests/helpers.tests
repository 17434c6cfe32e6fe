// What the tests of positions and statements share.
import accrual { Carry, Terms }

pub const loan_a = Terms {
  quantity: 25_000,
  price: 18_725,
  fee_rate: 37.5,
  rebate_rate: 425,
  day_count: :actual_360,
  margin: 102,
  step: 100,
}

pub fn carry(text: Str) -> Carry { Carry.read(text) else panic("{text} isn't a carry") }
