const quarter = parts_per_unit / 4

// Settles a whole number of quarters of a unit, and returns the amount and the quarters left over.
fn settle_quarters(earned: Int, carried: Int) -> (Int, Int) {
  earnings = Earnings { is_negative: earned < 0, size: u128.wrap(quarter * earned.abs()) }
  settled = earnings.settle(Carry { parts: quarter * carried })
  (settled.amount, Int(settled.carry.parts / quarter))
}

test settle_quarters {
  0, 3   => (0, 3)
  9, 0   => (2, 1)
  9, 3   => (3, 0)
  9, -3  => (1, 2)
  1, -3  => (0, -2)
  -9, 0  => (-2, -1)
  -9, -3 => (-3, 0)
  -9, 3  => (-1, -2)
  -1, 3  => (0, 2)
}

test "a year at 1% on 10,000 minor units earns exactly 100" {
  earnings = Earnings.of(4, 2500, 100, ticks_per_year) else panic("it fits")
  expect earnings.settle(Carry.zero()) == Settlement { amount: 100, carry: Carry.zero() }
}

test "the largest product is accepted, and settles with the largest carry" {
  // These are the factors of 2^128 - 1, in four groups.
  sign = each(1, -1)
  price = Price.units(67_280_421_310_721)
  rate = BasisPoints.units(sign * 4_294_967_297)
  earnings = Earnings.of(274_177, price, rate, 4_294_967_295) else panic("it fits")
  expect earnings.size == u128.max_value

  settled = earnings.settle(Carry { parts: sign * (parts_per_unit - 1) })
  expect settled.amount == sign * 2_122_678_636_879_871_644
  expect settled.carry.parts == i128(sign) * 117_330_607_431_768_211_454
}

test "a product of 2^128 is refused" {
  rate = BasisPoints.units(each(1, -1) * (1 << 32))
  expect Earnings.of(1 << 32, Price.units(1 << 32), rate, 1 << 32) is none
}

test "huge factors are accepted if another is zero" {
  most = Int.max_value()
  earnings = Earnings.of(most, Price.units(most), BasisPoints.units(Int.min_value()), 0)
  expect earnings?.size == u128.zero
}
