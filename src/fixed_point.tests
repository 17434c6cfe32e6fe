import json { Json }

const quarter = parts_per_unit / 4

// Settles a whole number of quarters of a unit, and returns the amount and the quarters left over.
fn settle_quarters(earned: Int, carried: Int) -> (Int, Int) {
  earnings = Earnings { is_negative: earned < 0, size: u128.wrap(quarter * earned.abs()) }
  settled = earnings.settle(Carry { parts: quarter * carried })
  (settled.amount, Int(settled.carry.parts / quarter))
}

test settle_quarters {
  0, 3   => (0, 3)
  9, 0   => (2, 1)
  9, 3   => (3, 0)
  9, -3  => (1, 2)
  1, -3  => (0, -2)
  -9, 0  => (-2, -1)
  -9, -3 => (-3, 0)
  -9, 3  => (-1, -2)
  -1, 3  => (0, 2)
}

test "a year at 1% on 10,000 minor units earns exactly 100" {
  earnings = Earnings.of(4, 2500, 100, ticks_per_year) else panic("it fits")
  expect earnings.settle(Carry.zero()) == Settlement { amount: 100, carry: Carry.zero() }
}

test "the largest product is accepted, and settles with the largest carry" {
  // These are the factors of 2^128 - 1, in four groups.
  sign = each(1, -1)
  price = Price.units(67_280_421_310_721)
  rate = BasisPoints.units(sign * 4_294_967_297)
  earnings = Earnings.of(274_177, price, rate, 4_294_967_295) else panic("it fits")
  expect earnings.size == u128.max_value

  settled = earnings.settle(Carry { parts: sign * (parts_per_unit - 1) })
  expect settled.amount == sign * 2_122_678_636_879_871_644
  expect settled.carry.parts == i128(sign) * 117_330_607_431_768_211_454
}

test "a product of 2^128 is refused" {
  rate = BasisPoints.units(each(1, -1) * (1 << 32))
  expect Earnings.of(1 << 32, Price.units(1 << 32), rate, 1 << 32) is none
}

test "huge factors are accepted if another is zero" {
  most = Int.max_value()
  earnings = Earnings.of(most, Price.units(most), BasisPoints.units(Int.min_value()), 0)
  expect earnings?.size == u128.zero
}

fn reread(text: Str) -> Text { Carry.read(text).map(carry => "{carry}") else "refused" }

test reread {
  "0"                       => "0"
  "0/7"                     => "0"
  "7/9"                     => "7/9"
  "-1/4"                    => "-1/4"
  "7/14"                    => "1/2"
  "777778/1000000"          => "388889/500000"
  "1/160308000000000000000" => "1/160308000000000000000"
  "1/7"                     => "refused"
  "1"                       => "refused"
  "9/9"                     => "refused"
  "-10/9"                   => "refused"
  "0/0"                     => "refused"
  "1/-2"                    => "refused"
  "0.5"                     => "refused"
  "1/2/3"                   => "refused"
  "1/"                      => "refused"
  "/4"                      => "refused"
  "x/4"                     => "refused"
  "1/4x"                    => "refused"
  "0/x"                     => "refused"
  "1 /4"                    => "refused"
  ""                        => "refused"
  "-170141183460469231731687303715884105728/2" => "refused"
  "1/170141183460469231731687303715884105728" => "refused"
}

test "a fraction has its own value" { expect Carry.of(-3, 4) == Carry { parts: -3 * quarter } }

test "a small fraction is accepted just when it's under a unit and needs no rounding" {
  for denominator in -3..=130 {
    for numerator in -131..=131 {
      is_exact = numerator.abs() < denominator and numerator * parts_per_unit % denominator == 0
      expect (Carry.of(numerator, denominator) is not none) == is_exact
    }
  }
}

test "a fraction of huge numbers is accepted if it reduces to an exact one" {
  seventh = i128.max_value() / 7
  expect Carry.of(-3 * seventh, 6 * seventh) == Carry { parts: -2 * quarter }
  expect Carry.of(seventh, 7 * seventh) is none
}

data Saved is Json { carry: Carry }

test "a carry reads back exactly, from text and from JSON" (carry: Carry) {
  expect Carry.read("{carry}") == carry
  expect json.decode<Saved>(json.encode(Saved { carry })).carry == carry
}

test "JSON has a carry as a string" {
  expect json.encode(Saved { carry: Carry { parts: quarter } }) == `{"carry":"1/4"}`
}

test "JSON that isn't an exact carry is rejected, and isn't read as zero" {
  saved = each(`{"carry":"1/7"}`, `{"carry":"5/4"}`, `{"carry":""}`, `{"carry":0.25}`, `{}`)
  expect json.decode<Saved>(saved) fails _
}

test "JSON whose carry has a number beyond an i128 is rejected" {
  expect json.decode<Saved>(`{"carry":"1/170141183460469231731687303715884105728"}`) fails _
}
