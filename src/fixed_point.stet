// Multiplies quantity, price, rate and time with no rounding, and splits the product into whole
// minor units and a fraction to carry.
import u128 { U128 }
import ../proofs/fractions { divided_by_a_common_factor, euclid, exact_in_lowest_terms }
import ./day_count { ticks_per_year }

// A number of shares or bonds.
pub type Quantity = Int where it >= 0

// The value of one share or bond in minor units, so $187.255 is 18_725.5.
pub type Price = MinorUnits where it >= 0

// Read a price from text as one of these, and then check it with Price.of.
pub type MinorUnits = Decimal(6)

// A yearly rate in basis points, so 0.375% is 37.5. It may be negative.
pub type BasisPoints = Decimal(4)

// Fractions of a minor unit are counted in parts. One part is what the smallest step of a price
// earns in one tick at the smallest step of a rate, so every product is a whole number of parts.
pub const parts_per_unit: i128 = i128(price_steps_per_unit) * rate_steps_per_whole * ticks_per_year

const price_steps_per_unit = 1_000_000
const rate_steps_per_whole = 10_000 * 10_000

// A fraction of a minor unit that has been earned but not yet booked. It's the same under every day
// count, so it can follow a loan whose terms change.
pub type Carry { pub readonly parts: i128 } where -parts_per_unit < parts < parts_per_unit

// The carry that a new loan starts with.
pub fn Carry.zero() -> Carry {
  claim result.parts == 0

  Carry { parts: 0 }
}

// Returns this fraction of a minor unit, such as an opening balance from another system. It's none
// if the denominator isn't positive, the fraction is a whole unit or more, or it would be rounded.
pub fn Carry.of(numerator: i128, denominator: i128) -> Carry? {
  claim (result is not none) == is_exact_carry(numerator, denominator)
  claim if result is some(carry) { carry.parts * denominator == numerator * parts_per_unit }

  if denominator <= 0 or not (-denominator < numerator < denominator) { return none }
  common = gcd(denominator, numerator.abs())
  (above, below) = (numerator / common, denominator / common)
  prove above * common == numerator and below * common == denominator
  proof exact_in_lowest_terms(numerator, denominator, parts_per_unit)
  if parts_per_unit % below != 0 { return none }
  prove -below < above < below
  prove -parts_per_unit < above * (parts_per_unit / below) < parts_per_unit
  Carry { parts: above * (parts_per_unit / below) }
}

// The fraction is less than one minor unit, and is a whole number of parts.
pub spec fn is_exact_carry(numerator: Int, denominator: Int) -> Bool {
  numerator.abs() < denominator and numerator * parts_per_unit % denominator == 0
}

// A carry is written as a fraction in lowest terms, such as 7/9, -1/4 or 0. So it's exact, and one
// that was saved doesn't depend on the size of a part.
pub Carry is Shown, FromText {
  misfit = "must be an exact fraction of a minor unit, such as 7/9"

  // The proof that a format reads a carry back goes by this.
  spec fn printed(self) -> List<u8> {
    claim is_utf8(result)
    claim fraction_in(result) is some((above, below))
      and below > 0
      and @parts * below == above * parts_per_unit

    if @parts == 0 { return "0" }
    common = euclid(parts_per_unit, @parts.abs())
    divided_by_a_common_factor(@parts, parts_per_unit, common)
    signed_decimal(@parts / common) + "/" + signed_decimal(parts_per_unit / common)
  }

  fn text(self) -> Text {
    claim result == @printed()

    if @parts == 0 { return "0" }
    common = gcd(parts_per_unit, @parts.abs())
    "{@parts / common}/{parts_per_unit / common}"
  }

  fn read(text: Str) -> Carry? {
    claim if fraction_in(text) is some((above, below)) { result == Carry.of(above, below) }

    (above, below) = text.cut('/')
    numerator = i128.parse(above) catch _ { return none }
    denominator = i128.parse(below else "1") catch _ { return none }
    Carry.of(numerator, denominator)
  }
}

// The numerator and denominator in a text such as 7/9 or 0, if each fits in an i128.
pub spec fn fraction_in(text: [u8]) -> (i128, i128)? {
  (above, below) = text.cut('/')
  (try i128.of(try parsed_int(above)), try i128.of(try parsed_int(below else "1")))
}

fn gcd(larger: i128, smaller: i128) -> i128 {
  require 0 <= smaller < larger
  claim result == euclid(larger, smaller)
  claim 1 <= result <= larger
  claim larger % result == 0 and smaller % result == 0

  var a = larger, b = smaller
  while b > 0 {
    // Each step keeps the greatest common divisor.
    invariant euclid(a, b) == euclid(larger, smaller)
    decreases b

    (a, b) = (b, a % b)
  }

  a
}

// A signed number of parts, which has all 128 bits for its size.
pub type Earnings { is_negative: Bool, pub readonly size: U128 }

pub spec fn Earnings.parts(self) -> Int {
  if @is_negative { -@size.value() } else { @size.value() }
}

pub spec fn fits_128_bits(n: Int) -> Bool { -(1 << 128) < n < 1 << 128 }

// Returns what a holding earns in a number of ticks, or none if that doesn't fit in 128 bits.
pub fn Earnings.of(quantity: Quantity, price: Price, rate: BasisPoints, ticks: Size) -> Earnings? {
  spec product = quantity * price.units * rate.units * ticks

  claim (result is not none) == fits_128_bits(product)
  claim if result is some(earnings) { earnings.parts() == product }

  // Neither pair can overflow, so only the whole product can be too large.
  value = u128.mul_wide(u64(quantity), u64(price.units))
  rate_by_time = u128.mul_wide(u64(i128(rate.units).abs()), u64(ticks))
  Earnings { is_negative: rate < 0, size: try value.checked_mul(rate_by_time) }
}

pub data Settlement { amount: Int, carry: Carry }

// Adds a carry to these earnings. The sum is rounded toward zero, and the rest is the new carry.
pub fn Earnings.settle(self, carry: Carry) -> Settlement {
  claim result.amount == (carry.parts + @parts()) / parts_per_unit
  claim result.carry.parts == (carry.parts + @parts()) % parts_per_unit

  // The sum may not fit in 128 bits, so the whole units come out before the carry goes in.
  (quotient, remainder) = @size.divmod(u128.wrap(parts_per_unit)) else never
  sign = if @is_negative { -1 } else { 1 }
  var units = Int(quotient.low), parts = remainder.wrap_to_i128() + sign * carry.parts
  if parts >= parts_per_unit {
    units += 1
    parts -= parts_per_unit
  } else if parts < 0 and units > 0 {
    units -= 1
    parts += parts_per_unit
  }

  Settlement { amount: sign * units, carry: Carry { parts: sign * parts } }
}

// If a period's product fits, then so does that of any piece of it.
pub proof fn less_time_fits(parts_per_tick: Int, fewer: Int, more: Int) {
  require 0 <= fewer <= more

  claim if fits_128_bits(parts_per_tick * more) { fits_128_bits(parts_per_tick * fewer) }

  prove parts_per_tick.abs() * fewer <= parts_per_tick.abs() * more
}
