// The number theory that a carry's claims rest on.

// The greatest common divisor of a positive number and one that isn't negative.
pub spec fn euclid(a: Int, b: Int) -> Int {
  decreases b
  claim if a > 0 and b >= 0 { 1 <= result and a % result == 0 and b % result == 0 }

  if b <= 0 { a } else { euclid(b, a % b) }
}

// Euclid's lemma. If `k` is 1, it says that every common divisor divides the greatest.
proof fn divides_euclid(a: Int, b: Int, k: Int, divisor: Int) {
  require a > 0, b >= 0, k > 0, divisor > 0
  require a * k % divisor == 0, b * k % divisor == 0
  decreases b

  claim euclid(a, b) * k % divisor == 0

  if b > 0 {
    // The remainder is a difference of two multiples, so the divisor divides it too.
    prove a % b * k == (a * k / divisor - a / b * (b * k / divisor)) * divisor
    divides_euclid(b, a % b, k, divisor)
  }
}

// A fraction is a whole number of `1/steps` just when its lowest denominator divides `steps`.
pub proof fn exact_in_lowest_terms(numerator: Int, denominator: Int, steps: Int) {
  require denominator > 0, steps > 0

  common = euclid(denominator, numerator.abs())
  below = denominator / common
  claim (numerator * steps % denominator == 0) == (steps % below == 0)

  if numerator * steps % denominator == 0 {
    divides_euclid(denominator, numerator.abs(), steps, denominator)
    prove common * steps / denominator * below == steps
  }
}

pub proof fn divided_by_a_common_factor(numerator: Int, denominator: Int, common: Int) {
  require common > 0, numerator % common == 0, denominator % common == 0

  claim numerator * (denominator / common) == numerator / common * denominator
}

// Dividing by the greatest common divisor leaves no factor to cancel.
pub proof fn nothing_more_cancels(numerator: Int, denominator: Int, factor: Int) {
  require denominator > 0, factor > 1

  common = euclid(denominator, numerator.abs())
  (above, below) = (numerator / common, denominator / common)
  claim above % factor != 0 or below % factor != 0

  // If both had the factor, then `common * factor` would be a greater common divisor.
  if above % factor == 0 and below % factor == 0 {
    prove denominator == below / factor * (common * factor)
    prove numerator == above / factor * (common * factor)
    divides_euclid(denominator, numerator.abs(), 1, common * factor)
  }
}
