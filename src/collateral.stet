// Works out the cash that's held for each share on loan.
import ./fixed_point { MinorUnits, Price }

// The cash as a percentage of the price, such as 102.
pub type Margin = Percent where it >= 0

// Read a margin from text as one of these, and then check it with Margin.of.
pub type Percent = Decimal(2)

// The cash for a share is rounded up to a multiple of this, so 100 cents gives whole dollars.
pub type Step = MinorUnits where it > 0

const margin_steps_per_whole = 100 * 100

// Returns the price times the margin, rounded up to a multiple of the step, or none if that's more
// than a price can hold.
pub fn cash_per_share(price: Price, margin: Margin, step: Step) -> Price? {
  claim (result is not none) == (cash_units(price, margin, step) <= Int.max_value())
  claim if result is some(cash) { cash.units == cash_units(price, margin, step) }

  cover = i128(price.units) * margin.units
  steps = cover.div_round(i128(step.units) * margin_steps_per_whole, :ceiling) else never
  Price.units(try Int.of(steps * step.units))
}

// The claims divide by this, so they go by a margin's value, whatever its places.
const hundred_percent: Percent = 100

// The cash for a share, in the units of a price, and with no limit on its size.
pub spec fn cash_units(price: Price, margin: Margin, step: Step) -> Int {
  // It's a multiple of the step that covers the margin, and one step less wouldn't.
  claim result % step.units == 0
  claim (result - step.units) * hundred_percent.units
    < price.units * margin.units
    <= result * hundred_percent.units

  (price.units * margin.units).ceil_div(step.units * hundred_percent.units) * step.units
}
