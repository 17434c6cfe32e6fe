// Works out the cash that's held for each share on loan.
import ./fixed_point { MinorUnits, Price }

// The cash as a percentage of the price, such as 102.
pub type Margin = Percent where it >= 0

// Read a margin from text as one of these, and then check it with Margin.of.
pub type Percent = Decimal(2)

// The cash for a share is rounded up to a multiple of this, so 100 cents gives whole dollars.
pub type Step = MinorUnits where it > 0

const margin_steps_per_whole = 100 * 100

// Returns the price times the margin, rounded up to a multiple of the step, or none if that's more
// than a price can hold.
pub fn cash_per_share(price: Price, margin: Margin, step: Step) -> Price? {
  cover = i128(price.units) * margin.units
  steps = cover.div_round(i128(step.units) * margin_steps_per_whole, :ceiling) else never
  Price.units(try Int.of(steps * step.units))
}
