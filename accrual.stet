// Accrues securities-lending fees and cash-collateral rebates exactly, day by day.

pub module

must be proved
must not panic
must terminate

import ./src/day_count
import ./src/fixed_point

pub type BasisPoints = fixed_point.BasisPoints
pub type Carry = fixed_point.Carry
pub type DayCount = day_count.DayCount
pub type Price = fixed_point.Price
pub type Quantity = fixed_point.Quantity
