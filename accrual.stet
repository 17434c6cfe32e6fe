// Accrues securities-lending fees and cash-collateral rebates exactly, day by day.

pub module

must be proved

import ./src/day_count

pub type DayCount = day_count.DayCount
