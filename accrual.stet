// Accrues securities-lending fees and cash-collateral rebates exactly, day by day.

pub module

must be proved
