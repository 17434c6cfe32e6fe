# accrual

A Stet package that accrues securities-lending fees and cash-collateral rebates exactly, day by day.
