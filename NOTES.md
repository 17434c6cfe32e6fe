# Notes

## Open questions
- **Which 30/360 is meant?** The US and bond-basis forms count the end of a month differently
  depending on when the period began, so a split period would give other bookings, which the spec
  forbids. The package uses 30E/360, where a 31st always counts as the 30th. Bond basis gives one
  day more for a period that starts before a 30th and ends on a 31st, and otherwise agrees.
- **Can a rate be negative?** The spec doesn't say, but rebates on hard-to-borrow securities often
  are, so it can. Amounts are then rounded toward zero and the carry is negative, so "less than one
  minor unit" is read as its size.
- **Is a day that the calendar leaves out lost, or moved to another day?** It's lost, since a day's
  amount may depend only on that day and its carry. Under 30/360, leaving out the last day of
  February loses the two or three days that it counts for. And a 30th books nothing even if the
  31st is left out, so on weekdays only, neither Friday 2026-01-30 nor the Saturday earns anything.

## Rules that must always hold
1. The daily amounts add up to the period total.
2. The carried remainder is less than one minor unit.
3. No fraction is lost or made up: what's booked plus what's carried out is exactly what was
   carried in plus what was earned.
4. A day's amount depends only on the day and what was carried into it, so splitting a period in
   two gives the same bookings.
5. A calculation whose product won't fit in 128 bits is refused and never wrapped, and one that
   fits is never refused for its size.
6. Every day of the period is booked once, and a day that the calendar leaves out earns nothing.
7. A carry that's saved is restored exactly. A fraction that would have to be rounded is refused.
8. A calendar's failure fails the call, and is never taken for a day that's left out.

## Other rules
- Under 30/360, the 30th of a 31-day month books nothing, and February's last day books the rest
  of its 30 days.
- An empty period books nothing, and returns the carry that it was given.
- A period that's refused as too large may still be accrued in shorter parts, each of which fits.
- If a period is too large and its calendar fails too, the call gives the calendar's failure, unless
  an earlier day is too large by itself.
- A period's end is left out, so the last day that can accrue is 9999-12-30.
