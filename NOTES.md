# Notes

## Open questions
None.

## Rules that must always hold
For plain accruals and statements alike:

1. Every day of the period is booked once, and the daily amounts add up to their total.
2. A carry is less than one minor unit.
3. No fraction is lost or made up: what's booked plus what's carried out is exactly what was
   carried in plus what was earned.
4. A day's amount depends only on the day, its terms and what was carried into it. So a statement's
   fee and rebate are what `accrue` gives for each day, whatever days the calendar closes. And
   splitting a period at any date gives the same bookings or lines, and the same closing carry or
   position, if each piece is given its own changes and the carry or position is passed on.
5. What's too large is refused and never wrapped, and nothing else is refused for its size. A period
   is too large if its product doesn't fit in 128 bits. In a statement, that's one leg's daily
   products, added up without their signs. A statement is also too large if a day's cash per share
   is more than a price can hold, or a quantity, a posting, a waiting amount or a month to date
   doesn't fit in 64 bits, signed.
6. A day that `accrue_on`'s calendar leaves out earns nothing. A calendar's failure is never taken
   for a day that's left out or closed. It fails the call, and reaches the caller unwrapped.
7. A carry or a position that's saved is restored exactly, date included. A fraction that would have
   to be rounded is refused. A position that an earlier version saved still opens, with none for
   the parts that it lacks.

For a statement:

8. For each leg, what was waiting plus the total accrued equals what's posted plus what's left
   waiting. Nothing is posted on a closed day, or waits past a business day.
9. The cash per share is the price times the margin, exactly, rounded up to a multiple of the step.
10. A change counts from the start of its date, and those of one date apply in the order listed. One
    that's outside the period, or returns more than is out at that moment, is refused.
11. On the 1st of a month, each leg's month to date is that day's amount. On any other day, it's the
    day before's figure plus that day's amount. A new loan's starts from 0, and a position passes it
    on to the next period.
12. From a position with a date, it starts on that date or is refused, even if no shares are out or
    the period is empty. A closing position's date is its period's end, but an empty period leaves
    the position as it was. So a loan whose closing positions are passed on never skips a day, or
    accrues one twice.
13. Code that builds a position from its parts has to give every one. It may say that a month to
    date or the date is none, but no part has a default.

## Other rules
- Under 30/360, the 30th of a 31-day month books nothing, and February's last day books the rest
  of its 30 days. If `accrue_on`'s calendar leaves that day out, all of them are lost, which is
  three days for February 28th in a common year. A statement isn't affected.
- A plain accrual of an empty period books nothing, and returns the carry that it was given.
- A period that's refused as too large may still be accrued in shorter pieces, each of which fits.
- If a period is too large and its calendar fails too, `accrue_on` gives the calendar's failure,
  unless an earlier day is too large by itself.
- The last day that can accrue is 9999-12-30, since a period's end is left out.
- Lending or returning 0 shares is allowed, and changes nothing.
- A day's cash per share has to fit even if no shares are out, since its line shows it.
- The quantity has to fit after each change, even if the next one returns the shares. The cash per
  share has to fit only at the day's last price.
- A period that starts on the wrong date is refused before the calendar is asked about any day.
- If a position has no date, its month to date is taken to be that of the day before the period. A
  1st that was skipped doesn't restart it.
