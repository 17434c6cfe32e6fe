# accrual

This Stet package works out a securities loan's borrow fee and the rebate on its cash collateral,
day by day, for back-office programs. It works in 128-bit fixed point, and never uses floating
point.

A day rarely earns a whole number of minor units, such as cents. So the package books the whole
units, rounded toward zero, and passes the fraction that's left to the next day. That fraction is
the **carry**. A loan has two **legs**, its fee and its rebate, and each has its own carry. A
**position** is where a loan stands between two periods: its terms, both legs and the date.

- Use a **plain accrual** for one fee or one rebate, over a period in which its terms don't change.
  You keep the carry for the next period.
- Use a **statement** for a whole loan. It accrues both legs, applies changes of price, rate and
  quantity, posts on business days and adds up each month. You keep the position for the next
  period.

To add the package to your project, run `stet add PATH_TO_THIS_FOLDER desk/accrual`. Then put either
example below in src/main.stet, and run `stet run`.

## A statement
```stet
import json
import time { Date }
import desk/accrual { Change, Period, Position, Terms }

fn january(day: time.Day) -> Date { Date { year: 2027, month: 1, day: 1 }.with_day(day) }

fn main() {
  // 25,000 shares at $187.25. Prices are in cents, and rates in basis points a year. The cash for
  // each share is 102% of its price, rounded up to a whole dollar.
  opening = Position.new(Terms {
    quantity: 25_000,
    price: 18_725,
    fee_rate: 37.5,
    rebate_rate: 425,
    day_count: :actual_360,
    margin: 102,
    step: 100,
  })

  changes = [Change { date: january(11), action: :return_shares(10_000) }]

  // A period includes its start, but not its end. The last argument says which are business days.
  period = Period { start: january(8), end: january(12) }
  drawn = accrual.statement(opening, changes, period, date => date.weekday() <= 5)
  for line in drawn.lines {
    accrued = (line.fee.amount, line.rebate.amount)
    Console.print("{line.date} accrued {accrued}, posted {(line.fee.posted, line.rebate.posted)}")
  }

  Console.print("fee {drawn.fee_total}, rebate {drawn.rebate_total}, net {drawn.net}")

  // Save this, and open the next period with json.decode<Position>(saved).
  Console.print(json.encode(drawn.closing))
}
```
```
2027-01-08 accrued (4876, 56371), posted (4876, 56371)
2027-01-09 accrued (4876, 56372), posted (0, 0)
2027-01-10 accrued (4876, 56371), posted (0, 0)
2027-01-11 accrued (2926, 33823), posted (12678, 146566)
fee 17554, rebate 202937, net -185383
{"terms":{"quantity":15000,"price":18725.000000,"fee_rate":37.5000,"rebate_rate":425.0000,"day_count":"actual_360","margin":102.00,"step":100.000000},"fee":{"carry":"11/16","waiting":0,"month_to_date":17554},"rebate":{"carry":"1/2","waiting":0,"month_to_date":202937},"date":"2027-01-12"}
```

Both legs accrue on every day, open or closed. A closed day's amounts wait, and a business day posts
its own with all that's waiting. The call returns a line for each day, the totals that were accrued,
the `net`, which is the fee less the rebate, and the `closing` position. A line has the day's terms
and cash per share, and for each leg its `amount`, `carry`, `posted`, `waiting` and `month_to_date`.

The `month_to_date` is what the leg has accrued in that calendar month so far, whether it's posted
or waiting. It starts again on each 1st, so the line for a month's last day shows that month's bill.

A change's action is `:set_price`, `:set_fee_rate`, `:set_rebate_rate`, `:lend_shares` or
`:return_shares`, and it counts from the start of its date. You can list changes in any order, but
those of one date apply in the order listed.

## A plain accrual
```stet
import time { Date }
import desk/accrual { Carry, Loan, Period }

fn main() {
  loan = Loan { quantity: 25_000, price: 18_725, rate: 37.5, day_count: :actual_360 }
  start = Date { year: 2027, month: 1, day: 1 }
  fee = accrual.accrue(loan, Period { start, end: start.with_day(4) }, Carry.zero())
  for booking in fee.bookings { Console.print("{booking.date} {booking.amount}") }

  // Save fee.carry, and pass it in for the next period.
  Console.print("total {fee.total}, carry {fee.carry}")
}
```
```
2027-01-01 4876
2027-01-02 4876
2027-01-03 4876
total 14628, carry 29/32
```

`accrue_on` takes a calendar as a fourth argument, and a day books 0 unless `calendar(date)` is
true. When the terms change, end the period there and pass its carry to the next, as demo/main.stet
does.

## Units and limits
| Name | What it is |
|-|-|
| `quantity` | A whole number of shares or bonds, from 0 up. |
| `price` | The value of each **in minor units**, to six places, from 0 to about 9.2 × 10^12. For a plain rebate, it's the cash held for each. Give a single sum of cash as a `quantity` of minor units, at a price of 1. |
| `rate`, `fee_rate`, `rebate_rate` | **Basis points** a year, to four places. If a rate is negative, so are its amounts. |
| `day_count` | `:actual_360`, `:actual_365` (Fixed), `:actual_actual` (ISDA) or `:thirty_360` (30E/360). |
| `margin`, `step` | A statement's rebate accrues on the cash for each share. That's the price times the margin, a percentage to two places, rounded up to a multiple of the step, a price above 0. |

To check numbers from outside, use `Quantity.of(n)`, `BasisPoints.read(text)`,
`Price.of(try MinorUnits.read(text))`, `Step.of(try MinorUnits.read(text))` and
`Margin.of(try Percent.read(text))`. They give none for a number that's out of range or has too many
places.

A statement with a new price on each day takes about 10 ms for a century. For the longest period, of
3.65 million days, it takes about a second and 1.1 GB.

## Refusals
A plain accrual fails with a `Refusal`, which is one of the first two below. A statement fails with
a `StatementRefusal`, which may be any of them. An `index` is a change's place in your list, from 0.

| Refusal | Why |
|-|-|
| `:ends_before_start` | The period ends before it starts. |
| `:too_large` | The product of quantity, price, rate and time doesn't fit in 128 bits, which is when a period earns over about 2.1 × 10^18 minor units. In a statement, each leg's days are added up without their signs. A statement is also refused if a day's cash per share is more than a price can hold, or a quantity, a posting, a waiting amount or a month to date doesn't fit in an Int. |
| `:wrong_start(date)` | The period doesn't start on the opening position's `date`, which is where it should. |
| `:outside_period(index)` | The change is dated before the period's start, or on or after its end. |
| `:returns_too_many(index)` | The change returns more shares than are out at that moment. |

A calendar may read from a port, and its failures reach you unchanged. Have it fail with a type of
its own. A `Refusal` or a `StatementRefusal` from a calendar looks like the call's own, and could
blame a change that doesn't exist.

## From one period to the next
Start each statement on the last one's `closing.date`. Any other start is refused, even if no shares
are out or the period is empty. An empty period that isn't refused leaves the position as it was.

- **To reopen an idle loan,** start where it left off, and date a `:lend_shares` change on the day
  that it's lent again.
- **To correct a period,** run it again from its *opening* position, and discard the earlier run's
  lines. Nothing checks that a position is the loan's latest.
- **A position with no date may start on any day.** A new loan's has none, and nor has one that was
  saved before positions had dates. If days are then skipped or run twice, a month to date may not
  be the month's bill. If you know the date, set `opening.date` before the call.
- **A carry has no date,** so a plain accrual doesn't check where the last one ended.

## What to store
After a plain accrual, store the carry. Text and JSON have it as an exact fraction, such as `35/96`,
which `Carry.read` reads back. `Carry.of(35, 96)` makes one from numbers.

After a statement, store the closing position. Its JSON is exact, but if another language reads and
rewrites it, a number of over 15 digits may be rounded with no warning, and that can change a bill.
To keep a position in columns, store all 14 of its parts, as test/nightly.stet does. They are the
seven `terms`, each leg's `carry`, `waiting` and `month_to_date`, and the `date`. Code that builds a
position doesn't compile unless it gives them all.

A month to date or the date may be `none`, which says that it isn't known, so those columns have to
allow for that. **In JSON, one that's missing or null, or whose key is misspelled, reads as none,**
with no warning. Every other field is required, and any value that's invalid is rejected. A leg with
no month to date shows none until the next 1st. If you have the figure, set it before the call, as
in `opening.fee.month_to_date = 14_777`.

You may edit any position, including a new one, and the package takes it on trust. Use
`Position.new` only for a new loan, since it has no date and starts each month to date from 0.

A position that an earlier version saved still opens, with none for what it lacks. **Take care in
going back to an earlier version.** It drops the date from a position's JSON, and the months to date
too if it's from before those. It can't read a newer position from a binary record at all.

## What's proved, and what's only tested
These are proved, assuming the claims of Stet's standard library. proofs/README.md says where to
find each one in full.
- Each day is booked once, and its amount follows exactly from that day, its terms and the carry
  before it. The amounts add up to the total, no fraction is lost, and a carry is under one unit.
- From a carry of zero, `accrue`'s total is the day count's textbook formula, rounded toward zero.
- A statement applies its changes, rounds its cash per share, posts, and keeps its months to date as
  described above. Every unit that's accrued is either posted or left waiting.
- A statement starts on its position's date, if that has one. Unless its period is empty, it closes
  with the period's end as the date.
- A call fails exactly when a refusal applies or your calendar fails, and the reason that it gives
  is true. A statement's `:too_large` is the one reason that's only tested.
- Every carry is restored exactly from its text or JSON, and every position from its JSON.
- The package's own code never panics, and always finishes if your calendar does.

These are proved only for a calendar that can't fail:
- If a period can be accrued, then splitting it at any date gives the same bookings or lines.
- In a plain accrual, a day that's left out books 0, and no amount has the opposite sign to the
  rate.
- A statement's amounts are what `accrue` gives for each day, and a month to date is the month's
  sum.
- If the closing position of a period that has any days opens another, no day is skipped or
  repeated.

Those proofs are for a calendar that's a plain function of the date, and doesn't fail with one of
the package's refusals. For one that reads from a port, test/importer.sh proves less: if a call
succeeds, each day follows exactly from the one before, the amounts add up, and a statement's dates
follow on.

These are only tested:
- A calendar is asked once about each day, in order, and its first failure reaches you unchanged.
  One that reads from a port gives the same result as a plain function with its answers.
- Numbers are read exactly from text and CSV, and an invalid carry or position is rejected.
- A new position starts from nothing, and one that an earlier version saved still opens.
- Code that leaves out a part of a position doesn't compile.

The tests also compare random loans and statements with models that have integers of any size. To
run every check, use `stet prove --thorough` and then `stet test --thorough --scripts`. The top of
tests/helpers.tests says where a new test belongs.
