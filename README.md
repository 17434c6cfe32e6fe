# accrual

A Stet package that accrues securities-lending fees and cash-collateral rebates exactly, day by day.
You give it a loan, a period and the remainder carried from last period. It returns the period's
total, each day's amount in minor units, and the fraction of a unit to carry forward. It works in
128-bit fixed point, and never uses floating point. It also gives the whole statement of a loan
that's marked, re-rated and returned.

## Using it
In your project, run `stet add PATH_TO_THIS_FOLDER desk/accrual`.

```stet
import time { Date }
import desk/accrual { Carry, Loan, Period }

fn main() {
  // 25,000 shares at $187.25, lent at 0.375% a year. Prices are in cents, and rates in basis points.
  loan = Loan { quantity: 25_000, price: 18_725, rate: 37.5, day_count: :actual_360 }

  // A period includes its start, but not its end.
  january = Period {
    start: Date { year: 2027, month: 1, day: 1 },
    end: Date { year: 2027, month: 2, day: 1 },
  }

  fee = accrual.accrue(loan, january, Carry.zero())
  for booking in fee.bookings { Console.print("{booking.date} {booking.amount}") }

  // Save fee.carry, and pass it in for February.
  Console.print("total {fee.total}, carry {fee.carry}")  // total 151165, carry 35/96

  // A calendar can choose the days that accrue.
  weekdays = accrual.accrue_on(loan, january, Carry.zero(), date => date.weekday() <= 5)
  Console.print("total {weekdays.total}")  // total 102402
}
```

demo/main.stet also has a rebate, and a price that changes midway.

| Name | What it is |
|-|-|
| `quantity` | A whole number of shares or bonds, from 0 up. |
| `price` | The value of each **in minor units**, to six places, from 0 to about 9.2 × 10^12. For a rebate, it's the cash held for each. Give a single sum of cash as a `quantity` of minor units, at a price of 1. |
| `rate` | **Basis points** a year, to four places. If it's negative, so are the amounts. |
| `day_count` | `:actual_360`, `:actual_365` (Fixed), `:actual_actual` (ISDA) or `:thirty_360` (30E/360). |
| `accrue(loan, period, carry)` | Returns the `total`, the `bookings` for each day, and the next `carry`. |
| `accrue_on(loan, period, carry, calendar)` | The same, but a day books 0 unless `calendar(date)` is true. The calendar may read from a port, and its failures reach you. |
| `Carry` | An exact fraction of a minor unit. Text and JSON have it as `35/96`, which `Carry.read` reads back. `Carry.of(35, 96)` makes one from numbers. |

Each day's amount is what it earned plus what was carried in, rounded toward zero. When a loan's
terms change, end the period there and pass its carry to the next, with one carry for its fee and
another for its rebate. A statement does that for you.

A call fails with `:ends_before_start`, or with `:too_large` if the product of quantity, price, rate
and time doesn't fit in 128 bits. That's when a period earns over about 2.1 × 10^18 minor units.

To check numbers from outside, use `Quantity.of(n)`, `Price.of(try MinorUnits.read(text))` and
`BasisPoints.read(text)`. They give none for a number that's out of range or has too many places.

## A loan's statement
```stet
import json
import time { Date }
import desk/accrual { Change, Period, Position, Terms }

fn january(day: time.Day) -> Date { Date { year: 2027, month: 1, day: 1 }.with_day(day) }

fn main() {
  // The cash for each share is 102% of its price, rounded up to a whole dollar.
  opening = Position.new(Terms {
    quantity: 25_000,
    price: 18_725,
    fee_rate: 37.5,
    rebate_rate: 425,
    day_count: :actual_360,
    margin: 102,
    step: 100,
  })

  changes = [
    Change { date: january(11), action: :return_shares(10_000) },
    Change { date: january(8), action: :set_price(19_010) },
    Change { date: january(12), action: :set_rebate_rate(-50) },
    Change { date: january(11), action: :set_fee_rate(150) },
  ]

  period = Period { start: january(7), end: january(13) }
  week = accrual.statement(opening, changes, period, date => date.weekday() <= 5)
  for line in week.lines {
    accrued = (line.fee.amount, line.rebate.amount)
    posted = (line.fee.posted, line.rebate.posted)
    fees = line.fee.month_to_date else panic("a new loan's month to date is known")
    rebates = line.rebate.month_to_date else panic("a new loan's month to date is known")
    day = "{line.date} {line.terms.quantity} out"
    Console.print("{day}, accrued {accrued}, posted {posted}, month to date {(fees, rebates)}")
  }

  Console.print("fee {week.fee_total}, rebate {week.rebate_total}, net {week.net}")

  // Save this, and open the next period with json.decode<Position>(saved).
  Console.print(json.encode(week.closing))
}
```
```
2027-01-07 25000 out, accrued (4876, 56371), posted (4876, 56371), month to date (4876, 56371)
2027-01-08 25000 out, accrued (4950, 57257), posted (4950, 57257), month to date (9826, 113628)
2027-01-09 25000 out, accrued (4951, 57257), posted (0, 0), month to date (14777, 170885)
2027-01-10 25000 out, accrued (4950, 57257), posted (0, 0), month to date (19727, 228142)
2027-01-11 15000 out, accrued (11882, 34354), posted (21783, 148868), month to date (31609, 262496)
2027-01-12 15000 out, accrued (11881, -4041), posted (11881, -4041), month to date (43490, 258455)
fee 43490, rebate 258455, net -214965
{"terms":{"quantity":15000,…},"fee":{"carry":"35/96","waiting":0,"month_to_date":43490},"rebate":{…},"date":"2027-01-13"}
```

`statement(opening, changes, period, calendar)` accrues both legs on every day, open or closed. A
closed day's amounts wait, and a business day posts its own with all that's waiting. The calendar
says which days are business days. It may read from a port, and its failures reach you.

A leg's `month_to_date` is what it has accrued in the line's calendar month, through the line's day,
whether that's posted or waiting. It leaves out the carry, and starts again on each 1st, so the line
for a month's last day shows that month's bill. A new loan's starts from 0. The position passes it
on to the next period.

| Name | What it is |
|-|-|
| `Terms` | The fee accrues on the `price`, and the rebate on the cash for each share. That's the price times the `margin`, a percentage to two places, rounded up to a multiple of the `step`, a price above 0. |
| `Position` | The `terms`, and for the `fee` and the `rebate`, a `carry`, an amount that's `waiting` and the last day's `month_to_date`. Its `date` is the day on which its period ended, and the next must start. |
| `Change` | A `date`, and an `action`: `:set_price`, `:set_fee_rate`, `:set_rebate_rate`, `:lend_shares` or `:return_shares`. It counts from the start of its date. List them in any order. Those of one date apply in the order listed. |
| `Statement` | The `lines`, the `fee_total` and `rebate_total` that were accrued, the `net` (fee less rebate), and the `closing` position. |
| `Line` | A day's `date`, `is_business_day`, `terms` and `cash_per_share`. Its `fee` and `rebate` each have the `amount`, the `carry` out, what's `posted`, what's still `waiting` and the `month_to_date`. |

A refusal is a `StatementRefusal`. An `index` is a change's place in your list, from 0.

| Refusal | Why |
|-|-|
| `:ends_before_start` | The period ends before it starts. |
| `:wrong_start(date)` | The period doesn't start on the opening position's `date`, which is where it should. |
| `:outside_period(index)` | The change is dated before the period's start, or on or after its end. |
| `:returns_too_many(index)` | The change returns more shares than are out at that moment. |
| `:too_large` | One leg's daily products, added up without their signs, don't fit in 128 bits. Or a day's cash per share is more than a price can hold, or a quantity, a posting, a waiting amount or a month to date doesn't fit in an Int. |

Check a margin from outside with `Margin.of(try Percent.read(text))`, and a step with
`Step.of(try MinorUnits.read(text))`.

### From one period to the next
Start each period on the last one's `closing.date`. Any other start is refused, even if no shares
are out or the period is empty. An empty period that isn't refused leaves the position as it was.

- **To reopen an idle loan,** start where it left off, and lend on the later date. If it last closed
  on February 1st and is lent again on March 15th, run February 1st to April 1st, with a
  `:lend_shares` change dated March 15th.
- **To correct a period,** run it again from its *opening* position.
- **A position with no date may start on any day,** so nothing checks that period's start. A new
  loan's has none, and nor has one that was saved before positions had dates. If you know the date,
  set `opening.date` before the call.

### Storing a position
Its JSON is exact, though another language's reader may round numbers of over 15 digits. To keep it
in columns, store all 14 of its parts, as test/nightly.stet does:

| From | Store |
|-|-|
| `terms` | `quantity`, `price`, `fee_rate`, `rebate_rate`, `day_count`, `margin` and `step` |
| `fee` | `carry`, `waiting` and `month_to_date` |
| `rebate` | `carry`, `waiting` and `month_to_date` |
| The position itself | `date` |

Code that builds a position from its parts doesn't compile unless it gives them all. A month to date
or the date may be `none`, which says that it isn't known, so those columns have to allow for that.
Use `Position.new` only for a new loan, since it starts each month to date from 0.

A position that an earlier version saved still opens, with none for a date or a month to date that
it lacks. Every other field is required. A leg with no month to date shows none until the next 1st,
so that part of a month is never taken for the bill. If you have the figure, set it before the call,
as in `opening.fee.month_to_date = 14_777`.

**Take care in going back to an earlier version.** It drops the newer parts of a position from JSON:
the date, and the months to date too if it's from before those. It can't read a newer position from
a binary record at all.

## What's proved
For both `accrue` and `accrue_on`, with any carry:
- The daily amounts add up to the period total, and every carry is less than one minor unit.
- The total plus the carry out is exactly the carry in plus what was earned.
- Each day of the period has one booking, which depends only on that day and what was carried in.
- If a period can be accrued, then so can its two parts, and they give the same bookings.
- A call fails exactly when the period ends before it starts, its product doesn't fit in 128 bits,
  or your calendar fails on one of its days. The reason that a refusal gives is true.
- A day that the calendar leaves out books 0, and no amount has the opposite sign to the rate.
- `accrue` gives the same answer as `accrue_on` with a calendar that leaves no day out.

For a statement:
- For each leg, what was waiting plus the total accrued equals what's posted plus what's left
  waiting. Nothing is posted on a closed day, or waits past a business day.
- Each day's fee and rebate, and their carries, are what `accrue` gives for that day's terms and
  carry, whatever days the calendar closes. They add up to the totals, and the net is fee less
  rebate.
- On the 1st of a month, each leg's month to date is that day's amount. On any other day, it's the
  day before's figure plus that day's amount, or none if that figure was none.
- So a month to date is the sum of that month's amounts so far. If the month began before the
  period, the opening position's figure stands for the earlier days.
- If a statement succeeds, then so do its two parts, each with its own changes and the position
  passed on. They give the same lines and closing position.
- From a position with a date, a statement starts on that date or is refused. Unless its period is
  empty, its closing position's date is the period's end.
- So if the closing position of a period that has any days opens another, no day is skipped or
  accrued twice.
- Each day has one line, with the calendar's answer. Its terms are the day before's, after that
  date's changes in the order listed.
- The closing position is the last line's, or the opening one if the period is empty. Its quantity
  is the opening one plus all that was lent, less all that was returned.
- The cash per share is the smallest multiple of the step that covers the price times the margin.
- A statement fails exactly when one of the refusals applies, or your calendar fails on one of its
  days. The reason that a refusal gives is true, and a change that it names is at fault. For
  `:too_large`, the reason is only tested.
- Every position is restored exactly from its JSON, date included.

For a calendar that reads from a port, whatever it answers (proved by test/importer.sh):
- The daily amounts add up to the period total, and every carry is less than one minor unit.
- Each day has one booking, whose amount and carry follow exactly from its date, its `is_accruing`
  and what was carried in. The period's carry is the last day's.
- A statement's daily amounts add up to its totals, and what was waiting plus what's accrued equals
  what's posted plus what's left waiting. Each line follows exactly from the position before it, its
  date's changes and its `is_business_day`, and the closing position is the last line's.
- A statement that succeeds starts on its opening position's date, if that has one. Unless its
  period is empty, its closing position's date is the period's end.

For `accrue`, against the textbook formula of each of the four day counts:
- With nothing carried in, the total is the formula's, rounded toward zero.
- A period that earns up to 2.122 × 10^18 minor units, of either sign, is accepted. One that earns
  2.123 × 10^18 or more is refused.

For a carry:
- `Carry.of` accepts every fraction with a positive denominator that's less than one unit and is a
  whole number of parts, and no other. The carry has exactly that value. A minor unit has
  `parts_per_unit` parts, which is about 1.6 × 10^20.
- A carry's text is a fraction in lowest terms with exactly its value, and `Carry.read` gives what
  `Carry.of` does for any fraction whose numbers fit in an i128.
- Every carry is restored exactly from its text, from a JSON record that holds it, and by
  `Carry.of(carry.parts, parts_per_unit)`.

The package's own code never panics, and always finishes if your calendar does.

### Where the proofs stop
- The carry or position that you pass in is taken on trust. Nothing checks that a position is the
  loan's latest, so if you run a period again, discard the earlier run's lines.
- A carry has no date, so `accrue` and `accrue_on` don't check that a period starts where the last
  one ended. Nor does a statement from a position with no date. If days are then skipped or run
  twice, a month to date may not be the month's bill.
- The first two lists are for a calendar that's a plain function of the date. For one that reads
  from a port, rely on the third.
- Six rules are proved only for a calendar that can't fail: those on splitting, left-out days,
  signs, a month's sum, a statement's match with `accrue`, and days skipped or accrued twice.
- A calendar should fail with a type of its own. The proofs don't cover one that fails with the
  call's own `Refusal` or `StatementRefusal`, which would look like a refusal.
- The proofs assume the claims of Stet's standard library, such as those on dates, u128 and JSON.
- The textbook formulas are in proved.stet.

## What's only tested
- That a calendar is asked once about each day, in order, and that its first failure reaches you
  unchanged. These are tried on generated periods.
- That a calendar which reads from a port gives the same result as a plain one with its answers.
- That `Carry.read` and JSON refuse text that isn't a fraction, or whose numbers don't fit in an
  i128. `Carry.read` is compared with a plain reader on short, huge and damaged texts.
- Reading prices, rates and carries from CSV, and prices and rates from text.
- A loan whose terms change over several periods, with its carry saved between them. This is
  compared with a plain version that has integers of any size.
- That a statement is refused as `:too_large` only when something is too large. Random statements
  and their refusals are compared with a plain version that has integers of any size.
- That a new position has no date, and nothing carried, waiting or accrued, and that JSON is
  rejected if a required field is missing, or any is out of range.
- That a position which was saved before there was a date or a month to date opens, with none for
  what it lacks, from JSON or a binary record.
- That a program which leaves out any of a position's 14 parts doesn't compile.

Scripts also run the longest period, of 3.65 million days, in a built program. A statement with a
mark on each day takes about 10 ms for a century, and about a second and 1.1 GB for that period.
