# accrual

A Stet package that accrues securities-lending fees and cash-collateral rebates exactly, day by day.
You give it a loan, a period and the remainder carried from last period. It returns the period's
total, each day's amount in minor units, and the fraction of a unit to carry forward. It works in
128-bit fixed point, and never uses floating point.

## Using it
In your project, run `stet add PATH_TO_THIS_FOLDER desk/accrual`.

```stet
import time { Date }
import desk/accrual { Carry, Loan, Period }

fn main() {
  // 25,000 shares at $187.25, lent at 0.375% a year. Prices are in cents, and rates in basis points.
  loan = Loan { quantity: 25_000, price: 18_725, rate: 37.5, day_count: :actual_360 }

  // A period includes its start, but not its end.
  january = Period {
    start: Date { year: 2027, month: 1, day: 1 },
    end: Date { year: 2027, month: 2, day: 1 },
  }

  fee = accrual.accrue(loan, january, Carry.zero())
  for booking in fee.bookings { Console.print("{booking.date} {booking.amount}") }

  // Save fee.carry, and pass it in for February.
  Console.print("total {fee.total}, carry {fee.carry}")  // total 151165, carry 35/96

  // A calendar can choose the days that accrue.
  weekdays = accrual.accrue_on(loan, january, Carry.zero(), date => date.weekday() <= 5)
  Console.print("total {weekdays.total}")  // total 102402
}
```

demo/main.stet also has a rebate, and a price that changes midway.

| Name | What it is |
|-|-|
| `quantity` | A whole number of shares or bonds, from 0 up. |
| `price` | The value of each **in minor units**, to six places, from 0 to about 9.2 × 10^12. For a rebate, it's the cash held for each. Give a single sum of cash as a `quantity` of minor units, at a price of 1. |
| `rate` | **Basis points** a year, to four places. If it's negative, so are the amounts. |
| `day_count` | `:actual_360`, `:actual_365` (Fixed), `:actual_actual` (ISDA) or `:thirty_360` (30E/360). |
| `accrue(loan, period, carry)` | Returns the `total`, the `bookings` for each day, and the next `carry`. |
| `accrue_on(loan, period, carry, calendar)` | The same, but a day books 0 unless `calendar(date)` is true. The calendar may read from a port, and its failures reach you. |
| `Carry` | An exact fraction of a minor unit. Text and JSON have it as `35/96`, which `Carry.read` reads back. `Carry.of(35, 96)` makes one from numbers. |

Each day's amount is what it earned plus what was carried in, rounded toward zero. When a loan's
terms change, end the period there and pass its carry to the next. Keep one carry for a loan's fee
and another for its rebate.

A call fails with `:ends_before_start`, or with `:too_large` if the product of quantity, price, rate
and time doesn't fit in 128 bits. That's when a period earns over about 2.1 × 10^18 minor units.

To check numbers from outside, use `Quantity.of(n)`, `Price.of(try MinorUnits.read(text))` and
`BasisPoints.read(text)`. They give none for a number that's out of range or has too many places.

## What's proved
For both `accrue` and `accrue_on`, with any carry:
- The daily amounts add up to the period total, and every carry is less than one minor unit.
- The total plus the carry out is exactly the carry in plus what was earned.
- Each day of the period has one booking, which depends only on that day and what was carried in.
- If a period can be accrued, then so can its two parts, and they give the same bookings.
- A call succeeds unless the period ends before it starts, its product doesn't fit in 128 bits, or
  your calendar fails on one of its days. In those cases it never does. A refusal is never for the
  wrong reason, and a calendar that answers for each of the period's days is never blamed.
- A day that the calendar leaves out books 0, and no amount has the opposite sign to the rate.
- `accrue` gives the same answer as `accrue_on` with a calendar that leaves no day out.

For a calendar that reads from a port, whatever it answers, test/importer.sh proves from an
importing project that:
- The daily amounts add up to the period total, and every carry is less than one minor unit.
- Each day has one booking, whose amount and carry follow exactly from its date, its `is_accruing`
  and what was carried in. The period's carry is the last day's.

For `accrue`, against the textbook formula of each of the four day counts:
- A new loan's total is the formula's, rounded toward zero.
- A period that earns up to 2.122 × 10^18 minor units, of either sign, is accepted. One that earns
  2.123 × 10^18 or more is refused.

For a carry:
- `Carry.of` accepts every fraction with a positive denominator that's less than one unit and is a
  whole number of `1/parts_per_unit`, and no other. The carry has exactly that value.
- A carry's text is a fraction in lowest terms with exactly its value, and `Carry.read` gives what
  `Carry.of` does for any fraction whose numbers fit in an i128.
- Every carry is restored exactly from its text, from a JSON record that holds it, and by
  `Carry.of(carry.parts, parts_per_unit)`.

The package's own code never panics, and always finishes if your calendar does.

### Where the proofs stop
- The first list is for a calendar that's a plain function of the date. The rules on splitting,
  left-out days and signs are for one that can't fail. The others also cover one that fails with a
  type of its own, but not with this package's `Refusal`, which would look like a refusal.
- They assume the claims of Stet's standard library, such as those on dates, u128 and JSON.
- The textbook formulas are in proved.stet.

## What's only tested
- That a calendar is asked once about each day, in order, and that its first failure reaches you
  unchanged. These are tried on generated periods.
- That a calendar which reads from a port gives the same result as a plain one with its answers.
- That `Carry.read` and JSON refuse text that isn't a fraction, or whose numbers don't fit in an
  i128. `Carry.read` is compared with a plain reader on short, huge and damaged texts.
- Reading prices, rates and carries from CSV, and prices and rates from text.
- A loan whose terms change over several periods, with its carry saved between them. This is
  compared with a plain version that has integers of any size.

A script also accrues the longest period, of 3.65 million days, in a built program.
