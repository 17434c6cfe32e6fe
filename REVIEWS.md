# Reviews

## 2027-01-07, at cbd4653: no bug found

### What was tried
Each was run from a separate project that imports the package.
- 36,000 random loans through each of `accrue`, `accrue_on` and `statement`, against a model in
  exact fractions. They had all four day counts, month ends, leap and century years, negative rates,
  numbers at their limits, unsorted changes and many on one date. Every line, closing position and
  refusal matched.
- Odd text for prices, rates, margins, steps and carries. A position's JSON with fields repeated,
  null, misspelled or out of range, and cut short at each byte. Each was read exactly or refused,
  except that a null or misspelled `month_to_date` reads as none, like a missing one.
- Calendars that fail: from a missing file, with a `:too_large` of their own, or by calling the
  package. Each failed the call.
- Positions passed between this version and the one before it, in both directions.
- A million changes in a century, on one date or spread out (under 0.1 s), and every date that there
  is (0.6 s). README.md's examples print what it says.
- Eight slips, planted in a copy. The proofs stopped five. The other three broke only what README.md
  lists as only tested.

### Known gaps, for the owner to decide
README.md or NOTES.md names each of these, so none is counted as a bug. Loan A is the ticket's:
25,000 shares at 18,725, fee rate 37.5, rebate rate 425, actual/360, margin 102, step 100. Pairs are
(fee, rebate), in cents.

1. **A period that doesn't start where the last one ended gives a wrong bill, with no warning,**
   since a position has no date. Should such a period be refused?
   - *An idle loan.* Run loan A for January 2027, with all of it returned on the 20th. Open
     2027-03-15 to 2027-04-01 with that closing position, and lend 25,000 on the 15th. March accrued
     (82897, 958316), but its last line shows (175546, 2029375), which bills January again. Nothing
     accrued on the skipped days, and the totals are right, so only the bill shows the mistake.
   - *A month that's opened on its first business day.* Run loan A for April 2027, and then from
     Monday 2027-05-03 to 2027-06-01. The weekend is never accrued, and May 31st shows
     (287701, 3325920), which includes all of April. That statement accrued (141412, 1634775).
   - *A period that's run again from its own closing position.* Run loan A from 2027-01-01 to the
     16th, and then the rest of January twice. The 31st shows (229186, 2649461), where the month's
     bill is (151165, 1747517).
2. **A position from the previous version has no bill for the month in progress.** Save loan A with
   that version on 2027-01-16, and finish January with this one. The 31st shows none, and February
   1st is right. The same happens if the previous version opens and saves a newer position, as after
   a rollback, since it drops the figure. This is NOTES.md's open question.
3. **Under 30/360, `accrue_on` loses three days if its calendar leaves out February 28th.** On
   weekdays only, loan A's fee for February 2027 is 97526, for 20 days. The two days that make the
   month up to 30 fall on Sunday the 28th, and are lost with it. The owner has settled that a day
   that's left out earns nothing, and `statement` isn't affected.

## 2027-01-07, at 0c89085, a second look: no bug found

### What was tried
This review looked at how an importer builds, stores and runs the package.
- 20,000 statements from a release build, called from Python, against a model in exact fractions.
  Half were built from their answer: a product next to 2^96, 2^127 or 2^128, or a carry that brings
  the day within one part of a whole unit. All matched. Those that weren't refused gave the same
  lines when run a day at a time through JSON. JavaScript and Wasm builds gave the same bytes.
- A nightly job of 20,000 loans for a month, each saved and restored every day (0.9 s), and 2,000
  statements at once with a calendar that waits. Both matched plain calls.
- A calendar that changes its answers between calls. Only the postings moved, and an importer
  couldn't prove that two such calls agree.
- Importers whose calendar reads a set or a file, or has a failure of its own, with no `must` line
  and with each of three, including `must not panic`. All pass `stet prove`. `stet prove deps`
  passes too, and so does `stet release`, of an importer and of the package.
- Positions, changes and lines inside an importer's own JSON and binary records, and carries in CSV.
  All read back exactly, but for a negative carry from `csv.Writer.for_people`, which is refused.
- Editing a statement or a carry, and passing a percentage as a rate, which don't compile. A
  negative quantity or return, or a step of 0, is stopped in the caller.
- Under 30/360, loans of one day at each kind of month end, and the years 0 and 9999.

### More known gaps, for the owner to decide
README.md names each of these, or the change behind it, so none is counted as a bug. The three above
still stand.

4. **An importer that stores a leg as two columns never gets a month's bill.** Code for the previous
   version, `Leg { carry, waiting }`, still compiles, and may get no warning. Run loan A a day at a
   time, and rebuild its legs that way each night. Each 1st shows a figure, and every other day
   shows none, so January 31st has no fee bill where 151165 is due. It doesn't clear up after a
   month, as gap 2 does. Should a `Leg` that's built in code have to give its month to date?
5. **A position in an importer's binary record can't be read after a rollback.** Save
   `Book { position }` with `bytes.encode` under this version, and the previous one reads the whole
   record as none. JSON loses only the month to date (gap 2). The importer's `stet accept` warns of
   this, and old records open under this version.
6. **A position that passes through another language's JSON reader can change, with no warning.**
   Give loan A a price of 20,000,000,000.000001 and a margin of 100, and read and write its JSON in
   Python, Node or jq. The price loses its last place, so the cash per share falls by a step, and
   January's rebate is 1829861111111 in place of 1829861120260. It takes a number of over 15 digits,
   such as a price of over a billion minor units with all six places. Loan A itself is unchanged.
7. **A calendar can make a statement blame a change that doesn't exist.** With no changes, and a
   calendar that fails with `StatementRefusal.returns_too_many(7)`, the call fails with "the change
   at index 7 returns more shares than are out". The compiler refuses a `catch` on that call itself,
   but not one further up.
