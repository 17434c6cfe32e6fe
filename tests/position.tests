// Positions: a new one, and those that this version or an earlier one has saved.
import accrual { BasisPoints, Position, Price, Terms }
import bytes { Bytes }
import codec
import json
import ./helpers {
  amounts, between, date, leg, loan_a, mid_january, months_to_date, new_loan, postings, shown_on,
  statement_of, totals,
}

test "a new loan has nothing carried, waiting or accrued, and no date" {
  nothing_yet = leg("0", 0, 0)
  expect Position.new(loan_a)
    == Position { terms: loan_a, fee: nothing_yet, rebate: nothing_yet, date: none }
}

// Every version has begun loan A's JSON this way.
const saved_terms = `{"terms":{"quantity":25000,"price":18725.000000,"fee_rate":37.5000,`
  + `"rebate_rate":425.0000,"day_count":"actual_360","margin":102.00,"step":100.000000},`

const saved = saved_terms
  + `"fee":{"carry":"11/32","waiting":4951,"month_to_date":14777},`
  + `"rebate":{"carry":"-5/12","waiting":-57257,"month_to_date":0},"date":"2027-01-10"}`

test "a position is saved as JSON, and restored" {
  position = Position {
    terms: loan_a,
    fee: leg("11/32", 4951, 14_777),
    rebate: leg("-5/12", -57_257, 0),
    date: date("2027-01-10"),
  }

  expect json.encode(position) == saved
  expect json.decode<Position>(saved) == position
}

test "numbers that a float would round are restored exactly" {
  position = Position {
    terms: Terms {
      ..loan_a,
      quantity: Int.max_value(),
      price: Price.units(Int.max_value()),
      fee_rate: BasisPoints.units(Int.min_value()),
    },
    fee: leg("1/{accrual.parts_per_unit}", Int.max_value(), Int.min_value()),
    rebate: leg("0", Int.min_value(), Int.max_value()),
    date: none,
  }

  expect json.decode<Position>(json.encode(position)) == position
}

test "JSON with a field that's missing, out of range or too fine is rejected" {
  (good, bad) = each(
    (`"carry":"11/32",`, ""),
    (`,"waiting":4951`, ""),
    ("11/32", "33/32"),
    ("4951", "4951.5"),
    ("14777", "14777.5"),
    ("14777", "9223372036854775808"),
    ("25000", "-1"),
    ("18725.000000", "-1"),
    ("102.00", "-0.01"),
    ("102.00", "102.001"),
    ("100.000000", "0"),
    ("2027-01-10", "2027-02-30"),
    ("2027-01-10", ""),
  )

  expect json.decode<Position>(saved.replace(good, bad)) fails json.Error { .. }
}

// Reads the JSON of `mid_january()`, with one piece of it replaced.
fn reread(good: Str, bad: Str) -> Position {
  json.decode<Position>(json.encode(mid_january()).replace(good, bad))
}

test "a date that's null or misspelled reads as none" {
  (good, bad) = each((`"2027-01-16"`, "null"), (`"date"`, `"dat"`))
  expect reread(good, bad) == Position { ..mid_january(), date: none }
}

test "a month to date that's null or misspelled reads as none" {
  bad = each(`"month_to_date":null`, `"month_to_dat":73144`)
  expect reread(`"month_to_date":73144`, bad)
    == Position { ..mid_january(), fee: leg("17/32", 0, none) }
}

test "a date in any other form is rejected" {
  expect reread(`"2027-01-16"`, each(`"2027-1-16"`, "20270116")) fails json.Error { .. }
}

// Version 1 of a position had no month to date and no date. Version 2 added the month to date, and
// today's adds the date. This is `saved`, in version 1's form.
const saved_as_version_1 = saved_terms
  + `"fee":{"carry":"11/32","waiting":4951},"rebate":{"carry":"-5/12","waiting":-57257}}`

// Those versions really wrote these three, for loan A from 2027-01-01 to the day in each name.
const version_1_january_16 =
  saved_terms + `"fee":{"carry":"17/32","waiting":0},"rebate":{"carry":"11/12","waiting":0}}`

const version_1_january_30 =
  saved_terms + `"fee":{"carry":"73/96","waiting":0},"rebate":{"carry":"11/36","waiting":0}}`

const version_2_january_16 = saved_terms
  + `"fee":{"carry":"17/32","waiting":0,"month_to_date":73144},`
  + `"rebate":{"carry":"11/12","waiting":0,"month_to_date":845572}}`

test "a position that was saved without a month to date opens, and doesn't make one up" {
  position = Position {
    terms: loan_a,
    fee: leg("11/32", 4951, none),
    rebate: leg("-5/12", -57_257, none),
    date: none,
  }

  expect position.fee.month_to_date is none and position.rebate.month_to_date is none
  expect json.encode(position) == saved_as_version_1
  expect json.decode<Position>(saved_as_version_1) == position
}

test "a position that was saved without a month to date closes with a date" {
  opening = json.decode<Position>(version_1_january_16)
  days = statement_of(opening, between("2027-01-16", "2027-02-02"))
  expect totals(days) == (82_897, 958_316)
  expect months_to_date(days)[..16].all(shown => shown == (none, none))
  expect shown_on(days, "2027-02-01") == (4876, 56_371)
  expect days.closing.date == date("2027-02-02")
}

test "a position that was saved without a month to date books the same, and has one from the 1st" {
  known = statement_of(new_loan, between("2027-01-01", "2027-01-30")).closing
  period = between("2027-01-30", "2027-02-03")
  without = statement_of(json.decode<Position>(version_1_january_30), period)
  whole = statement_of(known, period)
  expect months_to_date(without) == [(none, none), (none, none), (4876, 56_371), (9752, 112_743)]
  expect amounts(without) == amounts(whole) and postings(without) == postings(whole)
  expect totals(without) == totals(whole) and without.closing == whole.closing
}

test "a position that was saved without a date opens, and may start on any day" {
  opening = json.decode<Position>(version_2_january_16)
  expect opening == Position { ..mid_january(), date: none }

  rest_of_january = between("2027-01-16", "2027-02-01")
  expect statement_of(opening, rest_of_january) == statement_of(mid_january(), rest_of_january)

  two_days_late = statement_of(opening, between("2027-01-18", "2027-02-01"))
  expect two_days_late.closing.date == date("2027-02-01")
}

// An importer's own record, in Stet's binary format.
data Book is Bytes { position: Position }

fn position_in(hex: Str) -> Position? { bytes.try_decode<Book>(try codec.from_hex(hex))?.position }

test "the positions that earlier versions wrote in a binary record open too" {
  version_1 = "8145dd83016c56d2ebe78223a672e84531372f33320087654b6e4e9cb1aac44bdd0aeb"
    + "06f3c04b5f1c40d3185c041ad8b80519a8611b00e1f50519d8271a90d9408223a672e84531312f313200"
  version_2 = "8145dd83016c56d2ebe78323a6cbd572e84531372f33321ab81d010087654b6e4e9cb1aac44bdd0aeb"
    + "06f3c04b5f1c40d3185c041ad8b80519a8611b00e1f50519d8271a90d9408323a6cbd572e84531312f3132"
    + "1a04e70c00"

  expect position_in(version_1) == json.decode<Position>(version_1_january_16)
  expect position_in(version_2) == json.decode<Position>(version_2_january_16)
}
