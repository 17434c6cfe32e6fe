import accrual { BasisPoints, Position, Price, Terms }
import json
import ./helpers { date, leg, loan_a }

test "a new loan has nothing carried, waiting or accrued, and no date" {
  nothing_yet = leg("0", 0, 0)
  expect Position.new(loan_a)
    == Position { terms: loan_a, fee: nothing_yet, rebate: nothing_yet, date: none }
}

const saved_terms = `{"terms":{"quantity":25000,"price":18725.000000,"fee_rate":37.5000,`
  + `"rebate_rate":425.0000,"day_count":"actual_360","margin":102.00,"step":100.000000},`

const saved = saved_terms
  + `"fee":{"carry":"11/32","waiting":4951,"month_to_date":14777},`
  + `"rebate":{"carry":"-5/12","waiting":-57257,"month_to_date":0},"date":"2027-01-10"}`

const saved_before_month_to_date = saved_terms
  + `"fee":{"carry":"11/32","waiting":4951},"rebate":{"carry":"-5/12","waiting":-57257}}`

test "a position is saved as JSON, and restored" {
  position = Position {
    terms: loan_a,
    fee: leg("11/32", 4951, 14_777),
    rebate: leg("-5/12", -57_257, 0),
    date: date("2027-01-10"),
  }

  expect json.encode(position) == saved
  expect json.decode<Position>(saved) == position
}

test "a position that was saved without a month to date opens, and doesn't make one up" {
  position = Position {
    terms: loan_a,
    fee: leg("11/32", 4951, none),
    rebate: leg("-5/12", -57_257, none),
    date: none,
  }

  expect position.fee.month_to_date is none and position.rebate.month_to_date is none
  expect json.encode(position) == saved_before_month_to_date
  expect json.decode<Position>(saved_before_month_to_date) == position
}

test "numbers that a float would round are restored exactly" {
  position = Position {
    terms: Terms {
      ..loan_a,
      quantity: Int.max_value(),
      price: Price.units(Int.max_value()),
      fee_rate: BasisPoints.units(Int.min_value()),
    },
    fee: leg("1/{accrual.parts_per_unit}", Int.max_value(), Int.min_value()),
    rebate: leg("0", Int.min_value(), Int.max_value()),
    date: none,
  }

  expect json.decode<Position>(json.encode(position)) == position
}

test "JSON with a field that's missing, out of range or too fine is rejected" {
  (good, bad) = each(
    (`"carry":"11/32",`, ""),
    (`,"waiting":4951`, ""),
    ("11/32", "33/32"),
    ("4951", "4951.5"),
    ("14777", "14777.5"),
    ("14777", "9223372036854775808"),
    ("25000", "-1"),
    ("18725.000000", "-1"),
    ("102.00", "-0.01"),
    ("102.00", "102.001"),
    ("100.000000", "0"),
    ("2027-01-10", "2027-02-30"),
    ("2027-01-10", ""),
  )

  expect json.decode<Position>(saved.replace(good, bad)) fails json.Error { .. }
}
