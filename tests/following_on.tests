// A period starts where the last one ended.
import accrual { Position }
import bytes { Bytes }
import codec
import json
import ./helpers {
  between, date, mid_january, months_to_date, new_loan, on, shown_on, statement_of, totals,
}

test "an idle loan can't skip the days on which no shares were out" {
  all_back = on("2027-01-20", :return_shares(25_000))
  idle = statement_of(new_loan, between("2027-01-01", "2027-02-01"), [all_back]).closing
  again = on("2027-03-15", :lend_shares(25_000))
  rest_of_march = between("2027-03-15", "2027-04-01")
  expect statement_of(idle, rest_of_march, [again]) fails :wrong_start(date("2027-02-01"))

  reopened = statement_of(idle, between("2027-02-01", "2027-04-01"), [again])
  expect totals(reopened) == (82_897, 958_316)
  expect shown_on(reopened, "2027-03-31") == (82_897, 958_316)
}

test "a month can't skip its first weekend, or start a day early" {
  april = statement_of(new_loan, between("2027-04-01", "2027-05-01")).closing
  start = each("2027-05-03", "2027-04-30")
  expect statement_of(april, between(start, "2027-06-01")) fails :wrong_start(date("2027-05-01"))

  may = statement_of(april, between("2027-05-01", "2027-06-01"))
  expect shown_on(may, "2027-05-31") == (151_165, 1_747_518)
}

const rest_of_january = between("2027-01-16", "2027-02-01")

test "a period can't be run again from its own closing position" {
  rest = statement_of(mid_january(), rest_of_january)
  expect shown_on(rest, "2027-01-31") == (151_165, 1_747_517)
  expect statement_of(rest.closing, rest_of_january) fails :wrong_start(date("2027-02-01"))
}

test "a period may be run again from its opening position, to correct it" {
  opening = mid_january()
  _ = statement_of(opening, rest_of_january)
  re_rate = on("2027-01-20", :set_fee_rate(50))
  corrected = statement_of(opening, rest_of_january, [re_rate])
  expect shown_on(corrected, "2027-01-31") == (170_670, 1_747_517)
}

test "an empty period has to follow on too" {
  opening = mid_january()
  expect statement_of(opening, between("2027-01-16", "2027-01-16")).closing == opening

  a_day_late = between("2027-01-17", "2027-01-17")
  expect statement_of(opening, a_day_late) fails :wrong_start(date("2027-01-16"))
}

test "an empty period doesn't give a new loan a date" {
  still_new = statement_of(new_loan, between("2027-01-17", "2027-01-17")).closing
  expect still_new == new_loan
  expect statement_of(still_new, between("2027-01-01", "2027-01-16")).closing == mid_january()
}

test "a position may close on the last date that there is" {
  last = statement_of(new_loan, between("9999-12-30", "9999-12-31")).closing
  expect statement_of(last, between("9999-12-31", "9999-12-31")).closing == last

  first_day = between("0000-01-01", "0000-01-02")
  expect statement_of(last, first_day) fails :wrong_start(date("9999-12-31"))
}

// Earlier releases saved these positions, of loan A from 2027-01-01 to 2027-01-16.
const saved_terms = `{"terms":{"quantity":25000,"price":18725.000000,"fee_rate":37.5000,`
  + `"rebate_rate":425.0000,"day_count":"actual_360","margin":102.00,"step":100.000000},`

const saved_before_date = saved_terms
  + `"fee":{"carry":"17/32","waiting":0,"month_to_date":73144},`
  + `"rebate":{"carry":"11/12","waiting":0,"month_to_date":845572}}`

const saved_before_month_to_date =
  saved_terms + `"fee":{"carry":"17/32","waiting":0},"rebate":{"carry":"11/12","waiting":0}}`

test "a position that was saved without a date opens, and may start on any day" {
  opening = json.decode<Position>(saved_before_date)
  expect opening == Position { ..mid_january(), date: none }
  expect statement_of(opening, rest_of_january) == statement_of(mid_january(), rest_of_january)
  expect statement_of(opening, between("2027-01-18", "2027-02-01")).closing.date
    == date("2027-02-01")
}

test "a position that was saved without a month to date opens too, and closes with a date" {
  days = statement_of(
    json.decode<Position>(saved_before_month_to_date),
    between("2027-01-16", "2027-02-02"),
  )
  expect totals(days) == (82_897, 958_316)
  expect months_to_date(days)[..16].all(shown => shown == (none, none))
  expect shown_on(days, "2027-02-01") == (4876, 56_371)
  expect days.closing.date == date("2027-02-02")
}

// An importer's own record, as the same two releases wrote it in Stet's binary format.
data Book is Bytes { position: Position }

fn position_in(hex: Str) -> Position? { bytes.try_decode<Book>(try codec.from_hex(hex))?.position }

test "those positions open from a binary record too" {
  before_date = "8145dd83016c56d2ebe78323a6cbd572e84531372f33321ab81d010087654b6e4e9cb1aac44bdd0aeb"
    + "06f3c04b5f1c40d3185c041ad8b80519a8611b00e1f50519d8271a90d9408323a6cbd572e84531312f3132"
    + "1a04e70c00"
  before_month_to_date = "8145dd83016c56d2ebe78223a672e84531372f33320087654b6e4e9cb1aac44bdd0aeb"
    + "06f3c04b5f1c40d3185c041ad8b80519a8611b00e1f50519d8271a90d9408223a672e84531312f313200"

  expect position_in(before_date) == json.decode<Position>(saved_before_date)
  expect position_in(before_month_to_date) == json.decode<Position>(saved_before_month_to_date)
}
