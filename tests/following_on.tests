// A period starts where the last one ended.
import ./helpers { between, date, mid_january, new_loan, on, shown_on, statement_of, totals }

test "an idle loan can't skip the days on which no shares were out" {
  all_back = on("2027-01-20", :return_shares(25_000))
  idle = statement_of(new_loan, between("2027-01-01", "2027-02-01"), [all_back]).closing
  again = on("2027-03-15", :lend_shares(25_000))
  rest_of_march = between("2027-03-15", "2027-04-01")
  expect statement_of(idle, rest_of_march, [again]) fails :wrong_start(date("2027-02-01"))

  reopened = statement_of(idle, between("2027-02-01", "2027-04-01"), [again])
  expect totals(reopened) == (82_897, 958_316)
  expect shown_on(reopened, "2027-03-31") == (82_897, 958_316)
}

test "a month can't skip its first weekend, or start a day early" {
  april = statement_of(new_loan, between("2027-04-01", "2027-05-01")).closing
  start = each("2027-05-03", "2027-04-30")
  expect statement_of(april, between(start, "2027-06-01")) fails :wrong_start(date("2027-05-01"))

  may = statement_of(april, between("2027-05-01", "2027-06-01"))
  expect shown_on(may, "2027-05-31") == (151_165, 1_747_518)
}

const rest_of_january = between("2027-01-16", "2027-02-01")

test "a period can't be run again from its own closing position" {
  rest = statement_of(mid_january(), rest_of_january)
  expect shown_on(rest, "2027-01-31") == (151_165, 1_747_517)
  expect statement_of(rest.closing, rest_of_january) fails :wrong_start(date("2027-02-01"))
}

test "a period may be run again from its opening position, to correct it" {
  opening = mid_january()
  _ = statement_of(opening, rest_of_january)
  re_rate = on("2027-01-20", :set_fee_rate(50))
  corrected = statement_of(opening, rest_of_january, [re_rate])
  expect shown_on(corrected, "2027-01-31") == (170_670, 1_747_517)
}

test "an empty period has to follow on too" {
  opening = mid_january()
  expect statement_of(opening, between("2027-01-16", "2027-01-16")).closing == opening

  a_day_late = between("2027-01-17", "2027-01-17")
  expect statement_of(opening, a_day_late) fails :wrong_start(date("2027-01-16"))
}

test "an empty period doesn't give a new loan a date" {
  still_new = statement_of(new_loan, between("2027-01-17", "2027-01-17")).closing
  expect still_new == new_loan
  expect statement_of(still_new, between("2027-01-01", "2027-01-16")).closing == mid_january()
}

test "a position may close on the last date that there is" {
  last = statement_of(new_loan, between("9999-12-30", "9999-12-31")).closing
  expect statement_of(last, between("9999-12-31", "9999-12-31")).closing == last

  first_day = between("0000-01-01", "0000-01-02")
  expect statement_of(last, first_day) fails :wrong_start(date("9999-12-31"))
}
