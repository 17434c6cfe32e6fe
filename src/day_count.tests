fn date(text: Str) -> Date { Date.parse(text) else panic("{text} isn't a date") }

fn ticks_through(day_count: DayCount, first: Str, last: Str) -> Int {
  date(first).through(date(last)).sum(day => ticks_on(day_count, day))
}

fn days_under_30_360(text: Str) -> Int { ticks_on(:thirty_360, date(text)) * 360 / ticks_per_year }

test days_under_30_360 {
  "2027-01-15" => 1
  "2027-01-30" => 0
  "2027-01-31" => 1
  "2027-02-28" => 3
  "2028-02-28" => 1
  "2028-02-29" => 2
  "2027-04-30" => 1
  "9999-12-31" => 1
}

test "every month is a twelfth of a year under 30/360" {
  month = time.YearMonth { year: each(2027, 2028, 2100), month: each(1..13) }
  days = month.first_day().through(month.last_day())
  expect days.sum(day => ticks_on(:thirty_360, day)) * 12 == ticks_per_year
}

test "360 days are a year under actual/360" {
  expect ticks_through(:actual_360, "2027-01-01", "2027-12-26") == ticks_per_year
}

test "365 days are a year under actual/365, even in a leap year" {
  expect ticks_through(:actual_365, "2028-01-01", "2028-12-30") == ticks_per_year
}

test "every calendar year is a year under actual/actual" {
  year = each(2000, 2027, 2028, 2100)
  expect ticks_through(:actual_actual, "{year}-01-01", "{year}-12-31") == ticks_per_year
}
