// A loan's statement: both of its legs, accrued every day and posted on business days.
part of accrual

// Accrues a loan's fee and rebate on every day of a period, and posts them on the days for which
// `calendar` returns true. It's asked once about each day, in order. If it fails, so does this
// call. The changes may be in any order, and those of one date apply in the order listed. If the
// opening position has a date, the period has to start on it.
pub fn statement<E>(
  opening: Position,
  changes: [Change],
  period: Period,
  calendar: readonly fn(Date) -> Bool fails E,
) -> Statement fails StatementRefusal | E {
  // The proof about splitting needs this, to know that the calls for both pieces return.
  claim never panics
  claim if fails StatementRefusal(refusal) { refusal.applies(opening, changes, period) }
  claim if succeeds {
    result.closing.terms.quantity == opening.terms.quantity + changes.sum(shares_added)
  }

  claim if not opening.may_start_on(period.start) { fails StatementRefusal(_) }
  claim if succeeds and period.start < period.end { result.closing.date == period.end }
  claim if succeeds { accounts_for_every_unit(result, opening) }
  claim if succeeds { are_lines_for(result.lines, opening, changes, period) }
  claim if succeeds { shows_calendar(result.lines, calendar) }
  claim if succeeds {
    result.closing == position_after(result.lines, result.lines.size, opening)
  }

  // If any lines meet the rules, then the call isn't refused, and gives those lines.
  claim every wanted: [Line] {
    if are_lines_for(wanted, opening, changes, period) and shows_calendar(wanted, calendar) {
      succeeds and result.lines == wanted
    }
  }

  if period.end < period.start { fail StatementRefusal.ends_before_start }
  if opening.date is some(date) and date != period.start { fail StatementRefusal.wrong_start(date) }

  var business_days = List<Bool>()
  for day in period.start.day_number()..period.end.day_number() {
    invariant business_days.size == day - epoch_day(period.start)
    invariant every at, is_business_day in business_days {
      calendar(date_of_epoch_day(epoch_day(period.start) + at)) returns answer
        and answer == is_business_day
    }

    business_days.push(calendar(Date.from_day_number(day)))
  }

  draw_up(opening, changes, period, business_days)
}

// `business_days` has the calendar's answer for each day of the period.
fn draw_up(opening: Position, changes: [Change], period: Period, business_days: [Bool]) -> Statement
    fails StatementRefusal {
  // With `proved require`, an importer's `must not panic` couldn't prove this function's guards.
  require period.start <= period.end
  require opening.date is none or opening.date == period.start
  require business_days.size == period.end.day_number() - period.start.day_number()
  claim if fails refusal { refusal.applies(opening, changes, period) }
  claim if succeeds {
    is_statement_for(result, opening, changes, period, business_days)
  }

  claim every wanted: [Line] {
    if are_wanted(wanted, opening, changes, period, business_days) {
      succeeds and result.lines == wanted
    }
  }

  first = period.start.day_number()
  by_day = changes_by_day(changes, period)
  var lines = List<Line>(), books = Books.new(opening), date = period.start
  for at, is_business_day in business_days {
    invariant lines.size == at and date == date_of_epoch_day(first + at)
    invariant is_drawn_so_far(lines, books, opening, changes, period, business_days)

    proof before_a_day(lines, books, opening, changes, period, business_days)

    next_date = Date.from_day_number(first + at + 1)
    line = books.book_day(date, next_date, is_business_day, by_day[at], proof_only(changes))
    proof one_more_line(lines, line, opening, changes, period.start)
    lines.push(line)
    date = next_date
  }

  (fee_total, rebate_total) = (books.fee_tally.total, books.rebate_tally.total)
  net = fee_total - rebate_total
  Statement { lines, fee_total, rebate_total, net, closing: books.position }
}
