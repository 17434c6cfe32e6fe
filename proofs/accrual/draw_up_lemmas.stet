// The lemmas that `draw_up`, and the code that it calls, need in order to meet their claims.
part of accrual

proof fn one_more_change(changes: [Change], index: Int, date: Date) {
  require 0 <= index < changes.size

  claim changes_on(changes[..index + 1], date)
    == changes_on(changes[..index], date)
      + if changes[index].date == date { [changes[index]] } else { [] }
}

proof fn earlier_changes_come_first(changes: [Change], index: Size, date: Date) {
  require index < changes.size, changes[index].date == date

  earlier = changes_on(changes[..index], date)
  claim earlier.size < changes_on(changes, date).size
  claim changes_on(changes, date)[..earlier.size] == earlier
  claim changes_on(changes, date)[earlier.size] == changes[index]
}

proof fn one_more_day(date: Date, opening: Position, changes: [Change], next: Date) {
  require epoch_day(next) == epoch_day(date) + 1
  decreases changes.size

  claim quantity_before(next, opening, changes)
    == quantity_before(date, opening, changes) + changes_on(changes, date).sum(shares_added)

  if changes.last() is some(last) {
    one_more_day(date, opening, changes[..changes.size - 1], next)
    one_more_change(changes, changes.size - 1, date)
    time.epoch_day_round_trip(last.date)
  }
}

proof fn one_more_line(
  lines: [Line],
  line: Line,
  opening: Position,
  changes: [Change],
  start: Date,
) {
  require is_drawn_day_by_day(lines, opening, changes, start)
  require line.date == date_of_epoch_day(epoch_day(start) + lines.size)
  require line.follows(position_after(lines, lines.size, opening), changes)

  claim is_drawn_day_by_day(lines + [line], opening, changes, start)
}

proof fn earlier_changes_apply(terms: Terms, changes: [Change], count: Int) {
  require 0 <= count <= changes.size
  decreases changes.size

  claim if terms_after(terms, changes) is not none {
    terms_after(terms, changes[..count]) is not none
  }

  if count < changes.size {
    earlier_changes_apply(terms, changes[..changes.size - 1], count)
  }
}

proof fn products_are_not_negative(lines: [Line]) {
  claim lines.sum(line => line.fee_product().abs()) >= 0
  claim lines.sum(line => line.rebate_product().abs()) >= 0
}

internal proof fn products_fit_in_each_piece(lines: [Line], days: Int) {
  require 0 <= days <= lines.size, products_fit(lines)

  claim products_fit(lines[..days]) and products_fit(lines[days..])

  products_are_not_negative(lines[..days])
  products_are_not_negative(lines[days..])
}

// The line that's wanted next follows from the lines so far, and its products fit with theirs.
proof fn next_line_is_wanted(
  wanted: [Line],
  lines: [Line],
  opening: Position,
  changes: [Change],
  period: Period,
) {
  require are_lines_for(wanted, opening, changes, period)
  require lines.size < wanted.size, lines == wanted[..lines.size]

  line = wanted[lines.size]
  claim line.date == date_of_epoch_day(epoch_day(period.start) + lines.size)
  claim line.follows(position_after(lines, lines.size, opening), changes)
  claim fits_128_bits(lines.sum(done => done.fee_product().abs()) + line.fee_product().abs())
  claim fits_128_bits(lines.sum(done => done.rebate_product().abs()) + line.rebate_product().abs())

  products_fit_in_each_piece(wanted, lines.size + 1)
}

// Before `draw_up` books a day, the books can take the line that's wanted, and the day's changes
// lead to the next day's quantity.
proof fn before_a_day(
  lines: [Line],
  books: Books,
  opening: Position,
  changes: [Change],
  period: Period,
  business_days: [Bool],
) {
  require lines.size < business_days.size
  require business_days.size == epoch_day(period.end) - epoch_day(period.start)
  require is_drawn_so_far(lines, books, opening, changes, period, business_days)

  date = date_of_epoch_day(epoch_day(period.start) + lines.size)
  next_date = date_of_epoch_day(epoch_day(period.start) + lines.size + 1)
  claim every wanted: [Line] {
    if are_wanted(wanted, opening, changes, period, business_days) {
      books.can_take(wanted[lines.size], changes, date, business_days[lines.size])
    }
  } by {
    next_line_is_wanted(wanted, lines, opening, changes, period)
  }

  claim quantity_before(next_date, opening, changes)
    == quantity_before(date, opening, changes) + changes_on(changes, date).sum(shares_added)

  time.epoch_day_round_trip(period.start)
  one_more_day(date, opening, changes, next_date)
}
