// The lemmas behind proved.stet's rules about a statement.
part of proved

proof fn accrue_one_day(loan: Loan, day: Period, carry_in: Carry) {
  require epoch_day(day.end) == epoch_day(day.start) + 1

  product = loan.parts_per_tick() * day_ticks(loan.day_count, day.start)
  claim if fits_128_bits(product) {
    accrue(loan, day, carry_in) returns accrued
      and accrued.total == (carry_in.parts + product) / parts_per_unit
      and accrued.carry.parts == (carry_in.parts + product) % parts_per_unit
  }

  time.epoch_day_round_trip(day.start)
  prove parts_earned(loan, day) == product
}

proof fn each_product_fits(lines: [Line], at: Size) {
  require at < lines.size, products_fit(lines)

  claim fits_128_bits(lines[at].fee_product()) and fits_128_bits(lines[at].rebate_product())

  // The other days can only add to each sum.
  sum_without(lines, at, line => line.fee_product().abs())
  sum_without(lines, at, line => line.rebate_product().abs())
}

proof fn a_piece_keeps_its_changes(changes: [Change], period: Period, date: Date) {
  require period.has(date)

  claim changes_on(changes_in(changes, period), date) == changes_on(changes, date)
}

proof fn has_each_of_its_days(period: Period, day: Int) {
  require epoch_day(period.start) <= day < epoch_day(period.end)

  claim period.has(date_of_epoch_day(day))
}

// A run of a statement's lines follows from the position before it, and from its own changes.
proof fn a_piece_is_drawn_day_by_day(
  lines: [Line],
  opening: Position,
  changes: [Change],
  start: Date,
  span: Period,
) {
  (from, to) = (epoch_day(span.start) - epoch_day(start), epoch_day(span.end) - epoch_day(start))

  require 0 <= from <= to <= lines.size, is_drawn_day_by_day(lines, opening, changes, start)

  before = position_after(lines, from, opening)
  claim is_drawn_day_by_day(lines[from..to], before, changes_in(changes, span), span.start)

  prove every at in 0..to - from {
    lines[from + at].follows(position_after(lines[from..to], at, before), changes_in(changes, span))
  } by {
    has_each_of_its_days(span, epoch_day(span.start) + at)
    a_piece_keeps_its_changes(changes, span, lines[from + at].date)
  }
}

// The position after a period's first days may start on the next of them.
proof fn the_late_piece_may_start(
  lines: [Line],
  opening: Position,
  changes: [Change],
  period: Period,
  middle: Date,
) {
  require period.start <= middle <= period.end, are_lines_for(lines, opening, changes, period)

  days = epoch_day(middle) - epoch_day(period.start)
  claim position_after(lines, days, opening).may_start_on(middle)

  time.epoch_day_round_trip(period.start)
}

proof fn lines_split(
  lines: [Line],
  opening: Position,
  changes: [Change],
  period: Period,
  middle: Date,
) {
  require period.start <= middle <= period.end, are_lines_for(lines, opening, changes, period)

  days = epoch_day(middle) - epoch_day(period.start)
  (first, second) = (Period { ..period, end: middle }, Period { ..period, start: middle })
  claim are_lines_for(lines[..days], opening, changes_in(changes, first), first)
  claim are_lines_for(
    lines[days..],
    position_after(lines, days, opening),
    changes_in(changes, second),
    second,
  )

  products_fit_in_each_piece(lines, days)
  the_late_piece_may_start(lines, opening, changes, period, middle)
  a_piece_is_drawn_day_by_day(lines, opening, changes, period.start, first)
  a_piece_is_drawn_day_by_day(lines, opening, changes, period.start, second)
}

proof fn has_a_line_for_each_day(
  lines: [Line],
  opening: Position,
  changes: [Change],
  period: Period,
) {
  require are_lines_for(lines, opening, changes, period)

  claim every at, line in lines { epoch_day(line.date) == epoch_day(period.start) + at }

  time.epoch_day_round_trip(period.start)
}

// A new month begins on each 1st, and on no other day.
proof fn month_of_next_day(date: Date, next: Date) {
  require epoch_day(next) == epoch_day(date) + 1

  claim is_same_month(date, next) == (next.day > 1)
}

proof fn nothing_before_the_first(lines: [Line], first: Date, side: Side) {
  require first.day == 1, every line in lines { line.date < first }

  claim side.accrued_in_month(first, lines) == 0
}

proof fn month_adds_up(
  lines: [Line],
  opening: Position,
  changes: [Change],
  period: Period,
  side: Side,
  at: Int,
) {
  require 0 <= at < lines.size, are_lines_for(lines, opening, changes, period)
  decreases at

  line = lines[at]
  claim side.entry(line).month_to_date
    == side.bill(line.date, lines[..at + 1], opening, period.start)

  time.epoch_day_round_trip(period.start)

  // This gives the line's month to date in terms of the day before's.
  prove line.follows(position_after(lines, at, opening), changes)
  if line.date.day == 1 {
    // The earlier lines have earlier dates. Without this, the proof needs a long search.
    has_a_line_for_each_day(lines, opening, changes, period)

    // So none of them is in this month.
    nothing_before_the_first(lines[..at], line.date, side)
  } else if at > 0 {
    month_of_next_day(lines[at - 1].date, line.date)
    month_adds_up(lines, opening, changes, period, side, at - 1)
  }
}
