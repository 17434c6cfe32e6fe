// The lemmas that a statement's own claims rest on.
part of accrual

// These are all of the date's changes, in the order listed.
spec fn are_listed_on(listed: [Listed], changes: [Change], date: Date) -> Bool {
  listed.size == changes_on(changes, date).size and every turn, item in listed {
    item.index < changes.size
      and changes[item.index] == Change { date, action: item.action }
      and changes_on(changes[..item.index], date).size == turn
  }
}

proof fn one_more_change(changes: [Change], index: Int, date: Date) {
  require 0 <= index < changes.size

  claim changes_on(changes[..index + 1], date)
    == changes_on(changes[..index], date)
      + if changes[index].date == date { [changes[index]] } else { [] }
}

proof fn earlier_changes_come_first(changes: [Change], index: Size, date: Date) {
  require index < changes.size, changes[index].date == date

  earlier = changes_on(changes[..index], date)
  claim earlier.size < changes_on(changes, date).size
  claim changes_on(changes, date)[..earlier.size] == earlier
  claim changes_on(changes, date)[earlier.size] == changes[index]
}

proof fn one_more_day(date: Date, opening: Position, changes: [Change], next: Date) {
  require epoch_day(next) == epoch_day(date) + 1
  decreases changes.size

  claim quantity_before(next, opening, changes)
    == quantity_before(date, opening, changes) + changes_on(changes, date).sum(shares_added)

  if changes.last() is some(last) {
    one_more_day(date, opening, changes[..changes.size - 1], next)
    one_more_change(changes, changes.size - 1, date)
    time.epoch_day_round_trip(last.date)
  }
}

proof fn one_more_line(
  lines: [Line],
  line: Line,
  opening: Position,
  changes: [Change],
  start: Date,
) {
  require is_drawn_day_by_day(lines, opening, changes, start)
  require line.date == date_of_epoch_day(epoch_day(start) + lines.size)
  require line.follows(position_after(lines, lines.size, opening), changes)

  claim is_drawn_day_by_day(lines + [line], opening, changes, start)
}

proof fn earlier_changes_apply(terms: Terms, changes: [Change], count: Int) {
  require 0 <= count <= changes.size
  decreases changes.size

  claim if terms_after(terms, changes) is not none {
    terms_after(terms, changes[..count]) is not none
  }

  if count < changes.size {
    earlier_changes_apply(terms, changes[..changes.size - 1], count)
  }
}

proof fn products_are_not_negative(lines: [Line]) {
  claim lines.sum(line => line.fee_product().abs()) >= 0
  claim lines.sum(line => line.rebate_product().abs()) >= 0
}

internal proof fn parts_fit(lines: [Line], days: Int) {
  require 0 <= days <= lines.size, products_fit(lines)

  claim products_fit(lines[..days]) and products_fit(lines[days..])

  products_are_not_negative(lines[..days])
  products_are_not_negative(lines[days..])
}

spec fn shows_answers(lines: [Line], business_days: [Bool]) -> Bool {
  every at, line in lines { business_days.get(at) == line.is_business_day }
}

// These lines meet every rule of a statement, and show these business days.
spec fn are_wanted(
  lines: [Line],
  opening: Position,
  changes: [Change],
  period: Period,
  business_days: [Bool],
) -> Bool {
  are_lines_for(lines, opening, changes, period) and shows_answers(lines, business_days)
}

// All that `statement` needs to know of a statement that `draw_up` gives it.
spec fn is_statement_for(
  drawn: Statement,
  opening: Position,
  changes: [Change],
  period: Period,
  business_days: [Bool],
) -> Bool {
  are_wanted(drawn.lines, opening, changes, period, business_days)
    and drawn.closing == position_after(drawn.lines, drawn.lines.size, opening)
    and drawn.closing.terms.quantity == opening.terms.quantity + changes.sum(shares_added)
    and accounts_for_every_unit(drawn, opening)
}

// What holds between two days in `draw_up`. The lines so far meet the rules, the books agree with
// them, and any lines that meet the rules for the whole period begin with them.
spec fn is_drawn_so_far(
  lines: [Line],
  books: Books,
  opening: Position,
  changes: [Change],
  period: Period,
  business_days: [Bool],
) -> Bool {
  date = date_of_epoch_day(epoch_day(period.start) + lines.size)
  shows_answers(lines, business_days)
    and is_drawn_day_by_day(lines, opening, changes, period.start)
    and (every line in lines { posts_only_when_open(line) })
    and books.position == position_after(lines, lines.size, opening)
    and books.position.terms.quantity == quantity_before(date, opening, changes)
    and books.adds_up(lines, opening)
    and every wanted: [Line] {
      if are_wanted(wanted, opening, changes, period, business_days) {
        lines.size <= wanted.size and lines == wanted[..lines.size]
      }
    }
}

spec fn StatementRefusal.applies_on(self, date: Date, quantity: Int, changes: [Change]) -> Bool {
  self is :too_large
    or (self is :returns_too_many(index)
      and returns_more_than(quantity, changes, index)
      and changes[index].date == date)
}

spec fn fits_64_bits(n: Int) -> Bool { Int.min_value() <= n <= Int.max_value() }

// What the leg has booked and carried is less than a unit beyond what its products come to.
spec fn Tally.is_bounded(self, leg: Leg) -> Bool {
  -@products.value() - parts_per_unit
    < @total * parts_per_unit + leg.carry.parts
    < @products.value() + parts_per_unit
}

spec fn Tally.has_room_for(self, product: Int) -> Bool {
  fits_128_bits(@products.value() + product.abs())
}

spec fn Tally.has_added(self, entry: Entry, product: Int, before: Tally) -> Bool {
  @total == before.total + entry.amount
    and @products.value() == before.products.value() + product.abs()
}

// The entry leaves its leg at `after`, and loses nothing that was waiting.
spec fn Entry.leads_to(self, after: Leg, before: Leg) -> Bool {
  after == @leg() and @posted + @waiting == before.waiting + @amount
}

// The line may be the next in these books.
spec fn Books.can_take(
  self,
  line: Line,
  changes: [Change],
  date: Date,
  is_business_day: Bool,
) -> Bool {
  line.date == date
    and line.is_business_day == is_business_day
    and line.follows(@position, changes)
    and @fee_tally.has_room_for(line.fee_product())
    and @rebate_tally.has_room_for(line.rebate_product())
}

spec fn Books.adds_up(self, lines: [Line], opening: Position) -> Bool {
  @fee_tally.total == lines.sum(line => line.fee.amount)
    and @rebate_tally.total == lines.sum(line => line.rebate.amount)
    and @fee_tally.products.value() == lines.sum(line => line.fee_product().abs())
    and @rebate_tally.products.value() == lines.sum(line => line.rebate_product().abs())
    and opening.fee.waiting + @fee_tally.total
      == lines.sum(line => line.fee.posted) + @position.fee.waiting
    and opening.rebate.waiting + @rebate_tally.total
      == lines.sum(line => line.rebate.posted) + @position.rebate.waiting
}

// The line that's wanted next follows from the lines so far, and its products fit with theirs.
proof fn next_line_is_wanted(
  wanted: [Line],
  lines: [Line],
  opening: Position,
  changes: [Change],
  period: Period,
) {
  require are_lines_for(wanted, opening, changes, period)
  require lines.size < wanted.size, lines == wanted[..lines.size]

  line = wanted[lines.size]
  claim line.date == date_of_epoch_day(epoch_day(period.start) + lines.size)
  claim line.follows(position_after(lines, lines.size, opening), changes)
  claim fits_128_bits(lines.sum(done => done.fee_product().abs()) + line.fee_product().abs())
  claim fits_128_bits(lines.sum(done => done.rebate_product().abs()) + line.rebate_product().abs())

  parts_fit(wanted, lines.size + 1)
}

// Before `draw_up` books a day, the books can take the line that's wanted, and the day's changes
// lead to the next day's quantity.
proof fn before_a_day(
  lines: [Line],
  books: Books,
  opening: Position,
  changes: [Change],
  period: Period,
  business_days: [Bool],
) {
  require lines.size < business_days.size
  require business_days.size == epoch_day(period.end) - epoch_day(period.start)
  require is_drawn_so_far(lines, books, opening, changes, period, business_days)

  date = date_of_epoch_day(epoch_day(period.start) + lines.size)
  next_date = date_of_epoch_day(epoch_day(period.start) + lines.size + 1)
  claim every wanted: [Line] {
    if are_wanted(wanted, opening, changes, period, business_days) {
      books.can_take(wanted[lines.size], changes, date, business_days[lines.size])
    }
  } by {
    next_line_is_wanted(wanted, lines, opening, changes, period)
  }

  claim quantity_before(next_date, opening, changes)
    == quantity_before(date, opening, changes) + changes_on(changes, date).sum(shares_added)

  time.epoch_day_round_trip(period.start)
  time.epoch_day_round_trip(period.end)
  one_more_day(date, opening, changes, next_date)
}
