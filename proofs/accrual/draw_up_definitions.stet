// The private terms in the claims of `draw_up`, and of the books and changes that it works through.
part of accrual

// These are all of the date's changes, in the order listed.
spec fn are_listed_on(listed: [Listed], changes: [Change], date: Date) -> Bool {
  listed.size == changes_on(changes, date).size and every turn, item in listed {
    item.index < changes.size
      and changes[item.index] == Change { date, action: item.action }
      and changes_on(changes[..item.index], date).size == turn
  }
}

spec fn shows_answers(lines: [Line], business_days: [Bool]) -> Bool {
  every at, line in lines { business_days.get(at) == line.is_business_day }
}

// These lines meet every rule of a statement, and show these business days.
spec fn are_wanted(
  lines: [Line],
  opening: Position,
  changes: [Change],
  period: Period,
  business_days: [Bool],
) -> Bool {
  are_lines_for(lines, opening, changes, period) and shows_answers(lines, business_days)
}

// All that `statement` needs to know of a statement that `draw_up` gives it.
spec fn is_statement_for(
  drawn: Statement,
  opening: Position,
  changes: [Change],
  period: Period,
  business_days: [Bool],
) -> Bool {
  are_wanted(drawn.lines, opening, changes, period, business_days)
    and drawn.closing == position_after(drawn.lines, drawn.lines.size, opening)
    and drawn.closing.terms.quantity == opening.terms.quantity + changes.sum(shares_added)
    and accounts_for_every_unit(drawn, opening)
}

// What holds between two days in `draw_up`. The lines so far meet the rules, the books agree with
// them, and any lines that meet the rules for the whole period begin with them.
spec fn is_drawn_so_far(
  lines: [Line],
  books: Books,
  opening: Position,
  changes: [Change],
  period: Period,
  business_days: [Bool],
) -> Bool {
  date = date_of_epoch_day(epoch_day(period.start) + lines.size)
  shows_answers(lines, business_days)
    and is_drawn_day_by_day(lines, opening, changes, period.start)
    and (every line in lines { posts_only_when_open(line) })
    and books.position == position_after(lines, lines.size, opening)
    and books.position.terms.quantity == quantity_before(date, opening, changes)
    and books.adds_up(lines, opening)
    and every wanted: [Line] {
      if are_wanted(wanted, opening, changes, period, business_days) {
        lines.size <= wanted.size and lines == wanted[..lines.size]
      }
    }
}

spec fn StatementRefusal.applies_on(self, date: Date, quantity: Int, changes: [Change]) -> Bool {
  self is :too_large
    or (self is :returns_too_many(index)
      and returns_more_than(quantity, changes, index)
      and changes[index].date == date)
}

spec fn fits_64_bits(n: Int) -> Bool { Int.min_value() <= n <= Int.max_value() }

// What the leg has booked and carried is less than a unit beyond what its products come to.
spec fn Tally.is_bounded(self, leg: Leg) -> Bool {
  -@products.value() - parts_per_unit
    < @total * parts_per_unit + leg.carry.parts
    < @products.value() + parts_per_unit
}

spec fn Tally.has_room_for(self, product: Int) -> Bool {
  fits_128_bits(@products.value() + product.abs())
}

spec fn Tally.has_added(self, entry: Entry, product: Int, before: Tally) -> Bool {
  @total == before.total + entry.amount
    and @products.value() == before.products.value() + product.abs()
}

// The entry leaves its leg at `after`, and loses nothing that was waiting.
spec fn Entry.leads_to(self, after: Leg, before: Leg) -> Bool {
  after == @leg() and @posted + @waiting == before.waiting + @amount
}

// The line may be the next in these books.
spec fn Books.can_take(
  self,
  line: Line,
  changes: [Change],
  date: Date,
  is_business_day: Bool,
) -> Bool {
  line.date == date
    and line.is_business_day == is_business_day
    and line.follows(@position, changes)
    and @fee_tally.has_room_for(line.fee_product())
    and @rebate_tally.has_room_for(line.rebate_product())
}

spec fn Books.adds_up(self, lines: [Line], opening: Position) -> Bool {
  @fee_tally.total == lines.sum(line => line.fee.amount)
    and @rebate_tally.total == lines.sum(line => line.rebate.amount)
    and @fee_tally.products.value() == lines.sum(line => line.fee_product().abs())
    and @rebate_tally.products.value() == lines.sum(line => line.rebate_product().abs())
    and opening.fee.waiting + @fee_tally.total
      == lines.sum(line => line.fee.posted) + @position.fee.waiting
    and opening.rebate.waiting + @rebate_tally.total
      == lines.sum(line => line.rebate.posted) + @position.rebate.waiting
}
