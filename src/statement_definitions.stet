// The terms that a statement's claims are written in. Their arithmetic is exact.
part of accrual

pub spec fn posts_only_when_open(line: Line) -> Bool {
  if line.is_business_day {
    line.fee.waiting == 0 and line.rebate.waiting == 0
  } else {
    line.fee.posted == 0 and line.rebate.posted == 0
  }
}

// For each leg, what was waiting plus the total accrued is what's posted plus what's left waiting.
pub spec fn accounts_for_every_unit(drawn: Statement, opening: Position) -> Bool {
  opening.fee.waiting + drawn.fee_total
      == drawn.lines.sum(line => line.fee.posted) + drawn.closing.fee.waiting
    and opening.rebate.waiting + drawn.rebate_total
      == drawn.lines.sum(line => line.rebate.posted) + drawn.closing.rebate.waiting
}

pub spec fn Period.has(self, date: Date) -> Bool { @start <= date < @end }

pub spec fn Position.may_start_on(self, start: Date) -> Bool { @date is none or @date == start }

pub spec fn changes_on(changes: [Change], date: Date) -> [Change] {
  changes.filter(change => change.date == date)
}

// The terms after these changes, in order, or none if one takes the quantity out of its range.
pub spec fn terms_after(terms: Terms, changes: [Change]) -> Terms? {
  claim if result is some(after) { after.quantity == terms.quantity + changes.sum(shares_added) }

  last = changes.last() else return terms
  before = try terms_after(terms, changes[..changes.size - 1])
  match last.action {
    :set_price(price) => Terms { ..before, price }
    :set_fee_rate(rate) => Terms { ..before, fee_rate: rate }
    :set_rebate_rate(rate) => Terms { ..before, rebate_rate: rate }
    :lend_shares(_) | :return_shares(_) => {
      quantity = before.quantity + shares_added(last)
      if 0 <= quantity <= Int.max_value() { Terms { ..before, quantity } } else { none }
    }
  }
}

pub spec fn shares_added(change: Change) -> Int {
  match change.action {
    :lend_shares(shares) => shares
    :return_shares(shares) => -shares
    else => 0
  }
}

// What a day earns, in parts. Whether it's a business day doesn't come into it.
pub spec fn Line.fee_product(self) -> Int {
  opaque
  @terms.quantity * @terms.price.units * @terms.fee_rate.units * day_ticks(@terms.day_count, @date)
}

pub spec fn Line.rebate_product(self) -> Int {
  opaque
  @terms.quantity * @cash_per_share.units * @terms.rebate_rate.units
    * day_ticks(@terms.day_count, @date)
}

// The month to date on the day after `before`, which has this date and amount.
pub spec fn month_to_date_after(before: Leg, date: Date, amount: Int) -> Int? {
  if date.day == 1 { amount } else { (try before.month_to_date) + amount }
}

pub spec fn Entry.follows(
  self,
  before: Leg,
  date: Date,
  product: Int,
  is_business_day: Bool,
) -> Bool {
  due = before.carry.parts + product
  @amount == due / parts_per_unit
    and @carry.parts == due % parts_per_unit
    and @posted + @waiting == before.waiting + @amount
    and @month_to_date == month_to_date_after(before, date, @amount)
    and if is_business_day { @waiting == 0 } else { @posted == 0 }
}

// The line follows from the position before it and its own date's changes, and from nothing else.
pub spec fn Line.follows(self, before: Position, changes: [Change]) -> Bool {
  opaque
  terms_after(before.terms, changes_on(changes, @date)) == @terms
    and @cash_per_share.units == cash_units(@terms.price, @terms.margin, @terms.step)
    and @fee.follows(before.fee, @date, @fee_product(), @is_business_day)
    and @rebate.follows(before.rebate, @date, @rebate_product(), @is_business_day)
}

// The position after the first `days` of these lines.
pub spec fn position_after(lines: [Line], days: Int, opening: Position) -> Position {
  line = lines.get(days - 1) else return opening
  next_day = date_of_epoch_day(epoch_day(line.date) + 1)
  Position { terms: line.terms, fee: line.fee.leg(), rebate: line.rebate.leg(), date: next_day }
}

// Where a leg stands after this day.
pub spec fn Entry.leg(self) -> Leg {
  Leg { carry: @carry, waiting: @waiting, month_to_date: @month_to_date }
}

// The lines are for one day after another from `start`, and each follows from the one before.
pub spec fn is_drawn_day_by_day(
  lines: [Line],
  opening: Position,
  changes: [Change],
  start: Date,
) -> Bool {
  every at, line in lines {
    line.date == date_of_epoch_day(epoch_day(start) + at)
      and line.follows(position_after(lines, at, opening), changes)
  }
}

pub spec fn products_fit(lines: [Line]) -> Bool {
  fits_128_bits(lines.sum(line => line.fee_product().abs()))
    and fits_128_bits(lines.sum(line => line.rebate_product().abs()))
}

// These lines meet every rule of a statement, with whichever business days they show.
pub spec fn are_lines_for(
  lines: [Line],
  opening: Position,
  changes: [Change],
  period: Period,
) -> Bool {
  opening.may_start_on(period.start)
    and lines.size == epoch_day(period.end) - epoch_day(period.start)
    and changes.all(change => period.has(change.date))
    and is_drawn_day_by_day(lines, opening, changes, period.start)
    and products_fit(lines)
}

pub spec fn shows_calendar<E>(lines: [Line], calendar: fn(Date) -> Bool fails E) -> Bool {
  every line in lines {
    calendar(line.date) returns answer and answer == line.is_business_day
  }
}

// The shares that are out at the start of a date, before any of its changes.
pub spec fn quantity_before(date: Date, opening: Position, changes: [Change]) -> Int {
  opening.terms.quantity
    + changes.sum(change => if change.date < date { shares_added(change) } else { 0 })
}

// The change returns more than is out when its turn comes, if its date began with this quantity.
pub spec fn returns_more_than(quantity: Int, changes: [Change], index: Size) -> Bool {
  index < changes.size
    and changes[index].action is :return_shares(shares)
    and shares > quantity + changes_on(changes[..index], changes[index].date).sum(shares_added)
}

// The refusal is true of these arguments, unless it's for size.
pub spec fn StatementRefusal.applies(
  self,
  opening: Position,
  changes: [Change],
  period: Period,
) -> Bool {
  match self {
    :ends_before_start => period.end < period.start
    :outside_period(index) => index < changes.size and not period.has(changes[index].date)
    :returns_too_many(index) => changes.get(index) is some(change)
      and returns_more_than(quantity_before(change.date, opening, changes), changes, index)
    :too_large => true
    :wrong_start(date) => opening.date == date and period.start != date
  }
}
