// A loan's statement: both of its legs, accrued every day and posted on business days.
part of accrual

// One leg's day, in minor units: what it accrued and carried out, what it posted, and what's still
// waiting afterward. `month_to_date` adds up the amounts of this calendar month, through this day.
// If the opening position doesn't know it, it's none until the next 1st.
pub data Entry { amount: Int, carry: Carry, posted: Int, waiting: Int, month_to_date: Int? }

// One day, with the terms that were in force.
pub data Line {
  date: Date,
  is_business_day: Bool,
  terms: Terms,
  cash_per_share: Price,
  fee: Entry,
  rebate: Entry,
}

// The totals are what was accrued, whether it's posted or not. The net is the fee less the rebate.
pub type Statement {
  pub readonly lines: List<Line>,
  pub readonly fee_total: Int,
  pub readonly rebate_total: Int,
  pub readonly net: Int,
  pub readonly closing: Position,
}
  // The daily amounts add up to the totals.
  claim @lines.sum(line => line.fee.amount) == @fee_total
  claim @lines.sum(line => line.rebate.amount) == @rebate_total
  claim @net == @fee_total - @rebate_total

  // Nothing is posted on a closed day, or waits past a business day.
  claim every line in @lines { posts_only_when_open(line) }

// A change is named by its index in the list that was given, counting from 0. `wrong_start` has the
// date on which the period should start.
pub type StatementRefusal =
  | ends_before_start
  | outside_period(Size)
  | returns_too_many(Size)
  | too_large
  | wrong_start(Date)

pub StatementRefusal is Shown {
  fn text(self) -> Text {
    match self {
      :ends_before_start => "the period ends before it starts"
      :outside_period(index) => "the change at index {index} is dated outside the period"
      :returns_too_many(index) => "the change at index {index} returns more shares than are out"
      :too_large => "a product, a quantity or an amount of money is too large"
      :wrong_start(date) => "the period should start on {date}, where the last one ended"
    }
  }
}

// Accrues a loan's fee and rebate on every day of a period, and posts them on the days for which
// `calendar` returns true. It's asked once about each day, in order. If it fails, so does this
// call. The changes may be in any order, and those of one date apply in the order listed. If the
// opening position has a date, the period has to start on it.
pub fn statement<E>(
  opening: Position,
  changes: [Change],
  period: Period,
  calendar: readonly fn(Date) -> Bool fails E,
) -> Statement fails StatementRefusal | E {
  // The proof about splitting needs this, to know that the calls for both parts return.
  claim never panics
  claim if fails StatementRefusal(refusal) { refusal.applies(opening, changes, period) }
  claim if succeeds {
    result.closing.terms.quantity == opening.terms.quantity + changes.sum(shares_added)
  }

  claim if not opening.may_start_on(period.start) { fails StatementRefusal(_) }
  claim if succeeds and period.start < period.end { result.closing.date == period.end }
  claim if succeeds { accounts_for_every_unit(result, opening) }
  claim if succeeds { are_lines_for(result.lines, opening, changes, period) }
  claim if succeeds { shows_calendar(result.lines, calendar) }
  claim if succeeds {
    result.closing == position_after(result.lines, result.lines.size, opening)
  }

  // If any lines meet the rules, then the call isn't refused, and gives those lines.
  claim every wanted: [Line] {
    if are_lines_for(wanted, opening, changes, period) and shows_calendar(wanted, calendar) {
      succeeds and result.lines == wanted
    }
  }

  if period.end < period.start { fail StatementRefusal.ends_before_start }
  if opening.date is some(date) and date != period.start { fail StatementRefusal.wrong_start(date) }

  var business_days = List<Bool>()
  for day in period.start.day_number()..period.end.day_number() {
    invariant business_days.size == day - epoch_day(period.start)
    invariant every at, is_business_day in business_days {
      calendar(date_of_epoch_day(epoch_day(period.start) + at)) returns answer
        and answer == is_business_day
    }

    business_days.push(calendar(Date.from_day_number(day)))
  }

  draw_up(opening, changes, period, business_days)
}

// `business_days` has the calendar's answer for each day of the period.
fn draw_up(opening: Position, changes: [Change], period: Period, business_days: [Bool]) -> Statement
    fails StatementRefusal {
  // With `proved require`, an importer's `must not panic` couldn't prove this function's guards.
  require period.start <= period.end
  require opening.date is none or opening.date == period.start
  require business_days.size == period.end.day_number() - period.start.day_number()
  claim if fails refusal { refusal.applies(opening, changes, period) }
  claim if succeeds {
    are_lines_for(result.lines, opening, changes, period)
      and shows_answers(result.lines, business_days)
      and result.closing == position_after(result.lines, result.lines.size, opening)
      and result.closing.terms.quantity == opening.terms.quantity + changes.sum(shares_added)
      and accounts_for_every_unit(result, opening)
  }

  claim every wanted: [Line] {
    if are_lines_for(wanted, opening, changes, period) and shows_answers(wanted, business_days) {
      succeeds and result.lines == wanted
    }
  }

  first = period.start.day_number()
  by_day = changes_by_day(changes, period)
  var lines = List<Line>(), books = Books.new(opening)
  for at, is_business_day in business_days {
    invariant lines.size == at and shows_answers(lines, business_days)
    invariant is_drawn_day_by_day(lines, opening, changes, period.start)
    invariant every line in lines { posts_only_when_open(line) }
    invariant books.is_at(position_after(lines, at, opening))
    invariant books.terms.quantity
      == quantity_before(date_of_epoch_day(first + at), opening, changes)
    invariant books.adds_up(lines, opening)
    invariant every wanted: [Line] {
      if are_lines_for(wanted, opening, changes, period) and shows_answers(wanted, business_days) {
        lines == wanted[..at]
      }
    }

    date = Date.from_day_number(first + at)
    prove every wanted: [Line] {
      if are_lines_for(wanted, opening, changes, period) and shows_answers(wanted, business_days) {
        books.can_take(wanted[at], changes, date, is_business_day)
      }
    } by {
      next_line_is_wanted(wanted, lines, opening, changes, period)
    }

    proof one_more_day(date, opening, changes, date_of_epoch_day(first + at + 1))
    line = books.book_day(date, is_business_day, by_day[at], proof_only(changes))
    proof one_more_line(lines, line, opening, changes, period.start)
    lines.push(line)
  }

  (fee_total, rebate_total) = (books.fees.total, books.rebates.total)
  Statement {
    lines,
    fee_total,
    rebate_total,
    net: fee_total - rebate_total,
    closing: if lines.is_empty() { opening } else { books.position(period.end) },
  }
}

// A loan, partway through a period.
type Books { terms: Terms, fees: Ledger, rebates: Ledger }

fn Books.new(opening: Position) -> Books {
  Books { terms: opening.terms, fees: Ledger.new(opening.fee), rebates: Ledger.new(opening.rebate) }
}

fn Books.position(self, date: Date) -> Position {
  Position { terms: @terms, fee: @fees.leg, rebate: @rebates.leg, date }
}

// Applies the date's changes, and then books both legs.
fn Books.book_day(
  edit self,
  date: Date,
  is_business_day: Bool,
  listed: [Listed],
  changes: ProofOnly<List<Change>>,
) -> Line fails StatementRefusal {
  proved require are_listed_on(listed, changes, date)
  claim if fails refusal { refusal.applies_on(date, old @terms.quantity, changes) }
  claim if succeeds {
    (old self).can_take(result, changes, date, is_business_day)
      and posts_only_when_open(result)
      and @terms == result.terms
      and @terms.quantity == old @terms.quantity + changes_on(changes, date).sum(shares_added)
      and @fees.has_taken(result.fee, result.fee_product(), old @fees)
      and @rebates.has_taken(result.rebate, result.rebate_product(), old @rebates)
  }

  claim every wanted: Line {
    if (old self).can_take(wanted, changes, date, is_business_day) { succeeds and result == wanted }
  }

  terms = @terms.after(listed, changes, proof_only(date))
  cash = cash_per_share(terms.price, terms.margin, terms.step) else fail :too_large
  fee = @fees.book(terms.loan(terms.price, terms.fee_rate), date, is_business_day)
  rebate = @rebates.book(terms.loan(cash, terms.rebate_rate), date, is_business_day)
  @terms = terms
  Line { date, is_business_day, terms, cash_per_share: cash, fee, rebate }
}

fn Terms.loan(self, price: Price, rate: BasisPoints) -> Loan {
  Loan { quantity: @quantity, price, rate, day_count: @day_count }
}

// One leg, partway through a period. `products` adds up its days' products without their signs.
type Ledger { leg: Leg, total: Int, products: U128 }
  // So a total, and the difference of two, fit in an Int.
  claim -@products.value() - parts_per_unit
    < @total * parts_per_unit + @leg.carry.parts
    < @products.value() + parts_per_unit

fn Ledger.new(leg: Leg) -> Ledger { Ledger { leg, total: 0, products: u128.zero } }

fn Ledger.book(edit self, loan: Loan, date: Date, is_business_day: Bool) -> Entry
    fails StatementRefusal {
  spec product = loan.parts_per_tick() * day_ticks(loan.day_count, date)
  spec amount = ((old @leg).carry.parts + product) / parts_per_unit
  spec fits = (old self).has_room_for(product)
    and fits_64_bits((old @leg).waiting + amount)
    and (if month_to_date_after(old @leg, date, amount) is some(sum) { fits_64_bits(sum) })

  claim succeeds == fits
  claim if fails refusal { refusal is :too_large }
  claim if succeeds {
    result.follows(old @leg, date, product, is_business_day)
      and @has_taken(result, product, old self)
  }

  earnings = loan.earnings(ticks_on(loan.day_count, date)) catch _ { fail :too_large }
  products = @products.checked_add(earnings.size) else fail :too_large
  settled = earnings.settle(@leg.carry)
  unposted = @leg.waiting.checked_add(settled.amount) else fail :too_large
  (posted, waiting) = if is_business_day { (unposted, 0) } else { (0, unposted) }
  month_to_date = @leg.month_to_date_on(date, settled.amount)

  @leg = Leg { carry: settled.carry, waiting, month_to_date }
  @total += settled.amount
  @products = products
  Entry { amount: settled.amount, carry: settled.carry, posted, waiting, month_to_date }
}

// Returns the month to date of the leg's next day, which has this date and amount.
fn Leg.month_to_date_on(self, date: Date, amount: Int) -> Int? fails StatementRefusal {
  if date.day == 1 { return amount }
  before = try @month_to_date
  before.checked_add(amount) else fail :too_large
}
