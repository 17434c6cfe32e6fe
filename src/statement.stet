// A loan's statement: both of its legs, accrued every day and posted on business days.
part of accrual

// One leg's day, in minor units: what it accrued and carried out, what it posted, and what's still
// waiting afterward.
pub data Entry { amount: Int, carry: Carry, posted: Int, waiting: Int }

// One day, with the terms that were in force.
pub data Line {
  date: Date,
  is_business_day: Bool,
  terms: Terms,
  cash_per_share: Price,
  fee: Entry,
  rebate: Entry,
}

// The totals are what was accrued, whether it's posted or not. The net is the fee less the rebate.
pub type Statement {
  pub readonly lines: List<Line>,
  pub readonly fee_total: Int,
  pub readonly rebate_total: Int,
  pub readonly net: Int,
  pub readonly closing: Position,
}
  // The daily amounts add up to the totals.
  claim @lines.sum(line => line.fee.amount) == @fee_total
  claim @lines.sum(line => line.rebate.amount) == @rebate_total
  claim @net == @fee_total - @rebate_total

  // Nothing is posted on a closed day, or waits past a business day.
  claim every line in @lines { posts_only_when_open(line) }

// A change is named by its index in the list that was given, counting from 0.
pub type StatementRefusal =
  | ends_before_start
  | outside_period(Size)
  | returns_too_many(Size)
  | too_large

pub StatementRefusal is Shown {
  fn text(self) -> Text {
    match self {
      :ends_before_start => "the period ends before it starts"
      :outside_period(index) => "the change at index {index} is dated outside the period"
      :returns_too_many(index) => "the change at index {index} returns more shares than are out"
      :too_large => "a product, a quantity or an amount of money is too large"
    }
  }
}

// Accrues a loan's fee and rebate on every day of a period, and posts them on the days for which
// `calendar` returns true. It's asked once about each day, in order. If it fails, so does this
// call. The changes may be in any order, and those of one date apply in the order listed.
pub fn statement<E>(
  opening: Position,
  changes: [Change],
  period: Period,
  calendar: readonly fn(Date) -> Bool fails E,
) -> Statement fails StatementRefusal | E {
  claim if fails StatementRefusal(refusal) { refusal.applies(opening, changes, period) }
  claim if succeeds {
    result.closing.terms.quantity == opening.terms.quantity + changes.sum(shares_added)
  }

  claim if succeeds { accounts_for_every_unit(result, opening) }
  claim if succeeds { are_lines_for(result.lines, opening, changes, period) }
  claim if succeeds { shows_calendar(result.lines, calendar) }
  claim if succeeds {
    result.closing == position_after(result.lines, result.lines.size, opening)
  }

  if period.end < period.start { fail StatementRefusal.ends_before_start }

  var business_days = List<Bool>()
  for day in period.start.day_number()..period.end.day_number() {
    invariant business_days.size == day - epoch_day(period.start)
    invariant every at, is_business_day in business_days {
      calendar(date_of_epoch_day(epoch_day(period.start) + at)) returns answer
        and answer == is_business_day
    }

    business_days.push(calendar(Date.from_day_number(day)))
  }

  draw_up(opening, changes, period, business_days)
}

// `business_days` has the calendar's answer for each day of the period.
fn draw_up(opening: Position, changes: [Change], period: Period, business_days: [Bool]) -> Statement
    fails StatementRefusal {
  proved require period.start <= period.end
  proved require business_days.size == epoch_day(period.end) - epoch_day(period.start)
  claim if fails refusal { refusal.applies(opening, changes, period) }
  claim if succeeds {
    result.closing.terms.quantity == opening.terms.quantity + changes.sum(shares_added)
  }

  claim if succeeds { accounts_for_every_unit(result, opening) }
  claim if succeeds { are_lines_for(result.lines, opening, changes, period) }
  claim if succeeds {
    every at, line in result.lines { line.is_business_day == business_days[at] }
  }

  claim if succeeds {
    result.closing == position_after(result.lines, result.lines.size, opening)
  }

  first = period.start.day_number()
  by_day = indexes_by_day(changes, period)
  var lines = List<Line>(), terms = opening.terms
  var fees = Ledger.new(opening.fee), rebates = Ledger.new(opening.rebate)
  for at, is_business_day in business_days {
    invariant lines.size == at
    invariant terms.quantity == quantity_before(date_of_epoch_day(first + at), opening, changes)
    invariant every day, line in lines { line.is_business_day == business_days[day] }
    invariant is_drawn_day_by_day(lines, opening, changes, period.start)
    invariant position_after(lines, at, opening)
      == Position { terms, fee: fees.leg, rebate: rebates.leg }
    invariant fees.products.value() == lines.sum(line => line.fee_product().abs())
    invariant rebates.products.value() == lines.sum(line => line.rebate_product().abs())
    invariant every line in lines { posts_only_when_open(line) }
    invariant fees.total == lines.sum(line => line.fee.amount)
    invariant rebates.total == lines.sum(line => line.rebate.amount)
    invariant opening.fee.waiting + fees.total
      == lines.sum(line => line.fee.posted) + fees.leg.waiting
    invariant opening.rebate.waiting + rebates.total
      == lines.sum(line => line.rebate.posted) + rebates.leg.waiting

    date = Date.from_day_number(first + at)
    proof one_more_day(date, opening, changes, date_of_epoch_day(first + at + 1))
    terms = terms.after(changes, by_day[at], proof_only(date))
    cash = cash_per_share(terms.price, terms.margin, terms.step) else fail :too_large
    fee = fees.book(terms.loan(terms.price, terms.fee_rate), date, is_business_day)
    rebate = rebates.book(terms.loan(cash, terms.rebate_rate), date, is_business_day)
    line = Line { date, is_business_day, terms, cash_per_share: cash, fee, rebate }
    proof one_more_line(lines, line, opening, changes, period.start)
    lines.push(line)
  }

  Statement {
    lines,
    fee_total: fees.total,
    rebate_total: rebates.total,
    net: fees.total - rebates.total,
    closing: Position { terms, fee: fees.leg, rebate: rebates.leg },
  }
}

fn Terms.loan(self, price: Price, rate: BasisPoints) -> Loan {
  Loan { quantity: @quantity, price, rate, day_count: @day_count }
}

// One leg, partway through a period. `products` adds up its days' products without their signs.
type Ledger { leg: Leg, total: Int, products: U128 }
  // So a total, and the difference of two, fit in an Int.
  claim -@products.value() - parts_per_unit
    < @total * parts_per_unit + @leg.carry.parts
    < @products.value() + parts_per_unit

fn Ledger.new(leg: Leg) -> Ledger { Ledger { leg, total: 0, products: u128.zero } }

fn Ledger.book(edit self, loan: Loan, date: Date, is_business_day: Bool) -> Entry
    fails StatementRefusal {
  spec product = loan.parts_per_tick() * day_ticks(loan.day_count, date)

  claim if fails refusal { refusal is :too_large }
  claim if succeeds {
    result.follows(old @leg, product, is_business_day)
      and @leg == Leg { carry: result.carry, waiting: result.waiting }
      and @total == old @total + result.amount
      and @products.value() == (old @products).value() + product.abs()
  }

  earnings = loan.earnings(ticks_on(loan.day_count, date)) catch _ { fail :too_large }
  products = @products.checked_add(earnings.size) else fail :too_large
  settled = earnings.settle(@leg.carry)
  due = @leg.waiting.checked_add(settled.amount) else fail :too_large
  (posted, waiting) = if is_business_day { (due, 0) } else { (0, due) }

  @leg = Leg { carry: settled.carry, waiting }
  @total += settled.amount
  @products = products
  Entry { amount: settled.amount, carry: settled.carry, posted, waiting }
}
