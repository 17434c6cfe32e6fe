// Compares a statement with a plain version, which reads every change on every day and has integers
// of any size.
import accrual {
  Action, BasisPoints, Carry, Change, DayCount, Entry, Leg, Line, Margin, Period, Position, Price,
  StatementRefusal, Step, Terms,
}
import big { Integer }
import random { Rng }
import time { Date }
import ./model_arithmetic { is_too_large, numerator_of, one_unit, whole_units, year_numerator }

data Case { opening: Position, changes: List<Change>, period: Period, holidays: List<Date> }

fn in_64_bits(n: Integer) -> Int { n.to_int() else fail StatementRefusal.too_large }

fn plain_cash(terms: Terms) -> Price {
  cover = Integer.from_int(terms.price.units).mul_int(terms.margin.units)
  step = Integer.from_int(terms.step.units)
  division = cover.div_rem_truncated(step.mul_int(10_000)) else panic("a step isn't 0")
  extra = if division.remainder == Integer.from_int(0) { 0 } else { 1 }
  Price.units(in_64_bits(division.quotient.add(Integer.from_int(extra)).mul(step)))
}

fn plain_terms(take terms: Terms, changes: [Change], date: Date) -> Terms {
  var quantity = Integer.from_int(terms.quantity)
  for index, change in changes {
    if change.date != date { continue }
    match change.action {
      :set_price(price) => terms.price = price
      :set_fee_rate(rate) => terms.fee_rate = rate
      :set_rebate_rate(rate) => terms.rebate_rate = rate
      :lend_shares(shares) => quantity = quantity.add(Integer.from_int(shares))
      :return_shares(shares) => quantity = quantity.sub(Integer.from_int(shares))
    }

    if in_64_bits(quantity) < 0 { fail StatementRefusal.returns_too_many(index) }
  }

  Terms { ..terms, quantity: in_64_bits(quantity) }
}

// `accrued` has each day's amount, after the opening month to date, if any, on the day before them.
data PlainLeg { leg: Leg, accrued: List<(Date, Int?)>, products: Integer = Integer.from_int(0) }

fn PlainLeg.new(leg: Leg, start: Date) -> PlainLeg {
  eve = start.plus_days(-1) else panic("that's a date")
  PlainLeg { leg, accrued: [(eve, leg.month_to_date)] }
}

// Adds up all that has accrued in this date's calendar month.
fn PlainLeg.month_to_date(self, date: Date) -> Int? {
  var sum = Integer.from_int(0)
  for (day, amount) in @accrued {
    if (day.year, day.month) == (date.year, date.month) {
      sum = sum.add(Integer.from_int(try amount))
    }
  }

  in_64_bits(sum)
}

fn PlainLeg.book(edit self, date: Date, product: Integer, is_business_day: Bool) -> Entry {
  @products = @products.add(product.abs())
  if is_too_large(@products) { fail StatementRefusal.too_large }

  due = product.add(numerator_of(@leg.carry))
  amount = whole_units(due)
  carry = Carry.read("{due.sub(one_unit().mul_int(amount))}/{one_unit()}") else panic("it's exact")
  unposted = in_64_bits(Integer.from_int(@leg.waiting).add(Integer.from_int(amount)))
  posted = if is_business_day { unposted } else { 0 }
  @accrued.push((date, amount))
  month_to_date = @month_to_date(date)
  @leg = Leg { carry, waiting: unposted - posted, month_to_date }
  Entry { amount, carry, posted, waiting: @leg.waiting, month_to_date }
}

// Where several refusals apply, this gives the first that it meets, as the package does.
fn Case.plain_statement(self) -> (List<Line>, Position) {
  if @opening.date is some(due) and due != @period.start { fail StatementRefusal.wrong_start(due) }

  dates = @period.start.through(@period.end).filter(date => date != @period.end)
  if @changes.find_where(change => not dates.has(change.date)) is some(index) {
    fail StatementRefusal.outside_period(index)
  }

  var lines = List<Line>(), terms = @opening.terms
  var fees = PlainLeg.new(@opening.fee, @period.start)
  var rebates = PlainLeg.new(@opening.rebate, @period.start)
  for date in dates {
    terms = plain_terms(terms, @changes, date)
    cash = plain_cash(terms)
    is_business_day = not @holidays.has(date)
    holding = Integer.from_int(terms.quantity).mul_int(year_numerator(terms.day_count, date))
    fee = fees.book(
      date,
      holding.mul_int(terms.price.units).mul_int(terms.fee_rate.units),
      is_business_day,
    )
    rebate = rebates.book(
      date,
      holding.mul_int(cash.units).mul_int(terms.rebate_rate.units),
      is_business_day,
    )
    lines.push(Line { date, is_business_day, terms, cash_per_share: cash, fee, rebate })
  }

  ended: Date? = if dates.is_empty() { @opening.date } else { @period.end }
  (lines, Position { terms, fee: fees.leg, rebate: rebates.leg, date: ended })
}

// Draws the numbers of one case. They have up to `bits` bits, so that some cases are far from every
// limit, and others reach them.
type Dice { rng: Rng, bits: Int }

fn Dice.size(edit self) -> Int { Int(@rng.next() >> (64 - @bits + @rng.below(@bits) / 4)) }

fn Dice.signed(edit self) -> Int {
  if @rng.below(2) == 0 { @size() } else { -@size() }
}

fn Dice.leg(edit self) -> Leg {
  carry = Carry.of(@rng.between(-359, 359), 360) else panic("that's exact")
  is_nearly_full = @rng.below(10) == 0
  waiting = if is_nearly_full { Int.max_value() - @size() } else { @signed() }
  Leg { carry, waiting, month_to_date: @month_to_date() }
}

fn Dice.month_to_date(edit self) -> Int? {
  match @rng.below(10) {
    0 => none
    1 => Int.max_value() - @size()
    2 => Int.min_value() + @size()
    else => @signed()
  }
}

// An opening position's date, for a period that starts on this day. A few are near it, but wrong.
fn Dice.date(edit self, first: Int) -> Date? {
  match @rng.below(10) {
    0..=3 => none
    4 => Date.from_day_number(first + @rng.between(-3, 3))
    else => Date.from_day_number(first)
  }
}

fn Dice.action(edit self) -> Action {
  match @rng.below(5) {
    0 => :set_price(Price.units(@size()))
    1 => :set_fee_rate(BasisPoints.units(@signed()))
    2 => :set_rebate_rate(BasisPoints.units(@signed()))
    3 => :lend_shares(@size())
    else => :return_shares(@size() / 8)
  }
}

fn random_case(seed: u64) -> Case {
  var rng = random.new(seed)
  var dice = Dice { bits: 20 + rng.below(44), rng }
  terms = Terms {
    quantity: dice.size(),
    price: Price.units(dice.size()),
    fee_rate: BasisPoints.units(dice.signed()),
    rebate_rate: BasisPoints.units(dice.signed()),
    day_count: DayCount.all[dice.rng.below(4)],
    margin: Margin.units(dice.rng.below(30_000)),
    step: Step.units(1 + dice.size() / (1 << dice.rng.below(20))),
  }

  // The periods cover a new year and a leap day. A few changes are dated a day outside theirs.
  first = 21_170 + dice.rng.below(80)
  days = dice.rng.below(20)
  changes = List.filled_by(dice.rng.below(2 * days + 1), _ => {
    at = if dice.rng.below(50) == 0 { dice.rng.below(days + 2) - 1 } else { dice.rng.below(days) }
    Change { date: Date.from_day_number(first + at), action: dice.action() }
  })

  period = Period { start: Date.from_day_number(first), end: Date.from_day_number(first + days) }
  Case {
    opening: Position { terms, fee: dice.leg(), rebate: dice.leg(), date: dice.date(first) },
    changes,
    period,
    holidays: period.start.through(period.end).filter(_ => dice.rng.below(3) == 0),
  }
}

fn Case.statement(self) -> accrual.Statement {
  accrual.statement(@opening, @changes, @period, date => not @holidays.has(date))
}

test "a statement agrees with the plain version, and so does a refusal" (seed: u64) {
  for at in 0..10 {
    case = random_case(seed +% u64(at))
    (lines, closing) = case.plain_statement() catch refusal {
      expect case.statement() fails same and same == refusal
      continue
    }

    statement = case.statement()
    expect statement.lines == lines and statement.closing == closing
    expect statement.fee_total == lines.sum(line => line.fee.amount)
    expect statement.rebate_total == lines.sum(line => line.rebate.amount)
    expect statement.net == statement.fee_total - statement.rebate_total
  }
}

fn Case.ending(self) -> Str {
  _ = @plain_statement() catch refusal {
    return match refusal {
      :outside_period(_) => "outside"
      :returns_too_many(_) => "too many"
      :wrong_start(_) => "wrong start"
      else => "too large"
    }
  }

  "accepted"
}

test "the random cases are often accepted, and often refused for each reason" {
  ending = each("accepted", "outside", "too many", "wrong start", "too large")
  expect List.filled_by(500, seed => random_case(u64(seed))).count(case => case.ending() == ending)
    >= 10
}
