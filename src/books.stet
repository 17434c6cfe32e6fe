// Books one day of a statement. Nothing here is public.
part of accrual

// A loan, partway through a period.
type Books { terms: Terms, fees: Ledger, rebates: Ledger }

fn Books.new(opening: Position) -> Books {
  Books { terms: opening.terms, fees: Ledger.new(opening.fee), rebates: Ledger.new(opening.rebate) }
}

fn Books.position(self, date: Date) -> Position {
  Position { terms: @terms, fee: @fees.leg, rebate: @rebates.leg, date }
}

// Applies the date's changes, and then books both legs.
fn Books.book_day(
  edit self,
  date: Date,
  is_business_day: Bool,
  listed: [Listed],
  changes: ProofOnly<List<Change>>,
) -> Line fails StatementRefusal {
  proved require are_listed_on(listed, changes, date)
  claim if fails refusal { refusal.applies_on(date, old @terms.quantity, changes) }
  claim if succeeds {
    (old self).can_take(result, changes, date, is_business_day)
      and posts_only_when_open(result)
      and @terms == result.terms
      and @terms.quantity == old @terms.quantity + changes_on(changes, date).sum(shares_added)
      and @fees.has_taken(result.fee, result.fee_product(), old @fees)
      and @rebates.has_taken(result.rebate, result.rebate_product(), old @rebates)
  }

  claim every wanted: Line {
    if (old self).can_take(wanted, changes, date, is_business_day) { succeeds and result == wanted }
  }

  terms = @terms.after(listed, changes, proof_only(date))
  cash = cash_per_share(terms.price, terms.margin, terms.step) else fail :too_large
  fee = @fees.book(terms.loan(terms.price, terms.fee_rate), date, is_business_day)
  rebate = @rebates.book(terms.loan(cash, terms.rebate_rate), date, is_business_day)
  @terms = terms
  Line { date, is_business_day, terms, cash_per_share: cash, fee, rebate }
}

fn Terms.loan(self, price: Price, rate: BasisPoints) -> Loan {
  Loan { quantity: @quantity, price, rate, day_count: @day_count }
}

// One leg, partway through a period. `products` adds up its days' products without their signs.
type Ledger { leg: Leg, total: Int, products: U128 }
  // So a total, and the difference of two, fit in an Int.
  claim -@products.value() - parts_per_unit
    < @total * parts_per_unit + @leg.carry.parts
    < @products.value() + parts_per_unit

fn Ledger.new(leg: Leg) -> Ledger { Ledger { leg, total: 0, products: u128.zero } }

fn Ledger.book(edit self, loan: Loan, date: Date, is_business_day: Bool) -> Entry
    fails StatementRefusal {
  spec product = loan.parts_per_tick() * day_ticks(loan.day_count, date)
  spec amount = ((old @leg).carry.parts + product) / parts_per_unit
  spec fits = (old self).has_room_for(product)
    and fits_64_bits((old @leg).waiting + amount)
    and (if month_to_date_after(old @leg, date, amount) is some(sum) { fits_64_bits(sum) })

  claim succeeds == fits
  claim if fails refusal { refusal is :too_large }
  claim if succeeds {
    result.follows(old @leg, date, product, is_business_day)
      and @has_taken(result, product, old self)
  }

  earnings = loan.earnings(ticks_on(loan.day_count, date)) catch _ { fail :too_large }
  products = @products.checked_add(earnings.size) else fail :too_large
  settled = earnings.settle(@leg.carry)
  unposted = @leg.waiting.checked_add(settled.amount) else fail :too_large
  (posted, waiting) = if is_business_day { (unposted, 0) } else { (0, unposted) }
  month_to_date = @leg.month_to_date_on(date, settled.amount)

  @leg = Leg { carry: settled.carry, waiting, month_to_date }
  @total += settled.amount
  @products = products
  Entry { amount: settled.amount, carry: settled.carry, posted, waiting, month_to_date }
}

// Returns the month to date of the leg's next day, which has this date and amount.
fn Leg.month_to_date_on(self, date: Date, amount: Int) -> Int? fails StatementRefusal {
  if date.day == 1 { return amount }
  before = try @month_to_date
  before.checked_add(amount) else fail :too_large
}
