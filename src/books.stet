// Books one day of a statement. Nothing here is public.
part of accrual

// A loan, partway through a period: where it stands, and what each leg has added up so far.
type Books { position: Position, fee_tally: Tally, rebate_tally: Tally }
  // So a total, and the difference of two, fit in an Int.
  claim @fee_tally.is_bounded(@position.fee) and @rebate_tally.is_bounded(@position.rebate)

// `total` adds up a leg's amounts, and `products` adds up its days' products without their signs.
type Tally { total: Int, products: U128 }

fn Books.new(opening: Position) -> Books {
  nothing_yet = Tally { total: 0, products: u128.zero }
  Books { position: opening, fee_tally: nothing_yet, rebate_tally: nothing_yet }
}

// Applies the date's changes, books both legs, and moves the position on to the next date.
fn Books.book_day(
  edit self,
  date: Date,
  next_date: Date,
  is_business_day: Bool,
  listed: [Listed],
  changes: ProofOnly<List<Change>>,
) -> Line fails StatementRefusal {
  proved require are_listed_on(listed, changes, date)
  claim if fails refusal {
    refusal.applies_on(date, old @position.terms.quantity, changes)
  }

  claim if succeeds {
    (old self).can_take(result, changes, date, is_business_day)
      and posts_only_when_open(result)
      and @position.terms == result.terms
      and @position.date == next_date
      and @position.terms.quantity
        == old @position.terms.quantity + changes_on(changes, date).sum(shares_added)
      and result.fee.leads_to(@position.fee, old @position.fee)
      and result.rebate.leads_to(@position.rebate, old @position.rebate)
      and @fee_tally.has_added(result.fee, result.fee_product(), old @fee_tally)
      and @rebate_tally.has_added(result.rebate, result.rebate_product(), old @rebate_tally)
  }

  claim every wanted: Line {
    if (old self).can_take(wanted, changes, date, is_business_day) { succeeds and result == wanted }
  }

  terms = @position.terms.after(listed, changes, proof_only(date))
  cash = cash_per_share(terms.price, terms.margin, terms.step) else fail :too_large
  fee_loan = terms.loan(terms.price, terms.fee_rate)
  fee = @position.fee.book(edit @fee_tally, fee_loan, date, is_business_day)
  rebate_loan = terms.loan(cash, terms.rebate_rate)
  rebate = @position.rebate.book(edit @rebate_tally, rebate_loan, date, is_business_day)
  @position.terms = terms
  @position.date = next_date
  Line { date, is_business_day, terms, cash_per_share: cash, fee, rebate }
}

fn Terms.loan(self, price: Price, rate: BasisPoints) -> Loan {
  Loan { quantity: @quantity, price, rate, day_count: @day_count }
}

// Books the leg's next day, and adds it to the leg's tally. Without `inline`, a long statement
// takes about 5% longer.
inline fn Leg.book(
  edit self,
  edit tally: Tally,
  loan: Loan,
  date: Date,
  is_business_day: Bool,
) -> Entry fails StatementRefusal {
  spec product = loan.parts_per_tick() * day_ticks(loan.day_count, date)
  spec amount = ((old @carry).parts + product) / parts_per_unit
  spec fits = (old tally).has_room_for(product)
    and fits_64_bits(old @waiting + amount)
    and (if month_to_date_after(old self, date, amount) is some(sum) { fits_64_bits(sum) })

  proved require tally.is_bounded(self)
  claim tally.is_bounded(self)
  claim succeeds == fits
  claim if fails refusal { refusal is :too_large }
  claim if succeeds {
    result.follows(old self, date, product, is_business_day)
      and result.leads_to(self, old self)
      and tally.has_added(result, product, old tally)
  }

  earnings = loan.earnings(ticks_on(loan.day_count, date)) catch _ { fail :too_large }
  products = tally.products.checked_add(earnings.size) else fail :too_large
  settled = earnings.settle(@carry)
  unposted = @waiting.checked_add(settled.amount) else fail :too_large
  (posted, waiting) = if is_business_day { (unposted, 0) } else { (0, unposted) }
  month_to_date = @month_to_date_on(date, settled.amount)

  self = Leg { carry: settled.carry, waiting, month_to_date }
  tally = Tally { total: tally.total + settled.amount, products }
  Entry { amount: settled.amount, carry: settled.carry, posted, waiting, month_to_date }
}

// Returns the month to date of the leg's next day, which has this date and amount.
fn Leg.month_to_date_on(self, date: Date, amount: Int) -> Int? fails StatementRefusal {
  if date.day == 1 { return amount }
  before = try @month_to_date
  before.checked_add(amount) else fail :too_large
}
