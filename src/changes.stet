// The marks, re-rates and returns that change a loan's terms.
part of accrual

// A change counts from the start of its date, whether that's a business day or not.
pub data Change { date: Date, action: Action }

pub type Action =
  | set_price(Price)
  | set_fee_rate(BasisPoints)
  | set_rebate_rate(BasisPoints)
  | lend_shares(Quantity)
  | return_shares(Quantity)

// A change's action, and its index in the caller's list.
data Listed { index: Size, action: Action }

// Returns the changes for each day of the period, in the order listed.
fn changes_by_day(changes: [Change], period: Period) -> List<List<Listed>> fails StatementRefusal {
  require period.start <= period.end
  claim if succeeds {
    result.size == epoch_day(period.end) - epoch_day(period.start)
  }

  claim succeeds == changes.all(change => period.has(change.date))
  claim if fails refusal {
    refusal is :outside_period(index)
      and index < changes.size
      and not period.has(changes[index].date)
  }

  claim if succeeds {
    every at, listed in result {
      are_listed_on(listed, changes, date_of_epoch_day(epoch_day(period.start) + at))
    }
  }

  first = period.start.day_number()
  var by_day = List.filled(period.end.day_number() - first, List<Listed>())
  for index, change in changes {
    // Any change outside the period has already failed the call.
    invariant changes[..index].all(earlier => period.has(earlier.date))
    invariant every at, listed in by_day {
      are_listed_on(listed, changes[..index], date_of_epoch_day(first + at))
    }

    if not (period.start <= change.date < period.end) { fail :outside_period(index) }
    by_day[change.date.day_number() - first].push(Listed { index, action: change.action })
  }

  by_day
}

// Returns the terms after a date's changes, which apply one by one.
fn Terms.after(
  self,
  listed: [Listed],
  changes: ProofOnly<List<Change>>,
  date: ProofOnly<Date>,
) -> Terms fails StatementRefusal {
  proved require are_listed_on(listed, changes, date)
  claim succeeds == (terms_after(self, changes_on(changes, date)) is not none)
  claim if succeeds { terms_after(self, changes_on(changes, date)) == result }
  claim if fails refusal { refusal.applies_on(date, @quantity, changes) }

  var terms = self
  for turn, change in listed {
    invariant terms_after(self, changes_on(changes, date)[..turn]) == terms

    proof earlier_changes_come_first(changes, change.index, date)
    proof earlier_changes_apply(self, changes_on(changes, date), turn + 1)
    match change.action {
      :set_price(price) => terms.price = price
      :set_fee_rate(rate) => terms.fee_rate = rate
      :set_rebate_rate(rate) => terms.rebate_rate = rate
      :lend_shares(shares) => {
        terms.quantity = terms.quantity.checked_add(shares) else fail :too_large
      }
      :return_shares(shares) => {
        if shares > terms.quantity { fail :returns_too_many(change.index) }
        terms.quantity -= shares
      }
    }
  }

  terms
}
