// The lemmas that a statement's own claims rest on.
part of accrual

// These are the indexes of the date's changes, in the order listed.
spec fn are_indexes_on(indexes: [Size], changes: [Change], date: Date) -> Bool {
  indexes.size == changes_on(changes, date).size and every turn, index in indexes {
    index < changes.size
      and changes[index].date == date
      and changes_on(changes[..index], date).size == turn
  }
}

proof fn one_more_change(changes: [Change], index: Size, date: Date) {
  require index < changes.size

  claim changes_on(changes[..index + 1], date)
    == changes_on(changes[..index], date)
      + if changes[index].date == date { [changes[index]] } else { [] }
}

proof fn earlier_changes_come_first(changes: [Change], index: Size, date: Date) {
  require index < changes.size, changes[index].date == date

  earlier = changes_on(changes[..index], date)
  claim earlier.size < changes_on(changes, date).size
  claim changes_on(changes, date)[..earlier.size] == earlier
  claim changes_on(changes, date)[earlier.size] == changes[index]

  one_more_change(changes, index, date)
  filter_join(changes[..index + 1], changes[index + 1..], change => change.date == date)
}
