// Has the older module fill its ledger, and checks each entry against the survey. A wrong entry
// would be reported as a difference between the methods, and blamed on its item.
import ./ledger { Entry, Ledger }
import ./older { Older }
import ./survey { Month, Observation, Price, Survey }

// The ledger doesn't have just a row for each item, with an entry for each month.
pub data WrongCount {}

// The older handling, as README.md describes it, wouldn't give this entry.
pub data WrongEntry { item: Text, month: Size }

// This has to match MONTHS_CARRIED in legacy/price_index.py.
const months_carried = 6

pub fn fill(data: Survey) -> Ledger {
  // The ledger is the older module's own, and none of it goes unchecked.
  claim if succeeds {
    any Older.fill_ledger(asked) returned filled { asked == data and filled == result }
  }

  claim if succeeds { is_checked(data, result) }

  filled = Older.fill_ledger(data)
  if filled.size != data.items.size or filled.any(row => row.size != data.months.size) {
    fail WrongCount {}
  }

  for at, item in data.items {
    if first_wrong_month(item.observations, data.months, filled[at]) is some(month) {
      fail WrongEntry { item: item.name, month }
    }
  }

  filled
}

pub spec fn is_checked(data: Survey, filled: Ledger) -> Bool {
  filled.size == data.items.size and every at, row in filled {
    row.size == data.months.size
      and first_wrong_month(data.items[at].observations, data.months, row) is none
  }
}

fn first_wrong_month(history: [Observation], months: [Month], row: [Entry]) -> Size? {
  var last: Price? = none, carried = 0
  for month, seen in history {
    var expected = Entry { basis: :retired, price: none, closing: none }
    if carried < months_carried {
      expected = priced(seen, last)
      carried = if expected.basis is :carried { carried + 1 } else { 0 }
    }

    if carried < months_carried and seen.weight is not none {
      expected.closing = expected.price else seen.joining_price(months[month])
      if expected.closing is none {
        expected = Entry { basis: :waiting, price: none, closing: none }
      }
    }

    if row[month] != expected { return month }
    last = expected.closing
  }

  none
}

// Returns the entry of an item that isn't retired, before the month closes.
fn priced(seen: Observation, last: Price?) -> Entry {
  if last is none { return Entry { basis: :outside, price: none, closing: none } }
  if seen.substitute is some(price) { return Entry { basis: :substituted, price, closing: none } }
  if seen.quote is some(price) { return Entry { basis: :quoted, price, closing: none } }
  Entry { basis: :carried, price: last, closing: none }
}
