// Finds where the old and the new ledger first part ways.
import ./ledger { Entry }

// `item` is a position in the survey.
pub data Difference { item: Size, month: Size }

spec fn differs(old_rows: [List<Entry>], new_rows: [List<Entry>], item: Int, month: Int) -> Bool {
  0 <= item < min(old_rows.size, new_rows.size)
    and 0 <= month < min(old_rows[item].size, new_rows[item].size)
    and old_rows[item][month].price != new_rows[item][month].price
}

spec fn precedes(one: Difference, other: Difference) -> Bool {
  one.month < other.month or (one.month == other.month and one.item < other.item)
}

// Returns each differing item's first difference, earliest first, and then in the survey's order.
// An item differs if it has two prices, or has one in only one ledger.
pub fn first_differences(old_rows: [List<Entry>], new_rows: [List<Entry>]) -> List<Difference> {
  require old_rows.size == new_rows.size

  // Each difference that's listed is real.
  claim every found in result { differs(old_rows, new_rows, found.item, found.month) }

  // None is missed, and none comes before the one that's listed for its item.
  claim every item, row in old_rows {
    every month in 0..row.size {
      if differs(old_rows, new_rows, item, month) {
        any found in result { found.item == item and found.month <= month }
      }
    }
  }

  // The list is in order of month, and then of the survey, and has no item twice. So no
  // difference is earlier than the first in the list.
  claim every at, later in result {
    every earlier in 0..at {
      precedes(result[earlier], later) and result[earlier].item != later.item
    }
  }

  // So the item that the report traces is the first in the survey to differ in its month.
  claim if result.first() is some(first) {
    every item in 0..first.item { not differs(old_rows, new_rows, item, first.month) }
  }

  var differences = List<Difference>()
  for item, old_row in old_rows {
    invariant every found in differences { found.item < item }
    invariant differences.all_distinct(found => found.item)

    month = first_differing_month(old_row, new_rows[item]) else continue
    differences.push(Difference { item, month })
  }

  differences.sort_by(found => (found.month, found.item))
  differences
}

fn first_differing_month(old_row: [Entry], new_row: [Entry]) -> Size? {
  require old_row.size == new_row.size

  claim every month in 0..(result else old_row.size) {
    old_row[month].price == new_row[month].price
  }

  claim if result is some(month) {
    month < old_row.size and old_row[month].price != new_row[month].price
  }

  for month, entry in old_row {
    if entry.price != new_row[month].price { return month }
  }

  none
}
