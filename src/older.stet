// Calls the older Python module, legacy/price_index.py. older.py answers the port.
import ./ledger { Ledger }
import ./survey { Survey }

// An item's weighted value before and after a month's price change. Both are 0 if it isn't in the
// basket.
pub data Value { opening: F64, closing: F64 }

pub fn Value.rise(self) -> F64 { @closing - @opening }

// The index in one month, with a value for each of the survey's items.
pub data Point { level: F64, values: List<Value> }

pub fn Point.opening_total(self) -> F64 { @values.sum(value => value.opening) }

pub type Reason = empty_basket | out_of_range
pub data NoIndex { month: Size, reason: Reason }

pub port Older {
  // Handles missing quotes and substitutes in the older way.
  fill_ledger(survey: Survey) readonly -> Ledger

  // Returns a point for each month.
  aggregate(survey: Survey, ledger: Ledger) readonly -> List<Point> fails NoIndex
}
