// The prices that a method gives to the aggregation. The old and the new method each fill a ledger.
import ./survey { Price }

// Where an item's price for a month came from.
pub type Basis =
  | outside
  | waiting  // It has a weight as the month closes, but no price to join the basket at.
  | retired
  | quoted
  | substituted
  | carried
  | group_estimate
  | basket_estimate
  | hand_estimate

pub data Entry {
  basis: Basis,
  price: Price?,  // The price that this month's change is measured to.
  // The price that next month's is measured from, or none if the item is then out.
  closing: Price?,
} where (price is none) == (basis is :outside | :waiting | :retired)

// A row for each of the survey's items, with an entry for each month.
pub type Ledger = List<List<Entry>>
