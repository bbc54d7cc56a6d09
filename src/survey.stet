// What was seen of each item in each month, before either method has filled in anything.
import time { YearMonth }

pub type Amount = Decimal(6)
pub type Price = Amount where it > 0
pub type Weight = Amount where it > 0

pub fn to_float(amount: Amount) -> F64 { F64(amount.units) / 1e6 }

// One item in one month. A substitute and a weight both take effect as the month closes.
pub data Observation {
  is_in_season: Bool,
  quote: Price?,          // The price of the product that the item followed as the month began.
  hand_estimate: Price?,  // An economist's price for that product, which may not be called for.
  substitute: Price?,     // The first price of a product that takes over from it.
  weight: Weight?,        // This is none if the weights leave the item out of the basket.
} where substitute is none or is_in_season

// Returns the quote for the product that the item follows as the month closes.
pub fn Observation.closing_quote(self) -> Price? { @substitute else @quote }

// Returns the price at which an item could join the basket as the month closes. An off-season quote
// only counts in a month that has new weights.
pub fn Observation.joining_price(self, calendar: Month) -> Price? {
  if @is_in_season or calendar.has_new_weights { @closing_quote() } else { none }
}

pub data Item { name: Text, group: Text, observations: List<Observation> }
  where every month in 0..observations.size { not joins_unpriced(observations, month) }

// An item that's newly given a weight in season needs a quote then, as its base price. Out of
// season, it can wait for one.
pub fn joins_unpriced(history: [Observation], month: Size) -> Bool {
  seen = history[month]
  is_joining = seen.weight is not none and (month == 0 or history[month - 1].weight is none)
  is_joining and seen.is_in_season and seen.closing_quote() is none
}

pub data Month { date: YearMonth, has_new_weights: Bool }

// The first month is the base month.
pub data Survey { months: List<Month>, items: List<Item> }
  where months.size > 0,
    every item in items { item.observations.size == months.size },
    every item in items { weights_are_dated(item.observations, months) }

// The aggregation only looks at the weights in a month that's marked as having new ones.
fn weights_are_dated(history: [Observation], months: [Month]) -> Bool {
  every at, month in months {
    month.has_new_weights or history.get(at)?.weight == history.get(at - 1)?.weight
  }
}
