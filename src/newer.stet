// The new handling of missing quotes, seasonal goods and substitutes.
import ./evidence { Evidence, Trend }
import ./ledger { Basis, Entry, Ledger }
import ./retirement { Standing }
import ./rules { Rules }
import ./survey { Amount, Item, Month, Observation, Price, Survey }

// An estimate rounds to zero, or is too large for a Price.
pub data EstimateOutOfRange { item: Text, month: Size }

// An estimate is never kept, even for the same item's next month. Each is worked out afresh from
// the last real quote, and from `drift`, which adds up the logarithms of the trends since then.
type Memory { last_quote: Price, drift: F64 = 0.0 }

fn Memory.price(self) -> Price? {
  claim if @drift == 0.0 { result == @last_quote }

  if @drift == 0.0 { return @last_quote }

  // Only the rise goes through a float, so a large quote keeps its last digits.
  rise = try Amount.from_float(survey.to_float(@last_quote) * @drift.expm1(), :half_even)
  Price.of(try rise.checked_add(@last_quote))
}

table estimate_basis(source: rules.Source) -> Basis {
  :group  => :group_estimate
  :basket => :basket_estimate
}

table unpriced_basis(before: Standing, after: Standing) -> Basis {
  _        | :waiting => :waiting
  :retired | _        => :retired
  _        | _        => :outside
}

// Takes in a month's quote, or else its trend, and says which it used.
fn Memory.advance(edit self, seen: Observation, trend: Trend?) -> Basis {
  // Only a real quote is ever remembered.
  claim @last_quote == old @last_quote or (seen.is_in_season and seen.quote == @last_quote)
  claim (result is :quoted) == (seen.is_in_season and seen.quote is not none)

  if seen.is_in_season and seen.quote is some(quote) {
    self = Memory { last_quote: quote }
    return :quoted
  }

  followed = trend else return :carried
  @drift += followed.log_change
  estimate_basis(followed.source)
}

// Takes in a month, and returns its price and where that came from. Returns none if it needs an
// estimate that no Price can hold.
fn Memory.price_month(edit self, seen: Observation, trend: Trend?) -> (Basis, Price)? {
  basis = @advance(seen, trend)

  // A hand estimate stays out of the memory, so no later estimate is built on it.
  if basis is not :quoted and seen.hand_estimate is some(price) { return (:hand_estimate, price) }
  (basis, try @price())
}

// Returns the price that next month's change is measured from, or none if the item is then out. The
// month's own price is known by now, so a substitute only sets where the next one starts.
fn close_month(edit memory: Memory?, seen: Observation, price: Price?, after: Standing) -> Price? {
  if after is not :followed(_) {
    memory = none
    return none
  }

  if memory is not none and seen.substitute is none { return price }
  first = seen.closing_quote() else panic("an item has a quote when it joins the basket")
  memory = Memory { last_quote: first }
  first
}

// Returns the item's entry for each month. `trends` has what it would follow if it had no quote.
fn fill_row(item: Item, standings: [Standing], trends: [Trend?]) -> List<Entry> {
  require standings.size == item.observations.size + 1 and standings[0] is :outside
  require trends.size == item.observations.size

  claim if succeeds {
    result.size == item.observations.size and every month, entry in result {
      fits(entry, standings[month], standings[month + 1])
        and uses_quotes(entry, item.observations[month])
        and uses_hand_estimate(entry, item.observations[month])
    }
  }

  // Any other price is the last real quote, moved by the trends since.
  claim if succeeds { is_estimated(result, item.observations, standings, trends) }

  // It only gives up on an estimate that's needed, and that `Memory.price` refuses.
  claim if fails EstimateOutOfRange(problem) {
    problem.item == item.name
      and is_out_of_range(item.observations, standings, trends, problem.month)
  }

  var row = List<Entry>(), memory: Memory? = none
  for month, seen in item.observations {
    invariant row.size == month and (memory is not none) == (standings[month] is :followed(_))
    invariant identical(memory, remembered(item.observations, standings, trends, month))

    (basis, price): (Basis, Price?) = if edit memory is some(known) {
      known.price_month(seen, trends[month]) else fail EstimateOutOfRange { item: item.name, month }
    } else {
      (unpriced_basis(standings[month], standings[month + 1]), none)
    }

    closing = close_month(edit memory, seen, price, standings[month + 1])
    row.push(Entry { basis, price, closing })
  }

  row
}

pub fn fill_ledger(data: Survey, supplied: Rules) -> Ledger {
  claim if succeeds {
    result.size == data.items.size and every row in result { row.size == data.months.size }
  }

  // Every entry keeps these four rules:
  // - An item is retired after exactly the allowed run, and is priced just while in the basket.
  // - No new weight is ignored.
  // - Quotes are taken as they are, and a substitute is only compared with itself.
  // - A hand estimate is the price just when the rules would estimate one or carry it forward.
  claim if succeeds {
    every at, row in result {
      history = data.items[at].observations
      every month, entry in row {
        keeps_standing(entry, history, data.months, supplied.allowed_missing_months, month)
          and (not data.months[month].has_new_weights or heeds_weight(entry, history[month]))
          and uses_quotes(entry, history[month])
          and uses_hand_estimate(entry, history[month])
      }
    }
  }

  // Every other price is worked out from real quotes, and never from another estimate.
  claim if succeeds {
    all = standings_of(data, supplied)
    every at, row in result {
      is_estimated(
        row,
        data.items[at].observations,
        all[at],
        observed_trends(data, all, supplied, data.items[at]),
      )
    }
  }

  // A survey is only refused for an estimate that's needed, and that `Memory.price` refuses.
  claim if fails EstimateOutOfRange(problem) {
    all = standings_of(data, supplied)
    any at, item in data.items {
      problem.item == item.name
        and is_out_of_range(
          item.observations,
          all[at],
          observed_trends(data, all, supplied, item),
          problem.month,
        )
    }
  }

  standings = standings_of(data, supplied)

  // All the evidence is gathered before the first estimate is made.
  monthly = List.filled_by(data.months.size, month => evidence.gather(data.items, standings, month))

  var rows: Ledger = []
  for at, item in data.items {
    trends = trends_for(item, monthly, supplied)
    prove identical(trends, observed_trends(data, standings, supplied, item))
    rows.push(fill_row(item, standings[at], trends))
  }

  rows
}

fn standings_of(data: Survey, supplied: Rules) -> List<List<Standing>> {
  data.items.map(
    item => retirement.standings(item.observations, data.months, supplied.allowed_missing_months)
  )
}

fn trends_for(item: Item, monthly: [Evidence], supplied: Rules) -> List<Trend?> {
  // The off-season has its own sources.
  claim result.size == monthly.size
  claim every month in 0..min(monthly.size, item.observations.size) {
    sources = ruled_sources(supplied, item.observations[month])
    identical(result[month], monthly[month].trend(item.group, sources, supplied.minimum_quotes))
  }

  List.filled_by(monthly.size, month => {
    sources = supplied.sources(item.observations[month].is_in_season)
    monthly[month].trend(item.group, sources, supplied.minimum_quotes)
  })
}

// The rest of this file defines the claims' terms.

// An item has a price just while it's followed.
spec fn fits(entry: Entry, before: Standing, after: Standing) -> Bool {
  (entry.basis is :waiting) == (after is :waiting and before is not :followed(_))
    and (entry.basis is :retired) == (before is :retired and after is not :waiting)
    and (entry.price is not none) == (before is :followed(_))
    and (entry.closing is not none) == (after is :followed(_))
}

// The same, in terms of the item's history.
spec fn keeps_standing(
  entry: Entry,
  history: [Observation],
  months: [Month],
  allowed: Int,
  month: Int,
) -> Bool {
  waits = retirement.is_waiting(history, months, allowed, month + 1)
  (entry.basis is :waiting) == waits
    and (entry.basis is :retired)
      == (retirement.is_retired(history, months, allowed, month) and not waits)
    and (entry.price is not none) == retirement.is_followed(history, months, allowed, month)
    and (entry.closing is not none) == retirement.is_followed(history, months, allowed, month + 1)
}

// An item that has a weight and a price ends the month in the basket. With no price, it's either in
// the basket during the month, or shown as waiting.
spec fn heeds_weight(entry: Entry, seen: Observation) -> Bool {
  if seen.weight is none { return entry.closing is none and entry.basis is not :waiting }
  if seen.quote is not none or seen.substitute is not none { return entry.closing is not none }
  entry.price is not none or entry.basis is :waiting
}

// A price is marked as quoted just when there's an in-season quote, and then it's that quote. Next
// month's change is measured from a substitute's own price, so that the jump to it is never
// counted, or else from this month's price, or from the quote of an item that's joining.
spec fn uses_quotes(entry: Entry, seen: Observation) -> Bool {
  (entry.basis is :quoted)
      == (entry.price is not none and seen.is_in_season and seen.quote is not none)
    and (entry.basis is not :quoted or entry.price == seen.quote)
    and (entry.closing is none
      or entry.closing == (seen.substitute else entry.price else seen.quote))
}

spec fn uses_hand_estimate(entry: Entry, seen: Observation) -> Bool {
  is_called_for = entry.price is not none and (seen.quote is none or not seen.is_in_season)
  (entry.basis is :hand_estimate) == (is_called_for and seen.hand_estimate is not none)
    and (entry.basis is not :hand_estimate or entry.price == seen.hand_estimate)
}

spec fn is_estimated(
  row: [Entry],
  history: [Observation],
  standings: [Standing],
  trends: [Trend?],
) -> Bool {
  row.size <= trends.size and every month, entry in row {
    if entry.price is not none and entry.basis is not :quoted | :hand_estimate {
      entry.basis == basis_for(trends[month])
        and entry.price == estimate(history, standings, trends, month)
    }
  }
}

// What the item would follow in each month. No ledger comes into this, so no estimate does.
spec fn observed_trends(
  data: Survey,
  standings: [List<Standing>],
  supplied: Rules,
  item: Item,
) -> [Trend?] {
  range_list(0, item.observations.size).map(month => {
    sources = ruled_sources(supplied, try item.observations.get(month))
    evidence.observed_trend(
      data.items, standings, month, item.group, sources, supplied.minimum_quotes,
    )
  })
}

spec fn ruled_sources(supplied: Rules, seen: Observation) -> [rules.Source] {
  if seen.is_in_season { supplied.estimate_missing_from } else { supplied.estimate_off_season_from }
}

spec fn basis_for(trend: Trend?) -> Basis {
  followed = trend else return :carried
  if followed.source is :group { :group_estimate } else { :basket_estimate }
}

// What a followed item starts a month from: the last real quote that counted, for the product that
// it now follows, and the trends of the months since.
spec fn remembered(
  history: [Observation],
  standings: [Standing],
  trends: [Trend?],
  month: Int,
) -> Memory? {
  if month <= 0 or standings.get(month) is not some(:followed(_)) { return none }
  last = try history.get(month - 1)
  counts = last.is_in_season or standings[month - 1] is not :followed(_)
  if counts and (last.substitute else last.quote) is some(quote) {
    return Memory { last_quote: quote }
  }

  drifted(try remembered(history, standings, trends, month - 1), try trends.get(month - 1))
}

spec fn drifted(memory: Memory, trend: Trend?) -> Memory {
  followed = trend else return memory
  Memory { ..memory, drift: memory.drift + followed.log_change }
}

// This shares `Memory.price` with the code, so what that returns, or refuses, is only tested.
spec fn estimate(
  history: [Observation],
  standings: [Standing],
  trends: [Trend?],
  month: Int,
) -> Price? {
  drifted(try remembered(history, standings, trends, month), try trends.get(month)).price()
}

spec fn is_out_of_range(
  history: [Observation],
  standings: [Standing],
  trends: [Trend?],
  month: Int,
) -> Bool {
  seen = history.get(month) else return false
  standings.get(month) is some(:followed(_))
    and (seen.quote is none or not seen.is_in_season)
    and seen.hand_estimate is none
    and estimate(history, standings, trends, month) is none
}
