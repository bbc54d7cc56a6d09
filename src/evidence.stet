// Finds the price changes that estimates may follow. They come straight from the survey, and this
// module never sees a ledger, so no estimate can be among them.
import ./retirement { Standing }
import ./rules { QuoteCount, Source }
import ./survey { Item, Observation, Price, Weight }

data Change { before: Price, after: Price, weight: Weight }

// Returns an item's change from one month to the next, if that counts as evidence.
fn observed_change(last: Observation, this: Observation, standing: Standing) -> Change? {
  claim (result is not none)
    == (standing is :followed(_)
      and last.weight is not none
      and last.is_in_season
      and (last.quote is not none or last.substitute is not none)
      and this.is_in_season
      and this.quote is not none)

  // Both ends were really quoted, for the same product, so a substitute's jump is never evidence.
  claim if result is some(change) {
    this.quote == change.after
      and (last.substitute == change.before
        or (last.substitute is none and last.quote == change.before))
  }

  if standing is not :followed(_) or not last.is_in_season or not this.is_in_season { return none }
  Change { before: try last.closing_quote(), after: try this.quote, weight: try last.weight }
}

// A substitute or a weight that's introduced in a month has no bearing on that month's evidence.
pub proof fn evidence_ignores_the_close(
  last: Observation,
  this: Observation,
  other: Observation,
  standing: Standing,
) {
  require this.is_in_season == other.is_in_season and this.quote == other.quote

  claim observed_change(last, this, standing) == observed_change(last, other, standing)
}

// The sums for a weighted geometric mean. An arithmetic mean would creep upward when prices bounce.
type Pool { quotes: Int = 0, weight: F64 = 0.0, weighted_logs: F64 = 0.0 }

fn Pool.add(edit self, change: Change) {
  weight = survey.to_float(change.weight)
  @quotes += 1
  @weight += weight
  @weighted_logs += weight * (survey.to_float(change.after) / survey.to_float(change.before)).ln()
}

// One month's observed changes.
pub type Evidence { basket: Pool = Pool {}, groups: Map<Text, Pool> = Map() }

// `standings` has a row for each item.
pub fn gather(items: [Item], standings: [List<Standing>], month: Size) -> Evidence {
  var evidence = Evidence {}
  if month == 0 { return evidence }
  for at, item in items {
    history = item.observations
    change = observed_change(history[month - 1], history[month], standings[at][month]) else continue
    evidence.basket.add(change)
    evidence.groups.get_or_insert(item.group, Pool {}).add(change)
  }

  evidence
}

// `log_change` is the logarithm of the source's mean price ratio.
pub data Trend { source: Source, log_change: F64 }

// Returns the trend of the first source that has enough quotes.
pub fn Evidence.trend(self, group: Str, sources: [Source], minimum: QuoteCount) -> Trend? {
  for source in sources {
    pool = match source {
      :group => @groups.get(group) else continue
      :basket => @basket
    }

    if pool.quotes >= minimum {
      return Trend { source, log_change: pool.weighted_logs / pool.weight }
    }
  }

  none
}
