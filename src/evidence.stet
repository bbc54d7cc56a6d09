// Finds the price changes that estimates may follow. They come straight from the survey, and this
// module never sees a ledger, so no estimate can be among them.
import ./retirement { Standing }
import ./rules { QuoteCount, Source }
import ./survey { Item, Observation, Price, Weight }

data Change { before: Price, after: Price, weight: Weight }

// Returns an item's change from one month to the next, if that counts as evidence.
fn observed_change(last: Observation, this: Observation, standing: Standing) -> Change? {
  claim (result is not none)
    == (standing is :followed(_)
      and last.weight is not none
      and last.is_in_season
      and (last.quote is not none or last.substitute is not none)
      and this.is_in_season
      and this.quote is not none)

  // Both ends were really quoted, for the same product, so a substitute's jump is never evidence.
  claim if result is some(change) {
    this.quote == change.after
      and (last.substitute == change.before
        or (last.substitute is none and last.quote == change.before))
  }

  // It has the weight that the month began with.
  claim if result is some(change) { last.weight == change.weight }

  if standing is not :followed(_) or not last.is_in_season or not this.is_in_season { return none }
  Change { before: try last.closing_quote(), after: try this.quote, weight: try last.weight }
}

// A substitute or a weight that's introduced in a month has no bearing on that month's evidence.
pub proof fn evidence_ignores_the_close(
  last: Observation,
  this: Observation,
  other: Observation,
  standing: Standing,
) {
  require this.is_in_season == other.is_in_season and this.quote == other.quote

  claim observed_change(last, this, standing) == observed_change(last, other, standing)
}

// The sums for a weighted geometric mean. An arithmetic mean would creep upward when prices bounce.
type Pool { quotes: Int = 0, weight: F64 = 0.0, weighted_logs: F64 = 0.0 }

fn Pool.add(edit self, change: Change) {
  weight = survey.to_float(change.weight)
  @quotes += 1
  @weight += weight
  @weighted_logs += weight * (survey.to_float(change.after) / survey.to_float(change.before)).ln()
}

// One month's observed changes.
pub type Evidence { basket: Pool = Pool {}, groups: Map<Text, Pool> = Map() }

// `standings` has a row for each item.
pub fn gather(items: [Item], standings: [List<Standing>], month: Size) -> Evidence {
  claim result.is_from(items, standings, month, items.size)

  // So any trend that's taken from it rests on the survey's quotes alone.
  claim every group: Text {
    every sources: List<Source> {
      every minimum: QuoteCount {
        identical(
          result.trend(group, sources, minimum),
          observed_trend(items, standings, month, group, sources, minimum),
        )
      }
    }
  }

  var evidence = Evidence {}
  if month == 0 { return evidence }
  for at, item in items {
    invariant evidence.is_from(items, standings, month, at)

    history = item.observations
    change = observed_change(history[month - 1], history[month], standings[at][month]) else continue
    evidence.basket.add(change)
    evidence.groups.get_or_insert(item.group, Pool {}).add(change)
  }

  evidence
}

// `log_change` is the logarithm of the source's mean price ratio.
pub data Trend { source: Source, log_change: F64 }

// Returns the trend of the first source that has enough quotes.
pub fn Evidence.trend(self, group: Str, sources: [Source], minimum: QuoteCount) -> Trend? {
  claim result?.source == sources.first_where(source => @pool(source, group).quotes >= minimum)
  claim if result is some(trend) {
    identical(
      trend.log_change,
      @pool(trend.source, group).weighted_logs / @pool(trend.source, group).weight,
    )
  }

  for source in sources {
    pool = match source {
      :group => @groups.get(group) else continue
      :basket => @basket
    }

    if pool.quotes >= minimum {
      return Trend { source, log_change: pool.weighted_logs / pool.weight }
    }
  }

  none
}

// The observed changes of the first `count` items that belong to a source, in the survey's order.
spec fn changes(
  items: [Item],
  standings: [List<Standing>],
  month: Int,
  source: Source,
  group: Str,
  count: Int,
) -> [Change] {
  if month <= 0 or count <= 0 or count > min(items.size, standings.size) { return [] }
  item = items[count - 1]
  earlier = changes(items, standings, month, source, group, count - 1)
  if source is :group and item.group != group { return earlier }
  this = item.observations.get(month) else return earlier
  standing = standings[count - 1].get(month) else return earlier
  change = observed_change(item.observations[month - 1], this, standing) else return earlier
  earlier + [change]
}

spec fn total_weight(pooled: [Change]) -> F64 {
  last = pooled.last() else return 0.0
  total_weight(pooled[..pooled.size - 1]) + survey.to_float(last.weight)
}

spec fn total_weighted_logs(pooled: [Change]) -> F64 {
  last = pooled.last() else return 0.0
  ratio = survey.to_float(last.after) / survey.to_float(last.before)
  total_weighted_logs(pooled[..pooled.size - 1]) + survey.to_float(last.weight) * ratio.ln()
}

spec fn Pool.holds(self, pooled: [Change]) -> Bool {
  @quotes == pooled.size
    and identical(@weight, total_weight(pooled))
    and identical(@weighted_logs, total_weighted_logs(pooled))
}

spec fn Evidence.pool(self, source: Source, group: Str) -> Pool {
  if source is :basket { @basket } else { @groups.get(group) else Pool {} }
}

// The basket holds just the observed changes of the first `count` items, and each group its own.
spec fn Evidence.is_from(
  self,
  items: [Item],
  standings: [List<Standing>],
  month: Int,
  count: Int,
) -> Bool {
  every source: Source {
    every group: Text {
      @pool(source, group).holds(changes(items, standings, month, source, group, count))
    }
  }
}

// The weighted mean of the observed changes in the first source that has enough of them.
pub spec fn observed_trend(
  items: [Item],
  standings: [List<Standing>],
  month: Int,
  group: Str,
  sources: [Source],
  minimum: Int,
) -> Trend? {
  source = try sources.first_where(it => {
    changes(items, standings, month, it, group, items.size).size >= minimum
  })

  pooled = changes(items, standings, month, source, group, items.size)
  Trend { source, log_change: total_weighted_logs(pooled) / total_weight(pooled) }
}
