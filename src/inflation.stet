// Works out a bulletin's figures for one span of months.
import ./comparison { Comparison }
import ./contributions
import ./effects
import ./figure { Figure, to_figure }
import ./groups { Group }
import ./series { Series }

const most_leading_items = 5

// Both ends are positions among the survey's months.
pub data Span { start: Size, end: Size } where start < end

// One group in one method. It has no index or no rate where it was empty.
pub data Line { index: Figure?, rate: Figure?, contribution: Figure }

// One method's figures for all items, with a line for each group.
pub type Breakdown {
  pub readonly index: Figure,
  pub readonly rate: Figure,
  pub readonly lines: List<Line>,
}
  claim @lines.sum(line => line.contribution) == @rate

pub fn Breakdown.total(self) -> Line { Line { index: @index, rate: @rate, contribution: @rate } }

pub data ItemEffect { item: Size, effect: Figure }

pub data Inflation {
  old_method: Breakdown,
  new_method: Breakdown,
  gap: Figure,
  group_effects: List<Figure>,
  leading_items: List<ItemEffect>,
  other_items: Figure,
}

pub table NoFigures | message: Str {
  out_of_range      | "a figure in the bulletin is too small or too large"
  inaccurate        | "the bulletin's rates can't be split accurately"
}

pub fn measure(both: Comparison, listed: [Group], span: Span) -> Inflation {
  old_method = break_down(both.old_series, listed, span)
  new_method = break_down(both.new_series, listed, span)
  gap = new_method.rate.checked_sub(old_method.rate) else fail NoFigures.out_of_range

  parts = item_effects(both, span)
  if not effects.adds_up(parts, span.rate(both.old_series), span.rate(both.new_series)) {
    fail NoFigures.inaccurate
  }

  group_effects = listed.map(group => rounded(group.items.sum(item => parts[item])))
  leading_items = leading(parts)
  var others = copy parts
  for named in leading_items { others[named.item] = 0.0 }
  other_items = rounded(others.sum())

  Inflation { old_method, new_method, gap, group_effects, leading_items, other_items }
}

fn break_down(method: Series, listed: [Group], span: Span) -> Breakdown {
  rate = rounded(span.rate(method))
  exact = contributions.unrounded(method.points[span.start..span.end + 1], listed)
  printed = contributions.round_to_rate(exact, rate) else fail NoFigures.inaccurate

  var lines = List<Line>()
  for at, contribution in printed {
    readings = listed[at].index(method, span.end) catch _ { fail NoFigures.out_of_range }
    (first, last) = (readings[span.start], readings[span.end])
    was_empty = readings[span.start + 1..].any(reading => reading.is_empty)
    lines.push(Line {
      index: if last.is_empty { none } else { rounded(last.level) },
      rate: if was_empty { none } else { rounded(percent_change(first.level, last.level)) },
      contribution,
    })
  }

  Breakdown { index: method.published[span.end], rate, lines }
}

// Returns each item's part of the gap between the two rates, in percentage points. An effect on the
// level that has only kept pace with the old index adds nothing to that gap.
fn item_effects(both: Comparison, span: Span) -> List<F64> {
  old_ratio = both.old_series.points[span.end].level / both.old_series.points[span.start].level
  List.filled_by(both.survey.items.size, item => {
    added = both.effects[span.end][item] - both.effects[span.start][item] * old_ratio
    100.0 * added / both.new_series.points[span.start].level
  })
}

// Ranks the effects as they're printed, so a difference that can't be seen doesn't break a tie.
fn leading(parts: [F64]) -> List<ItemEffect> {
  var ranked = List<ItemEffect>()
  for item, part in parts {
    effect = rounded(part)
    if effect != 0 { ranked.push(ItemEffect { item, effect }) }
  }

  ranked.sort_by(entry => (-entry.effect.units.abs(), entry.item))
  ranked.truncate(most_leading_items)
  ranked
}

fn Span.rate(self, method: Series) -> F64 {
  percent_change(method.points[@start].level, method.points[@end].level)
}

fn percent_change(from: F64, to: F64) -> F64 { 100.0 * (to - from) / from }

fn rounded(points: F64) -> Figure { to_figure(points) else fail NoFigures.out_of_range }
