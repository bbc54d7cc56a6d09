// Splits the gap between the new and the old index among the items.
//
// New weights settle each item's effect as their month closes, and that much then grows just as the
// old index does. What's left is the gap that there would be if both indexes had started in that
// month at the new one's level, and it's shared a month at a time.
//
// In a month, an index rises by `scale` times the rise in its items' values, where `scale` is its
// level over their opening total. So that gap grows by
//
//     old scale * (new rise - old rise)  +  (new scale - old scale) * new rise
//
// The first term is a plain sum over items. The second is the index's memory: once a change of the
// basket has linked a gap into the level, that gap grows along with prices. It splits by item too,
// because
//
//     new scale - old scale  =  (gap - old scale * (new opening - old opening)) / new opening
//
// So the effects add up to the gap with nothing left over, and don't depend on the items' order.
//
// All of that also holds with the two indexes swapped, and the items have to be counted at the
// smaller scale. An index that has retired most of its basket has a scale many times the other's,
// which would blow up the items that only the other still has. Such effects cancel, so they'd still
// add up to the gap.
import ./gap { Difference }
import ./older { Point, Value }
import ./survey { Month }

// The effects may miss the gap by a hundredth of the last published place, and by this share of the
// larger index, since a float can't hold that place once an index is huge.
const slack_points = 1e-5
const slack_share = 1e-12

// Scales that are within this share of each other count as equal, so that rounding can't choose.
const same_scale = 1e-9

fn rise(value: Value) -> F64 { value.closing - value.opening }

fn opening_total(values: [Value]) -> F64 { values.sum(value => value.opening) }

fn growth(values: [Value]) -> F64 { values.sum(rise) / opening_total(values) }

// Returns a row for each month, with each item's part of that month's gap, in index points.
pub fn split_gap(months: [Month], old_points: [Point], new_points: [Point]) -> List<List<F64>> {
  claim result.size == old_points.size

  zeros = List.filled(old_points[0].values.size, 0.0)
  var effects: List<List<F64>> = [zeros], settled = copy zeros, unsettled = copy zeros
  var restarted_level = old_points[0].level  // The old index, as if started at the last weights.
  for month in 1..old_points.size {
    new_level = new_points[month - 1].level
    if months[month - 1].has_new_weights {
      settled = copy effects[month - 1]
      unsettled = copy zeros
      restarted_level = new_level
    }

    share_month(
      edit unsettled,
      restarted_level,
      old_points[month].values,
      new_level,
      new_points[month].values,
    )

    old_growth = old_points[month].level / old_points[month - 1].level
    restarted_level *= old_growth
    for edit effect in settled { effect *= old_growth }
    effects.push(List.filled_by(zeros.size, item => settled[item] + unsettled[item]))
  }

  effects
}

// Adds a month to each item's part of the gap between two indexes that open it at these levels.
fn share_month(
  edit parts: [F64],
  old_level: F64,
  old_values: [Value],
  new_level: F64,
  new_values: [Value],
) {
  old_scale = old_level / opening_total(old_values)
  new_scale = new_level / opening_total(new_values)
  (scale, linked_growth) = if new_scale < old_scale * (1.0 - same_scale) {
    (new_scale, growth(old_values))
  } else {
    (old_scale, growth(new_values))
  }

  for item, edit part in parts {
    linked = part - scale * (new_values[item].opening - old_values[item].opening)
    part += scale * (rise(new_values[item]) - rise(old_values[item])) + linked * linked_growth
  }
}

// The algebra above is exact, but floats aren't, so each month's row is checked on every run.
pub fn adds_up(row: [F64], old_level: F64, new_level: F64) -> Bool {
  (row.sum() - (new_level - old_level)).abs()
    <= slack_points + slack_share * max(old_level, new_level)
}

// An item has no effect until the month in which it first differs.
pub fn spares_alike_items(row: [F64], differences: [Difference], month: Size) -> Bool {
  var others = copy row
  for found in differences {
    if found.month <= month { others[found.item] = 0.0 }
  }

  others.all(effect => effect == 0.0)
}
