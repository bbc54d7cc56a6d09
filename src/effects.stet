// Splits the gap between the new and the old index among the items.
import ./gap { Difference }
import ./older { Point }
import ./survey { Month }

// The parts may miss a gap by a hundredth of the last published place, and by this share of the
// larger of its two numbers, since a float can't hold that place once a number is huge.
const slack_points = 1e-5
const slack_share = 1e-12

// Scales that are within this share of each other count as equal, so that rounding can't choose.
const same_scale = 1e-9

// Returns a row for each month, with each item's part of that month's gap, in index points.
//
// New weights settle each item's effect as their month closes, and that much then grows just as the
// old index does. The rest is its part of the gap between the new index and a restarted one, which
// is the old index as if it had started in the weights' month at the new one's level.
pub fn split_gap(months: [Month], old_points: [Point], new_points: [Point]) -> List<List<F64>> {
  claim result.size == old_points.size

  zeros = List.filled(old_points[0].values.size, 0.0)
  var effects: List<List<F64>> = [zeros], settled = copy zeros, unsettled = copy zeros
  var restarted_level = old_points[0].level
  for month in 1..old_points.size {
    new_level = new_points[month - 1].level
    if months[month - 1].has_new_weights {
      settled = copy effects[month - 1]
      unsettled = copy zeros
      restarted_level = new_level
    }

    share_month(edit unsettled, restarted_level, old_points[month], new_level, new_points[month])

    old_ratio = old_points[month].level / old_points[month - 1].level
    restarted_level *= old_ratio
    for edit effect in settled { effect *= old_ratio }
    effects.push(List.filled_by(zeros.size, item => settled[item] + unsettled[item]))
  }

  effects
}

// Adds a month to each item's part of the gap between the restarted and the new index, which open
// that month at these levels. The restarted index has the old one's values.
//
// In a month, an index rises by `scale` times the rise in its items' values, where `scale` is its
// level over their opening total. So the gap grows by
//
//     restarted scale * (new rise - old rise)  +  (new scale - restarted scale) * new rise
//
// The first term is a plain sum over items. The second is the index's memory: once a change of the
// basket has linked a gap into the level, that gap grows along with prices. It splits by item too,
// because the difference between the scales is
//
//     (gap - restarted scale * (new opening - old opening)) / new opening
//
// So the parts add up to the gap with nothing left over, and don't depend on the items' order.
fn share_month(
  edit parts: [F64],
  restarted_level: F64,
  old_point: Point,
  new_level: F64,
  new_point: Point,
) {
  restarted_scale = restarted_level / old_point.opening_total()
  new_scale = new_level / new_point.opening_total()

  // The algebra also holds with the two indexes swapped, and the items have to be counted at the
  // smaller scale. An index that has retired most of its basket has a scale many times the other's,
  // which would blow up the items that only the other still has. Such parts cancel, so they'd still
  // add up to the gap.
  (scale, other_rate) = if new_scale < restarted_scale * (1.0 - same_scale) {
    (new_scale, monthly_rate(old_point))
  } else {
    (restarted_scale, monthly_rate(new_point))
  }

  for item, edit part in parts {
    (old_value, new_value) = (old_point.values[item], new_point.values[item])
    linked = part - scale * (new_value.opening - old_value.opening)
    part += scale * (new_value.rise() - old_value.rise()) + linked * other_rate
  }
}

// Returns the month's rise as a share of its opening value, such as 0.02 for 2%.
fn monthly_rate(point: Point) -> F64 {
  point.values.sum(value => value.rise()) / point.opening_total()
}

// The parts add up to the gap between two numbers, which may be indexes or their rates. Splitting a
// gap is exact, but floats aren't, so this is checked on every run.
pub fn adds_up(parts: [F64], old_number: F64, new_number: F64) -> Bool {
  (parts.sum() - (new_number - old_number)).abs()
    <= slack_points + slack_share * max(old_number, new_number)
}

// An item has no effect until the month in which it first differs.
pub fn spares_alike_items(row: [F64], differences: [Difference], month: Size) -> Bool {
  var others = copy row
  for found in differences {
    if found.month <= month { others[found.item] = 0.0 }
  }

  others.all(effect => effect == 0.0)
}
