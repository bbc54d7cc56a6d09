// Turns a ledger into an index, by the older module's aggregation. Nothing is proved about Python,
// so its answer is checked here on every run.
import ./figure { Figure, nudge_from_zero, to_figure }
import ./ledger { Ledger }
import ./older { Older, Point, Value }
import ./survey { Survey }

pub data Series { ledger: Ledger, points: List<Point>, published: List<Figure> }

// The aggregation didn't return just a point for each month, with a value for each item.
pub data WrongCount {}

// The aggregation moved the index, or an item's value, otherwise than the prices moved.
pub data UnexplainedMove { month: Size }

// The aggregation's own rounding is far smaller than this share of the index.
const tolerance = 1e-12

// Floats lose digits near zero, so values that are this close together count as equal.
const negligible = 1e-290

pub const base_level = 100.0

pub fn compile(data: Survey, take filled: Ledger) -> Series {
  // The points are the older module's own, for this survey and this ledger.
  claim if succeeds {
    result.ledger == old filled
      and any Older.aggregate(asked, given) returned points {
        asked == data and given == result.ledger and identical(points, result.points)
      }
  }

  // No month is published unchecked.
  claim if succeeds { result.is_checked(data) }

  points = Older.aggregate(data, filled)
  if not is_complete(data, points) { fail WrongCount {} }

  var published = List<Figure>()
  for month, point in points {
    if not is_explained(data, filled, points, month) { fail UnexplainedMove { month } }
    figure = to_figure(point.level) else fail older.NoIndex { month, reason: :out_of_range }
    published.push(figure)
  }

  Series { ledger: filled, points, published }
}

pub spec fn Series.is_checked(self, data: Survey) -> Bool {
  is_complete(data, @points) and @published.size == @points.size and every month, point in @points {
    is_explained(data, @ledger, @points, month)
      and Figure.from_float(nudge_from_zero(point.level), :half_up) == @published[month]
  }
}

fn is_complete(data: Survey, points: [Point]) -> Bool {
  points.size == data.months.size and points.all(point => point.values.size == data.items.size)
}

// The index changes just as the total of its items' values does. Both totals are under the same
// weights and for the same products, so a jump from either can't hide among the price changes.
fn is_explained(data: Survey, filled: Ledger, points: [Point], month: Size) -> Bool {
  point = points[month]
  if month == 0 {
    return point.level == base_level and point.values.all(is_zero)
  }

  index_ratio = point.level / points[month - 1].level
  value_ratio = point.values.sum(value => value.closing) / point.values.sum(value => value.opening)
  sum_rounding = F64(point.values.size) * F64.epsilon()

  (every item in 0..data.items.size { follows_price(data, filled, points, month, item) })
    and is_close(index_ratio, value_ratio, tolerance + sum_rounding)
    and is_within_prices(filled, month, index_ratio)
}

// An item's value opens at its weight if that's new or the item has just joined, or else where it
// last closed. It then moves with its price.
fn follows_price(data: Survey, filled: Ledger, points: [Point], month: Size, item: Size) -> Bool {
  value = points[month].values[item]
  last = filled[item][month - 1]
  price = filled[item][month].price else return last.closing is none and is_zero(value)
  start = last.closing else return false
  weight = data.items[item].observations[month - 1].weight else return false
  opening = if data.months[month - 1].has_new_weights or last.price is none {
    survey.to_float(weight)
  } else {
    points[month - 1].values[item].closing
  }

  is_close(value.opening, opening)
    and is_close(value.closing, opening * (survey.to_float(price) / survey.to_float(start)))
}

fn is_zero(value: Value) -> Bool { value.opening == 0.0 and value.closing == 0.0 }

fn is_close(actual: F64, expected: F64, share: F64 = tolerance) -> Bool {
  expected.is_finite() and (actual - expected).abs() <= expected * share + negligible
}

// Whatever the weights, the index changes by no less than the price that changed least, and no more
// than the one that changed most. So if no price changes, neither does the index.
fn is_within_prices(filled: Ledger, month: Size, index_ratio: F64) -> Bool {
  ratios = filled.filter_map(row => {
    survey.to_float(try row[month].price) / survey.to_float(try row[month - 1].closing)
  })

  ratios.any(ratio => ratio <= index_ratio * (1.0 + tolerance))
    and ratios.any(ratio => ratio >= index_ratio * (1.0 - tolerance))
}
