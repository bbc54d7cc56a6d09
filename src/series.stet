// Turns a ledger into an index, by the older module's aggregation. Nothing is proved about Python,
// so its answer is checked here on every run.
import ./ledger { Ledger }
import ./older { Older, Point }
import ./survey { Survey }

// An index figure as it's published.
pub type Figure = Decimal(3)

pub data Series { ledger: Ledger, points: List<Point>, published: List<Figure> }

// The aggregation moved the index further than any price moved.
pub data UnexplainedMove { month: Size }

// The aggregation's own rounding is far smaller than this share of the index.
const tolerance = 1e-12

pub fn compile(data: Survey, take filled: Ledger) -> Series {
  points = Older.aggregate(data, filled)
  var published = List<Figure>()
  for month, point in points {
    if month > 0 and not is_explained(filled, month, point.level / points[month - 1].level) {
      fail UnexplainedMove { month }
    }

    figure = Figure.from_float(point.level, :half_up)
      else fail older.NoIndex { month, reason: :out_of_range }
    published.push(figure)
  }

  Series { ledger: filled, points, published }
}

// Whatever the weights, the index changes by no less than the price that changed least, and no more
// than the one that changed most. So if no price changes, neither does the index.
fn is_explained(filled: Ledger, month: Size, index_ratio: F64) -> Bool {
  ratios = filled.filter_map(row => {
    survey.to_float(try row[month].price) / survey.to_float(try row[month - 1].closing)
  })

  ratios.any(ratio => ratio <= index_ratio * (1.0 + tolerance))
    and ratios.any(ratio => ratio >= index_ratio * (1.0 - tolerance))
}
