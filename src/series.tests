import random
import sim
import ./newer
import ./sketch { invented, invented_rules, sketch, usual_rules }

fn published(lines: [Str]) -> Text {
  data = sketch(lines)
  "{compile(data, newer.fill_ledger(data, usual_rules)).published}"
}

test "figures are published to three places" {
  expect published(["soap home 3 4 5"]) == "[100.000, 133.333, 166.667]"
}

test "an index that's just short of a half is rounded down" {
  expect published(["soap home 10000 10000.049999"]) == "[100.000, 100.000]"
}

test "when every item is quoted, both figures are the exact index, rounded half up" (seed: u32) {
  // All are quoted every other month, and start at 40 pesos, so that halves are common.
  var rng = random.new(seed)
  weights = List.filled_by(1 + rng.below(4), _ => 1 + rng.below(3))
  centavos = weights.map(_ => [4000] + List.filled_by(60, _ => 3000 + rng.below(9000)))
  lines = List.filled_by(weights.size, item => {
    words = List.filled_by(60, at => {
      if item > 0 and at % 2 == 0 { "-" } else { (F64(centavos[item][at + 1]) / 100.0).to_fixed(2) }
    })

    "item{item} food 40@{weights[item]} {words.join(" ")}"
  })

  data = sketch(lines.map(line => line[..]))
  for filled in [Older.fill_ledger(data), newer.fill_ledger(data, usual_rules)] {
    figures = compile(data, filled).published
    for month in 0..figures.size by 2 {
      total = List.filled_by(weights.size, item => weights[item] * centavos[item][month]).sum()
      expect figures[month] == Figure.from_ratio(100 * total, 4000 * weights.sum(), :half_up)
    }
  }
}

test "an index that's too large to publish is refused" {
  expect published(["soap home 0.000001 9000000000000"]) fails older.NoIndex {
    month: 1,
    reason: :out_of_range,
  }
}

fn honest_points(data: Survey) -> List<Point> {
  Older.aggregate(data, newer.fill_ledger(data, usual_rules))
}

// Compiles the new series as though the older module had returned these points.
fn compile_with(data: Survey, points: [Point]) {
  Older.aggregate.answer_next(copy points)
  _ = compile(data, newer.fill_ledger(data, usual_rules))
}

test "an aggregation that moves the index by itself is caught" {
  data = sketch(["soap home 10 10>50"])
  var points = honest_points(data)
  points[1].level = each(99.999, 100.001, F64.nan())
  expect compile_with(data, points) fails UnexplainedMove { month: 1 }
  expect not is_within_prices(newer.fill_ledger(data, usual_rules), 1, points[1].level / 100.0)
}

test "a jump is caught in a month when prices move both ways" {
  // Each second line gives the points of an aggregation that mishandles the first.
  (soap, mistaken, month) = each(
    ("10 10>12 12", "10 12 12", 1),       // It counts the jump to a substitute.
    ("10 10>12 12", "10 10 12", 2),       // It counts that jump a month late.
    ("10 11@5 12", "10@5 11@5 12", 1),    // It uses a new weight a month early.
    ("10 11@5 12", "10 11 12", 2),        // It ignores a new weight.
    ("10 11@0 12", "10 11@1 12", 2),      // It keeps an item that has left.
    ("10 11>12 13", "10 11>12@1 13", 2),  // It goes back to the first weights at a substitute.
    ("~ 11 12", "-@0 11@1 12", 2),        // It goes back to them when a waiting item joins.
    ("~ 11 12", "~@2 11 12", 2),          // That item joins at the wrong weight.
    ("~ 11 12", "~ - 12", 2),             // It joins a month late.
  )

  lime = "lime fruit 10 20 40"
  pear = "pear fruit 40 20 10"
  points = honest_points(sketch([lime, pear, "soap home {mistaken}"]))
  expect compile_with(sketch([lime, pear, "soap home {soap}"]), points) fails UnexplainedMove {
    month,
  }
}

test "an index that doesn't start at 100 is caught" {
  data = sketch(["soap home 10 11"])
  var points = honest_points(data)
  for edit point in points { point.level *= 2.0 }
  expect compile_with(data, points) fails UnexplainedMove { month: 0 }
}

type Miscount = no_months | fewer_months | more_months | fewer_values | more_values

test "too few or too many points or values are caught" {
  data = sketch(["soap home 10 11", "mop home -@0 -"])
  var points = honest_points(data)
  match each(Miscount.all) {
    :no_months => points.clear()
    :fewer_months => points.truncate(1)
    :more_months => points.push(points[1])
    :fewer_values => points[each(0, 1)].values.truncate(1)
    :more_values => points[each(0, 1)].values.push(Value { opening: 0.0, closing: 0.0 })
  }

  expect compile_with(data, points) fails WrongCount {}
}

type Field = level | opening | closing

test "any one number that's off by two parts in 10^12, or isn't finite, is caught" (
  seed: u32,
  field: Field,
) {
  data = invented(seed)
  var points = honest_points(data)
  month = Sim.below(points.size)
  item = Sim.below(data.items.size)
  error = each(2e-12, -2e-12, 1e-9, -1e-9, F64.nan(), F64.infinity())
  edit point = points[month]
  match field {
    :level => point.level *= 1.0 + error
    :opening => point.values[item].opening += error * max(point.values[item].opening, 1.0)
    :closing => point.values[item].closing += error * max(point.values[item].closing, 1.0)
  }

  expect compile_with(data, points) fails UnexplainedMove { month }
}

test "an item whose value has dwindled to a float's last digits doesn't stop the run" {
  dwindling = "9000000000000 "
    + "0.000003>9000000000000 ".repeat(15)
    + "0.000007>700000000000 0.000001 7000000000"
  expect published(["gold metal {dwindling}", "soap home {"10 ".repeat(19)}"]).ends_with(" 50.000]")
}

test "the older module passes that check with either method's ledger" (seed: u32) {
  data = invented(seed)
  for filled in [Older.fill_ledger(data), newer.fill_ledger(data, invented_rules(seed))] {
    expect compile(data, filled).published.size == data.months.size
  }
}
