import random
import ./ledger { Ledger }
import ./newer
import ./older { Older }
import ./rules { Rules }
import ./sketch { invented, invented_rules, sketch, usual_rules }
import ./survey { Survey }

data Run {
  old_rows: Ledger,
  new_rows: Ledger,
  old_points: List<Point>,
  new_points: List<Point>,
  effects: List<List<F64>>,
}

// Runs both methods and splits their gap, with none of a comparison's own checks.
fn run_both(data: Survey, supplied: Rules = usual_rules) -> Run {
  old_rows = Older.fill_ledger(data)
  new_rows = newer.fill_ledger(data, supplied)
  old_points = Older.aggregate(data, old_rows)
  new_points = Older.aggregate(data, new_rows)
  effects = split_gap(data.months, old_points, new_points)
  Run { old_rows, new_rows, old_points, new_points, effects }
}

// Returns a line for each item, with its effect in each month.
fn effects_of(lines: [Str]) -> List<Text> {
  effects = run_both(sketch(lines)).effects
  List.filled_by(lines.size, item => {
    effects.map(row => "{(row[item] * 1000.0).round() / 1000.0 + 0.0}").join(" ")
  })
}

test "an estimate's effect ends when the quote returns" {
  expect effects_of(["lime fruit 10 - 13 14", "pear fruit 10 12 12 12"]) == ["0 10 0 0", "0 0 0 0"]
}

test "an effect that new weights have linked in stays, and grows with the index" {
  expect effects_of(["soap home 10 10>20@1 20 30", "mop home 10 10 12 15"])
    == ["0 -50 -55 -75", "0 0 0 0"]
}

test "an effect that has ended takes no part of another item's" {
  expect effects_of([
    "lime fruit 10@1 - 15 20",
    "pear fruit 10@2 12 12 12",
    "soap home 10@1 10>20 30 40",
  ]) == ["0 5 0 0", "0 0 0 0", "0 -25 -37.5 -50"]
}

test "the effects add up to the gap, and an item has none before its prices differ" (seed: u32) {
  Run { old_rows, new_rows, old_points, new_points, effects } =
    run_both(invented(seed), invented_rules(seed))
  for month, row in effects {
    gap = new_points[month].level - old_points[month].level
    expect (row.sum() - gap).abs() < 1e-9 * max(new_points[month].level, old_points[month].level)
    for item, effect in row {
      old_prices = old_rows[item][..month + 1].map(entry => entry.price)
      if old_prices == new_rows[item][..month + 1].map(entry => entry.price) {
        expect effect == 0.0
      }
    }
  }
}

test "an effect that has ended stays ended after new weights have linked in another's" {
  expect effects_of([
    "lime fruit 10 10      -  15 20 30",
    "pear fruit 10 10      12 12 12 12",
    "soap home  10 10>20@1 20 20 20 20",
  ])[0].ends_with(" 0 0 0")
}

test "effects stay in proportion when only the new method has retired most of the basket" {
  // Every price rises by 10% a month, give or take a little, and 19 of 20 items miss three months.
  lines = List.filled_by(20, item => {
    words = List.filled_by(60, month => {
      if item > 0 and 1 <= month <= 3 { return "-" }
      (F64(100 + (item * month) % 3) * (1.1).powi(month)).to_fixed(2)
    })

    "item{item} food {words.join(" ")}"
  })

  Run { old_points, new_points, effects, .. } = run_both(sketch(lines.map(line => line[..])))
  for month, row in effects {
    expect (row.sum() - (new_points[month].level - old_points[month].level)).abs() < 1e-6

    // An item is a twentieth of the old basket. Its price is within 2% of the trend, or up to 36%
    // below it while it's carried forward.
    share = if month <= 3 { 0.02 } else { 0.002 }
    expect row.all(effect => effect.abs() < share * old_points[month].level)
  }
}

test "items that only the old method has retired count for what they add to the new index" {
  // Each is 45% of the new basket, and its price moves by a fifth.
  expect effects_of([
    "mango fruit 10@45 ~  ~  ~  ~  ~  ~  12",
    "guava fruit 10@45 ~  ~  ~  ~  ~  ~  8",
    "lime  fruit 10@10 10 10 10 10 10 10 10",
  ]) == ["0 0 0 0 0 0 0 9", "0 0 0 0 0 0 0 -9", "0 0 0 0 0 0 0 0"]
}

test "when linked effects cancel, rounding doesn't decide which index they grow with" {
  // Both indexes are at 100 when the mango joins, and then only the old one rises.
  data = sketch([
    "soap  home  10 10>13 13",
    "mop   home  10 10>7  7",
    "rag   home  10 10    10>20",
    "mango fruit ~  10    10",
  ])
  var run = run_both(data)
  run.new_points[1].level += each(-1e-13, 0.0, 1e-13)
  expect split_gap(data.months, run.old_points, run.new_points)[2][0].to_fixed(3) == "-10.000"
}

// Invents a survey on which the two indexes part widely. All but its first item are heavy, and some
// have an off-season that's long enough for the old method to retire them.
fn lopsided(seed: u32) -> Survey {
  data = invented(seed)
  var items = copy data.items, rng = random.stream(seed, 2)
  for edit item in items[1..] {
    importance = (10).pow(rng.below(4))
    is_seasonal = rng.chance(0.5)
    var was_outside = true
    for month, edit seen in item.observations {
      if seen.weight is some(weight) { seen.weight = weight * importance }
      if is_seasonal and month <= 6 and not was_outside {
        seen = survey.Observation { ..seen, is_in_season: false, quote: none, substitute: none }
      }

      was_outside = seen.weight is none
    }
  }

  Survey { ..data, items }
}

// Returns the index as it would be if it had started in its first month at `level`.
fn started_at(points: [Point], level: F64) -> List<Point> {
  points.map(point => Point { ..point, level: level * point.level / points[0].level })
}

test "an effect is what the last weights settled, plus a part of the gap since then" (seed: u32) {
  data = each(invented(seed), lopsided(seed))
  Run { old_points, new_points, effects, .. } = run_both(data, invented_rules(seed))
  var weighted = 0
  for month in 1..data.months.size {
    if data.months[month - 1].has_new_weights { weighted = month - 1 }
    old_ratio = old_points[month].level / old_points[weighted].level
    since = split_gap(
      data.months[weighted..month + 1],
      started_at(old_points[weighted..month + 1], new_points[weighted].level),
      new_points[weighted..month + 1],
    )

    for item, effect in effects[month] {
      expected = effects[weighted][item] * old_ratio + since[month - weighted][item]
      expect (effect - expected).abs()
        < 1e-9 * max(old_points[month].level, new_points[month].level)
    }
  }
}

// Returns the index points that an item stands for as a month opens, and as it closes.
fn stake(points: [Point], month: Int, item: Int) -> (F64, F64) {
  values = points[month].values
  (
    points[month - 1].level * values[item].opening / values.sum(value => value.opening),
    points[month].level * values[item].closing / values.sum(value => value.closing),
  )
}

fn absolute_rate(points: [Point], month: Int) -> F64 {
  (points[month].level / points[month - 1].level - 1.0).abs()
}

test "no unsettled effect moves by more than its item's price and the indexes' growth account for" (
  seed: u32,
) {
  data = lopsided(seed)
  Run { old_points, new_points, effects, .. } = run_both(data, invented_rules(seed))
  var weighted = 0
  for month in 1..effects.size {
    if data.months[month - 1].has_new_weights { weighted = month - 1 }
    rate = max(absolute_rate(old_points, month), absolute_rate(new_points, month))
    restarted = [old_points, new_points].map(
      points => started_at(points[weighted..], new_points[weighted].level)
    )
    for item, settled in effects[weighted] {
      unsettled = [month - 1, month].map(at => {
        effects[at][item] - settled * (old_points[at].level / old_points[weighted].level)
      })

      var most = unsettled[0].abs() * rate
      for points in restarted {
        (opening, closing) = stake(points, month - weighted, item)
        most += (closing - opening).abs() + opening * rate
      }

      expect (unsettled[1] - unsettled[0]).abs() <= most + 1e-9
    }
  }
}

test adds_up {
  [1.5, -0.5], 100.0, 101.0           => true
  [1.5, -0.5], 101.0, 100.0           => false
  [1.5, -0.5001], 100.0, 101.0        => false
  [1.5, -0.4999], 100.0, 101.0        => false
  [1.0001], 1e6, 1e6 + 1.0            => false
  [3.0], 1e12, 1e12 + 1.0             => false
  [1.125], 1e15, 1e15 + 1.0           => true
  [1.0, F64.nan()], 100.0, 101.0      => false
  [1.0, F64.infinity()], 100.0, 101.0 => false
}

test "an effect is caught if its item doesn't differ, or doesn't yet" {
  differences = [Difference { item: 1, month: 2 }]
  expect spares_alike_items([0.0, 5.0], differences, each(2, 3))
  expect not spares_alike_items([0.0, 5.0], differences, 1)
  expect not spares_alike_items([each(1e-300, -1.0, F64.nan()), 5.0], differences, 2)
}
