import ./sketch { amount, invented, levels, prices, sketch }

fn old_levels(lines: [Str]) -> Text {
  data = sketch(lines)
  levels(Older.aggregate(data, Older.fill_ledger(data)))
}

test "the older handling carries prices, ignores seasons and takes a substitute at its price" {
  filled = Older.fill_ledger(sketch(["mango fruit 30 - ~45 ~ 31>60 66"]))
  expect prices(filled[0]) == "outside 30 45 45 60 66"
  expect filled[0].map(entry => entry.basis)
    == [:outside, :carried, :quoted, :carried, :substituted, :quoted]
}

test "the older handling counts the off-season toward retirement" {
  filled = Older.fill_ledger(sketch(["mango fruit 30 ~ ~ ~ ~ ~ ~ 33"]))
  expect prices(filled[0]) == "outside 30 30 30 30 30 30 retired"
}

test "each month builds on the last, through new weights and items that join and leave" {
  expect old_levels([
    "tortillas food 20@3 22 22@1 22 22@0 99",
    "beans     food 40@1 40 40@1 48 48@1 48",
    "rice      food -@0  -  -    -  10@1 12",
  ]) == "100 107.5 107.5 118.25 118.25 130.075"
}

test "a waiting item joins at its listed weight, and the others go on from where they closed" {
  expect old_levels(["tortillas food 20@1 40 60 60", "mango fruit ~@2 ~9 10>40 60"])
    == "100 200 300 360"
}

test "a closing price that differs from the month's price moves the base and not the index" {
  data = sketch(["soap home 10 11 55 60"])
  var filled = Older.fill_ledger(data)
  filled[0][1].closing = amount("55")
  expect levels(Older.aggregate(data, filled)) == "100 110 110 120"
}

test "a month with an empty basket has no index" {
  expect old_levels(["mango fruit 30 - - - - - - 33"]) fails NoIndex {
    month: 7,
    reason: :empty_basket,
  }
}

// A plain model of the old method. It returns an item's weighted value as each month opens and
// closes, and keeps no base price.
fn modeled_values(data: Survey, item: survey.Item) -> List<Value> {
  var values = List<Value>(), price: F64? = none, value = 0.0, carried = 0
  for month, seen in item.observations {
    quote = (seen.substitute else seen.quote).map(it => F64(it.units))
    opening = value
    if price is some(last) {
      value *= (quote else last) / last
      price = quote else last
      carried = if quote is none { carried + 1 } else { 0 }
    }

    values.push(Value { opening, closing: value })
    if carried < 6 and seen.weight is some(weight) {
      has_new_weights = data.months[month].has_new_weights
      may_join = price is none and (seen.is_in_season or has_new_weights)
      if may_join {
        price = quote
        carried = 0
      }

      if price is not none and (may_join or has_new_weights) { value = F64(weight.units) }
    } else {
      price = none
      value = 0.0
    }
  }

  values
}

test "the old index matches a plain model" (seed: u32) {
  data = invented(seed)
  rows = data.items.map(item => modeled_values(data, item))
  var level = 100.0
  for month, point in Older.aggregate(data, Older.fill_ledger(data)) {
    if month > 0 {
      level *= rows.sum(row => row[month].closing) / rows.sum(row => row[month].opening)
    }

    expect (point.level / level - 1.0).abs() < 1e-12
  }
}
