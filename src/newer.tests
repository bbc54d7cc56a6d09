import ./older { Older }
import ./sketch { amount, invented, invented_rules, prices, sketch, usual_rules }

fn first_row(lines: [Str]) -> List<Entry> { fill_ledger(sketch(lines), usual_rules)[0] }

test "a missing price follows its group, until a quote returns" {
  row = first_row(["lime fruit 10 - - 15", "pear fruit 20 22 33 33", "soap home 5 50 5 50"])
  expect prices(row) == "outside 11 16.5 15"
  expect row.map(entry => entry.basis) == [:outside, :group_estimate, :group_estimate, :quoted]
}

test "the off-season has its own sources, and its quotes are set aside" {
  row = first_row(["mango fruit 10 ~ ~99 12", "pear fruit 10 40 40 40", "soap home 10 10 10 10"])
  expect prices(row) == "outside 20 20 12"
  expect row[1].basis is :basket_estimate
}

test "an item that starts out of season starts from its first quote" {
  expect prices(first_row(["mango fruit ~10 ~ 12", "soap home 10 15 15"])) == "outside 15 12"
}

test "a waiting item starts from its substitute, and only then gives evidence" {
  data = sketch(["lime fruit 10 - - -", "mango fruit ~ ~5 20>40 60"])
  expect fill_ledger(data, usual_rules).map(row => prices(row))
    == ["outside 10 10 15", "waiting waiting outside 60"]
}

test "a price is carried when the only other change would rest on an estimate" {
  row = first_row(["lime fruit 10 10 -", "pear fruit 20 - 60"])
  expect prices(row) == "outside 10 10" and row[2].basis is :carried
}

test "an estimate isn't built on the last one, so its rounding isn't either" {
  row = first_row(["salt food 0.000001 - -", "rice food 10 14 19.6"])
  expect prices(row) == "outside 0.000001 0.000002"
}

test "a substitute takes over as the month closes" {
  overlap = first_row(["soap home 10 11>50 55"])
  expect prices(overlap) == "outside 11 55" and overlap[1].closing == amount("50")
  expect prices(first_row(["soap home 10 ->50 -", "mop home 10 12 18"])) == "outside 12 75"
}

test "an item is estimated in every allowed month, and in none after" {
  row = first_row(["lime fruit 10 - - - 99", "pear fruit 10 11 12 13 14"])
  expect prices(row) == "outside 11 12 13 retired" and row[3].closing is none
}

test "an item that leaves and joins again starts afresh" {
  expect prices(first_row(["lime fruit 10 -@0 - 30@1 -"])) == "outside 10 outside outside 30"
}

test "the largest price is kept exactly" {
  expect prices(first_row(["gold metal 9223372036854.775807 -"])) == "outside 9223372036854.775807"
}

test "an estimate that no price can hold is refused" {
  expect first_row(["salt food 0.000001 -", "rice food 10 1"]) fails EstimateOutOfRange {
    item: "salt",
    month: 1,
  }

  expect first_row(["salt food 9000000000000 -", "rice food 10 20"]) fails EstimateOutOfRange {
    item: "salt",
    month: 1,
  }
}

test "a hand estimate takes the place of any estimate or carried price, in season or out" {
  row = first_row([
    "lime fruit 10 {each("-", "~", "~99")}=24 15",
    each("pear fruit 10 12 12", "soap home 10 12 12", "soap home 10 - 12"),
  ])

  expect prices(row) == "outside 24 15" and row[1].basis is :hand_estimate
}

test "a hand estimate is ignored beside an in-season quote, and outside the basket" {
  expect prices(first_row(["lime fruit 10=9 11=9@0 -=9 12=9@1 -"]))
    == "outside 11 outside outside 12"
  expect prices(first_row(["mango fruit ~=9 -=9 -=9@2 10"])) == "waiting waiting waiting outside"
}

test "hand estimates neither put off a retirement nor end one" {
  expect prices(first_row(["lime fruit 10 -=11 -=12 -=13 -=14 -=15@1"]))
    == "outside 11 12 13 retired waiting"
}

test "after a hand estimate, the rules go on from the last quote and every trend since" {
  expect prices(first_row(["lime fruit 10 -=24 -"])) == "outside 24 10"
  expect prices(first_row(["lime fruit 10 -=24 -", "pear fruit 20 22 33"])) == "outside 24 16.5"
}

test "a hand estimate isn't evidence, at either end of a change" {
  expect prices(first_row(["lime fruit 10 - -", "pear fruit 20 -=30 60"])) == "outside 10 10"
}

test "a substitute is linked to the outgoing product's hand estimate" {
  row = first_row(["soap home 10 -=12>50 -"])
  expect prices(row) == "outside 12 50" and row[1].closing == amount("50")
}

test "an estimate that no price can hold isn't needed if there's one by hand" {
  expect prices(first_row(["salt food 0.000001 -=2", "rice food 10 1"])) == "outside 2"
}

fn new_levels(data: Survey, supplied: Rules) -> List<F64> {
  Older.aggregate(data, fill_ledger(data, supplied)).map(point => point.level)
}

test "if no product's price changes, no substitute, weight or retirement moves the index" (
  seed: u32,
) {
  expect new_levels(invented(seed, is_flat: true), invented_rules(seed)).all(it => it == 100.0)
}

test "how dear the substitutes are makes no difference to the index" (seed: u32) {
  data = invented(seed)
  var items = copy data.items
  for edit item in items {
    var scale = 1
    for edit seen in item.observations {
      if seen.quote is some(quote) { seen.quote = quote * scale }
      if seen.hand_estimate is some(price) { seen.hand_estimate = price * scale }
      if seen.substitute is some(first) {
        scale += 7
        seen.substitute = first * scale
      }
    }
  }

  dearer = new_levels(Survey { ..data, items }, invented_rules(seed))
  for month, level in new_levels(data, invented_rules(seed)) {
    expect (level / dearer[month] - 1.0).abs() < 1e-6  // Estimates are rounded to six places.
  }
}

test "a month's index is the same with or without the substitutes and weights that it brings" (
  seed: u32,
) {
  data = invented(seed)
  last = data.months.size - 1
  if last == 0 { return }
  var months = copy data.months, items = copy data.items
  months[last].has_new_weights = false
  for edit item in items {
    item.observations[last].substitute = none
    item.observations[last].weight = item.observations[last - 1].weight
  }

  expect new_levels(Survey { months, items }, invented_rules(seed))
    == new_levels(data, invented_rules(seed))
}

test "an item that's never quoted two months running sways no other item's price" (seed: u32) {
  data = invented(seed)
  words =
    List.filled_by(data.months.size, month => if month % 2 == 0 { "{month + 1}" } else { "-" })
  patchy = sketch(["patchy group0 {words.join(" ")}"]).items
  with_patchy = fill_ledger(Survey { ..data, items: data.items + patchy }, invented_rules(seed))
  expect with_patchy[..data.items.size] == fill_ledger(data, invented_rules(seed))
}

// A plain model of the new index. It keeps no base prices: each item has a share of the index,
// which grows with its price.
data Modeled {
  is_in: Bool = false,
  is_retired: Bool = false,
  run: Int = 0,
  price: F64 = 0.0,
  ruled_price: F64 = 0.0,  // What the price would be with no hand estimates.
  share: F64 = 0.0,
}

fn float(value: Price?) -> F64? { F64((try value).units) * 1e-6 }

fn modeled_ratio(data: Survey, supplied: Rules, state: [Modeled], item: Item, month: Int) -> F64 {
  is_in_season = item.observations[month].is_in_season
  for source in if is_in_season {
    supplied.estimate_missing_from
  } else {
    supplied.estimate_off_season_from
  } {
    var count = 0, product = 1.0, total = 0.0
    for at, peer in data.items {
      last = peer.observations[month - 1]
      this = peer.observations[month]
      if not state[at].is_in or not last.is_in_season or not this.is_in_season { continue }
      if source is :group and peer.group != item.group { continue }
      before = float(last.substitute else last.quote) else continue
      after = float(this.quote) else continue
      weight = float(last.weight) else panic("it's in the basket")
      count += 1
      product *= (after / before).pow(weight)
      total += weight
    }

    if count >= supplied.minimum_quotes { return product.pow(1.0 / total) }
  }

  1.0
}

fn modeled_levels(data: Survey, supplied: Rules) -> List<F64> {
  var state = List.filled(data.items.size, Modeled {}), levels = List<F64>(), level = 100.0
  for month, calendar in data.months {
    before = copy state
    for at, item in data.items {
      edit now = state[at]
      if not now.is_in { continue }
      seen = item.observations[month]
      quote = if seen.is_in_season { float(seen.quote) } else { none }
      ruled_price = quote else now.ruled_price * modeled_ratio(data, supplied, before, item, month)
      price = quote else float(seen.hand_estimate) else ruled_price
      now.share *= price / now.price
      now.price = float(seen.substitute) else price
      now.ruled_price = float(seen.substitute) else ruled_price
      if seen.is_in_season { now.run += 1 }
      if quote is not none or seen.substitute is not none { now.run = 0 }
    }

    if month > 0 {
      level *= state.sum(it => it.share) / before.sum(it => it.share)
    }

    levels.push(level)
    for at, item in data.items {
      edit now = state[at]
      seen = item.observations[month]
      if calendar.has_new_weights and seen.weight is not none { now.is_retired = false }
      if now.is_retired or now.run == supplied.allowed_missing_months {
        now = Modeled { is_retired: true }
      } else if float(seen.weight) is some(weight) {
        if not now.is_in {
          if not seen.is_in_season and not calendar.has_new_weights { continue }
          now.price = float(seen.substitute else seen.quote) else continue
          now.ruled_price = now.price
        }

        if calendar.has_new_weights or not now.is_in { now.share = weight }
        now.is_in = true
      } else {
        now = Modeled {}
      }
    }
  }

  levels
}

test "the new index matches a plain model" (seed: u32) {
  actual = new_levels(invented(seed), invented_rules(seed))
  for month, level in modeled_levels(invented(seed), invented_rules(seed)) {
    expect (level / actual[month] - 1.0).abs() < 1e-6  // The model doesn't round its estimates.
  }
}
