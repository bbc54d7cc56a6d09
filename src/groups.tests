import ./comparison
import ./sketch { group_only_rules, invented, invented_rules, sketch, usual_rules }

// Returns the first group's old and new index after the base month. An empty month's is in
// parentheses.
fn indexes(lines: [Str]) -> List<Text> {
  both = comparison.compare(sketch(lines), usual_rules)
  [both.old_series, both.new_series].map(method => {
    readings = list(both.survey)[0].index(method, both.survey.months.size - 1)
    readings[1..]
      .map(reading => {
        level = reading.level.to_fixed(3).without_trailing_zeros()
        if reading.is_empty { "({level})" } else { "{level}" }
      })
      .join(" ")
  })
}

test "groups come in order of first appearance, even if they're never weighted" {
  expect list(sketch(["soap home 10", "taxi travel -@0", "lime fruit 10", "mop home 10"])) == [
    Group { name: "home", items: [0, 3] },
    Group { name: "travel", items: [1] },
    Group { name: "fruit", items: [2] },
  ]
}

test "a group moves by its own items' weighted values, with each method's prices" {
  expect indexes(["lime fruit 10@1 - 14", "soap home 10 30 50", "pear fruit 10@3 12 12"])
    == ["115 125", "120 125"]
}

test "a substitute moves a group's old index and not its new one" {
  expect indexes(["soap home 10 10>20 22", "lime fruit 10 11 12"]) == ["200 220", "100 110"]
}

test "an empty group stands still, and later goes on from there" {
  soap = "soap home 10 11 12 13 14"
  expect indexes(["lime fruit 10 12@0 30 50@2 55", soap])[each(0, 1)] == "120 (120) (120) 132"
  expect indexes(["lime fruit ~ ~ 30 33 36", soap])[each(0, 1)] == "(100) (100) 110 120"
}

test "a group is empty only in the method that has retired its items" {
  expect indexes(["lime fruit 10 12 - - - 20@1 25", "soap home {"10 ".repeat(7)}"])
    == ["120 120 120 120 200 250", "120 120 120 120 (120) 150"]
}

test "a group whose value has dwindled to a float's last digits is refused" {
  dwindling = "9000000000000@0.000001 " + "0.000001>9000000000000 ".repeat(15) + "0.000001"
  expect indexes(["gold metal {dwindling}", "soap home {"10 ".repeat(17)}"]) fails OutOfRange {}
}

test "only its own prices move a group's index" (seed: u32) {
  // Weights change, and items join, leave, return and are replaced. Only other groups' prices move.
  flat = invented(seed, is_flat: true)
  var items = copy flat.items
  for edit item in items {
    if item.group == "group0" { continue }
    for month, edit seen in item.observations {
      if seen.quote is some(quote) { seen.quote = quote * (1 + month) }
    }
  }

  both = comparison.compare(Survey { ..flat, items }, group_only_rules(seed))
  last = flat.months.size - 1
  for group in list(both.survey).filter(group => group.name == "group0") {
    expect group.index(both.new_series, last).all(reading => reading.level == 100.0)
    if group.items.all(item => items[item].observations.all(seen => seen.substitute is none)) {
      expect group.index(both.old_series, last).all(reading => reading.level == 100.0)
    }
  }
}

test "a group of all the items moves as the older module's whole index does" (seed: u32) {
  both = comparison.compare(invented(seed), invented_rules(seed))
  whole = Group { name: "all", items: List.filled_by(both.survey.items.size, item => item) }
  for method in [both.old_series, both.new_series] {
    for month, reading in whole.index(method, method.points.size - 1) {
      expect (reading.level / method.points[month].level - 1.0).abs() < 1e-12
    }
  }
}
