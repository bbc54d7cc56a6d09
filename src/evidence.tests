import ./sketch { sketch }

// Describes the trend that a fruit would follow in the last month.
fn last_trend(lines: [Str], sources: [Source] = [:group], minimum: QuoteCount = 1) -> Text {
  data = sketch(lines)
  standings = data.items.map(item => retirement.standings(item.observations, data.months, 2))
  evidence = gather(data.items, standings, data.months.size - 1)
  trend = evidence.trend("fruit", sources, minimum) else return "none"
  "{trend.source.name} {trend.log_change.exp().to_fixed(3)}"
}

test "a trend is the weighted geometric mean, by the weights that the month began with" {
  expect last_trend(["lime fruit 10 20", "pear fruit 10 5"]) == "group 1.000"
  expect last_trend(["lime fruit 10@1 80@9", "pear fruit 10@2 10@1"]) == "group 2.000"
}

test "a change needs an in-season quote at both ends" {
  months = each("10 10 -", "10 - 30", "10 ~20 30", "10 10 ~30", "10 10 ->30")
  expect last_trend(["lime fruit {months}"]) == "none"
}

test "an item that's retired or outside the basket gives no evidence" {
  expect last_trend(["lime fruit 10 - - 10 20"]) == "none"
  expect last_trend(["lime fruit 10@0 20@1"]) == "none"
}

test "an item that returns gives evidence from the next month" {
  expect last_trend(["lime fruit 10 - - 10 20@1"]) == "none"
  expect last_trend(["lime fruit 10 - - 10@1 20"]) == "group 2.000"
}

test "a substitute is only compared with itself" {
  expect last_trend(["lime fruit 10 11>50"]) == "group 1.100"
  expect last_trend(["lime fruit 10 11>50 60"]) == "group 1.200"
}

test "the first source with enough quotes is used" {
  lines = ["lime fruit 10 40", "soap home 10 10"]
  expect last_trend(lines, [:group, :basket], 1) == "group 4.000"
  expect last_trend(lines, [:basket, :group], 1) == "basket 2.000"
  expect last_trend(lines, [:group, :basket], 2) == "basket 2.000"
  expect last_trend(lines, [:group, :basket], 3) == "none"
  expect last_trend(lines, [], 1) == "none"
  expect last_trend(["soap home 10 11"], [:group, :basket], 1) == "basket 1.100"
}
