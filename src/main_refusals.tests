// Runs the command on input that it has to refuse.
import server/scenarios
import ./command { Setup, fruit, fruit_rules, monthly, stopped, usual_weights }

test "bad input exits with 2, and a series that can't be worked out with 1" with scenarios {
  expect fruit().run("--item fig") == stopped(2, "--item: fig isn't in items.csv")
  expect fruit().run_command("out rules") == stopped(2, "out/items.csv: no such file or folder")
  expect fruit(weight: 0).run()
    == stopped(1, "the old index has no item left in its basket in 2025-02")
}

test "rules that can't be followed are refused" with scenarios {
  (good, bad, message) = each(
    (": 3", ": 0", `"allowed_missing_months": must be at least 1`),
    (`"minimum_quotes": 1,`, "", `"minimum_quotes": is needed`),
    ("[]", `[], "extra": 1`, "line 2: the name at column 69 isn't allowed here"),
  )

  expect fruit(fruit_rules.replace(good, bad)).run() == stopped(2, "rules: {message}")
}

test "an optional file that can't be read isn't taken for an absent one" with scenarios {
  file = each("in/substitutes.csv", "in/estimates.csv")
  var setup = fruit()
  setup.write(file, [0xff])
  expect setup.run() == stopped(2, "{file}: it isn't UTF-8 text")
}

test "a lone substitute with no header is refused, and not lost" with scenarios {
  var setup = Setup(
    items: "pan,Alimentos,\nleche,Alimentos,\ngas,Gas,",
    weights: usual_weights(["2025-01"]),
    prices: monthly("pan", "10 10") + monthly("leche", "10 10") + monthly("gas", "20 40"),
  )

  expect setup.run().exit_code == 0
  setup.write("in/substitutes.csv", "2025-02,gas,gas2\n")
  expect setup.run() == stopped(2, "substitutes.csv: the header has no column named month")
}

test "a lone price with no header leaves the base month without a row" with scenarios {
  var setup = Setup(items: "gas,Hogar,", weights: "2025-01,gas,1", prices: "")
  setup.write("in/prices.csv", "2025-01,gas,20\n")
  expect setup.run() == stopped(2, "prices.csv: there's no row for 2025-01")
}

test "a slip in a group's name is refused, and doesn't split the group" with scenarios {
  slip = each("gas y luz", "Gas\u{a0}y luz")
  setup = Setup(
    items: "pan,Alimentos,\nleche,Gas y luz,\ngas,{slip},",
    weights: usual_weights(["2025-01"]),
    prices: monthly("pan", "10 10") + monthly("leche", "10 15") + monthly("gas", "20 -"),
  )

  expect setup.run() == stopped(
    2,
    "items.csv: the group \"{slip}\" differs from leche's \"Gas y luz\" "
      + "only in case, spaces or invisible characters, on line 4",
  )
}

test "an item whose weight is forgotten, or has a mistyped year, is refused" with scenarios {
  row = each("", "2052-01,luz,4")
  setup = Setup(
    items: "pan,Alimentos,\nleche,Alimentos,\ngas,Gas,\nluz,Alimentos,",
    weights: usual_weights(["2025-01"]) + row,
    prices: monthly("pan", "10 10")
      + monthly("leche", "10 10")
      + monthly("gas", "20 20")
      + monthly("luz", "10 20"),
  )

  expect setup.run()
    == stopped(2, "weights.csv: luz has no weight in or before 2025-02. To leave it out, give it 0")
}

test "a mistyped year is refused, and not taken for a missing quote" with scenarios {
  setup = Setup(
    items: "tortilla,g,\ngas,g,",
    weights: "2025-01,tortilla,1\n2025-01,gas,1",
    prices: monthly("tortilla", "20 21 22") + "2025-01,gas,10\n2025-03,gas,12\n2015-02,gas,11",
  )

  expect setup.run() == stopped(2, "prices.csv: there's no row for 2015-03")
}

test "a good that's newly weighted in season, with no price, is refused" with scenarios {
  setup = Setup(
    items: "tortilla,g,\nmandarina,g,11 12 1 2",
    weights: "2025-01,tortilla,1\n2025-01,mandarina,1",
    prices: monthly("tortilla", "20 21") + monthly("mandarina", "- 30"),
  )

  expect setup.run()
    == stopped(2, "prices.csv: mandarina needs a price in 2025-01, when it joins the basket")
}
