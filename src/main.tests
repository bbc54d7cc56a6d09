// These tests run the real main on a simulated machine.
import server/scenarios
import ./command {
  Setup, fruit, fruit_rules, linked_gap, monthly, sample_rules, stopped, usual_weights,
}

test "a folder needs no substitutes.csv, and any item can be traced" with scenarios {
  run = fruit().run()
  expect run.exit_code == 0 and run.stdout.starts_with("First difference: lime (fruit) in 2025-02")
  expect fruit().run("--item pear").stdout.contains("the effect of pear (fruit)")
}

test "an optional file that can't be read isn't taken for an absent one" with scenarios {
  file = each("in/substitutes.csv", "in/estimates.csv")
  var setup = fruit()
  setup.write(file, [0xff])
  expect setup.run() == stopped(2, "{file}: it isn't UTF-8 text")
}

test "the supplied rules decide the new series" with scenarios {
  expect fruit(fruit_rules.replace(`["group"]`, "[]")).run().stdout.starts_with("No difference")
}

test "rules that can't be followed are refused" with scenarios {
  (good, bad, message) = each(
    (": 3", ": 0", `"allowed_missing_months": must be at least 1`),
    (`"minimum_quotes": 1,`, "", `"minimum_quotes": is needed`),
    ("[]", `[], "extra": 1`, "line 2: the name at column 69 isn't allowed here"),
  )

  expect fruit(fruit_rules.replace(good, bad)).run() == stopped(2, "rules: {message}")
}

test "bad input exits with 2, and a series that can't be worked out with 1" with scenarios {
  expect fruit().run("--item fig") == stopped(2, "--item: fig isn't in items.csv")
  expect fruit().run_command("out rules") == stopped(2, "out/items.csv: no such file or folder")
  expect fruit(weight: 0).run()
    == stopped(1, "the old index has no item left in its basket in 2025-02")
}

test "a mistyped year is refused, and not taken for a missing quote" with scenarios {
  setup = Setup(
    items: "tortilla,g,\ngas,g,",
    weights: "2025-01,tortilla,1\n2025-01,gas,1",
    prices: monthly("tortilla", "20 21 22") + "2025-01,gas,10\n2025-03,gas,12\n2015-02,gas,11",
  )

  expect setup.run() == stopped(2, "prices.csv: there's no row for 2015-03")
}

test "an unbroken history before the base month is accepted, and not used" with scenarios {
  setup = Setup(
    items: "tortilla,g,\ngas,g,",
    weights: "2025-01,tortilla,1\n2025-01,gas,1",
    prices: monthly("tortilla", "20 21")
      + monthly("gas", "10 11")
      + "2024-11,gas,7\n2024-12,tortilla,",
  )

  run = setup.run()
  expect run.exit_code == 0 and run.stdout == """
    No difference: both methods give every item the same price in every month.

    The two series
    Month    Old index  New index    Gap
    2025-01    100.000    100.000  0.000
    2025-02    107.500    107.500  0.000

    """
}

test "goods whose seasons share no month get a report" with scenarios {
  setup = Setup(
    items: "tortilla,g,\nmandarina,g,11 12 1 2\nmango,g,3 4 5",
    weights: "2025-01,tortilla,50\n2025-01,mandarina,25\n2025-01,mango,25",
    prices: monthly("tortilla", "20 22 22 22 24")
      + monthly("mandarina", "30 33 - - -")
      + monthly("mango", "- - 40 50 44"),
  )

  run = setup.run("--item mango")
  expect run.exit_code == 0 and run.stdout == """
    First difference: mandarina (g) in 2025-04
      old: 33 carried forward
      new: 35.548172 estimated from group
    The published series first differ in 2025-04.

    The two series, and the effect of mango (g)
    Month    Old index  New index     Gap  Effect  Old price         New price
    2025-01    100.000    100.000   0.000   0.000  waiting           waiting
    2025-02    110.000    110.000   0.000   0.000  waiting           waiting
    2025-03    110.000    110.000   0.000   0.000  joins the basket  joins the basket
    2025-04    116.395    118.568  +2.173   0.000  50 quoted         50 quoted
    2025-05    117.674    120.318  +2.644   0.000  44 quoted         44 quoted

    Items behind the gap of +2.644 in 2025-05
    Item       Group  First differs  Cause       Effect
    mandarina  g      2025-04        off-season  +2.643

    """
}

test "a good waits through an off-season quote, missing months and new weights" with scenarios {
  setup = Setup(
    items: "tortilla,g,\nmango,g,3 4 5 6 7",
    weights: "2025-01,tortilla,1\n2025-01,mango,1\n2025-04,tortilla,1\n2025-04,mango,3",
    prices: monthly("tortilla", "20 20 20 20 20 20 20") + monthly("mango", "- 90 - - - 40 50"),
    rules: sample_rules.replace(`months": 3`, `months": 1`),
  )

  run = setup.run("--item mango")
  expect run.exit_code == 0 and run.stdout == """
    No difference: both methods give every item the same price in every month.

    The two series, and the effect of mango (g)
    Month    Old index  New index    Gap  Effect  Old price         New price
    2025-01    100.000    100.000  0.000   0.000  waiting           waiting
    2025-02    100.000    100.000  0.000   0.000  waiting           waiting
    2025-03    100.000    100.000  0.000   0.000  waiting           waiting
    2025-04    100.000    100.000  0.000   0.000  waiting           waiting
    2025-05    100.000    100.000  0.000   0.000  waiting           waiting
    2025-06    100.000    100.000  0.000   0.000  joins the basket  joins the basket
    2025-07    118.750    118.750  0.000   0.000  50 quoted         50 quoted

    """
}

test "a good that's newly weighted in season, with no price, is refused" with scenarios {
  setup = Setup(
    items: "tortilla,g,\nmandarina,g,11 12 1 2",
    weights: "2025-01,tortilla,1\n2025-01,mandarina,1",
    prices: monthly("tortilla", "20 21") + monthly("mandarina", "- 30"),
  )

  expect setup.run()
    == stopped(2, "prices.csv: mandarina needs a price in 2025-01, when it joins the basket")
}

test "new weights bring back a retired item" with scenarios {
  setup = Setup(
    items: "tortilla,g,\ngas,g,",
    weights: "2025-01,tortilla,1\n2025-01,gas,1\n2025-06,tortilla,2\n2025-06,gas,8",
    prices: monthly("tortilla", "20 20 20 20 20 20 20 20") + monthly("gas", "10 - - - 10 10 20 20"),
  )

  run = setup.run()
  expect run.exit_code == 0 and run.stdout == """
    First difference: gas (g) in 2025-05
      old: 10 quoted
      new: retired
    The published series are the same, to three places.

    The two series, and the effect of gas (g)
    Month    Old index  New index    Gap  Effect  Old price           New price
    2025-01    100.000    100.000  0.000   0.000  joins the basket    joins the basket
    2025-02    100.000    100.000  0.000   0.000  10 carried forward  10 carried forward
    2025-03    100.000    100.000  0.000   0.000  10 carried forward  10 carried forward
    2025-04    100.000    100.000  0.000   0.000  10 carried forward  10 carried forward
    2025-05    100.000    100.000  0.000   0.000  10 quoted           retired
    2025-06    100.000    100.000  0.000   0.000  10 quoted           joins the basket
    2025-07    180.000    180.000  0.000   0.000  20 quoted           20 quoted
    2025-08    180.000    180.000  0.000   0.000  20 quoted           20 quoted

    Items behind the gap of 0.000 in 2025-08
    Item  Group  First differs  Cause       Effect
    gas   g      2025-05        retirement   0.000

    """
}

test "an item that's brought back with no price waits, here for a substitute" with scenarios {
  setup = Setup(
    items: "tortilla,g,\ngas,g,",
    weights: "2025-01,tortilla,1\n2025-01,gas,1\n2025-05,tortilla,1\n2025-05,gas,1",
    prices: monthly("tortilla", "20 20 20 20 20 24 24")
      + monthly("gas", "10 - - - - -")
      + "2025-06,gas lp,30\n2025-07,gas lp,33",
    substitutes: "2025-06,gas,gas lp",
  )

  run = setup.run()
  expect run.exit_code == 0 and run.stdout == """
    First difference: gas (g) in 2025-05
      old: 10 carried forward
      new: waiting
    The published series first differ in 2025-06.

    The two series, and the effect of gas (g)
    Month    Old index  New index      Gap   Effect  Old price              New price
    2025-01    100.000    100.000    0.000    0.000  joins the basket       joins the basket
    2025-02    100.000    100.000    0.000    0.000  10 carried forward     10 carried forward
    2025-03    100.000    100.000    0.000    0.000  10 carried forward     10 carried forward
    2025-04    100.000    100.000    0.000    0.000  10 carried forward     10 carried forward
    2025-05    100.000    100.000    0.000    0.000  10 carried forward     waiting
    2025-06    210.000    120.000  -90.000  -90.000  30 substitute's price  joins the basket
    2025-07    225.000    125.455  -99.545  -99.545  33 quoted              33 quoted

    Items behind the gap of -99.545 in 2025-07
    Item  Group  First differs  Cause        Effect
    gas   g      2025-05        retirement  -99.545

    """
}

test "weights from the month whose close retires an item don't bring it back" with scenarios {
  setup = Setup(
    items: "tortilla,g,\ngas,g,",
    weights: "2025-01,tortilla,1\n2025-01,gas,1\n2025-04,tortilla,1\n2025-04,gas,1",
    prices: monthly("tortilla", "20 20 20 20 20 20") + monthly("gas", "10 - - - 10 12"),
  )

  run = setup.run()
  expect run.exit_code == 0 and run.stdout == """
    First difference: gas (g) in 2025-05
      old: 10 quoted
      new: retired
    The published series first differ in 2025-06.

    The two series, and the effect of gas (g)
    Month    Old index  New index      Gap   Effect  Old price           New price
    2025-01    100.000    100.000    0.000    0.000  joins the basket    joins the basket
    2025-02    100.000    100.000    0.000    0.000  10 carried forward  10 carried forward
    2025-03    100.000    100.000    0.000    0.000  10 carried forward  10 carried forward
    2025-04    100.000    100.000    0.000    0.000  10 carried forward  10 carried forward
    2025-05    100.000    100.000    0.000    0.000  10 quoted           retired
    2025-06    110.000    100.000  -10.000  -10.000  12 quoted           retired

    Items behind the gap of -10.000 in 2025-06
    Item  Group  First differs  Cause        Effect
    gas   g      2025-05        retirement  -10.000

    """
}

test "a bulletin is printed in place of the report" with scenarios {
  setup = Setup(
    items: "tortilla,Alimentos,\nfrijol,Alimentos,\nhuevo,Alimentos,\ngas,Hogar,\njabon,Hogar,",
    weights: "2025-01,tortilla,30\n2025-01,frijol,10\n2025-01,huevo,20\n"
      + "2025-01,gas,30\n2025-01,jabon,10",
    prices: monthly("tortilla", "20 22 24")
      + monthly("frijol", "40 44 44")
      + monthly("huevo", "50 - 60")
      + monthly("gas", "10 10 10")
      + monthly("jabon", "30 36 36"),
  )

  run = setup.run("--bulletin 2025-02")
  expect run.exit_code == 0 and run.stdout == """
    Monthly inflation, 2025-01 to 2025-02
    Group      Old index  New index  Old rate  New rate  Old contribution  New contribution  Effect
    Alimentos    106.667    110.000    +6.667   +10.000            +4.000            +6.000  +2.000
    Hogar        105.000    105.000    +5.000    +5.000            +2.000            +2.000   0.000
    All items    106.000    108.000    +6.000    +8.000            +6.000            +8.000  +2.000

    Items behind the monthly gap of +2.000
    Item        Group      Effect
    huevo       Alimentos  +2.000
    All others              0.000

    No annual inflation: the index begins in 2025-01.

    """
}

test "a bulletin's month has to be after the base month, and may be the last" with scenarios {
  (value, problem) = each(
    ("enero", "isn't a month, such as 2025-03"),
    ("2025-2", "isn't a month, such as 2025-03"),
    ("2025-13", "isn't a month, such as 2025-03"),
    ("2025-02-01", "isn't a month, such as 2025-03"),
    ("2024-12", "isn't after the base month, 2025-01"),
    ("2025-01", "isn't after the base month, 2025-01"),
    ("2025-03", "is after the last month, 2025-02"),
  )

  expect fruit().run("--bulletin {value}") == stopped(2, "--bulletin: {value} {problem}")
  expect fruit().run("--bulletin 2025-02").exit_code == 0
}

test "a bulletin can't trace an item" with scenarios {
  expect fruit().run("--bulletin 2025-02 --item lime")
    == stopped(2, "--bulletin and --item can't be used together")
}

test "input that gives no report fails a bulletin alike, even over a later month" with scenarios {
  (weights, exit_code) = each(("2025-03,fig,1", 2), ("2025-03,lime,0", 1))
  setup = Setup("lime,fruit,", "2025-01,lime,1\n{weights}", monthly("lime", "10 11 12 13"))
  run = setup.run()
  expect run.exit_code == exit_code and setup.run("--bulletin 2025-02") == run
}

test "a bulletin that can't be worked out exits with 1" with scenarios {
  prices = monthly("gold", "1000000000 0.000001 1000000000")
  expect Setup("gold,metal,", "2025-01,gold,1", prices).run("--bulletin 2025-03")
    == stopped(1, "a figure in the bulletin is too small or too large")
}

test "the help mentions estimates.csv" with scenarios {
  expect Setup {}.run_command("--help").stdout.contains("estimates.csv")
}

test "an item that retires takes no part of an effect that weights have settled" with scenarios {
  run = linked_gap().run()
  expect run.exit_code == 0 and run.stdout == """
    First difference: leche (Alimentos) in 2025-02
      old: 20 substitute's price
      new: 10 quoted, linked to 20
    The published series first differ in 2025-02.

    The two series, and the effect of leche (Alimentos)
    Month    Old index  New index      Gap   Effect  Old price              New price
    2025-01    100.000    100.000    0.000    0.000  joins the basket       joins the basket
    2025-02    125.000    100.000  -25.000  -25.000  20 substitute's price  10 quoted, linked to 20
    2025-03    137.500    120.000  -17.500  -27.500  24 quoted              24 quoted
    2025-04    137.500    120.000  -17.500  -27.500  24 quoted              24 quoted
    2025-05    137.500    120.000  -17.500  -27.500  24 quoted              24 quoted
    2025-06    150.000    120.000  -30.000  -30.000  24 quoted              24 quoted

    Items behind the gap of -30.000 in 2025-06
    Item   Group      First differs  Cause           Effect
    leche  Alimentos  2025-02        substitute     -30.000
    gas    Alimentos  2025-03        missing quote    0.000

    """
}

test "a bulletin gives nothing to an item whose effect was settled before it" with scenarios {
  run = linked_gap().run("--bulletin 2025-06")
  expect run.exit_code == 0 and run.stdout == """
    Monthly inflation, 2025-05 to 2025-06
    Group      Old index  New index  Old rate  New rate  Old contribution  New contribution  Effect
    Alimentos    150.000    120.000    +9.091     0.000            +9.091             0.000  -9.091
    All items    150.000    120.000    +9.091     0.000            +9.091             0.000  -9.091

    Items behind the monthly gap of -9.091
    Item        Group      Effect
    gas         Alimentos  -9.091
    All others              0.000

    No annual inflation: the index begins in 2025-01.

    """
}

test "a settled effect grows as the old index does, whichever index is higher" with scenarios {
  setup = Setup(
    items: "pan,Alimentos,\nleche,Alimentos,\ngas,Gas,",
    weights: usual_weights(["2025-01", "2025-02", "2025-04"]),
    prices: monthly("pan", "10 10 10 12 12")
      + monthly("leche", "10 10")
      + monthly("leche2", "- 5 5 6 6")
      + monthly("gas", "20 20 20")
      + monthly("gas2", "- - 40 40 60"),
    substitutes: "2025-02,leche,leche2\n2025-03,gas,gas2",
  )

  run = setup.run()
  expect run.exit_code == 0 and run.stdout == """
    First difference: leche (Alimentos) in 2025-02
      old: 5 substitute's price
      new: 10 quoted, linked to 5
    The published series first differ in 2025-02.

    The two series, and the effect of leche (Alimentos)
    Month    Old index  New index      Gap   Effect  Old price             New price
    2025-01    100.000    100.000    0.000    0.000  joins the basket      joins the basket
    2025-02     87.500    100.000  +12.500  +12.500  5 substitute's price  10 quoted, linked to 5
    2025-03    131.250    100.000  -31.250  +18.750  5 quoted              5 quoted
    2025-04    140.000    110.000  -30.000  +20.000  6 quoted              6 quoted
    2025-05    175.000    137.500  -37.500  +25.000  6 quoted              6 quoted

    Items behind the gap of -37.500 in 2025-05
    Item   Group      First differs  Cause        Effect
    leche  Alimentos  2025-02        substitute  +25.000
    gas    Gas        2025-03        substitute  -62.500

    """
}

test "an item whose weight is forgotten, or has a mistyped year, is refused" with scenarios {
  row = each("", "2052-01,luz,4")
  setup = Setup(
    items: "pan,Alimentos,\nleche,Alimentos,\ngas,Gas,\nluz,Alimentos,",
    weights: usual_weights(["2025-01"]) + row,
    prices: monthly("pan", "10 10")
      + monthly("leche", "10 10")
      + monthly("gas", "20 20")
      + monthly("luz", "10 20"),
  )

  expect setup.run()
    == stopped(2, "weights.csv: luz has no weight in or before 2025-02. To leave it out, give it 0")
}

test "a slip in a group's name is refused, and doesn't split the group" with scenarios {
  slip = each("gas y luz", "Gas\u{a0}y luz")
  setup = Setup(
    items: "pan,Alimentos,\nleche,Gas y luz,\ngas,{slip},",
    weights: usual_weights(["2025-01"]),
    prices: monthly("pan", "10 10") + monthly("leche", "10 15") + monthly("gas", "20 -"),
  )

  expect setup.run() == stopped(
    2,
    "items.csv: the group \"{slip}\" differs from leche's \"Gas y luz\" "
      + "only in case, spaces or invisible characters, on line 4",
  )
}

test "a lone substitute with no header is refused, and not lost" with scenarios {
  var setup = Setup(
    items: "pan,Alimentos,\nleche,Alimentos,\ngas,Gas,",
    weights: usual_weights(["2025-01"]),
    prices: monthly("pan", "10 10") + monthly("leche", "10 10") + monthly("gas", "20 40"),
  )

  expect setup.run().exit_code == 0
  setup.write("in/substitutes.csv", "2025-02,gas,gas2\n")
  expect setup.run() == stopped(2, "substitutes.csv: the header has no column named month")
}
