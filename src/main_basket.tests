// Runs the command on items that wait, join, leave, retire and return.
import server/scenarios
import ./command { Setup, monthly, sample_rules, stopped }

test "goods whose seasons share no month get a report" with scenarios {
  setup = Setup(
    items: "tortilla,g,\nmandarina,g,11 12 1 2\nmango,g,3 4 5",
    weights: "2025-01,tortilla,50\n2025-01,mandarina,25\n2025-01,mango,25",
    prices: monthly("tortilla", "20 22 22 22 24")
      + monthly("mandarina", "30 33 - - -")
      + monthly("mango", "- - 40 50 44"),
  )

  run = setup.run("--item mango")
  expect run.exit_code == 0 and run.stdout == """
    First difference: mandarina (g) in 2025-04
      old: 33 carried forward
      new: 35.548172 estimated from group
    The published series first differ in 2025-04.

    The two series, and the effect of mango (g)
    Month    Old index  New index     Gap  Effect  Old price         New price
    2025-01    100.000    100.000   0.000   0.000  waiting           waiting
    2025-02    110.000    110.000   0.000   0.000  waiting           waiting
    2025-03    110.000    110.000   0.000   0.000  joins the basket  joins the basket
    2025-04    116.395    118.568  +2.173   0.000  50 quoted         50 quoted
    2025-05    117.674    120.318  +2.644   0.000  44 quoted         44 quoted

    Items behind the gap of +2.644 in 2025-05
    Item       Group  First differs  Cause       Effect
    mandarina  g      2025-04        off-season  +2.643

    """
}

test "a good waits through an off-season quote, missing months and new weights" with scenarios {
  setup = Setup(
    items: "tortilla,g,\nmango,g,3 4 5 6 7",
    weights: "2025-01,tortilla,1\n2025-01,mango,1\n2025-04,tortilla,1\n2025-04,mango,3",
    prices: monthly("tortilla", "20 20 20 20 20 20 20") + monthly("mango", "- 90 - - - 40 50"),
    rules: sample_rules.replace(`months": 3`, `months": 1`),
  )

  run = setup.run("--item mango")
  expect run.exit_code == 0 and run.stdout == """
    No difference: both methods give every item the same price in every month.

    The two series, and the effect of mango (g)
    Month    Old index  New index    Gap  Effect  Old price         New price
    2025-01    100.000    100.000  0.000   0.000  waiting           waiting
    2025-02    100.000    100.000  0.000   0.000  waiting           waiting
    2025-03    100.000    100.000  0.000   0.000  waiting           waiting
    2025-04    100.000    100.000  0.000   0.000  waiting           waiting
    2025-05    100.000    100.000  0.000   0.000  waiting           waiting
    2025-06    100.000    100.000  0.000   0.000  joins the basket  joins the basket
    2025-07    118.750    118.750  0.000   0.000  50 quoted         50 quoted

    """
}

test "an item leaves and joins again, in a prices.csv that's laid out another way" with scenarios {
  var setup = Setup(
    items: "pan,Alimentos,\ngas,Hogar,",
    weights: "2025-01,pan,1\n2025-01,gas,1\n2025-02,pan,1\n2025-02,gas,0\n"
      + "2025-04,pan,1\n2025-04,gas,3",
    prices: "",
  )

  setup.write(
    "in/prices.csv",
    "price,note,product,month\r\n44,, gas ,2025-05\r\n40,, gas ,2025-04\r\n50,, gas ,2025-03\r\n"
      + "24,, gas ,2025-02\r\n20,, gas ,2025-01\r\n11,, pan ,2025-05\r\n11,, pan ,2025-04\r\n"
      + "11,, pan ,2025-03\r\n10,, pan ,2025-02\r\n10,, pan ,2025-01\r\n",
  )

  run = setup.run("--item gas")
  expect run.exit_code == 0 and run.stdout == """
    No difference: both methods give every item the same price in every month.

    The two series, and the effect of gas (Hogar)
    Month    Old index  New index    Gap  Effect  Old price         New price
    2025-01    100.000    100.000  0.000   0.000  joins the basket  joins the basket
    2025-02    110.000    110.000  0.000   0.000  24 quoted         24 quoted
    2025-03    121.000    121.000  0.000   0.000  -                 -
    2025-04    121.000    121.000  0.000   0.000  joins the basket  joins the basket
    2025-05    130.075    130.075  0.000   0.000  44 quoted         44 quoted

    """
}

test "a run of missing months goes on across an off-season, even one with a quote" with scenarios {
  setup = Setup(
    items: "pan,Alimentos,\nleche,Alimentos,\nmango,Frutas,1 2 5 6",
    weights: "2025-01,pan,1\n2025-01,leche,1\n2025-01,mango,2",
    prices: monthly("pan", "10 11 12 12 12 12")
      + monthly("leche", "10 11 12 12 12 12")
      + monthly("mango", "20 - - 50 - 30"),
    rules: `
      {"allowed_missing_months": 2, "minimum_quotes": 2,
      "estimate_missing_from": ["group", "basket"], "estimate_off_season_from": []}
      `,
  )

  run = setup.run()
  expect run.exit_code == 0 and run.stdout == """
    First difference: mango (Frutas) in 2025-02
      old: 20 carried forward
      new: 22 estimated from basket
    The published series first differ in 2025-02.

    The two series, and the effect of mango (Frutas)
    Month    Old index  New index      Gap   Effect  Old price           New price
    2025-01    100.000    100.000    0.000    0.000  joins the basket    joins the basket
    2025-02    105.000    110.000   +5.000   +5.000  20 carried forward  22 estimated from basket
    2025-03    110.000    115.000   +5.000   +5.000  20 carried forward  22 carried forward
    2025-04    185.000    115.000  -70.000  -70.000  50 quoted           22 carried forward
    2025-05    185.000    115.000  -70.000  -70.000  50 carried forward  22 estimated from basket
    2025-06    135.000    115.000  -20.000  -20.000  30 quoted           retired

    Items behind the gap of -20.000 in 2025-06
    Item   Group   First differs  Cause           Effect
    mango  Frutas  2025-02        missing quote  -20.000

    """
}

test "a long off-season retires an item in the old method alone" with scenarios {
  setup = Setup(
    items: "pan,Alimentos,\nmango,Frutas,1 8 9",
    weights: "2025-01,pan,1\n2025-01,mango,1",
    prices: monthly("pan", "10 10 10 10 10 10 10 10 11") + monthly("mango", "20 - - - - - - 24 30"),
  )

  run = setup.run()
  expect run.exit_code == 0 and run.stdout == """
    First difference: mango (Frutas) in 2025-08
      old: retired
      new: 24 quoted
    The published series first differ in 2025-08.

    The two series, and the effect of mango (Frutas)
    Month    Old index  New index      Gap   Effect  Old price           New price
    2025-01    100.000    100.000    0.000    0.000  joins the basket    joins the basket
    2025-02    100.000    100.000    0.000    0.000  20 carried forward  20 carried forward
    2025-03    100.000    100.000    0.000    0.000  20 carried forward  20 carried forward
    2025-04    100.000    100.000    0.000    0.000  20 carried forward  20 carried forward
    2025-05    100.000    100.000    0.000    0.000  20 carried forward  20 carried forward
    2025-06    100.000    100.000    0.000    0.000  20 carried forward  20 carried forward
    2025-07    100.000    100.000    0.000    0.000  20 carried forward  20 carried forward
    2025-08    100.000    110.000  +10.000  +10.000  retired             24 quoted
    2025-09    110.000    130.000  +20.000  +20.000  retired             30 quoted

    Items behind the gap of +20.000 in 2025-09
    Item   Group   First differs  Cause        Effect
    mango  Frutas  2025-08        retirement  +20.000

    """
}

test "a retirement that empties the basket stops the run" with scenarios {
  expect Setup("gas,Hogar,", "2025-01,gas,1", monthly("gas", "20 - - - 20")).run()
    == stopped(1, "the new index has no item left in its basket in 2025-05")
}

test "new weights bring back a retired item" with scenarios {
  setup = Setup(
    items: "tortilla,g,\ngas,g,",
    weights: "2025-01,tortilla,1\n2025-01,gas,1\n2025-06,tortilla,2\n2025-06,gas,8",
    prices: monthly("tortilla", "20 20 20 20 20 20 20 20") + monthly("gas", "10 - - - 10 10 20 20"),
  )

  run = setup.run()
  expect run.exit_code == 0 and run.stdout == """
    First difference: gas (g) in 2025-05
      old: 10 quoted
      new: retired
    The published series are the same, to three places.

    The two series, and the effect of gas (g)
    Month    Old index  New index    Gap  Effect  Old price           New price
    2025-01    100.000    100.000  0.000   0.000  joins the basket    joins the basket
    2025-02    100.000    100.000  0.000   0.000  10 carried forward  10 carried forward
    2025-03    100.000    100.000  0.000   0.000  10 carried forward  10 carried forward
    2025-04    100.000    100.000  0.000   0.000  10 carried forward  10 carried forward
    2025-05    100.000    100.000  0.000   0.000  10 quoted           retired
    2025-06    100.000    100.000  0.000   0.000  10 quoted           joins the basket
    2025-07    180.000    180.000  0.000   0.000  20 quoted           20 quoted
    2025-08    180.000    180.000  0.000   0.000  20 quoted           20 quoted

    Items behind the gap of 0.000 in 2025-08
    Item  Group  First differs  Cause       Effect
    gas   g      2025-05        retirement   0.000

    """
}

test "an item that's brought back with no price waits, here for a substitute" with scenarios {
  setup = Setup(
    items: "tortilla,g,\ngas,g,",
    weights: "2025-01,tortilla,1\n2025-01,gas,1\n2025-05,tortilla,1\n2025-05,gas,1",
    prices: monthly("tortilla", "20 20 20 20 20 24 24")
      + monthly("gas", "10 - - - - -")
      + "2025-06,gas lp,30\n2025-07,gas lp,33",
    substitutes: "2025-06,gas,gas lp",
  )

  run = setup.run()
  expect run.exit_code == 0 and run.stdout == """
    First difference: gas (g) in 2025-05
      old: 10 carried forward
      new: waiting
    The published series first differ in 2025-06.

    The two series, and the effect of gas (g)
    Month    Old index  New index      Gap   Effect  Old price              New price
    2025-01    100.000    100.000    0.000    0.000  joins the basket       joins the basket
    2025-02    100.000    100.000    0.000    0.000  10 carried forward     10 carried forward
    2025-03    100.000    100.000    0.000    0.000  10 carried forward     10 carried forward
    2025-04    100.000    100.000    0.000    0.000  10 carried forward     10 carried forward
    2025-05    100.000    100.000    0.000    0.000  10 carried forward     waiting
    2025-06    210.000    120.000  -90.000  -90.000  30 substitute's price  joins the basket
    2025-07    225.000    125.455  -99.545  -99.545  33 quoted              33 quoted

    Items behind the gap of -99.545 in 2025-07
    Item  Group  First differs  Cause        Effect
    gas   g      2025-05        retirement  -99.545

    """
}

test "weights from the month whose close retires an item don't bring it back" with scenarios {
  setup = Setup(
    items: "tortilla,g,\ngas,g,",
    weights: "2025-01,tortilla,1\n2025-01,gas,1\n2025-04,tortilla,1\n2025-04,gas,1",
    prices: monthly("tortilla", "20 20 20 20 20 20") + monthly("gas", "10 - - - 10 12"),
  )

  run = setup.run()
  expect run.exit_code == 0 and run.stdout == """
    First difference: gas (g) in 2025-05
      old: 10 quoted
      new: retired
    The published series first differ in 2025-06.

    The two series, and the effect of gas (g)
    Month    Old index  New index      Gap   Effect  Old price           New price
    2025-01    100.000    100.000    0.000    0.000  joins the basket    joins the basket
    2025-02    100.000    100.000    0.000    0.000  10 carried forward  10 carried forward
    2025-03    100.000    100.000    0.000    0.000  10 carried forward  10 carried forward
    2025-04    100.000    100.000    0.000    0.000  10 carried forward  10 carried forward
    2025-05    100.000    100.000    0.000    0.000  10 quoted           retired
    2025-06    110.000    100.000  -10.000  -10.000  12 quoted           retired

    Items behind the gap of -10.000 in 2025-06
    Item  Group  First differs  Cause        Effect
    gas   g      2025-05        retirement  -10.000

    """
}
