// Runs the command on items that wait, join, leave, retire and return.
import server/scenarios
import ./command { Setup, monthly, sample_rules }

test "goods whose seasons share no month get a report" with scenarios {
  setup = Setup(
    items: "tortilla,g,\nmandarina,g,11 12 1 2\nmango,g,3 4 5",
    weights: "2025-01,tortilla,50\n2025-01,mandarina,25\n2025-01,mango,25",
    prices: monthly("tortilla", "20 22 22 22 24")
      + monthly("mandarina", "30 33 - - -")
      + monthly("mango", "- - 40 50 44"),
  )

  run = setup.run("--item mango")
  expect run.exit_code == 0 and run.stdout == """
    First difference: mandarina (g) in 2025-04
      old: 33 carried forward
      new: 35.548172 estimated from group
    The published series first differ in 2025-04.

    The two series, and the effect of mango (g)
    Month    Old index  New index     Gap  Effect  Old price         New price
    2025-01    100.000    100.000   0.000   0.000  waiting           waiting
    2025-02    110.000    110.000   0.000   0.000  waiting           waiting
    2025-03    110.000    110.000   0.000   0.000  joins the basket  joins the basket
    2025-04    116.395    118.568  +2.173   0.000  50 quoted         50 quoted
    2025-05    117.674    120.318  +2.644   0.000  44 quoted         44 quoted

    Items behind the gap of +2.644 in 2025-05
    Item       Group  First differs  Cause       Effect
    mandarina  g      2025-04        off-season  +2.643

    """
}

test "a good waits through an off-season quote, missing months and new weights" with scenarios {
  setup = Setup(
    items: "tortilla,g,\nmango,g,3 4 5 6 7",
    weights: "2025-01,tortilla,1\n2025-01,mango,1\n2025-04,tortilla,1\n2025-04,mango,3",
    prices: monthly("tortilla", "20 20 20 20 20 20 20") + monthly("mango", "- 90 - - - 40 50"),
    rules: sample_rules.replace(`months": 3`, `months": 1`),
  )

  run = setup.run("--item mango")
  expect run.exit_code == 0 and run.stdout == """
    No difference: both methods give every item the same price in every month.

    The two series, and the effect of mango (g)
    Month    Old index  New index    Gap  Effect  Old price         New price
    2025-01    100.000    100.000  0.000   0.000  waiting           waiting
    2025-02    100.000    100.000  0.000   0.000  waiting           waiting
    2025-03    100.000    100.000  0.000   0.000  waiting           waiting
    2025-04    100.000    100.000  0.000   0.000  waiting           waiting
    2025-05    100.000    100.000  0.000   0.000  waiting           waiting
    2025-06    100.000    100.000  0.000   0.000  joins the basket  joins the basket
    2025-07    118.750    118.750  0.000   0.000  50 quoted         50 quoted

    """
}

test "new weights bring back a retired item" with scenarios {
  setup = Setup(
    items: "tortilla,g,\ngas,g,",
    weights: "2025-01,tortilla,1\n2025-01,gas,1\n2025-06,tortilla,2\n2025-06,gas,8",
    prices: monthly("tortilla", "20 20 20 20 20 20 20 20") + monthly("gas", "10 - - - 10 10 20 20"),
  )

  run = setup.run()
  expect run.exit_code == 0 and run.stdout == """
    First difference: gas (g) in 2025-05
      old: 10 quoted
      new: retired
    The published series are the same, to three places.

    The two series, and the effect of gas (g)
    Month    Old index  New index    Gap  Effect  Old price           New price
    2025-01    100.000    100.000  0.000   0.000  joins the basket    joins the basket
    2025-02    100.000    100.000  0.000   0.000  10 carried forward  10 carried forward
    2025-03    100.000    100.000  0.000   0.000  10 carried forward  10 carried forward
    2025-04    100.000    100.000  0.000   0.000  10 carried forward  10 carried forward
    2025-05    100.000    100.000  0.000   0.000  10 quoted           retired
    2025-06    100.000    100.000  0.000   0.000  10 quoted           joins the basket
    2025-07    180.000    180.000  0.000   0.000  20 quoted           20 quoted
    2025-08    180.000    180.000  0.000   0.000  20 quoted           20 quoted

    Items behind the gap of 0.000 in 2025-08
    Item  Group  First differs  Cause       Effect
    gas   g      2025-05        retirement   0.000

    """
}

test "an item that's brought back with no price waits, here for a substitute" with scenarios {
  setup = Setup(
    items: "tortilla,g,\ngas,g,",
    weights: "2025-01,tortilla,1\n2025-01,gas,1\n2025-05,tortilla,1\n2025-05,gas,1",
    prices: monthly("tortilla", "20 20 20 20 20 24 24")
      + monthly("gas", "10 - - - - -")
      + "2025-06,gas lp,30\n2025-07,gas lp,33",
    substitutes: "2025-06,gas,gas lp",
  )

  run = setup.run()
  expect run.exit_code == 0 and run.stdout == """
    First difference: gas (g) in 2025-05
      old: 10 carried forward
      new: waiting
    The published series first differ in 2025-06.

    The two series, and the effect of gas (g)
    Month    Old index  New index      Gap   Effect  Old price              New price
    2025-01    100.000    100.000    0.000    0.000  joins the basket       joins the basket
    2025-02    100.000    100.000    0.000    0.000  10 carried forward     10 carried forward
    2025-03    100.000    100.000    0.000    0.000  10 carried forward     10 carried forward
    2025-04    100.000    100.000    0.000    0.000  10 carried forward     10 carried forward
    2025-05    100.000    100.000    0.000    0.000  10 carried forward     waiting
    2025-06    210.000    120.000  -90.000  -90.000  30 substitute's price  joins the basket
    2025-07    225.000    125.455  -99.545  -99.545  33 quoted              33 quoted

    Items behind the gap of -99.545 in 2025-07
    Item  Group  First differs  Cause        Effect
    gas   g      2025-05        retirement  -99.545

    """
}

test "weights from the month whose close retires an item don't bring it back" with scenarios {
  setup = Setup(
    items: "tortilla,g,\ngas,g,",
    weights: "2025-01,tortilla,1\n2025-01,gas,1\n2025-04,tortilla,1\n2025-04,gas,1",
    prices: monthly("tortilla", "20 20 20 20 20 20") + monthly("gas", "10 - - - 10 12"),
  )

  run = setup.run()
  expect run.exit_code == 0 and run.stdout == """
    First difference: gas (g) in 2025-05
      old: 10 quoted
      new: retired
    The published series first differ in 2025-06.

    The two series, and the effect of gas (g)
    Month    Old index  New index      Gap   Effect  Old price           New price
    2025-01    100.000    100.000    0.000    0.000  joins the basket    joins the basket
    2025-02    100.000    100.000    0.000    0.000  10 carried forward  10 carried forward
    2025-03    100.000    100.000    0.000    0.000  10 carried forward  10 carried forward
    2025-04    100.000    100.000    0.000    0.000  10 carried forward  10 carried forward
    2025-05    100.000    100.000    0.000    0.000  10 quoted           retired
    2025-06    110.000    100.000  -10.000  -10.000  12 quoted           retired

    Items behind the gap of -10.000 in 2025-06
    Item  Group  First differs  Cause        Effect
    gas   g      2025-05        retirement  -10.000

    """
}
