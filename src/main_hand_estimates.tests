// Runs the command with an estimates.csv.
import server/scenarios
import ./command { Setup, monthly, stopped, usual_weights }

// Three months in which only gas may lack a quote.
fn gas_survey(estimates: Str?, prices: Str = "20 - 25") -> Setup {
  Setup(
    items: "pan,Alimentos,\nleche,Alimentos,\ngas,Hogar,",
    weights: usual_weights(["2025-01"]),
    prices: monthly("pan", "10 11 11") + monthly("leche", "20 22 22") + monthly("gas", prices),
    estimates: estimates,
  )
}

test "a missing quote is filled in by hand" with scenarios {
  run = gas_survey(estimates: "2025-02,gas,24").run()
  expect run.exit_code == 0 and run.stdout == """
    First difference: gas (Hogar) in 2025-02
      old: 20 carried forward
      new: 24 estimated by hand
    The published series first differ in 2025-02.

    The two series, and the effect of gas (Hogar)
    Month    Old index  New index      Gap   Effect  Old price           New price
    2025-01    100.000    100.000    0.000    0.000  joins the basket    joins the basket
    2025-02    105.000    115.000  +10.000  +10.000  20 carried forward  24 estimated by hand
    2025-03    117.500    117.500    0.000    0.000  25 quoted           25 quoted

    Items behind the gap of 0.000 in 2025-03
    Item  Group  First differs  Cause          Effect
    gas   Hogar  2025-02        missing quote   0.000

    """
}

test "an off-season is filled in by hand, even over a quote" with scenarios {
  setup = Setup(
    items: "pan,Alimentos,\nmango,Frutas,1 4 5",
    weights: "2025-01,pan,1\n2025-01,mango,1",
    prices: monthly("pan", "10 10 10 10") + monthly("mango", "40 90 - 44"),
    estimates: "2025-02,mango,42.5\n2025-03,mango,38",
  )

  run = setup.run()
  expect run.exit_code == 0 and run.stdout == """
    First difference: mango (Frutas) in 2025-02
      old: 90 quoted
      new: 42.5 estimated by hand
    The published series first differ in 2025-02.

    The two series, and the effect of mango (Frutas)
    Month    Old index  New index      Gap   Effect  Old price           New price
    2025-01    100.000    100.000    0.000    0.000  joins the basket    joins the basket
    2025-02    162.500    103.125  -59.375  -59.375  90 quoted           42.5 estimated by hand
    2025-03    162.500     97.500  -65.000  -65.000  90 carried forward  38 estimated by hand
    2025-04    105.000    105.000    0.000    0.000  44 quoted           44 quoted

    Items behind the gap of 0.000 in 2025-04
    Item   Group   First differs  Cause       Effect
    mango  Frutas  2025-02        off-season   0.000

    """
}

test "a bulletin takes up a hand estimate like any other price" with scenarios {
  run = gas_survey(estimates: "2025-02,gas,24").run("--bulletin 2025-02")
  expect run.exit_code == 0 and run.stdout == """
    Monthly inflation, 2025-01 to 2025-02
    Group      Old index  New index  Old rate  New rate  Old contribution  New contribution   Effect
    Alimentos    110.000    110.000   +10.000   +10.000            +5.000            +5.000    0.000
    Hogar        100.000    120.000     0.000   +20.000             0.000           +10.000  +10.000
    All items    105.000    115.000    +5.000   +15.000            +5.000           +15.000  +10.000

    Items behind the monthly gap of +10.000
    Item        Group   Effect
    gas         Hogar  +10.000
    All others           0.000

    No annual inflation: the index begins in 2025-01.

    """
}

test "a late quote wins over a hand estimate" with scenarios {
  run = gas_survey(estimates: "2025-01,gas,19\n2025-02,gas,24", prices: "20 23 25")
    .run("--item gas")
  expect run.exit_code == 0 and run.stdout == """
    No difference: both methods give every item the same price in every month.

    The two series, and the effect of gas (Hogar)
    Month    Old index  New index    Gap  Effect  Old price         New price
    2025-01    100.000    100.000  0.000   0.000  joins the basket  joins the basket
    2025-02    112.500    112.500  0.000   0.000  23 quoted         23 quoted
    2025-03    117.500    117.500  0.000   0.000  25 quoted         25 quoted

    """
}

test "a replaced product's hand estimate is ignored" with scenarios {
  setup = Setup(
    items: "pan,Alimentos,\njabon,Hogar,",
    weights: "2025-01,pan,1\n2025-01,jabon,1",
    prices: monthly("pan", "10 10 10 10")
      + monthly("jabon", "20 20 - -")
      + "2025-02,jabon grande,30\n2025-03,jabon grande,30",
    substitutes: "2025-02,jabon,jabon grande",
    estimates: "2025-04,jabon,21\n2025-04,jabon grande,33",
  )

  run = setup.run()
  expect run.exit_code == 0 and run.stdout == """
    First difference: jabon (Hogar) in 2025-02
      old: 30 substitute's price
      new: 20 quoted, linked to 30
    The published series first differ in 2025-02.

    The two series, and the effect of jabon (Hogar)
    Month    Old index  New index      Gap   Effect  Old price              New price
    2025-01    100.000    100.000    0.000    0.000  joins the basket       joins the basket
    2025-02    125.000    100.000  -25.000  -25.000  30 substitute's price  20 quoted, linked to 30
    2025-03    125.000    100.000  -25.000  -25.000  30 quoted              30 quoted
    2025-04    125.000    105.000  -20.000  -20.000  30 carried forward     33 estimated by hand

    Items behind the gap of -20.000 in 2025-04
    Item   Group  First differs  Cause        Effect
    jabon  Hogar  2025-02        substitute  -20.000

    """
}

test "stray estimates that lose nothing, a weight of 0 and an accent are accepted" with scenarios {
  setup = Setup(
    items: "pan,Alimentos,\nleche,Alimentos,\ngas,Energía,\nluz,Energia,",
    weights: usual_weights(["2025-01"]) + "2025-01,luz,0",
    prices: monthly("pan", "10 10 10 10")
      + monthly("leche", "10 10 10 10")
      + monthly("gas", "20 20")
      + monthly("gas2", "- 20 22 -")
      + monthly("luz", "10 20 20 20"),
    substitutes: "2025-02,gas,gas2",
    estimates: "2025-03,gas,30\n2025-04,gas,30\n2025-04,gas2,24",
  )

  run = setup.run()
  expect run.exit_code == 0 and run.stdout == """
    First difference: gas (Energía) in 2025-04
      old: 22 carried forward
      new: 24 estimated by hand
    The published series first differ in 2025-04.

    The two series, and the effect of gas (Energía)
    Month    Old index  New index     Gap  Effect  Old price              New price
    2025-01    100.000    100.000   0.000   0.000  joins the basket       joins the basket
    2025-02    100.000    100.000   0.000   0.000  20 substitute's price  20 quoted
    2025-03    105.000    105.000   0.000   0.000  22 quoted              22 quoted
    2025-04    105.000    110.000  +5.000  +5.000  22 carried forward     24 estimated by hand

    Items behind the gap of +5.000 in 2025-04
    Item  Group    First differs  Cause          Effect
    gas   Energía  2025-04        missing quote  +5.000

    """
}

test "an estimates.csv with only its header changes nothing" with scenarios {
  without = gas_survey(estimates: none).run()
  expect without.exit_code == 0 and gas_survey(estimates: "").run() == without
}

test "a bad estimates.csv exits with 2" with scenarios {
  (rows, message) = each(
    ("2025-02,gaz,24", "gaz isn't in items.csv or substitutes.csv, on line 2"),
    ("2025-02,gas,24\n2025-02,gas,24", "gas has two estimates in 2025-02, on line 3"),
    ("2026-02,gas,24", "2026-02 is outside the index, on line 2"),
  )

  expect gas_survey(estimates: rows).run() == stopped(2, "estimates.csv: {message}")
}

test "a hand estimate under the item's name is refused once it has a substitute" with scenarios {
  setup = Setup(
    items: "pan,Alimentos,\nleche,Alimentos,\ngas,Gas,",
    weights: usual_weights(["2025-01"]),
    prices: monthly("pan", "10 10 10 10")
      + monthly("leche", "10 10 10 10")
      + monthly("gas", "20 20")
      + monthly("gas2", "- 20 20 -"),
    substitutes: "2025-02,gas,gas2",
    estimates: "2025-04,gas,24",
  )

  expect setup.run() == stopped(
    2,
    "estimates.csv: gas has an estimate in 2025-04, but its item follows gas2 as that month begins",
  )
}
