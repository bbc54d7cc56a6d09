// Runs the command for its report. The main_*.tests files have the other end-to-end tests.
import server/scenarios
import ./command { Setup, fruit, fruit_rules, linked_gap, monthly, sample_rules, usual_weights }

test "the help mentions estimates.csv" with scenarios {
  expect Setup {}.run_command("--help").stdout.contains("estimates.csv")
}

test "a folder needs no substitutes.csv, and any item can be traced" with scenarios {
  run = fruit().run()
  expect run.exit_code == 0 and run.stdout.starts_with("First difference: lime (fruit) in 2025-02")
  expect fruit().run("--item pear").stdout.contains("the effect of pear (fruit)")
}

test "the supplied rules decide the new series" with scenarios {
  expect fruit(fruit_rules.replace(`["group"]`, "[]")).run().stdout.starts_with("No difference")
}

test "an unbroken history before the base month is accepted, and not used" with scenarios {
  setup = Setup(
    items: "tortilla,g,\ngas,g,",
    weights: "2025-01,tortilla,1\n2025-01,gas,1",
    prices: monthly("tortilla", "20 21")
      + monthly("gas", "10 11")
      + "2024-11,gas,7\n2024-12,tortilla,",
  )

  run = setup.run()
  expect run.exit_code == 0 and run.stdout == """
    No difference: both methods give every item the same price in every month.

    The two series
    Month    Old index  New index    Gap
    2025-01    100.000    100.000  0.000
    2025-02    107.500    107.500  0.000

    """
}

test "of two items that first differ in one month, the earlier is traced" with scenarios {
  setup = Setup(
    items: "pan,Alimentos,\nleche,Alimentos,\nluz,Hogar,\ngas,Hogar,\nhuevo,Alimentos,",
    weights: "2025-01,pan,1\n2025-01,leche,1\n2025-01,luz,1\n2025-01,gas,1\n2025-01,huevo,1",
    prices: monthly("pan", "10 14.4")
      + monthly("leche", "10 10")
      + monthly("luz", "10 9.6")
      + monthly("gas", "20 -")
      + monthly("huevo", "10 -"),
  )

  run = setup.run()
  expect run.exit_code == 0 and run.stdout == """
    First difference: gas (Hogar) in 2025-02
      old: 20 carried forward
      new: 22.279626 estimated from basket
    Also in that month: huevo (Alimentos)
    The published series first differ in 2025-02.

    The two series, and the effect of gas (Hogar)
    Month    Old index  New index     Gap  Effect  Old price           New price
    2025-01    100.000    100.000   0.000   0.000  joins the basket    joins the basket
    2025-02    108.000    114.280  +6.280  +2.280  20 carried forward  22.279626 estimated from basket

    Items behind the gap of +6.280 in 2025-02
    Item   Group      First differs  Cause          Effect
    gas    Hogar      2025-02        missing quote  +2.280
    huevo  Alimentos  2025-02        missing quote  +4.000

    """
}

test "a quote that returns after an estimate isn't evidence for another item" with scenarios {
  setup = Setup(
    items: "pan,Alimentos,\nleche,Alimentos,\nhuevo,Alimentos,",
    weights: "2025-01,pan,1\n2025-01,leche,1\n2025-01,huevo,2",
    prices: monthly("pan", "10 10 11") + monthly("leche", "10 - 20") + monthly("huevo", "10 10 -"),
    rules: sample_rules.replace(`quotes": 2`, `quotes": 1`),
  )

  run = setup.run("--item huevo")
  expect run.exit_code == 0 and run.stdout == """
    First difference: huevo (Alimentos) in 2025-03
      old: 10 carried forward
      new: 11 estimated from group
    The published series first differ in 2025-03.

    The two series, and the effect of huevo (Alimentos)
    Month    Old index  New index     Gap  Effect  Old price           New price
    2025-01    100.000    100.000   0.000   0.000  joins the basket    joins the basket
    2025-02    100.000    100.000   0.000   0.000  10 quoted           10 quoted
    2025-03    127.500    132.500  +5.000  +5.000  10 carried forward  11 estimated from group

    Items behind the gap of +5.000 in 2025-03
    Item   Group      First differs  Cause          Effect
    huevo  Alimentos  2025-03        missing quote  +5.000

    """
}

test "an index and an effect that fall on a half are rounded away from zero" with scenarios {
  setup = Setup(
    items: "pan,Alimentos,\njabon,Hogar,",
    weights: "2025-01,pan,1\n2025-01,jabon,1",
    prices: monthly("pan", "10 10") + monthly("jabon", "40 40") + monthly("jabon2", "- 40.05"),
    substitutes: "2025-02,jabon,jabon2",
  )

  run = setup.run()
  expect run.exit_code == 0 and run.stdout == """
    First difference: jabon (Hogar) in 2025-02
      old: 40.05 substitute's price
      new: 40 quoted, linked to 40.05
    The published series first differ in 2025-02.

    The two series, and the effect of jabon (Hogar)
    Month    Old index  New index     Gap  Effect  Old price                 New price
    2025-01    100.000    100.000   0.000   0.000  joins the basket          joins the basket
    2025-02    100.063    100.000  -0.063  -0.063  40.05 substitute's price  40 quoted, linked to 40.05

    Items behind the gap of -0.063 in 2025-02
    Item   Group  First differs  Cause       Effect
    jabon  Hogar  2025-02        substitute  -0.063

    """
}

test "an item that retires takes no part of an effect that weights have settled" with scenarios {
  run = linked_gap().run()
  expect run.exit_code == 0 and run.stdout == """
    First difference: leche (Alimentos) in 2025-02
      old: 20 substitute's price
      new: 10 quoted, linked to 20
    The published series first differ in 2025-02.

    The two series, and the effect of leche (Alimentos)
    Month    Old index  New index      Gap   Effect  Old price              New price
    2025-01    100.000    100.000    0.000    0.000  joins the basket       joins the basket
    2025-02    125.000    100.000  -25.000  -25.000  20 substitute's price  10 quoted, linked to 20
    2025-03    137.500    120.000  -17.500  -27.500  24 quoted              24 quoted
    2025-04    137.500    120.000  -17.500  -27.500  24 quoted              24 quoted
    2025-05    137.500    120.000  -17.500  -27.500  24 quoted              24 quoted
    2025-06    150.000    120.000  -30.000  -30.000  24 quoted              24 quoted

    Items behind the gap of -30.000 in 2025-06
    Item   Group      First differs  Cause           Effect
    leche  Alimentos  2025-02        substitute     -30.000
    gas    Alimentos  2025-03        missing quote    0.000

    """
}

test "a settled effect grows as the old index does, whichever index is higher" with scenarios {
  setup = Setup(
    items: "pan,Alimentos,\nleche,Alimentos,\ngas,Gas,",
    weights: usual_weights(["2025-01", "2025-02", "2025-04"]),
    prices: monthly("pan", "10 10 10 12 12")
      + monthly("leche", "10 10")
      + monthly("leche2", "- 5 5 6 6")
      + monthly("gas", "20 20 20")
      + monthly("gas2", "- - 40 40 60"),
    substitutes: "2025-02,leche,leche2\n2025-03,gas,gas2",
  )

  run = setup.run()
  expect run.exit_code == 0 and run.stdout == """
    First difference: leche (Alimentos) in 2025-02
      old: 5 substitute's price
      new: 10 quoted, linked to 5
    The published series first differ in 2025-02.

    The two series, and the effect of leche (Alimentos)
    Month    Old index  New index      Gap   Effect  Old price             New price
    2025-01    100.000    100.000    0.000    0.000  joins the basket      joins the basket
    2025-02     87.500    100.000  +12.500  +12.500  5 substitute's price  10 quoted, linked to 5
    2025-03    131.250    100.000  -31.250  +18.750  5 quoted              5 quoted
    2025-04    140.000    110.000  -30.000  +20.000  6 quoted              6 quoted
    2025-05    175.000    137.500  -37.500  +25.000  6 quoted              6 quoted

    Items behind the gap of -37.500 in 2025-05
    Item   Group      First differs  Cause        Effect
    leche  Alimentos  2025-02        substitute  +25.000
    gas    Gas        2025-03        substitute  -62.500

    """
}
