// Runs the command with --bulletin.
import server/scenarios
import ./command { Setup, fruit, linked_gap, monthly, stopped }

test "a bulletin is printed in place of the report" with scenarios {
  setup = Setup(
    items: "tortilla,Alimentos,\nfrijol,Alimentos,\nhuevo,Alimentos,\ngas,Hogar,\njabon,Hogar,",
    weights: "2025-01,tortilla,30\n2025-01,frijol,10\n2025-01,huevo,20\n"
      + "2025-01,gas,30\n2025-01,jabon,10",
    prices: monthly("tortilla", "20 22 24")
      + monthly("frijol", "40 44 44")
      + monthly("huevo", "50 - 60")
      + monthly("gas", "10 10 10")
      + monthly("jabon", "30 36 36"),
  )

  run = setup.run("--bulletin 2025-02")
  expect run.exit_code == 0 and run.stdout == """
    Monthly inflation, 2025-01 to 2025-02
    Group      Old index  New index  Old rate  New rate  Old contribution  New contribution  Effect
    Alimentos    106.667    110.000    +6.667   +10.000            +4.000            +6.000  +2.000
    Hogar        105.000    105.000    +5.000    +5.000            +2.000            +2.000   0.000
    All items    106.000    108.000    +6.000    +8.000            +6.000            +8.000  +2.000

    Items behind the monthly gap of +2.000
    Item        Group      Effect
    huevo       Alimentos  +2.000
    All others              0.000

    No annual inflation: the index begins in 2025-01.

    """
}

test "a bulletin gives nothing to an item whose effect was settled before it" with scenarios {
  run = linked_gap().run("--bulletin 2025-06")
  expect run.exit_code == 0 and run.stdout == """
    Monthly inflation, 2025-05 to 2025-06
    Group      Old index  New index  Old rate  New rate  Old contribution  New contribution  Effect
    Alimentos    150.000    120.000    +9.091     0.000            +9.091             0.000  -9.091
    All items    150.000    120.000    +9.091     0.000            +9.091             0.000  -9.091

    Items behind the monthly gap of -9.091
    Item        Group      Effect
    gas         Alimentos  -9.091
    All others              0.000

    No annual inflation: the index begins in 2025-01.

    """
}

test "a bulletin's month has to be after the base month, and may be the last" with scenarios {
  (value, problem) = each(
    ("enero", "isn't a month, such as 2025-03"),
    ("2025-2", "isn't a month, such as 2025-03"),
    ("2025-13", "isn't a month, such as 2025-03"),
    ("2025-02-01", "isn't a month, such as 2025-03"),
    ("2024-12", "isn't after the base month, 2025-01"),
    ("2025-01", "isn't after the base month, 2025-01"),
    ("2025-03", "is after the last month, 2025-02"),
  )

  expect fruit().run("--bulletin {value}") == stopped(2, "--bulletin: {value} {problem}")
  expect fruit().run("--bulletin 2025-02").exit_code == 0
}

test "a bulletin can't trace an item" with scenarios {
  expect fruit().run("--bulletin 2025-02 --item lime")
    == stopped(2, "--bulletin and --item can't be used together")
}

test "input that gives no report fails a bulletin alike, even over a later month" with scenarios {
  (weights, exit_code) = each(("2025-03,fig,1", 2), ("2025-03,lime,0", 1))
  setup = Setup("lime,fruit,", "2025-01,lime,1\n{weights}", monthly("lime", "10 11 12 13"))
  run = setup.run()
  expect run.exit_code == exit_code and setup.run("--bulletin 2025-02") == run
}

test "a bulletin that can't be worked out exits with 1" with scenarios {
  prices = monthly("gold", "1000000000 0.000001 1000000000")
  expect Setup("gold,metal,", "2025-01,gold,1", prices).run("--bulletin 2025-03")
    == stopped(1, "a figure in the bulletin is too small or too large")
}
