import ./rules { Rules }
import ./sketch { first_months, invented, invented_rules, sketch }

const supplied = Rules {
  allowed_missing_months: 3,
  minimum_quotes: 2,
  estimate_missing_from: [:group, :basket],
  estimate_off_season_from: [:group, :basket],
}

fn bulletin_on(lines: [Str], month: Size) -> Text {
  write(comparison.compare(sketch(lines), supplied), month)
}

test "a substitute parts the annual rates, and not a later month's" {
  lines = [
    "tortilla Alimentos 20@40 25 25 25    30 30 30@25 30 30 30 30 30 30 33",
    "jabon    Hogar     10@40 10 10 10>15 15 15 15@25 15 15 15 15 15 15 18",
    "frijol   Alimentos 40@20 40 40 40    40 40 40@50 40 40 50 50 50 50 50",
  ]

  expect bulletin_on(lines, 13) == """
    Monthly inflation, 2026-01 to 2026-02
    Group      Old index  New index  Old rate  New rate  Old contribution  New contribution  Effect
    Alimentos    160.000    160.000    +2.857    +2.857            +2.222            +2.222   0.000
    Hogar        180.000    120.000   +20.000   +20.000            +4.445            +4.445   0.000
    All items    168.000    144.000    +6.667    +6.667            +6.667            +6.667   0.000

    Items behind the monthly gap of 0.000
    Item        Group  Effect
    All others          0.000

    Annual inflation, 2025-02 to 2026-02
    Group      Old index  New index  Old rate  New rate  Old contribution  New contribution   Effect
    Alimentos    160.000    160.000   +37.143   +37.143           +28.182           +25.454    0.000
    Hogar        180.000    120.000   +80.000   +20.000           +24.545            +5.455  -21.818
    All items    168.000    144.000   +52.727   +30.909           +52.727           +30.909  -21.818

    Items behind the annual gap of -21.818
    Item        Group   Effect
    jabon       Hogar  -21.818
    All others           0.000

    """
}

test "of three tied groups the first is moved, and never one whose prices stood still" {
  lines = [
    "luz Vivienda 10@3 10",
    "pan Alimentos 10 11",
    "gas Hogar 10 11",
    "taxi Transporte 10 11",
  ]

  expect bulletin_on(lines, 1) == """
    Monthly inflation, 2025-01 to 2025-02
    Group       Old index  New index  Old rate  New rate  Old contribution  New contribution  Effect
    Vivienda      100.000    100.000     0.000     0.000             0.000             0.000   0.000
    Alimentos     110.000    110.000   +10.000   +10.000            +1.666            +1.666   0.000
    Hogar         110.000    110.000   +10.000   +10.000            +1.667            +1.667   0.000
    Transporte    110.000    110.000   +10.000   +10.000            +1.667            +1.667   0.000
    All items     105.000    105.000    +5.000    +5.000            +5.000            +5.000   0.000

    Items behind the monthly gap of 0.000
    Item        Group  Effect
    All others          0.000

    No annual inflation: the index begins in 2025-01.

    """
}

const comings_and_goings: List<Str> = [
  "pan   Alimentos 10@50 10 10 10 12 12 12@50 12 12 12 12 12 12",
  "gas   Hogar     10@30 12 -  -  -  20 20@30 20 20 20 20 20 25",
  "mango Frutas    ~@20  ~  ~  ~  ~  ~  ~@20  30 33 33 33 33 ~",
]

test "a group whose items are retired or waiting has no index or rate" {
  expect bulletin_on(comings_and_goings, 5) == """
    Monthly inflation, 2025-05 to 2025-06
    Group      Old index  New index  Old rate  New rate  Old contribution  New contribution   Effect
    Alimentos    120.000    120.000     0.000     0.000             0.000             0.000    0.000
    Hogar        200.000          -   +66.667         -           +25.000             0.000  -25.000
    Frutas             -          -         -         -             0.000             0.000    0.000
    All items    150.000    120.000   +25.000     0.000           +25.000             0.000  -25.000

    Items behind the monthly gap of -25.000
    Item        Group   Effect
    gas         Hogar  -25.000
    All others           0.000

    No annual inflation: the index begins in 2025-01.

    """
}

test "a year can start in the base month, and a group that was empty in it still contributes" {
  expect bulletin_on(comings_and_goings, 12) == """
    Monthly inflation, 2025-12 to 2026-01
    Group      Old index  New index  Old rate  New rate  Old contribution  New contribution  Effect
    Alimentos    120.000    120.000     0.000     0.000             0.000             0.000   0.000
    Hogar        250.000    150.000   +25.000   +25.000            +7.353            +7.353   0.000
    Frutas       110.000    119.601     0.000    +8.728             0.000            +1.882  +1.883
    All items    164.250    133.704    +7.353    +9.235            +7.353            +9.235  +1.882

    Items behind the monthly gap of +1.882
    Item        Group   Effect
    mango       Frutas  +1.883
    All others           0.000

    Annual inflation, 2025-01 to 2026-01
    Group      Old index  New index  Old rate  New rate  Old contribution  New contribution   Effect
    Alimentos    120.000    120.000   +20.000   +20.000           +12.500           +12.500    0.000
    Hogar        250.000    150.000  +150.000         -           +48.750           +16.500  -32.850
    Frutas       110.000    119.601         -         -            +3.000            +4.704   +2.304
    All items    164.250    133.704   +64.250   +33.704           +64.250           +33.704  -30.546

    Items behind the annual gap of -30.546
    Item        Group    Effect
    gas         Hogar   -32.850
    mango       Frutas   +2.304
    All others            0.000

    """
}

test "a year can't start the month before the base" {
  expect bulletin_on(comings_and_goings, 11)
    .ends_with("\n\nNo annual inflation: the index begins in 2025-01.\n")
}

test "five items are named, and the rest are summed" {
  lines = [
    "pan    Alimentos 10@30 11      12",
    "leche  Alimentos 10@30 11      12",
    "arroz  Alimentos 10@2  -       12",
    "frijol Alimentos 10@5  -       12",
    "huevo  Alimentos 10@5  -       12",
    "pollo  Alimentos 10@9  -       12",
    "sal    Alimentos 10@1  -       12",
    "aceite Alimentos 10@3  -       12",
    "jabon  Hogar     10@15 10>10.4 10.4",
  ]

  expect bulletin_on(lines, 1) == """
    Monthly inflation, 2025-01 to 2025-02
    Group      Old index  New index  Old rate  New rate  Old contribution  New contribution  Effect
    Alimentos    107.059    110.000    +7.059   +10.000            +6.000            +8.500  +2.500
    Hogar        104.000    100.000    +4.000     0.000            +0.600             0.000  -0.600
    All items    106.600    108.500    +6.600    +8.500            +6.600            +8.500  +1.900

    Items behind the monthly gap of +1.900
    Item        Group      Effect
    pollo       Alimentos  +0.900
    jabon       Hogar      -0.600
    frijol      Alimentos  +0.500
    huevo       Alimentos  +0.500
    aceite      Alimentos  +0.300
    All others             +0.300

    No annual inflation: the index begins in 2025-01.

    """
}

test "a name can't send codes to the terminal" {
  expect not bulletin_on(["so\u{1b}ap ho\u{1b}me 10 10>12"], 1).contains("\u{1b}")
}

test "any month has a bulletin, and later months don't revise it" (seed: u32) {
  data = invented(seed)
  both = comparison.compare(data, invented_rules(seed))
  for month in 1..data.months.size {
    so_far = first_months(data, month + 1)
    text = write(both, month)
    expect text == write(comparison.compare(so_far, invented_rules(seed)), month)
    expect not text.contains("-0.000") and not text.contains("+0.000")
  }
}
