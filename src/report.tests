import ./sketch { invented, invented_rules, sketch, usual_rules }

fn report_on(lines: [Str], traced: Size? = none) -> Text {
  write(comparison.compare(sketch(lines), usual_rules), traced)
}

const shop: List<Str> = [
  "soap home  10@1 10 10>20 20",
  "lime fruit 10@1 -  13    14",
  "pear fruit 10@2 12 12    12",
]

test "the report names the first item, its group and its effect on later months" {
  expect report_on(shop) == """
    First difference: lime (fruit) in 2025-02
      old: 10 carried forward
      new: 12 estimated from group
    The published series first differ in 2025-02.

    The two series, and the effect of lime (fruit)
    Month    Old index  New index      Gap  Effect  Old price           New price
    2025-01    100.000    100.000    0.000   0.000  joins the basket    joins the basket
    2025-02    110.000    115.000   +5.000  +5.000  10 carried forward  12 estimated from group
    2025-03    142.500    117.500  -25.000   0.000  13 quoted           13 quoted
    2025-04    145.000    120.000  -25.000   0.000  14 quoted           14 quoted

    Items behind the gap of -25.000 in 2025-04
    Item  Group  First differs  Cause           Effect
    lime  fruit  2025-02        missing quote    0.000
    soap  home   2025-03        substitute     -25.000

    """
}

test "another item can be traced" {
  expect report_on(shop, 0)
    .contains("-25.000  -25.000  20 substitute's price  10 quoted, linked to 20\n")
}

test "series that agree are still shown" {
  expect report_on(["soap home 10 11"]) == """
    No difference: both methods give every item the same price in every month.

    The two series
    Month    Old index  New index    Gap
    2025-01    100.000    100.000  0.000
    2025-02    110.000    110.000  0.000

    """
}

test "items that tie are all named, even if their effects cancel" {
  text = report_on(["soap home 10 10>12", "mop home 10 10>8"])
  expect text.contains("Also in that month: mop (home)\nThe published series are the same")
}

test "seasons and retirements are named as causes" {
  expect report_on(["mango fruit 10 ~", "soap home 10 11"]).contains("  off-season  ")
  expect report_on(["lime fruit 10 - - - -", "soap home 10 10 10 10 11"]).contains("  retirement  ")
}

test "retirement is the cause even if the item returns at once" {
  text = report_on([
    "lime fruit 10 - - - {each("10", "-", "~", "->20")}@1 10",
    "soap home 10 10 10 10 10 10",
  ])
  expect text.contains("2025-05        retirement  ")
}

test "a weight of 0 ends a wait in its own month" {
  text = report_on(["mango fruit ~ 10@0 11", "soap home 10 10 10"], 0)
  expect text.lines().last_items(3).map(line => line.words().list()[5..].join(" "))
    == ["waiting waiting", "- -", "- -"]
}

test "an item is traced from before it joins until the old method has retired it" {
  text = report_on(["mango fruit -@0 10@1 ~ ~ ~ ~ ~ ~ 12", "soap home {"10 ".repeat(9)}"])
  lines = text.lines().map(line => line.words().list().join(" "))
  expect lines.has(
    each(
      "2025-01 100.000 100.000 0.000 0.000 - -",
      "2025-08 100.000 100.000 0.000 0.000 10 carried forward 10 estimated from basket",
      "2025-09 100.000 110.000 +10.000 +10.000 retired 12 quoted",
      "mango fruit 2025-09 retirement +10.000",
    )
  )
}

test "a name can't send codes to the terminal" {
  expect not report_on(["so\u{1b}ap ho\u{1b}me 10 10>12"]).contains("\u{1b}")
}

test "any survey can be reported" (seed: u32) {
  text = write(comparison.compare(invented(seed), invented_rules(seed)), none)
  expect not text.contains("NaN") and not text.contains("-0.000")
}

test "the report names just the items that a month-by-month search finds first" (seed: u32) {
  both = comparison.compare(invented(seed), invented_rules(seed))
  var expected = List<Text>()
  for month, calendar in both.survey.months {
    for at, item in both.survey.items {
      if both.old_series.ledger[at][month].price == both.new_series.ledger[at][month].price {
        continue
      }

      name = "{item.name} ({item.group})"
      if expected.is_empty() {
        expected = [
          "First difference: {name} in {calendar.date}",
          "The two series, and the effect of {name}",
        ]
      } else {
        expected.insert(expected.size - 1, "Also in that month: {name}")
      }
    }

    if not expected.is_empty() { break }
  }

  expect write(both, none).lines().filter(line => line.has('(')).join("\n") == expected.join("\n")
}

test "an effect that falls halfway between two figures is rounded away from zero" {
  // The soap's effect is exactly -0.0625 throughout.
  text = report_on(["soap home 40 40>40.05 40.05", "mop home 40 46 43"])
  expect text.lines().filter(line => line.starts_with("2025-")).map(line => line.words().list()[4])
    == ["0.000", "-0.063", "-0.063"]
}
