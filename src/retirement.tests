import ./sketch { sketch }

// Returns the item's standing as each month ends.
fn closes(months: Str, allowed: AllowedMonths) -> List<Standing> {
  data = sketch(["mango fruit {months}"])
  copy standings(data.items[0].observations, data.months, allowed)[1..]
}

// Returns the month that the item is retired at the end of, counting the base month as 0.
fn retired_after(months: Str, allowed: AllowedMonths) -> Int? {
  closes(months, allowed).find(:retired)
}

test "an item is retired as the last allowed month closes" {
  expect retired_after("30 - - 31", 3) is none
  expect retired_after("30 - - - 31", 3) == 3
  expect retired_after("30 - 31", 1) == 1
  expect retired_after("30", 1) is none
}

test "a quote or a substitute ends the run" {
  expect retired_after("30 - - 31 - - -", 3) == 6
  expect retired_after("30 - - ->50 - -", 3) is none
}

test "the off-season neither adds to a run nor ends it" {
  expect retired_after("30 ~ ~ ~ ~ ~ ~ ~ ~ 31", 1) is none
  expect retired_after("30 - - ~ ~ ~ -", 3) == 6
  expect retired_after("30 - - ~ ~45 ~ -", 3) == 6
}

test "new weights don't restart a run, and months outside the basket aren't part of one" {
  expect retired_after("30 - -@7 -", 3) == 3
  expect retired_after("30 - -@0 - - 31@1 - -", 3) is none
}

test "a quote, a substitute or a weight of 0 brings nothing back" {
  expect closes("30 {each("-", "-@5")} 31 ->50 51@0 52", 1)[1..]
    .all(standing => standing is :retired)
}

test "a later weight brings an item back with any price, or else lets it wait" {
  expect closes("30 - 31@0 32@5 33", 1)[2..] == [:retired, :followed(0), :followed(0)]
  expect closes("30 - {each("31", "~31", "->50")}@1", 1)[2] == :followed(0)
  expect closes("30 - {each("-", "~")}@1 - ~31 32", 1)[2..]
    == [:waiting, :waiting, :waiting, :followed(0)]
  expect closes("30 - -@1 -@0 31", 1)[2..] == [:waiting, :outside, :outside]
}

test "each time that an item returns, it's allowed a whole run" {
  stay: List<Standing> = [:followed(0), :followed(1), :retired]
  expect closes("30 - - 31@1 - - -@1 32 - -", 2) == stay + stay + [:waiting] + stay
}

test "an item waits for an in-season quote or a substitute, and counts no missing months" {
  expect closes("~ ~90 - {each("40", "->40")} -", 2)
    == [:waiting, :waiting, :waiting, :followed(0), :followed(1)]
}

test "later weights end a wait with a 0, or with any price" {
  expect closes("~ {each("~", "-")}@2", 1) == [:waiting, :waiting]
  expect closes("~ {each("~40", "40", "->40")}@2", 1) == [:waiting, :followed(0)]
  expect closes("~ 40@0 41", 1) == [:waiting, :outside, :outside]
}
