import ./sketch { sketch }

// Returns the month that the item is retired at the end of, counting the base month as 0.
fn retired_after(months: Str, allowed: AllowedMonths) -> Int? {
  history = sketch(["mango fruit {months}"]).items[0].observations
  standings(history, allowed)[1..].find(:retired)
}

test "an item is retired as the last allowed month closes" {
  expect retired_after("30 - - 31", 3) is none
  expect retired_after("30 - - - 31", 3) == 3
  expect retired_after("30 - 31", 1) == 1
  expect retired_after("30", 1) is none
}

test "a quote or a substitute ends the run" {
  expect retired_after("30 - - 31 - - -", 3) == 6
  expect retired_after("30 - - ->50 - -", 3) is none
}

test "the off-season neither adds to a run nor ends it" {
  expect retired_after("30 ~ ~ ~ ~ ~ ~ ~ ~ 31", 1) is none
  expect retired_after("30 - - ~ ~ ~ -", 3) == 6
  expect retired_after("30 - - ~ ~45 ~ -", 3) == 6
}

test "new weights don't restart a run, and months outside the basket aren't part of one" {
  expect retired_after("30 - -@7 -", 3) == 3
  expect retired_after("30 - -@0 - - 31@1 - -", 3) is none
}

test "a retired item stays retired when new weights list it" {
  history = sketch(["mango fruit 30 - 31@0 32@5 33"]).items[0].observations
  expect standings(history, 1)[2..].all(standing => standing is :retired)
}
