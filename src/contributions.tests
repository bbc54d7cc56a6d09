import random
import ./comparison
import ./sketch { sketch, usual_rules }

// Returns each group's contribution in the new method, from month `start` to the last.
fn contributed(lines: [Str], start: Size = 0) -> Text {
  both = comparison.compare(sketch(lines), usual_rules)
  exact = unrounded(both.new_series.points[start..], groups.list(both.survey))
  exact.map(points => points.to_fixed(3)).join(" ")
}

test "a contribution is carried across new weights, as a share of the index at the span's start" {
  lines = ["lime fruit 10 20@3 30", "soap home 10 10 12"]
  expect contributed(lines) == "106.250 7.500"
  expect contributed(lines, start: 1) == "37.500 5.000"
}

test "an item that has left or retired keeps what it added" {
  lime = each("lime fruit 10 12@0 50 50 50 50", "lime fruit 10 12 - - - 50")
  expect contributed([lime, "soap home 10 10 10 10 10 11"]) == "10.000 11.000"
}

fn rounded(exact: [F64], rate: Figure) -> Text {
  figures = round_to_rate(exact, rate) else return "none"
  figures.map(figure => figure.text()).join(" ")
}

test "contributions that add up are only rounded, with a half going away from zero" {
  expect rounded([1.0004, 2.0006], 3.001) == "1.000 2.001"
  expect rounded([0.0625, -0.0624999999999], 0) == "0.063 -0.063"
}

test "the one that rounding took furthest the other way moves first" {
  expect rounded([1.0003, 1.0004, 0.99955, 1.0003], 4.001) == "1.000 1.001 1.000 1.000"
  expect rounded([0.9997, 1.00045, 0.9996, 0.9997], 3.999) == "1.000 1.000 0.999 1.000"
  expect rounded([-1.0003, -1.0004], -2.001) == "-1.000 -1.001"
  expect rounded([0.0003, 0.00045, 0.0004, 0.00042], 0.002) == "0.000 0.001 0.000 0.001"
}

test "on a tie, to within a billionth of a point, the earlier group moves" {
  expect rounded([1.0004, 2.0004 + each(0.0, 0.9e-9)], 3.001) == "1.001 2.000"
  expect rounded([1.0004, 2.0004 + 1.1e-9], 3.001) == "1.000 2.001"
  expect rounded([0.0005, 0.0005, 0.0005, 0.0005], 0.002) == "0.000 0.000 0.001 0.001"
}

test "a group that added nothing doesn't take up a float's error" {
  expect rounded([0.0, 1e13], 10000000000000.001) == "0.000 10000000000000.001"
}

test "contributions that can't be made to add up aren't given" {
  expect rounded([0.0, 1.0], 1.002) == "none"
  expect rounded([each(1e16, F64.nan(), F64.infinity())], 1) == "none"
  expect rounded([9e15, 9e15], -100) == "none"
}

test "rounding matches whole-number arithmetic" (seed: u32) {
  // In ten-thousandths of a point, ties and halves are common.
  var rng = random.new(seed)
  parts = List.filled_by(1 + rng.below(30), _ => rng.below(60) - 20)
  rate = Figure.from_ratio(parts.sum(), 10000, :half_up) else panic("it's small")
  var expected = parts.map(part => part.sign() * ((part.abs() + 5) / 10))
  miss = rate.units - expected.sum()
  order = List
    .filled_by(parts.size, at => at)
    .sorted_by(at => (10 * expected[at] - parts[at]) * miss.sign())
  for at in order[..miss.abs()] { expected[at] += miss.sign() }

  expect round_to_rate(parts.map(part => F64(part) / 10000.0), rate)
    == expected.map(units => Figure.units(units))
}
