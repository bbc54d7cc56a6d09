// What each group adds to an index's rate, and how those figures are made to add up to it.
import ./figure { Figure, to_figure }
import ./groups { Group }
import ./older { Point }

// Groups that rounding moved to within this many points of each other are tied.
const tie = 1e-9

// Returns the points that each group's items added after the first of these months, as a percentage
// of the index in that month.
pub fn unrounded(span: [Point], listed: [Group]) -> List<F64> {
  var added = List.filled(listed.size, 0.0)
  for month in 1..span.size {
    opening = span[month].opening_total()
    for at, group in listed {
      rise = group.items.sum(item => span[month].values[item].rise())
      added[at] += span[month - 1].level * (rise / opening)
    }
  }

  added.map(points => 100.0 * points / span[0].level)
}

// Rounds the contributions, and moves as many as it takes to meet the rate, by 0.001 each. Returns
// none if that can't be done, as when they're too large for a float to hold three places.
pub fn round_to_rate(exact: [F64], rate: Figure) -> List<Figure>? {
  // They add up to the rate, and a group that added nothing is given nothing.
  claim if result is some(printed) { printed.size == exact.size and printed.sum() == rate }
  claim if result is some(printed) {
    every at, figure in printed {
      if exact[at] == 0.0 { figure == 0 }
    }
  }

  // None is more than 0.001 from its own rounding.
  claim if result is some(printed) {
    every at, figure in printed {
      round(exact[at]) is some(own) and -1 <= figure.units - own.units <= 1
    }
  }

  var figures = List<Figure>()
  for done, points in exact {
    invariant figures.size == done and every at in 0..done { round(exact[at]) == figures[at] }

    figures.push(try round(points))
  }

  miss = try Int.of(i128(rate.units) - figures.sum(figure => i128(figure.units)))
  step = miss.sign()

  // How far rounding took each the other way, or none for one that can't move.
  var distances: List<F64?> = List.filled_by(exact.size, at => {
    if exact[at] == 0.0 { return none }
    (exact[at] - F64(figures[at].units) / 1000.0) * F64(step)
  })

  spec unmoved = figures
  for moves in 0..miss.abs() {
    invariant figures.sum(figure => figure.units) == rate.units - miss + moves * step
    invariant every at in 0..exact.size {
      if exact[at] == 0.0 { distances[at] is none }
    }

    invariant every at, figure in figures {
      figure == unmoved[at]
        or (exact[at] != 0.0 and distances[at] is none and figure.units == unmoved[at].units + step)
    }

    next = try next_to_move(distances)
    figures[next] += Figure.units(step)
    distances[next] = none
  }

  figures
}

// `to_figure` rounds 0 to 0 too, but the prover can't follow it there. This case is what proves
// that a group that added nothing is given nothing.
fn round(points: F64) -> Figure? {
  if points == 0.0 { 0 } else { to_figure(points) }
}

fn next_to_move(distances: [F64?]) -> Size? {
  var furthest = F64.min_value()
  for distance in distances {
    if distance is some(points) { furthest = max(furthest, points) }
  }

  distances.find_where(distance => distance is some(points) and points >= furthest - tie)
}
