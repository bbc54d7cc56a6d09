// Runs one survey through both methods.
import ./effects
import ./figure { Figure }
import ./gap { Difference }
import ./ledger { Ledger }
import ./newer
import ./old_ledger
import ./older { Older }
import ./rules { Rules }
import ./series { Series }
import ./survey { Survey }

pub data Comparison {
  survey: Survey,
  old_series: Series,
  new_series: Series,
  differences: List<Difference>,
  effects: List<List<F64>>,  // By month, and then by item.
}

// One of the series, or the items' parts of the gap between them, can't be worked out.
pub data NoSeries { message: Text }

pub fn compare(take data: Survey, supplied: Rules) -> Comparison {
  // The new series is the one that the proofs are about, and Python's answers passed their checks.
  claim if succeeds {
    result.survey == old data and result.new_series.ledger == newer.fill_ledger(old data, supplied)
  }

  claim if succeeds {
    old_ledger.is_checked(result.survey, result.old_series.ledger)
      and result.old_series.is_checked(result.survey)
      and result.new_series.is_checked(result.survey)
  }

  claim if succeeds {
    result.differences == gap.first_differences(result.old_series.ledger, result.new_series.ledger)
  }

  // Both series are combined by the older module.
  claim if succeeds {
    any Older.aggregate(_, given) returned points {
      given == result.old_series.ledger and identical(points, result.old_series.points)
    }
  }

  claim if succeeds {
    any Older.aggregate(_, given) returned points {
      given == result.new_series.ledger and identical(points, result.new_series.points)
    }
  }

  // No month's effects go unchecked.
  claim if succeeds {
    result.effects.size == result.survey.months.size and every month, row in result.effects {
      effects.adds_up(
        row,
        result.old_series.points[month].level,
        result.new_series.points[month].level,
      ) and effects.spares_alike_items(row, result.differences, month)
    }
  }

  new_ledger = newer.fill_ledger(data, supplied) catch e {
    date = data.months[e.month].date
    fail NoSeries { message: "the estimate for {e.item} in {date} is too small or too large" }
  }

  old_series = compile("old", data, fill_old_ledger(data))
  new_series = compile("new", data, new_ledger)
  differences = gap.first_differences(old_series.ledger, new_series.ledger)
  split = effects.split_gap(data.months, old_series.points, new_series.points)
  for month, calendar in data.months {
    is_sound = effects.adds_up(
      split[month],
      old_series.points[month].level,
      new_series.points[month].level,
    ) and effects.spares_alike_items(split[month], differences, month)
    if not is_sound {
      fail NoSeries {
        message: "the gap in {calendar.date} can't be split accurately among the items",
      }
    }
  }

  Comparison { survey: data, old_series, new_series, differences, effects: split }
}

fn fill_old_ledger(data: Survey) -> Ledger {
  old_ledger.fill(data) catch e {
    fail NoSeries {
      message: match e {
        old_ledger.WrongCount(_) =>
          "the old prices came back with the wrong number of months or items"
        old_ledger.WrongEntry { item, month } =>
          "the old price of {item} in {data.months[month].date} doesn't follow the older rules"
      },
    }
  }
}

fn compile(method: Str, data: Survey, take filled: Ledger) -> Series {
  series.compile(data, filled) catch e {
    (month, problem) = match e {
      older.NoIndex { month, reason: :empty_basket } => (month, "has no item left in its basket")
      older.NoIndex { month, reason: :out_of_range } => (month, "is too small or too large")
      series.UnexplainedMove { month } => (month, "moves in a way that its prices don't explain")
      series.WrongCount(_) => fail NoSeries {
        message: "the {method} index came back with the wrong number of months or items",
      }
    }

    fail NoSeries { message: "the {method} index {problem} in {data.months[month].date}" }
  }
}

// Returns the new published figure less the old one.
pub fn Comparison.gap(self, month: Size) -> Figure {
  @new_series.published[month] - @old_series.published[month]
}
