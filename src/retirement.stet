// Decides when an item is in the basket, waiting or retired. No price's size matters here.
import ./survey { Month, Observation }

pub type AllowedMonths = Int where it >= 1

// An item's place as a month begins. It's only in the basket while it's followed.
pub type Standing = outside | waiting | followed(missing_months: Int) | retired

fn Standing.after(self, seen: Observation, calendar: Month, allowed: AllowedMonths) -> Standing {
  run = match self {
    :retired if not calendar.has_new_weights or seen.weight is none => return :retired
    :outside | :waiting | :retired => return admitted(seen, calendar)
    :followed(missing) if not seen.is_in_season => missing
    :followed(missing) => if seen.closing_quote() is none { missing + 1 } else { 0 }
  }

  if run >= allowed { :retired } else if seen.weight is none { :outside } else { :followed(run) }
}

// Returns the next standing of an item that's free to join the basket.
fn admitted(seen: Observation, calendar: Month) -> Standing {
  if seen.weight is none { return :outside }
  if seen.joining_price(calendar) is none { :waiting } else { :followed(0) }
}

// Returns the item's standing as each month begins, and then as the last one ends.
pub fn standings(
  history: [Observation],
  months: [Month],
  allowed: AllowedMonths,
) -> List<Standing> {
  require months.size == history.size

  claim result.size == history.size + 1 and result[0] is :outside

  // An item is retired once a run is exactly as long as allowed, and never sooner. A later weight
  // above 0 ends that, and nothing else does.
  claim every month in 0..history.size {
    (result[month + 1] is :retired)
      == if result[month] is :retired {
        not is_given_weight(history, months, month)
      } else {
        missing_run(history, months, allowed, month) == allowed
      }
  }

  // Otherwise it's followed or waiting whenever it has a weight.
  claim every month in 0..history.size {
    result[month + 1] is :retired
      or (result[month + 1] is :outside) == (history[month].weight is none)
  }

  // It never leaves the basket to wait, and never waits through an in-season quote or a substitute.
  claim every month, seen in history {
    if result[month + 1] is :waiting {
      result[month] is not :followed(_) and (is_missing(seen) or not seen.is_in_season)
    }
  }

  // A month that has a quote, or that's out of season, never costs an item its place.
  claim every month in 0..history.size {
    if result[month] is not :retired and not is_missing(history[month]) {
      result[month + 1] is not :retired
    }
  }

  // Each standing can be read off the history alone.
  claim every month, standing in result {
    (standing is :retired) == is_retired(history, months, allowed, month)
      and (standing is :followed(_)) == is_followed(history, months, allowed, month)
      and (standing is :waiting) == is_waiting(history, months, allowed, month)
  }

  var found: List<Standing> = [:outside]
  for month, seen in history {
    invariant if found[month] is :followed(missing) {
      month > 0
        and missing == missing_run(history, months, allowed, month - 1)
        and missing < allowed
    }

    found.push(found[month].after(seen, months[month], allowed))
  }

  found
}

// Some run of missing months reached the allowed length before this month began, and the item
// hasn't been given a weight in the months between.
pub spec fn is_retired(history: [Observation], months: [Month], allowed: Int, month: Int) -> Bool {
  decreases (month, 0)

  if month <= 0 { return false }
  missing_run(history, months, allowed, month - 1) == allowed
    or (is_retired(history, months, allowed, month - 1)
      and not is_given_weight(history, months, month - 1))
}

// The item is in the basket as this month begins.
pub spec fn is_followed(history: [Observation], months: [Month], allowed: Int, month: Int) -> Bool {
  decreases (month, 1)

  last = history.get(month - 1) else return false
  has_first_price = (last.quote is not none or last.substitute is not none)
    and (last.is_in_season or is_given_weight(history, months, month - 1))

  last.weight is not none
    and not is_retired(history, months, allowed, month)
    and (has_first_price or is_followed(history, months, allowed, month - 1))
}

// As this month begins, the item has a weight and isn't retired, but has yet to join the basket.
pub spec fn is_waiting(history: [Observation], months: [Month], allowed: Int, month: Int) -> Bool {
  history.get(month - 1)?.weight is not none
    and not is_retired(history, months, allowed, month)
    and not is_followed(history, months, allowed, month)
}

// The item has a weight above 0 that's dated this month.
spec fn is_given_weight(history: [Observation], months: [Month], month: Int) -> Bool {
  months.get(month)?.has_new_weights == true and history.get(month)?.weight is not none
}

spec fn is_missing(seen: Observation) -> Bool {
  seen.is_in_season and seen.quote is none and seen.substitute is none
}

// Counts the in-season months up to this one, back to the item's last in-season quote or to the
// month in which it joined the basket.
spec fn missing_run(history: [Observation], months: [Month], allowed: Int, month: Int) -> Int {
  decreases (month, 2)

  seen = history.get(month) else return 0
  if not is_followed(history, months, allowed, month) { return 0 }
  earlier = missing_run(history, months, allowed, month - 1)
  if not seen.is_in_season { return earlier }
  if is_missing(seen) { earlier + 1 } else { 0 }
}
