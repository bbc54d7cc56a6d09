// Decides when an item is in the basket, and when it's retired. No price's size matters here.
import ./survey { Observation }

pub type AllowedMonths = Int where it >= 1

// An item's place as a month begins.
pub type Standing = outside | followed(missing_months: Int) | retired

fn Standing.after(self, seen: Observation, allowed: AllowedMonths) -> Standing {
  run = match self {
    :retired => return :retired
    :outside => 0
    :followed(missing) if not seen.is_in_season => missing
    :followed(missing) => if seen.closing_quote() is none { missing + 1 } else { 0 }
  }

  if run >= allowed { :retired } else if seen.weight is none { :outside } else { :followed(run) }
}

// Returns the item's standing as each month begins, and then as the last one ends.
pub fn standings(history: [Observation], allowed: AllowedMonths) -> List<Standing> {
  claim result.size == history.size + 1 and result[0] is :outside

  // An item is retired once a run is exactly as long as allowed, never sooner, and for good.
  claim every month in 0..history.size {
    (result[month + 1] is :retired)
      == (result[month] is :retired or missing_run(history, month) == allowed)
  }

  // Until then, it's followed whenever it has a weight.
  claim every month in 0..history.size {
    result[month + 1] is :retired
      or (result[month + 1] is :followed(_)) == (history[month].weight is not none)
  }

  // A month that has a quote, or that's out of season, never costs an item its place.
  claim every month in 0..history.size {
    if result[month] is not :retired and not is_missing(history[month]) {
      result[month + 1] is not :retired
    }
  }

  // So each standing can be read off the history alone.
  claim every month, standing in result {
    (standing is :retired) == is_retired(history, allowed, month)
      and (standing is :followed(_)) == is_followed(history, allowed, month)
  }

  var found: List<Standing> = [:outside]
  for month, seen in history {
    invariant if found[month] is :followed(missing) {
      month > 0 and missing == missing_run(history, month - 1) and missing < allowed
    }

    invariant if found[month] is not :retired {
      (found[month] is :outside) == (month == 0 or history[month - 1].weight is none)
    }

    found.push(found[month].after(seen, allowed))
  }

  found
}

// Some run of missing months reached the allowed length before this month began.
pub spec fn is_retired(history: [Observation], allowed: Int, month: Int) -> Bool {
  any earlier in 0..month { missing_run(history, earlier) == allowed }
}

// The item is in the basket as this month begins.
pub spec fn is_followed(history: [Observation], allowed: Int, month: Int) -> Bool {
  history.get(month - 1)?.weight is not none and not is_retired(history, allowed, month)
}

spec fn is_missing(seen: Observation) -> Bool {
  seen.is_in_season and seen.quote is none and seen.substitute is none
}

// Counts the in-season months up to this one, back to the item's last in-season quote or to the
// month in which it joined the basket.
spec fn missing_run(history: [Observation], month: Int) -> Int {
  if month <= 0 or month >= history.size or history[month - 1].weight is none { return 0 }
  if not history[month].is_in_season { return missing_run(history, month - 1) }
  if is_missing(history[month]) { missing_run(history, month - 1) + 1 } else { 0 }
}
