// Refuses an item or a group whose rows each make sense, but don't fit together.
part of input

// Checks that the item's substitutes and its first weight are dated within the index.
fn Tables.check_listing(self, listing: Listing, months: [Month]) {
  for date, substitute in listing.substitutes {
    if is_outside(date, months) {
      fail BadInput { message: "substitutes.csv: {substitute} starts in {date}, outside the index" }
    }
  }

  if not months.any(month => @lists_weight(month.date, listing.name)) {
    fail BadInput {
      message: "weights.csv: {listing.name} has no weight in or before "
        + "{months[months.size - 1].date}. To leave it out, give it 0",
    }
  }
}

// Checks the last month of an item's history so far. It began with the product `followed`.
fn Tables.check_month(
  self,
  listing: Listing,
  date: YearMonth,
  followed: Str,
  history: [Observation],
) {
  name = listing.name
  month = history.size - 1
  seen = history[month]
  if listing.substitutes.get(date) is some(next) { check_substitute(date, next, followed, seen) }

  loses_weight = seen.weight is none and history.get(month - 1)?.weight is not none
  if loses_weight and not @lists_weight(date, name) {
    fail BadInput {
      message: "weights.csv: {name} has no weight in {date}. To take it out, give it 0",
    }
  }

  if survey.joins_unpriced(history, month) {
    fail BadInput {
      message: "prices.csv: {name} needs a price in {date}, when it joins the basket",
    }
  }

  listing.check_estimates(date, followed, seen)
}

fn Tables.lists_weight(self, date: YearMonth, name: Str) -> Bool {
  @weights.get(date, name) is not none
}

fn check_substitute(date: YearMonth, substitute: Str, followed: Str, seen: Observation) {
  if substitute == followed {
    fail BadInput { message: "substitutes.csv: {substitute} replaces itself in {date}" }
  }

  if seen.substitute is none {
    fail BadInput {
      message: "prices.csv: {substitute} needs a price in {date}, when it takes over",
    }
  }
}

// An estimate for another of the item's products is only ignored if the followed one has a price.
fn Listing.check_estimates(self, date: YearMonth, followed: Str, seen: Observation) {
  if seen.hand_estimate is not none or (seen.is_in_season and seen.quote is not none) { return }
  strays = @hand_estimates.by_date.get(date) else return
  stray = strays.key_at(strays.size - 1)
  fail BadInput {
    message: "estimates.csv: {stray} has an estimate in {date}, "
      + "but its item follows {followed} as that month begins",
  }
}

// No file lists the groups, so a stray spelling would quietly start a group of its own. This keeps
// the first spelling of each, by its `group_key`.
type GroupSpellings { by_key: Map<Text, Spelling> = Map() }
type Spelling { group: Text, item: Text }

// Refuses a group that an earlier item spelled another way.
fn GroupSpellings.add(edit self, group: Str, item: Str) {
  first = @by_key.get_or_insert(group_key(group), Spelling { group, item })
  if group != first.group {
    fail BadRow {
      reason: "the group \"{group}\" differs from {first.item}'s \"{first.group}\" "
        + "only in case, spaces or invisible characters",
    }
  }
}

// Names have the same key if they differ only in case, spaces or invisible characters. Those are
// taken out first, since one could part a letter from its accent.
fn group_key(name: Str) -> Text {
  unicode.name_key(unicode.split_where(name, is_unseen).join(""))
}

fn is_unseen(c: Char) -> Bool {
  c.is_space() or unicode.is_default_ignorable(c) or unicode.category(c) is :control | :format
}
