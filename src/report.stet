// Words a comparison for an economist.
import printf
import unicode
import ./comparison { Comparison }
import ./figure { signed, signed_float }
import ./gap { Difference }
import ./ledger { Basis, Entry }

// `traced` is the item to follow month by month, in place of the first that differs.
pub fn write(both: Comparison, traced: Size?) -> Text {
  first = both.differences.first()
  var sections: List<Text> = [summary(both), monthly_table(both, traced else first?.item)]
  if first is not none { sections.push(item_table(both)) }
  sections.join("\n")
}

fn summary(both: Comparison) -> Text {
  first = both.differences.first()
    else return "No difference: both methods give every item the same price in every month.\n"

  var text = "First difference: {label(both, first.item)} in {date(both, first.month)}\n"
  text += "  old: {describe(both.old_series.ledger[first.item][first.month])}\n"
  text += "  new: {describe(both.new_series.ledger[first.item][first.month])}\n"
  for tied in both.differences[1..].filter(other => other.month == first.month) {
    text += "Also in that month: {label(both, tied.item)}\n"
  }

  for month in 0..both.survey.months.size {
    if both.gap(month) != 0 {
      return text + "The published series first differ in {date(both, month)}.\n"
    }
  }

  text + "The published series are the same, to three places.\n"
}

fn monthly_table(both: Comparison, traced: Size?) -> Text {
  var title = "The two series", header: List<Text> = ["Month", "Old index", "New index", "Gap"]
  if traced is some(item) {
    title += ", and the effect of {label(both, item)}"
    header.append(["Effect", "Old price", "New price"])
  }

  var rows: List<List<Text>> = [header]
  for month in 0..both.survey.months.size {
    var row: List<Text> = [
      date(both, month),
      both.old_series.published[month].text(),
      both.new_series.published[month].text(),
      signed(both.gap(month)),
    ]

    if traced is some(item) {
      row.push(signed_float(both.effects[month][item]))
      row.push(describe(both.old_series.ledger[item][month]))
      row.push(describe(both.new_series.ledger[item][month]))
    }

    rows.push(row)
  }

  "{title}\n" + unicode.format_table(rows, [:left, :right, :right, :right, :right])
}

fn item_table(both: Comparison) -> Text {
  last = both.survey.months.size - 1
  var rows: List<List<Text>> = [["Item", "Group", "First differs", "Cause", "Effect"]]
  for found in both.differences {
    item = both.survey.items[found.item]
    rows.push([
      item.name,
      item.group,
      date(both, found.month),
      cause(both, found),
      signed_float(both.effects[last][found.item]),
    ])
  }

  "Items behind the gap of {signed(both.gap(last))} in {date(both, last)}\n"
    + unicode.format_table(rows, [:left, :left, :left, :left, :right])
}

fn cause(both: Comparison, found: Difference) -> Str {
  old_basis = both.old_series.ledger[found.item][found.month].basis
  new_basis = both.new_series.ledger[found.item][found.month].basis

  // Both methods wait alike for a first price, so an item that waits in just one was retired.
  if old_basis is :retired or new_basis is :retired | :waiting { return "retirement" }
  if old_basis is :substituted { return "substitute" }
  is_in_season = both.survey.items[found.item].observations[found.month].is_in_season
  if is_in_season { "missing quote" } else { "off-season" }
}

table basis_words(basis: Basis) -> Str {
  :outside         => "-"
  :waiting         => "waiting"
  :retired         => "retired"
  :quoted          => "quoted"
  :substituted     => "substitute's price"
  :carried         => "carried forward"
  :group_estimate  => "estimated from group"
  :basket_estimate => "estimated from basket"
  :hand_estimate   => "estimated by hand"
}

fn describe(entry: Entry) -> Text {
  words = basis_words(entry.basis)
  price = entry.price else return if entry.closing is none { words } else { "joins the basket" }
  text = "{price.text().without_trailing_zeros()} {words}"
  next = entry.closing else return text
  if next == price { text } else { "{text}, linked to {next.text().without_trailing_zeros()}" }
}

fn label(both: Comparison, item: Size) -> Text {
  printf.replace_control_chars("{both.survey.items[item].name} ({both.survey.items[item].group})")
}

fn date(both: Comparison, month: Size) -> Text { "{both.survey.months[month].date}" }
