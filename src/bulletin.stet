// Words a month's inflation by group, under both methods.
import unicode
import ./comparison { Comparison }
import ./figure { Figure, signed }
import ./groups { Group }
import ./inflation { Inflation, Line, Span }
import ./survey { Survey }

const months_in_year = 12

// `month` is a position among the survey's months.
pub fn write(both: Comparison, month: Size) -> Text {
  require 0 < month < both.survey.months.size

  monthly = section(both, "Monthly", Span { start: month - 1, end: month })
  if month < months_in_year {
    return "{monthly}\nNo annual inflation: the index begins in {both.survey.months[0].date}.\n"
  }

  annual = section(both, "Annual", Span { start: month - months_in_year, end: month })
  "{monthly}\n{annual}"
}

fn section(both: Comparison, period: Str, span: Span) -> Text {
  listed = groups.list(both.survey)
  found = inflation.measure(both, listed, span)
  months = both.survey.months

  "{period} inflation, {months[span.start].date} to {months[span.end].date}\n"
    + group_table(listed, found)
    + "\nItems behind the {period.lower_ascii()} gap of {signed(found.gap)}\n"
    + item_table(both.survey, found)
}

fn group_table(listed: [Group], found: Inflation) -> Text {
  var header: List<Text> = ["Group"]
  for column in ["index", "rate", "contribution"] { header += ["Old {column}", "New {column}"] }
  header.push("Effect")

  var rows: List<List<Text>> = [header]
  for at, group in listed {
    effect = found.group_effects[at]
    rows.push(group_row(group.name, found.old_method.lines[at], found.new_method.lines[at], effect))
  }

  rows.push(group_row("All items", found.old_method.total(), found.new_method.total(), found.gap))
  unicode.format_table(rows, [:left, :right, :right, :right, :right, :right, :right, :right])
}

fn group_row(name: Str, old_line: Line, new_line: Line, effect: Figure) -> List<Text> {
  [
    name,
    old_line.index?.text() else "-",
    new_line.index?.text() else "-",
    old_line.rate.map(signed) else "-",
    new_line.rate.map(signed) else "-",
    signed(old_line.contribution),
    signed(new_line.contribution),
    signed(effect),
  ]
}

fn item_table(data: Survey, found: Inflation) -> Text {
  var rows: List<List<Text>> = [["Item", "Group", "Effect"]]
  for leading in found.leading_items {
    item = data.items[leading.item]
    rows.push([item.name, item.group, signed(leading.effect)])
  }

  rows.push(["All others", "", signed(found.other_items)])
  unicode.format_table(rows, [:left, :left, :right])
}
