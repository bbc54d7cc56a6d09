// price-gap DATA RULES [--item NAME | --bulletin MONTH]
import cli
import io
import json
import system
import time { YearMonth }
import ./bulletin
import ./comparison
import ./inflation
import ./input { BadInput, Files }
import ./report
import ./rules { Rules }
import ./survey { Survey }

// Runs monthly prices through the old and the new index, and traces the gap between them.
data Options {
  // a folder with items.csv, weights.csv, prices.csv and any substitutes.csv or estimates.csv
  folder: cli.File,
  rules: cli.File,  // the new method's rules, in JSON
  item: Text?,      // trace this item in place of the first that differs
  bulletin: Text?,  // print this month's inflation by group, in place of the report
}

Options is cli.Cli {
  folder as "DATA", rules as "RULES", item as "--item NAME", bulletin as "--bulletin MONTH"
}

fn read_files(folder: Path) -> Files {
  items = io.read_text("{folder}/items.csv")
  weights = io.read_text("{folder}/weights.csv")
  prices = io.read_text("{folder}/prices.csv")
  substitutes = read_optional("{folder}/substitutes.csv")
  estimates = read_optional("{folder}/estimates.csv")
  Files { items, weights, substitutes, prices, estimates }
}

// A file that isn't there has no rows.
fn read_optional(file: Path) -> Text {
  io.read_text(file) catch io.Error { reason: :missing, .. } { "" }
}

fn read_rules(file: cli.File) -> Rules {
  text = io.read(file.path())
  json.decode_strict<Rules>(text) catch e { fail BadInput { message: "{file.text()}: {e}" } }
}

// The option is read as text, because cli's own messages leave out the value.
fn bulletin_date(options: Options) -> YearMonth? {
  text = try options.bulletin
  if options.item is not none {
    fail BadInput { message: "--bulletin and --item can't be used together" }
  }

  date = YearMonth.parse(text)
    else fail BadInput { message: "--bulletin: {text} isn't a month, such as 2025-03" }
  date
}

// Returns the position of the bulletin's month in the survey.
fn bulletin_month(data: Survey, date: YearMonth) -> Size {
  base = data.months[0].date
  last = data.months[data.months.size - 1].date
  if date <= base {
    fail BadInput { message: "--bulletin: {date} isn't after the base month, {base}" }
  }

  if date > last {
    fail BadInput { message: "--bulletin: {date} is after the last month, {last}" }
  }

  base.months_until(date)
}

fn run(options: Options) -> Text {
  asked = bulletin_date(options)
  supplied = read_rules(options.rules)
  data = input.read_survey(read_files(options.folder.path()))
  if asked is some(date) {
    month = bulletin_month(data, date)
    return bulletin.write(comparison.compare(data, supplied), month)
  }

  var traced: Size? = none
  if options.item is some(name) {
    traced = data.items.find_where(item => item.name == name)
    if traced is none {
      fail BadInput { message: "--item: {name} isn't in items.csv" }
    }
  }

  report.write(comparison.compare(data, supplied), traced)
}

fn stop(code: u8, message: Str) -> u8 {
  io.report(code, "price-gap: {system.unquoted_line(message)}")
}

fn main() -> u8 {
  options = cli.read<Options>("price-gap") catch e { return cli.report(e) }
  text = run(options) catch e {
    return match e {
      comparison.NoSeries(problem) => stop(1, problem.message)
      inflation.NoFigures(problem) => stop(1, problem.message)
      BadInput(problem) => stop(2, problem.message)
      io.Error(problem) => stop(2, problem.unquoted())
    }
  }

  io.write_stdout(text) catch e { return stop(1, "the report is incomplete: {e}") }
  0
}
