// Helpers that build surveys for tests.
import time { YearMonth }
import ./ledger { Entry }
import ./older { Point }
import ./rules { Rules }
import ./survey { Amount, Item, Month, Observation, Price, Survey }

pub const usual_rules = Rules {
  allowed_missing_months: 3,
  minimum_quotes: 1,
  estimate_missing_from: [:group, :basket],
  estimate_off_season_from: [:basket],
}

// Returns none for a word such as "-" or "0".
pub fn amount(word: Str) -> Price? { Price.of(try Amount.read(word)) }

// Builds a survey from a line for each item: its name, its group and a word for each month.
//
//   12      a quote           -       no quote
//   ~12     off-season        ~       off-season, with no quote
//   12>30   a substitute at 30        12@5    a new weight, which is 1 until then
pub fn sketch(lines: [Str]) -> Survey {
  var months = List<Month>(), items = List<Item>()
  for line in lines {
    words = line.words().list()
    var observations = List<Observation>(), weight = amount("1")
    for at, word in words[2..] {
      if at == months.size {
        months.push(Month { date: date(at), has_new_weights: at == 0 })
      }

      (prices, new_weight) = word.cut('@')
      (quote, substitute) = prices.trim_prefix("~").cut('>')
      if new_weight is some(text) {
        weight = amount(text)
        months[at].has_new_weights = true
      }

      observations.push(Observation {
        is_in_season: not word.starts_with("~"),
        quote: amount(quote),
        substitute: amount(substitute else "-"),
        weight,
      })
    }

    items.push(Item { name: words[0], group: words[1], observations })
  }

  Survey { months, items }
}

fn date(month: Int) -> YearMonth {
  YearMonth { year: 2025, month: 1 }.plus_months(month) else panic("a sketch is short")
}

// Returns a word for each entry: its price, or else why it has none.
pub fn prices(row: [Entry]) -> Text { row.map(price_word).join(" ") }

fn price_word(entry: Entry) -> Text {
  price = entry.price else return "{entry.basis.name}"
  price.text().without_trailing_zeros()
}

pub fn levels(points: [Point]) -> Text {
  points.map(point => point.level.to_fixed(3).without_trailing_zeros()).join(" ")
}
