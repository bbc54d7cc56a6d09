// Helpers that build surveys for tests.
import random
import time { YearMonth }
import ./ledger { Entry }
import ./older { Point }
import ./rules { Rules }
import ./survey { Amount, Item, Month, Observation, Price, Survey }

pub const usual_rules = Rules {
  allowed_missing_months: 3,
  minimum_quotes: 1,
  estimate_missing_from: [:group, :basket],
  estimate_off_season_from: [:basket],
}

// Returns none for a word such as "-" or "0".
pub fn amount(word: Str) -> Price? { Price.of(try Amount.read(word)) }

// Builds a survey from a line for each item: its name, its group and a word for each month.
//
//   12      a quote           -       no quote
//   ~12     off-season        ~       off-season, with no quote
//   12>30   a substitute at 30        12@5    a new weight, which is 1 until then
//   -=24    a hand estimate of 24, which comes before any substitute or weight
pub fn sketch(lines: [Str]) -> Survey {
  var months = List<Month>(), items = List<Item>()
  for line in lines {
    words = line.words().list()
    var observations = List<Observation>(), weight = amount("1")
    for at, word in words[2..] {
      if at == months.size {
        months.push(Month { date: date(at), has_new_weights: at == 0 })
      }

      (prices, new_weight) = word.cut('@')
      (followed, substitute) = prices.trim_prefix("~").cut('>')
      (quote, hand_estimate) = followed.cut('=')
      if new_weight is some(text) {
        weight = amount(text)
        months[at].has_new_weights = true
      }

      observations.push(Observation {
        is_in_season: not word.starts_with("~"),
        quote: amount(quote),
        hand_estimate: amount(hand_estimate else "-"),
        substitute: amount(substitute else "-"),
        weight,
      })
    }

    items.push(Item { name: words[0], group: words[1], observations })
  }

  Survey { months, items }
}

// Invents up to 18 months, with gaps, seasons, substitutes, and items that wait, join and leave.
// Half the surveys have hand estimates, called for or not. The first item is always quoted, so the
// basket is never empty. With `is_flat`, no product's price ever changes, even by hand.
pub fn invented(seed: u32, is_flat: Bool = false) -> Survey {
  var rng = random.new(seed), economist = random.stream(seed, 3)
  hand_share = if economist.chance(0.5) { economist.float() } else { 0.0 }
  reweights = List.filled_by(1 + rng.below(18), month => month == 0 or rng.chance(0.2))
  var lines = List<Text>()
  for at in 0..1 + rng.below(7) {
    gaps = if at == 0 { 0.0 } else { rng.float() * 0.7 }
    var line = "item{at} group{rng.below(3)}", price = 10 + rng.below(90), weight = 0
    for has_new_weights in reweights {
      was_outside = weight == 0
      if has_new_weights {
        weight = if at > 0 and rng.chance(0.2) { 0 } else { 1 + rng.below(9) }
      }

      if not is_flat { price = max(5, price + rng.below(9) - 3) }
      is_new = was_outside and weight > 0
      is_in_season = not rng.chance(if is_new { gaps } else { gaps / 2.0 })
      is_quoted = (is_new and is_in_season) or not rng.chance(gaps)
      line += if is_in_season { " " } else { " ~" }
      line += if is_quoted { "{price}" } else { "-" }
      if economist.chance(hand_share) {
        line += "={if is_flat { price } else { 10 + economist.below(90) }}"
      }

      if is_in_season and rng.chance(0.1) {
        price = 10 + rng.below(90)
        line += ">{price}"
      }

      if has_new_weights { line += "@{weight}" }
    }

    lines.push(line)
  }

  sketch(lines.map(line => line[..]))
}

// Cuts a survey off after at most `count` months.
pub fn first_months(data: Survey, count: Size) -> Survey {
  Survey {
    months: copy data.months.first_items(count),
    items: data.items.map(item => Item {
      ..item,
      observations: copy item.observations.first_items(count),
    }),
  }
}

pub fn invented_rules(seed: u32) -> Rules {
  var rng = random.stream(seed, 1)
  choices: List<List<rules.Source>> = [
    [],
    [:group],
    [:basket],
    [:group, :basket],
    [:basket, :group],
  ]
  Rules {
    allowed_missing_months: 1 + rng.below(4),
    minimum_quotes: 1 + rng.below(2),
    estimate_missing_from: choices[rng.below(choices.size)],
    estimate_off_season_from: choices[rng.below(choices.size)],
  }
}

// Invents rules that take no evidence from outside an item's own group.
pub fn group_only_rules(seed: u32) -> Rules {
  Rules {
    ..invented_rules(seed),
    estimate_missing_from: [:group],
    estimate_off_season_from: [:group],
  }
}

fn date(month: Int) -> YearMonth {
  YearMonth { year: 2025, month: 1 }.plus_months(month) else panic("a sketch is short")
}

// Returns a word for each entry: its price, or else why it has none.
pub fn prices(row: [Entry]) -> Text { row.map(price_word).join(" ") }

fn price_word(entry: Entry) -> Text {
  price = entry.price else return "{entry.basis.name}"
  price.text().without_trailing_zeros()
}

pub fn levels(points: [Point]) -> Text {
  points.map(point => point.level.to_fixed(3).without_trailing_zeros()).join(" ")
}
