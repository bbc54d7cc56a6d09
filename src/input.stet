// Reads a survey from its CSV files, and refuses data that's ambiguous or incomplete.
part input_checks

import csv
import time { YearMonth }
import unicode
import ./survey { Amount, Item, Month, Observation, Price, Survey, Weight }

// The text of each file.
pub data Files { items: Text, weights: Text, substitutes: Text, prices: Text, estimates: Text }

pub data BadInput { message: Text }

type Name = Text where not unicode.trim(it).is_empty(), "can't be blank"
type WeightOrZero = Amount where it >= 0

data ItemRow { item: Name, group: Name, season: Text }
data WeightRow { month: YearMonth, item: Name, weight: WeightOrZero }
data SubstituteRow { month: YearMonth, item: Name, product: Name }
data PriceRow { month: YearMonth, product: Name, price: Price? }
data EstimateRow { month: YearMonth, product: Name, price: Price }

ItemRow is csv.Csv
WeightRow is csv.Csv
SubstituteRow is csv.Csv
PriceRow is csv.Csv
EstimateRow is csv.Csv

// A row that can't be used. `each_row` adds where it is.
type BadRow { reason: Text }

// A file's numbers, by month and then by the name of an item or a product.
type Monthly<T: Plain> { by_date: Map<YearMonth, Map<Text, T>> = Map() }

// Refuses a second row for a month and a name. `plural` is what the message calls the numbers.
fn Monthly.add(edit self, date: YearMonth, name: Str, number: T, plural: Str) {
  edit numbers = @by_date.get_or_insert(date, Map())
  if numbers.has(name) { fail BadRow { reason: "{name} has two {plural} in {date}" } }
  numbers[name] = number
}

fn Monthly.get(self, date: YearMonth, name: Str) -> T? { (try @by_date.get(date)).get(name) }

fn Monthly.has(self, date: YearMonth) -> Bool { @by_date.has(date) }

fn Monthly.dates(self) -> List<YearMonth> { @by_date.keys() }

// An item as the files list it.
type Listing {
  name: Text,
  group: Text,
  season: List<Int>,  // The calendar months in which it's in season.
  substitutes: Map<YearMonth, Text> = Map(),
  hand_estimates: Monthly<Price> = Monthly {},  // These may be for any of its products.
}

type Tables {
  listings: Map<Text, Listing> = Map(),
  spellings: GroupSpellings = GroupSpellings {},
  owners: Map<Text, Text> = Map(),  // Each product's item. The first product has its item's name.
  weights: Monthly<WeightOrZero> = Monthly {},
  prices: Monthly<Price?> = Monthly {},
}

// Of several faults, it names the first: file by file, then item by item, and then month by month.
pub fn read_survey(files: Files) -> Survey {
  var tables = Tables {}
  each_row<ItemRow>("items.csv", files.items, row => tables.add_item(row))
  each_row<WeightRow>("weights.csv", files.weights, row => tables.add_weight(row))
  each_optional_row<SubstituteRow>("substitutes.csv", files.substitutes, row => {
    tables.add_substitute(row)
  })

  each_row<PriceRow>("prices.csv", files.prices, row => tables.add_price(row))

  months = tables.months()
  each_optional_row<EstimateRow>("estimates.csv", files.estimates, row => {
    tables.add_estimate(row, months)
  })

  Survey { months, items: tables.listings.map((_, listing) => tables.item(listing, months)) }
}

fn open_rows(file: Str, text: Str) -> csv.Reader {
  csv.named_reader(text, ',') catch e { fail BadInput { message: "{file}: {e}" } }
}

fn each_row<T: csv.Csv + Owned>(file: Str, text: Str, add: fn(T) fails BadRow) {
  var reader = open_rows(file, text)
  loop {
    has_row = reader.next() catch e { fail BadInput { message: "{file}: {e}" } }
    if not has_row { return }
    row = reader.decode<T>(csv.RecordOptions { trim_cells: true }) catch e {
      fail BadInput { message: "{file}: {e}" }
    }

    add(row) catch e {
      fail BadInput { message: "{file}: {e.reason}, on line {reader.line}" }
    }
  }
}

// Reads a file that's allowed to have no rows. Columns are only looked for as a row is read, so a
// lone row that's typed with no header would pass for the header, and be lost. The other files need
// no such check, since a survey is refused anyway if one of them has no rows.
fn each_optional_row<T: csv.Csv + Owned>(file: Str, text: Str, add: fn(T) fails BadRow) {
  header = open_rows(file, text).names
  for column in csv.column_names<T>() {
    if not header.is_empty() and not header.any(name => name.trim() == column) {
      fail BadInput { message: "{file}: the header has no column named {column}" }
    }
  }

  each_row<T>(file, text, add)
}

fn Tables.add_item(edit self, row: ItemRow) {
  if @listings.has(row.item) { fail BadRow { reason: "{row.item} is listed twice" } }
  group = unicode.nfc(unicode.trim(row.group))
  @listings[row.item] = Listing { name: row.item, group, season: read_season(row.season) }
  @owners[row.item] = row.item
  @spellings.add(group, row.item)
}

fn read_season(text: Str) -> List<Int> {
  if text.is_blank() { return List.filled_by(12, month => month + 1) }
  text.words().map(word => {
    if word.to_int() is some(month) and 1 <= month <= 12 { return month }
    fail BadRow { reason: "a season is a list of months from 1 to 12, such as 11 12 1" }
  })
}

fn Tables.add_weight(edit self, row: WeightRow) {
  if not @listings.has(row.item) { fail BadRow { reason: "{row.item} isn't in items.csv" } }
  @weights.add(row.month, row.item, row.weight, "weights")
}

fn Tables.add_substitute(edit self, row: SubstituteRow) {
  edit listing = @listings.get(row.item)
    else fail BadRow { reason: "{row.item} isn't in items.csv" }
  owner = @owners.get_or_insert(row.product, row.item)
  if owner != row.item {
    fail BadRow { reason: "{row.product} already belongs to {owner}" }
  }

  if not listing.season.has(row.month.month) {
    fail BadRow { reason: "{row.item} is out of season in {row.month}" }
  }

  if listing.substitutes.has(row.month) {
    fail BadRow { reason: "{row.item} has two substitutes in {row.month}" }
  }

  listing.substitutes[row.month] = row.product
}

fn Tables.add_price(edit self, row: PriceRow) {
  @check_product(row.product)
  @prices.add(row.month, row.product, row.price, "prices")
}

fn Tables.add_estimate(edit self, row: EstimateRow, months: [Month]) {
  @check_product(row.product)
  if is_outside(row.month, months) { fail BadRow { reason: "{row.month} is outside the index" } }
  @listings[@owners[row.product]].hand_estimates.add(row.month, row.product, row.price, "estimates")
}

fn Tables.check_product(self, product: Str) {
  if not @owners.has(product) {
    fail BadRow { reason: "{product} isn't in items.csv or substitutes.csv" }
  }
}

fn is_outside(date: YearMonth, months: [Month]) -> Bool {
  date < months[0].date or date > months[months.size - 1].date
}

// The index runs from the first weights to the last prices.
fn Tables.months(self) -> List<Month> {
  base = @weights.dates().min() else fail BadInput { message: "weights.csv: there are no weights" }
  first = min(@prices.dates().min() else base, base)
  last = @prices.dates().max() else base

  // A mistyped year leaves a hole, and would otherwise pass for one missing quote or a long run of
  // them. The base month needs a row even if the prices end before it.
  if (first.through(last) + [base]).first_where(date => not @prices.has(date)) is some(hole) {
    fail BadInput { message: "prices.csv: there's no row for {hole}" }
  }

  base.through(last).map(date => Month { date, has_new_weights: @weights.has(date) })
}

// A blank price and an absent row are both missing quotes.
fn Tables.quote(self, date: YearMonth, product: Str) -> Price? { try @prices.get(date, product) }

// Returns the item's weight as the month closes, given its weight until then.
fn Tables.weight(self, date: YearMonth, name: Str, until_now: Weight?) -> Weight? {
  if @weights.has(date) { Weight.of(try @weights.get(date, name)) } else { until_now }
}

// An item follows the product of its own name, and then each substitute as its month closes.
fn Tables.item(self, listing: Listing, months: [Month]) -> Item {
  @check_listing(listing, months)

  var observations = List<Observation>(), followed = listing.name
  for month in months {
    substitute = listing.substitutes.get(month.date)
    observations.push(Observation {
      is_in_season: listing.season.has(month.date.month),
      quote: @quote(month.date, followed),
      hand_estimate: listing.hand_estimates.get(month.date, followed),
      substitute: if substitute is some(next) { @quote(month.date, next) } else { none },
      weight: @weight(month.date, listing.name, observations.last()?.weight),
    })

    @check_month(listing, month.date, followed, observations)
    if substitute is some(next) { followed = next }
  }

  Item { name: listing.name, group: listing.group, observations }
}
