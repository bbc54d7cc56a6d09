// Helpers that run the real main on a simulated machine, for main.tests and each main_*.tests.
import server/scenarios { CommandResult }
import ./main

pub const sample_rules = `
  {"allowed_missing_months": 3, "minimum_quotes": 2,
  "estimate_missing_from": ["group", "basket"], "estimate_off_season_from": ["group", "basket"]}
  `

// What's on the simulated disk, by path. The survey is in the folder "in", beside "rules".
pub data Setup { contents: Map<Text, List<u8>> = Map() }

// The CSV files have these rows below their headers. An optional file that's none is absent.
pub fn Setup.new(
  items: Str,
  weights: Str,
  prices: Str,
  substitutes: Str? = "",
  estimates: Str? = none,
  rules: Str = sample_rules,
) -> Setup {
  var setup = Setup {}
  setup.write("rules", rules)
  setup.write("in/items.csv", "item,group,season\n{items}")
  setup.write("in/weights.csv", "month,item,weight\n{weights}")
  setup.write("in/prices.csv", "month,product,price\n{prices}")
  if substitutes is some(rows) {
    setup.write("in/substitutes.csv", "month,item,product\n{rows}")
  }

  if estimates is some(rows) {
    setup.write("in/estimates.csv", "month,product,price\n{rows}")
  }

  setup
}

pub fn Setup.write(edit self, path: Str, contents: [u8]) { @contents[path] = contents }

pub fn Setup.run(self, options: Str = "") -> CommandResult { @run_command("in rules {options}") }

// Each run gets a machine of its own.
pub fn Setup.run_command(self, arguments: Str) -> CommandResult {
  var result = CommandResult {}
  scenarios.run(main.main, autostart: false, () => {
    for path, contents in @contents { scenarios.write_file(path, contents) }
    result = scenarios.run_command(arguments)
  })

  result
}

pub fn stopped(exit_code: u8, message: Str) -> CommandResult {
  CommandResult { exit_code, stderr: "price-gap: {message}\n" }
}

// Returns a product's rows of prices.csv, from a word for each month of 2025. A "-" is a blank.
pub fn monthly(product: Str, prices: Str) -> Text {
  var rows = ""
  for at, price in prices.words().list() {
    rows += "2025-{(at + 1).zero_pad(2)},{product},{price.trim_prefix("-")}\n"
  }

  rows
}

// Returns the rows of weights.csv that give pan, leche and gas 1, 1 and 2 in each of these months.
pub fn usual_weights(dates: [Str]) -> Text {
  dates.map(date => "{date},pan,1\n{date},leche,1\n{date},gas,2\n").join("")
}

pub const fruit_rules = `
  {"allowed_missing_months": 3, "minimum_quotes": 1,
  "estimate_missing_from": ["group"], "estimate_off_season_from": []}
  `

// Two months of two fruits, with neither optional file. Lime has no quote in the second.
pub fn fruit(rules: Str = fruit_rules, weight: Int = 1) -> Setup {
  Setup(
    items: "lime,fruit,\npear,fruit,\n",
    weights: "2025-01,lime,{weight}\n2025-01,pear,{weight}\n",
    prices: "2025-01,lime,10\n2025-01,pear,10\n2025-02,pear,12\n",
    substitutes: none,
    rules: rules,
  )
}

// New weights link in the gap from leche's substitute, and gas then misses three months.
pub fn linked_gap() -> Setup {
  Setup(
    items: "pan,Alimentos,\nleche,Alimentos,\ngas,Alimentos,",
    weights: usual_weights(["2025-01", "2025-02"]),
    prices: monthly("pan", "10 10 12 12 12 12")
      + monthly("leche", "10 10")
      + monthly("leche2", "- 20 24 24 24 24")
      + monthly("gas", "20 20 - - - 24"),
    substitutes: "2025-02,leche,leche2",
  )
}
