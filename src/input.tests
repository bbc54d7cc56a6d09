import random
import ./sketch { amount, first_months, invented, sketch }

const good = Files {
  items: "item,group,season\nmango,fruit,12 1 3\nsoap,home,\n",
  weights: "month,item,weight\n2025-01,mango,2\n2025-01,soap,1\n",
  substitutes: "month,item,product\n",
  prices: "month,product,price\n2025-01,mango,30\n2025-01,soap,10\n2025-02,soap,\n2025-03,mango,31.5\n",
  estimates: "month,product,price\n",
}

const as_sketched: List<Str> = ["mango fruit 30@2 ~ 31.5", "soap home 10 - -"]

fn refusal(files: Files) -> Text {
  _ = read_survey(files) catch e { return e.message }
  "none"
}

// Each `with_` helper returns the good files with a change.
fn with_item(row: Str) -> Files { Files { ..good, items: good.items + row } }
fn with_weight(row: Str) -> Files { Files { ..good, weights: good.weights + row } }
fn with_price(row: Str) -> Files { Files { ..good, prices: good.prices + row } }

fn with_substitutes(rows: Str, prices: Str = "") -> Files {
  Files { ..good, substitutes: good.substitutes + rows, prices: good.prices + prices }
}

fn with_estimates(rows: Str, files: Files = good) -> Files {
  Files { ..files, estimates: files.estimates + rows }
}

// Puts mango and soap in these groups, in cells that may hold any character but a double quote.
fn with_groups(first: Str, second: Str) -> Files {
  Files { ..good, items: "item,group,season\nmango,\"{first}\",\nsoap,\"{second}\"," }
}

fn shuffled(header: Str, take rows: List<Text>, seed: u32) -> Text {
  var rng = random.new(seed)
  rng.shuffle(edit rows)
  "{header}\n{rows.join("\n")}"
}

test "a blank price and an absent row are both missing quotes" {
  expect read_survey(good) == sketch(as_sketched)
}

test "rows and columns may be in any order, and spaces around a cell don't count" {
  prices = "price,month,product\r\n31.5,2025-03, mango\r\n,2025-02,soap\r\n10,2025-01,soap\r\n30,2025-01,mango"
  expect read_survey(Files { ..good, prices }) == sketch(as_sketched)
}

test "a group is the same however its accents are stored, and whatever spaces are around it" {
  group = each("Ci\u{301}tricos", "Cítricos\u{a0}", "\u{2003} Cítricos")
  items = "item,group,season\nmango,Cítricos,\nsoap,{group},\n"
  expect read_survey(Files { ..good, items }).items.map(item => item.group)
    == ["Cítricos", "Cítricos"]
}

// Spaces, and then zero-width and direction marks, a soft hyphen, fillers and control characters.
const unseen = " \t\n\u{a0}\u{1680}\u{2003}\u{2009}\u{2028}\u{202f}\u{3000}"
  + "\u{200b}\u{200c}\u{200d}\u{2060}\u{feff}\u{200e}\u{202a}\u{ad}\u{34f}\u{3164}\u{fe0f}"
  + "\u{fff9}\u{e0001}\u{1}\u{7f}"

// Retypes a name with slips of case, spaces and invisible characters, even before an accent.
fn mistyped(name: Str, seed: u32) -> Text {
  var rng = random.new(seed), text = ""
  slips = unseen.char_list()
  for letter in unicode.nfd(name).chars {
    if rng.chance(0.05) { text.push_char(slips[rng.below(slips.size)]) }
    if letter == ' ' and rng.chance(0.2) { continue }
    text.push_char(if rng.chance(0.05) { unicode.upper_char(letter) } else { letter })
  }

  text
}

test "a mistyped group is the same group, or else is refused with both names" (seed: u32) {
  name = each("Gas y luz", "Energía eléctrica")
  slip = mistyped(name, seed)
  shown = unicode.nfc(unicode.trim(slip))
  if shown == name {
    expect read_survey(with_groups(name, slip)).items.all(item => item.group == name)
  } else {
    expect refusal(with_groups(name, slip))
      .starts_with("items.csv: the group \"{shown}\" differs from mango's \"{name}\" ")
  }
}

test "no kind of space or invisible character starts another group, in either row" {
  slip = "Gas{unseen.char_list()[each(0..unseen.char_count())]} LP"
  files = each(with_groups("Gas LP", slip), with_groups(slip, "Gas LP"))
  expect refusal(files).contains("only in case, spaces or invisible characters")
}

test "groups that differ in an accent, a letter or a sign are two" (seed: u32) {
  other = mistyped(each("Energia 1", "Energías 1", "Energía 2", "Energía-1", "Energía ¹"), seed)
  items = read_survey(with_groups("Energía 1", other)).items
  expect items[0].group != items[1].group
}

test "prices before the base month and weights after the last aren't used" {
  expect read_survey(Files {
    ..good,
    prices: good.prices + "2024-12,soap,1",
    weights: good.weights + "2030-01,soap,9",
  }) == sketch(as_sketched)
}

test "the base month needs a row, wherever the prices begin and end" {
  rows = each("", "2024-10,soap,1", "2025-02,soap,1\n2025-04,soap,1")
  expect refusal(Files { ..good, prices: "month,product,price\n{rows}" })
    == "prices.csv: there's no row for 2025-01"
}

test "new weights can bring an item in and take one out" {
  weights = "month,item,weight\n2025-03,mango,4\n2025-03,soap,0\n2025-01,soap,1\n"
  expect read_survey(Files { ..good, weights })
    == sketch(["mango fruit 30@0 ~ 31.5@4", "soap home 10 - -@0"])
}

test "later weights have to list a waiting item" {
  expect refusal(Files { ..good, weights: "month,item,weight\n2025-02,mango,1\n2025-03,soap,0" })
    == "weights.csv: mango has no weight in 2025-03. To take it out, give it 0"
}

test "an item is refused just when no weight, even 0, is dated by the last month" {
  // This tries every choice of the months that have weights, and of the first to list the item.
  dates = ["2025-01", "2025-02", "2025-03", "2025-04", "2052-01"]
  weighted = dates.filter(date => date == "2025-01" or each(true, false))
  listed = weighted[each(0..weighted.size + 1)..]
  weight = each(0, 1)
  rows = weighted.map(date => "{date},soap,1") + listed.map(date => "{date},mango,{weight}")
  files = Files { ..good, weights: shuffled("month,item,weight", rows, 1) }
  expect refusal(files)
    == if listed.any(date => date <= "2025-03") {
      "none"
    } else {
      "weights.csv: mango has no weight in or before 2025-03. To leave it out, give it 0"
    }
}

test "bad items are refused" {
  expect refusal(with_item("soap,home,")) == "items.csv: soap is listed twice, on line 4"
  expect refusal(with_item("lime,fruit,{each("0", "13", "3-8")}"))
    == "items.csv: a season is a list of months from 1 to 12, such as 11 12 1, on line 4"
  expect refusal(with_item(each("lime,,", "lime,\u{a0},")))
    == "items.csv: group: can't be blank, on line 4"
  expect refusal(with_item("lime"))
    == "items.csv: a row has a different number of cells than the header, on line 4"
}

test "bad weights are refused" {
  expect refusal(with_weight("2025-01,lime,1")) == "weights.csv: lime isn't in items.csv, on line 4"
  expect refusal(with_weight("2025-01,soap,1"))
    == "weights.csv: soap has two weights in 2025-01, on line 4"
  expect refusal(with_weight("2025-02,soap,1"))
    == "weights.csv: mango has no weight in 2025-02. To take it out, give it 0"
  expect refusal(Files { ..good, weights: "" }) == "weights.csv: there are no weights"
  expect refusal(with_weight("2025-02,soap,-1"))
    == "weights.csv: weight: must be at least 0, on line 4"
}

test "bad prices are refused" {
  expect refusal(with_price("2025-02,lime,1"))
    == "prices.csv: lime isn't in items.csv or substitutes.csv, on line 6"
  expect refusal(with_price("2025-02,soap,1"))
    == "prices.csv: soap has two prices in 2025-02, on line 6"
  expect refusal(with_price("9999-12,soap,1")) == "prices.csv: there's no row for 2025-04"
  expect refusal(Files { ..good, prices: good.prices.replace("soap,10", "soap,") })
    == "prices.csv: soap needs a price in 2025-01, when it joins the basket"
  price = each("0", "-1", "NaN", "1.0000001", "99999999999999")
  message = refusal(with_price("2025-03,soap,{price}"))
  expect message.starts_with("prices.csv: price: ") and message.ends_with(", on line 6")
}

test "an item follows one product at a time" {
  files = with_substitutes(
    "2025-02,soap,gel",
    "2025-01,gel,49\n2025-02,gel,50\n2025-03,gel,51\n2025-03,soap,11",
  )

  expect read_survey(files) == sketch(["mango fruit 30@2 ~ 31.5", "soap home 10 ->50 51"])
}

test "an item may go back to an earlier product" {
  files = with_substitutes(
    "2025-03,soap,soap\n2025-02,soap,gel",
    "2025-02,gel,50\n2025-03,gel,51\n2025-03,soap,11",
  )

  expect read_survey(files) == sketch(["mango fruit 30@2 ~ 31.5", "soap home 10 ->50 51>11"])
}

test "bad substitutes are refused" {
  (rows, message) = each(
    ("2025-02,lime,gel", "substitutes.csv: lime isn't in items.csv, on line 2"),
    ("2025-03,soap,mango", "substitutes.csv: mango already belongs to mango, on line 2"),
    ("2025-02,mango,ataulfo", "substitutes.csv: mango is out of season in 2025-02, on line 2"),
    (
      "2025-02,soap,a\n2025-02,soap,b",
      "substitutes.csv: soap has two substitutes in 2025-02, on line 3",
    ),
    ("2025-01,soap,soap", "substitutes.csv: soap replaces itself in 2025-01"),
    ("2024-12,soap,gel", "substitutes.csv: gel starts in 2024-12, outside the index"),
    ("2025-04,soap,gel", "substitutes.csv: gel starts in 2025-04, outside the index"),
    ("2025-02,soap,gel", "prices.csv: gel needs a price in 2025-02, when it takes over"),
  )

  expect refusal(with_substitutes(rows)) == message
}

test "a hand estimate is read as a quote is, from the base month to the last" {
  estimates = "price, month ,product\r\n 10.000001 ,2025-03, soap\r\n29,2025-01,mango"
  expect read_survey(Files { ..good, estimates })
    == sketch(["mango fruit 30=29@2 ~ 31.5", "soap home 10 - -=10.000001"])
}

test "an item's hand estimate is for the product that it follows as the month begins" {
  files = with_estimates(
    "2025-01,gel,51\n2025-02,gel,52\n2025-03,gel,53\n2025-02,soap,12\n2025-03,soap,13",
    with_substitutes("2025-02,soap,gel", "2025-02,gel,50"),
  )

  expect read_survey(files) == sketch(["mango fruit 30@2 ~ 31.5", "soap home 10 -=12>50 -=53"])
}

test "an item's hand estimates are refused just when it has neither a quote nor one it can use" {
  // This tries every choice of rows, before, as and after a substitute comes in.
  (at, followed) = each((1, "soap"), (2, "gel"), (3, "gel"), (4, "cream"))
  date = "2025-0{at + 1}"
  prices = Map.of_pairs([("soap", "11"), ("gel", "21"), ("cream", "31")])
  estimated = ["soap", "gel", "cream"].filter(_ => each(true, false))
  is_quoted = each(true, false)
  season = each("", "2 4")
  files = Files {
    items: "item,group,season\nsoap,home,{season}",
    weights: "month,item,weight\n2025-01,soap,{each(1, 0)}",
    substitutes: "month,item,product\n2025-02,soap,gel\n2025-04,soap,cream",
    prices: "month,product,price\n2025-01,soap,10\n2025-02,gel,20\n2025-03,soap,10\n"
      + "2025-04,cream,30\n2025-05,gel,20\n{date},{followed},{if is_quoted { "7" } else { "" }}",
    estimates: shuffled(
      "month,product,price",
      estimated.map(name => "{date},{name},{prices[name]}"),
      1,
    ),
  }

  is_in_season = season == "" or at == 1 or at == 3
  if estimated.is_empty() or estimated.has(followed) or (is_quoted and is_in_season) {
    expect read_survey(files).items[0].observations[at].hand_estimate
      == if estimated.has(followed) { amount(prices[followed]) } else { none }
  } else {
    expect estimated.any(stray => {
      refusal(files)
        == "estimates.csv: {stray} has an estimate in {date}, "
          + "but its item follows {followed} as that month begins"
    })
  }
}

test "of two stray estimates in a month, the later in the file is named" {
  (earlier, later) = each(("gel", "cream"), ("cream", "gel"))
  files = with_estimates(
    "2025-02,{earlier},1\n2025-02,{later},1",
    with_substitutes("2025-02,soap,gel\n2025-03,soap,cream", "2025-02,gel,50\n2025-03,cream,60"),
  )

  expect refusal(files).starts_with("estimates.csv: {later} has an estimate in 2025-02")
}

test "a hand estimate can't be the first price of an item or a substitute" {
  unpriced = Files { ..good, prices: good.prices.replace("soap,10", "soap,") }
  expect refusal(with_estimates("2025-01,soap,10", unpriced))
    == "prices.csv: soap needs a price in 2025-01, when it joins the basket"
  expect refusal(with_estimates("2025-02,gel,50", with_substitutes("2025-02,soap,gel")))
    == "prices.csv: gel needs a price in 2025-02, when it takes over"
}

test "bad hand estimates are refused, even if they aren't called for" {
  (rows, message) = each(
    ("2025-02,lime,1", "lime isn't in items.csv or substitutes.csv, on line 2"),
    ("2025-01,soap,1\n2025-01,soap,1", "soap has two estimates in 2025-01, on line 3"),
    ("2024-12,soap,1", "2024-12 is outside the index, on line 2"),
    ("2025-04,soap,1", "2025-04 is outside the index, on line 2"),
  )

  // Neither earlier prices nor later weights make the index any longer.
  files = Files {
    ..good,
    prices: good.prices + "2024-12,soap,1",
    weights: good.weights + "2025-04,soap,9",
  }

  expect refusal(with_estimates(rows, files)) == "estimates.csv: {message}"
}

test "a hand estimate needs a month, a product and a price above 0" {
  (row, column) = each(
    ("2025-1,soap,1", "month"),
    ("2025-13,soap,1", "month"),
    (",soap,1", "month"),
    ("2025-01,,1", "product"),
    ("2025-01,soap,", "price"),
    ("2025-01,soap, ", "price"),
    ("2025-01,soap,0", "price"),
    ("2025-01,soap,-1", "price"),
    ("2025-01,soap,NaN", "price"),
    ("2025-01,soap,1.0000001", "price"),
    ("2025-01,soap,99999999999999", "price"),
  )

  message = refusal(with_estimates(row))
  expect message.starts_with("estimates.csv: {column}: ") and message.ends_with(", on line 2")
}

test "estimates.csv may be empty, but a lone row isn't taken for its header" {
  expect read_survey(Files { ..good, estimates: each("", "\n") }) == sketch(as_sketched)
  expect refusal(Files { ..good, estimates: "2025-02,soap,11\n" })
    == "estimates.csv: the header has no column named month"
}

// Tries every line that mixes a header's names with a row's cells, or that leaves a name out.
fn bad_header(header: Str, row: Str) -> Text {
  names = header.split(',').list()
  cells = row.split(',').list()
  lacking = each(0..3)
  mixed =
    List.filled_by(3, at => if at == lacking or each(true, false) { cells[at] } else { names[at] })
  each(mixed, names.filter(name => name != names[lacking])).join(",") + each("", "\n")
}

test "no file is accepted whose only line isn't a whole header" {
  files = each(
    Files { ..good, items: bad_header("item,group,season", "soap,home,1") },
    Files { ..good, weights: bad_header("month,item,weight", "2025-01,soap,1") },
    Files { ..good, substitutes: bad_header("month,item,product", "2025-02,soap,gel") },
    Files { ..good, prices: bad_header("month,product,price", "2025-01,soap,10") },
    Files { ..good, estimates: bad_header("month,product,price", "2025-02,soap,11") },
  )

  expect read_survey(files) fails BadInput { .. }
}

test "substitutes.csv may be empty, or a header in any order" {
  substitutes = each("", "\n", "\u{feff}\r\n", "\u{feff}product, item ,note,month\r\n")
  expect read_survey(Files { ..good, substitutes }) == sketch(as_sketched)
}

test "a prices.csv with no header is refused for the row that it lacks" {
  expect refusal(Files { ..good, prices: "2025-01,soap,10\n" })
    == "prices.csv: there's no row for 2025-01"
}

test "faults are named file by file, then item by item, and then month by month" {
  var files = Files {
    items: "item,group,season\nsoap,home,\nsoap,Home,13",
    weights: "month,item,weight\n2025-01,lime,1\n2025-02,mop,1\n2052-01,soap,1",
    substitutes: "date,item,product\n2025-01,soap,gel\n2052-02,soap,gel",
    prices: "month,product,price\n2025-01,fig,10\n2025-03,mop,5",
    estimates: "month,product,cost\n2024-12,soap,11",
  }

  // Each step has the fault that's named, and a change that mends it.
  steps: List<(Str, Str, Str)> = [
    ("items.csv: soap is listed twice", "soap,Home", "mop,Home"),
    ("items.csv: a season is a list", "Home,13", "Home,"),
    ("items.csv: the group", "Home", "home"),
    ("weights.csv: lime isn't in", "lime", "mop"),
    ("substitutes.csv: the header", "date", "month"),
    ("prices.csv: fig isn't in", "fig", "gel"),
    ("prices.csv: there's no row for 2025-02", "2025-03", "2025-02"),
    ("estimates.csv: the header", "cost", "price"),
    ("estimates.csv: 2024-12 is outside", "2024-12", "2025-02"),
    ("substitutes.csv: gel starts in 2052-02", "2052-02", "2025-02"),
    ("weights.csv: soap has no weight in or before", "2052-01", "2025-01"),
    ("substitutes.csv: gel replaces itself", "02,soap,gel", "02,soap,cream"),
    ("prices.csv: cream needs a price in 2025-02", "mop,5", "mop,5\n2025-02,cream,20"),
    ("weights.csv: soap has no weight in 2025-02", "02,mop,1", "02,mop,1\n2025-02,soap,1"),
    ("estimates.csv: soap has an estimate in 2025-02", "soap,11", "gel,11"),
    ("prices.csv: mop needs a price in 2025-01", "mop,5", "mop,5\n2025-01,mop,5"),
  ]

  for (fault, slip, mended) in steps {
    expect refusal(files).starts_with(fault)
    files = Files {
      items: files.items.replace(slip, mended),
      weights: files.weights.replace(slip, mended),
      substitutes: files.substitutes.replace(slip, mended),
      prices: files.prices.replace(slip, mended),
      estimates: files.estimates.replace(slip, mended),
    }
  }

  expect read_survey(files) succeeds
}

test "damaged files are read or refused, with no panic" (position: u16, byte: u8) {
  files = with_estimates("2025-03,gel,51", with_substitutes("2025-02,soap,gel", "2025-02,gel,50"))
  var texts = [files.items, files.weights, files.substitutes, files.prices, files.estimates]
  edit text = texts[each(0..5)]
  var bytes = copy text.bytes
  bytes[Int(position) % bytes.size] = byte
  text = bytes.utf8_lossy()
  _ = refusal(Files {
    items: texts[0],
    weights: texts[1],
    substitutes: texts[2],
    prices: texts[3],
    estimates: texts[4],
  })
}

// A product that has been replaced goes on being quoted at 999, and estimated too where that's
// allowed.
fn files_for(data: Survey, seed: u32) -> Files {
  var items = "item,group,season"
  var weights = List<Text>(), substitutes = List<Text>(), prices = List<Text>()
  var estimates = List<Text>()
  for item in data.items {
    items += "\n{item.name},{item.group},12"
    var product = item.name, replaced = List<Text>()
    for at, seen in item.observations {
      date = data.months[at].date
      if seen.is_in_season { items += " {date.month}" }
      if data.months[at].has_new_weights {
        weights.push("{date},{item.name},{seen.weight?.text() else "0"}")
      }

      prices.push("{date},{product},{seen.quote?.text() else ""}")
      prices.append(replaced.map(name => "{date},{name},999"))
      if seen.hand_estimate is some(price) { estimates.push("{date},{product},{price}") }
      if seen.hand_estimate is not none or (seen.is_in_season and seen.quote is not none) {
        estimates.append(replaced.map(name => "{date},{name},999"))
      }

      if seen.substitute is some(first) {
        replaced.push(product)
        product = "{item.name} of {date}"
        substitutes.push("{date},{item.name},{product}")
        prices.push("{date},{product},{first}")
      }
    }
  }

  Files {
    items,
    weights: shuffled("month,item,weight", weights, seed),
    substitutes: shuffled("month,item,product", substitutes, seed),
    prices: shuffled("month,product,price", prices, seed),
    estimates: shuffled("month,product,price", estimates, seed),
  }
}

test "a survey that's written to files in any order reads back the same" (seed: u32) {
  // It ends before December, so that a season that isn't blank can describe each item.
  data = first_months(invented(seed), 11)
  expect read_survey(files_for(data, seed)) == data
}

test "prices are refused just when a month has no row, and the first such month is named" {
  // This tries every choice of the months around the base month.
  dates = ["2024-09", "2024-10", "2024-11", "2024-12", "2025-01", "2025-02", "2025-03", "2025-04"]
  listed = dates.filter(date => date == "2025-01" or each(true, false))
  files = Files {
    ..good,
    weights: "month,item,weight\n2025-01,soap,1\n2025-01,mango,0",
    prices: shuffled("month,product,price", listed.map(date => "{date},soap,10"), 1),
  }

  hole =
    dates.first_where(date => listed[0] < date < listed[listed.size - 1] and not listed.has(date))
  expect refusal(files)
    == if hole is some(date) { "prices.csv: there's no row for {date}" } else { "none" }
}
