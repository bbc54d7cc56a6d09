import ./ledger { Basis }
import ./sketch { amount, invented, sketch }

// Between them, these have an entry of every kind that the older module makes.
const shop: List<Str> = [
  "soap home  10 11 -  12>30 ~31 -@0 -   32@1 33",
  "lime fruit 10 -  -  ~     ~   -   -   11   12",
  "pear fruit ~  ~9 -  10    11  -@0 ~@1 ~9@2 12",
]

fn fill_with(filled: Ledger) -> Ledger {
  Older.fill_ledger.answer_next(filled)
  fill(sketch(shop))
}

test "the older module's ledger passes" (seed: u32) {
  expect fill(invented(seed)) == Older.fill_ledger(invented(seed))
}

test "it passes whatever happens as a long run of missing months ends" {
  sixth = each("-", "-@0", "-@2", "11", "~11", "->11")
  data = sketch(["lime fruit 10 - - - - - {sixth} {each("12@1", "->12@1", "-")} - - - - - - 13"])
  expect fill(data) == Older.fill_ledger(data)
}

test "too few or too many rows or entries are caught" {
  [soap, lime, pear] = Older.fill_ledger(sketch(shop)) else panic("the shop has three items")
  wrong: List<Ledger> = [
    [],
    [soap, lime],
    [soap, lime, pear, pear],
    [soap, copy lime[..8], pear],
    [soap + soap, lime, pear],
  ]
  expect fill_with(each(wrong)) fails WrongCount {}
}

test "a slip in any one entry is caught" {
  data = sketch(shop)
  honest = Older.fill_ledger(data)
  for at, item in data.items {
    for month, entry in honest[at] {
      for wrong in slips(entry) {
        var filled = copy honest
        filled[at][month] = wrong
        expect fill_with(filled) fails WrongEntry { item: item.name, month }
      }
    }
  }
}

// Returns the other entries that can be made from this one's prices, another price, or none.
fn slips(entry: Entry) -> List<Entry> {
  var others = List<Entry>()
  for basis in Basis.all {
    for price in [entry.price, amount("99"), none] {
      if (price is none) != (basis is :outside | :waiting | :retired) { continue }
      for closing in [entry.closing, amount("99"), none] {
        others.push_unique(Entry { basis, price, closing })
      }
    }
  }

  others.filter(other => other != entry)
}
