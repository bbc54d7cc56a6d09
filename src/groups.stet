// A survey's groups, and each one's own index.
import ./series { Series }
import ./survey { Survey }

// `items` has positions in the survey.
pub data Group { name: Text, items: List<Int> }

// An index in one month. It's empty if the month opened with none of its items in the basket.
pub data Reading { level: F64, is_empty: Bool }

// A group's index or value has passed what a float can hold with all its digits.
pub data OutOfRange {}

// Returns the groups in order of first appearance.
pub fn list(data: Survey) -> List<Group> {
  List
    .filled_by(data.items.size, item => item)
    .group_by(item => data.items[item].group)
    .map((name, items) => Group { name, items })
}

// Returns the group's index in each month from the base to `last`. It moves by the values that the
// older module gave the whole index, which have been checked against their items' prices.
pub fn Group.index(self, method: Series, last: Size) -> List<Reading> {
  var level = series.base_level
  var readings: List<Reading> = [Reading { level, is_empty: true }]
  for month in 1..last + 1 {
    is_empty = @items.all(item => method.ledger[item][month].price is none)
    if not is_empty {
      values = method.points[month].values
      opening = @items.sum(item => values[item].opening)
      closing = @items.sum(item => values[item].closing)
      level *= closing / opening
      if not [opening, closing, level].all(has_all_digits) { fail OutOfRange {} }
    }

    readings.push(Reading { level, is_empty })
  }

  readings
}

fn has_all_digits(number: F64) -> Bool { F64.smallest_normal() <= number <= F64.max_value() }
