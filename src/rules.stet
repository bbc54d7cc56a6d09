// The supplied rules for the new method.
import json { Json }
import ./retirement { AllowedMonths }

// Whose quotes an estimate follows: the item's own group, or every item's.
pub type Source = group | basket

pub type QuoteCount = Int where it >= 1

// Each list of sources is tried in order. If none has enough quotes, the price stays as it was.
pub data Rules {
  allowed_missing_months: AllowedMonths,
  minimum_quotes: QuoteCount,
  estimate_missing_from: List<Source>,
  estimate_off_season_from: List<Source>,
}

Rules is Json

pub fn Rules.sources(self, is_in_season: Bool) -> [Source] {
  if is_in_season { @estimate_missing_from } else { @estimate_off_season_from }
}
