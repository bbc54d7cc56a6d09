{
  "allowed_missing_months": 3,
  "minimum_quotes": 2,
  "estimate_missing_from": ["group", "basket"],
  "estimate_off_season_from": ["group", "basket"]
}
