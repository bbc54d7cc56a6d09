// These tests run the real main on a simulated machine.
import server/scenarios { CommandResult, run_command, write_file }

const rules_text = `
  {"allowed_missing_months": 3, "minimum_quotes": 1,
  "estimate_missing_from": ["group"], "estimate_off_season_from": []}
  `

fn with_tool(scene: fn()) {
  scenarios.run(
    main,
    autostart: false,
    files: [
      ("rules", rules_text),
      ("in/items.csv", "item,group,season\nlime,fruit,\npear,fruit,\n"),
      ("in/weights.csv", "month,item,weight\n2025-01,lime,1\n2025-01,pear,1\n"),
      ("in/prices.csv", "month,product,price\n2025-01,lime,10\n2025-01,pear,10\n2025-02,pear,12\n"),
    ],
    scene,
  )
}

fn stopped(exit_code: u8, message: Str) -> CommandResult {
  CommandResult { exit_code, stderr: "price-gap: {message}\n" }
}

test "a folder needs no substitutes.csv, and any item can be traced" with scenarios {
  with_tool(() => {
    run = run_command("in rules")
    expect run.exit_code == 0
      and run.stdout.starts_with("First difference: lime (fruit) in 2025-02")
    expect run_command("in rules --item pear").stdout.contains("the effect of pear (fruit)")
  })
}

test "a substitutes.csv that can't be read isn't taken for an absent one" with scenarios {
  with_tool(() => {
    write_file("in/substitutes.csv", [0xff])
    expect run_command("in rules") == stopped(2, "in/substitutes.csv: it isn't UTF-8 text")
  })
}

test "the supplied rules decide the new series" with scenarios {
  with_tool(() => {
    write_file("rules", rules_text.replace(`["group"]`, "[]"))
    expect run_command("in rules").stdout.starts_with("No difference")
  })
}

test "rules that can't be followed are refused" with scenarios {
  (good, bad, message) = each(
    (": 3", ": 0", `"allowed_missing_months": must be at least 1`),
    (`"minimum_quotes": 1,`, "", `"minimum_quotes": is needed`),
    ("[]", `[], "extra": 1`, "line 2: the name at column 69 isn't allowed here"),
  )

  with_tool(() => {
    write_file("rules", rules_text.replace(good, bad))
    expect run_command("in rules") == stopped(2, "rules: {message}")
  })
}

test "bad input exits with 2, and a series that can't be worked out with 1" with scenarios {
  with_tool(() => {
    expect run_command("in rules --item fig") == stopped(2, "--item: fig isn't in items.csv")
    expect run_command("out rules") == stopped(2, "out/items.csv: no such file or folder")
    write_file("in/weights.csv", "month,item,weight\n2025-01,lime,0\n")
    expect run_command("in rules")
      == stopped(1, "the old index has no item left in its basket in 2025-02")
  })
}
