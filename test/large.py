#!/usr/bin/env python3
"""Runs the built program on 50 years of a basket the size of a national one.

Pass another number of items to try a larger basket by hand.
"""

import json
import os
import random
import subprocess
import sys
from decimal import Decimal

ITEMS = int(sys.argv[1]) if len(sys.argv) > 1 else 300
MONTHS = [f"{year}-{month:02}" for year in range(1977, 2027) for month in range(1, 13)]
MIDDLE = len(MONTHS) // 2

# A tenth of the items have each season. The second kind wait, since all weights are from January.
SEASONS = {0: [1, 2, 3, 4, 9, 10, 11, 12], 5: range(3, 12)}

rng = random.Random(1)
files = {
    "items.csv": ["item,group,season"],
    "weights.csv": ["month,item,weight"],
    "substitutes.csv": ["month,item,product"],
    "prices.csv": ["month,product,price"],
}
estimates = ["month,product,price"]

for number in range(ITEMS):
    item = product = f"item{number}"
    season = SEASONS.get(number % 10, range(1, 13))
    files["items.csv"].append(f"{item},group{number % 25},{' '.join(map(str, season))}")
    files["weights.csv"] += [f"{month},{item},{rng.randint(1, 99)}" for month in MONTHS[::48]]
    price = rng.uniform(10, 500)
    for at, month in enumerate(MONTHS):
        price *= rng.gauss(1.004, 0.02)
        if at >= MIDDLE:
            estimates.append(f"{month},{product},{price:.1f}")
        if (at > 0 and rng.random() < 0.05) or at % 12 + 1 not in season:
            continue
        if rng.random() < 0.01:
            product = f"{item} of {month}"
            price *= rng.uniform(0.8, 1.4)
            files["substitutes.csv"].append(f"{month},{item},{product}")
        files["prices.csv"].append(f"{month},{product},{price:.2f}")

for name, lines in files.items():
    with open(name, "w") as file:
        file.write("\n".join(lines) + "\n")

# With 1 month allowed, the new method retires most of the basket, and the old one doesn't. Each set of
# weights brings those items back.
for allowed in (4, 2, 1):
    rules = {
        "allowed_missing_months": allowed,
        "minimum_quotes": 2,
        "estimate_missing_from": ["group", "basket"],
        "estimate_off_season_from": ["basket"],
    }
    with open("rules.json", "w") as file:
        json.dump(rules, file)

    command = [os.environ["PROGRAM"], ".", "rules.json"]
    report = subprocess.run(command, check=True, stdout=subprocess.PIPE, text=True).stdout
    _, monthly, by_item = [section.splitlines() for section in report.split("\n\n")]
    assert [line.split()[0] for line in monthly[2:]] == MONTHS

    # Each effect, and each of the two published figures, is rounded by up to half a thousandth.
    gap = float(monthly[-1].split()[3])
    effects = [float(line.split()[-1]) for line in by_item[2:]]
    assert len(effects) == ITEMS
    assert abs(sum(effects) - gap) <= 0.0005 * (ITEMS + 2), (sum(effects), gap)

    # No item of so many accounts for a large part of either index.
    level = max(float(figure) for figure in monthly[-1].split()[1:3])
    assert max(map(abs, effects)) < 10 * level / ITEMS, (max(effects), min(effects), level)

# The last month's bulletin, under the last of those rules.
command += ["--bulletin", MONTHS[-1]]
bulletin = subprocess.run(command, check=True, stdout=subprocess.PIPE, text=True).stdout
one_month, _, twelve_months, _ = bulletin.split("\n\n")
for table in (one_month, twelve_months):
    *groups, whole = [line.rsplit(maxsplit=7) for line in table.splitlines()[2:]]
    assert [row[0] for row in groups] == [f"group{number}" for number in range(25)]
    assert whole[1:3] == monthly[-1].split()[1:3]
    for rate, contribution in ((3, 5), (4, 6)):
        assert sum(Decimal(row[contribution]) for row in groups) == Decimal(whole[rate])
    assert abs(sum(float(row[7]) for row in groups) - float(whole[7])) <= 0.0005 * (25 + 2)

# From the middle month on, every product has a hand estimate for as long as it's followed.
with open("estimates.csv", "w") as file:
    file.write("\n".join(estimates) + "\n")

command = [os.environ["PROGRAM"], ".", "rules.json"]
report = subprocess.run(command, check=True, stdout=subprocess.PIPE, text=True).stdout
by_hand = report.split("\n\n")[1].splitlines()
assert any("estimated by hand" in line for line in by_hand)
assert by_hand[: 2 + MIDDLE] == monthly[: 2 + MIDDLE]
for line, without in zip(by_hand[2 + MIDDLE :], monthly[2 + MIDDLE :], strict=True):
    assert line.split()[:2] == without.split()[:2] and "estimated from" not in line
