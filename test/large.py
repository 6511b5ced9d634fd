#!/usr/bin/env python3
"""Quotes a very large shoot with the built program: 250 territories, 20 media, the whole calendar,
and 40 contributors whose promises form one circle. Then it orders packages on that shoot,
gives it minimums, and nests its groups deeply."""
import json
import os
import subprocess
import tempfile

TERRITORIES, MEDIA, PEOPLE, HELD_YEARS = 250, 20, 40, 10


def everywhere(fields):
    return {"territories": ["World"], "media": ["all media"], **fields}


territories = [f"territory {n}" for n in range(TERRITORIES)]
media = [f"medium {n}" for n in range(MEDIA)]
people = [f"person {n}" for n in range(PEOPLE)]
shoot = {
    "territories": territories,
    "territory_groups": {"World": territories},
    "media": media,
    "media_groups": {"all media": media},
    "licensees": ["Mode"],
    "rate_tables": {name: [everywhere({"monthly": n + 1})] for n, name in enumerate(people)},
    "contributors": {name: {"role": "model", "rate_table": name} for name in people},
    "agreements": [
        {
            "title": f"{name}, {year}",
            "contributor": name,
            "licensee": "Mode",
            "same_rate_as": [people[(n + 1) % PEOPLE]],
            "uses": [everywhere({"from": f"{year}-01", "through": f"{year}-06"})],
        }
        for n, name in enumerate(people)
        for year in range(2020, 2020 + HELD_YEARS)
    ],
}
request = {"licensee": "Mode", "uses": [everywhere({"from": "0000-01", "through": "9999-12"})]}


def quote():
    with tempfile.TemporaryDirectory() as scratch:
        for name, document in [("shoot.json", shoot), ("request.json", request)]:
            with open(os.path.join(scratch, name), "w") as file:
                json.dump(document, file)

        command = [os.environ["PROGRAM"], "shoot.json", "request.json"]
        return subprocess.check_output(command, cwd=scratch, text=True)


report = quote()
highest_rate = PEOPLE
months = 10_000 * 12 - HELD_YEARS * 6
total = PEOPLE * TERRITORIES * MEDIA * months * highest_rate
assert f"\nTotal: {total:,}.00\n" in report, report[-1000:]
assert report.count("\n  needed ") == PEOPLE * TERRITORIES * MEDIA

# Ten orders cover the same uses, and the third is partly held.
fees = {name: 1_000_000 * (n + 1) for n, name in enumerate(people)}
shoot["packages"] = {"Millennium": everywhere({"months": 12_000, "fees": fees})}
request["packages"] = [{"name": "Millennium", "from": f"{n}000-01"} for n in range(10)]
report = quote()
fee = max(fees.values())
total = PEOPLE * (9 * fee + fee * (12_000 - HELD_YEARS * 6) // 12_000)
assert f"\nTotal: {total:,}.00\n" in report, report[-1000:]
assert report.count("\n  needed ") == PEOPLE * 10

# The highest minimum goes around the whole circle, and is paid once to each person.
shoot["minimums"] = {name: 10_000 * (n + 1) for n, name in enumerate(people)}
request = {"licensee": "Mode", "uses": [everywhere({"from": "2020-07", "through": "2020-07"})]}
report = quote()
minimum = max(shoot["minimums"].values())
added = minimum - TERRITORIES * MEDIA * highest_rate
assert f"\nTotal: {PEOPLE * minimum:,}.00\n" in report, report[-1000:]
raised = f"\n  minimum  {minimum:,}.00, which adds {added:,}.00"
assert report.count(f"{raised}\n") == 1
assert report.count(f"{raised}, at {people[-1]}'s minimum\n") == PEOPLE - 1

# The World is now 100,000 groups deep, declared from the outside in. Each lists the next one twice,
# so a search that followed every route would never end.
levels = ["World"] + [f"level {n}" for n in range(100_000)]
shoot["territory_groups"] = {outer: [inner, inner] for outer, inner in zip(levels, levels[1:])}
shoot["territory_groups"]["World"] += territories[1:]
shoot["territory_groups"][levels[-1]] = territories[:1]
assert quote() == report
