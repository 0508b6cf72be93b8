#!/usr/bin/env python3
# Settles a collaboration far larger than any real one with the built program, $PROGRAM, and checks
# the spec's three rules on the JSON that it prints. An argument changes the number of members.
import json
import os
import random
import subprocess
import sys
from collections import Counter
from datetime import date, timedelta

count = int(sys.argv[1]) if len(sys.argv) > 1 else 2000
rng = random.Random(1)


def day(offset):
    return str(date(2025, 1, 1) + timedelta(offset))


def member(i):
    fields = {
        "name": f"m{i}",
        "measures": {"authors": rng.randint(1, 200)},
        "cap": {"percent": rng.randint(0, 20)},
        "payments": [{"date": day(365 * n), "francs": rng.randint(0, 10**5)} for n in range(10)],
    }
    if i % 4 == 0:
        fields["notice_given"] = day(rng.randrange(3650))
    return fields


def milestone(n):
    fields = {"name": f"step {n}", "percent": 20, "due": day(rng.randrange(3650))}
    if rng.random() < 0.7:
        fields["delivered"] = day(rng.randrange(3650))
    dates = [day(offset) for offset in rng.sample(range(3650), n)]
    fields["assessments"] = [
        {"date": when, "percent": rng.randint(0, 10000) / 100}
        for when in dates
        if when <= fields.get("delivered", when)
    ]
    return fields


def piece(i):
    return {
        "name": f"p{i}",
        "value": rng.randint(0, 10**6),
        "builder": f"m{rng.randrange(count)}",
        "milestones": [milestone(n) for n in range(5)],
        "reassignments": [
            {
                "date": day(offset),
                "to": f"m{rng.randrange(1, count, 4)}",
                "restart_fee": rng.randint(0, 10**5),
            }
            for offset in rng.sample(range(3650), i % 4)
        ],
    }


agreement = {
    "budget": count * 10**7 + 1,
    "start": day(0),
    "end": day(3650),
    "notice_months": 12,
    "formula": [{"percent": 70, "by": {"measure": "authors"}}, {"percent": 30, "by": "equal_parts"}],
    "calls": [{"due": day(365 * n), "percent": 10} for n in range(10)],
    "members": [member(i) for i in range(count)],
    "equipment": [piece(i) for i in range(5 * count)],
}
command = [os.environ["PROGRAM"], "--on", day(3000)]
given = json.dumps(agreement).encode()
assert b"Next requests" in subprocess.check_output(command, input=given, timeout=120)
settled = json.loads(subprocess.check_output(command + ["--json"], input=given, timeout=120))
accounts = settled["accounts"]

assert len(accounts) == count and len(settled["equipment"]) == 5 * count
assert sum(a["obligation"] for a in accounts) + settled["unfunded"] == agreement["budget"]
for terms, a in zip(agreement["members"], accounts):
    assert (a["obligation"] - a["share"]) * 100 <= a["share"] * terms["cap"]["percent"]

credited = 0
for pledged, valued in zip(agreement["equipment"], settled["equipment"]):
    credit = sum(part["francs"] for part in valued["parts"] if part["credit"] != "unassigned")
    assert credit <= pledged["value"]
    credited += credit

    by_builder = Counter()
    for part in valued["parts"]:
        if part["credit"] != "unassigned":
            (builder,) = part["credit"].values()
            by_builder[builder] += part["francs"]
    for fee in valued["fees"]:
        by_builder[fee["old_builder"]] -= fee["francs"]
        by_builder[fee["new_builder"]] += fee["francs"]
    assert all(francs >= 0 for francs in by_builder.values())
kinds = ["delivered", "assessed", "promised", "fees"]
assert credited == sum(a["contribution"][kind] for a in accounts for kind in kinds)
assert any(a["contribution"]["assessed"] for a in accounts) and settled["unassessed"]
assert any(a["contribution"]["fees"] for a in accounts)
assert any(fee["francs"] < fee["agreed"] for p in settled["equipment"] for fee in p["fees"])
assert any(a["departure"]["arrears_at_notice"] for a in accounts if "departure" in a)
assert settled["overdue"] and all(entry["due"] < day(3000) for entry in settled["overdue"])
