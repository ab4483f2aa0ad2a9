#!/usr/bin/env python3
"""Runs a season's worth of cartons through the built program, and audits its list and its report."""
import collections
import csv
import datetime
import os
import random
import re

import harness

CONTAINERS = int(os.environ.get("CONTAINERS", 200))
PIECES_PER_CONTAINER = 120
FINISHES = ["sồi", "óc chó", "teak"]
rng = random.Random(1)

catalog = harness.draw_catalog(rng)
containers = [f"C{n}" for n in range(CONTAINERS)]
ordered, listed = harness.draw_plan(rng, catalog, FINISHES, containers, PIECES_PER_CONTAINER)

# Some cartons are forgotten, misloaded, scanned twice or taken back off.
scans, aboard = [], {}
for barcode, (_, _, container) in listed.items():
    luck = rng.random()
    if luck < 0.02:
        continue
    if luck < 0.04:
        container = f"C{rng.randrange(CONTAINERS)}"
    scans += [(barcode, container, "load")] * rng.choice([1, 1, 1, 2])
    if luck > 0.98:
        scans.append((barcode, container, "unload"))
    else:
        aboard[barcode] = container

start = datetime.datetime(2027, 1, 7)
timed = [(start + datetime.timedelta(seconds=at), *scan) for at, scan in enumerate(scans)]
rng.shuffle(timed)
harness.write_catalog(catalog)
harness.write_order(rng, ordered)
harness.write_list(listed)
harness.write_scans("scans.csv", timed)

ran = harness.run()
assert ran.returncode == 1 and ran.stderr == "", ran.stderr
assert "stopped early" not in ran.stdout

with open("out.csv", newline="", encoding="utf-8-sig") as file:
    rows = list(csv.DictReader(file))
assert len(rows) == len(aboard)
assert {row["barcode"]: row["container"] for row in rows} == aboard

pieces, shipped = collections.defaultdict(list), collections.Counter()
for row in rows:
    if row["piece"]:
        pieces[row["piece"]].append(row)
for cartons in pieces.values():
    held = sorted(listed[row["barcode"]][:2] for row in cartons)
    product = (cartons[0]["model"], max(finish for _, finish in held))
    assert held == sorted(harness.kinds(catalog, *product))
    assert len({row["container"] for row in cartons}) == 1
    shipped[product] += cartons[0]["status"] == "ordered"
assert all(count <= ordered[product] for product, count in shipped.items())
assert ran.stdout.startswith(f"Complete: {sum(shipped.values()):,} of {sum(ordered.values()):,} ")

headings = re.findall(r"^Container (\S+): (\d+) complete pieces \((\d+) cartons", ran.stdout, re.M)
held = collections.Counter(row["container"] for row in rows)
whole = collections.Counter(cartons[0]["container"] for cartons in pieces.values())
assert headings == [(name, str(whole[name]), str(held[name])) for name in sorted(held)]

# A second file that repeats half of the scans changes nothing.
harness.write_scans("half.csv", timed[::2])
assert harness.run("half.csv").stdout == ran.stdout

# Once all the advice has been followed, the whole order is aboard.
advice = ran.stdout[ran.stdout.index("Load these") : ran.stdout.index("Differences from")]
moves = []
for line in advice.splitlines():
    cells = re.split(r"  +", line.strip())
    if " x " not in cells[0]:
        continue
    if len(cells) == 5:
        container = cells[2].replace("any one", "C0")
    moves += [("2028-01-01 08:00", barcode, container, "load") for barcode in re.findall(r"V\d+", cells[-1])]
harness.write_scans("moves.csv", moves)
total = sum(ordered.values())
assert harness.run("moves.csv").stdout.startswith(f"Complete: {total:,} of {total:,} ")

# A twentieth of the cartons are then written off, wherever they are.
damaged = {barcode for barcode in listed if rng.random() < 0.05}
harness.write(
    "list.csv",
    "barcode carton finish container damaged",
    [(key, *row, "yes" if key in damaged else "") for key, row in listed.items()],
)
ran = harness.run()
assert ran.returncode == 1 and ran.stderr == "", ran.stderr
advice, written_off, still_aboard = re.split(
    "Written off as damaged|Damaged cartons still aboard", ran.stdout[ran.stdout.index("Load these") :]
)
assert damaged.isdisjoint(re.findall(r"V\d+", advice))
assert sorted(re.findall(r"V\d+", written_off)) == sorted(damaged)
named = [(key, line.split()[0]) for line in still_aboard.splitlines() for key in re.findall(r"V\d+", line)]
assert sorted(named) == sorted((key, aboard[key]) for key in damaged & aboard.keys())
assert f" stranded cartons ({len(named):,} damaged)" in ran.stdout.splitlines()[1]

with open("out.csv", newline="", encoding="utf-8-sig") as file:
    rows = list(csv.DictReader(file))
assert sorted(row["barcode"] for row in rows) == sorted(aboard)
assert {row["barcode"] for row in rows if row["status"] == "damaged"} == damaged & aboard.keys()
assert damaged.isdisjoint(row["barcode"] for row in rows if row["piece"])
