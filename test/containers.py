#!/usr/bin/env python3
"""Runs 11,000 cartons, half loaded into 20 containers, with room to spare and without, and audits the advice."""
import collections
import os
import random
import re
import resource

import harness

CONTAINERS = [f"C{n}" for n in range(int(os.environ.get("CONTAINERS", 20)))]
rng = random.Random(1)

catalog = harness.draw_catalog(rng)
litres = {code: 5 if "HW" in code else rng.randint(60, 400) for parts in catalog.values() for code in parts}
ordered, listed = harness.draw_plan(rng, catalog, ["oak", "ash", "teak"], CONTAINERS, 125)
assert len(listed) >= 550 * len(CONTAINERS)

aboard, planned, loaded = {}, collections.Counter(), collections.Counter()
for barcode, (code, _, container) in listed.items():
    planned[container] += litres[code]
    if rng.random() < 0.5:
        aboard[barcode] = rng.choice(CONTAINERS) if rng.random() < 0.02 else container
        loaded[aboard[barcode]] += litres[code]

harness.write_catalog(catalog, litres)
harness.write_order(rng, ordered)
harness.write_list(listed)
harness.write_scans("scans.csv", [("2027-01-07 08:00", *row, "load") for row in aboard.items()])


def processor_seconds():
    return sum(resource.getrusage(resource.RUSAGE_CHILDREN)[:2])


def audit(percent, sealed, *more_arguments):
    """Gives each container this percentage of the volume that's listed for it."""
    capacity = {name: planned[name] * percent // 100 for name in CONTAINERS}
    rows = [(name, capacity[name] / 1000, "yes" if name in sealed else "no") for name in CONTAINERS]
    harness.write("containers.csv", "container capacity sealed", rows)
    ran = harness.run("--containers", "containers.csv", *more_arguments)
    assert ran.returncode == 1 and ran.stderr == "", ran.stderr

    brought, moves = collections.Counter(), []
    for line in ran.stdout[ran.stdout.index("Load these") : ran.stdout.index("Differences from")].splitlines():
        cells = re.split(r"  +", line.strip())
        missing = re.search(r"([\d,]+) x ((?:BODY|RAIL|HW)\d+)", line)
        if not missing:
            continue
        if len(cells) == 5:
            target = cells[2]
        brought[target] += int(missing[1].replace(",", "")) * litres[missing[2]]
        moves += [(barcode, target) for barcode in re.findall(r"V\d+", cells[-1])]

    assert all(name not in sealed and loaded[name] + brought[name] <= capacity[name] for name in brought)
    assert not any(aboard.get(barcode) in sealed for barcode, _ in moves)

    # Most of the cartons that can go where they're listed still do.
    as_listed = [listed[barcode][2] == target for barcode, target in moves if listed[barcode][2] not in sealed]
    assert sum(as_listed) > 0.85 * len(as_listed), (sum(as_listed), len(as_listed))
    return ran.stdout


for sealed in [[], CONTAINERS[:4]]:
    before = processor_seconds()
    report = audit(150, sealed)
    assert processor_seconds() - before < len(CONTAINERS) / 20
    assert "stopped early" not in report and "No open container" not in report
    assert ("can't supply" in report) == bool(sealed)

assert "No open container" in audit(90, CONTAINERS[:1], "--effort", "1")
