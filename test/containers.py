#!/usr/bin/env python3
"""Runs 11,000 cartons, half loaded into 20 containers, with room to spare and without, and audits the advice."""
import collections
import csv
import os
import random
import re
import resource
import subprocess

CONTAINERS = [f"C{n}" for n in range(int(os.environ.get("CONTAINERS", 20)))]
rng = random.Random(1)


def write(name, header, rows):
    with open(name, "w", newline="", encoding="utf-8") as file:
        csv.writer(file).writerows([header.split()] + rows)


catalog = {
    f"M{n}": {f"BODY{n}": 1, f"RAIL{n % 5}": rng.randint(1, 2), f"HW{n % 3}": rng.randint(1, 3)}
    for n in range(40)
}
litres = {code: 5 if "HW" in code else rng.randint(60, 400) for parts in catalog.values() for code in parts}
products = [(model, finish) for model in catalog for finish in ["oak", "ash", "teak"]]
ordered, planned, listed = collections.Counter(), collections.Counter(), {}
for container in CONTAINERS:
    for model, finish in rng.choices(rng.sample(products, 12), k=125):
        ordered[model, finish] += 1
        for code, count in catalog[model].items():
            planned[container] += count * litres[code]
            for _ in range(count):
                listed[f"V{len(listed)}"] = (code, "" if "HW" in code else finish, container)
assert len(listed) >= 550 * len(CONTAINERS)

aboard, loaded = {}, collections.Counter()
for barcode, (code, _, container) in listed.items():
    if rng.random() < 0.5:
        aboard[barcode] = rng.choice(CONTAINERS) if rng.random() < 0.02 else container
        loaded[aboard[barcode]] += litres[code]

write("list.csv", "barcode carton finish container", [(key, *row) for key, row in listed.items()])
write("scans.csv", "time barcode container action", [("2027-01-07 08:00", *row, "load") for row in aboard.items()])
write(
    "order.csv",
    "model finish quantity price",
    [(*product, count, rng.randint(2000, 20000) * 1000) for product, count in ordered.items()],
)
write(
    "catalog.csv",
    "model carton quantity has_finish volume",
    [
        (model, code, count, "no" if "HW" in code else "yes", litres[code] / 1000)
        for model, parts in catalog.items()
        for code, count in parts.items()
    ],
)


def processor_seconds():
    return sum(resource.getrusage(resource.RUSAGE_CHILDREN)[:2])


def audit(percent, sealed, *more_arguments):
    """Gives each container this percentage of the volume that's listed for it."""
    capacity = {name: planned[name] * percent // 100 for name in CONTAINERS}
    rows = [(name, capacity[name] / 1000, "yes" if name in sealed else "no") for name in CONTAINERS]
    write("containers.csv", "container capacity sealed", rows)
    arguments = "--catalog catalog.csv --order order.csv --packing-list list.csv --out out.csv scans.csv"
    command = [os.environ["PROGRAM"], *arguments.split(), "--containers", "containers.csv", *more_arguments]
    ran = subprocess.run(command, capture_output=True, encoding="utf-8")
    assert ran.returncode == 1 and ran.stderr == "", ran.stderr

    brought, moves = collections.Counter(), []
    for line in ran.stdout[ran.stdout.index("Load these") : ran.stdout.index("Differences from")].splitlines():
        cells = re.split(r"  +", line.strip())
        missing = re.search(r"([\d,]+) x ((?:BODY|RAIL|HW)\d+)", line)
        if not missing:
            continue
        if len(cells) == 5:
            target = cells[2]
        brought[target] += int(missing[1].replace(",", "")) * litres[missing[2]]
        moves += [(barcode, target) for barcode in re.findall(r"V\d+", cells[-1])]

    assert all(name not in sealed and loaded[name] + brought[name] <= capacity[name] for name in brought)
    assert not any(aboard.get(barcode) in sealed for barcode, _ in moves)

    # Most of the cartons that can go where they're listed still do.
    as_listed = [listed[barcode][2] == target for barcode, target in moves if listed[barcode][2] not in sealed]
    assert sum(as_listed) > 0.85 * len(as_listed), (sum(as_listed), len(as_listed))
    return ran.stdout


for sealed in [[], CONTAINERS[:4]]:
    before = processor_seconds()
    report = audit(150, sealed)
    assert processor_seconds() - before < len(CONTAINERS) / 20
    assert "stopped early" not in report and "No open container" not in report
    assert ("can't supply" in report) == bool(sealed)

assert "No open container" in audit(90, CONTAINERS[:1], "--effort", "1")
