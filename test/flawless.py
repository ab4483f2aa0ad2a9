#!/usr/bin/env python3
"""Loads 40 containers exactly to an order for a modular range, and expects nothing to need attention."""
import collections
import csv
import os
import random
import subprocess

rng = random.Random(1)


def write(name, header, rows):
    with open(name, "w", newline="", encoding="utf-8") as file:
        csv.writer(file).writerows([header.split()] + rows)


# Any of four headboards goes with any of four frames, so no carton tells which model it's for.
catalog = {f"M{n}": {f"HEAD{n % 4}": 1, f"FRAME{n // 4}": 1, "HW": rng.randint(1, 2)} for n in range(16)}
products = [(model, finish) for model in catalog for finish in ["oak", "ash", "teak"]]
ordered, listed = collections.Counter(), []
for container in range(40):
    for model, finish in rng.choices(rng.sample(products, 12), k=120):
        ordered[model, finish] += 1
        for code, count in catalog[model].items():
            for _ in range(count):
                listed.append((f"V{len(listed)}", code, "" if code == "HW" else finish, f"C{container}"))

write("list.csv", "barcode carton finish container", listed)
write(
    "scans.csv",
    "time barcode container action",
    [("2027-01-07 08:00", barcode, container, "load") for barcode, _, _, container in listed],
)
write(
    "order.csv",
    "model finish quantity price",
    [(*product, count, rng.randint(2000, 20000) * 1000) for product, count in ordered.items()],
)
write(
    "catalog.csv",
    "model carton quantity has_finish",
    [
        (model, code, count, "no" if code == "HW" else "yes")
        for model, parts in catalog.items()
        for code, count in parts.items()
    ],
)

arguments = "--catalog catalog.csv --order order.csv --packing-list list.csv --out out.csv scans.csv"
ran = subprocess.run([os.environ["PROGRAM"], *arguments.split()], capture_output=True, encoding="utf-8")
summary = ran.stdout.split("\n\n")[0]
assert summary.startswith("Complete: 4,800 of 4,800 ") and ran.returncode == 0, summary + ran.stderr
