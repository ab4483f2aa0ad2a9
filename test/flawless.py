#!/usr/bin/env python3
"""Loads 40 containers exactly to an order for a modular range, and expects nothing to need attention."""
import random

import harness

rng = random.Random(1)

# Any of four headboards goes with any of four frames, so no carton tells which model it's for.
catalog = {f"M{n}": {f"HEAD{n % 4}": 1, f"FRAME{n // 4}": 1, "HW": rng.randint(1, 2)} for n in range(16)}
containers = [f"C{n}" for n in range(40)]
ordered, listed = harness.draw_plan(rng, catalog, ["oak", "ash", "teak"], containers, 120)

harness.write_catalog(catalog)
harness.write_order(rng, ordered)
harness.write_list(listed)
harness.write_scans("scans.csv", [("2027-01-07 08:00", barcode, row[2], "load") for barcode, row in listed.items()])

ran = harness.run()
summary = ran.stdout.split("\n\n")[0]
assert summary.startswith("Complete: 4,800 of 4,800 ") and ran.returncode == 0, summary + ran.stderr
