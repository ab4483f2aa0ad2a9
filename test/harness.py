"""Writes the input files and runs the built program, for the Python scripts in this folder."""
import collections
import csv
import os
import subprocess


def write(name, header, rows):
    with open(name, "w", newline="", encoding="utf-8") as file:
        csv.writer(file).writerows([header.split()] + rows)


def has_finish(code):
    return not code.startswith("HW")


def draw_catalog(rng):
    """Forty models, each with a body of its own, that share their rails and hardware."""
    return {
        f"M{n}": {f"BODY{n}": 1, f"RAIL{n % 5}": rng.randint(1, 2), f"HW{n % 3}": rng.randint(1, 3)}
        for n in range(40)
    }


def kinds(catalog, model, finish):
    """The code and the finish of each carton of one piece."""
    return [
        (code, finish if has_finish(code) else "") for code, count in catalog[model].items() for _ in range(count)
    ]


def draw_plan(rng, catalog, finishes, containers, pieces_each):
    """Fills each container with twelve products.

    Returns the quantity of each product, and the code, finish and container of each barcode.
    """
    products = [(model, finish) for model in catalog for finish in finishes]
    ordered, listed = collections.Counter(), {}
    for container in containers:
        for product in rng.choices(rng.sample(products, 12), k=pieces_each):
            ordered[product] += 1
            for kind in kinds(catalog, *product):
                listed[f"V{len(listed)}"] = (*kind, container)
    return ordered, listed


def write_catalog(catalog, litres=None):
    """There's a column of volumes only if `litres` gives one for each code."""
    rows = [
        [model, code, count, "yes" if has_finish(code) else "no"] + ([litres[code] / 1000] if litres else [])
        for model, parts in catalog.items()
        for code, count in parts.items()
    ]
    write("catalog.csv", "model carton quantity has_finish" + (" volume" if litres else ""), rows)


def write_order(rng, ordered):
    """Draws a price for each product."""
    rows = [(*product, count, rng.randint(2000, 20000) * 1000) for product, count in ordered.items()]
    write("order.csv", "model finish quantity price", rows)


def write_list(listed):
    write("list.csv", "barcode carton finish container", [(barcode, *row) for barcode, row in listed.items()])


def write_scans(name, rows):
    write(name, "time barcode container action", rows)


def run(*more_arguments):
    arguments = "--catalog catalog.csv --order order.csv --packing-list list.csv --out out.csv scans.csv"
    command = [os.environ["PROGRAM"], *arguments.split(), *more_arguments]
    return subprocess.run(command, capture_output=True, encoding="utf-8")
