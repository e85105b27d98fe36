#!/usr/bin/env python3
"""Runs the built program on large inputs, and checks its results with Python's own fractions."""
import collections, csv, datetime, json, os, random, subprocess, sys
from fractions import Fraction
from xml.etree import ElementTree

SIZE = int(sys.argv[1]) if len(sys.argv) > 1 else 100_000
START = datetime.datetime(2027, 1, 7)
SVG = "{http://www.w3.org/2000/svg}"
rng = random.Random(1)


def write_log(name, rows):
    with open(name, "w") as log:
        log.write("solution,time,value\n")
        for solution, second, value in rows:
            log.write(f"{solution},{START + datetime.timedelta(seconds=second)},{value}\n")


def write_zones(step, unit="mg/dL"):
    """Three zones, split at 20% below and above the reference, with a corner at every step."""
    lower = [[x, x * 4 / 5] for x in range(0, 601, step)]
    upper = [[x, x * 6 / 5] for x in range(0, 601, step)]
    outlines = {"Good": lower + upper[::-1], "Low": lower + [[600, 0]], "High": upper + [[0, 720]]}
    zones = [{"name": name, "polygons": [outline]} for name, outline in outlines.items()]
    with open("zones.json", "w") as file:
        json.dump({"unit": unit, "zones": zones}, file)


def expected_result(reference, meter, factor):
    if meter in ("HI", "LO"):
        return "high or low"
    x, y = Fraction(reference) / factor, Fraction(meter) / factor
    if x > 600 or y > 720:
        return "outside every zone"
    return "High" if y >= x * 6 / 5 else "Low" if y <= x * 4 / 5 else "Good"


def random_values(factor):
    """Returns a reference and a meter value, which are often on a border or a hair from one."""
    tenths = rng.randint(1, 6100 * factor)
    percent = rng.choice([80, 120, rng.randint(50, 150)])
    billionths = tenths * percent * 10**6 + rng.choice([-1, 0, 1])
    meter = rng.choice(["HI", "LO"]) if rng.random() < 0.01 else f"{billionths}e-9"
    return f"{tenths}e-1", meter


def check(place_of, window, unit_options=(), factor=1):
    """`place_of` gives the solution and the time of each reference and meter reading.

    One of the zones' unit is `factor` of the logs'.
    """
    values = [random_values(factor) for _ in range(SIZE)]
    write_log("reference.csv", [(*place_of(at), value[0]) for at, value in enumerate(values)])
    write_log("meter.csv", [(*place_of(at), value[1]) for at, value in enumerate(values)])
    options = "--meter meter.csv --reference reference.csv --zones zones.json --pairs pairs.csv"
    command = [os.environ["PROGRAM"], *options.split(), "-o", "chart.svg", "--window", window]
    subprocess.run([*command, *unit_options], check=True, timeout=300)

    counts = collections.Counter()
    for at, row in enumerate(csv.DictReader(open("pairs.csv"))):
        assert row["meter_line"] == row["reference_line"] == str(at + 2), row
        assert Fraction(row["reference"]) == Fraction(values[at][0]), row
        result = expected_result(*values[at], factor)
        assert (row["zone"] or row["outcome"]) == result, row
        counts[result] += 1
    assert sum(counts.values()) == SIZE

    chart = ElementTree.parse("chart.svg")
    for layer in ("pairs", "biases"):
        assert len(chart.find(f"{SVG}g[@id='{layer}']")) == SIZE - counts["high or low"]
    shown = "|".join(text.text for text in chart.iter(f"{SVG}text"))
    for zone in ("Good", "Low", "High"):
        assert f"|{zone}|{counts[zone]:,}|" in shown, zone


write_zones(step=5)
check(lambda at: (f"S{at % 500}", at), "5m")

# Here any meter reading could pair with any reference reading.
write_zones(step=600)
check(lambda at: ("S", at // 1000), "1000h")

# Few of these values have an exact decimal in the zones' unit.
write_zones(step=5, unit="mmol/L")
check(lambda at: (f"S{at % 500}", at), "5m", ["--meter-unit=mg/dL", "--reference-unit=mg/dL"], 18)
