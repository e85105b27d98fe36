#!/usr/bin/env python3
"""Judges random studies, and compares the CSV, chart, warning and exit code with a plain model.

The model takes the pairs from a run with no criteria, which the run with criteria has to match.
So does a run with one log or both rewritten in the other unit.
"""
import csv, itertools, json, math, os, random, subprocess
from decimal import Decimal
from fractions import Fraction
from pathlib import Path
from xml.etree import ElementTree

SVG = "{http://www.w3.org/2000/svg}"
ZONES = {
    "A": [[0, 0], [200, 160], [200, 240]],
    "B": [[0, 0], [200, 0], [200, 160]],
    "C": [[0, 0], [200, 240], [0, 240]],
}
rng = random.Random(1)
converted_logs = itertools.cycle([["meter"], ["reference"], ["meter", "reference"], ["reference"]])


def write_inputs(size, lots):
    """Returns the meter's rows. They share solutions and times, so that readings compete."""
    def row(level, value):
        shown = rng.choice(["HI", "LO"]) if rng.random() < 0.08 else value
        return {"solution": f"S{level}", "time": f"2027-01-07 09:{rng.randrange(20):02}", "value": shown}

    levels = [rng.choice([50, 100, 100, 150, 210]) for _ in range(size)]
    reference = [row(x, x - rng.choice([0, 1e-9])) for x in levels]
    meter = [{**row(x, x + rng.randint(-25, 25)), "lot": f"L{rng.randrange(lots)}"} for x in levels]
    for name, extra, rows in [("meter", ",lot", meter), ("reference", "", reference)]:
        lines = [",".join(map(str, cells.values())) for cells in rows]
        Path(name).write_text("\n".join([f"solution,time,value{extra}", *lines]))
    zones = [{"name": name, "polygons": [outline]} for name, outline in ZONES.items()]
    Path("zones").write_text(json.dumps({"unit": "mmol/L", "zones": zones}))
    return meter


def random_criterion(at):
    optional = {"from": rng.choice([0, 50, 100]), "below": rng.choice([101, 150]), "min_pairs": 3}
    return {
        "name": f"Rule {at}",
        "zone": rng.choice(list(ZONES)),
        "percent": rng.choice([0, 25, 50, 66.666666666, 66.666666667, 75, 100]),
        **{key: value for key, value in optional.items() if rng.random() < 0.3},
    }


def covers(criterion, reference):
    if reference in ("HI", "LO"):
        return "from" not in criterion and "below" not in criterion
    return criterion.get("from", -math.inf) <= Fraction(reference) < criterion.get("below", math.inf)


def share(within, plotted):
    tenths = math.floor(Fraction(1000 * within, plotted) + Fraction(1, 2))
    if 0 < within < plotted and tenths in (0, 1000):
        return ">99.9%" if tenths else "<0.1%"
    return f"{tenths / 10:.1f}%"


def expected_cells(criterion, pairs):
    covered = [pair for pair in pairs if covers(criterion, pair["reference"])]
    high_or_low = sum(pair["outcome"] == "high or low" for pair in covered)
    plotted = len(covered) - high_or_low
    within = sum("" < pair["zone"] <= criterion["zone"] for pair in covered)
    needed = Fraction(str(criterion["percent"])) / 100 * len(covered)
    is_met = [within + more >= needed for more in range(high_or_low + 1)]
    result = "pass" if all(is_met) else "undecided" if any(is_met) else "fail"
    if plotted < criterion.get("min_pairs", 1):
        result = "too few"
    return [plotted, within, high_or_low, share(within, plotted) if plotted else "", result]


def run(*options):
    """Returns the exit code, the list of pairs, the chart and the lines of standard error."""
    files = [f"--{name}={name}" for name in ["meter", "reference", "zones", "pairs", "out"]]
    done = subprocess.run([os.environ["PROGRAM"], *files, *options], capture_output=True, timeout=300)
    listed, chart = list(csv.DictReader(open("pairs"))), ElementTree.parse("out").getroot()
    return done.returncode, listed, chart, done.stderr.decode().splitlines()


def check_chart(chart, plain, rows, verdict):
    assert [text.text for text in chart.iter(f"{SVG}text")][1] == f"Verdict: {verdict}"
    lines = {}
    for text in chart.findall(f"{SVG}text"):
        assert float(text.get("y")) < float(chart.get("height"))
        if float(text.get("y")) > float(plain.get("height")):
            lines.setdefault(text.get("y"), []).append((text.text, text.get("font-weight")))
    shown = [line for line in lines.values() if len(line) > 1 and line[0][0] != "Group"]
    assert len(shown) == len(rows)
    for line, (_, group, *counts, percent, result) in zip(shown, rows):
        cells = [group or "All pairs", *(f"{count:,}" for count in counts), percent or "–", result]
        assert line == [(cell, "normal" if result == "pass" else "bold") for cell in cells], line


def expected_warnings(listed):
    left_out = [row for row in listed if row["outcome"] == "unpaired"]
    meter, reference = [
        f"{sum(bool(row[log]) for row in left_out)} of {sum(bool(row[log]) for row in listed)} {log} readings"
        for log in ["meter", "reference"]
    ]
    return [f"{meter} and {reference} have no partner, and weren't judged"] if left_out else []


def check_warnings(chart, errors, expected):
    assert [line for line in errors if "judged" in line] == [f"zonechart: warning: {w}" for w in expected]
    assert [text.text for text in chart.iter(f"{SVG}text") if "judged" in text.text] == expected


def check_converted(code, listed, names):
    """The same study, with these logs in mg/dL, has the same pairs, zones and verdict."""
    def in_mg_dl(cell):
        return cell if cell in ("", "HI", "LO") else f"{(Decimal(cell) * 18).normalize():f}"

    for name in names:
        header, *rows = csv.reader(open(name))
        rows = [[*row[:2], in_mg_dl(row[2]), *row[3:]] for row in rows]
        Path(name).write_text("\n".join(map(",".join, [header, *rows])))
    verdict = Path("verdict").read_text()
    options = [f"--{name}-unit=mg/dL" for name in names]
    code_again, listed_again, _, _ = run("--criteria=criteria", "--verdict=converted", *options)
    assert code_again == code and Path("converted").read_text() == verdict
    assert listed_again == [{**row, **{name: in_mg_dl(row[name]) for name in names}} for row in listed]


def check(size, lots, by):
    meter = write_inputs(size, lots)
    criteria = [random_criterion(at) for at in range(rng.randint(1, 3))]
    Path("criteria").write_text(json.dumps({"criteria": criteria, **({"by": by} if by else {})}))
    code, listed, plain, plain_errors = run()
    assert code == 0
    check_warnings(plain, plain_errors, [])

    pairs = [pair for pair in listed if pair["outcome"] != "unpaired"]
    groups = {"": pairs}
    if by:
        groups.update((row[by], []) for row in meter)
        for pair in pairs:
            groups[meter[int(pair["meter_line"]) - 2][by]].append(pair)
    rows = [
        [criterion["name"], group, *expected_cells(criterion, members)]
        for criterion in criteria
        for group, members in groups.items()
    ]
    results = {row[-1] for row in rows}
    verdict = "Fail" if "fail" in results else "Pass" if results == {"pass"} else "Undecided"

    code, listed_again, chart, errors = run("--criteria=criteria", "--verdict=verdict")
    assert code == {"Pass": 0, "Fail": 4, "Undecided": 5}[verdict] and listed_again == listed
    assert list(csv.reader(open("verdict")))[1:] == [list(map(str, row)) for row in rows], criteria
    check_chart(chart, plain, rows, verdict)
    check_warnings(chart, errors, expected_warnings(listed))
    check_converted(code, listed, next(converted_logs))
    return verdict


verdicts = {check(rng.choice([0, 4, 12, 60]), 3, by) for by in [None, "lot", "solution"] * 50}
assert verdicts == {"Pass", "Fail", "Undecided"}
check(100_000, 5_000, "lot")
