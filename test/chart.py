#!/usr/bin/env python3
"""Reads random charts as a person would, and compares all that they say with the inputs.

It assumes no coordinates. A position is measured by the labels of the axes, a zone is known by
the swatch beside its name, and a figure belongs to the label on its line and the band above it.
"""
import itertools, json, math, os, random, re, statistics, subprocess, sys
from decimal import Decimal
from fractions import Fraction
from types import SimpleNamespace
from xml.etree import ElementTree

CHARTS = int(sys.argv[1]) if len(sys.argv) > 1 else 60
CLOSE = 0.011  # In pixels. The SVG has two decimal places.
IN_MG_DL = {"mg/dL": 1, "mmol/L": 18}


def near(a, b):
    return len(a) == len(b) and all(abs(p - q) <= CLOSE for p, q in zip(a, b))


def expect_places(drawn, expected):
    """Each expected place has a mark of its own, and there are no others."""
    assert len(drawn) == len(expected), (drawn, expected)
    left = list(drawn)
    for place in expected:
        found = [mark for mark in left if near(mark, place)]
        assert found, (place, left)
        left.remove(found[0])


def only(items):
    (item,) = items
    return item


def is_in_triangle(corners, x, y):
    edges = zip(corners, corners[1:] + corners[:1])
    sides = [(bx - ax) * (y - ay) - (by - ay) * (x - ax) for (ax, ay), (bx, by) in edges]
    return min(sides) >= 0 or max(sides) <= 0


def is_number(value):
    return isinstance(value, Fraction)


def random_study(rng, largest_step):
    """The zones are a shuffled fan of triangles. Each row is a solution's (reference, meter)."""
    unit = Fraction(rng.choice(["0.00001", "0.05", "1", "3", largest_step]))
    origin = rng.choice([0, 0, -40, 70])

    def value(steps):
        return (origin + steps) * unit

    heights = sorted(rng.sample(range(0, 121, 10), rng.randint(2, 9)))
    fan = [[(0, 0), (100, low), (100, high)] for low, high in zip(heights, heights[1:])]
    fan = [[(value(x), value(y)) for x, y in rng.sample(corners, 3)] for corners in fan]
    rng.shuffle(fan)
    count = rng.randint(1, len(fan))
    zones = {f"Z{at}": fan[at::count] for at in range(count)}

    def reading(steps, reach):
        odd = rng.choice(["HI", "LO", None, value(rng.randint(-reach, 100 + reach))])
        return odd if rng.random() < 0.2 else value(steps)

    rows, lean, reach = [], rng.randint(-15, 15), rng.choice([0, 300])
    for _ in range(rng.choice([0, 3, 80, 80])):
        x = rng.choice([rng.randint(0, 100), 10 * rng.randint(0, 10)])
        rows.append((reading(x, reach), reading(x + lean + rng.randint(-9, 9), reach)))
    if rng.random() < 0.1:  # Only blank solutions were tested.
        rows = [(Fraction(0) if is_number(x) else x, y) for x, y in rows]
    meaning = "some words " * rng.choice([0, 1, 12])
    return SimpleNamespace(zones=zones, meaning=meaning, rows=rows, step=unit, unit="mM", logs={})


def give_units(study, rng):
    """Puts one log or both in another unit. The rows stay in the zones', so some become 18ths."""
    study.unit, other = rng.sample(list(IN_MG_DL), 2)
    names = rng.choice([["meter"], ["reference"], ["meter", "reference"]])
    study.logs = dict.fromkeys(names, other)

    def moved(value, name):
        if not is_number(value) or value == 0 or name not in names:
            return value
        if other == "mmol/L":
            return round(value / 18, 9) * 18  # A log has only 9 decimal places.
        return value + rng.choice([-1, 0, 1]) * rng.choice([study.step, Fraction("1e-9")]) / 18

    study.rows = [(moved(x, "reference"), moved(y, "meter")) for x, y in study.rows]


def logged(study, name, value):
    if not is_number(value):
        return value
    if name in study.logs:
        value = value * IN_MG_DL[study.unit] / IN_MG_DL[study.logs[name]]
    return Decimal(value.numerator) / value.denominator


def draw(study, window):
    for side, name in enumerate(["reference", "meter"]):
        with open(f"{name}.csv", "w") as log:
            log.write("solution,time,value\n")
            for at, row in enumerate(study.rows):
                if row[side] is not None:
                    log.write(f"S{at},2027-01-07 09:00,{logged(study, name, row[side])}\n")
    zones = [
        {"name": name, "meaning": study.meaning, "polygons": polygons}
        for name, polygons in study.zones.items()
    ]
    with open("zones.json", "w") as file:
        json.dump({"unit": study.unit, "zones": zones}, file, default=float)
    options = f"--meter meter.csv --reference reference.csv --zones zones.json --window {window}"
    command = [os.environ["PROGRAM"], *options.split()]
    command += [f"--{name}-unit={unit}" for name, unit in study.logs.items()]
    return Page(subprocess.run(command, check=True, capture_output=True, timeout=60).stdout)


class Page:
    """The shapes of an SVG by their tags, each with its attributes and its place in the order."""

    def __init__(self, svg):
        self.shapes = []
        for order, element in enumerate(ElementTree.fromstring(svg).iter()):
            shape = SimpleNamespace(tag=element.tag.split("}")[1], words=element.text, order=order)
            for name, text in element.attrib.items():
                value = float(text) if re.fullmatch(r"-?[\d.]+", text) else text
                setattr(shape, name.replace("-", "_"), value)
            if shape.tag == "polygon":
                shape.corners = [tuple(map(float, xy.split(","))) for xy in shape.points.split()]
            if shape.tag == "rect":
                shape.right, shape.bottom = shape.x + shape.width, shape.y + shape.height
            if hasattr(shape, "transform"):
                shape.x, shape.y = map(float, re.findall(r"[\d.]+", shape.transform)[:2])
                shape.tag, shape.words = "upright", element[0].text
            self.shapes.append(shape)
        self.texts = self.all("text")
        self.lines = self.all("line")

    def all(self, tag):
        return [shape for shape in self.shapes if shape.tag == tag]

    def text(self, words, right_of=0):
        return only(text for text in self.texts if text.words == words and text.x > right_of)

    def cells_after(self, label):
        cells = [text for text in self.texts if text.y == label.y and text.x > label.x]
        return sorted(cells, key=lambda cell: cell.x)

    def has_line(self, *ends):
        return any(near((line.x1, line.y1, line.x2, line.y2), ends) for line in self.lines)


def holds(rect, x, y):
    return rect.x <= x <= rect.right and rect.y <= y <= rect.bottom


def scale(labels, start, end):
    """The first label is the value at `start`, and the last is that at `end`."""
    ticks = [Fraction(label.words) for label in labels]
    assert ticks == sorted(set(ticks))
    span = ticks[-1] - ticks[0]
    return ticks, lambda value: start + (end - start) * (Fraction(value) - ticks[0]) / span


def read_plot(page, frame, title_up, unit):
    numbers = [text for text in page.texts if re.fullmatch(r"-?[\d.]+", text.words)]
    below = [t for t in numbers if 9 < t.y - frame.bottom < 50 and t.x <= frame.right]
    beside = [t for t in numbers if t.x < frame.x and frame.y < t.y < frame.bottom + 9]
    below.sort(key=lambda label: label.x)
    beside.sort(key=lambda label: -label.y)
    ticks, x_of = scale(below, frame.x, frame.right)
    ticks_up, y_of = scale(beside, frame.bottom, frame.y)
    for label, tick in zip(below, ticks):
        assert near([label.x], [x_of(tick)])
        assert page.has_line(x_of(tick), frame.y, x_of(tick), frame.bottom)
    for label, tick in zip(beside, ticks_up):
        assert 0 < label.y - y_of(tick) < 6
        assert page.has_line(frame.x, y_of(tick), frame.right, y_of(tick))

    upright = only(t.words for t in page.all("upright") if frame.y < t.y < frame.bottom)
    assert upright == f"{title_up} ({unit})"
    assert any(t.words == f"Reference ({unit})" and 0 < t.y - below[0].y < 30 for t in page.texts)
    dots = [(dot.cx, dot.cy) for dot in page.all("circle") if holds(frame, dot.cx, dot.cy)]
    return SimpleNamespace(frame=frame, ticks=ticks, ticks_up=ticks_up, x=x_of, y=y_of, dots=dots)


def expect_rounded(shown, exact, least_places):
    """A figure is the exact value to its last digit, and is a dash if there's no value."""
    if exact is None:
        assert shown == "–", shown
        return
    places = len(shown.rstrip("%").partition(".")[2])
    assert places >= least_places, shown
    assert abs(Fraction(shown.rstrip("%")) - exact) <= Fraction(1, 2 * 10**places), (shown, exact)


def check_zones(page, study, plot):
    def zone_of(x, y):
        for name, fan in reversed(study.zones.items()):
            if any(is_in_triangle(corners, x, y) for corners in fan):
                return name
        return "Outside every zone"

    found = [zone_of(*point) for point in study.points]
    shapes = [shape for shape in page.all("polygon") if len(shape.corners) == 3]
    assert len(shapes) == sum(map(len, study.zones.values()))
    assert all(shape.order < dot.order for shape in shapes for dot in page.all("circle")[:1])
    swatches = [rect for rect in page.all("rect") if max(rect.width, rect.height) < 20]
    colors = []
    for name in [*study.zones, "Outside every zone", "All plotted pairs"]:
        label = page.text(name, right_of=plot.frame.right)
        count, share = [cell.words for cell in page.cells_after(label)]
        assert int(count) == (len(found) if name == "All plotted pairs" else found.count(name))
        expect_rounded(share, Fraction(100 * int(count), len(found)) if found else None, 1)
        colors += [rect.fill for rect in swatches if rect.y < label.y < rect.bottom]

    # A pair that's in no zone is on the bare page, and a more serious zone is darker.
    assert colors.pop() == page.all("rect")[0].fill
    grays = [299 * r + 587 * g + 114 * b for r, g, b in (bytes.fromhex(c[1:]) for c in colors)]
    assert grays == sorted(set(grays), reverse=True) and len(grays) == len(study.zones), colors
    for (name, fan), color in zip(study.zones.items(), colors):
        own = [shape.corners for shape in shapes if shape.fill == color]
        expected = [sorted((plot.x(x), plot.y(y)) for x, y in corners) for corners in fan]
        expect_places([sum(sorted(corners), ()) for corners in own], [sum(c, ()) for c in expected])
        for text in page.texts:
            if text.words == name and holds(plot.frame, text.x, text.y):
                assert any(is_in_triangle(corners, text.x, text.y - 6) for corners in own)


def check_strips(page, study, plot):
    """A strip above or below the plot is for the meter, and one beside it is for the reference."""
    frame, marks = plot.frame, []
    diamonds = [shape.corners for shape in page.all("polygon") if len(shape.corners) == 4]
    centers = [tuple(sum(part) / 4 for part in zip(*corners)) for corners in diamonds]
    for strip in page.all("rect"):
        if strip is frame or frame.width not in (strip.width, strip.height):
            continue
        if strip.width == frame.width:
            word = "HI" if strip.bottom < frame.y else "LO"
            labels = [t for t in page.texts if strip.y < t.y < strip.bottom and t.x < frame.x]
            drawn = [(x,) for x, y in centers if holds(strip, x, y)]
            expected = [(plot.x(x),) for x, y in study.rows if y == word and is_number(x)]
        else:
            word = "HI" if strip.x > frame.right else "LO"
            below = [t for t in page.texts if 0 < t.y - frame.bottom < 64]
            labels = [t for t in below if strip.x < t.x < strip.right]
            drawn = [(y,) for x, y in centers if holds(strip, x, y)]
            expected = [(plot.y(y),) for x, y in study.rows if x == word and is_number(y)]
        assert only(labels).words == word
        expect_places(drawn, expected)
        marks += drawn
    pairs = [row for row in study.rows if None not in row]
    assert len(marks) == sum(is_number(x) != is_number(y) for x, y in pairs)
    assert len(centers) == len(marks) + bool(marks)  # One more is in the key.


def check_readings(page, study):
    def fate(own, partner):
        if not is_number(own):
            return {"HI": "Reported only as high", "LO": "Reported only as low"}[own]
        if partner is None:
            return "Number with no partner"
        return "In a plotted pair" if is_number(partner) else "Number paired with a high or low"

    fates = {
        "Meter": [fate(y, x) for x, y in study.rows if y is not None],
        "Reference": [fate(x, y) for x, y in study.rows if x is not None],
    }
    columns = {cell.x: cell.words for cell in page.cells_after(page.text("Reading"))}
    for label in {"All readings", *fates["Meter"], *fates["Reference"]}:
        shown = {columns[cell.x]: int(cell.words) for cell in page.cells_after(page.text(label))}
        for log, found in fates.items():
            assert shown[log] == (len(found) if label == "All readings" else found.count(label))


def ticks_reaching(values):
    """The finest ticks at 1, 2 or 5 times a power of ten that span the values in up to 15 steps."""
    low, high = Fraction(min(values)), Fraction(max(values))
    for power, digit in itertools.product(range(-9, 10), [1, 2, 5]):
        step = digit * Fraction(10) ** power
        first, last = math.floor(low / step), math.ceil(high / step)
        if last - first <= 15:
            return [step * count for count in range(first, last + 1)]


def square_root(value):
    return Fraction((Decimal(value.numerator) / value.denominator).sqrt())


def check_bias(page, study, plot):
    key = page.text("Mean bias of a band")
    key_line = only(line for line in page.lines if 0 < key.y - line.y1 < 9 and line.x2 < key.x)
    means = [line for line in page.lines if line.stroke == key_line.stroke and line is not key_line]
    zero = (plot.frame.x, plot.y(0), plot.frame.right, plot.y(0))
    assert sum(near((line.x1, line.y1, line.x2, line.y2), zero) for line in page.lines) == 2
    labels = [text for text in page.texts if text.y > plot.frame.bottom and text.x < plot.frame.x]
    rows = {label.words: page.cells_after(label) for label in labels}

    for low, high in zip(plot.ticks, plot.ticks[1:]):
        def figure(label):
            return only(cell.words for cell in rows[label] if plot.x(low) < cell.x < plot.x(high))

        band = [(x, y) for x, y in study.points if low <= x < high or x == high == plot.ticks[-1]]
        biases = [Fraction(y - x) for x, y in band]
        mean = sum(biases) / len(band) if band else None
        reference = sum(Fraction(x) for x, _ in band)
        places = math.ceil(-math.log10((high - low) / 100) - 1e-9)  # A hundredth of the band
        assert int(figure("Pairs")) == len(band)
        expect_rounded(figure("Mean bias"), mean, places)
        percent = 100 * sum(biases) / reference if reference > 0 else None
        expect_rounded(figure("% of reference"), percent, 1)
        deviation = square_root(statistics.variance(biases)) if len(band) > 1 else None
        expect_rounded(figure("SD of bias"), deviation, places)

        own = [line for line in means if plot.x(low) <= line.x1 < line.x2 <= plot.x(high)]
        expect_places([(line.y1, line.y2) for line in own], [(plot.y(mean),) * 2] if band else [])
        means = [line for line in means if line not in own]
    assert not means


def check_legible(page, plots):
    """All of the page is in view, the dots can be seen, and no words run into others."""
    root, paper = page.shapes[0], page.all("rect")[0]
    assert [*map(float, root.viewBox.split())] == [0, 0, paper.width, paper.height]
    layers = [group for group in page.all("g") if hasattr(group, "id")]
    assert len(layers) == 2
    assert all(layer.fill != paper.fill and layer.fill_opacity >= 0.5 for layer in layers)

    boxes = []
    for text in page.texts:
        if (text.x, text.y) == (0, 0):
            continue  # It's upright, and its group places it.
        width = 0.5 * text.font_size * len(text.words)
        left = text.x - width * {"start": 0, "middle": 0.5, "end": 1}[text.text_anchor]
        top, right = text.y - 0.7 * text.font_size, left + width
        assert holds(paper, left, top) and holds(paper, right, text.y), text
        if not text.words.startswith("Z"):
            assert not any(holds(p.frame, x, text.y) for p in plots for x in (left, right)), text
        for other in boxes:
            assert right < other[0] or other[2] < left or text.y < other[1] or other[3] < top, text
        boxes.append((left, top, right, text.y))


def check(seed, is_converted):
    rng = random.Random(seed)
    study = random_study(rng, 100_000 if is_converted else 1_000_000)
    if is_converted:
        give_units(study, rng)
    study.points = [row for row in study.rows if all(map(is_number, row))]
    window, said = rng.choice([("5m", "5 min"), ("2h", "120 min"), ("45s", "45s"), ("0s", "0s")])
    page = draw(study, window)
    assert any(f"at most {said} apart" in text.words for text in page.texts)
    note = "".join(text.words for text in page.texts if "converted" in text.words)
    assert [name for name in ["meter", "reference"] if name in note] == list(study.logs)
    assert all(f"from {unit} to {study.unit}" in note for unit in study.logs.values())

    upper, lower = [rect for rect in page.all("rect") if rect.fill == "none"]
    scatter = read_plot(page, upper, "Meter", study.unit)
    bias = read_plot(page, lower, "Meter − reference", study.unit)
    assert scatter.ticks == scatter.ticks_up
    references = [x for x, _ in study.points]
    assert bias.ticks == (ticks_reaching([0, *references]) if any(references) else scatter.ticks)
    assert page.has_line(upper.x, upper.bottom, upper.right, upper.y)
    assert len(page.all("circle")) == 2 * len(study.points)
    expect_places(scatter.dots, [(scatter.x(x), scatter.y(y)) for x, y in study.points])
    expect_places(bias.dots, [(bias.x(x), bias.y(y - x)) for x, y in study.points])
    check_zones(page, study, scatter)
    check_strips(page, study, scatter)
    check_readings(page, study)
    check_bias(page, study, bias)
    check_legible(page, [scatter, bias])


for seed in range(2 * CHARTS):
    try:
        check(seed, is_converted=seed >= CHARTS)
    except Exception:
        print(f"the chart for seed {seed} is wrong", file=sys.stderr)
        raise
