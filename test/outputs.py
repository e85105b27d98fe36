#!/usr/bin/env python3
"""Sends the chart and the list to each kind of file, by every two ways of reaching a file.

If each has a file to itself, both have to arrive whole. If not, the command has to refuse. No other
file may change in either case.
"""
import itertools, os, subprocess, tempfile
from pathlib import Path

INPUTS = {
    "meter": "solution,time,value\nS1,2027-01-07 09:00,110\n",
    "reference": "solution,time,value\nS1,2027-01-07 09:01,100\n",
    "zones": '{"unit": "mM", "zones": [{"name": "A", "polygons": [[[0, 0], [9, 8], [8, 9]]]}]}',
}
EXISTING = {**INPUTS, "old": "", "other_old": ""}
COMMAND = [os.environ["PROGRAM"], *(f"--{name}=files/{name}" for name in INPUTS)]

# The files for the chart and for the list.
TARGETS = [
    *itertools.product(["old", "new"], ["old", "other_old", "new", "other_new"]),
    *itertools.product(INPUTS, ["new"]),
    *itertools.product(["new"], INPUTS),
]
WAYS = ["name", "full path", "linked folder", "link", "link to a link", "hard link"]

# These redirect standard output to the file, as >> does. Only the chart is printed by default.
PRINTED = ["/dev/stdout", "default"]


def path_to(file, way, link):
    """Returns a path that leads to the file. `link` is a free name, for the ways that need one."""
    if way == "name" or way in PRINTED:
        return f"files/{file}"
    if way == "full path":
        return f"{os.getcwd()}/links/../files/{file}"
    if way == "linked folder":
        os.symlink("../files", link)
        return f"{link}/{file}"
    if way == "link":
        os.symlink(f"../files/{file}", link)
    elif way == "link to a link":
        os.symlink(os.path.abspath(path_to(file, "link", f"{link}2")), link)
    elif way == "hard link":
        Path("files", file).touch()
        os.link(f"files/{file}", link)
    return link


def contents():
    return {(path.name, path.read_text()) for path in Path("files").iterdir()}


def run(targets, ways):
    """Returns the exit code, the files that changed, and both outputs if it succeeded."""
    with tempfile.TemporaryDirectory(dir=".") as folder:
        os.chdir(folder)
        os.mkdir("files")
        os.mkdir("links")
        for name, text in EXISTING.items():
            Path("files", name).write_text(text)
        paths = list(map(path_to, targets, ways, ["links/out", "links/pairs"]))
        command, redirect = list(COMMAND), "files/printed"
        for option, path, way in zip(["--out", "--pairs"], paths, ways):
            if way in PRINTED:
                redirect = path
            if way != "default":
                command += [option, way if way in PRINTED else path]
        with open(redirect, "a") as stdout:
            before = contents()
            code = subprocess.call(command, stdout=stdout, stderr=subprocess.DEVNULL, timeout=60)
        changed = {name for name, _ in before ^ contents()}
        outputs = [Path(path).read_text() for path in paths] if code == 0 else None
        os.chdir("..")
    return code, changed, outputs


_, _, plain = run(["chart", "list"], ["name", "name"])
for (chart, listing), *ways in itertools.product(TARGETS, WAYS + PRINTED, WAYS + ["/dev/stdout"]):
    if chart != listing and all(way in PRINTED for way in ways):
        continue  # There's only one standard output.
    code, changed, outputs = run([chart, listing], ways)
    case = f"chart to {chart} ({ways[0]}), list to {listing} ({ways[1]}): exit code {code}"
    if chart == listing or chart in INPUTS or listing in INPUTS:
        assert code == 2 and not changed, case
    else:
        assert code == 0 and outputs == plain and changed <= {chart, listing}, case
