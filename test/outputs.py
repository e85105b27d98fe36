#!/usr/bin/env python3
"""Sends the chart and the list to each kind of file, by every two ways of reaching a file.

If each has a file to itself, both have to arrive whole. If not, the command has to refuse. No other
file may change in either case.

The two logs are tried in the same ways, since each needs a file to itself too.
"""
import contextlib, itertools, os, subprocess, tempfile
from pathlib import Path

INPUTS = {
    "meter": "solution,time,value\nS1,2027-01-07 09:00,110\n",
    "reference": "solution,time,value\nS1,2027-01-07 09:01,100\n",
    "zones": '{"unit": "mM", "zones": [{"name": "A", "polygons": [[[0, 0], [9, 8], [8, 9]]]}]}',
}
EXISTING = {**INPUTS, "old": "", "other_old": ""}
COMMAND = [os.environ["PROGRAM"], *(f"--{name}=files/{name}" for name in INPUTS)]

# The files for the chart and for the list.
TARGETS = [
    *itertools.product(["old", "new"], ["old", "other_old", "new", "other_new"]),
    *itertools.product(INPUTS, ["new"]),
    *itertools.product(["new"], INPUTS),
]
WAYS = ["name", "full path", "linked folder", "link", "link to a link", "hard link"]

# These redirect standard output to the file, as >> does. Only the chart is printed by default.
PRINTED = ["/dev/stdout", "default"]


def path_to(file, way, link):
    """Returns a path that leads to the file. `link` is a free name, for the ways that need one."""
    if way == "name" or way in PRINTED:
        return f"files/{file}"
    if way == "full path":
        return f"{os.getcwd()}/links/../files/{file}"
    if way == "linked folder":
        os.symlink("../files", link)
        return f"{link}/{file}"
    if way == "link":
        os.symlink(f"../files/{file}", link)
    elif way == "link to a link":
        os.symlink(os.path.abspath(path_to(file, "link", f"{link}2")), link)
    elif way == "hard link":
        Path("files", file).touch()
        os.link(f"files/{file}", link)
    return link


def contents():
    return {(path.name, path.read_text()) for path in Path("files").iterdir()}


@contextlib.contextmanager
def new_folder(files):
    with tempfile.TemporaryDirectory(dir=".") as folder:
        os.chdir(folder)
        os.mkdir("files")
        os.mkdir("links")
        for name, text in files.items():
            Path("files", name).write_text(text)
        yield
        os.chdir("..")


def run(targets, ways):
    """Returns the exit code, the files that changed, and both outputs if it succeeded."""
    with new_folder(EXISTING):
        paths = list(map(path_to, targets, ways, ["links/out", "links/pairs"]))
        command, redirect = list(COMMAND), "files/printed"
        for option, path, way in zip(["--out", "--pairs"], paths, ways):
            if way in PRINTED:
                redirect = path
            if way != "default":
                command += [option, way if way in PRINTED else path]
        with open(redirect, "a") as stdout:
            before = contents()
            code = subprocess.call(command, stdout=stdout, stderr=subprocess.DEVNULL, timeout=60)
        changed = {name for name, _ in before ^ contents()}
        outputs = [Path(path).read_text() for path in paths] if code == 0 else None
    return code, changed, outputs


def run_with_logs(logs, ways):
    """Returns the finished process, and the files that changed. A log may be redirected, as by <."""
    with new_folder({**INPUTS, "copy": INPUTS["meter"]}):
        command, redirect = [os.environ["PROGRAM"], "--zones=files/zones"], os.devnull
        for role, log, way in zip(["meter", "reference"], logs, ways):
            if way == "/dev/stdin":
                redirect = f"files/{log}"
            path = way if way == "/dev/stdin" else path_to(log, way, f"links/{role}")
            command += [f"--{role}", path]
        with open(redirect) as stdin:
            before = contents()
            command += ["--pairs", "files/list"]
            done = subprocess.run(command, stdin=stdin, capture_output=True, text=True, timeout=60)
        return done, {name for name, _ in before ^ contents()}


_, _, plain = run(["chart", "list"], ["name", "name"])
for (chart, listing), *ways in itertools.product(TARGETS, WAYS + PRINTED, WAYS + ["/dev/stdout"]):
    if chart != listing and all(way in PRINTED for way in ways):
        continue  # There's only one standard output.
    code, changed, outputs = run([chart, listing], ways)
    case = f"chart to {chart} ({ways[0]}), list to {listing} ({ways[1]}): exit code {code}"
    if chart == listing or chart in INPUTS or listing in INPUTS:
        assert code == 2 and not changed, case
    else:
        assert code == 0 and outputs == plain and changed <= {chart, listing}, case

for reference, *ways in itertools.product(["meter", "copy"], *[WAYS + ["/dev/stdin"]] * 2):
    done, changed = run_with_logs(["meter", reference], ways)
    case = f"the logs are meter ({ways[0]}) and {reference} ({ways[1]}): exit code {done.returncode}"
    if reference == "meter" or ways == ["/dev/stdin"] * 2:
        assert done.returncode == 2 and "the two logs are the same file" in done.stderr, case
        assert not done.stdout and not changed, case
    else:
        assert done.returncode == 0 and "</svg>" in done.stdout and changed == {"list"}, case
