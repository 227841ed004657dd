#!/usr/bin/env python3
"""Prints the example's map from Chromium to a PDF, and measures the survey's border on the paper."""
import math
import os
import pathlib
import re
import shutil
import subprocess
import sys
import zlib

from program import EXAMPLES, Run

MM_PER_POINT = 25.4 / 72


def print_to_pdf(browser, picture):
    here = pathlib.Path.cwd()
    options = ["--headless", "--no-sandbox", "--no-pdf-header-footer", f"--user-data-dir={here / 'profile'}"]
    command = [browser, *options, "--print-to-pdf=map.pdf", picture.as_uri()]
    subprocess.run(command, check=True, capture_output=True, timeout=120)
    return pathlib.Path("map.pdf").read_bytes()


def stream(pdf, number):
    header = re.search(rb"\n%s 0 obj\n<<.*?/Length (\d+)>> stream\n" % number, pdf, re.DOTALL)
    return zlib.decompress(pdf[header.end() :][: int(header[1])]).decode("latin-1")


def rectangles(drawing):
    """Yields each rectangle's size in the drawing's own units, and in points on the paper."""
    scales = [(1, 1)]
    for line in drawing.splitlines():
        x, y = scales[-1]
        match line.split():
            case ["q"]:
                scales.append((x, y))
            case ["Q"]:
                scales.pop()
            case [across, _, _, down, _, _, "cm"]:
                scales[-1] = x * abs(float(across)), y * abs(float(down))
            case [_, _, width, height, "re"]:
                yield (float(width), float(height)), (x * float(width), y * float(height))


def assert_measures(points, millimetres):
    measured = [float(length) * MM_PER_POINT for length in points]
    assert all(math.isclose(a, b, rel_tol=0.001) for a, b in zip(measured, millimetres)), measured


browser = shutil.which("chromium")
if not browser:
    pathlib.Path(os.environ["SKIP_FILE"]).write_text("chromium isn't installed")
    sys.exit()

run = Run(EXAMPLES / "quebrada.json")
assert "Scale 1:10,000 on A3" in run.text("map.svg")
pdf = print_to_pdf(browser, run.out / "map.svg")

# The survey is 2,800 m by 2,400 m.
(page,) = re.findall(rb"/Contents (\d+) 0 R", pdf)
assert_measures(dict(rectangles(stream(pdf, page)))[280, 240], [280, 240])
assert_measures(re.search(rb"/MediaBox \[0 0 (\S+) (\S+)\]", pdf).groups(), [420, 297])
