#!/usr/bin/env python3
"""Opens a few films in Chromium, and looks and points where viewer.py says that the tips and halos are.

So it tries the real pixels, under the grain, and shows that viewer.py agrees with a browser.
"""
import base64
import html
import json
import math
import os
import pathlib
import re
import shutil
import subprocess
import sys

from support.program import film_of
from support.viewer import part, scenes_in

# The film is in the page twice: to be pointed at, and as a picture whose pixels can be read.
PAGE = """<!doctype html><meta charset="utf-8"><body style="margin: 0">%s
<img hidden src="data:image/svg+xml;base64,%s">
<script>onload = () => {
  const svg = document.querySelector("svg"), {width, height} = svg.viewBox.baseVal
  svg.style = `position: fixed; width: ${width}px; height: ${height}px`
  const canvas = new OffscreenCanvas(width, height).getContext("2d")
  canvas.drawImage(document.querySelector("img"), 0, 0, width, height)
  document.body.textContent = JSON.stringify(%s.map(([x, y]) => {
    Object.assign(svg.style, {left: `${100 - x}px`, top: `${100 - y}px`})
    const titled = document.elementFromPoint(100, 100).closest(":has(> title)")
    const [red, green, blue] = canvas.getImageData(x, y, 1, 1).data
    return [(red + green + blue) / (3 * 255), titled.querySelector("title").textContent]
  }))
}</script>"""

CHROMIUM = shutil.which("chromium") or shutil.which("google-chrome")


def look(svg, points):
    """Returns how light the film is at each point, and what pointing there shows."""
    page = pathlib.Path("film.html").absolute()
    page.write_text(PAGE % (svg.decode(), base64.b64encode(svg).decode(), json.dumps(points)), "utf-8")
    command = [CHROMIUM, "--headless", "--disable-background-networking", "--user-data-dir=profile"]
    if os.geteuid() == 0 or os.environ.get("STET_NO_BROWSER_SANDBOX"):
        command.append("--no-sandbox")  # It can't have one there, and opens only this page.
    done = subprocess.run(command + ["--dump-dom", page.as_uri()], capture_output=True, timeout=120)
    answer = re.search(r"<body.*?>(\[.*\])</body>", done.stdout.decode())
    assert answer, f"the film didn't open: {done.stderr.decode()[-500:]}"
    return dict(zip(points, json.loads(html.unescape(answer[1]))))


def check(groups, outliers=1):
    """Each group's values begin with that many outliers."""
    rows = [(name, value) for name, values in enumerate(groups) for value in values]
    svg = film_of(rows)
    dots = [dot for scene in scenes_in(svg) for dot in part(scene, "tip")]
    bold_tips = [dot.anchor() for dot in dots if dot.number("r") * dot.zoom >= 1.5]
    assert len(bold_tips) > 20

    halos = {}  # Each outlier's tip, and then a ring of points around it, by its tooltip.
    for name, lone in ((name, lone) for name, values in enumerate(groups) for lone in values[:outliers]):
        tooltip = f"line {rows.index((name, lone)) + 2}: {lone}"
        [(x, y)] = [dot.anchor() for dot in dots if dot.tooltip == tooltip]
        halos[tooltip] = [(x, y)] + [(x + 9 * math.cos(at * math.tau / 8), y + 9 * math.sin(at * math.tau / 8))
                                     for at in range(8)]

    seen = look(svg, bold_tips + sum(halos.values(), []))
    assert all(seen[tip][0] < 0.3 for tip in bold_tips), "a tip isn't where it should be"
    for tooltip, (tip, *ring) in halos.items():
        assert seen[tip][0] < 0.3, f"{tooltip} has no dot"
        assert {seen[point][1] for point in [tip] + ring} == {tooltip}, f"{tooltip} can't be pointed at"

        # The strand itself may cross one of the ring's points.
        assert sum(seen[point][0] > 0.75 for point in ring) >= 7, (tooltip, [seen[point] for point in ring])


if not CHROMIUM:
    pathlib.Path(os.environ["SKIP_FILE"]).write_text("Chromium isn't installed")
    sys.exit()

crowd, drooping_crowd = list(range(70, 91)), list(range(-90, -69))
check([[30] + crowd * 50, [0] + crowd * 10, [140] + crowd])
check([[-30] + drooping_crowd * 50, [0] + drooping_crowd, [-140] + crowd, [140] + drooping_crowd * 10])
check([[30, 140] + crowd * 10, [10, 130] + crowd * 3, [0, 140] + crowd], outliers=2)
check([[-30, -140] + drooping_crowd * 10, [0, -140] + drooping_crowd, [-1, 140] + crowd], outliers=2)
