#!/usr/bin/env python3
"""Opens, prints and edits a building whose stairs shift along on every floor, in 5 s and 500 MB."""
import json, os, resource, sys
from xml.etree import ElementTree
from editor import Editor


def floor(level):
    """A and B join F0 to F1, C and D join F1 to F2, and so on."""
    stairs = {bay: chr(65 + bay) for bay in range(24) if level - 1 <= bay // 2 <= level}
    north = "".join("#" + stairs.get(bay, ".") * 4 for bay in range(24)) + "#"
    south, doors, wall = "#...." * 24 + "#", "##+##" * 24 + "#", "#" * 121
    corridor = ("#" if level else "*") + "." * 119 + "#"
    rows = [wall, *[north] * 6, doors, corridor, corridor, doors, *[south] * 6, wall]
    posters = [{"x": 60, "y": 8, "facing": "north"}] if level == 12 else []
    return dict(name=f"F{level}", rows=rows, posters=posters)


os.mkdir("terrace")
with open("terrace/plan.json", "w") as file:
    measures = {"limit_metres": 30, "square_metres": 1, "flight_metres": 8}
    json.dump({**measures, "floors": [floor(level) for level in range(13)]}, file)

with Editor("terrace") as editor:
    assert editor.press("", "675 problems") < 5
    assert editor.press("P", "Wrote 1 poster") < 5
    assert editor.press("w", "Wall") < 5
    # A wall at (5, 8) makes stair B a longer way than A.
    assert editor.press("H" * 11 + "w" + "L" * 11 + ">" * 12, "Two ways out: 308 m") < 5
    editor.quit()

peak = resource.getrusage(resource.RUSAGE_CHILDREN).ru_maxrss
megabytes = peak * (1 if sys.platform == "darwin" else 1024) / 1e6
print(f"{megabytes:.0f} MB")
assert megabytes < 500

with open("terrace/posters.html", encoding="utf-8") as file:
    html = file.read()
page = ElementTree.fromstring(html[html.index("<svg viewBox") : html.rindex("</svg>")] + "</svg>")
lines = [text.strip() for text in page.itertext() if text.strip()]
for heading, walk in [
    ("First route, 308 m", "Follow the line 54 m to stair W."),
    ("Second route, 318 m", "Follow the line 59 m to stair X."),
]:
    at = lines.index(heading)
    assert lines[at + 1].endswith("Turn right.") and lines[at + 2].endswith(walk), lines[at:]
