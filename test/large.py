#!/usr/bin/env python3
"""Opens a tower in the built program, walls up an exit, and prints a poster for every landing."""
import json, os, re, sys
from xml.etree import ElementTree
from editor import Editor

FLOORS = int(sys.argv[1]) if len(sys.argv) > 1 else 20
STAIRS = {0: "A", 6: "B", 13: "C", 19: "D"}


def floor(level):
    """Forty rooms of 4 by 17 squares along one corridor. Four of them are staircases."""
    north = "".join("#" + STAIRS.get(room, ".") * 4 for room in range(20)) + "#"
    south = "#...." * 20 + "#"
    doors = "##+##" * 20 + "#"
    wall = "#" * 101
    corridor = "#" + "." * 99 + "#"
    middle = corridor.replace("#", "*") if level == 0 else corridor
    rows = [wall, *[north] * 17, doors, corridor, middle, corridor, doors, *[south] * 17, wall]
    # Stair A's poster is on its door, and the others are on the wall beside theirs.
    posters = [{"x": room * 5 + 3 if room else 2, "y": 19, "facing": "north"} for room in STAIRS]
    rooms = [{"x": room * 5 + 2, "y": 30, "name": f"Flat {room}"} for room in range(20)]
    rooms += [
        {"x": room * 5 + 1, "y": 1, "name": f"Storeroom {room}"}
        for room in range(20)
        if room not in STAIRS
    ]
    equipment = [{"x": room * 5 + 2, "y": 38, "kind": "extinguisher"} for room in range(20)]
    equipment += [{"x": 50, "y": 20, "kind": "fire_alarm"}, {"x": 1, "y": 1, "kind": "first_aid_kit"}]
    return dict(name=f"Floor {level}", rows=rows, rooms=rooms, posters=posters, equipment=equipment)


os.mkdir("tower")
with open("tower/plan.json", "w") as file:
    measures = {"limit_metres": 120, "square_metres": 1, "flight_metres": 8}
    measures |= {"extinguisher_limit_metres": 30, "emergency_number": "112", "assembly_point": "gate"}
    json.dump({**measures, "floors": [floor(level) for level in range(FLOORS)]}, file)

with Editor("tower") as editor:
    editor.press("", "Two ways out")
    editor.press("L" * 10 + "wh", "Only one way out")
    editor.press("P", f"Wrote {FLOORS * 4} posters")
    editor.quit()

with open("tower/plan.json") as file:
    assert file.read().count("*") == 1

with open("tower/posters.html", encoding="utf-8") as file:
    pages = re.findall(r"^<svg viewBox.*?^</svg>", file.read(), re.S | re.M)
texts = [" ".join(ElementTree.fromstring(page).itertext()) for page in pages]
assert len(texts) == FLOORS * 4 and all("YOU ARE HERE" in text for text in texts)
assert all("No second route" in text for text in texts[:4])
assert all("Second route" in text for text in texts[4:])
assert all("Go through the door ahead." in text for text in texts[4::4])
for words in ["Call 112", "Meet at: gate", "m away, in Flat", "m away, on stair A."]:
    assert all(words in text for text in texts)
for page, text in zip(pages, texts):
    # The floor's 22 symbols, three in the key, and the reader's mark there and on the plan
    assert len(re.findall(r"<polygon points='[^']*' fill='white'", page)) == 22 + 3 + 2
    plans = page.count("<svg x=")
    names = text.replace("m away, in Flat", "")
    assert names.count("Flat") == 20 * plans and names.count("Storeroom") == 16 * plans
