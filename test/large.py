#!/usr/bin/env python3
"""Opens a tower in the built program, walls up an exit, and prints a poster for every landing."""
import fcntl, json, os, pty, re, select, struct, subprocess, sys, termios, time
from xml.etree import ElementTree

FLOORS = int(sys.argv[1]) if len(sys.argv) > 1 else 20
STAIRS = {0: "A", 6: "B", 13: "C", 19: "D"}


def floor(level):
    """Forty rooms of 4 by 17 squares along one corridor. Four of them are staircases."""
    north = "".join("#" + STAIRS.get(room, ".") * 4 for room in range(20)) + "#"
    south = "#...." * 20 + "#"
    doors = "##+##" * 20 + "#"
    wall = "#" * 101
    corridor = "#" + "." * 99 + "#"
    middle = corridor.replace("#", "*") if level == 0 else corridor
    rows = [wall, *[north] * 17, doors, corridor, middle, corridor, doors, *[south] * 17, wall]
    # Stair A's poster is on its door, and the others are on the wall beside theirs.
    posters = [{"x": room * 5 + 3 if room else 2, "y": 19, "facing": "north"} for room in STAIRS]
    rooms = [{"x": room * 5 + 2, "y": 30, "name": f"Flat {room}"} for room in range(20)]
    rooms += [
        {"x": room * 5 + 1, "y": 1, "name": f"Storeroom {room}"}
        for room in range(20)
        if room not in STAIRS
    ]
    equipment = [{"x": room * 5 + 2, "y": 38, "kind": "extinguisher"} for room in range(20)]
    equipment += [{"x": 50, "y": 20, "kind": "fire_alarm"}, {"x": 1, "y": 1, "kind": "first_aid_kit"}]
    return dict(name=f"Floor {level}", rows=rows, rooms=rooms, posters=posters, equipment=equipment)


def screen():
    """Only the cells that change are sent, so this replays the cursor's moves."""
    cells, row, column = {}, 1, 1
    for code, char in re.findall(r"\x1b\[([0-?]*[ -/]*[@-~])|(.)", output.decode(errors="ignore")):
        if char:
            cells[row, column] = char
            column += 1
        elif move := re.fullmatch(r"(\d+);(\d+)H", code):
            row, column = map(int, move.groups())
    return "\n".join("".join(cells.get((y, x), " ") for x in range(1, 81)) for y in range(1, 25))


def press(keys, expected):
    started = time.monotonic()
    os.write(terminal, keys.encode())
    while expected not in screen():
        assert select.select([terminal], [], [], 50)[0], f"it didn't show {expected}:\n{screen()}"
        output.extend(os.read(terminal, 65536))
    print(f"{time.monotonic() - started:.2f} s until {expected!r}")


os.mkdir("tower")
with open("tower/plan.json", "w") as file:
    measures = {"limit_metres": 120, "square_metres": 1, "flight_metres": 8}
    measures |= {"extinguisher_limit_metres": 30, "emergency_number": "112", "assembly_point": "gate"}
    json.dump({**measures, "floors": [floor(level) for level in range(FLOORS)]}, file)

output = bytearray()
terminal, inner = pty.openpty()
fcntl.ioctl(inner, termios.TIOCSWINSZ, struct.pack("HHHH", 24, 80, 0, 0))
editor = subprocess.Popen(
    [os.environ["PROGRAM"], "tower"], stdin=inner, stdout=inner, env={**os.environ, "TERM": "xterm"}
)
try:
    press("", "Two ways out")
    press("L" * 10 + "wh", "Only one way out")
    press("P", f"Wrote {FLOORS * 4} posters")
    os.write(terminal, b"q")
    assert editor.wait(50) == 0
finally:
    editor.kill()

with open("tower/plan.json") as file:
    assert file.read().count("*") == 1

with open("tower/posters.html", encoding="utf-8") as file:
    pages = re.findall(r"^<svg viewBox.*?^</svg>", file.read(), re.S | re.M)
texts = [" ".join(ElementTree.fromstring(page).itertext()) for page in pages]
assert len(texts) == FLOORS * 4 and all("YOU ARE HERE" in text for text in texts)
assert all("No second route" in text for text in texts[:4])
assert all("Second route" in text for text in texts[4:])
assert all("Go through the door ahead." in text for text in texts[4::4])
for words in ["Call 112", "Meet at: gate", "m away, in Flat", "m away, on stair A."]:
    assert all(words in text for text in texts)
for page, text in zip(pages, texts):
    # The floor's 22 symbols, three in the key, and the reader's mark there and on the plan
    assert len(re.findall(r"<polygon points='[^']*' fill='white'", page)) == 22 + 3 + 2
    plans = page.count("<svg x=")
    names = text.replace("m away, in Flat", "")
    assert names.count("Flat") == 20 * plans and names.count("Storeroom") == 16 * plans
