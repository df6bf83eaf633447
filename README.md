# Escape Route Posters

This program helps you make escape posters for a building. You draw its floors in the terminal, and it finds the rooms that have only one way out or are too far from an exit. It then prints a poster for each place that you choose, turned so that up is straight ahead for the person who reads it. It doesn't know your fire code.

## Try it
Build the program, and start it with a folder for your building, which it makes if it's missing.

    stet build
    tmp/main tmp/house

1. **Draw.** Type `rLLLJr` for a hall, `kke` for an exit, `hksa` for stair A and `jHHhhhsb` for stair B. Then `a` adds a floor above, and takes you there.
2. **Check.** Press `c`. It lists five problems: the ground floor's hall has only one way out, and four landings have no poster. Esc closes the list.
3. **Hang a poster.** Type `llj` to stand by the south wall, and `pj` to hang a poster on it. The arrows are the first route from the cursor, and the dots are the second:

       ████████████████████████████████
       ██· · · · · · · · · · · · · · ██
       ██· · → → → → → → → → → → → ≡A██
       ██≡B·•↑•· · · · · · · · · · · ██
       ██· · · · · · · · · · · · · · ██
       ██████P↓████████████████████████

       Two ways out: 23 m by stair A, or 25 m by stair B.

4. **Print.** Press `P`. The screen says that it wrote 1 poster, and that 3 landings have no poster. Press `q` to quit, and open `tmp/house/posters.html` in a browser. It has one A4 page, headed "Floor 1, by stair B", with plans of both floors and directions for both routes. The first begins "Turn left."

For a finished building with seven posters, open a copy of the example:

    cp -r examples/linden-court tmp/
    tmp/main tmp/linden-court

## Your own building
| Keys | What they do |
|-|-|
| arrows or `hjkl`, `HJKL` | move by one square, or by five |
| `r`, move, `r` | draw a room from corner to corner |
| `w` `f` `d` `e` `v` `x` | draw a wall, floor, a door, an exit or an elevator, or erase |
| Space, move, one of those | fill a rectangle |
| `o` | draw a door that opens only along its arrow, or turn one |
| `s`, a letter | draw stairs, which lead to the same letter directly above and below |
| `i`, then `e` `a` `f` | place or remove an extinguisher (`FE`), a fire alarm (`AL`) or a first aid kit (`++`) |
| `<` `>` | go to the floor below or above |
| `a` `b` `X` | copy this floor to the top or the bottom, or remove it |
| `n`, `m` | name the room, or change a setting (Ctrl-U empties a field) |
| `c` | list the problems |
| `p`, an arrow | hang or take down a poster on that wall or door, for a reader at the cursor |
| Enter, `P` | preview the posters, or print them |
| `u` `U` `?` `q` | undo, redo, show the help, quit |

A new plan has squares of 1 m, counts 8 m of walking for each floor of stairs, and limits the walk to an exit to 30 m. Press `m` to change those, to limit the walk to an extinguisher, or to give every poster an emergency number and an assembly point.

Rooms with one way out are filled with `1`, and those with none with `!`. Places beyond your limit are shaded `░`. Two routes count as two ways out if they share no staircase, even if they share a door, a corridor or an exit. From a place that needs no stairs, they must also end at different exits. A route uses a staircase only if it steps on it, so draw an enclosed stairwell as stairs throughout.

Press `P` again after any change. If no poster is left, it removes `posters.html`.

The drawing is saved in the folder as `plan.json` as you go, and only one editor can have a folder open. If another program changes that file, the editor keeps its version as `plan-other-N.json` before it saves. If it can't save, the screen says NOT SAVED, and the drawing is printed on the terminal when the program ends.

[NOTES.md](NOTES.md) has the finer rules.

## Limits
**In the editor**
- The terminal needs at least 40 columns by 24 rows to show all that `P` says. Under 80 columns, other lines may be cut short.
- The preview shows only as much of the floor around the reader as fits, and their mark hides any equipment on their own square.
- If two posters are read from one square, Enter previews the first, even just after hanging the second.
- A wall with a poster on each side shows only one of them on the screen.
- A change that another program makes to `plan.json` during a save may be missed and overwritten.
- A building can be slow if routes have a choice of staircases on many floors, and a tangle further on keeps two routes from staying apart or sends them far around, though no one staircase does. An example is three ways to the street that each cross two of the same three staircases. Each such floor can double the time and the memory. With ten, one building took 27 s and 1.3 GB on opening and after each edit.

**On the page,** everything has to fit one sheet of A4. `P` says how many posters had no space for a sign, but doesn't warn of the rest of these, so look at each page before you put it up.
- Directions are 4 mm high with one or two runs of stairs, 2.5 mm with four and 1.5 mm with seven. Each floor that a route crosses adds a plan, and with dozens of those, some signs are left out.
- On a plan 100 squares long, a square is under 2 mm wide. The reader's mark then hides the poster's own door, or an exit next to it, though not the exit's sign. Drawing with larger squares helps.
- Rooms' names don't shrink, so those of many small rooms can cover much of the plan. Once it's full, the rest are left out.
- A symbol for equipment is 6 mm across, so in a tight place it moves aside, with a line to a dot on its square. The reader's mark, an arrowhead or a staircase's letter can cover that dot.
- A long name for the building, a floor or a room with equipment shrinks its whole line. A long number or assembly point shrinks too, or takes two lines.
- Long names in capitals can run off the page's header.

## What's proved
The proofs hold for every drawing. They cover what the program works out, and not how that's drawn on the screen or the page. They don't say that it never crashes or hangs. Their definitions are in `src/rules.stet` and `src/poster_rules.stet`, and trust a few small helpers, such as the one that looks up a square.

**Routes**
- Every route starts at the cursor or the poster's reader, goes one square or one flight at a time, stays out of walls, and ends at the first exit that it steps on. Its length is the sum of its steps and flights.
- No route enters an elevator, or passes a one-way door except along its arrow.
- Two routes never step on stairs with the same letter, and from a place that needs no stairs they end at different exits. A place gets fewer than two only if it has no more that keep those rules.
- A lone route is the shortest. Of two, the first is the shortest that leaves a second, and the second is the shortest that's left. A tie goes to the fewest steps before the first flight, or before the exit if there's no flight, and the first route chooses first.

**The editor**
- Every square of floor is rightly counted as having no way out, one or two. A place is beyond the limit just when no walk out is within it.
- Those counts, the routes from the cursor and the posters that `P` lays out are for the drawing as it is now.
- Every poster's reader stands on floor and faces a wall or a door, and equipment is only on floor or stairs. Redrawing removes either one just when that stops being so. Hanging a poster or taking it down changes no square.

**Posters**
- Each poster is laid out once, with its reader's routes. It has a whole plan of their floor, and of each other floor where a route takes a step.
- On each plan, up is straight ahead of the reader, and right is their right. Routes, one-way doors and equipment turn with it, and the two routes' lines, lengths and directions are never mixed up.
- Directions begin "Go through the door ahead." just when the route starts straight ahead. They begin with left or right only if its first sideways step is to that side, and "Turn around." only if it starts straight back.
- A poster on a door with stairs straight behind it is worked out to be on that staircase's landing.
- A poster picks the nearest equipment of each kind that its reader can walk to and come back from, with no flight and without stepping on an exit. The distance is the shortest such walk there.
- The search for a sign's place stays inside the edges and off the things that it's given, and gives up only if there's no such place.

**Saving**
- No file is written or removed until the folder is locked, and the plan has been read or found missing. `P` removes a file only if there are no posters.
- Each save first reads the file. If that holds anything but what the editor last read, wrote or tried to write, it isn't replaced until a copy is kept.
- Every change leaves the drawing in need of a save until one succeeds. After any edit, the program's last step finds the drawing in the file, or saves it, or prints it.
- Each kind of square reads back as the kind that was saved.

## What's only tested
- **The printed page.** Tests read `posters.html` back and compare its plans, routes, signs, symbols, names and sentences with the drawing, for the example and for random buildings at many scales. They check that signs and names hide nothing that a reader needs, and what a crowded page leaves out. No test opens a browser, so page breaks and whether small print can be read aren't tested. Names are measured for a wide font, DejaVu Sans, and only roughly outside ASCII.
- **A poster's words.** This covers whether a route that starts back gets a side or "Turn around.", all later sentences, rounding, ties between equipment, the heading, and the landing of any poster that isn't on a stair door.
- **The screen.** This covers the keys, undo, the flags and shading, the names, the preview, the messages and the list of problems.
- **The drawing.** Stairs that touch get one letter, new floors get the right numbers, hanging a poster changes no route, and a route carries straight on where nothing else decides.
- **The files.** A whole plan reads back the same, and is saved soon and under the right name, even after a signal. A second editor is kept out. A kill, a power cut or a failing disk leaves the old drawing or the new one, and any other program's plan. After `P`, `posters.html` matches the drawing.
- **Speed.** The built program edits and prints a tower of 20 floors. On a terrace of 13 floors and 24 staircases, each step has to take under 5 s and 500 MB, and random terraces have to need few searches.

The routes, and what's in reach, are also compared with an exhaustive search on random buildings, which checks the definitions that the proofs use.
