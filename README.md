# Escape Route Posters

Draw a building's floors and stairs in the terminal, find the rooms with only one way out, and print a correctly turned escape poster for each landing.

    stet build
    cp -r examples/linden-court tmp/
    tmp/main tmp/linden-court

The argument is a folder for one building, which is made if it's missing. The drawing is saved there as `plan.json` as you go. `P` writes `posters.html` beside it, with an A4 page for each poster, to print from a browser. Press `P` again after any change. If no poster is left, it removes that file.

Use a terminal of at least 40 columns by 24 rows, which shows all that `P` has to say. Under 80 columns, the hints, the help and other lines may be cut short.

If another program changes `plan.json` while the editor is open, the next save first keeps that version, byte for byte, as `plan-other-N.json`, with the lowest N from 1 that's free. The screen says so, and each copy is named again when you quit. If the file can't be read or copied, it's left alone, and the screen says NOT SAVED. A change that's made during the save itself, between its look at the file and its write, may be missed and overwritten.

Once you've made an edit, the program looks at `plan.json` again as it ends, by `q`, Ctrl-C or a signal such as SIGTERM or SIGHUP. If that's missing or isn't your drawing, it saves in the same way, and if it can't, it prints the drawing on the terminal. If you've made no edit, it writes nothing.

The screen shows both routes from the cursor. Rooms with one way out are filled with `1`, those with none with `!`, and places beyond your limit are shaded `░`. A room's name is cut short there, or left out, rather than hide all of its marks or all of its shading.

| Keys | What they do |
|-|-|
| arrows or `hjkl`, `HJKL` | move by one square, or by five |
| `r`, move, `r` | draw a room from corner to corner |
| `w` `f` `d` `e` `v` `x` | wall, floor, door, exit, elevator, erase |
| Space, move, one of those | fill a rectangle |
| `o` | a door that opens only along its arrow. Again turns it |
| `s`, a letter | stairs, which lead to the same letter directly above and below |
| `i`, then `e` `a` `f` | an extinguisher (`FE`), a fire alarm (`AL`) or a first aid kit (`++`), on floor or stairs. The same again removes it |
| `<` `>` | go to the floor below or above |
| `a` `b` `X` | copy this floor to the top or the bottom, or remove it |
| `n`, `m` | name the room; set the limits, the scale, other names, the emergency number and the assembly point |
| `c` | list the problems, including landings with no poster, and rooms that are short of an extinguisher |
| `p`, an arrow | hang or take down a poster on that wall or door, for a reader at the cursor |
| Enter, `P` | look at the posters, print them |
| `u` `U` `?` `q` | undo, redo, help, quit |

To try it from nothing, run `tmp/main tmp/house` and type these, leaving out the spaces:

    rLLLJr  kke  hksa  jHHhhhsb  a  lljpj  P

That draws a hall, an exit, two staircases, a floor above and a poster there, and prints it.

[NOTES.md](NOTES.md) says what counts as a second route, and how distances are measured. The program doesn't know your fire code.

## Posters on doors
A poster can hang on a wall, or on either side of a plain or one-way door, but not on an exit, stairs or an elevator. Its reader stands on floor. It stays up if you redraw its wall as a door, or its door as a wall or another door. If there are stairs straight behind its door, it's headed with that staircase and counts for its landing.

On the screen, a poster on a wall is `P↑`, with the way that its reader faces. On a door it's `[P`, and on a one-way door `↓P`, with the way that the door opens. Those two don't show which side it's on, but the preview does.

## Equipment, whom to call and where to meet
A poster's plan of its own floor has a symbol for all the equipment there. Its words name the nearest of each kind that the reader can walk to and come back from on that floor, as in "Extinguisher: 15 m away, in Kitchen." Every poster prints the emergency number and the assembly point, once they're set.

Set the longest walk to an extinguisher, and `c` lists each room that has none in reach or is further than that from one. To clear any of those three settings, enter nothing. Ctrl-U empties a field.

The preview shows as much of the floor around the reader as fits the terminal, so distant equipment may be out of view. Equipment on the reader's own square is under their mark there.

## When a poster is hard to read
Everything shrinks to fit one A4 page. `P` says how many posters had no room for a sign, but gives no other warning, so look at each page before you put it up. Watch for these:

- **A route that changes stairs often.** Its directions are 4 mm high with one or two runs of stairs, 2.5 mm with four and 1.5 mm with seven. Each floor that it crosses also adds a plan, which makes the other floors' plans smaller. With dozens of them, some signs are left out, beginning with the letters of staircases that no route uses.
- **A long floor.** On a plan 100 squares long, a square is under 2 mm wide, and the reader's mark hides the poster's own door, or an exit that's next to it, though not the exit's sign. Drawing with larger squares helps.
- **Many small rooms with names.** Names don't shrink, so they're set aside, and can cover much of the plan. Once it's full, the rest are left out. Short names help.
- **Equipment that's close together, or next to the reader.** A symbol is 6 mm across, so it moves aside, with a thin line to a dot on its square. The reader's mark, an arrowhead or a staircase's letter can cover that dot.
- **A long name for the building or a floor,** which shrinks its whole line. So does a long name for a room with equipment. A long number or assembly point shrinks too, or takes two lines.

## Buildings that are slow
Stairs that change on every floor aren't slow in themselves. A terrace of 13 floors and 24 staircases opens, takes an edit or prints a poster in under a second.

A building can still be slow if routes have a choice of different staircases on many floors, and further on there's a tangle, which keeps two routes from staying apart, or sends them far around, though no one staircase does. An example is three ways to the street that each cross two of the same three staircases. Each floor with such a choice can then double the time and the memory. With ten floors, one took 27 s and 1.3 GB to work out, which it does on opening and after each edit.

## The turn on a poster
Each route's directions begin with which way to set off, on the printed page and in the preview. Follow the route's line from the reader's mark:

- If its first step is into the door that the poster hangs on, the sentence is "Go through the door ahead."
- If its first step is to the left or the right, the sentence is "Turn left." or "Turn right.", wherever the line goes afterwards.
- If it first takes one or two steps back from the poster, both onto plain floor, and then a step to one side, the sentence names that side.
- Otherwise it's "Turn around." That covers three or more steps back, and stepping back into a door, stairs or an exit.

Only the first turn is put into words. After that, the reader follows the line.

## What's proved
The proofs hold for every drawing. They cover what the program works out for the screen or a poster to show. Drawing that, on the screen or the page, is only tested. Nor do they say that the program never crashes or hangs. Their definitions are in `src/rules.stet` and `src/poster_rules.stet`, and they trust a few small helpers, such as the one that looks up a square.

**Routes**
- Every route starts at the cursor or the poster's reader, goes one square or one flight at a time, stays out of walls, and ends at the first exit that it steps on.
- No route enters an elevator, or passes a one-way door except along its arrow.
- A second route never steps on stairs with a letter that the first one steps on. That stairs which touch get the same letter is only tested. Two routes may share a door or a corridor, or any part of a stairwell that you draw as floor.
- From a place that needs no stairs, the two routes end at different exits. From any other place they may share one.
- A place gets no route only if no walk leads out. It gets just one only if it has no two that keep those rules.
- A lone route is the shortest. Of two, the first is the shortest that leaves a second, so it may not be the shortest of all. The second is the shortest that's left.
- Where routes are as short, you get the one with the fewest steps to its first flight, or to its exit if it has no flight. The first route gets that choice before the second.
- A route's length is the sum of its steps and its flights.

**The editor**
- Every square of floor is rightly counted as having no way out, one or two. A place counts as beyond the limit just when no walk out is within it. The list of problems that `c` shows is only tested.
- Those counts, the routes from the cursor and the posters that `P` lays out are always for the drawing as it is now.
- Every poster's reader stands on floor, with a wall or a door straight ahead. Redrawing squares takes a poster down just when that stops being so.
- Hanging a poster or taking it down changes no square. That the routes stay the very same is only tested.
- Equipment is only ever on floor or stairs, and redrawing removes it just when its square becomes something else.

**Posters**
- Each poster is laid out once, with the routes from where its reader stands.
- It has a plan of the reader's floor, and of each other floor where a route takes a step. Each plan has all of that floor's squares and no others. Up is straight ahead of the reader, and right is their right. One-way doors and equipment turn with the plan.
- A plan's lines are just the parts of the routes on that floor, turned the same way. The first route's line, length and directions are never mixed up with the second's.
- A route's directions begin "Go through the door ahead." just when it starts straight ahead. Otherwise they begin with a turn: left or right only if its first sideways step is to that side, and "Turn around." only if it starts straight back from the poster. The later sentences, which name the stairs and the floors, are only tested.
- The landing that's worked out for a poster on a door, with stairs straight behind it, is that staircase's. That the heading and the list of problems go by it is only tested.
- For each kind of equipment, a poster picks the nearest that its reader can walk to and come back from, if there is one. That walk takes no flight and steps on no exit, and the distance is the shortest such walk there. Ties, and the sentence that's printed, are only tested.
- That signs and rooms' names hide nothing on the page is only tested. Just the search for a free place is proved: given a plan's edges and a list of things to keep clear of, it stays inside the edges and off those things, and gives up only if there's no such place.

**Saving**
- No file is written or removed until the folder is locked, and the plan has been read or found to be missing.
- Each save first reads the file that it's about to replace. If that holds anything but what the editor last read, wrote or tried to write, it isn't replaced until a copy is kept. A change between that read and the write can still be lost. The files' names are only tested.
- `P` removes a file only if the drawing has no posters.
- Every change marks the drawing as needing a save, and a save that fails leaves it marked. That the save is made soon is only tested.
- After any edit, the program's last step finds the drawing in the file that it reads, or saves it, or prints it. That a signal lets it take that step is only tested.
- Each kind of square is saved as a symbol that reads back as the same kind. That a whole plan reads back the same is only tested.

## What's only tested
- **The printed page.** Tests read `posters.html` back and compare it with the drawing: each plan's squares, stair letters and room names, the reader's mark, each route's lines, color, dashes and arrowheads, and every sentence. They check that each sign points to what it names, and hides no route, exit, mark or other sign on any plan of the page, nor the poster's own door, and that no arrowhead is on a one-way door. They check each symbol's picture, size and place, and the key. They check that each room's name is in its room or has a line into it, is clear of all those and of other names, and is left out only from a full plan. They do that for the example, and for a poster on every wall and door of random buildings, at many scales.
- **Crowded pages.** Which signs are left out, and that `P` counts those posters. That the longest number and assembly point overlap nothing, and leave the directions as they were.
- **The words.** Whether a route that starts back from the poster gets a side or "Turn around.", the sentences after the first, the rounding of lengths, which landing a poster is on unless it's on a stair door, and the numbers of new floors.
- **The screen.** Its marks, shading, routes and preview are compared with a few fixed pictures. That names leave each room's marks and shading in sight is checked on random floors, and that all of `P`'s message shows, at random sizes from 40 by 24. The list of problems is compared with each room's routes in random buildings, and with a slow model of the walks to extinguishers.
- **Keeping the drawing.** That a whole plan reads back the same, that each change is saved soon and at the end, that a second editor is kept out, and that a kill, a power cut or a failing disk leaves the old drawing or the new one. That another program's plan survives those too, and that its copies are numbered and named.
- That after `P`, `posters.html` has the drawing's posters, or is gone if it has none.
- That a route carries straight on where nothing else decides.
- The keys, undo, and a tower of 20 floors in the built program.
- That the terrace takes under 5 s and 500 MB for each step, and that random terraces need few searches.

The routes, and what's in reach, are also compared with an exhaustive search on random buildings, which checks the definitions that the proofs use.

No test opens a browser. So how it breaks `posters.html` into pages isn't tested, nor whether small print can be read. Names are measured for a wide font, DejaVu Sans, and only roughly outside ASCII.
