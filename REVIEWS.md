# Reviews

## 2027-01-08, after posters on doors (7eb8d13)
I found four small bugs, and no wrong route, wrongly turned poster or panic.

### What I tried
I ran the built program in tmux, and looked at its pages through librsvg with DejaVu Sans. I had no browser.

- Posters on plain and one-way doors from both sides, two from one square, and stairs whose doors face each other.
- Plans that were empty, cut short, or had unknown or repeated keys. A plan behind a link, one replaced while open, a folder moved away and put back, and a terminal closed just after an edit. The drawing and the other program's version were kept each time.
- Lengths at and past both ends of their range, pasted text, and names with markup, emoji, Hebrew, Japanese and control characters.
- 120 random buildings, each edited with random keys, printed, previewed and opened again. That looked only for panics, stalls and refused plans.
- Large plans. Each opened within 2 s. `P` took 3 s for six floors of 80 named rooms, and 54 s for 260 posters in a building with 26 staircases. A route that changes stairs on 70 floors printed at once.

### Bugs, worst first
**1. A poster on stair B's door is headed "by stair A", and B's landing can't be given a poster.**
- Input: a plan with these two floors, whose stair doors face each other across a corridor one square wide. Open it, and type `>pjpkP`. That hangs a poster on each stair door of F1, from (5, 2).

      F0             F1
      ####AAA####    ####AAA####
      #####+#####    #####+#####
      *.........*    #.........#
      #####+#####    #####+#####
      ####BBB####    ####BBB####

- Right: the poster on B's door is headed "F1, by stair B", and both of F1's landings have a poster. The two staircases are as near, and the ticket says that a poster on a door "counts for its landing".
- Seen: both pages are headed "F1, by stair A", and `c` lists "F1: The landing of stair B has no poster". With a poster in all 20 places on F1, all 20 say stair A, and the problem is still listed.

**2. On a terminal under 78 columns wide, `P` hides its warnings.**
- Input: Linden Court in a terminal of 72 by 24. Type `<HHhhhhkkwP`, which walls up the cellar's stair door and prints.
- Right: "1 poster has no way out. 1 landing has no poster.", as at 78 columns or more. README.md gives no least width.
- Seen: just "Wrote 7 posters to posters.html in the plan's folder. Print it from a browser.", on two rows, and a `…` in the corner. It's the same at 77 columns. The page itself still says not to put it up.

**3. "Press Enter to see it" shows another poster.**
- Input: in Linden Court, type `>HHHkpkph`. That hangs two posters from (1, 6) on Floor 1, facing north and then west. The screen says "The poster is up. Press Enter to see it." Press Enter.
- Right: the poster that faces west, which was just hung. It's number 7 of 9, and its second route begins "Turn around."
- Seen: number 6, which faces north, has the same title, and says "Turn right." So the new poster looks wrongly turned. The printed pages have both.

**4. Long names in capitals run off the page's header.**
- Input: in Linden Court, name the building `WOHNUNGSBAUGENOSSENSCHAFT AM MOOSWALD` and Floor 1 `MEZZANINE WORKSHOP`, and press `P`.
- Right: the whole line can be read. README.md says that a long name shrinks its line.
- Seen: on the fourth page the white line runs past the green box, and most of the A in "by stair A" is lost on the white paper. A narrower font may hide this.

### For the owner to decide
These follow README.md or NOTES.md, or aren't ruled out by them, but could hurt someone.

- **Should a poster's own door always show?** README.md warns that the reader's mark hides it on a plan 100 squares long. It happens on far smaller ones. On an upper floor of 36 by 30 squares, with a number, an assembly point and an extinguisher, a square is 1.8 mm, and the mark wholly hid a one-way door and its arrow. In Linden Court, with those and the other equipment, it hides most of the door from (18, 7) on Floor 2. `P` says nothing.
- **Should the program say when posters.html is out of date?** In Linden Court, `PLLLlwq` prints, walls off the east exit and quits without a word. The old pages still send people to that exit.
- **Should a poster be allowed in a stairwell?** A reader can't stand on stairs, so it's tempting to draw the stairwell's landing as floor, though NOTES.md says not to. I did, and got a first route down stair A and a second that crosses A's stairwell to reach stair B, with no warning.
- **Should a landing that no room opens onto need a poster?** Stairs that lead straight to an exit, as in the row `*AA#....*`, are listed as having no poster, and none can count for them.
- **Should the screen say when a redraw removes equipment?** It does for a poster. `w` on an extinguisher removes it without a word.
- **Should a saved plan with two names on one square be refused,** as it is for equipment? It opens, and the next save drops the first name, with no copy kept. Only a plan that's edited by hand can have that.

## 2027-01-08, a second look at the same program (2d0d1db)
I found one slow kind of building and two small bugs on the screen. I found no wrong route, wrong direction or panic. The four bugs above aren't repeated here.

### What I tried
I kept to what the first review doesn't mention. I too ran the built program, and had librsvg but no browser.

- The printed words, which are mostly only tested. A script of my own read 6,160 posters of random buildings, and walked their 3,587 routes on the drawing, by the printed lines and sentences. Those had split stairs, exits upstairs, flights up, one-way doors and four sizes of square. Every step, length, stair letter, floor and distance to equipment was right.
- Buildings where a route has a choice of stairs on every floor: hillside terraces, and 360 random blocks, of which the slowest took 4 s to work out.
- Linden Court in squares of 0.5, 0.25 and 0.1 m, which each opened and printed within a second. Long blocks with 6 to 26 entrances, where `P` took up to 23 s.
- A plan replaced or removed after my last edit, a limit on the size of files, a byte order mark, and a file in place of the folder.
- Redoing a new floor, relettering stairs, lengths such as `12,5` and `30mm`, resizing while typing, Ctrl-C in a field, and README.md's first example.

### Bugs, worst first
**1. Each edit takes 50 s and 5 GB in a building whose stairs shift along on every floor.** It's an unusual building, like a terrace on a slope, but it's within the limits: 13 floors of 121 by 18 squares, and 24 staircases, each of which joins two floors.
- Input: save what this Python prints as plan.json, open it, and press `w`.

      import json
      def floor(n):
          bays = {bay: chr(65 + bay) for bay in range(24) if n - 1 <= bay // 2 <= n}
          north = "".join("#" + bays.get(bay, ".") * 4 for bay in range(24)) + "#"
          south, doors, wall = "#...." * 24 + "#", "##+##" * 24 + "#", "#" * 121
          corridor = ("#" if n else "*") + "." * 119 + "#"
          rows = [wall, *[north] * 6, doors, corridor, corridor, doors, *[south] * 6, wall]
          return {"name": f"F{n}", "rows": rows}
      measures = {"limit_metres": 30, "square_metres": 1, "flight_metres": 8}
      print(json.dumps({**measures, "floors": [floor(n) for n in range(13)]}))

- Right: a second or so for each. The same squares open in 0.1 s and 15 MB if each pair of stairs is lettered A and B. README.md warns of no such cost.
- Seen: 46 s and 2.6 GB to open, and then 50 s and a peak of 5.2 GB for the one wall. With just the lowest 7, 9 and 11 floors, an edit took 0.3, 1.6 and 8 s, so each floor more than doubles it.

**2. A small room's name hides that it has no way out.**
- Input: this floor, with the left room named `Closet` at (2, 1), and the right one `Pantry` at (6, 1). Open it, and press `j`.

      #########
      #...#...#
      ######+##
      *.......*
      #########

- Right: Closet has a `!`. README.md says that rooms with no way out are filled with it, and that places beyond the limit are shaded.
- Seen: the row is `██Closet██Pantry██`, so a room with no way out is marked just like one with two. Its shading is hidden too. `c` does list it. It takes a room that's one square deep.

**3. A poster on the other side of a wall that already has one gets no mark.**
- Input: in Linden Court, type `>Hkpk`, and then `kkpj`. That hangs posters on both sides of the wall at (11, 5) on Floor 1, in Corridor and in Flat 1.
- Right: the screen shows that there's one on Flat 1's side. README.md says that a poster on a wall is marked with the way that its reader faces, and excepts only doors.
- Seen: "The poster is up.", but the wall still shows just `P↑`, the corridor's. Both are saved. Someone who tries again, since nothing appeared, takes the new one down.

### For the owner to decide
These follow README.md or NOTES.md, or aren't ruled out by them, but could hurt someone.

- **Should quitting keep my drawing if plan.json was replaced after my last edit?** In Linden Court, type `wlwlw`, wait a second, copy the example's plan.json over the folder's, and press `q`. It exits with 0 and says nothing, and the walls that were on the screen are in no file. If plan.json was removed, the whole drawing is gone. An earlier ticket asks that nothing be written when there's nothing to save, but rule 7 says that my drawing isn't lost, and a shared folder could cost a day's work this way.
- **Should it be a problem when a poster's routes are both beyond the limit, though the place isn't?** With the default measures, a reader at (4, 1) on F2 is 20 m from an exit, by B and then A. That walk leaves no second route, so the poster never shows it, and gives 46 m and 78 m. The square isn't shaded, since 20 m is within the limit of 30.

      F0  #################################
          *A#B............................*
          #################################

      F1  #################################
          #A.B#############################
          #.###############################
          #..............................A#
          #################################

      F2  #################################
          ###B.############################
          ####.############################
          ####...........................A#
          #################################

- **Should the other floors' plans be in the order that they're walked?** If the first route goes from F2 straight down to F0, and the second changes stairs on F1, the page has "Then: F0" before "Then: F1". Someone on the second route meets them the other way round.
- **Should the first turn go by metres, and not squares?** In Linden Court redrawn in squares of 0.25 m, a poster halfway along Floor 1's south corridor wall begins both routes with "Turn around.", though they go opposite ways. Two squares back is only half a metre there.
- **Should the screen say when a redraw removes a room's name?** In Linden Court, `hhhhhhKw` puts one square of wall in the dining room, and its name goes without a word. A new partition through the middle of a room is likely to do that.
- **Should the preview scroll?** At 80 by 24, with three runs of stairs on each route, the second route's last sentence is cut off, and there's only a `…`. The page has it all. Likewise `c` cuts a line with long names at "is up to 36…", before it says whether that's from an exit or an extinguisher.
