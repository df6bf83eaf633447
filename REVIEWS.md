# Reviews

## 2027-01-08, after posters on doors (7eb8d13)
I found four small bugs, and no wrong route, wrongly turned poster or panic.

### What I tried
I ran the built program in tmux, and looked at its pages through librsvg with DejaVu Sans. I had no browser.

- Posters on plain and one-way doors from both sides, two from one square, and stairs whose doors face each other.
- Plans that were empty, cut short, or had unknown or repeated keys. A plan behind a link, one replaced while open, a folder moved away and put back, and a terminal closed just after an edit. The drawing and the other program's version were kept each time.
- Lengths at and past both ends of their range, pasted text, and names with markup, emoji, Hebrew, Japanese and control characters.
- 120 random buildings, each edited with random keys, printed, previewed and opened again. That looked only for panics, stalls and refused plans.
- Large plans. Each opened within 2 s. `P` took 3 s for six floors of 80 named rooms, and 54 s for 260 posters in a building with 26 staircases. A route that changes stairs on 70 floors printed at once.

### Bugs, worst first
**1. A poster on stair B's door is headed "by stair A", and B's landing can't be given a poster.**
- Input: a plan with these two floors, whose stair doors face each other across a corridor one square wide. Open it, and type `>pjpkP`. That hangs a poster on each stair door of F1, from (5, 2).

      F0             F1
      ####AAA####    ####AAA####
      #####+#####    #####+#####
      *.........*    #.........#
      #####+#####    #####+#####
      ####BBB####    ####BBB####

- Right: the poster on B's door is headed "F1, by stair B", and both of F1's landings have a poster. The two staircases are as near, and the ticket says that a poster on a door "counts for its landing".
- Seen: both pages are headed "F1, by stair A", and `c` lists "F1: The landing of stair B has no poster". With a poster in all 20 places on F1, all 20 say stair A, and the problem is still listed.

**2. On a terminal under 78 columns wide, `P` hides its warnings.**
- Input: Linden Court in a terminal of 72 by 24. Type `<HHhhhhkkwP`, which walls up the cellar's stair door and prints.
- Right: "1 poster has no way out. 1 landing has no poster.", as at 78 columns or more. README.md gives no least width.
- Seen: just "Wrote 7 posters to posters.html in the plan's folder. Print it from a browser.", on two rows, and a `…` in the corner. It's the same at 77 columns. The page itself still says not to put it up.

**3. "Press Enter to see it" shows another poster.**
- Input: in Linden Court, type `>HHHkpkph`. That hangs two posters from (1, 6) on Floor 1, facing north and then west. The screen says "The poster is up. Press Enter to see it." Press Enter.
- Right: the poster that faces west, which was just hung. It's number 7 of 9, and its second route begins "Turn around."
- Seen: number 6, which faces north, has the same title, and says "Turn right." So the new poster looks wrongly turned. The printed pages have both.

**4. Long names in capitals run off the page's header.**
- Input: in Linden Court, name the building `WOHNUNGSBAUGENOSSENSCHAFT AM MOOSWALD` and Floor 1 `MEZZANINE WORKSHOP`, and press `P`.
- Right: the whole line can be read. README.md says that a long name shrinks its line.
- Seen: on the fourth page the white line runs past the green box, and most of the A in "by stair A" is lost on the white paper. A narrower font may hide this.

### For the owner to decide
These follow README.md or NOTES.md, or aren't ruled out by them, but could hurt someone.

- **Should a poster's own door always show?** README.md warns that the reader's mark hides it on a plan 100 squares long. It happens on far smaller ones. On an upper floor of 36 by 30 squares, with a number, an assembly point and an extinguisher, a square is 1.8 mm, and the mark wholly hid a one-way door and its arrow. In Linden Court, with those and the other equipment, it hides most of the door from (18, 7) on Floor 2. `P` says nothing.
- **Should the program say when posters.html is out of date?** In Linden Court, `PLLLlwq` prints, walls off the east exit and quits without a word. The old pages still send people to that exit.
- **Should a poster be allowed in a stairwell?** A reader can't stand on stairs, so it's tempting to draw the stairwell's landing as floor, though NOTES.md says not to. I did, and got a first route down stair A and a second that crosses A's stairwell to reach stair B, with no warning.
- **Should a landing that no room opens onto need a poster?** Stairs that lead straight to an exit, as in the row `*AA#....*`, are listed as having no poster, and none can count for them.
- **Should the screen say when a redraw removes equipment?** It does for a poster. `w` on an extinguisher removes it without a word.
- **Should a saved plan with two names on one square be refused,** as it is for equipment? It opens, and the next save drops the first name, with no copy kept. Only a plan that's edited by hand can have that.
