# Notes

## Open questions
None.

## Rules that must always hold
1. No route uses an elevator, or passes through a door from its locked side.
2. A second route never shares a staircase with the first.
3. Of routes that are as short, I'm given the one that gets me off my floor soonest.
4. A room is flagged as having one way out just when it has no two separate routes, and a place is shaded just when its shortest walk out is over the limit.
5. No name on the screen hides that a room has one way out, has none, or goes beyond my limit.
6. Whatever I redraw, every poster's reader stands on floor and faces a wall or a door.
7. Hanging a poster changes no door and no route.
8. A poster on a staircase's own door counts for that staircase.
9. Up on a poster is straight ahead for its reader, right on it is their right, and each symbol is for its equipment's true place on that turned plan.
10. A poster's routes start where its reader stands, and can be walked to an exit.
11. A poster never says to turn to one side when its line first goes to the other, and says "Turn around." only when its line starts straight back from the wall or door that it hangs on.
12. A poster's words never send me to equipment that I can't walk to, and come back from, on that floor.
13. No sign hides a route, an exit, the reader's mark or another sign, anywhere on its page. No room's name is printed straight on a wall, or under or over a route or a sign.
14. Once I've edited, my drawing is in plan.json when the program ends, or else is printed on the terminal.
15. A plan.json that can't be read isn't overwritten, and nor is one that another program wrote, until a copy of it is kept.

## Other rules
**The drawing**
- A room is floor that can be crossed without a door or stairs. Its name goes when the square that it was typed on stops being floor. Rooms that are joined go by all their names, until the joined room is named.
- A staircase is all the stairs with one letter, from A to Z. Stairs that touch on a floor take the same letter.
- Exit squares that touch are one exit. An exit may be on any floor, and a route may go up.
- A copied floor has its exits walled up, and no room names, posters or equipment. It's called Floor N on top, or Basement N below, with the number after the highest that's in use.
- A poster hangs on a wall, or on any side of a plain or one-way door, and stays up when that's redrawn as another of those. It goes when that square becomes anything else, or when its reader's square stops being floor.
- On floor beside an exit, stairs or an elevator, `p` waits for its arrow even if no poster could hang there, so that it can say why. In the open, or off the floor, it refuses at once.
- A square holds at most one piece of equipment, which goes when the square stops being floor or stairs.
- Each length can be from 0.01 m to 1,000,000 m, in whole centimetres. The emergency number and the assembly point have up to 60 characters each, counted as a person sees them. Those two and the longest walk to an extinguisher start blank, and entering nothing clears them. A floor's name can't be blank.

**Routes and problems**
- Walks go from square to square at right angles, never diagonally. Posters round their lengths up to whole metres.
- Shading goes by the shortest walk of all, even if that isn't the first route. A place with no way out is shaded too. Doors aren't shaded.
- Where nothing else decides between routes, a route carries straight on, or stays on its stairs.
- Equipment is in reach if I can walk there and back by the routes' rules, with no flight and without stepping on an exit. The way back may differ.
- While the longest walk to an extinguisher is set, each room with none in reach, or with a square whose nearest is beyond it, is a problem. These come after the rooms that are too far from an exit, and shade nothing. Enter goes to the room's worst square, or to its first if it has none in reach.
- A staircase has one landing on each floor that it's on. A poster that isn't on a staircase's own door counts for the nearest that opens onto its room, directly or through a door. A poster is headed with the staircase that it counts for.

**The screen**
- A poster on a wall is `P↑`, with the way that its reader faces. On a door it's `[P`, and on a one-way door `↓P`, with the way that the door opens. Only the preview shows which side of a door it's on.
- A room's name is cut short rather than hide equipment. To leave a flag or shading in sight, it gives up as little as it can, beginning with the spaces around it, and may be left out. A flag that's off the screen, or under a route, equipment or another name, isn't in sight, so a name may change as the cursor moves.
- A message that needs more than two rows takes them from the drawing or the preview, until the next key.

**A poster's words**
- A route's directions begin "Go through the door ahead." if its first step is into the poster's own door. They begin "Turn left." or "Turn right." if it steps to that side at once, or after one or two steps back onto plain floor. Otherwise they begin "Turn around." No later turn is put into words.
- A poster names the room or staircase of the nearest equipment of each kind. A tie goes to the square that's highest on the page, and then leftmost.
- A poster with one route says so. One with none is still printed, with the emergency number and the assembly point, and says not to put it up.
- The plans shrink to make space for the words about equipment, whom to call and where to meet. The directions don't.

**A poster's plans**
- The plan of the reader's floor has a symbol for all its equipment, in reach or not, and the key has just those kinds. Symbols are upright, and differ in black and white. They're signs, placed after the others.
- A sign that would hide something moves aside, and a thin line joins it to what it names. It may still cover a wall, or a door that no route uses, but not the poster's own door or another plan. It keeps off equipment's squares if it can. A symbol that moves covers no exit and no other equipment's place.
- A plan with no space for all its signs leaves out the letters of staircases that no route uses, and then any sign that still has no place. Of the symbols, it leaves out those that would have to move, the furthest from the reader first.
- An arrowhead that would be on a one-way door moves back along its line, or is left out. The door's own arrow is printed over the route.
- A room's name is placed after the signs. It stays where it was typed if it's clear of the routes, the exits, the reader's mark, the signs, their lines and the other names, and otherwise moves to the nearest clear place in its room. It's wrapped only at spaces.
- A name that doesn't fit in its room goes in a white box, with a thin line to a dot in the room. The box is beside the drawing if there's a place nearby, and may otherwise cover walls and other rooms. Only on a crowded plan do such lines cross or pass behind other names, and only on a full one does a box cover stairs or a door.

**The files**
- A saved plan is refused if it breaks the drawing's rules: if a poster faces anything but a wall or a door, equipment is off the floor and stairs or twice on one square, or a setting is out of its range.
- A copy of another program's plan.json is byte for byte, and takes the lowest number from 1 that's free. The screen names the latest until the program ends, and each is named again then. One change gets one copy, however often the save after it has to be tried again. If the disk fails just as a copy is finished, it's made again, so there may be two.
- After any edit, even one that's been undone, the program looks at plan.json again as it ends, whether by `q`, Ctrl-C or a signal, and saves if that's missing or isn't my drawing. With no edit, it writes nothing.
- Undo lasts until the program ends.
