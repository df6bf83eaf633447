# Notes

## Open questions
None.

## Rules that must always hold
1. No route uses an elevator.
2. No route passes through a door from its locked side.
3. A second route never shares a staircase with the first.
4. Up on a poster is straight ahead for its reader, and right on it is their right.
5. A poster's routes start where its reader stands, and can be walked to an exit.
6. A room is marked as having one way out just when it has no two separate routes, and a place is shaded just when its shortest walk out is over the limit.
7. Once I've edited, my drawing is in plan.json when the program ends, or else is printed on the terminal. A plan that can't be read isn't overwritten.
8. A poster never says to turn to one side when its line first goes to the other.
9. A poster says "Turn around." only when its line starts straight back from the wall or door that it hangs on.
10. No sign hides a route, an exit, the reader's mark or another sign, anywhere on its page.
11. Of routes that are as short, I'm given the one that gets me off my floor soonest.
12. A plan.json that another program wrote isn't overwritten until a copy of it is kept.
13. No room's name is printed straight on a wall, or under or over a route or a sign.
14. A poster's words never send me to equipment that I can't walk to, and come back from, on that floor.
15. Each symbol marks its equipment's true place on the turned plan.
16. Whatever I redraw, every poster's reader stands on floor and faces a wall or a door.
17. Hanging a poster changes no door and no route.
18. No name on the screen hides that a room has one way out, has none, or goes beyond my limit.
19. A poster on a staircase's own door counts for that staircase.

## Other rules
- Two routes may share a door, a corridor or an exit. A flat with one door onto a corridor with two staircases has two ways out, even if both lead to one exit.
- From a place that needs no stairs, the second route ends at another exit, and still shares no staircase with the first.
- The first route is the shortest that leaves a second, which matters if the shortest of all uses both staircases. Shading goes by the shortest walk of all.
- Of the choices with those lengths, the first route walks least before its first flight, or before its exit if it has no flight, and then the second does. A lone route does too. After that, a route carries straight on, or stays on its stairs, if that's no longer.
- A new plan has a limit of 30 m, squares of 1 m and 8 m of walking for each floor of stairs. Each can be from 0.01 m to 1,000,000 m, in whole centimetres.
- Walks go from square to square at right angles, never diagonally, and end at the first exit. Posters round their lengths up to whole metres.
- A staircase is all the stairs with one letter, from A to Z. Stairs that touch on a floor take the same letter. A route uses a staircase if it steps on it, so draw an enclosed stairwell as stairs throughout.
- Exit squares that touch are one exit. An exit may be on any floor, and a route may go up.
- A room is floor that can be crossed without a door or stairs. A place with no way out is shaded too. Doors aren't shaded.
- A copied floor has its exits walled up, and no room names, posters or equipment. It's called Floor N on top, or Basement N below, with the number after the highest that's in use.
- A poster hangs on a wall, or on any side of a plain or one-way door. It stays up when that square is redrawn as another of those, and goes when it becomes anything else, or when its reader's square stops being floor. A saved plan with a poster that faces anything else is refused.
- On floor beside an exit, stairs or an elevator, `p` waits for its arrow even if no poster could hang there, so that it can say why. In the open, or off the floor, it refuses at once.
- A room's name goes when the floor that it's on is redrawn as something else.
- A square of floor or stairs holds at most one extinguisher, fire alarm or first aid kit, which goes when the square becomes anything else. A saved plan with equipment elsewhere, or twice on one square, is refused. Equipment changes no route.
- Equipment is in reach if I can walk there and back by the routes' rules, with no flight and without stepping on an exit. The way back may differ. Its distance is the shortest such walk there.
- A poster names the nearest of each kind that's in reach, rounded up to whole metres, with its room or staircase. A tie goes to the square that's highest on the page, and then leftmost.
- The emergency number and the assembly point have up to 60 characters each, counted as a person sees them. A saved plan with more is refused. Every poster prints those that are set, even one with no route. Plans shrink to make room, and directions don't.
- While the longest walk to an extinguisher is set, each room with none in reach, or with a square whose nearest is beyond it, is a problem. These come after the rooms that are too far from an exit, and shade nothing. Enter goes to the room's worst square, or to its first if it has none in reach. That limit and the two texts start blank.
- A staircase has one landing on each floor that it's on. A poster on a plain or one-way door, with stairs on the square straight behind it, counts for that staircase. Any other counts for the nearest that opens onto its room, directly or through a door. A poster is headed with the staircase that it counts for.
- A poster also shows each other floor where one of its routes takes a step, even if it only crosses the stairs, turned the same way.
- A sign that would hide something moves aside, and a thin line joins it to what it names. It may still cover a wall, or a door that no route uses, but not the door that its poster hangs on.
- A sign that has to move keeps off equipment's squares if it can.
- The plan of the reader's floor has a symbol for all its equipment, in reach or not, and the key has just those kinds. Symbols are upright, at least 5 mm across, and differ in black and white. They're signs, placed after the others.
- No sign spills onto another plan. A plan with no room for all its signs leaves out the letters of staircases that no route uses, and then any sign that still has no place. `P` says how many posters lack a sign.
- A symbol that moves aside has a dot at the end of its line, and covers no exit and no other equipment's place. If some have to be left out, it's those that would have to move, the furthest from the reader first.
- An arrowhead that would be on a one-way door moves back along its line, or is left out. The door's own arrow is printed over the route.
- On the page, a room's name stays where it was typed if it's clear there, and otherwise moves to the nearest clear place in its room. Clear means off the routes, the exits, the reader's mark, the signs, their lines and the other names. Signs are placed first. The screen and plan.json keep each name where it was typed.
- A name that doesn't fit in its room goes in a white box, with a thin line to a dot in the room. The box is beside the drawing if there's a place nearby, and may otherwise cover walls and other rooms. Only on a crowded plan do such lines cross or pass behind other names, and only on a full one does a box cover stairs or a door.
- A name is wrapped only at spaces, and never shrunk. It's left out only if its plan has no clear place for it.
- On the screen, a room's name is cut short rather than hide equipment. To leave a mark or shading in sight, it gives up as little as it can, beginning with the spaces around it. A mark that's off the screen, or under a route, equipment or another name, isn't in sight, so a name may change as the cursor moves.
- A message that needs more than two rows takes them from the drawing or the preview, until the next key.
- A poster with one route says so. One with none is still printed, and says not to put it up.
- Only one editor can have a folder open. An edit that's been undone still counts as an edit when the program ends. Undo lasts until the program ends.
- The screen names the latest copy of another program's plan.json until the program ends. One change gets one copy, however often the save after it has to be tried again. If the disk fails just as a copy is finished, it's made again, so there may be two.
