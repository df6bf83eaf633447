# Notes

## Open questions
- **May two routes end at the same exit, or share a door or a corridor?** The spec only asks for a different staircase, so they may. A flat with one door onto a corridor with two staircases has two ways out.
- **What is a second route from a place that needs no stairs?** It ends at a different exit, and still shares no staircase with the first.
- **What if the shortest route uses both staircases?** The first route is then the shortest one that leaves a second. Shading still goes by the shortest walk of all.

## Rules that must always hold
1. No route uses an elevator.
2. No route passes through a door from its locked side.
3. A second route never shares a staircase with the first.
4. Up on a poster is straight ahead for its reader, and right on it is their right.
5. A poster's routes start where its reader stands, and can be walked to an exit.
6. A room is marked as having one way out just when it has no two separate routes, and a place is shaded just when its shortest walk out is over the limit.
7. My drawing isn't lost, and a plan that can't be read isn't overwritten.

## Other rules
- A new plan has a limit of 30 m, squares of 1 m and 8 m of walking for each floor of stairs. Each can be from 0.01 m to 1,000,000 m, in whole centimetres.
- Walks go from square to square at right angles, never diagonally, and end at the first exit. Posters round their lengths up to whole metres.
- A staircase is all the stairs with one letter, from A to Z. Stairs that touch on a floor take the same letter. A route uses a staircase if it steps on it, so draw an enclosed stairwell as stairs throughout.
- Exit squares that touch are one exit. An exit may be on any floor, and a route may go up.
- A room is floor that can be crossed without a door or stairs. A place with no way out is shaded too. Doors aren't shaded.
- A copied floor has its exits walled up, and no names or posters.
- A poster or a room's name goes when the wall or the floor that it's on is redrawn as something else.
- A staircase has one landing on each floor that it's on. A poster counts for the nearest staircase that opens onto its room, directly or through a door.
- A poster also shows each other floor that its routes walk across, turned the same way.
- A poster with one route says so. One with none is still printed, and says not to put it up.
- Only one editor can have a folder open. If the plan can't be saved at the end, it's printed on the terminal instead. Undo lasts until the program ends.
