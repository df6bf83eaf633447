# Notes

## Open questions
- **May two routes end at the same exit, or share a door or a corridor?** The spec only asks for a different staircase, so they may. A flat with one door onto a corridor with two staircases has two ways out.
- **What is a second route from a place that needs no stairs?** It ends at a different exit, and still shares no staircase with the first.
- **What if the shortest route uses both staircases?** The first route is then the shortest one that leaves a second. Shading still goes by the shortest walk of all.

## Rules that must always hold
1. No route uses an elevator.
2. No route passes through a door from its locked side.
3. A second route never shares a staircase with the first.
4. Up on a poster is straight ahead for its reader, and right on it is their right.
5. A poster's routes start where its reader stands, and can be walked to an exit.
6. A room is marked as having one way out just when it has no two separate routes, and a place is shaded just when its shortest walk out is over the limit.
7. My drawing isn't lost, and a plan that can't be read isn't overwritten.
