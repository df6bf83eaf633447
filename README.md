# Escape Route Posters

Draw a building's floors and stairs in the terminal, find the rooms with only one way out, and print a correctly turned escape poster for each landing.

    stet build
    cp -r examples/linden-court tmp/
    tmp/main tmp/linden-court

The argument is a folder for one building, which is made if it's missing. The drawing is saved there as `plan.json` as you go. `P` writes `posters.html` beside it, with an A4 page for each poster, to print from a browser. Press `P` again after any change.

The screen shows both routes from the cursor. Rooms with one way out are filled with `1`, those with none with `!`, and places beyond your limit are shaded `░`.

| Keys | What they do |
|-|-|
| arrows or `hjkl`, `HJKL` | move by one square, or by five |
| `r`, move, `r` | draw a room from corner to corner |
| `w` `f` `d` `e` `v` `x` | wall, floor, door, exit, elevator, erase |
| Space, move, one of those | fill a rectangle |
| `o` | a door that opens only along its arrow. Again turns it |
| `s`, a letter | stairs, which lead to the same letter directly above and below |
| `<` `>` | go to the floor below or above |
| `a` `b` `X` | copy this floor to the top or the bottom, or remove it |
| `n`, `m` | name the room; set the limit, the scale and other names |
| `c` | list the problems, including landings with no poster |
| `p`, an arrow | hang or take down a poster on that wall, for a reader at the cursor |
| Enter, `P` | look at the posters, print them |
| `u` `U` `?` `q` | undo, redo, help, quit |

To try it from nothing, run `tmp/main tmp/house` and type these, leaving out the spaces:

    rLLLJr  kke  hksa  jHHhhhsb  a  lljpj  P

That draws a hall, an exit, two staircases, a floor above and a poster there, and prints it.

[NOTES.md](NOTES.md) says what counts as a second route, and how distances are measured. The program doesn't know your fire code.

## The turn on a poster
Each route's directions begin with a turn, on the printed page and in the preview. Follow the route's line from the reader's mark:

- If its first step is to the left or the right, the sentence is "Turn left." or "Turn right.", wherever the line goes afterwards.
- If it first takes one or two steps back from the wall, both onto plain floor, and then a step to one side, the sentence names that side.
- Otherwise it's "Turn around." That covers three or more steps back, and stepping back into a door, stairs or an exit.

Only the first turn is put into words. After that, the reader follows the line.

## What's proved
- Every route that the search returns starts where it was asked to, goes one square or one flight at a time, stays out of walls, and ends at an exit.
- No such route enters an elevator, or passes a one-way door except along its arrow.
- A second route never steps on a staircase that the first one steps on.
- Every poster's reader stands on floor, with a wall straight ahead.
- The turn that posters use puts straight ahead up on the page, never mirrors the plan, and turns arrows with it.
- A route's directions begin with one of the three turns. They name a side only if the route's first sideways step is to that side, and say "Turn around." only if it starts straight back from the wall.
- Each kind of square is saved as a symbol that reads back as the same kind.

## What's only tested
- That routes are found whenever they exist, and are the shortest. They're compared with an exhaustive search on random buildings.
- The distances, the marks on rooms, the shading and the list of problems.
- Whether a route that starts back from the wall gets a side or "Turn around." The whole rule is compared with the turned plan, wherever a poster can hang in the example and in random buildings.
- The sentences after the first, and putting the routes and their words on the page and the screen, turned for the reader.
- The keys, undo, loading and saving, and a tower of 20 floors in the built program.

How a browser breaks `posters.html` into pages isn't tested.
