# Escape Route Posters

Draw a building's floors and stairs in the terminal, find the rooms with only one way out, and print a correctly turned escape poster for each landing.

    stet build
    cp -r examples/linden-court tmp/
    tmp/main tmp/linden-court

The argument is a folder for one building, which is made if it's missing. The drawing is saved there as `plan.json` as you go. `P` writes `posters.html` beside it, with an A4 page for each poster, to print from a browser. Press `P` again after any change.

The screen shows both routes from the cursor. Rooms with one way out are filled with `1`, those with none with `!`, and places beyond your limit are shaded `░`.

| Keys | What they do |
|-|-|
| arrows or `hjkl`, `HJKL` | move by one square, or by five |
| `r`, move, `r` | draw a room from corner to corner |
| `w` `f` `d` `e` `v` `x` | wall, floor, door, exit, elevator, erase |
| Space, move, one of those | fill a rectangle |
| `o` | a door that opens only along its arrow. Again turns it |
| `s`, a letter | stairs, which lead to the same letter directly above and below |
| `<` `>` | go to the floor below or above |
| `a` `b` `X` | copy this floor to the top or the bottom, or remove it |
| `n`, `m` | name the room; set the limit, the scale and other names |
| `c` | list the problems, including landings with no poster |
| `p`, an arrow | hang or take down a poster on that wall, for a reader at the cursor |
| Enter, `P` | look at the posters, print them |
| `u` `U` `?` `q` | undo, redo, help, quit |

To try it from nothing, run `tmp/main tmp/house` and type these, leaving out the spaces:

    rLLLJr  kke  hksa  jHHhhhsb  a  lljpj  P

That draws a hall, an exit, two staircases, a floor above and a poster there, and prints it.

[NOTES.md](NOTES.md) says what counts as a second route, and how distances are measured. The program doesn't know your fire code.

## What's proved
- Every route that the search returns starts where it was asked to, goes one square or one flight at a time, stays out of walls, and ends at an exit.
- No such route enters an elevator, or passes a one-way door except along its arrow.
- A second route never steps on a staircase that the first one steps on.
- Every poster's reader stands on floor, with a wall straight ahead.
- The turn that posters use puts straight ahead up on the page, never mirrors the plan, and turns arrows with it.
- Each kind of square is saved as a symbol that reads back as the same kind.

## What's only tested
- That routes are found whenever they exist, and are the shortest. They're compared with an exhaustive search on random buildings.
- The distances, the marks on rooms, the shading and the list of problems.
- Drawing those routes with that turn on the page and the screen, and the written directions.
- The keys, undo, loading and saving, and a tower of 20 floors in the built program.

How a browser breaks `posters.html` into pages isn't tested.
