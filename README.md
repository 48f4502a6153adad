# paintcheck
paintcheck finds unpainted specks and likely wrong colors in a shot of painted animation drawings. It writes a copy of the shot with the safe specks filled, and prints a list of places for the painter to look at. It never changes ink, or anything that's already painted.

## Checking a shot
Build the program with `stet release -o out/paintcheck`. Then make a tiny shot from the example, and check it:

    $ out/paintcheck pack examples/turn.txt -o out/turn.shot
    $ out/paintcheck check out/turn.shot -o out/turn-filled.shot
    Drawing 1 (A1)
      filled  x 4, y 2 (1 pixel): now "hair"

    Drawing 2 (A2)
      color   x 3, y 5 (20 pixels): "collar" here, but "skin" on either side (alike by day, but #505070 and #8080b0 at night)
      hole    x 9, y 2 (1 pixel): touches "hair" and "hair shadow"

    Drawing 3 (A3)
      filled  x 13, y 6 (1 pixel): now "skin"

    3 drawings, 2 holes filled, 2 places to check.

Two specks are filled in the copy, out/turn-filled.shot. Drawing 2 needs the painter, since its skin has the collar's paint, which only shows at night, and it has a speck that could be either hair or shadow.

| Command | What it does |
|-|-|
| `check SHOT -o COPY` | It writes the copy, and prints the list. |
| `check … --limit PIXELS` | It sets the *limit* for a hole's size, which is otherwise 10. |
| `check … --follow PIXELS` | It also checks [what moves](#following-what-moves). |
| `check … --list FILE` | It saves the list in FILE, and prints only the totals. |
| `pack SKETCH -o SHOT` | It makes a shot file from a sketch, which is a shot as text. [FORMAT.md](FORMAT.md) describes both. |
| `show SHOT` | It prints a shot file as a sketch. |

The exit code is 0 if nothing is left to check, 1 if the list has places to check, 2 if the input or an option is refused, and 3 if an output couldn't be written. A refusal writes only a message on standard error. [Some mistakes aren't found](#what-the-list-misses), so 0 doesn't mean that the shot is right.

## Reading the list
Each line is about a *region*, which is a patch of pixels with one palette entry, joined side to side. It gives the region's first pixel, counting from 0 at the top left, and its size.

Drawings in a row that have the same entry at every pixel of the copy are a *hold*, so a speck that's filled doesn't end one. A drawing's *neighbors* are the drawings on either side of it, or of its hold. Regions in two drawings *match* if each covers more than half of the other.

| Line | Meaning |
|-|-|
| `filled` | A *hole* is an unpainted region with fewer pixels than the limit. This one touched exactly one paint entry and wasn't at the drawing's edge, so it has that entry in the copy. Ink isn't paint. |
| `hole` | This hole wasn't safe to fill. |
| `bare` | This unpainted region touches paint, and is too large to be a hole. One at the edge is taken for background, unless more than half of its pixels have paint in both neighbors, in the copy. It's listed in every drawing that has it, unless a hint there already calls it unpainted. |
| `color` | The region's matches in the drawings just before and after have one entry, and it has another. It's likely wrong. |
| `change` | The region's match in the drawing just before has another entry. Either could be the wrong one. |
| `lost` | Both neighbors have a patch that has merged into another color here. It took a color that it touched, as when a shadow is painted as hair. Or more than half of its outline is still there, as when a fill leaks through a break in the line. Or several patches all became one color. The position and size are from the neighbor before, and each drawing of a hold gets the line. |
| `follow` | Something that moves has a wrong color or a lost patch. |

The last four are *hints*, and are never corrected for you. They count unpainted as a color, and don't compare ink. `color`, `change` and `lost` are the *in-place hints*, since they need a region to stay about where it was. They look at both the original and the copy, so a fill can't hide one.

## Following what moves
`--follow PIXELS` looks for each region up to that far away in the neighbors. The number is the *reach*, from 1 to 500.

To choose one, see how far the fastest part of the figure moves across, and how far up or down, from one drawing to the next that differs. Use the larger of the two, and add a little, since a center also shifts when its shape changes. For a figure that moves 10 to 30 pixels a drawing, start with 35 or 40.

Larger isn't safer. With too small a reach, a region can't find itself, so its mistakes are missed, and it may be blamed for the color of a closer look-alike. With too large a reach, a look-alike such as the other eye can hide a mistake. If a shot has both slow and fast parts, check it once for each.

A region's *center* is halfway between its outermost pixels, rounded down. Regions in two drawings are *twins* if their centers are within reach in both x and y, and they match once those are put together. The *nearest* twin is the closest in a straight line, and a tie goes to the first in reading order. Following looks only at the original, in each drawing of a hold too. It gives two kinds of line:

    follow  x 6, y 1 (12 pixels): "collar" here, but "skin" on either side
    follow  x 13, y 6 (12 pixels): "hair" here, but a patch of "hair shadow" on either side

- The first is a **wrong color**. The region is at least as large as the limit. Neither neighbor has a twin of it with its entry, but both have one with one other paint. Of several such paints, the line names that of the nearest twin in the neighbor before.
- The second is a **lost patch**. A painted patch in the neighbor before is at least as large as the limit, and has a twin with its entry in the neighbor after, within twice the reach. Neither it nor the nearest such twin has a twin with that entry here. Moved halfway to that twin, more than half of it lands in one region of a paint that it touched. The line gives the patch's size, and the first pixel that lands there.

## What's proved
These hold for any shot, with any options. They're about the bytes that `check` hands over for saving, and about the *findings* that it words the list from. The rules are in src/*_rules.stet, and the proofs take the claims of Stet's libraries as given.

**The copy**
- It reads back as the original with its safe holes filled. Ink, existing paint, the palette and the names never change.
- An unpainted region is filled if, and only if, the table above says so, and all of it gets that one entry. Entries are told apart by number, whatever their colors.
- No fill ends up touching a different paint or an unpainted pixel.

**Holes and bare patches**
- Every hole is found once, and one that's left has the true reason. Those that are called filled are exactly the pixels that changed, and have the entry that's named.
- Every bare patch is found, unless a hint already calls it unpainted.
- Nothing else is called a hole or bare, and each has its true first pixel, size and paints.

**In-place hints**
- Say that a painted region has exactly the same pixels and entry in the drawings on either side, but here all of it has one other paint, or none. It gets a hint that names both, provided that it keeps its shape, or keeps more than half of its outline, or touched the wrong color in the drawing before. If it was a hole that's now filled, the hint may name the fill, and there need be none if the fill put it right.
- Every `color` and `change` in the copy is found. Going back to the earlier entry after a `color` doesn't count as a `change`.
- A `lost` patch in the copy is found if it touched the color that replaced it, or keeps its outline. The patches in the two neighbors have to match, and more than half of each has to lie in one region here that matches neither.
- Each of those in the original is found too, unless the fills gave its two regions one entry, or the copy has a hint about the same two. In a hold, a `lost` hint and one of another kind never stand for each other.
- The holds are exactly the copy's. Each drawing of one gets those `lost` hints, for the copy and for its own pixels in the original.
- Every hint gives the first pixel and size of a real region, in the copy or the original. At least one of its pixels has the one entry here and the other in the drawing before, and for `color` and `lost`, in the drawing after too. Neither entry is ink.

**Following**
- Every wrong color [as described above](#following-what-moves) is found, in every drawing that has it, held or not. It gets a `follow` hint, unless an in-place hint already gives that region's entry and a paint that its twins have. So a region of at least the limit is found if it keeps its shape, moves within reach, and has a wrong paint or none between two right ones, unless a neighbor has a twin with the wrong entry. A region that merges with the color beside it hasn't kept its shape.
- Every region that's called a wrong color is one, for the paint that's named, and has its true first pixel and size.
- Every patch that's called lost is painted, and at least as large as the limit. It has a twin with its entry in the neighbor after, within twice the reach, and none here.
- A region is never called wrong if either neighbor has it within reach, with its shape and entry. Nor is a patch called lost if this drawing has it in that way. The in-place hints can still blame something that only moves.
- Without `--follow`, or without both neighbors, there are no `follow` hints.

**Files and the exit code**
- A shot file is accepted if, and only if, it keeps to the format in src/file_rules.stet: its checksum is right, its drawings are complete, and they use only its palette. No file can crash the reader, short of running out of memory.
- With `--list`, all of the list is handed over for saving, and only once the copy is saved. Nothing else is saved. Nothing is printed until the list is saved, and then only the totals are.
- Only a path that was seen to be a pipe is opened as one.
- A check that gets to its end gives 0 if the findings are all fills, and otherwise 1. So with 0, whatever is still unpainted is at least as large as the limit, and touches no paint or is taken for background.

## What's checked as it runs
It's proved that `check` never skips these checks, and that `pack` and `show` don't skip the last two.
- Before a save, the output is checked not to be the input. A list that goes to a regular file is also checked not to be the copy.
- Before a save, the output's name is checked for [a descriptor](#where-the-copy-and-the-list-can-go).
- Before anything is printed to a regular file, that's checked not to be a file that was read or saved.

Outside the reader, an index or a sum that isn't proved safe stops the program if it goes wrong.

## What's only tested
These are tested on examples, on random and large shots, and against a pixel-by-pixel model.
- **The list's lines and totals give the findings correctly.**
- `check` gets to its end on a good shot. No proof says that it won't fail, panic or run out of memory.
- There are no more in-place hints than the table describes, no hint or bare patch is repeated, and several patches that all become one color are `lost`.
- Holding a drawing takes none of its `lost` lines away, and its exact repeats all get the same ones.
- Without `--follow`, checking the copy finds nothing new, so exit code 0 stays 0.
- Following picks the nearest twin, misses no lost patch that's described above, and says where each lands. Its lines are in order, repeats are left out, and no other line changes, except that a `bare` one may give way.
- The copy and the list have the same bytes with and without `--list`, and the totals are the list's last line.
- The copy and the saved list are each whole or not written, after a kill, a power loss or a failing disk. A pipe gets all of their bytes.
- The right names are refused, a refusal writes nothing, and `pack` spares its sketch. `/dev/stdout` leads to standard output, as the check before printing assumes.
- src/file_rules.stet says what FORMAT.md does, and the same names are allowed. The tests use bytes that were worked out by hand, and files from a separate script.
- The command line is read correctly, and so is a sketch. `show` prints the right one, the exit code is passed on, and codes 2 and 3 are given when they should be.

## What the list misses
These mistakes can't be told from honest drawing, so they aren't listed:
- A leak's outline has moved, so that half of it or less is where it was.
- A region is flooded with ink.
- Only one drawing has a blot of paint.
- A line has the wrong ink entry, even one that differs at night.
- No drawing has painted an outlined region.
- A patch at the edge is unpainted in the first or last drawing or hold, or joins enough background to leave half of it or less with paint in both neighbors.

The in-place hints also miss these:
- A region moves by half its size or more from one drawing to the next.
- A lost patch moves by a quarter of its size or more in each drawing, so that the neighbors' patches don't match.
- A patch is lost in the first or last drawing or hold, or in two drawings in a row that differ in the copy, even by one pixel.
- A patch with no outline is lost in a color that it didn't touch in the neighbor before.

Following misses these:
- A color leaks into a moving part. The region is then no longer a twin of itself, and a patch with an outline all around didn't touch that color.
- A moving patch is left unpainted and joins the background, or is lost in any paint that it didn't touch.
- A region or a patch is below the limit.
- A region moves farther than the reach, or turns, stretches or is covered until it's no longer a twin of itself.
- A wrong color has a look-alike with that entry within reach in either neighbor, or a lost patch has one with its own entry here.
- A lost patch's nearest twin in the neighbor after is a look-alike that isn't missing here, even one that's out of the patch's own reach. If two like eyes are 100 pixels apart and move 30 a drawing, a reach of 35 misses a highlight that's lost in the leading eye.
- A lost patch is far from halfway between its two places, so that half of it or less lands in the color that replaced it. On twos, a patch that's lost in just one drawing of a pair is never halfway, so it can be missed though the other drawing has it in the very same place.
- The mistake is in the first or last drawing or hold, or in two drawings in a row that differ in the copy, even by one pixel.

The list can also mislead:
- A patch that's really hidden for one drawing can get a `lost` or a `follow` line.
- A mistake that comes back and then stays is blamed on the wrong drawing. If a region that should be hair is hair, skin, hair, skin, skin and skin, drawing 2 and the right drawing 3 get `color` lines, and drawings 4 to 6 get none.
- A hold's drawings and its neighbors keep their specks in the original, so a hint that depends on a speck may be in only some of the hold's drawings.

## Time and memory
The whole shot is held in memory, along with its copy. These times are measured, and not proved.

| Shot | Time |
|-|-|
| 240 drawings at 1920 × 1080, in an 18 MB file | About half a second, in 130 MB |
| 240 such drawings of 300 regions each, with `--follow 60` | About a second |
| Rings and ripples, with `--follow` | About twice as long as without it, and at most four times in the tests |
| One drawing of 100,000 dashes that have no twin, but many others of their entry within reach | 4 seconds with `--follow 60`, and over a minute with 500 |
| A hold of 100 drawings that each have their own speck, between two of 500,000 runs | 4 seconds, where exact repeats take next to none |

The last two are the slow cases. Following is slow wherever there are tens of thousands of such regions. A held drawing that differs from the one before it by a speck takes as long as if it were as detailed as the hold's neighbors.

## Where the copy and the list can go
This goes for `check -o`, `--list` and `pack -o`.
- **A regular file** is replaced in one step, so it's whole or as it was. That can't be done through a descriptor, so a name such as `/dev/fd/3`, or a link to one, is refused if it leads to a regular file.
- **A pipe**, named or not, gets the same bytes as a file would, so `--list >(cat > list.txt)` works. The program waits for a named pipe to have a reader. If the write fails, as when the reader has gone, the exit code is 3.
- **Standard output and standard error** are streams, even if they go to a file, so a write to `/dev/stdout` or `/dev/stderr` that fails can leave a part.

`check` saves the copy, then saves any `--list` file, and prints last. It writes both even if there's nothing to fill or check. If a step fails, the earlier files stay, the later steps aren't done, and the exit code is 3. No folder is made.

These are refused under any name or link:
- `-o` can't be the input.
- `--list` can't be the shot, the copy or the regular file that standard output goes to. One pipe can't take both the copy and the list, though a standard stream or a device such as `/dev/null` can. If a name only leads to the copy once that's saved, the copy stays and the exit code is 3.
- The standard output of `check` and `show` can't be the shot or the copy. Only regular files count for this.

The program doesn't guard against these:
- `> SHOT` destroys the shot, since the shell empties it before the program starts. `>` empties an older copy or list in the same way.
- Pointing standard error at the shot, as with `2>> SHOT` or `>> SHOT 2>&1`, puts any message into it.
- A shot that's piped in has no protection, since the program can't tell which file it came from. So `cat s | paintcheck check /dev/stdin -o s` saves over it.
- `-o` and `--list` replace any other file without a word, even another original. In a folder of two shots, `check -o *.shot` saves the second one's copy over the first.
- With `-o /dev/stdout` into a pipe, the list or its totals follow the copy's bytes. That copy is damaged, and the next `check` refuses it.
- A program at the other end of a pipe, such as `tee`, can write wherever it's told to.
- `--help` is printed without looking at any file.
