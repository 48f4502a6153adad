# paintcheck
Finds unpainted specks and likely wrong colors in an animation shot. It writes a copy with the safe holes filled, and prints a list for the painter.

Build it with `stet release -o out/paintcheck`, and try it on a tiny shot:

    $ out/paintcheck pack examples/turn.txt -o out/turn.shot
    $ out/paintcheck check out/turn.shot -o out/turn-filled.shot
    Drawing 1 (A1)
      filled  x 4, y 2 (1 pixel): now "hair"

    Drawing 2 (A2)
      color   x 3, y 5 (20 pixels): "collar" here, but "skin" on either side (alike by day, but #505070 and #8080b0 at night)
      hole    x 9, y 2 (1 pixel): touches "hair" and "hair shadow"

    Drawing 3 (A3)
      filled  x 13, y 6 (1 pixel): now "skin"

    3 drawings, 2 holes filled, 2 places to check.

| Command | What it does |
|-|-|
| `check SHOT -o COPY [--limit PIXELS] [--follow PIXELS] [--list FILE]` | Writes the copy, and prints the list. Add `--list list.txt` to [keep that](#saving-the-list). `--follow` also checks [what moves](#following-what-moves). |
| `pack SKETCH -o SHOT` | Makes a shot file from a sketch, which is a shot as text. |
| `show SHOT` | Prints a shot file as a sketch. |

[FORMAT.md](FORMAT.md) describes both kinds of file. The exit code is 0 if nothing is left to check, 1 if the list has places to check, 2 for bad input or options, and 3 if the copy, the list or its totals couldn't be written.

If standard output is the shot or the copy, under any name or link, `check` and `show` exit with 2 and write only a message on standard error. Only regular files count, so pipes and `/dev/null` work as usual. These aren't prevented:
- `> SHOT` destroys the shot, since the shell empties it before the program starts. `> COPY` empties an older copy in the same way.
- Pointing standard error at the shot, as with `2>> SHOT` or `>> SHOT 2>&1`, puts any message into it.
- A shot that's piped in can be saved over, as by `cat s | paintcheck check /dev/stdin -o s`, since the program can't tell which file it came from.
- `-o` replaces any other file without a word, even another original. In a folder of two shots, `check -o *.shot` saves the second one's copy over the first.
- With `-o /dev/stdout` into a pipe, the list or its totals follow the copy's bytes. That copy is damaged, and the next `check` refuses it.
- A program at the other end of a pipe, such as `tee`, can write wherever it's told to. And `--help` is printed without looking at any file.

## Where the copy and the list can go
This goes for `check -o`, `--list` and `pack -o`.
- **A regular file** is replaced in one step, so it's whole or as it was. That can't be done through a descriptor, so a name such as `/dev/fd/3`, or a link to one, is refused if it leads to a regular file. The exit code is 2, and nothing is written.
- **A pipe**, named or not, gets the same bytes as a file would, so `--list >(cat > list.txt)` works. The program waits for a named pipe to have a reader. If the write fails, as when the reader has gone, the exit code is 3. One pipe can't take both the copy and the list.
- **Standard output and standard error** are streams, even if they go to a file, so a write to `/dev/stdout` or `/dev/stderr` that fails can leave a part.

## Saving the list
`--list FILE` saves the whole list in FILE, and prints only its last line. The exit code is the same.

    $ out/paintcheck check out/turn.shot -o out/turn-filled.shot --list out/list.txt
    3 drawings, 2 holes filled, 2 places to check.

The copy is saved first, then FILE, and the totals are printed last. FILE is written even if there's nothing to check, and replaces any file of that name in one step, so it never holds part of a list.
- If the shot or an option is refused, or the copy can't be written, FILE is left as it was.
- If FILE can't be written, the copy stays, nothing is printed on standard output, and the exit code is 3. No folder is made.
- FILE can't be the shot, the copy or the file that standard output goes to, under any name or link. That's refused with exit code 2, and nothing is written. If a name only leads to the copy once that's saved, the copy stays and the exit code is 3. Don't add `> FILE` as well, since the shell would empty it first.

## Reading the list
A *region* is a patch of pixels with one palette entry, joined side to side. A *hole* is an unpainted region with fewer pixels than the limit, which is 10 by default. Regions in two drawings *match* if each covers more than half of the other. A *hold* is two or more drawings in a row with the same entry at every pixel of the copy, whatever their names and however their runs are split. So a speck that's filled doesn't end one. A drawing's *neighbors* are the drawings on either side of it, or of its hold. Unless it says otherwise below, each line points at its region's first pixel, counting from 0 at the top left.

| Line | Meaning |
|-|-|
| `filled` | A hole that touched exactly one paint entry, and wasn't at the drawing's edge. It has that entry in the copy. Ink doesn't count as paint. |
| `hole` | Any other hole. It's left as it was. |
| `bare` | An unpainted region that's too large to be a hole, and touches paint. If it reaches the edge, more than half of its pixels must also have paint of any entry in both neighbors, in the copy, or else it's taken for background. It's left as it was, and listed in every drawing that has it, unless one of the lines below already says "unpainted here" of it. |
| `color` | The region's matches on both sides have one entry, and it has another. It's likely wrong. |
| `change` | The region's match in the drawing before has another entry. Either could be the wrong one. |
| `lost` | Both neighbors have a patch that has merged here into the color that it touches, as when a shadow is painted as hair. Or it has merged into another color while more than half of its outline is still there, as when a fill leaks through a break in the line. Or several patches have all become one other color. The position and size are from the neighbor before. Each drawing of a hold gets the line. |
| `follow` | With `--follow`, a wrong color or a lost patch in something that moves. See below. |

`color`, `change` and `lost` are hints, and are never corrected for you. `color` and `change` compare the very next drawings, even in a hold. Both the original and the copy are compared, so a fill can't hide a hint. In the original, each drawing of a hold is compared as it is there, and so are its neighbors, so a line that depends on a speck may be in only some of the hold's drawings. A patch that's really hidden for one drawing can be listed. Without `--follow`, the hints miss:
- a region that moves by half its size or more from one drawing to the next
- a lost patch that moves by a quarter of its size or more in each drawing, since the drawings on either side of it have to match each other
- a patch that's lost in the first or last drawing, or in a hold that begins or ends the shot
- a patch that's lost in two drawings in a row that differ in the copy, even by one pixel
- a patch with no outline that's lost in a color that it didn't touch in the neighbor before

Some mistakes can't be told from honest drawing, and aren't listed:
- a leak whose outline has moved, so that half of it or less is where it was
- a region that's flooded with ink
- a blot of paint that only one drawing has
- a line in the wrong ink entry, even if that differs at night
- an outlined region that no drawing has painted
- a patch at the edge that's left unpainted in the first or last drawing or hold, or that joins enough background to leave half of it or less with paint in both neighbors

A mistake that comes back and then stays is blamed on the wrong drawing. If a region that should be hair is hair, skin, hair, skin, skin and skin, drawing 2 and the right drawing 3 get `color` lines, and drawings 4 to 6 get none.

## Following what moves
`--follow PIXELS` adds two hints that don't need a region to stay in place. That number is the *reach*, from 1 to 500. Following compares only the original, and never changes the copy.

A region's *center* is halfway between its leftmost and rightmost pixels, and its top and bottom ones, rounded down. Regions in two drawings are *twins* if their centers differ by at most the reach in both x and y, and, with the centers put together, each covers more than half of the other. The *nearest* twin has the shortest straight line between centers, and a tie goes to the first in reading order. Both of a drawing's neighbors are needed.

    follow  x 6, y 1 (12 pixels): "collar" here, but "skin" on either side
    follow  x 13, y 6 (12 pixels): "hair" here, but a patch of "hair shadow" on either side

- **A wrong color.** A painted or unpainted region has at least `--limit` pixels. Neither neighbor has a twin of it with its entry, but both have one with one other paint. Of several such paints, the line names the one with the nearest twin in the neighbor before.
- **A lost patch.** A painted patch in the neighbor before has at least `--limit` pixels, and a twin with its entry in the neighbor after, within twice the reach. Neither it nor the nearest such twin has a twin with that entry here. When the patch is moved halfway to that twin, more than half of it is in one region, of another paint that it touched. The line has the patch's size, and points at the first of its moved pixels in that region. It's left out if that region is a wrong color with the same two entries.

Every drawing of a hold gets the lines, unless they depend on a speck that only some have. They come after the drawing's other hints, and are left out where one of those already gives the same two entries for that region or patch.

### Choosing a reach
Find the fastest part of the figure, and see how far it moves across, and how far up or down, from one drawing to the next that differs. Use the larger of the two, and add a little, since a center also shifts when its shape changes. For a figure that moves 10 to 30 pixels a drawing, start with 35 or 40.

Larger isn't safer. With too small a reach, a region can't find itself, so its mistakes are missed, and it may be blamed for the color of a look-alike that's closer. With too large a reach, a look-alike that really has the wrong entry, such as the other eye or the next button, hides the mistake. If a shot has both slow and fast parts, check it once for each.

### What following misses
- a leak in a moving part. The region that leaked has joined the color outside it, so it's no longer a twin of itself, and a patch with an outline all around didn't touch that color.
- a moving patch that's left unpainted and joins the background, or that's lost in any paint that it didn't touch
- a region or a patch below `--limit`
- a region that moves farther than the reach, or turns, stretches or is covered until it's no longer a twin of itself
- a wrong color that has a look-alike with that entry within reach in either neighbor, and a lost patch that has one with its own entry here
- a lost patch whose nearest twin in the neighbor after is a look-alike that isn't missing here, even one that's out of the patch's own reach. With two like eyes 100 pixels apart, that move 30 a drawing with a reach of 35, a highlight that's lost in the leading eye is missed.
- a lost patch that's far from halfway between its two places, so that half of it or less lands in the color that replaced it. On twos, a patch that's lost in just one drawing of a pair is never halfway, so it can be missed even though the other drawing has it in the very same place.
- a mistake in the first or last drawing or hold, or in two drawings in a row that differ in the copy, even by one pixel

A patch that's really hidden for one drawing can be listed, as it can for `lost`.

## What's proved
These hold for any shot, limit and reach. They're about the bytes that `check` hands over for saving, and about its *findings*, which are the holes, bare patches and hints that it words the list from. **That the list's lines and totals give those findings correctly is only tested.** So is that `check` gets to its end on a good shot: nothing here promises that it won't fail, panic or run out of memory.

The rules that the code is held to are in src/*_rules.stet. The proofs take the claims of Stet's libraries as given.

**The copy**
- It reads back as the original with its safe holes filled. Ink and existing paint never change or move, and nor do the palette or the names.
- An unpainted region is filled if, and only if, it's below the limit, touches exactly one paint entry and isn't at the edge. All of it gets that entry. Entries are told apart by number, whatever their colors.
- No fill ends up touching a different paint or an unpainted pixel.

**Holes and bare patches**
- Every hole is found once, even at the edge or with only ink around it, and nothing else is called a hole. If it was left, the reason is the true one.
- The holes that are called filled are exactly the pixels that changed, and they have the entry that's named.
- Every bare patch is found, at the edge too, unless a hint in its drawing already says that it's unpainted. Nothing else is called bare.
- Each hole and bare patch has its true first pixel, size and paints.

**Color hints**, which are `color`, `change` and `lost`
- Say that a painted region has exactly the same pixels and entry in the drawings on either side, but here all of it has one other paint, or none. It gets a hint that names both, provided that it keeps its shape, or more than half of its outline is still there, or it touched the wrong color in the drawing before. If it was a hole that's now filled, the hint may name the fill, and there need be none if the fill put it right.
- Every `color` and `change` that the table describes is found in the copy. Going back to the right entry after a `color` doesn't count as a `change`.
- A `lost` patch is found in the copy if it touched the color that replaced it, or keeps its outline. The patches in the two neighbors have to match each other, and more than half of each has to lie in one region here that matches neither.
- A fill hides none of these. Each one in the original is found too, unless the fills gave its two regions one entry, or the copy has a hint about the same two. In a hold, both hints or neither must be `lost` for that.
- Every hint gives the first pixel and size of a real region, in the copy or the original. At least one of its pixels has the two entries that are named: one here, and the other in the drawing before. For `color` and `lost`, it has that other in the drawing after too. Neither entry is ink.
- The holds are exactly the copy's. Each drawing of a hold gets the `lost` hints that are promised above, for the copy and for its own pixels in the original. Its neighbors for those are on either side of the hold.

**Following**
- All that's said above holds with `--follow` too. Without it, or without both neighbors, there are no `follow` hints.
- Every wrong color, as [described above](#following-what-moves), is found in every drawing that has it, held or not. It gets a `follow` hint, unless a color hint already gives that region's entry and a paint that its twins have.
- So a region of at least the limit is found if it keeps its shape, moves within the reach, and has a wrong paint or none between two right ones, unless a neighbor has a twin with the wrong entry. A region that merges with the color beside it hasn't kept its shape.
- Every region that `follow` calls wrong fits that description, for the paint that's named, and has its true first pixel and size.
- Every patch that `follow` calls lost is painted and at least as large as the limit. It has a twin with its entry in the neighbor after, within twice the reach, and none here. Finding the lost patches, and where they land, is only tested.
- `follow` never calls a region wrong if either neighbor has it, with its shape and entry, within the reach. Nor does it call a patch lost if this drawing has it in that way. The color hints can still blame something that only moves.

**Saving the list**
- With `--list`, all of the list's text is handed over for saving in FILE, and only once the copy is saved. Nothing else is saved.
- Standard output gets nothing until FILE is saved, and then only the totals.
- Only a path that was seen to be a pipe is opened as one, for the list or the copy.
- All that's said of the copy, the findings and the exit code holds with `--list` too.

**The exit code**
- A check that gets to its end gives 0 if the findings are all fills, and otherwise 1. So with 0, whatever is still unpainted is at least as large as the limit. It touches no paint, or it reaches the edge and isn't mostly paint in both neighbors. A wrong color that the hints miss still gives 0.

**Files**
- A shot file is accepted if, and only if, it keeps to the format in src/file_rules.stet: its checksum is right, its drawings are complete, and they use only its palette. No file can crash the reader, short of running out of memory.

## What's checked as it runs
- Before each save, the output is checked not to be the input file. If the list goes to a regular file, that's also checked not to be the copy. It's proved that `check` never saves without these checks. That `pack` spares its sketch is only tested.
- Before anything is written, each output is checked to be one that can be replaced in one step, or not a regular file, or a standard stream. It's proved that no save skips this check.
- Before a list, its totals or a sketch is printed to a regular file, that's checked not to be the file that was read, or one that was saved. It's proved that no such printing skips this check. It relies on `/dev/stdout` leading to standard output, which is only tested.
- Neither check can protect a shot that's piped in, since the program can't tell which file it came from.
- Outside the reader, an index or a sum that isn't proved safe stops the program if it goes wrong.

## What's only tested
- The list's text. Its lines and totals are compared with the pixels of random shots.
- That there are no more hints than the table above describes, that no hint or bare patch is repeated, and that several patches which all become one color are `lost`. These are tested against examples and a pixel-by-pixel model.
- That holding a drawing takes none of its `lost` lines away, and that its repeats all get the same ones. These are tested by holding the drawings of random shots.
- That checking the copy, without `--follow`, finds nothing that checking the original didn't, so that exit code 0 stays 0. This is tested on random shots with holds and specks.
- The rest of following: which twin is nearest, that no lost patch is missed, where one lands, the order of the lines, that repeats are left out, and that every other line stays as it was, apart from a `bare` one that gives way. These are tested against examples, and a pixel-by-pixel model on random shots that move.
- That src/file_rules.stet says what FORMAT.md does, against bytes worked out by hand and files written by a separate script. Which names are allowed is only tested too.
- Reading the command line, passing the exit code on, exit codes 2 and 3, that a refusal writes nothing, and the sketches that `pack` reads and `show` prints.
- That the copy and the saved list are each whole or not written, after a kill, a power loss or a failing disk. Which names are refused, as `/dev/fd/3` is, is only tested too, and so is what arrives in a pipe.
- That two runs, with and without `--list`, give the same bytes for the list and the copy, and that the totals are the list's last line. These are compared on random shots and large ones.
- Real sizes. A shot of 240 drawings at 1920 × 1080, in an 18 MB file, takes about half a second and 130 MB. The whole shot is held in memory, along with its copy. With 300 regions in each drawing and `--follow 60`, it takes about a second. On rings and ripples, following takes about twice as long as the check without it, and at most four times in the tests. Following is slow where tens of thousands of regions have no twin, but many others of their entry within reach: one drawing of 100,000 such dashes takes 4 seconds with a reach of 60, and over a minute with 500. A drawing of a hold that differs from the one before it by a speck takes as long as if it were as detailed as the hold's neighbors: 100 such drawings between two of 500,000 runs take 4 seconds, where exact repeats take next to none.
