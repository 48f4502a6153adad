# paintcheck
Finds unpainted specks and likely wrong colors in an animation shot. It writes a copy with the safe holes filled, and prints a list for the painter.

Build it with `stet release -o out/paintcheck`, and try it on a tiny shot:

    $ out/paintcheck pack examples/turn.txt -o out/turn.shot
    $ out/paintcheck check out/turn.shot -o out/turn-filled.shot
    Drawing 1 (A1)
      filled  x 4, y 2 (1 pixel): now "hair"

    Drawing 2 (A2)
      color   x 3, y 5 (20 pixels): "collar" here, but "skin" on either side (alike by day, but #505070 and #8080b0 at night)
      hole    x 9, y 2 (1 pixel): touches "hair" and "hair shadow"

    Drawing 3 (A3)
      filled  x 13, y 6 (1 pixel): now "skin"

    3 drawings, 2 holes filled, 2 places to check.

| Command | What it does |
|-|-|
| `check SHOT -o COPY [--limit PIXELS]` | Writes the copy, and prints the list. Add `> list.txt` to keep that. |
| `pack SKETCH -o SHOT` | Makes a shot file from a sketch, which is a shot as text. |
| `show SHOT` | Prints a shot file as a sketch. |

[FORMAT.md](FORMAT.md) describes both kinds of file. The exit code is 0 if nothing is left to check, 1 if the list has places to check, 2 for bad input or options, and 3 if the copy or the list couldn't be written.

## Reading the list
A *region* is a patch of pixels with one palette entry, joined side to side. A *hole* is an unpainted region with fewer pixels than the limit, which is 10 by default. Regions in two drawings *match* if each covers more than half of the other. Each line points at its region's first pixel, counting from 0 at the top left.

| Line | Meaning |
|-|-|
| `filled` | A hole that touched exactly one paint entry, and wasn't at the drawing's edge. It has that entry in the copy. Ink doesn't count as paint. |
| `hole` | Any other hole. It's left as it was. |
| `bare` | An unpainted region that's too large to be a hole, touches paint and doesn't reach the edge. It's left as it was, and listed in every drawing that has it, unless one of the lines below already says "unpainted here" of it. |
| `color` | The region's matches on both sides have one entry, and it has another. It's likely wrong. |
| `change` | The region's match in the drawing before has another entry. Either could be the wrong one. |
| `lost` | Both neighbors have a patch that has merged here into the color that it touches, as when a shadow is painted as hair. Or it has merged into another color while more than half of its outline is still there, as when a fill leaks through a break in the line. Or several patches have all become one other color. The position and size are from the drawing before. |

`color`, `change` and `lost` are hints, and are never corrected for you. They miss a region that moves by half its size or more, and a patch that's lost in the first or last drawing, or in two in a row. A patch that's really hidden for one drawing can be listed.

Some mistakes can't be told from honest drawing, and aren't listed:
- a leak whose outline has moved, so that half of it or less is where it was
- a region that's flooded with ink
- a blot of paint that only one drawing has

## What's proved
These hold for any shot and any limit, from the shot that was read to the shot that's handed over for saving.
- Ink and existing paint never change or move, and nor does the palette.
- An unpainted region is filled if, and only if, it's below the limit, touches exactly one paint entry and isn't at the edge. All of it gets that entry. Entries are told apart by number, whatever their colors.
- No fill ends up touching a different paint or an unpainted pixel.
- Every unpainted region that touches paint and doesn't reach the edge is among its drawing's findings, whatever its size. Printing the findings as the list is only tested.

It's also proved that no file can crash the shot reader, short of running out of memory, and that it refuses a file whose checksum is wrong. Before each save, the output is checked not to be the input file.

## What's only tested
- The color hints, and exactly which holes and bare patches are listed, against examples and a pixel-by-pixel model, and the list's wording.
- That a leak through a break in the line is listed, on random outlined patches.
- That files are read and written as FORMAT.md says, so that the copy differs only in its fills and checksum.
- That the copy is whole or not written, after a kill, a power loss or a failing disk.
- Real sizes. A shot of 240 drawings at 1920 × 1080, in an 18 MB file, takes about half a second and 120 MB. The whole shot is held in memory.
