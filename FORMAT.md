# File formats

## A shot file
A shot file holds a whole shot, with its day and night palettes. Numbers are unsigned and little-endian.

| Bytes | What they hold |
|-|-|
| 7 | `PNTSHOT` |
| 1 | The version, which is 1 |
| 2 | The width of every drawing, at least 1 |
| 2 | The height of every drawing, at least 1 |
| 2 | The number of palette entries |
| … | The entries, which are numbered from 1 |
| … | The drawings, in the order that they're shown, as far as the checksum |
| 4 | The CRC-32 of all the bytes before it, as in zlib and PNG |

- **A name** is one byte for its size, and then 1 to 255 bytes of UTF-8. It has no control characters, line separators or text direction marks, and no ASCII space at either end. It may begin or end with another space, such as a full-width or no-break one, so two names can look the same.
- **An entry** is a name, one byte for its kind (0 for ink, 1 for paint), its day color and its night color. A color is a byte each of red, green and blue. No two entries have the same name, but they may have the same colors.
- **A drawing** is a name, and then its runs, from left to right and top to bottom, until they cover it.
- **A run** is two bytes for its length, at least 1, and two for its palette number. The number 0 means unpainted. A run ends at the end of its row or before it, and may have the same number as the run before.

## A sketch
A sketch is a shot as UTF-8 text, with one symbol for each pixel. It suits small shots that are made or read by hand.

    size 4 2
    ink   # #101010 #080810 line
    paint h #c08040 #403060 hair

    drawing A1
    .##h
    hhhh

- The first line has the width and the height.
- An `ink` or a `paint` line adds a palette entry: its symbol, its day color, its night color and its name. It comes before the first drawing that uses it. A symbol is one character, and can't be any kind of space.
- A `drawing` line has the drawing's name, and its rows follow. `.` is an unpainted pixel.
- Blank lines are skipped.
