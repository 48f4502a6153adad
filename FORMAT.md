# File formats

## A sketch
A sketch is a shot as UTF-8 text, with one symbol for each pixel. It suits small shots that are made or read by hand.

    size 4 2
    ink   # #101010 #080810 line
    paint h #c08040 #403060 hair

    drawing A1
    .##h
    hhhh

- The first line has the width and the height.
- An `ink` or a `paint` line adds a palette entry: its symbol, its day color, its night color and its name. It comes before the first drawing that uses it.
- A `drawing` line has the drawing's name, and its rows follow. `.` is an unpainted pixel.
- Blank lines are skipped.
