size 16 8
ink   # #101010 #080810 line
paint h #c08040 #403060 hair
paint d #805020 #201840 hair shadow
paint s #ffe0c0 #8080b0 skin
paint c #ffe0c0 #505070 collar

drawing A1
..##########....
.#hhhhhhhddd#...
.#hh.hhhhddd#...
.#hhhhhhhddd#...
.############...
.#ssssssssss#...
.#ssssssssss#...
..##########....

drawing A2
...##########...
..#hhhhhhhddd#..
..#hhhhhh.ddd#..
..#hhhhhhhddd#..
..############..
..#cccccccccc#..
..#cccccccccc#..
...##########...

drawing A3
....##########..
...#hhhhhhhddd#.
...#hhhhhhhddd#.
...#hhhhhhhddd#.
...############.
...#ssssssssss#.
...#sssssssss.#.
....##########..
