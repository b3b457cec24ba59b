................................
...##......................##...
...###....................###...
...#o##..................##o#...
...#oo##................##oo#...
...#o+o##..............##o+o#...
...#o++o##............##o++o#...
...#o++oo##############oo++o#...
...#o+oooooo#oo##oo#oooooo+o#...
...#oooooooo#oo##oo#oooooooo#...
..##ooooooooooo##ooooooooooo##..
..#oooooooooooooooooooooooooo#..
..#oooo####oooooooooo####oooo#..
.##ooo#..###oooooooo###..#ooo##.
.#oooo#..###oooooooo###..#oooo#.
.#oooo#..###oooooooo###..#oooo#.
.#ooooo####oooooooooo####ooooo#.
.#oooooooooooooooooooooooooooo#.
.#ooooooooooo++++++ooooooooooo#.
######oooooooo++++oooooooo######
.#oooo###oooooo++oooooo###oooo#.
.#ooooooooooooo##ooooooooooooo#.
#########oo#ooo##ooo#oo#########
..#ooooooooo###oo###ooooooooo#..
..##ooooooooooo++ooooooooooo##..
...##oooooooooo++oooooooooo##...
....###oooooooooooooooooo###....
......###oooooooooooooo###......
........################........
........++++++++++++++++........
.........+++++oooo+++++.........
..............oooo..............
